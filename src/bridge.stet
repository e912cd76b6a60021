// Explains the gap between the company's figure and ours. It starts from the company's own
// workings, corrects one thing at a time, and lists how far each correction moves the royalty.
import ./amounts { Amount, Money, Percent, Price, Quantity }
import ./bridge_rules as rules { Draft }
import ./costs { Category, Deductions }
import ./sales { ValuedSale, Working }
import ./totals { Totals }

// The amount is positive if it raises what's owed. It's zero for a correction that turns out not to
// matter, such as a wrong price when costs take all the value anyway.
pub data Difference { reason: Reason, amount: Money }

pub type Reason =
  // The company's figure doesn't follow from its own quantities, prices, rates and costs.
  | company_arithmetic(workings: Amount)
  // The company's workings came to less than the minimum, so it stated the minimum.
  | company_top_up(workings: Amount)
  | not_reported(sale: Text, actual: Quantity)
  | land_quantity(sale: Text, reported: Quantity, actual: Quantity)
  // `invoiced` is the net price, after any discount. The label stays, since callers may use it.
  | related_price(sale: Text, invoiced: Price, benchmark: Price)
  // The company used a price of its own, which is neither the net price nor the right one.
  | price(sale: Text, used: Price, fair: Price)
  | rate(sale: Text, applied: Percent, agreed: Percent)
  | not_named(category: Text, disallowed: Amount)
  // The company claimed more than the whole mine's cost came to.
  | over_whole_cost(category: Text, disallowed: Amount)
  | other_lands_share(category: Text, disallowed: Amount)
  | over_cap(category: Text, disallowed: Amount)
  | over_overall_cap(disallowed: Amount)
  | over_sales_value(disallowed: Amount)
  | minimum_payment(minimum: Amount)
  // Only an audit has these two, as a statement's first line and its last.
  | company_recouped(amount: Amount)
  | recouped

pub type Bridge {
  pub readonly company_royalty: Amount,
  // With the corrections so far.
  pub readonly totals: Totals,
  differences: List<Difference>,
}
  claim @differences.sum(difference => difference.amount) == @totals.royalty() - @company_royalty

pub spec fn Bridge.draft(self) -> Draft {
  Draft {
    value: @totals.value.units,
    gross: @totals.gross_royalty.units,
    deductions: @totals.deductions.units,
    lines: rules.lines_of(@differences),
  }
}

// Whether only the totals have changed since `before`, and by these numbers of cents.
spec fn Bridge.has_moved(self, before: Bridge, value: Int, gross: Int, deductions: Int) -> Bool {
  @company_royalty == before.company_royalty
    and @totals.value.units == before.totals.value.units + value
    and @totals.gross_royalty.units == before.totals.gross_royalty.units + gross
    and @totals.deductions.units == before.totals.deductions.units + deductions
}

// No total passes this while the sales are corrected.
pub spec fn peak_cents(sold: [ValuedSale]) -> Int { sold.sum(sale => peak_of(sale)) }

pub spec fn peak_of(sale: ValuedSale) -> Int {
  // Partway through, the sale has our quantity and the company's price.
  halfway =
    amounts.worth_cents((sale.on_land?.quantity else 0).units, sale.as_reported?.price else 0)
  max(max(sale.land_value(), value_in(sale.as_reported)).units, halfway)
}

// Makes every correction but the minimum payment. No line is a balancing item: the totals arrive at
// ours by the corrections alone.
pub fn build(
  company_royalty: Amount,
  minimum: Amount,
  sold: [ValuedSale],
  deductions: Deductions,
) -> Bridge {
  proved require deductions.before_overall_cap
    == deductions.categories.sum(category => category.allowed)
  proved require deductions.only_shrink()
  claim if fails {
    max(peak_cents(sold), deductions.categories.sum(each => each.claimed.units)) > Int.max_value()
  }

  claim if succeeds {
    result.draft() == rules.as_corrected(company_royalty, minimum, sold, deductions)
  }

  claim if succeeds { result.company_royalty == company_royalty }
  claim if succeeds { result.totals.value == sold.sum(sale => sale.land_value()) }
  claim if succeeds {
    result.totals.gross_royalty == sold.sum(sale => sale.royalty())
  }

  claim if succeeds { result.totals.deductions == deductions.allowed }

  reported = Totals {
    value: amounts.total(sold, sale => value_in(sale.as_reported)),
    gross_royalty: amounts.total(sold, sale => royalty_in(sale.as_reported)),
    deductions: amounts.total(deductions.categories, category => category.claimed),
  }

  var bridge = start(company_royalty, minimum, reported)
  bridge.correct_sales(sold)
  bridge.correct_deductions(deductions)
  bridge
}

// Returns the differences, with a last one if it takes a top-up to reach the minimum.
pub fn Bridge.finish(take self, minimum: Amount) -> List<Difference> {
  claim rules.lines_of(result) == (old self).draft().finished(minimum)
  claim result.sum(difference => difference.amount)
    == max(old @totals.royalty(), minimum) - old @company_royalty

  top_up = minimum - @totals.royalty()
  var differences = @differences
  if top_up > 0 {
    differences.push(Difference { reason: :minimum_payment(minimum), amount: top_up })
  }

  differences
}

fn start(company_royalty: Amount, minimum: Amount, reported: Totals) -> Bridge {
  claim result.company_royalty == company_royalty and result.totals == reported
  claim result.draft().lines == rules.opening(company_royalty, minimum, result.draft().royalty())

  workings = reported.royalty()
  var differences = List<Difference>()
  if workings != company_royalty {
    is_top_up = workings < minimum and company_royalty == minimum
    differences.push(Difference {
      reason: if is_top_up { :company_top_up(workings) } else { :company_arithmetic(workings) },
      amount: workings - company_royalty,
    })
  }

  Bridge { company_royalty, totals: reported, differences }
}

spec fn Bridge.has_corrected(self, before: Bridge, sold: [ValuedSale]) -> Bool {
  value = sold.sum(sale => sale.land_value()) - sold.sum(sale => value_in(sale.as_reported))
  gross = sold.sum(sale => sale.royalty()) - sold.sum(sale => royalty_in(sale.as_reported))
  @has_moved(before, value.units, gross.units, 0)
}

proof fn royalty_is_within_value(sold: [ValuedSale]) {
  spec ours = sold.sum(sale => sale.land_value())
  spec theirs = sold.sum(sale => value_in(sale.as_reported))

  claim 0 <= sold.sum(sale => sale.royalty()) <= ours and ours.units <= peak_cents(sold)
  claim 0 <= sold.sum(sale => royalty_in(sale.as_reported)) <= theirs
    and theirs.units <= peak_cents(sold)
}

fn Bridge.correct_sales(edit self, sold: [ValuedSale]) {
  proved require @totals.value == sold.sum(sale => value_in(sale.as_reported))
  proved require @totals.gross_royalty == sold.sum(sale => royalty_in(sale.as_reported))
  claim if fails { peak_cents(sold) > Int.max_value() }
  claim if succeeds { @has_corrected(old self, sold) }
  claim if succeeds {
    @draft() == (old self).draft().corrected(sold.flat_map(rules.in_sale))
  }

  for at, sale in sold {
    invariant @has_corrected(old self, sold[..at])
    invariant @draft() == (old self).draft().corrected(sold[..at].flat_map(rules.in_sale))

    proof rules.corrected_in_turn(
      (old self).draft(),
      sold[..at].flat_map(rules.in_sale),
      rules.in_sale(sale),
    )

    // Apart from this sale, the totals hold our figures for the earlier sales and the company's for
    // the later ones. So taking it out leaves nothing negative, and putting it back stays in range.
    proof royalty_is_within_value(sold[..at])
    proof royalty_is_within_value(sold[at + 1..])
    proof royalty_is_within_value(sold)
    prove (@totals.value - value_in(sale.as_reported)).units
      == sold[..at].sum(each => each.land_value()).units
        + sold[at + 1..].sum(each => value_in(each.as_reported)).units
    prove (@totals.gross_royalty - royalty_in(sale.as_reported)).units
      == sold[..at].sum(each => each.royalty()).units
        + sold[at + 1..].sum(each => royalty_in(each.as_reported)).units
    prove peak_cents(sold) == peak_cents(sold[..at]) + peak_of(sale) + peak_cents(sold[at + 1..])
    @correct_sale(sale)
  }
}

fn Bridge.correct_sale(edit self, valued: ValuedSale) {
  spec value = valued.land_value() - value_in(valued.as_reported)
  spec gross = valued.royalty() - royalty_in(valued.as_reported)
  spec other_value = (old @totals.value - value_in(valued.as_reported)).units
  proved require 0
    <= @totals.gross_royalty - royalty_in(valued.as_reported)
    <= @totals.value - value_in(valued.as_reported)
  claim if fails { other_value + peak_of(valued) > Int.max_value() }
  claim if succeeds { @has_moved(old self, value.units, gross.units, 0) }
  claim if succeeds {
    @draft() == (old self).draft().corrected(rules.in_sale(valued))
  }

  id = valued.sale.id
  match (valued.as_reported, valued.on_land) {
    (none, none) => {}
    (none, some(ours)) => @rework(:not_reported(id, ours.quantity), none, ours)
    (some(theirs), none) => @rework(:land_quantity(id, theirs.quantity, 0), theirs, none)
    (some(theirs), some(ours)) => {
      isolated = Working(ours.quantity, theirs.price, theirs.percent)
      revalued = Working(ours.quantity, ours.price, theirs.percent)

      // Neither half-corrected sale takes the total past its peak.
      prove isolated.value.units <= peak_of(valued) and revalued.value == ours.value
      @rework(:land_quantity(id, theirs.quantity, ours.quantity), theirs, isolated)
      if theirs.price == valued.sale.net_price() {
        @rework(:related_price(id, theirs.price, ours.price), isolated, revalued)
      } else {
        @rework(:price(id, theirs.price, ours.price), isolated, revalued)
      }

      @rework(:rate(id, theirs.percent, ours.percent), revalued, ours)
    }
  }
}

spec fn disallowed_cents(categories: [Category]) -> Int {
  (categories.sum(each => each.claimed) - categories.sum(each => each.allowed)).units
}

fn Bridge.correct_deductions(edit self, deductions: Deductions) {
  spec overall = deductions.before_overall_cap - deductions.allowed
  proved require deductions.only_shrink()
  proved require disallowed_cents(deductions.categories) + overall.units <= @totals.deductions.units
  claim @has_moved(old self, 0, 0, -disallowed_cents(deductions.categories) - overall.units)
  claim @draft() == (old self).draft().corrected(rules.in_deductions(deductions))

  for at, category in deductions.categories {
    invariant @has_moved(old self, 0, 0, -disallowed_cents(deductions.categories[..at]))
    invariant @draft()
      == (old self).draft().corrected(deductions.categories[..at].flat_map(rules.in_category))

    proof rules.corrected_in_turn(
      (old self).draft(),
      deductions.categories[..at].flat_map(rules.in_category),
      rules.in_category(category),
    )
    prove disallowed_cents(deductions.categories[at + 1..]) >= 0
    @correct_category(category)
  }

  over_cap: Amount = deductions.before_overall_cap - deductions.after_overall_cap
  over_value: Amount = deductions.after_overall_cap - deductions.allowed
  @disallow(:over_overall_cap(over_cap), over_cap)
  @disallow(:over_sales_value(over_value), over_value)
}

fn Bridge.correct_category(edit self, category: Category) {
  proved require category.only_shrinks()
  proved require category.claimed - category.allowed <= @totals.deductions
  claim @has_moved(old self, 0, 0, (category.allowed - category.claimed).units)
  claim @draft() == (old self).draft().corrected(rules.in_category(category))

  if not category.is_named {
    unnamed: Amount = category.claimed - category.allowed
    return @disallow(:not_named(category.name, unnamed), unnamed)
  }

  unspent: Amount = category.claimed - category.spent
  off_land: Amount = category.spent - category.on_land
  over_cap: Amount = category.on_land - category.allowed
  @disallow(:over_whole_cost(category.name, unspent), unspent)
  @disallow(:other_lands_share(category.name, off_land), off_land)
  @disallow(:over_cap(category.name, over_cap), over_cap)
}

// Replaces one sale's part in the totals.
fn Bridge.rework(edit self, take reason: Reason, before: Working?, after: Working?) {
  spec mistake = rules.misstated(old reason, rules.worth_of(before), rules.worth_of(after))
  claim if succeeds {
    @draft() == (old self).draft().corrected(if before == after { [] } else { mistake })
  }

  if before == after { return }

  @move_to(reason, Totals {
    value: amounts.add(@totals.value - value_in(before), value_in(after)),
    gross_royalty: amounts.add(@totals.gross_royalty - royalty_in(before), royalty_in(after)),
    deductions: @totals.deductions,
  })
}

fn Bridge.disallow(edit self, take reason: Reason, amount: Amount) {
  proved require amount <= @totals.deductions
  claim @draft() == (old self).draft().corrected(rules.overclaimed(old reason, amount))

  if amount > 0 {
    @move_to(reason, Totals { ..@totals, deductions: @totals.deductions - amount })
  }
}

fn Bridge.move_to(edit self, take reason: Reason, corrected: Totals) {
  @differences.push(Difference { reason, amount: corrected.royalty() - @totals.royalty() })
  @totals = corrected
}

fn value_in(working: Working?) -> Amount { working?.value else 0 }
fn royalty_in(working: Working?) -> Amount { working?.royalty else 0 }
