// Works out what a case owes, and the bridge to that from the company's figure.
import json { Json }
import ./agreement { Agreement }
import ./amounts { Amount, TooLarge }
import ./bridge { Difference }
import ./bridge_rules
import ./costs { Cost, Deductions, SalesValue }
import ./names { look_alike, only_look_alike }
import ./problem { Problem }
import ./sales { Benchmarks, Sale, ValuedSale }
import ./totals { Totals }

// One royalty statement, and all that's needed to test it.
pub data Case is Json {
  title: Text,
  company_royalty: Amount,
  agreement: Agreement,
  // The mine's areas that the agreement doesn't cover.
  other_land: List<Text> = [],
  benchmarks: Benchmarks = Map(),
  sales: List<Sale>,
  costs: List<Cost>,
}

pub data Recalculation {
  // In the case's order.
  sales: List<ValuedSale>,
  deductions: Deductions,
  totals: Totals,
  owed: Amount,
  // The bridge from the company's figure to what's owed.
  differences: List<Difference>,
}

// Whether the company had every sale right, claimed only what it's due, and stated what's owed.
spec fn Recalculation.confirms(self, case: Case) -> Bool {
  @sales.all(sale => sale.as_reported == sale.on_land)
    and costs.claimed_total(case.costs) == @totals.deductions.units
    and case.company_royalty == @owed
}

spec fn Recalculation.is_topped_up(self) -> Bool { @owed > @totals.royalty() }

// Whether nothing in the case is missing, ambiguous or contradictory.
pub spec fn Case.is_complete(self) -> Bool {
  @is_unambiguous()
    and @has_consistent_costs()
    and @sales.all(sale => sale.can_be_valued(@agreement, @other_land, @benchmarks))
}

spec fn Case.has_consistent_costs(self) -> Bool {
  @costs.all(cost => not cost.other_land_only or cost.whole_mine_cost is none)
}

spec fn Case.has_no_repeats(self) -> Bool {
  @other_land.all(area => not @agreement.land.has(area)) and every i in 0..@sales.size {
    every j in 0..i { @sales[i].id != @sales[j].id }
  }
}

// Whether no name is repeated, or could be taken for one that would give a different figure.
spec fn Case.is_unambiguous(self) -> Bool {
  named = @agreement.deductions.keys()
  names.are_apart(@agreement.land, @other_land)
    and names.are_distinct(@sales.map(sale => sale.id))
    and names.are_distinct(named)
    and every cost in @costs {
      @agreement.deductions.has(cost.category)
        or every name in named { not look_alike(name, cost.category) }
    }
}

// Whether what the problem says is true of the case.
pub spec fn Case.has(self, problem: Problem) -> Bool {
  match problem {
    :area_listed_twice(area) => @agreement.land.has(area) and @other_land.has(area)
    :sale_listed_twice(id) => any i in 0..@sales.size {
      any j in 0..i { @sales[i].id == id and @sales[j].id == id }
    }
    :whole_mine_and_other_land(category) => any cost in @costs {
      cost.category == category and cost.other_land_only and cost.whole_mine_cost is not none
    }
    :areas_look_alike(land, other) =>
      @agreement.land.has(land) and @other_land.has(other) and only_look_alike(land, other)
    :sales_look_alike(first, second) => @sales.any(sale => sale.id == first)
      and @sales.any(sale => sale.id == second)
      and only_look_alike(first, second)
    :categories_look_alike(first, second) => @agreement.deductions.has(first)
      and @agreement.deductions.has(second)
      and only_look_alike(first, second)
    :category_looks_named(category, named) => @costs.any(cost => cost.category == category)
      and not @agreement.deductions.has(category)
      and @agreement.deductions.has(named)
      and only_look_alike(category, named)
    else => @sales.any(sale => sale.has(problem, @agreement, @other_land, @benchmarks))
  }
}

// Whether the sales and the costs each come to at most 92 million billion, and no sale's quantity
// is over 922 trillion.
pub spec fn Case.fits(self) -> Bool {
  @sales.all(sale => sale.whole_units() <= Int.max_value())
    and @sales.sum(sale => sale.peak_cents(@benchmarks)) <= Int.max_value()
    and costs.claimed_total(@costs) <= Int.max_value()
}

pub fn recalculate(case: Case) -> Recalculation fails Problem | TooLarge {
  spec terms = case.agreement
  spec mine = case.sales.sum(sale => sale.whole_cents(case.benchmarks))

  // A good case gets a figure, a bad one doesn't, and a refusal gives a true reason.
  claim never panics
  claim terminates
  claim if case.is_complete() and case.fits() { succeeds }
  claim if succeeds { case.is_complete() }
  claim if fails Problem(problem) { case.has(problem) }
  claim if fails TooLarge {} { not case.fits() }

  // Every sale is counted once, for the land's part, at a fair value and the agreement's rate.
  claim if succeeds { are_valued(result.sales, case.sales, case) }
  claim if succeeds {
    result.totals.value == result.sales.sum(sale => sale.land_value())
  }

  claim if succeeds {
    result.totals.gross_royalty == result.sales.sum(sale => sale.royalty())
  }

  // Only named costs are deducted, within their caps and the land's share.
  claim if succeeds { result.totals.deductions == result.deductions.allowed }
  claim if succeeds {
    result.deductions.keep_to(terms, case.costs, result.totals.value)
  }

  claim if succeeds {
    result.totals.deductions.units
      <= costs.borne_total(case.costs, terms, result.totals.value, mine)
  }

  // The company gets exactly what it's due.
  claim if succeeds {
    result.deductions.are_due(case.costs, terms, result.totals.value, mine)
  }

  // Nothing else lowers what's owed, and the minimum holds.
  claim if succeeds {
    result.owed == max(result.totals.royalty(), terms.minimum_payment)
  }

  // So it's never more than the sales are worth, unless the minimum is.
  claim if succeeds {
    result.totals.royalty().units <= case.sales.sum(sale => sale.peak_cents(case.benchmarks))
  }

  // The differences add up exactly to the gap.
  claim if succeeds {
    result.differences.sum(difference => difference.amount) == result.owed - case.company_royalty
  }

  // Each mistake has its own line, with its reason and its amount, and there are no other lines.
  claim if succeeds {
    bridge_rules.lines_of(result.differences)
      == bridge_rules.as_corrected(
        case.company_royalty, terms.minimum_payment, result.sales, result.deductions,
      ).finished(terms.minimum_payment)
  }

  // No mistake goes unlisted, and a company that made none isn't accused of one.
  claim if succeeds {
    (result.differences.size == 0) == (result.confirms(case) and not result.is_topped_up())
  }

  claim if succeeds and result.confirms(case) and result.is_topped_up() {
    result.differences.size == 2
      and result.differences[0].reason == :company_top_up(result.totals.royalty())
      and result.differences[1].reason == :minimum_payment(terms.minimum_payment)
  }

  refuse_ambiguity(case)
  refuse_inconsistent_costs(case)
  valued = value_sales(case)
  proof are_within_peak(valued, case)
  value = SalesValue {
    land: amounts.total(valued, sale => sale.land_value()),
    mine: amounts.total(valued, sale => sale.whole_value),
  }

  prove value.mine.units == mine
  deductions = costs.allow(case.costs, case.agreement, value)
  proof costs.due_is_within_bounds(deductions, case.costs, terms, value.land, mine)
  ours = Totals {
    value: value.land,
    gross_royalty: amounts.total(valued, sale => sale.royalty()),
    deductions: deductions.allowed,
  }

  minimum = case.agreement.minimum_payment
  owed = max(ours.royalty(), minimum)
  differences = bridge.build(case.company_royalty, minimum, valued, deductions).finish(minimum)
  proof bridge_rules.no_mistake_in_sales(valued)
  proof bridge_rules.no_mistake_in_deductions(deductions)
  Recalculation { sales: valued, deductions, totals: ours, owed, differences }
}

// A cost that served only other land never changes what's owed.
pub proof fn other_lands_costs_change_nothing(case: Case, claimed: List<Cost>) {
  spec changed = Case { ..case, costs: claimed }

  require costs.without_other_lands(claimed) == costs.without_other_lands(case.costs)
  require case.is_complete() and case.fits() and changed.is_complete() and changed.fits()

  claim recalculate(changed).owed == recalculate(case).owed

  before = recalculate(case)
  after = recalculate(changed)
  valued_alike(before.sales, after.sales, case)
  mine = case.sales.sum(sale => sale.whole_cents(case.benchmarks))
  costs.same_is_due(
    case.costs, claimed, before.deductions, after.deductions, case.agreement, before.totals.value,
    mine,
  )
}

proof fn valued_alike(these: [ValuedSale], those: [ValuedSale], case: Case) {
  require are_valued(these, case.sales, case) and are_valued(those, case.sales, case)

  claim these.sum(sale => sale.land_value()) == those.sum(sale => sale.land_value())
  claim these.sum(sale => sale.royalty()) == those.sum(sale => sale.royalty())

  prove every i in 0..these.size { these[i].on_land == those[i].on_land }
}

fn refuse_ambiguity(case: Case) {
  claim succeeds == case.is_unambiguous()
  claim if fails problem { case.has(problem) }

  // An exact repeat looks alike too, so it has to be found first to get its own message.
  refuse_repeats(case)
  if names.alike_between(case.agreement.land, case.other_land) is some((land, other)) {
    fail Problem.areas_look_alike(land, other)
  }

  if names.alike_within(case.sales.map(sale => sale.id)) is some((first, second)) {
    fail Problem.sales_look_alike(first, second)
  }

  named = case.agreement.deductions.keys()
  if names.alike_within(named) is some((first, second)) {
    fail Problem.categories_look_alike(first, second)
  }

  unnamed =
    case.costs.map(cost => cost.category).filter(name => not case.agreement.deductions.has(name))
  if names.alike_between(named, unnamed) is some((name, category)) {
    fail Problem.category_looks_named(category, name)
  }
}

fn refuse_repeats(case: Case) {
  claim succeeds == case.has_no_repeats()
  claim if fails problem { case.has(problem) }

  for area in case.other_land {
    if case.agreement.land.has(area) { fail Problem.area_listed_twice(area) }
  }

  var ids = Set<Text>()
  for at, sale in case.sales {
    invariant every id in ids {
      any i in 0..at { case.sales[i].id == id }
    }

    if not ids.add(sale.id) { fail Problem.sale_listed_twice(sale.id) }
  }
}

fn refuse_inconsistent_costs(case: Case) {
  claim succeeds == case.has_consistent_costs()
  claim if fails problem { case.has(problem) }

  for cost in case.costs {
    if cost.other_land_only and cost.whole_mine_cost is not none {
      fail Problem.whole_mine_and_other_land(cost.category)
    }
  }
}

spec fn are_valued(valued: [ValuedSale], sold: [Sale], case: Case) -> Bool {
  valued.size == sold.size and every i in 0..sold.size {
    valued[i].sale == sold[i]
      and valued[i].isolates(case.agreement.land)
      and valued[i].meets_benchmark(case.benchmarks)
      and valued[i].is_fairly_priced(case.benchmarks)
      and valued[i].follows_rates(case.agreement)
      and valued[i].whole_value.units == sold[i].whole_cents(case.benchmarks)
      and valued[i].wholly_meets_benchmark(case.benchmarks)
      and valued[i].land_value() <= valued[i].whole_value
      and (valued[i].on_land is not some(ours) or ours.quantity > 0)
      and valued[i].quotes_company()
  }
}

// No total of the sales is more than the one that `fits` looks at.
proof fn are_within_peak(valued: [ValuedSale], case: Case) {
  spec peak = case.sales.sum(sale => sale.peak_cents(case.benchmarks))
  spec whole = valued.sum(sale => sale.whole_value)

  require are_valued(valued, case.sales, case)

  claim valued.sum(sale => sale.royalty()) <= valued.sum(sale => sale.land_value()) <= whole
  claim whole.units == case.sales.sum(sale => sale.whole_cents(case.benchmarks))
  claim whole.units <= peak and bridge.peak_cents(valued) <= peak
}

fn value_sales(case: Case) -> List<ValuedSale> {
  claim if succeeds {
    case.sales.all(sale => sale.can_be_valued(case.agreement, case.other_land, case.benchmarks))
  }

  claim if fails Problem(problem) { case.has(problem) and not case.is_complete() }
  claim if fails TooLarge {} { not case.fits() }
  claim if succeeds { are_valued(result, case.sales, case) }

  var valued = List<ValuedSale>()
  for sale in case.sales {
    valued.push(sales.value_sale(sale, case.agreement, case.other_land, case.benchmarks))
  }

  valued
}
