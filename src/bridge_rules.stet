// What the bridge has to say: which mistakes a statement has, and what each one is worth. Only
// claims use this, and all amounts are whole cents.
import ./amounts { Amount, Percent, Price, Quantity, hundred_percent }
import ./bridge { Difference, Reason }
import ./costs { Category, Deductions }
import ./sales { Sale, ValuedSale, Working }
import ./totals

pub spec data Line { reason: Reason, cents: Int }

pub spec fn lines_of(differences: [Difference]) -> [Line] {
  differences.map(difference => Line { reason: difference.reason, cents: difference.amount.units })
}

// Correcting a mistake adds these amounts to a statement's totals.
pub spec data Mistake { reason: Reason, value: Int, gross: Int, deductions: Int }

// A sale's value, and its royalty before deductions.
pub spec data Worth { value: Int, gross: Int }

spec fn worth(quantity: Quantity, price: Price, percent: Percent) -> Worth {
  value = amounts.worth_cents(quantity.units, price)
  Worth { value, gross: amounts.nearest(value * percent.units, hundred_percent) }
}

pub spec fn worth_of(working: Working?) -> Worth {
  Worth { value: (working?.value else 0).units, gross: (working?.royalty else 0).units }
}

pub spec fn misstated(reason: Reason, wrong: Worth, right: Worth) -> [Mistake] {
  value = right.value - wrong.value
  [Mistake { reason, value, gross: right.gross - wrong.gross, deductions: 0 }]
}

pub spec fn overclaimed(reason: Reason, excess: Amount) -> [Mistake] {
  if excess == 0 {
    []
  } else {
    [Mistake { reason, value: 0, gross: 0, deductions: -excess.units }]
  }
}

spec fn excess(claimed: Amount, due: Amount) -> Amount {
  if claimed > due { claimed - due } else { 0 }
}

// The net price is only ever wrong for being below a related company's benchmark.
spec fn mispriced(sale: Sale, used: Price, fair: Price) -> Reason {
  if used.units + sale.discount.units == sale.price.units {
    :related_price(sale.id, used, fair)
  } else {
    :price(sale.id, used, fair)
  }
}

// A sale that only one side counts is one mistake. Otherwise each figure that's wrong is one.
pub spec fn in_sale(valued: ValuedSale) -> [Mistake] {
  claim (result.size == 0) == (valued.as_reported == valued.on_land)

  id = valued.sale.id
  stated = worth_of(valued.as_reported)
  right = worth_of(valued.on_land)
  match (valued.as_reported, valued.on_land) {
    (none, none) => []
    (none, some(ours)) => misstated(:not_reported(id, ours.quantity), stated, right)
    (some(theirs), none) => misstated(:land_quantity(id, theirs.quantity, 0), stated, right)
    (some(theirs), some(ours)) => {
      isolated = worth(ours.quantity, theirs.price, theirs.percent)
      revalued = worth(ours.quantity, ours.price, theirs.percent)
      quantity = misstated(:land_quantity(id, theirs.quantity, ours.quantity), stated, isolated)
      price = misstated(mispriced(valued.sale, theirs.price, ours.price), isolated, revalued)
      rate = misstated(:rate(id, theirs.percent, ours.percent), revalued, right)
      (if theirs.quantity != ours.quantity { quantity } else { [] })
        + (if theirs.price != ours.price { price } else { [] })
        + (if theirs.percent != ours.percent { rate } else { [] })
    }
  }
}

pub spec fn in_category(category: Category) -> [Mistake] {
  claim if category.only_shrinks() { (result.size == 0) == (category.allowed == category.claimed) }

  name = category.name
  if not category.is_named {
    return overclaimed(:not_named(name, category.claimed), category.claimed)
  }

  unspent = excess(category.claimed, category.spent)
  off_land = excess(category.spent, category.on_land)
  over_cap = excess(category.on_land, category.allowed)
  overclaimed(:over_whole_cost(name, unspent), unspent)
    + overclaimed(:other_lands_share(name, off_land), off_land)
    + overclaimed(:over_cap(name, over_cap), over_cap)
}

pub spec fn in_deductions(deductions: Deductions) -> [Mistake] {
  over_cap = excess(deductions.before_overall_cap, deductions.after_overall_cap)
  over_value = excess(deductions.after_overall_cap, deductions.allowed)
  deductions.categories.flat_map(in_category)
    + overclaimed(:over_overall_cap(over_cap), over_cap)
    + overclaimed(:over_sales_value(over_value), over_value)
}

// A statement's totals with the corrections so far, and the lines that list those.
pub spec data Draft { value: Int, gross: Int, deductions: Int, lines: [Line] }

pub spec fn Draft.royalty(self) -> Int { totals.net_cents(@value, @gross, @deductions) }

// Each mistake gets one line, for how far its correction moves the royalty.
pub spec fn Draft.corrected(self, mistakes: [Mistake]) -> Draft {
  claim result.lines.size == @lines.size + mistakes.size

  last = mistakes.last() else return self
  before = @corrected(mistakes[..mistakes.size - 1])
  after = Draft {
    value: before.value + last.value,
    gross: before.gross + last.gross,
    deductions: before.deductions + last.deductions,
    lines: [],
  }

  line = Line { reason: last.reason, cents: after.royalty() - before.royalty() }
  Draft { ..after, lines: before.lines + [line] }
}

pub proof fn corrected_in_turn(draft: Draft, first: [Mistake], then: [Mistake]) {
  claim draft.corrected(first + then) == draft.corrected(first).corrected(then)

  if then.size > 0 { corrected_in_turn(draft, first, then[..then.size - 1]) }
}

// The line for the part of the company's figure that its own workings don't explain.
pub spec fn opening(stated: Amount, minimum: Amount, cents: Int) -> [Line] {
  if cents == stated.units or not 0 <= cents <= Int.max_value() { return [] }

  workings: Amount = amounts.Money.units(cents)
  is_top_up = stated == minimum and workings < stated
  reason: Reason = if is_top_up { :company_top_up(workings) } else { :company_arithmetic(workings) }
  [Line { reason, cents: cents - stated.units }]
}

pub spec fn as_stated(
  stated: Amount,
  minimum: Amount,
  sold: [ValuedSale],
  deductions: Deductions,
) -> Draft {
  draft = Draft {
    value: sold.sum(sale => worth_of(sale.as_reported).value),
    gross: sold.sum(sale => worth_of(sale.as_reported).gross),
    deductions: deductions.categories.sum(category => category.claimed.units),
    lines: [],
  }

  Draft { ..draft, lines: opening(stated, minimum, draft.royalty()) }
}

pub spec fn as_corrected(
  stated: Amount,
  minimum: Amount,
  sold: [ValuedSale],
  deductions: Deductions,
) -> Draft {
  as_stated(stated, minimum, sold, deductions)
    .corrected(sold.flat_map(in_sale))
    .corrected(in_deductions(deductions))
}

// The whole bridge, which ends with any top-up.
pub spec fn Draft.finished(self, minimum: Amount) -> [Line] {
  top_up = minimum.units - @royalty()
  if top_up <= 0 { return @lines }
  @lines + [Line { reason: :minimum_payment(minimum), cents: top_up }]
}

pub proof fn no_mistake_in_sales(sold: [ValuedSale]) {
  claim (sold.flat_map(in_sale).size == 0) == sold.all(sale => sale.as_reported == sale.on_land)
}

pub proof fn no_mistake_in_deductions(deductions: Deductions) {
  require deductions.only_shrink()
  require deductions.before_overall_cap == deductions.categories.sum(category => category.allowed)

  claim (in_deductions(deductions).size == 0)
    == (deductions.allowed.units == deductions.categories.sum(category => category.claimed.units))
}
