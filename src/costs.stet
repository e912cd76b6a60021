// Tests the company's claimed costs against the agreement.
part cost_rules, cost_proofs

import json { Json }
import ./agreement { Agreement, Cap }
import ./amounts { Amount }

pub data Cost is Json {
  category: Text,
  // What the company deducted from the land's sales.
  claimed: Amount,
  // If the cost served the whole mine, this is all of it, and the land bears only its share.
  whole_mine_cost: Amount? = none,
  // If the cost served only other land, the land bears none of it.
  other_land_only: Bool = false,
}

// The value of sales, after those to related companies have been revalued.
pub data SalesValue { land: Amount, mine: Amount } where land <= mine

// All the costs in one category.
pub data Category {
  name: Text,
  is_named: Bool,
  claimed: Amount,
  // This leaves out any part of a claim that's more than the whole mine's cost.
  spent: Amount,
  // What's left once other land's share is taken out.
  on_land: Amount,
  allowed: Amount,
}

pub data Deductions {
  // In the order of their first costs.
  categories: List<Category>,
  before_overall_cap: Amount,
  after_overall_cap: Amount,
  // This is also limited to the value of the land's sales.
  allowed: Amount,
}

pub fn allow(costs: [Cost], terms: Agreement, value: SalesValue) -> Deductions {
  claim if fails { claimed_total(costs) > Int.max_value() }
  claim if succeeds { result.are_due(costs, terms, value.land, value.mine.units) }

  categories = review_all(costs, terms, value)
  proof categories_add_up(categories, costs, terms, value.land, value.mine.units)
  before_overall_cap = amounts.total(categories, category => category.allowed)
  after_overall_cap = terms.overall_cap.limit(before_overall_cap, value.land)
  Deductions {
    categories,
    before_overall_cap,
    after_overall_cap,
    allowed: min(after_overall_cap, value.land),
  }
}

fn review_all(costs: [Cost], terms: Agreement, value: SalesValue) -> List<Category> {
  claim if fails { claimed_total(costs) > Int.max_value() }
  claim if succeeds { cover(result, costs, terms, value.land, value.mine.units) }

  groups = costs.group_by(cost => cost.category).entry_list()
  var categories = List<Category>()
  for at, group in groups {
    invariant categories.size == at and every i in 0..at {
      categories[i].name == groups[i].key
        and categories[i].is_due_for(groups[i].value, terms, value.land, value.mine.units)
    }

    categories.push(review(group.key, group.value, terms, value))
  }

  categories
}

fn review(name: Str, costs: [Cost], terms: Agreement, value: SalesValue) -> Category {
  claim if fails { claimed_total(costs) > Int.max_value() }
  claim if succeeds {
    result.name == name and result.is_due_for(costs, terms, value.land, value.mine.units)
  }

  claimed = amounts.total(costs, cost => cost.claimed)
  spent = amounts.total(costs, cost => cost.spent())
  on_land = amounts.total(costs, cost => cost.land_share(value))
  cap = terms.deductions.get(name)
  allowed: Amount = if cap is some(named) { named.limit(on_land, value.land) } else { 0 }
  Category { name, is_named: cap is not none, claimed, spent, on_land, allowed }
}

fn Cost.spent(self) -> Amount { min(@claimed, @whole_mine_cost else @claimed) }

// The company never gets more than it claimed.
fn Cost.land_share(self, value: SalesValue) -> Amount {
  claim result.units == @land_cents(value.land, value.mine.units)

  if @other_land_only { return 0 }
  whole = @whole_mine_cost else return @claimed
  if value.land == value.mine { return @spent() }  // This includes a mine that sold nothing.
  min(@claimed, amounts.share_of(whole, value.land, value.mine))
}
