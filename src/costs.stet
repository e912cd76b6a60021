// Tests the company's claimed costs against the agreement.
import json { Json }
import ./agreement { Agreement, Cap }
import ./amounts { Amount }

pub data Cost is Json {
  category: Text,
  // What the company deducted from the land's sales.
  claimed: Amount,
  // If the cost served the whole mine, this is all of it, and the land bears only its share.
  whole_mine_cost: Amount? = none,
}

// The value of sales, after those to related companies have been revalued.
pub data SalesValue { land: Amount, mine: Amount } where land <= mine

// All the costs in one category.
pub data Category {
  name: Text,
  is_named: Bool,
  claimed: Amount,
  // What's left once other land's share is taken out.
  on_land: Amount,
  allowed: Amount,
}

pub data Deductions {
  // In the order of their first costs.
  categories: List<Category>,
  before_overall_cap: Amount,
  after_overall_cap: Amount,
  // This is also limited to the value of the land's sales.
  allowed: Amount,
}

// Whether the category is allowed nothing, or else is named and within its cap.
pub spec fn Category.keeps_to(self, terms: Agreement, land_value: Amount) -> Bool {
  @allowed == 0 or (terms.deductions.get(@name) is some(cap) and cap.permits(@allowed, land_value))
}

spec fn are_distinct(categories: [Category]) -> Bool {
  every i in 0..categories.size {
    every j in 0..i { categories[i].name != categories[j].name }
  }
}

// Whether the category is allowed no more than was claimed under its own name.
spec fn Category.is_backed_by(self, costs: [Cost]) -> Bool {
  @allowed <= costs.filter(cost => cost.category == @name).sum(cost => cost.claimed)
}

// Whether each category is counted once, and no cap is passed.
pub spec fn Deductions.keep_to(self, terms: Agreement, costs: [Cost], land_value: Amount) -> Bool {
  @categories.all(category => category.keeps_to(terms, land_value))
    and @categories.all(category => category.is_backed_by(costs))
    and are_distinct(@categories)
    and @allowed <= @categories.sum(category => category.allowed)
    and terms.overall_cap.permits(@allowed, land_value)
}

// What the company claimed in the categories that the agreement names.
pub spec fn named_total(costs: [Cost], terms: Agreement) -> Int {
  costs.sum(cost => named_cents(cost, terms))
}

spec fn named_cents(cost: Cost, terms: Agreement) -> Int {
  if terms.deductions.has(cost.category) { cost.claimed.units } else { 0 }
}

pub fn allow(costs: [Cost], terms: Agreement, value: SalesValue) -> Deductions {
  claim if succeeds { result.keep_to(terms, costs, value.land) }
  claim if succeeds { result.allowed.units <= named_total(costs, terms) }
  claim if succeeds { result.allowed <= value.land }
  claim if succeeds {
    result.before_overall_cap == result.categories.sum(each => each.allowed)
  }

  categories = review_all(costs, terms, value)
  before_overall_cap = amounts.total(categories, category => category.allowed)
  after_overall_cap = terms.overall_cap.limit(before_overall_cap, value.land)
  Deductions {
    categories,
    before_overall_cap,
    after_overall_cap,
    allowed: min(after_overall_cap, value.land),
  }
}

fn review_all(costs: [Cost], terms: Agreement, value: SalesValue) -> List<Category> {
  claim if succeeds { result.all(category => category.keeps_to(terms, value.land)) }
  claim if succeeds { result.all(category => category.is_backed_by(costs)) }
  claim if succeeds { are_distinct(result) }
  claim if succeeds {
    result.sum(category => category.allowed.units) <= named_total(costs, terms)
  }

  by_name = costs.group_by(cost => cost.category)
  groups = by_name.entry_list()
  var categories = List<Category>()
  for at, group in groups {
    invariant categories.size == at and every i in 0..at { categories[i].name == groups[i].key }
    invariant categories.all(category => category.keeps_to(terms, value.land))
    invariant categories.all(category => category.is_backed_by(costs))
    invariant categories.sum(category => category.allowed.units)
      <= groups[..at].sum(done => named_total(done.value, terms))

    categories.push(review(group.key, group.value, terms, value))
  }

  proof sum_by_groups(costs, cost => cost.category, by_name, cost => named_cents(cost, terms))
  categories
}

fn review(name: Str, costs: [Cost], terms: Agreement, value: SalesValue) -> Category {
  proved require every cost in costs { cost.category == name }
  claim if succeeds { result.name == name and result.keeps_to(terms, value.land) }
  claim if succeeds { result.allowed <= costs.sum(cost => cost.claimed) }
  claim if succeeds { result.allowed.units <= named_total(costs, terms) }

  claimed = amounts.total(costs, cost => cost.claimed)
  on_land = amounts.total(costs, cost => cost.land_share(value))
  cap = terms.deductions.get(name)
  allowed: Amount = if cap is some(named) { named.limit(on_land, value.land) } else { 0 }
  Category { name, is_named: cap is not none, claimed, on_land, allowed }
}

// The company never gets more than it claimed.
fn Cost.land_share(self, value: SalesValue) -> Amount {
  whole = @whole_mine_cost else return @claimed
  min(@claimed, amounts.share_of(whole, value.land, value.mine))
}
