// Tests the company's claimed costs against the agreement.
import json { Json }
import ./agreement { Agreement, Cap }
import ./amounts { Amount }

pub data Cost is Json {
  category: Text,
  // What the company deducted from the land's sales.
  claimed: Amount,
  // If the cost served the whole mine, this is all of it, and the land bears only its share.
  whole_mine_cost: Amount? = none,
  // If the cost served only other land, the land bears none of it.
  other_land_only: Bool = false,
}

// The value of sales, after those to related companies have been revalued.
pub data SalesValue { land: Amount, mine: Amount } where land <= mine

// All the costs in one category.
pub data Category {
  name: Text,
  is_named: Bool,
  claimed: Amount,
  // This leaves out any part of a claim that's more than the whole mine's cost.
  spent: Amount,
  // What's left once other land's share is taken out.
  on_land: Amount,
  allowed: Amount,
}

pub data Deductions {
  // In the order of their first costs.
  categories: List<Category>,
  before_overall_cap: Amount,
  after_overall_cap: Amount,
  // This is also limited to the value of the land's sales.
  allowed: Amount,
}

// Whether the category is allowed nothing, or else is named and within its cap.
pub spec fn Category.keeps_to(self, terms: Agreement, land_value: Amount) -> Bool {
  @allowed == 0 or (terms.deductions.get(@name) is some(cap) and cap.permits(@allowed, land_value))
}

// Whether each step only takes something off, and leaves nothing of a category that isn't named.
pub spec fn Category.only_shrinks(self) -> Bool {
  @allowed <= @on_land <= @spent <= @claimed and (@is_named or @allowed == 0)
}

pub spec fn Deductions.only_shrink(self) -> Bool {
  @categories.all(category => category.only_shrinks())
    and @allowed <= @after_overall_cap <= @before_overall_cap
}

spec fn are_distinct(categories: [Category]) -> Bool {
  every i in 0..categories.size {
    every j in 0..i { categories[i].name != categories[j].name }
  }
}

// Whether the category is allowed no more than was claimed under its own name.
spec fn Category.is_backed_by(self, costs: [Cost]) -> Bool {
  @allowed <= costs.filter(cost => cost.category == @name).sum(cost => cost.claimed)
}

// Whether each category is counted once, and no cap is passed.
pub spec fn Deductions.keep_to(self, terms: Agreement, costs: [Cost], land_value: Amount) -> Bool {
  @categories.all(category => category.keeps_to(terms, land_value))
    and @categories.all(category => category.is_backed_by(costs))
    and are_distinct(@categories)
    and @allowed <= @categories.sum(category => category.allowed)
    and terms.overall_cap.permits(@allowed, land_value)
}

pub spec fn claimed_total(costs: [Cost]) -> Int { costs.sum(cost => cost.claimed.units) }

// What the company claimed in the categories that the agreement names.
pub spec fn named_total(costs: [Cost], terms: Agreement) -> Int {
  costs.sum(cost => named_cents(cost, terms))
}

spec fn named_cents(cost: Cost, terms: Agreement) -> Int {
  if terms.deductions.has(cost.category) { cost.claimed.units } else { 0 }
}

spec fn Cost.spent_cents(self) -> Int {
  min(@claimed.units, (@whole_mine_cost else @claimed).units)
}

// What the land bears of a cost: the claim, or its share of a whole mine's cost if that's less.
// Other land has no share of that unless it sold something, but always bears a cost of its own.
pub spec fn Cost.land_cents(self, land: Amount, mine: Int) -> Int {
  opaque

  claim 0 <= result <= @spent_cents()
  claim if @other_land_only { result == 0 }

  if @other_land_only { return 0 }
  whole = @whole_mine_cost else return @claimed.units
  if mine <= land.units { return @spent_cents() }
  min(@claimed.units, amounts.nearest(whole.units * land.units, mine))
}

// Whether the category is allowed just what the land bears of these costs, up to its cap.
spec fn Category.is_due_for(self, own: [Cost], terms: Agreement, land: Amount, mine: Int) -> Bool {
  @is_named == terms.deductions.has(@name)
    and @claimed.units == own.sum(cost => cost.claimed.units)
    and @spent.units == own.sum(cost => cost.spent_cents())
    and @on_land.units == own.sum(cost => cost.land_cents(land, mine))
    and @allowed.units
      == if terms.deductions.get(@name) is some(cap) {
        cap.capped_cents(@on_land.units, land)
      } else {
        0
      }
}

// Whether the categories are those of the costs, each with what's due for its own costs.
spec fn cover(
  categories: [Category],
  costs: [Cost],
  terms: Agreement,
  land: Amount,
  mine: Int,
) -> Bool {
  are_distinct(categories)
    and (every cost in costs {
      any category in categories { category.name == cost.category }
    })
    and every category in categories {
      own = costs.filter(cost => cost.category == category.name)
      own.size > 0 and category.is_due_for(own, terms, land, mine)
    }
}

// Whether the company gets exactly what the agreement gives it, no more and no less. `land` and
// `mine` are the values of their sales.
pub spec fn Deductions.are_due(
  self,
  costs: [Cost],
  terms: Agreement,
  land: Amount,
  mine: Int,
) -> Bool {
  cover(@categories, costs, terms, land, mine)
    and @before_overall_cap == @categories.sum(category => category.allowed)
    and @after_overall_cap.units == terms.overall_cap.capped_cents(@before_overall_cap.units, land)
    and @allowed == min(@after_overall_cap, land)
}

// What the land bears of the costs in the categories that the agreement names.
pub spec fn borne_total(costs: [Cost], terms: Agreement, land: Amount, mine: Int) -> Int {
  costs.sum(cost => borne_cents(cost, terms, land, mine))
}

spec fn borne_cents(cost: Cost, terms: Agreement, land: Amount, mine: Int) -> Int {
  if terms.deductions.has(cost.category) { cost.land_cents(land, mine) } else { 0 }
}

pub fn allow(costs: [Cost], terms: Agreement, value: SalesValue) -> Deductions {
  claim if fails { claimed_total(costs) > Int.max_value() }
  claim if succeeds { result.are_due(costs, terms, value.land, value.mine.units) }
  claim if succeeds {
    result.allowed.units <= borne_total(costs, terms, value.land, value.mine.units)
  }

  claim if succeeds { result.keep_to(terms, costs, value.land) }
  claim if succeeds { result.allowed.units <= named_total(costs, terms) }
  claim if succeeds { result.allowed <= value.land }
  claim if succeeds { result.only_shrink() }
  claim if succeeds {
    result.categories.sum(each => each.claimed.units) == claimed_total(costs)
  }

  claim if succeeds {
    result.before_overall_cap == result.categories.sum(each => each.allowed)
  }

  categories = review_all(costs, terms, value)
  before_overall_cap = amounts.total(categories, category => category.allowed)
  after_overall_cap = terms.overall_cap.limit(before_overall_cap, value.land)
  Deductions {
    categories,
    before_overall_cap,
    after_overall_cap,
    allowed: min(after_overall_cap, value.land),
  }
}

pub spec fn without_other_lands(costs: [Cost]) -> [Cost] {
  costs.filter(cost => not cost.other_land_only)
}

// Costs of only other land can be added or taken away anywhere, and what's due stays the same.
pub proof fn same_is_due(
  a: [Cost],
  b: [Cost],
  these: Deductions,
  those: Deductions,
  terms: Agreement,
  land: Amount,
  mine: Int,
) {
  require without_other_lands(a) == without_other_lands(b)
  require these.are_due(a, terms, land, mine) and those.are_due(b, terms, land, mine)

  claim these.allowed == those.allowed

  allows_no_more(a, b, these.categories, those.categories, terms, land, mine)
  allows_no_more(b, a, those.categories, these.categories, terms, land, mine)
}

spec fn borne_in(costs: [Cost], name: Str, land: Amount, mine: Int) -> Int {
  costs.filter(cost => cost.category == name).sum(cost => cost.land_cents(land, mine))
}

proof fn borne_without(costs: [Cost], name: Str, land: Amount, mine: Int) {
  claim borne_in(costs, name, land, mine) == borne_in(without_other_lands(costs), name, land, mine)
}

proof fn allows_no_more(
  a: [Cost],
  b: [Cost],
  these: [Category],
  those: [Category],
  terms: Agreement,
  land: Amount,
  mine: Int,
) {
  require without_other_lands(a) == without_other_lands(b)
  require cover(these, a, terms, land, mine) and cover(those, b, terms, land, mine)

  claim these.sum(each => each.allowed) <= those.sum(each => each.allowed)

  prove every this in these {
    borne_in(a, this.name, land, mine) == borne_in(b, this.name, land, mine)
  } by {
    borne_without(a, this.name, land, mine)
    borne_without(b, this.name, land, mine)
  }

  sum_of_matched(these, those)
}

// The two lists can differ in their order, and in the categories that are allowed nothing.
proof fn sum_of_matched(these: [Category], those: [Category]) {
  require are_distinct(these)
  require every this in these {
    this.allowed == 0
      or any that in those { that.name == this.name and that.allowed == this.allowed }
  }

  claim these.sum(each => each.allowed) <= those.sum(each => each.allowed)

  last = these.last() else return
  rest = these[..these.size - 1]
  if those.find_where(that => that.name == last.name and that.allowed == last.allowed) is some(at) {
    sum_of_matched(rest, those.without(at))
  } else {
    sum_of_matched(rest, those)
  }
}

fn review_all(costs: [Cost], terms: Agreement, value: SalesValue) -> List<Category> {
  spec mine = value.mine.units

  claim if fails { claimed_total(costs) > Int.max_value() }
  claim if succeeds { result.all(category => category.keeps_to(terms, value.land)) }
  claim if succeeds { result.all(category => category.is_backed_by(costs)) }
  claim if succeeds { result.all(category => category.only_shrinks()) }
  claim if succeeds { are_distinct(result) }
  claim if succeeds {
    result.sum(category => category.claimed.units) == claimed_total(costs)
  }

  claim if succeeds { cover(result, costs, terms, value.land, mine) }
  claim if succeeds {
    result.sum(category => category.allowed.units) <= borne_total(costs, terms, value.land, mine)
  }

  claim if succeeds {
    result.sum(category => category.allowed.units) <= named_total(costs, terms)
  }

  by_name = costs.group_by(cost => cost.category)
  groups = by_name.entry_list()
  var categories = List<Category>()
  for at, group in groups {
    invariant categories.size == at and every i in 0..at { categories[i].name == groups[i].key }
    invariant every i in 0..at {
      categories[i].is_due_for(groups[i].value, terms, value.land, mine)
    }

    invariant categories.sum(category => category.allowed.units)
      <= groups[..at].sum(done => borne_total(done.value, terms, value.land, mine))
    invariant categories.sum(category => category.claimed.units)
      == groups[..at].sum(done => claimed_total(done.value))
    invariant categories.all(category => category.keeps_to(terms, value.land))
    invariant categories.all(category => category.is_backed_by(costs))
    invariant categories.sum(category => category.allowed.units)
      <= groups[..at].sum(done => named_total(done.value, terms))

    categories.push(review(group.key, group.value, terms, value))
  }

  proof groups_add_up(costs, by_name, terms, value.land, mine)
  categories
}

proof fn groups_add_up(
  costs: [Cost],
  by_name: Map<Text, List<Cost>>,
  terms: Agreement,
  land: Amount,
  mine: Int,
) {
  spec groups = by_name.entry_list()

  require every cost in costs { by_name.has(cost.category) }
  require every name, own in by_name { identical(own, costs.filter(cost => cost.category == name)) }

  claim groups.sum(group => claimed_total(group.value)) == claimed_total(costs) by {
    sum_by_groups(costs, cost => cost.category, by_name, cost => cost.claimed.units)
  }

  claim groups.sum(group => named_total(group.value, terms)) == named_total(costs, terms) by {
    sum_by_groups(costs, cost => cost.category, by_name, cost => named_cents(cost, terms))
  }

  claim groups.sum(group => borne_total(group.value, terms, land, mine))
      == borne_total(costs, terms, land, mine) by {
    sum_by_groups(
      costs,
      cost => cost.category,
      by_name,
      cost => borne_cents(cost, terms, land, mine),
    )
  }
}

fn review(name: Str, costs: [Cost], terms: Agreement, value: SalesValue) -> Category {
  proved require every cost in costs { cost.category == name }
  claim if fails { claimed_total(costs) > Int.max_value() }
  claim if succeeds { result.name == name and result.keeps_to(terms, value.land) }
  claim if succeeds {
    result.is_due_for(costs, terms, value.land, value.mine.units)
  }

  claim if succeeds {
    result.allowed.units <= borne_total(costs, terms, value.land, value.mine.units)
  }

  claim if succeeds { result.only_shrinks() }
  claim if succeeds { result.allowed <= costs.sum(cost => cost.claimed) }
  claim if succeeds { result.allowed.units <= named_total(costs, terms) }

  claimed = amounts.total(costs, cost => cost.claimed)
  spent = amounts.total(costs, cost => cost.spent())
  on_land = amounts.total(costs, cost => cost.land_share(value))
  cap = terms.deductions.get(name)
  allowed: Amount = if cap is some(named) { named.limit(on_land, value.land) } else { 0 }
  Category { name, is_named: cap is not none, claimed, spent, on_land, allowed }
}

fn Cost.spent(self) -> Amount { min(@claimed, @whole_mine_cost else @claimed) }

// The company never gets more than it claimed.
fn Cost.land_share(self, value: SalesValue) -> Amount {
  claim result.units == @land_cents(value.land, value.mine.units)

  if @other_land_only { return 0 }
  whole = @whole_mine_cost else return @claimed
  if value.land == value.mine { return @spent() }  // This includes a mine that sold nothing.
  min(@claimed, amounts.share_of(whole, value.land, value.mine))
}
