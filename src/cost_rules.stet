// What the deductions have to be. Only claims use this. `are_due` says so exactly, and the bounds
// after it follow from that.
part of costs

// Whether the company gets exactly what the agreement gives it, no more and no less. `land` and
// `mine` are the values of their sales.
pub spec fn Deductions.are_due(
  self,
  costs: [Cost],
  terms: Agreement,
  land: Amount,
  mine: Int,
) -> Bool {
  cover(@categories, costs, terms, land, mine)
    and @before_overall_cap == @categories.sum(category => category.allowed)
    and @after_overall_cap.units == terms.overall_cap.capped_cents(@before_overall_cap.units, land)
    and @allowed == min(@after_overall_cap, land)
}

// Whether the categories are those of the costs, each with what's due for its own costs.
spec fn cover(
  categories: [Category],
  costs: [Cost],
  terms: Agreement,
  land: Amount,
  mine: Int,
) -> Bool {
  are_distinct(categories)
    and (every cost in costs {
      any category in categories { category.name == cost.category }
    })
    and every category in categories {
      own = costs.filter(cost => cost.category == category.name)
      own.size > 0 and category.is_due_for(own, terms, land, mine)
    }
}

spec fn are_distinct(categories: [Category]) -> Bool {
  every i in 0..categories.size {
    every j in 0..i { categories[i].name != categories[j].name }
  }
}

// Whether the category is allowed just what the land bears of these costs, up to its cap.
spec fn Category.is_due_for(self, own: [Cost], terms: Agreement, land: Amount, mine: Int) -> Bool {
  @is_named == terms.deductions.has(@name)
    and @claimed.units == own.sum(cost => cost.claimed.units)
    and @spent.units == own.sum(cost => cost.spent_cents())
    and @on_land.units == own.sum(cost => cost.land_cents(land, mine))
    and @allowed.units
      == if terms.deductions.get(@name) is some(cap) {
        cap.capped_cents(@on_land.units, land)
      } else {
        0
      }
}

spec fn Cost.spent_cents(self) -> Int {
  min(@claimed.units, (@whole_mine_cost else @claimed).units)
}

// What the land bears of a cost: the claim, or its share of a whole mine's cost if that's less.
// Other land has no share of that unless it sold something, but always bears a cost of its own.
pub spec fn Cost.land_cents(self, land: Amount, mine: Int) -> Int {
  opaque

  claim 0 <= result <= @spent_cents()
  claim if @other_land_only { result == 0 }

  if @other_land_only { return 0 }
  whole = @whole_mine_cost else return @claimed.units
  if mine <= land.units { return @spent_cents() }
  min(@claimed.units, amounts.nearest(whole.units * land.units, mine))
}

pub spec fn claimed_total(costs: [Cost]) -> Int { costs.sum(cost => cost.claimed.units) }

// What the land bears of the costs in the categories that the agreement names.
pub spec fn borne_total(costs: [Cost], terms: Agreement, land: Amount, mine: Int) -> Int {
  costs.sum(cost => borne_cents(cost, terms, land, mine))
}

spec fn borne_cents(cost: Cost, terms: Agreement, land: Amount, mine: Int) -> Int {
  if terms.deductions.has(cost.category) { cost.land_cents(land, mine) } else { 0 }
}

// Whether each category is counted once, and no cap is passed.
pub spec fn Deductions.keep_to(self, terms: Agreement, costs: [Cost], land_value: Amount) -> Bool {
  @categories.all(category => category.keeps_to(terms, land_value))
    and @categories.all(category => category.is_backed_by(costs))
    and are_distinct(@categories)
    and @allowed <= @categories.sum(category => category.allowed)
    and terms.overall_cap.permits(@allowed, land_value)
}

// Whether the category is allowed nothing, or else is named and within its cap.
pub spec fn Category.keeps_to(self, terms: Agreement, land_value: Amount) -> Bool {
  @allowed == 0 or (terms.deductions.get(@name) is some(cap) and cap.permits(@allowed, land_value))
}

// Whether the category is allowed no more than was claimed under its own name.
spec fn Category.is_backed_by(self, costs: [Cost]) -> Bool {
  @allowed <= costs.filter(cost => cost.category == @name).sum(cost => cost.claimed)
}

pub spec fn Deductions.only_shrink(self) -> Bool {
  @categories.all(category => category.only_shrinks())
    and @allowed <= @after_overall_cap <= @before_overall_cap
}

// Whether each step only takes something off, and leaves nothing of a category that isn't named.
pub spec fn Category.only_shrinks(self) -> Bool {
  @allowed <= @on_land <= @spent <= @claimed and (@is_named or @allowed == 0)
}

pub spec fn without_other_lands(costs: [Cost]) -> [Cost] {
  costs.filter(cost => not cost.other_land_only)
}
