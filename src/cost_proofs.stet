// What follows from the deductions being exactly those that are due. Only proofs are here.
part of costs

pub proof fn due_is_within_bounds(
  deductions: Deductions,
  costs: [Cost],
  terms: Agreement,
  land: Amount,
  mine: Int,
) {
  require deductions.are_due(costs, terms, land, mine)

  claim deductions.only_shrink()
  claim deductions.keep_to(terms, costs, land)
  claim deductions.allowed.units <= borne_total(costs, terms, land, mine)
  claim deductions.categories.sum(each => each.claimed.units) == claimed_total(costs)

  categories_add_up(deductions.categories, costs, terms, land, mine)
}

proof fn categories_add_up(
  categories: [Category],
  costs: [Cost],
  terms: Agreement,
  land: Amount,
  mine: Int,
) {
  require cover(categories, costs, terms, land, mine)

  claim categories.sum(each => each.claimed.units) == claimed_total(costs) by {
    sum_by_category(categories, costs, cost => cost.claimed.units)
  }

  claim categories.sum(each => each.allowed.units) <= borne_total(costs, terms, land, mine) by {
    sum_by_category(categories, costs, cost => borne_cents(cost, terms, land, mine))
    prove every each in categories {
      each.allowed.units
        <= borne_total(costs.filter(cost => cost.category == each.name), terms, land, mine)
    }
  }
}

// Each cost is in just one category, so a sum of the costs can be added up category by category.
proof fn sum_by_category(categories: [Category], costs: [Cost], cents: fn(Cost) -> Int) {
  require are_distinct(categories)
  require every cost in costs {
    any category in categories { category.name == cost.category }
  }

  claim costs.sum(cents)
    == categories.sum(each => costs.filter(cost => cost.category == each.name).sum(cents))

  last = categories.last() else return
  rest = categories[..categories.size - 1]
  others = costs.filter(cost => cost.category != last.name)
  sum_by_category(rest, others, cents)
  prove costs.sum(cents)
    == others.sum(cents) + costs.filter(cost => cost.category == last.name).sum(cents)
  sum_same(
    rest,
    each => others.filter(cost => cost.category == each.name).sum(cents),
    each => costs.filter(cost => cost.category == each.name).sum(cents),
  )
}

// Costs of only other land can be added or taken away anywhere, and what's due stays the same.
pub proof fn same_is_due(
  a: [Cost],
  b: [Cost],
  these: Deductions,
  those: Deductions,
  terms: Agreement,
  land: Amount,
  mine: Int,
) {
  require without_other_lands(a) == without_other_lands(b)
  require these.are_due(a, terms, land, mine) and those.are_due(b, terms, land, mine)

  claim these.allowed == those.allowed

  allows_no_more(a, b, these.categories, those.categories, terms, land, mine)
  allows_no_more(b, a, those.categories, these.categories, terms, land, mine)
}

spec fn borne_in(costs: [Cost], name: Str, land: Amount, mine: Int) -> Int {
  costs.filter(cost => cost.category == name).sum(cost => cost.land_cents(land, mine))
}

proof fn borne_without(costs: [Cost], name: Str, land: Amount, mine: Int) {
  claim borne_in(costs, name, land, mine) == borne_in(without_other_lands(costs), name, land, mine)
}

proof fn allows_no_more(
  a: [Cost],
  b: [Cost],
  these: [Category],
  those: [Category],
  terms: Agreement,
  land: Amount,
  mine: Int,
) {
  require without_other_lands(a) == without_other_lands(b)
  require cover(these, a, terms, land, mine) and cover(those, b, terms, land, mine)

  claim these.sum(each => each.allowed) <= those.sum(each => each.allowed)

  prove every this in these {
    borne_in(a, this.name, land, mine) == borne_in(b, this.name, land, mine)
  } by {
    borne_without(a, this.name, land, mine)
    borne_without(b, this.name, land, mine)
  }

  sum_of_matched(these, those)
}

// The two lists can differ in their order, and in the categories that are allowed nothing.
proof fn sum_of_matched(these: [Category], those: [Category]) {
  require are_distinct(these)
  require every this in these {
    this.allowed == 0
      or any that in those { that.name == this.name and that.allowed == this.allowed }
  }

  claim these.sum(each => each.allowed) <= those.sum(each => each.allowed)

  last = these.last() else return
  rest = these[..these.size - 1]
  if those.find_where(that => that.name == last.name and that.allowed == last.allowed) is some(at) {
    sum_of_matched(rest, those.without(at))
  } else {
    sum_of_matched(rest, those)
  }
}
