// What a case holds, and what makes one acceptable.
import json { Json }
import ./agreement { Agreement }
import ./amounts { Amount }
import ./costs { Cost }
import ./names { look_alike, only_look_alike }
import ./problem { Problem }
import ./sales { Benchmarks, Sale }

// One royalty statement, and all that's needed to test it.
pub data Case is Json {
  title: Text,
  company_royalty: Amount,
  agreement: Agreement,
  // The mine's areas that the agreement doesn't cover.
  other_land: List<Text> = [],
  benchmarks: Benchmarks = Map(),
  sales: List<Sale>,
  costs: List<Cost>,
}

// Whether nothing in the case is missing, ambiguous or contradictory.
pub spec fn Case.is_complete(self) -> Bool {
  @is_unambiguous()
    and @has_consistent_costs()
    and @sales.all(sale => sale.can_be_valued(@agreement, @other_land, @benchmarks))
}

// Whether no name is repeated, or could be taken for one that would give a different figure.
spec fn Case.is_unambiguous(self) -> Bool {
  named = @agreement.deductions.keys()
  names.are_apart(@agreement.land, @other_land)
    and names.are_distinct(@sales.map(sale => sale.id))
    and names.are_distinct(named)
    and every cost in @costs {
      @agreement.deductions.has(cost.category)
        or every name in named { not look_alike(name, cost.category) }
    }
}

spec fn Case.has_no_repeats(self) -> Bool {
  @other_land.all(area => not @agreement.land.has(area)) and every i in 0..@sales.size {
    every j in 0..i { @sales[i].id != @sales[j].id }
  }
}

spec fn Case.has_consistent_costs(self) -> Bool {
  @costs.all(cost => not cost.other_land_only or cost.whole_mine_cost is none)
}

// Whether the sales and the costs each come to at most 92 million billion, and no sale's quantity
// is over 922 trillion.
pub spec fn Case.fits(self) -> Bool {
  @sales.all(sale => sale.whole_units() <= Int.max_value())
    and @sales.sum(sale => sale.peak_cents(@benchmarks)) <= Int.max_value()
    and costs.claimed_total(@costs) <= Int.max_value()
}

// Whether what the problem says is true of the case.
pub spec fn Case.has(self, problem: Problem) -> Bool {
  match problem {
    :area_listed_twice(area) => @agreement.land.has(area) and @other_land.has(area)
    :sale_listed_twice(id) => any i in 0..@sales.size {
      any j in 0..i { @sales[i].id == id and @sales[j].id == id }
    }
    :whole_mine_and_other_land(category) => any cost in @costs {
      cost.category == category and cost.other_land_only and cost.whole_mine_cost is not none
    }
    :areas_look_alike(land, other) =>
      @agreement.land.has(land) and @other_land.has(other) and only_look_alike(land, other)
    :sales_look_alike(first, second) => @sales.any(sale => sale.id == first)
      and @sales.any(sale => sale.id == second)
      and only_look_alike(first, second)
    :categories_look_alike(first, second) => @agreement.deductions.has(first)
      and @agreement.deductions.has(second)
      and only_look_alike(first, second)
    :category_looks_named(category, named) => @costs.any(cost => cost.category == category)
      and not @agreement.deductions.has(category)
      and @agreement.deductions.has(named)
      and only_look_alike(category, named)
    else => @sales.any(sale => sale.has(problem, @agreement, @other_land, @benchmarks))
  }
}

// What each sale needs, such as a benchmark, is checked later, as it's valued.
pub fn refuse_conflicts(case: Case) {
  claim succeeds == (case.is_unambiguous() and case.has_consistent_costs())
  claim if fails problem { case.has(problem) }

  refuse_ambiguity(case)
  refuse_inconsistent_costs(case)
}

fn refuse_ambiguity(case: Case) {
  claim succeeds == case.is_unambiguous()
  claim if fails problem { case.has(problem) }

  // An exact repeat looks alike too, so it has to be found first to get its own message.
  refuse_repeats(case)
  if names.alike_between(case.agreement.land, case.other_land) is some((land, other)) {
    fail Problem.areas_look_alike(land, other)
  }

  if names.alike_within(case.sales.map(sale => sale.id)) is some((first, second)) {
    fail Problem.sales_look_alike(first, second)
  }

  named = case.agreement.deductions.keys()
  if names.alike_within(named) is some((first, second)) {
    fail Problem.categories_look_alike(first, second)
  }

  unnamed =
    case.costs.map(cost => cost.category).filter(name => not case.agreement.deductions.has(name))
  if names.alike_between(named, unnamed) is some((name, category)) {
    fail Problem.category_looks_named(category, name)
  }
}

fn refuse_repeats(case: Case) {
  claim succeeds == case.has_no_repeats()
  claim if fails problem { case.has(problem) }

  for area in case.other_land {
    if case.agreement.land.has(area) { fail Problem.area_listed_twice(area) }
  }

  var ids = Set<Text>()
  for at, sale in case.sales {
    invariant every id in ids {
      any i in 0..at { case.sales[i].id == id }
    }

    if not ids.add(sale.id) { fail Problem.sale_listed_twice(sale.id) }
  }
}

fn refuse_inconsistent_costs(case: Case) {
  claim succeeds == case.has_consistent_costs()
  claim if fails problem { case.has(problem) }

  for cost in case.costs {
    if cost.other_land_only and cost.whole_mine_cost is not none {
      fail Problem.whole_mine_and_other_land(cost.category)
    }
  }
}
