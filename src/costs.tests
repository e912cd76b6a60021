import ./samples { cost }

// The land has a quarter of the mine's sales.
const value = SalesValue { land: 1000, mine: 4000 }

fn allowed(costs: [Cost]) -> Amount { allow(costs, samples.terms(), value).allowed }

test "only a named category is deducted" {
  expect allowed([]) == 0
  expect allowed([cost("port", 30), cost("marketing", 500), cost("Port", 7)]) == 30
}

test "splitting a cost doesn't get it past its cap" {
  costs = [cost("freight", 60), cost("port", 5), cost("freight", 60)]
  expect allow(costs, samples.terms(), value).categories == [
    Category {
      name: "freight",
      is_named: true,
      claimed: 120,
      spent: 120,
      on_land: 120,
      allowed: 100,
    },
    Category { name: "port", is_named: true, claimed: 5, spent: 5, on_land: 5, allowed: 5 },
  ]
}

test "the land bears its share of a whole mine's cost, up to what was claimed" {
  expect allowed([cost("port", 400, whole_mine_cost: 400)]) == 100
  expect allowed([cost("port", 70, whole_mine_cost: 400)]) == 70
}

test "the overall cap applies after each category's" {
  terms = Agreement { ..samples.terms(), overall_cap: Cap { max_percent_of_value: 15 } }
  deductions = allow([cost("freight", 900), cost("port", 80)], terms, value)
  expect (deductions.before_overall_cap, deductions.allowed) == (180, 150)
}

test "deductions stop at the value of the land's sales" {
  expect allowed([cost("port", 5000)]) == 1000

  no_sales = SalesValue { land: 0, mine: 0 }
  expect allow([cost("port", 9, whole_mine_cost: 9)], samples.terms(), no_sales).allowed == 0
}
