// What the command does with other land's costs and sales.
import json
import server/scenarios
import ./agreement { Cap }
import ./amounts { Amount }
import ./cases { Case }
import ./command { expect_bridge, expect_refusal, expect_rows, report_on }
import ./costs { Cost }
import ./examples { example_case }
import ./sales { Sale }
import ./sample_audits { month }
import ./samples { cost, rail_case, sale }

fn other_lands(category: Str, claimed: Amount) -> Cost {
  Cost { category, claimed, other_land_only: true }
}

test "a cost that served only other land is said to belong to it" with scenarios {
  case = rail_case([cost("rail", 10_000), other_lands("rail", 6000)], stated: 4200)
  var sold_nothing = case
  sold_nothing.sales[0].sources.remove(1)
  not_listed = Case { ..sold_nothing, other_land: [] }
  expect_bridge(:case(each(case, sold_nothing, not_listed)), [
    "4,200.00  Company's figure",
    "+300.00  Cost rail: 6,000.00 belongs to other land",
    "4,500.00  Amount owed",
  ])
}

test "a cost of only other land is claimed, but isn't in the land's share" with scenarios {
  case = rail_case([cost("rail", 10_000), other_lands("rail", 6000)], stated: 4200)
  expect report_on(:case(case)).contains("rail      16,000.00     10,000.00  10,000.00\n")
}

test "a cost of only other land joins its category's line, and uses none of the cap"
    with scenarios {
  claimed = [
    other_lands("rail", 6000),
    cost("rail", 20_000, whole_mine_cost: 16_000),
    cost("rail", 5000),
    other_lands("camp", 2000),
  ]
  var case = rail_case(claimed, stated: 3350)
  case.agreement.deductions["rail"] = Cap { max_amount: 8000 }
  expect_bridge(:case(case), [
    "3,350.00  Company's figure",
    "+200.00  Cost rail: 4,000.00 is over what the whole mine spent",
    "+900.00  Cost rail: 18,000.00 belongs to other land",
    "+50.00  Cost rail: 1,000.00 is over its cap",
    "+100.00  Cost camp: 2,000.00 isn't named in the agreement",
    "4,600.00  Amount owed",
  ])
}

test "a cost can't have served both the whole mine and only other land" with scenarios {
  both = Cost { ..other_lands("rail", 10_000), whole_mine_cost: 40_000 }
  expect_refusal(
    :case(rail_case([both])),
    `a cost of "rail" is other_land_only, so it can't have a whole_mine_cost`,
  )
}

test "a whole mine's cost may say that it isn't only other land's" with scenarios {
  source = json.encode(rail_case([cost("rail", 10_000, whole_mine_cost: 40_000)]))
  expect source.contains(`"other_land_only":false`)
  expect_bridge(:case_json(source), ["4,500.00  Company's figure", "4,500.00  Amount owed"])
}

test "a related sale from other land needs a benchmark, which sets its share of costs"
    with scenarios {
  var case = example_case()
  case.sales.push(Sale {
    ..sale(10_000, price: 100, area: "ML 207"),
    id: "S-4",
    month: month("2026-09"),
    product: "iron ore",
    is_related: true,
  })

  expect_refusal(
    :case(case),
    `sale S-4 is to a related company, and "iron ore" has no benchmark for 2026-09`,
  )

  case.sales[3].month = month("2026-08")
  expect_rows(:case(case), [
    "Amount owed 336,842.53",
    "+3,208.27 Cost port: 119,480.52 belongs to other land",
  ])
}
