// What the command does with names that only look alike. names.tests has the comparison itself.
import server/scenarios
import ./agreement { Cap }
import ./command { expect_bridge, expect_refusal, expect_rows, report_on }
import ./examples { example_audit, example_case }
import ./sales { Sale }
import ./samples { cost, rail_case }

test "a statement with its names spelled exactly has no differences" with scenarios {
  expect_bridge(:case(rail_case()), ["4,500.00  Company's figure", "4,500.00  Amount owed"])
}

test "a category that only looks like the agreement's is refused" with scenarios {
  (pasted, shown) = each(
    ("rail ", "rail "),
    ("Rail", "Rail"),
    ("rail\u{a0}", "rail<U+00A0>"),
    ("ra\u{200b}il", "ra<U+200B>il"),
  )

  expect_refusal(
    :case(rail_case([cost(pasted, 10_000)])),
    "a cost's category \"{shown}\" looks like the agreement's \"rail\", but isn't the same",
  )
}

test "a category whose stray space is in the agreement is refused" with scenarios {
  var case = rail_case()
  case.agreement.deductions = Map.of_pairs([("rail ", Cap {})])
  expect_refusal(
    :case(case),
    `a cost's category "rail" looks like the agreement's "rail ", but isn't the same`,
  )
}

test "a stray space doesn't give a category's cap twice" with scenarios {
  var case = rail_case()
  case.agreement.deductions["rail "] = Cap {}
  expect_refusal(:case(case), `the agreement's categories "rail" and "rail " look alike`)
}

test "an audit whose categories look alike is refused with its first period" with scenarios {
  var given = example_audit()
  given.agreement.deductions = Map.of_pairs([("rail", Cap {}), ("Rail", Cap {})])
  expect_refusal(
    :audit(given),
    "in the statement for 2025-01 to 2025-03, "
      + `the agreement's categories "rail" and "Rail" look alike`,
  )
}

test "a sale that's pasted twice isn't counted twice" with scenarios {
  var case = rail_case()
  case.sales.push(Sale { ..case.sales[0], id: "s-1 " })
  expect_refusal(:case(case), `the sale ids "S-1" and "s-1 " look alike`)
}

test "a stray space doesn't take a sale off the land" with scenarios {
  var case = rail_case()
  case.other_land.push("A ")
  case.sales[0].sources[0].area = each("A", "A ")
  expect_refusal(:case(case), `the area "A" in agreement.land looks like "A " in other_land`)
}

// The example, with its port cost renamed.
fn with_port_as(named: Str, entered: Str) -> Text {
  examples.case_json.replace(`"port":`, "\"{named}\":").replace(`"port",`, "\"{entered}\",")
}

test "a pasted hyphen, apostrophe or symbol doesn't get a named cost disallowed" with scenarios {
  (named, pasted, shown) = each(
    ("ship-loading", "ship\u{2011}loading", "ship<U+2011>loading"),
    ("owner's levy", "owner\u{2019}s levy", "owner<U+2019>s levy"),
    ("port", "port\u{f020}", "port<U+F020>"),
  )

  expect_refusal(
    :case_json(with_port_as(named, pasted)),
    "a cost's category \"{shown}\" looks like the agreement's \"{named}\", but isn't the same",
  )
}

test "a pasted hyphen doesn't get a sale counted twice" with scenarios {
  var case = example_case()
  case.sales.push(Sale { ..case.sales[0], id: "S\u{2011}1" })
  expect_refusal(:case(case), `the sale ids "S-1" and "S<U+2011>1" look alike`)
}

test "a pasted dash doesn't list our land as someone else's" with scenarios {
  var case = example_case()
  case.agreement.land.push("ML-9")
  case.other_land.push("ML\u{2013}9")
  expect_refusal(
    :case(case),
    `the area "ML-9" in agreement.land looks like "ML<U+2013>9" in other_land`,
  )
}

test "an area or a product that looks listed is shown with its odd character" with scenarios {
  var area = example_case(), product = example_case()
  area.sales[0].sources[0].area = "ML\u{a0}101"
  product.sales[0].product = "iron\u{a0}ore"
  (case, message) = each(
    (area, `"ML<U+00A0>101", which is in neither agreement.land nor other_land`),
    (product, `the land, and the agreement has no rates for "iron<U+00A0>ore"`),
  )

  expect_refusal(:case(case), "sale S-1 comes from {message}")
}

test "a hyphen may be pasted every time, or be in another place" with scenarios {
  case = each(
    with_port_as("ship\u{2011}loading", "ship\u{2011}loading"),
    examples.case_json.replace("S-1", "S-1-12").replace("S-2", "S-11-2"),
  )

  // The summary is the example's, and the bridge comes straight after it.
  expect report_on(:case_json(case)).lines()[..6] == examples.case_report.lines()[..6]
}

test "a sale that's pasted again with a soft hyphen counts twice, with no warning" with scenarios {
  var case = example_case()
  case.sales.push(Sale { ..case.sales[0], id: "S\u{ad}1" })
  expect_rows(:case(case), ["Amount owed 470,436.73"], warnings: [])
}

test "a misspelled category is a different name" with scenarios {
  expect_bridge(:case(rail_case([cost("rails", 10_000)])), [
    "4,500.00  Company's figure",
    "+500.00  Cost rails: 10,000.00 isn't named in the agreement",
    "5,000.00  Amount owed",
  ])
}

test "categories that the agreement doesn't name may look alike" with scenarios {
  case = rail_case([cost("rail", 10_000), cost("Fee", 1000), cost("fee", 1000)], stated: 4400)
  expect_bridge(:case(case), [
    "4,400.00  Company's figure",
    "+50.00  Cost Fee: 1,000.00 isn't named in the agreement",
    "+50.00  Cost fee: 1,000.00 isn't named in the agreement",
    "4,500.00  Amount owed",
  ])
}
