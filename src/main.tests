// These tests run the real main on a simulated machine.
import json
import server/scenarios { CommandResult, run_command }
import ./amounts { Amount }
import ./audit { Audit }
import ./printed
import ./royalty { Case }
import ./sales { Sale }
import ./sample_audits { base_audit }
import ./samples { rail_case, rail_case_with }
import ./command { Input, expect_bridge, expect_refusal, report_on }
import ./examples { example_case }

test "the example's report is printed" with scenarios {
  expect report_on(:case_json(examples.case_json)) == examples.case_report
}

test "a missing file or argument exits with 2" with scenarios {
  scenarios.run(main, autostart: false, () => {
    expect run_command("x")
      == CommandResult { exit_code: 2, stderr: "royalty: \"x\": no such file or folder\n" }
    expect run_command("").exit_code == 2
  })
}

test "a statement with its names spelled exactly has no differences" with scenarios {
  expect_bridge(:case_json(rail_case), ["4,500.00  Company's figure", "4,500.00  Amount owed"])
}

test "a category that only looks like the agreement's is refused" with scenarios {
  (pasted, shown) = each(
    ("rail ", "rail "),
    ("Rail", "Rail"),
    ("rail\u{a0}", "rail<U+00A0>"),
    ("ra\u{200b}il", "ra<U+200B>il"),
  )

  expect_refusal(
    :case_json(rail_case.replace(`"category": "rail"`, "\"category\": \"{pasted}\"")),
    "a cost's category \"{shown}\" looks like the agreement's \"rail\", but isn't the same",
  )
}

test "so is a category whose stray space is in the agreement" with scenarios {
  expect_refusal(
    :case_json(rail_case.replace(`"rail": {}`, `"rail ": {}`)),
    `a cost's category "rail" looks like the agreement's "rail ", but isn't the same`,
  )
}

test "a stray space doesn't give a category's cap twice" with scenarios {
  expect_refusal(
    :case_json(rail_case.replace(`"rail": {}`, `"rail": {}, "rail ": {}`)),
    `the agreement's categories "rail" and "rail " look alike`,
  )
}

test "a sale that's pasted twice isn't counted twice" with scenarios {
  var case = json.decode_strict<Case>(rail_case)
  case.sales.push(Sale { ..case.sales[0], id: "s-1 " })
  expect_refusal(:case(case), `the sale ids "S-1" and "s-1 " look alike`)
}

test "a stray space doesn't take a sale off the land" with scenarios {
  case = rail_case.replace(`["B"]`, `["B", "A "]`)
  expect_refusal(
    :case_json(case.replace(`"area": "A"`, each(`"area": "A"`, `"area": "A "`))),
    `the area "A" in agreement.land looks like "A " in other_land`,
  )
}

// The example, with its port cost renamed.
fn with_port_as(named: Str, entered: Str) -> Text {
  examples.case_json.replace(`"port":`, "\"{named}\":").replace(`"port",`, "\"{entered}\",")
}

test "a pasted hyphen, apostrophe or symbol doesn't get a named cost disallowed" with scenarios {
  (named, pasted, shown) = each(
    ("ship-loading", "ship\u{2011}loading", "ship<U+2011>loading"),
    ("owner's levy", "owner\u{2019}s levy", "owner<U+2019>s levy"),
    ("port", "port\u{f020}", "port<U+F020>"),
  )

  expect_refusal(
    :case_json(with_port_as(named, pasted)),
    "a cost's category \"{shown}\" looks like the agreement's \"{named}\", but isn't the same",
  )
}

test "a pasted hyphen doesn't get a sale counted twice" with scenarios {
  var case = example_case()
  case.sales.push(Sale { ..case.sales[0], id: "S\u{2011}1" })
  expect_refusal(:case(case), `the sale ids "S-1" and "S<U+2011>1" look alike`)
}

test "a pasted dash doesn't list our land as someone else's" with scenarios {
  var case = example_case()
  case.agreement.land.push("ML-9")
  case.other_land.push("ML\u{2013}9")
  expect_refusal(
    :case(case),
    `the area "ML-9" in agreement.land looks like "ML<U+2013>9" in other_land`,
  )
}

test "a hyphen may be pasted every time, or be in another place" with scenarios {
  case = each(
    with_port_as("ship\u{2011}loading", "ship\u{2011}loading"),
    examples.case_json.replace("S-1", "S-1-12").replace("S-2", "S-11-2"),
  )

  // The summary is the example's, and the bridge comes straight after it.
  expect report_on(:case_json(case)).lines()[..6] == examples.case_report.lines()[..6]
}

test "a misspelled category is a different name" with scenarios {
  expect_bridge(
    :case_json(rail_case_with([`{"category": "rails", "claimed": 10000}`], stated: 4500)),
    [
      "4,500.00  Company's figure",
      "+500.00  Cost rails: 10,000.00 isn't named in the agreement",
      "5,000.00  Amount owed",
    ],
  )
}

test "categories that the agreement doesn't name may look alike" with scenarios {
  costs: List<Text> = [
    `{"category": "rail", "claimed": 10000}`,
    `{"category": "Fee", "claimed": 1000}`,
    `{"category": "fee", "claimed": 1000}`,
  ]
  expect_bridge(:case_json(rail_case_with(costs, stated: 4400)), [
    "4,400.00  Company's figure",
    "+50.00  Cost Fee: 1,000.00 isn't named in the agreement",
    "+50.00  Cost fee: 1,000.00 isn't named in the agreement",
    "4,500.00  Amount owed",
  ])
}

const spur = `{"category": "rail", "claimed": 6000, "other_land_only": true}`

test "a cost that served only other land is said to belong to it" with scenarios {
  case = rail_case_with([`{"category": "rail", "claimed": 10000}`, spur], stated: 4200)
  nothing_from_b = case.replace(`, {"area": "B", "quantity": 3000}`, "")
  b_not_listed = nothing_from_b.replace(`["B"]`, "[]")
  expect_bridge(:case_json(each(case, nothing_from_b, b_not_listed)), [
    "4,200.00  Company's figure",
    "+300.00  Cost rail: 6,000.00 belongs to other land",
    "4,500.00  Amount owed",
  ])
}

test "such a cost is claimed, but isn't in the land's share" with scenarios {
  case = rail_case_with([`{"category": "rail", "claimed": 10000}`, spur], stated: 4200)
  expect report_on(:case_json(case)).contains("rail      16,000.00     10,000.00  10,000.00\n")
}

test "it joins its category's line for other land, and uses none of the cap" with scenarios {
  costs: List<Text> = [
    spur,
    `{"category": "rail", "claimed": 20000, "whole_mine_cost": 16000}`,
    `{"category": "rail", "claimed": 5000}`,
    `{"category": "camp", "claimed": 2000, "other_land_only": true}`,
  ]
  case = rail_case_with(costs, stated: 3350).replace(`"rail": {}`, `"rail": {"max_amount": 8000}`)
  expect_bridge(:case_json(case), [
    "3,350.00  Company's figure",
    "+200.00  Cost rail: 4,000.00 is over what the whole mine spent",
    "+900.00  Cost rail: 18,000.00 belongs to other land",
    "+50.00  Cost rail: 1,000.00 is over its cap",
    "+100.00  Cost camp: 2,000.00 isn't named in the agreement",
    "4,600.00  Amount owed",
  ])
}

test "a cost can't have served both the whole mine and only other land" with scenarios {
  case = rail_case.replace("10000", `10000, "whole_mine_cost": 40000, "other_land_only": true`)
  expect_refusal(
    :case_json(case),
    `a cost of "rail" is other_land_only, so it can't have a whole_mine_cost`,
  )
}

test "a whole mine's cost may say that it isn't only other land's" with scenarios {
  case = rail_case.replace("10000", `10000, "whole_mine_cost": 40000, "other_land_only": false`)
  expect_bridge(:case_json(case), ["4,500.00  Company's figure", "4,500.00  Amount owed"])
}

test "the example audit's report is printed" with scenarios {
  expect report_on(:audit_json(examples.audit_json)) == examples.audit_report
}

test "an audit isn't taken for a case, nor a case for an audit" with scenarios {
  outcome = command.run(each(:case_json(examples.audit_json), :audit_json(examples.case_json)))
  expect outcome.exit_code == 1 and outcome.stdout == ""
}

test "an audit with a mistake exits with 1, and has no report" with scenarios {
  expect_refusal(
    :audit(Audit { ..base_audit(), benchmarks: Map() }),
    "in the statement for 2025-07 to 2025-09, sale S-1 is to a related company, "
      + `and "ore" has no benchmark for 2025-07`,
  )
}

test "an area or a product that looks listed is shown with its odd character" with scenarios {
  var area = example_case(), product = example_case()
  area.sales[0].sources[0].area = "ML\u{a0}101"
  product.sales[0].product = "iron\u{a0}ore"
  (case, message) = each(
    (area, `"ML<U+00A0>101", which is in neither agreement.land nor other_land`),
    (product, `the land, and the agreement has no rates for "iron<U+00A0>ore"`),
  )

  expect_refusal(:case(case), "sale S-1 comes from {message}")
}

// The terms and the sale that the case and the audit below share.
const wet_terms = `
  "title": "Wet ore", "other_land": ["X"],
  "agreement": {
    "land": ["A"], "deductions": {}, "minimum_payment": 0,
    "rates": {"ore": [{"from_price": 0, "percent": 2}, {"from_price": 100, "percent": 3}]}
  }
  `

fn wet_statement(discount: Str, stated: Amount) -> Text {
  `
    "company_royalty": STATED, "costs": [],
    "sales": [{
      "id": "S-1", "month": "2026-07", "product": "ore", "is_related": false,
      "price": 110, "discount": DISCOUNT, "sources": [{"area": "A", "quantity": 1000}],
      "reported": {"quantity": 1000, "percent": 3}
    }]
    `
    .replace("STATED", "{stated}")
    .replace("DISCOUNT", discount)
}

fn wet_case(discount: Str = "4", stated: Amount = 3180) -> Text {
  "\{{wet_terms}, {wet_statement(discount, stated)}}"
}

fn wet_audit(discount: Str = "4", due: Str = "2026-10-30") -> Text {
  `
    {
      TERMS, "statements": [{"from": "2026-07", "to": "2026-09", "due": "DUE", STATEMENT}],
      "payments": [], "interest": [{"from": "2026-01-01", "percent": 10}], "as_at": "2027-10-30"
    }
    `
    .replace("TERMS", wet_terms)
    .replace("STATEMENT", wet_statement(discount, stated: 3180))
    .replace("DUE", due)
}

// The rows are some of the report's, without their padding.
fn expect_rows(input: Input, rows: [Text]) {
  lines = printed.unpadded(report_on(input).lines().map(line => Text(line)))
  for row in rows { expect lines.has(row) }
}

test "a discount lowers a sale's price, and can lower its rate" with scenarios {
  (discount, row) = each(
    ("4", "S-1 ore 1,000 106 106,000.00 3% 3,180.00"),
    ("10", "S-1 ore 1,000 100 100,000.00 3% 3,000.00"),
    ("10.0001", "S-1 ore 1,000 99.9999 99,999.90 2% 2,000.00"),
    ("110", "S-1 ore 1,000 0 0.00 2% 0.00"),
  )

  expect_rows(:case_json(wet_case(discount)), [row])
}

test "a company that took the discount off has no differences" with scenarios {
  (case, figure) = each(
    (wet_case(), "3,180.00"),
    (wet_case("10", stated: 3000), "3,000.00"),
    (wet_case("110", stated: 0).replace(`1000, "percent": 3`, `1000, "percent": 2`), "0.00"),
  )

  expect_bridge(:case_json(case), ["{figure}  Company's figure", "{figure}  Amount owed"])
}

test "a company that kept the rate from before the discount is corrected" with scenarios {
  expect_bridge(:case_json(wet_case("10.0001", stated: 3000)), [
    "3,000.00  Company's figure",
    "-1,000.00  Sale S-1: the agreement's rate is 2%, not 3%",
    "2,000.00  Amount owed",
  ])
}

test "so is one that took the discount twice, or forgot it" with scenarios {
  (used, stated, figure, gap) =
    each((102, Amount(3060), "3,060.00", "+120.00"), (110, Amount(3300), "3,300.00", "-120.00"))

  case = wet_case("4", stated).replace(`1000, "percent"`, "1000, \"price\": {used}, \"percent\"")
  expect_bridge(:case_json(case), [
    "{figure}  Company's figure",
    "{gap}  Sale S-1: the price should be 106, not {used}",
    "3,180.00  Amount owed",
  ])
}

// Other land also has a discounted sale, and the company claimed all of the mine's port cost.
fn wet_mine() -> Text {
  other = `
    {
      "id": "S-2", "month": "2026-07", "product": "ore", "is_related": false,
      "price": 110, "discount": 16, "sources": [{"area": "X", "quantity": 1000}]
    }
    `
  wet_case(stated: 2880)
    .replace(`"sales": [`, `"sales": [` + other + ",")
    .replace(`"deductions": {}`, `"deductions": {"port": {}}`)
    .replace("[],", `[{"category": "port", "claimed": 10000, "whole_mine_cost": 10000}],`)
}

test "a discount counts in the value of the whole mine's sales" with scenarios {
  expect_rows(:case_json(wet_mine()), ["Value of the whole mine's sales 200,000.00"])
  expect_bridge(:case_json(wet_mine()), [
    "2,880.00  Company's figure",
    "+141.00  Cost port: 4,700.00 belongs to other land",
    "3,021.00  Amount owed",
  ])
}

test "only the land's sale has a line for its discount, in a case or an audit" with scenarios {
  input: Input = each(:case_json(wet_case()), :case_json(wet_mine()), :audit_json(wet_audit()))
  expect report_on(input).lines().filter(line => line.contains("discount"))
    == ["Sale S-1: invoiced at 110, less a discount of 4"]
}

test "discounts of 0 leave a report as it was" with scenarios {
  (plain, discounted) = (`"sources"`, `"discount": 0, "sources"`)
  expect report_on(:case_json(examples.case_json.replace(plain, discounted)))
    == examples.case_report
  expect report_on(:audit_json(examples.audit_json.replace(plain, discounted)))
    == examples.audit_report
}

test "a discount that's above the price, negative or too fine is refused" with scenarios {
  (discount, message) = each(
    ("110.0001", "sale S-1 has a discount of 110.0001, which is above its price of 110"),
    ("-1", `"sales[0].discount": must be at least 0`),
    ("4.00001", `"sales[0].discount": must have at most 4 digits after the point`),
  )

  expect_refusal(:case_json(wet_case(discount)), message)
}

test "a sale in an audit may have a discount, up to its price" with scenarios {
  expect_rows(:audit_json(wet_audit()), [
    "Total royalty owed 3,180.00",
    "Total interest 318.00",
    "Balance 3,498.00",
  ])

  expect_refusal(
    :audit_json(wet_audit("111")),
    "in the statement for 2026-07 to 2026-09, "
      + "sale S-1 has a discount of 111, which is above its price of 110",
  )
}

test "that audit may fall due on its period's last day, and no sooner" with scenarios {
  expect_rows(:audit_json(wet_audit(due: "2026-09-30")), [
    "2027-10-30 395 10% 3,180.00 344.14 0.00 0.00 3,524.14",
    "Balance 3,524.14",
  ])

  expect_refusal(
    :audit_json(wet_audit(due: "2026-09-29")),
    "the statement for 2026-07 to 2026-09 is due on 2026-09-29, "
      + "which is before the last day of that period",
  )
}
