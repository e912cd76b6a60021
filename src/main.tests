// These tests run the real main on a simulated machine.
import json
import server/scenarios { CommandResult, run_command }
import ./amounts { Amount }
import ./audit { Audit }
import ./printed
import ./royalty { Case }
import ./sales { Sale }
import ./sample_audits { base_audit }
import ./samples { rail_case, rail_case_with }
import ./command { Input, expect_bridge, expect_refusal, report_on }
import ./examples { example_case }

test "the example's report is printed" with scenarios {
  expect report_on(:case_json(examples.case_json)) == examples.case_report
}

test "the price that the company used can be entered" with scenarios {
  case = examples.case_json.replace(`40000, "percent"`, `40000, "price": 108, "percent"`)
  expect report_on(:case_json(case)).contains("Sale S-2: the price should be 125, not 108\n")
}

// Each of these is one edit to the example.
table Mistake    | right: Str            | wrong: Str       | message: Str {
  misspelled_cap | "max_amount"          | "max_amuont"     | `"agreement.deductions.port": line 15: max_amuont isn't allowed here. Did you mean max_amount?`
  no_relation    | `"is_related": true,` | ""               | `"sales[1].is_related": is needed`
  two_benchmarks | `"2026-08": 125`      | `"2026-07": 125` | `"benchmarks.iron ore.2026-07, line 21": appears twice`
  no_benchmark   | `"2026-08": 125`      | `"2026-06": 125` | `sale S-2 is to a related company, and "iron ore" has no benchmark for 2026-08`
  negative_cost  | "800000"              | "-8"             | `"costs[0].claimed": must be at least 0`
  part_of_a_cent | "800000"              | "8.001"          | `"costs[0].claimed": must have at most 2 digits after the point`
  rate_over_100  | `"percent": 3`        | `"percent": 101` | `"agreement.rates.iron ore[2].percent, line 10": must be 0 to 100`
  no_rates       | `"iron ore": [`       | `"gold": [`      | `sale S-1 comes from the land, and the agreement has no rates for "iron ore"`
  unknown_area   | `["ML 207"]`          | `["ML 208"]`     | `sale S-3 comes from "ML 207", which is in neither agreement.land nor other_land`
  area_twice     | `["ML 207"]`          | `["ML 101"]`     | `"ML 101" is in both agreement.land and other_land`
  sale_twice     | "S-3"                 | "S-1"            | "sale S-1 is listed twice"
  broken_escape  | "marketing"           | `\ud800`         | `"costs[2].category": has half of a surrogate pair`
  stray_comma    | "125}"                | "125,}"          | "must be JSON, but has a syntax error at line 21, column 62"
  too_large      | `"price": 110`        | `"price": 9e14`  | "the figures are too large to add up"
}

test "a mistake in the case is named, and no figure is printed" with scenarios {
  mistake = each(Mistake.all)
  source = examples.case_json.replace(mistake.right, mistake.wrong)
  expect_refusal(:case_json(source), mistake.message)
}

test "a missing file or argument exits with 2" with scenarios {
  scenarios.run(main, autostart: false, () => {
    expect run_command("x")
      == CommandResult { exit_code: 2, stderr: "royalty: \"x\": no such file or folder\n" }
    expect run_command("").exit_code == 2
  })
}

fn refused_at<T: json.Json + Owned>(source: Str) -> Text? {
  _ = json.decode<T>(source) catch e { return e.path }
  none
}

// A default for any of these would turn an omission into a wrong figure.
test "a field that the figure depends on can't be left out" {
  (field, path) = each(
    (`"company_royalty"`, "company_royalty"),
    (`"land"`, "agreement.land"),
    (`"deductions"`, "agreement.deductions"),
    (`"minimum_payment"`, "agreement.minimum_payment"),
    (`"from_price": 0`, "agreement.rates.iron ore[0].from_price"),
    (`"percent": 3`, "agreement.rates.iron ore[2].percent"),
    (`"sales"`, "sales"),
    (`"month"`, "sales[0].month"),
    (`"price"`, "sales[0].price"),
    (`"quantity": 45000`, "sales[2].sources[1].quantity"),
    (`"quantity": 20000`, "sales[2].reported.quantity"),
    ("\"percent\": 2.5}\n", "sales[0].reported.percent"),
    (`"costs"`, "costs"),
    (`"claimed"`, "costs[0].claimed"),
  )

  // Unlike the command's reader, this one skips the renamed field.
  without = examples.case_json.replace(field, `"_` + field[1..])
  expect refused_at<Case>(without) == path
}

test "a statement with its names spelled exactly has no differences" with scenarios {
  expect_bridge(:case_json(rail_case), ["4,500.00  Company's figure", "4,500.00  Amount owed"])
}

test "a category that only looks like the agreement's is refused" with scenarios {
  (pasted, shown) = each(
    ("rail ", "rail "),
    ("Rail", "Rail"),
    ("rail\u{a0}", "rail<U+00A0>"),
    ("ra\u{200b}il", "ra<U+200B>il"),
  )

  expect_refusal(
    :case_json(rail_case.replace(`"category": "rail"`, "\"category\": \"{pasted}\"")),
    "a cost's category \"{shown}\" looks like the agreement's \"rail\", but isn't the same",
  )
}

test "so is a category whose stray space is in the agreement" with scenarios {
  expect_refusal(
    :case_json(rail_case.replace(`"rail": {}`, `"rail ": {}`)),
    `a cost's category "rail" looks like the agreement's "rail ", but isn't the same`,
  )
}

test "a stray space doesn't give a category's cap twice" with scenarios {
  expect_refusal(
    :case_json(rail_case.replace(`"rail": {}`, `"rail": {}, "rail ": {}`)),
    `the agreement's categories "rail" and "rail " look alike`,
  )
}

test "a sale that's pasted twice isn't counted twice" with scenarios {
  var case = json.decode_strict<Case>(rail_case)
  case.sales.push(Sale { ..case.sales[0], id: "s-1 " })
  expect_refusal(:case(case), `the sale ids "S-1" and "s-1 " look alike`)
}

test "a stray space doesn't take a sale off the land" with scenarios {
  case = rail_case.replace(`["B"]`, `["B", "A "]`)
  expect_refusal(
    :case_json(case.replace(`"area": "A"`, each(`"area": "A"`, `"area": "A "`))),
    `the area "A" in agreement.land looks like "A " in other_land`,
  )
}

// The example, with its port cost renamed.
fn with_port_as(named: Str, entered: Str) -> Text {
  examples.case_json.replace(`"port":`, "\"{named}\":").replace(`"port",`, "\"{entered}\",")
}

test "a pasted hyphen, apostrophe or symbol doesn't get a named cost disallowed" with scenarios {
  (named, pasted, shown) = each(
    ("ship-loading", "ship\u{2011}loading", "ship<U+2011>loading"),
    ("owner's levy", "owner\u{2019}s levy", "owner<U+2019>s levy"),
    ("port", "port\u{f020}", "port<U+F020>"),
  )

  expect_refusal(
    :case_json(with_port_as(named, pasted)),
    "a cost's category \"{shown}\" looks like the agreement's \"{named}\", but isn't the same",
  )
}

test "a pasted hyphen doesn't get a sale counted twice" with scenarios {
  var case = example_case()
  case.sales.push(Sale { ..case.sales[0], id: "S\u{2011}1" })
  expect_refusal(:case(case), `the sale ids "S-1" and "S<U+2011>1" look alike`)
}

test "a pasted dash doesn't list our land as someone else's" with scenarios {
  var case = example_case()
  case.agreement.land.push("ML-9")
  case.other_land.push("ML\u{2013}9")
  expect_refusal(
    :case(case),
    `the area "ML-9" in agreement.land looks like "ML<U+2013>9" in other_land`,
  )
}

test "a hyphen may be pasted every time, or be in another place" with scenarios {
  case = each(
    with_port_as("ship\u{2011}loading", "ship\u{2011}loading"),
    examples.case_json.replace("S-1", "S-1-12").replace("S-2", "S-11-2"),
  )

  // The summary is the example's, and the bridge comes straight after it.
  expect report_on(:case_json(case)).lines()[..6] == examples.case_report.lines()[..6]
}

test "a misspelled category is a different name" with scenarios {
  expect_bridge(
    :case_json(rail_case_with([`{"category": "rails", "claimed": 10000}`], stated: 4500)),
    [
      "4,500.00  Company's figure",
      "+500.00  Cost rails: 10,000.00 isn't named in the agreement",
      "5,000.00  Amount owed",
    ],
  )
}

test "categories that the agreement doesn't name may look alike" with scenarios {
  costs: List<Text> = [
    `{"category": "rail", "claimed": 10000}`,
    `{"category": "Fee", "claimed": 1000}`,
    `{"category": "fee", "claimed": 1000}`,
  ]
  expect_bridge(:case_json(rail_case_with(costs, stated: 4400)), [
    "4,400.00  Company's figure",
    "+50.00  Cost Fee: 1,000.00 isn't named in the agreement",
    "+50.00  Cost fee: 1,000.00 isn't named in the agreement",
    "4,500.00  Amount owed",
  ])
}

const spur = `{"category": "rail", "claimed": 6000, "other_land_only": true}`

test "a cost that served only other land is said to belong to it" with scenarios {
  case = rail_case_with([`{"category": "rail", "claimed": 10000}`, spur], stated: 4200)
  nothing_from_b = case.replace(`, {"area": "B", "quantity": 3000}`, "")
  b_not_listed = nothing_from_b.replace(`["B"]`, "[]")
  expect_bridge(:case_json(each(case, nothing_from_b, b_not_listed)), [
    "4,200.00  Company's figure",
    "+300.00  Cost rail: 6,000.00 belongs to other land",
    "4,500.00  Amount owed",
  ])
}

test "such a cost is claimed, but isn't in the land's share" with scenarios {
  case = rail_case_with([`{"category": "rail", "claimed": 10000}`, spur], stated: 4200)
  expect report_on(:case_json(case)).contains("rail      16,000.00     10,000.00  10,000.00\n")
}

test "it joins its category's line for other land, and uses none of the cap" with scenarios {
  costs: List<Text> = [
    spur,
    `{"category": "rail", "claimed": 20000, "whole_mine_cost": 16000}`,
    `{"category": "rail", "claimed": 5000}`,
    `{"category": "camp", "claimed": 2000, "other_land_only": true}`,
  ]
  case = rail_case_with(costs, stated: 3350).replace(`"rail": {}`, `"rail": {"max_amount": 8000}`)
  expect_bridge(:case_json(case), [
    "3,350.00  Company's figure",
    "+200.00  Cost rail: 4,000.00 is over what the whole mine spent",
    "+900.00  Cost rail: 18,000.00 belongs to other land",
    "+50.00  Cost rail: 1,000.00 is over its cap",
    "+100.00  Cost camp: 2,000.00 isn't named in the agreement",
    "4,600.00  Amount owed",
  ])
}

test "a cost can't have served both the whole mine and only other land" with scenarios {
  case = rail_case.replace("10000", `10000, "whole_mine_cost": 40000, "other_land_only": true`)
  expect_refusal(
    :case_json(case),
    `a cost of "rail" is other_land_only, so it can't have a whole_mine_cost`,
  )
}

test "a whole mine's cost may say that it isn't only other land's" with scenarios {
  case = rail_case.replace("10000", `10000, "whole_mine_cost": 40000, "other_land_only": false`)
  expect_bridge(:case_json(case), ["4,500.00  Company's figure", "4,500.00  Amount owed"])
}

test "the example audit's report is printed" with scenarios {
  expect report_on(:audit_json(examples.audit_json)) == examples.audit_report
}

test "an audit isn't taken for a case, nor a case for an audit" with scenarios {
  outcome = command.run(each(:case_json(examples.audit_json), :audit_json(examples.case_json)))
  expect outcome.exit_code == 1 and outcome.stdout == ""
}

test "an audit with a mistake exits with 1, and has no report" with scenarios {
  expect_refusal(
    :audit(Audit { ..base_audit(), benchmarks: Map() }),
    "in the statement for 2025-07 to 2025-09, sale S-1 is to a related company, "
      + `and "ore" has no benchmark for 2025-07`,
  )
}

test "an audit with no statements is refused" with scenarios {
  source = json.encode(base_audit())
  statements = json.parse(source).at("statements").json()
  expect_refusal(:audit_json(source.replace(statements, "[]")), `"statements": can't be empty`)
}

test "a field that the demand depends on can't be left out" {
  (field, path) = each(
    (`"statements"`, "statements"),
    (`"from": "2025-04"`, "statements[1].from"),
    (`"to"`, "statements[0].to"),
    (`"due"`, "statements[0].due"),
    (`"company_royalty"`, "statements[0].company_royalty"),
    (`"sales"`, "statements[0].sales"),
    (`"costs"`, "statements[0].costs"),
    (`"payments"`, "payments"),
    (`"amount"`, "payments[0].amount"),
    (`"percent": 12`, "interest[1].percent"),
    (`"as_at"`, "as_at"),
  )

  expect refused_at<Audit>(examples.audit_json.replace(field, `"_` + field[1..])) == path
}

test "nothing is recouped if recoup_months is left out" with scenarios {
  written = report_on(:audit_json(examples.audit_json.replace(`"recoup_months": 6,`, "")))
  expect written.contains("Total royalty owed   10,000.00\n")
  expect not written.contains("earlier top-ups")
}

// Each of these is one edit to the example audit.
table Misreading   | right: Str                | wrong: Str                     | message: Str {
  no_such_day      | "2026-01-11"              | "2026-02-30"                   | `in the payment on 2026-02-30, "payments[3].date": must be a date, such as 2026-01-02`
  refund           | "1040"                    | "-1040"                        | `in the payment on 2026-01-11, "payments[3].amount": must be at least 0`
  no_such_due_date | `"due": "2025-07-30"`     | `"due": "2025-06-31"`          | `in the statement for 2025-04 to 2025-06, due on 2025-06-31, "statements[1].due": must be a date, such as 2026-01-02`
  no_such_demand   | "2026-10-30"              | "2026-11-31"                   | `in the demand as at 2026-11-31, "as_at": must be a date, such as 2026-01-02`
  no_such_month    | `"2025-06"`               | `"2025-13"`                    | `in the statement for 2025-04 to 2025-13, "statements[1].to": must be a year and month, such as 2026-01`
  no_last_month    | `"to": "2025-06",`        | ""                             | `"statements[1].to": is needed`
  negative_price   | `"price": 60`             | `"price": -60`                 | `in the statement for 2025-07 to 2025-09, "statements[2].sales[0].price": must be at least 0`
  two_prices       | `"price": 60`             | `"price": 60, "price": 6`      | `in the statement for 2025-07 to 2025-09, "statements[2].sales[0].price": appears twice`
  misspelled       | `"company_recouped": 500` | `"company_recoupd": 500`       | `in the statement for 2025-07 to 2025-09, "statements[2]": line 33: company_recoupd isn't allowed here. Did you mean company_recouped?`
  negative_rate    | `"percent": 12`           | `"percent": -12`               | `in the interest rate from 2026-07-01, "interest[1].percent": must be at least 0`
  negative_months  | `"recoup_months": 6`      | `"recoup_months": -6`          | `"recoup_months": must be at least 0`
  part_of_a_month  | `"recoup_months": 6`      | `"recoup_months": 6.5`         | `"recoup_months": must be a whole number`
  two_benchmarks   | `"2025-07": 100`          | `"2025-07": 100, "2025-07": 9` | `"benchmarks.iron ore.2025-07, line 9": appears twice`
  fine_benchmark   | `"2025-07": 100`          | `"2025-07": 1.23456`           | `"benchmarks.iron ore.2025-07, line 9": must have at most 4 digits after the point`
  scale_from_1     | `"from_price": 0`         | `"from_price": 1`              | `"agreement.rates.iron ore, line 5": must start from a price of 0`
  unknown_field    | `"to": "2025-06"`         | `"to": "2025-06", "titel": ""` | `in the statement for 2025-04 to 2025-06, "statements[1]": line 22: titel isn't allowed here`
}

test "a mistake in reading an audit is named by its period or date, if it has one" with scenarios {
  mistake = each(Misreading.all)
  source = examples.audit_json.replace(mistake.right, mistake.wrong)
  expect_refusal(:audit_json(source), mistake.message)
}

test "a cap under an unknown name is named, and isn't taken for an amount" with scenarios {
  expect_refusal(
    :case_json(examples.case_json.replace(`"max_percent_of_value": 5`, `"max_percent": 5`)),
    `"agreement.deductions.rail": line 14: max_percent isn't allowed here`,
  )
}

test "an area or a product that looks listed is shown with its odd character" with scenarios {
  var area = example_case(), product = example_case()
  area.sales[0].sources[0].area = "ML\u{a0}101"
  product.sales[0].product = "iron\u{a0}ore"
  (case, message) = each(
    (area, `"ML<U+00A0>101", which is in neither agreement.land nor other_land`),
    (product, `the land, and the agreement has no rates for "iron<U+00A0>ore"`),
  )

  expect_refusal(:case(case), "sale S-1 comes from {message}")
}

// No object takes this member, whether its names are fields, products, months or categories.
test "a wrong member of any object is refused by its whole name and its line" with scenarios {
  is_audit = each(false, true)
  source = if is_audit { examples.audit_json } else { examples.case_json }
  long = "a long name ".repeat(20)
  names: List<(Text, Text)> = [
    ("note", "note"),
    ("max_percent", "max_percent"),
    ("no. 2 [wet], line 1", "no. 2 [wet], line 1"),
    ("iron\u{a0}ore\u{2011}1", "iron<U+00A0>ore<U+2011>1"),
    (`Ulu\u1e5fu\u00a0\t\"A\"`, `Uluṟu<U+00A0><U+0009>"A"`),
    (long, long),
  ]
  (written, shown) = each(names)
  at = each(List.filled_by(source.size, i => i + 1).filter(i => source[i - 1] == '{'))
  comma = if source[at] == '}' { "" } else { "," }
  edited = "{source[..at]}\"{written}\": true{comma}{source[at..]}"
  outcome = command.run(if is_audit { :audit_json(edited) } else { :case_json(edited) })
  expect outcome.exit_code == 1 and outcome.stdout == ""
  expect outcome.stderr.contains(shown)
  expect outcome.stderr.contains("line {source[..at].lines().size}")
  expect not outcome.stderr.contains("*") and not outcome.stderr.contains("Did you mean")
}

test "a field is suggested for a slip in typing it, and not for another word" with scenarios {
  (field, typed, is_slip) = each(
    ("title", "titel", true),
    ("claimed", "clamed", true),
    ("max_amount", "maxAmount", true),
    ("max_amount", "max-amount", true),
    ("max_amount", "min_amount", false),
    ("max_amount", "tax_amount", false),
    ("max_amount", "max_amount%", false),
    ("max_percent_of_value", "max_percent_of_cost", false),
    ("minimum_payment", "maximum_payment", false),
    ("is_related", "is_unrelated", false),
    ("from_price", "to_price", false),
    ("sales", "scales", false),
  )

  source = examples.case_json.replace("\"{field}\"", "\"{typed}\"")
  message = command.run(:case_json(source)).stderr
  ending: Text = if is_slip { "Did you mean {field}?\n" } else { "isn't allowed here\n" }
  expect message.contains(typed) and message.ends_with(ending)
}

// The terms and the sale that the case and the audit below share.
const wet_terms = `
  "title": "Wet ore", "other_land": ["X"],
  "agreement": {
    "land": ["A"], "deductions": {}, "minimum_payment": 0,
    "rates": {"ore": [{"from_price": 0, "percent": 2}, {"from_price": 100, "percent": 3}]}
  }
  `

fn wet_statement(discount: Str, stated: Amount) -> Text {
  `
    "company_royalty": STATED, "costs": [],
    "sales": [{
      "id": "S-1", "month": "2026-07", "product": "ore", "is_related": false,
      "price": 110, "discount": DISCOUNT, "sources": [{"area": "A", "quantity": 1000}],
      "reported": {"quantity": 1000, "percent": 3}
    }]
    `
    .replace("STATED", "{stated}")
    .replace("DISCOUNT", discount)
}

fn wet_case(discount: Str = "4", stated: Amount = 3180) -> Text {
  "\{{wet_terms}, {wet_statement(discount, stated)}}"
}

fn wet_audit(discount: Str = "4", due: Str = "2026-10-30") -> Text {
  `
    {
      TERMS, "statements": [{"from": "2026-07", "to": "2026-09", "due": "DUE", STATEMENT}],
      "payments": [], "interest": [{"from": "2026-01-01", "percent": 10}], "as_at": "2027-10-30"
    }
    `
    .replace("TERMS", wet_terms)
    .replace("STATEMENT", wet_statement(discount, stated: 3180))
    .replace("DUE", due)
}

// The rows are some of the report's, without their padding.
fn expect_rows(input: Input, rows: [Text]) {
  lines = printed.unpadded(report_on(input).lines().map(line => Text(line)))
  for row in rows { expect lines.has(row) }
}

test "a discount lowers a sale's price, and can lower its rate" with scenarios {
  (discount, row) = each(
    ("4", "S-1 ore 1,000 106 106,000.00 3% 3,180.00"),
    ("10", "S-1 ore 1,000 100 100,000.00 3% 3,000.00"),
    ("10.0001", "S-1 ore 1,000 99.9999 99,999.90 2% 2,000.00"),
    ("110", "S-1 ore 1,000 0 0.00 2% 0.00"),
  )

  expect_rows(:case_json(wet_case(discount)), [row])
}

test "a company that took the discount off has no differences" with scenarios {
  (case, figure) = each(
    (wet_case(), "3,180.00"),
    (wet_case("10", stated: 3000), "3,000.00"),
    (wet_case("110", stated: 0).replace(`1000, "percent": 3`, `1000, "percent": 2`), "0.00"),
  )

  expect_bridge(:case_json(case), ["{figure}  Company's figure", "{figure}  Amount owed"])
}

test "a company that kept the rate from before the discount is corrected" with scenarios {
  expect_bridge(:case_json(wet_case("10.0001", stated: 3000)), [
    "3,000.00  Company's figure",
    "-1,000.00  Sale S-1: the agreement's rate is 2%, not 3%",
    "2,000.00  Amount owed",
  ])
}

test "so is one that took the discount twice, or forgot it" with scenarios {
  (used, stated, figure, gap) =
    each((102, Amount(3060), "3,060.00", "+120.00"), (110, Amount(3300), "3,300.00", "-120.00"))

  case = wet_case("4", stated).replace(`1000, "percent"`, "1000, \"price\": {used}, \"percent\"")
  expect_bridge(:case_json(case), [
    "{figure}  Company's figure",
    "{gap}  Sale S-1: the price should be 106, not {used}",
    "3,180.00  Amount owed",
  ])
}

// Other land also has a discounted sale, and the company claimed all of the mine's port cost.
fn wet_mine() -> Text {
  other = `
    {
      "id": "S-2", "month": "2026-07", "product": "ore", "is_related": false,
      "price": 110, "discount": 16, "sources": [{"area": "X", "quantity": 1000}]
    }
    `
  wet_case(stated: 2880)
    .replace(`"sales": [`, `"sales": [` + other + ",")
    .replace(`"deductions": {}`, `"deductions": {"port": {}}`)
    .replace("[],", `[{"category": "port", "claimed": 10000, "whole_mine_cost": 10000}],`)
}

test "a discount counts in the value of the whole mine's sales" with scenarios {
  expect_rows(:case_json(wet_mine()), ["Value of the whole mine's sales 200,000.00"])
  expect_bridge(:case_json(wet_mine()), [
    "2,880.00  Company's figure",
    "+141.00  Cost port: 4,700.00 belongs to other land",
    "3,021.00  Amount owed",
  ])
}

test "only the land's sale has a line for its discount, in a case or an audit" with scenarios {
  input: Input = each(:case_json(wet_case()), :case_json(wet_mine()), :audit_json(wet_audit()))
  expect report_on(input).lines().filter(line => line.contains("discount"))
    == ["Sale S-1: invoiced at 110, less a discount of 4"]
}

test "discounts of 0 leave a report as it was" with scenarios {
  (plain, discounted) = (`"sources"`, `"discount": 0, "sources"`)
  expect report_on(:case_json(examples.case_json.replace(plain, discounted)))
    == examples.case_report
  expect report_on(:audit_json(examples.audit_json.replace(plain, discounted)))
    == examples.audit_report
}

test "a discount that's above the price, negative or too fine is refused" with scenarios {
  (discount, message) = each(
    ("110.0001", "sale S-1 has a discount of 110.0001, which is above its price of 110"),
    ("-1", `"sales[0].discount": must be at least 0`),
    ("4.00001", `"sales[0].discount": must have at most 4 digits after the point`),
  )

  expect_refusal(:case_json(wet_case(discount)), message)
}

test "a sale in an audit may have a discount, up to its price" with scenarios {
  expect_rows(:audit_json(wet_audit()), [
    "Total royalty owed 3,180.00",
    "Total interest 318.00",
    "Balance 3,498.00",
  ])

  expect_refusal(
    :audit_json(wet_audit("111")),
    "in the statement for 2026-07 to 2026-09, "
      + "sale S-1 has a discount of 111, which is above its price of 110",
  )
}

test "that audit may fall due on its period's last day, and no sooner" with scenarios {
  expect_rows(:audit_json(wet_audit(due: "2026-09-30")), [
    "2027-10-30 395 10% 3,180.00 344.14 0.00 0.00 3,524.14",
    "Balance 3,524.14",
  ])

  expect_refusal(
    :audit_json(wet_audit(due: "2026-09-29")),
    "the statement for 2026-07 to 2026-09 is due on 2026-09-29, "
      + "which is before the last day of that period",
  )
}
