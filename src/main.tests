// These tests run the real main on a simulated machine.
import server/scenarios { CommandResult, run_command }
import ./amounts { Amount }
import ./audit { Audit }
import ./printed
import ./sample_audits { base_audit }
import ./command { Input, expect_bridge, expect_refusal, report_on }
import ./examples { example_case }

test "the example's report is printed" with scenarios {
  expect report_on(:case_json(examples.case_json)) == examples.case_report
}

test "a missing file or argument exits with 2" with scenarios {
  scenarios.run(main, autostart: false, () => {
    expect run_command("x")
      == CommandResult { exit_code: 2, stderr: "royalty: \"x\": no such file or folder\n" }
    expect run_command("").exit_code == 2
  })
}

test "the example audit's report is printed" with scenarios {
  expect report_on(:audit_json(examples.audit_json)) == examples.audit_report
}

test "an audit isn't taken for a case, nor a case for an audit" with scenarios {
  outcome = command.run(each(:case_json(examples.audit_json), :audit_json(examples.case_json)))
  expect outcome.exit_code == 1 and outcome.stdout == ""
}

test "an audit with a mistake exits with 1, and has no report" with scenarios {
  expect_refusal(
    :audit(Audit { ..base_audit(), benchmarks: Map() }),
    "in the statement for 2025-07 to 2025-09, sale S-1 is to a related company, "
      + `and "ore" has no benchmark for 2025-07`,
  )
}

// The terms and the sale that the case and the audit below share.
const wet_terms = `
  "title": "Wet ore", "other_land": ["X"],
  "agreement": {
    "land": ["A"], "deductions": {}, "minimum_payment": 0,
    "rates": {"ore": [{"from_price": 0, "percent": 2}, {"from_price": 100, "percent": 3}]}
  }
  `

fn wet_statement(discount: Str, stated: Amount) -> Text {
  `
    "company_royalty": STATED, "costs": [],
    "sales": [{
      "id": "S-1", "month": "2026-07", "product": "ore", "is_related": false,
      "price": 110, "discount": DISCOUNT, "sources": [{"area": "A", "quantity": 1000}],
      "reported": {"quantity": 1000, "percent": 3}
    }]
    `
    .replace("STATED", "{stated}")
    .replace("DISCOUNT", discount)
}

fn wet_case(discount: Str = "4", stated: Amount = 3180) -> Text {
  "\{{wet_terms}, {wet_statement(discount, stated)}}"
}

fn wet_audit(discount: Str = "4", due: Str = "2026-10-30") -> Text {
  `
    {
      TERMS, "statements": [{"from": "2026-07", "to": "2026-09", "due": "DUE", STATEMENT}],
      "payments": [], "interest": [{"from": "2026-01-01", "percent": 10}], "as_at": "2027-10-30"
    }
    `
    .replace("TERMS", wet_terms)
    .replace("STATEMENT", wet_statement(discount, stated: 3180))
    .replace("DUE", due)
}

// The rows are some of the report's, without their padding.
fn expect_rows(input: Input, rows: [Text]) {
  lines = printed.unpadded(report_on(input).lines().map(line => Text(line)))
  for row in rows { expect lines.has(row) }
}

test "a discount lowers a sale's price, and can lower its rate" with scenarios {
  (discount, row) = each(
    ("4", "S-1 ore 1,000 106 106,000.00 3% 3,180.00"),
    ("10", "S-1 ore 1,000 100 100,000.00 3% 3,000.00"),
    ("10.0001", "S-1 ore 1,000 99.9999 99,999.90 2% 2,000.00"),
    ("110", "S-1 ore 1,000 0 0.00 2% 0.00"),
  )

  expect_rows(:case_json(wet_case(discount)), [row])
}

test "a company that took the discount off has no differences" with scenarios {
  (case, figure) = each(
    (wet_case(), "3,180.00"),
    (wet_case("10", stated: 3000), "3,000.00"),
    (wet_case("110", stated: 0).replace(`1000, "percent": 3`, `1000, "percent": 2`), "0.00"),
  )

  expect_bridge(:case_json(case), ["{figure}  Company's figure", "{figure}  Amount owed"])
}

test "a company that kept the rate from before the discount is corrected" with scenarios {
  expect_bridge(:case_json(wet_case("10.0001", stated: 3000)), [
    "3,000.00  Company's figure",
    "-1,000.00  Sale S-1: the agreement's rate is 2%, not 3%",
    "2,000.00  Amount owed",
  ])
}

test "so is one that took the discount twice, or forgot it" with scenarios {
  (used, stated, figure, gap) =
    each((102, Amount(3060), "3,060.00", "+120.00"), (110, Amount(3300), "3,300.00", "-120.00"))

  case = wet_case("4", stated).replace(`1000, "percent"`, "1000, \"price\": {used}, \"percent\"")
  expect_bridge(:case_json(case), [
    "{figure}  Company's figure",
    "{gap}  Sale S-1: the price should be 106, not {used}",
    "3,180.00  Amount owed",
  ])
}

// Other land also has a discounted sale, and the company claimed all of the mine's port cost.
fn wet_mine() -> Text {
  other = `
    {
      "id": "S-2", "month": "2026-07", "product": "ore", "is_related": false,
      "price": 110, "discount": 16, "sources": [{"area": "X", "quantity": 1000}]
    }
    `
  wet_case(stated: 2880)
    .replace(`"sales": [`, `"sales": [` + other + ",")
    .replace(`"deductions": {}`, `"deductions": {"port": {}}`)
    .replace("[],", `[{"category": "port", "claimed": 10000, "whole_mine_cost": 10000}],`)
}

test "a discount counts in the value of the whole mine's sales" with scenarios {
  expect_rows(:case_json(wet_mine()), ["Value of the whole mine's sales 200,000.00"])
  expect_bridge(:case_json(wet_mine()), [
    "2,880.00  Company's figure",
    "+141.00  Cost port: 4,700.00 belongs to other land",
    "3,021.00  Amount owed",
  ])
}

test "only the land's sale has a line for its discount, in a case or an audit" with scenarios {
  input: Input = each(:case_json(wet_case()), :case_json(wet_mine()), :audit_json(wet_audit()))
  expect report_on(input).lines().filter(line => line.contains("discount"))
    == ["Sale S-1: invoiced at 110, less a discount of 4"]
}

test "discounts of 0 leave a report as it was" with scenarios {
  (plain, discounted) = (`"sources"`, `"discount": 0, "sources"`)
  expect report_on(:case_json(examples.case_json.replace(plain, discounted)))
    == examples.case_report
  expect report_on(:audit_json(examples.audit_json.replace(plain, discounted)))
    == examples.audit_report
}

test "a discount that's above the price, negative or too fine is refused" with scenarios {
  (discount, message) = each(
    ("110.0001", "sale S-1 has a discount of 110.0001, which is above its price of 110"),
    ("-1", `"sales[0].discount": must be at least 0`),
    ("4.00001", `"sales[0].discount": must have at most 4 digits after the point`),
  )

  expect_refusal(:case_json(wet_case(discount)), message)
}

test "a sale in an audit may have a discount, up to its price" with scenarios {
  expect_rows(:audit_json(wet_audit()), [
    "Total royalty owed 3,180.00",
    "Total interest 318.00",
    "Balance 3,498.00",
  ])

  expect_refusal(
    :audit_json(wet_audit("111")),
    "in the statement for 2026-07 to 2026-09, "
      + "sale S-1 has a discount of 111, which is above its price of 110",
  )
}

test "that audit may fall due on its period's last day, and no sooner" with scenarios {
  expect_rows(:audit_json(wet_audit(due: "2026-09-30")), [
    "2027-10-30 395 10% 3,180.00 344.14 0.00 0.00 3,524.14",
    "Balance 3,524.14",
  ])

  expect_refusal(
    :audit_json(wet_audit(due: "2026-09-29")),
    "the statement for 2026-07 to 2026-09 is due on 2026-09-29, "
      + "which is before the last day of that period",
  )
}
