// Imports the library by its name, and so sees only what another project would.
import json
import royalty {
  Audit, AuditProblem, Case, Cost, Problem, Reason, Source, Transfer, Unreadable, Warning,
}
import ./examples { example_audit, example_case }

test "a caller can read a case, and get the figure, the reasons and the report" {
  case = example_case()
  result = royalty.recalculate(case)
  expect result.owed == 336_319.44
  expect result.differences[0].reason == Reason.related_price("S-2", 90, 125)
  expect royalty.describe(result.differences[3].reason) == "Cost rail: 125,000.00 is over its cap"
  expect royalty.write_report(case, result) == examples.case_report
}

test "a caller can change a case, and tell why one is refused" {
  case = example_case()
  rail = Cost { category: "rail", claimed: 135_000 }
  expect royalty.recalculate(Case { ..case, costs: [rail] }).owed == 358_875
  expect royalty.recalculate(Case { ..case, other_land: [] }) fails Problem.unknown_area(
    "S-3",
    "ML 207",
  )
}

test "a caller can read an audit, and get the balance, the reasons and the report" {
  given = example_audit()
  findings = royalty.examine(given)
  expect findings.account.balance == 1086.63
  expect findings.statements[1].differences[0].reason == Reason.company_recouped(1000)
  expect royalty.write_audit_report(given, findings) == examples.audit_report
}

test "a caller can change an audit, and tell why one is refused" {
  var given = example_audit()
  given.payments.push(Transfer { date: given.as_at, amount: 1086.63 })
  expect royalty.examine(given).account.balance == 0
  expect royalty.examine(Audit { ..given, interest: [] }) fails AuditProblem.no_interest_rate(_, _)
}

test "a caller can get a case's warnings without the report" {
  var case = example_case()
  expect royalty.case_warnings(case, royalty.recalculate(case)).is_empty()

  case.costs.push(case.costs[0])
  expect royalty.case_warnings(case, royalty.recalculate(case))
    == [Warning { concern: :repeated(:cost(case.costs[0]), 2) }]
}

test "a caller can get an audit's warnings, and put them in the report's words" {
  var given = example_audit()
  given.statements.remove(0)
  given.payments.push(given.payments[3])
  found = royalty.audit_warnings(given, royalty.examine(given))
  expect found.map(warning => royalty.describe_warning(warning)) == [
    "2025-04 to 2025-06: The company may have recouped a top-up from before this audit",
    "2025-07 to 2025-09: The company may have recouped a top-up from before this audit",
    "Payment on 2026-01-11: 1,040.00 is entered 2 times",
  ]
}

test "a caller can read a file as the command does, with the same refusals" {
  expect royalty.read_case(examples.case_json) == example_case()
  expect royalty.read_audit(examples.audit_json) == example_audit()

  misnamed = examples.case_json.replace("max_percent_of_value", "max_percent")
  expect royalty.read_case(misnamed) fails Unreadable {
    message: `"agreement.deductions.rail": line 14: max_percent isn't allowed here`,
  }
}

test "json.decode drops a misspelled cap, which read_case and read_audit refuse" {
  case = examples.case_json.replace("max_amount", "max_amuont")
  expect json.decode<Case>(case).agreement.deductions.get("port") == royalty.Cap {}
  expect royalty.read_case(case) fails Unreadable { .. }

  given =
    examples.audit_json.replace(`"deductions": {}`, `"deductions": {"port": {"max_amuont": 1}}`)
  expect json.decode<Audit>(given).agreement.deductions.get("port") == royalty.Cap {}
  expect royalty.read_audit(given) fails Unreadable { .. }
}

test "describe and describe_warning pass on a line break in a name, and the report doesn't" {
  var case = example_case()
  half = Source { area: "ML 102", quantity: 20_000 }
  case.sales[1].id = "S-2\nX"
  case.sales[1].sources = [half, half]
  result = royalty.recalculate(case)
  expect result.owed == 336_319.44

  warning = "20,000 from ML 102 is entered 2 times"
  reason = "sold to a related company at 90, below the benchmark of 125"
  expect royalty.case_warnings(case, result).map(royalty.describe_warning)
    == ["Sale S-2\nX: {warning}"]
  expect royalty.describe(result.differences[0].reason) == "Sale S-2\nX: {reason}"

  written = royalty.write_report(case, result)
  for line in [warning, reason] { expect written.contains("Sale S-2\u{fffd}X: {line}\n") }
  expect not written.contains("\nX")
}
