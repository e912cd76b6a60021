import json
import ./amounts { Amount, Money }
import ./audit { Audit }
import ./report
import ./royalty { Case }
import ./sales { Source }
import ./samples { cost }

const example: [u8] = embed "../examples/red-range.json"
const example_audit: [u8] = embed "../examples/audit.json"

// The lines of the report's warnings, which have to come straight after its summary.
fn warnings_in(written: Str) -> List<Text> {
  heading = "Check before relying on this"
  if not written.contains(heading) { return [] }

  lines = written.split_text("\n\n").list()[1].lines()
  expect lines[0] == heading and lines.size > 1 and written.count(heading) == 1
  lines[1..].map(line => Text(line))
}

fn Case.printed_warnings(self) -> List<Text> {
  warnings_in(report.write(self, royalty.recalculate(self)))
}

fn Audit.printed_warnings(self) -> List<Text> {
  warnings_in(report.write_audit(self, audit.examine(self)))
}

fn expect_owed(case: Case, owed: Amount, warned: [Text]) {
  expect royalty.recalculate(case).owed == owed
  expect case.printed_warnings() == warned
}

fn expect_balance(given: Audit, balance: Money, warned: [Text]) {
  expect audit.examine(given).account.balance == balance
  expect given.printed_warnings() == warned
}

test "a source that's entered twice counts twice, with a warning" {
  var case = json.decode_strict<Case>(example)
  case.sales[0].sources.push(case.sales[0].sources[0])
  expect_owed(case, 470_436.73, ["Sale S-1: 50,000 from ML 101 is entered 2 times"])
}

test "a cost that's entered three times has one warning" {
  var case = json.decode_strict<Case>(example)
  case.costs += [cost("rail", 800_000), cost("rail", 800_000)]
  expect_owed(case, 336_319.44, ["Cost rail: 800,000.00 is entered 3 times"])
}

test "a whole mine's cost that's entered twice has a warning, whatever was claimed" {
  var case = json.decode_strict<Case>(example)
  case.costs[1].claimed = 250_000
  case.costs.insert(2, cost("port", 150_000, whole_mine_cost: 400_000))
  expect_owed(case, 333_634.26, ["Cost port: the whole mine's 400,000.00 is entered 2 times"])
}

test "a payment that's entered twice counts twice, with a warning" {
  var given = json.decode_strict<Audit>(example_audit)
  given.payments.push(given.payments[3])
  expect_balance(given, -40, ["Payment on 2026-01-11: 1,040.00 is entered 2 times"])
}

test "a statement's warning is led by its period" {
  var given = json.decode_strict<Audit>(example_audit)
  half = Source { area: "ML 101", quantity: 500 }
  given.statements[2].sales[0].sources = [half, half]
  expect_balance(given, 1086.63, [
    "2025-07 to 2025-09: Sale S-1: 500 from ML 101 is entered 2 times",
  ])
}
