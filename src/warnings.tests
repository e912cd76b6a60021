import ./amounts { Amount, Money, Units }
import ./audit { Audit, Statement }
import ./cases { Case }
import ./costs { Cost }
import ./examples { example_audit, example_case }
import ./printed
import ./recalculation
import ./report
import ./sales { Sale, Source }
import ./sample_audits { base_audit, month, transfer, year_audit }
import ./samples { case_of, cost }
import ./stories

fn Case.printed_warnings(self) -> List<Text> {
  printed.warnings(report.write(self, recalculation.recalculate(self)))
}

fn Audit.printed_warnings(self) -> List<Text> {
  printed.warnings(report.write_audit(self, audit.examine(self)))
}

fn expect_owed(case: Case, owed: Amount, warned: [Text]) {
  expect recalculation.recalculate(case).owed == owed
  expect case.printed_warnings() == warned
}

fn expect_balance(given: Audit, balance: Money, warned: [Text]) {
  expect audit.examine(given).account.balance == balance
  expect given.printed_warnings() == warned
}

test "a source that's entered twice counts twice, with a warning" {
  var case = example_case()
  case.sales[0].sources.push(case.sales[0].sources[0])
  expect_owed(case, 470_436.73, ["Sale S-1: 50,000 from ML 101 is entered 2 times"])
}

test "a cost that's entered three times has one warning" {
  var case = example_case()
  case.costs += [cost("rail", 800_000), cost("rail", 800_000)]
  expect_owed(case, 336_319.44, ["Cost rail: 800,000.00 is entered 3 times"])
}

test "a whole mine's cost that's entered twice has a warning, whatever was claimed" {
  var case = example_case()
  case.costs[1].claimed = 250_000
  case.costs.insert(2, cost("port", 150_000, whole_mine_cost: 400_000))
  expect_owed(case, 333_634.26, ["Cost port: the whole mine's 400,000.00 is entered 2 times"])
}

test "a cost of only other land isn't a repeat of one that isn't, though their warnings read alike" {
  var case = example_case()
  pair = [cost("rail", 0), Cost { ..cost("rail", 0), other_land_only: true }]
  case.costs += pair
  expect_owed(case, 336_319.44, [])

  case.costs += pair
  line: Text = "Cost rail: 0.00 is entered 2 times"
  expect_owed(case, 336_319.44, [line, line])
}

test "a payment that's entered twice counts twice, with a warning" {
  var given = example_audit()
  given.payments.push(given.payments[3])
  expect_balance(given, -40, ["Payment on 2026-01-11: 1,040.00 is entered 2 times"])
}

test "a statement's warning is led by its period" {
  var given = example_audit()
  half = Source { area: "ML 101", quantity: 500 }
  given.statements[2].sales[0].sources = [half, half]
  expect_balance(given, 1086.63, [
    "2025-07 to 2025-09: Sale S-1: 500 from ML 101 is entered 2 times",
  ])
}

const top_up_line = "The company may have recouped a top-up from before this audit"

test "an audit that starts after a top-up warns for as long as that could be recouped" {
  (months, count) = each((Int.max_value(), 2), (6, 2), (5, 1), (3, 1), (2, 0), (0, 0))
  var given = Audit { ..example_audit(), recoup_months: months }
  given.statements.remove(0)
  given.payments.remove(0)
  lines = ["2025-04 to 2025-06: {top_up_line}", "2025-07 to 2025-09: {top_up_line}"]
  expect_balance(given, 2777.11, lines[..count])
}

test "there's no warning if a top-up before the audit let the company keep a newer one for later" {
  // The first two quarters are each topped up by 400, and the last two each have room for that.
  var given = year_audit()
  for at, minimum in [900, 3400, 4600, 4600] {
    given.statements[at].minimum_payment = stories.money(minimum * 100)
    given.statements[at].company_recouped = if at < 2 { 0 } else { 400 }
  }

  expect audit.examine(given).statements.map(found => found.recouped) == [0, 0, 400, 400]

  given.statements.remove(0)
  expect audit.examine(given).statements.map(found => found.recouped) == [0, 400, 0]
  expect given.printed_warnings().is_empty()
}

const other_land_line = "Other land has no sales value, so it bears none of the whole mine's costs"

test "leaving out other land's sales gets a warning, if there's a whole mine's cost" {
  var case = example_case()
  case.sales[2].sources.remove(1)
  expect_owed(case, 333_634.26, [other_land_line])

  case.costs[1].whole_mine_cost = none
  expect_owed(case, 333_634.26, [])
}

test "discounting other land's sales to nothing gets a warning" {
  var case = example_case()
  elsewhere = case.sales[2].sources.remove(1)
  case.sales.push(Sale { ..case.sales[2], id: "S-4", sources: [elsewhere], reported: none })
  expect_owed(case, 336_319.44, [])

  case.sales[3].discount = case.sales[3].price
  expect_owed(case, 333_634.26, [other_land_line])
}

// The generated input has so few values that entries often repeat, or differ in just one part.
type Few = Int where 0 <= it <= 2
type Area = east | west | other
type Lots = List<(Area, Few)> where it.size > 0
type Bill = stories.BillOf<Few>
data Entries { sales: List<Lots>, bills: List<Bill> }

data Filing { entries: Entries, more_months: Few, minimum: Few, company_recouped: Few }
type Filings = List<Filing> where 1 <= it.size <= 5
type Window = Int where 0 <= it <= 9
data Dispute { filings: Filings, recoup_months: Window, payments: List<(Few, Few)> }

fn amount(whole: Few) -> Amount { stories.money(whole * 100) }

fn Entries.to_case(self) -> Case {
  sold = @sales.map(lots => Sale {
    ..samples.sale(1, price: 50),
    sources: lots.map(((area, tonnes)) => {
      Source { area: area.name, quantity: Units.units(tonnes * 10_000) }
    }),
  })

  case_of(sold, @bills.map(bill => bill.to_cost(amount)))
}

fn Dispute.to_audit(self) -> Audit {
  var statements = List<Statement>(), from = month("2025-11")
  for filing in @filings {
    case = filing.entries.to_case()
    to = from.plus_months(filing.more_months) else panic("that's in range")
    statements.push(Statement {
      from,
      to,
      due: to.last_day(),
      company_royalty: 0,
      company_recouped: amount(filing.company_recouped),
      minimum_payment: amount(filing.minimum),
      sales: case.sales.map(sale => Sale { ..sale, month: from }),
      costs: case.costs,
    })

    from = to.plus_months(1) else panic("that's in range")
  }

  Audit {
    ..base_audit(),
    agreement: samples.terms(),
    other_land: ["other"],
    statements,
    recoup_months: @recoup_months,
    payments: @payments.map(((day, paid)) => transfer("2025-11-1{day}", amount(paid))),
    as_at: from.last_day(),
  }
}

// The model, which compares each entry with all the others.
fn repeat_lines<T>(entries: [T], same: fn(T, T) -> Bool, label: fn(T) -> Text) -> List<Text> {
  var lines = List<Text>()
  for at, entry in entries {
    times = entries.count(other => same(entry, other))
    is_first = not entries[..at].any(other => same(entry, other))
    if is_first and times > 1 { lines.push("{label(entry)} is entered {times} times") }
  }

  lines
}

fn is_same_bill(a: Bill, b: Bill) -> Bool {
  if a.served is :whole_mine(_) { a.kind == b.kind and a.served == b.served } else { a == b }
}

fn Entries.repeats(self) -> List<Text> {
  var lines = List<Text>()
  for at, lots in @sales {
    lines += repeat_lines(lots, (a, b) => a == b, lot => "Sale S{at + 1}: {lot.1} from {lot.0}")
  }

  lines + repeat_lines(@bills, is_same_bill, bill => match bill.served {
    :whole_mine(whole) => "Cost {bill.kind}: the whole mine's {whole}.00"
    else => "Cost {bill.kind}: {bill.claimed}.00"
  })
}

// The sample agreement names only freight and port.
fn Entries.unshared_costs(self) -> List<Text> {
  is_shared = @bills.any(bill => bill.kind is :freight | :port and bill.served is :whole_mine(_))
  other_sold = @sales.any(lots => lots.any(((area, tonnes)) => area is :other and tonnes > 0))
  if is_shared and not other_sold { [other_land_line] } else { [] }
}

test "a case has just the warnings that the rules give, in their order" (entries: Entries) {
  expect entries.to_case().printed_warnings() == entries.repeats() + entries.unshared_costs()
}

test "an audit has just the warnings that the rules give, in their order" (dispute: Dispute) {
  given = dispute.to_audit()
  found = audit.examine(given).statements
  var lines = List<Text>(), months_audited = 0
  for at, filing in dispute.filings {
    var own = filing.entries.repeats()
    months_audited += 1 + filing.more_months
    recouped_more = amount(filing.company_recouped) > found[at].recouped
    if recouped_more and months_audited <= dispute.recoup_months { own.push(top_up_line) }
    own += filing.entries.unshared_costs()
    lines += own.map(line => "{given.statements[at].period()}: {line}")
  }

  lines += repeat_lines(
    dispute.payments,
    (a, b) => a == b,
    ((day, paid)) => "Payment on 2025-11-1{day}: {paid}.00",
  )
  expect given.printed_warnings() == lines
}

test "a name can't forge a warning" {
  forged = cost("x\nForged", 1)
  expect case_of([], [forged, forged]).printed_warnings()
    == ["Cost x\u{fffd}Forged: 1.00 is entered 2 times"]
}
