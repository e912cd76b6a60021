import ./amounts { Money }
import ./bridge { Reason }
import ./sample_audits { base_audit, month, transfer, recouped_audit, year_audit }
import ./samples { date }

fn Findings.owed(self) -> List<Amount> { @statements.map(finding => finding.owed) }
fn Findings.recouped(self) -> List<Amount> { @statements.map(finding => finding.recouped) }

fn Finding.lines(self) -> List<(Reason, Money)> {
  @differences.map(line => (line.reason, line.amount))
}

// The days, the royalty and the interest of each stretch that earned any.
fn Findings.earnings(self) -> List<(Int, Amount, Amount)> {
  @account.entries
    .filter(entry => entry.interest > 0)
    .map(entry => (entry.days, entry.overdue, entry.interest))
}

// The balance, how much of it is interest, and the daily interest.
fn Findings.demand(self) -> (Money, Amount, Amount) {
  (@account.balance, @account.unpaid_interest, @account.daily_interest)
}

fn refusal(audit: Audit) -> Text? {
  _ = examine(audit) catch e { return "{e}" }
  none
}

test "with no months to recoup in, each statement owes what it does alone" {
  var audit = base_audit()
  audit.interest[0].from = date(each("2025-01-01", "2025-04-30"))
  found = examine(audit)
  expect found.owed() == [2000, 3000, 5000]
  expect found.recouped() == [0, 0, 0]
  expect found.statements[0].lines()
    == [(:company_top_up(500), -1500), (:minimum_payment(2000), 1500)]
  expect (found.account.charged, found.account.interest, found.account.paid) == (10_000, 200, 8000)
  expect found.demand() == (2200, 200, 0.55)
}

test "a company that rightly recouped isn't shown as underpaying" {
  found = examine(recouped_audit())
  expect found.owed() == [2000, 2000, 4500]
  expect found.account.balance == 2200
  expect found.statements[1].lines() == [(:company_recouped(1000), 1000), (:recouped, -1000)]
  expect found.statements[2].lines()
    == [(:company_recouped(500), 500), (:related_price("S-1", 60, 100), 2000), (:recouped, -500)]
}

test "a company that recouped a month too late owes it back" {
  found = examine(Audit { ..recouped_audit(), recoup_months: 5 })
  expect found.owed() == [2000, 2000, 5000]
  expect found.statements[2].lines()
    == [(:company_recouped(500), 500), (:related_price("S-1", 60, 100), 2000)]
  expect (found.account.interest, found.account.balance) == (250, 2750)
}

test "a statement's own minimum sets its top-up, and what it can recoup" {
  found = examine(year_audit())
  expect found.recouped() == [0, 0, 1000, 400]
  expect found.owed() == [2000, 3400, 4000, 4600]
  expect found.earnings() == [(92, 400, 10.08), (92, 1410.08, 35.54), (273, 6010.08, 449.52)]
  expect found.demand() == (6495.14, 485.06, 1.65)
}

test "a statement's minimum of 0 replaces the agreement's" {
  var audit = base_audit()
  audit.statements[0].minimum_payment = 0
  expect examine(audit).owed() == [500, 3000, 5000]
}

test "a late payment and a new rate each start a stretch of interest" {
  var audit = base_audit()
  audit.payments.insert(0, transfer("2026-01-11", 1040))
  audit.interest.push(InterestRate { from: date("2026-07-01"), percent: 12 })
  found = examine(audit)
  expect found.earnings() == [(73, 2000, 40), (171, 1000, 46.85), (121, 1000, 39.78)]
  expect found.demand() == (1086.63, 86.63, 0.33)
}

test "interest that's left unpaid for years earns nothing" {
  var audit = Audit { ..base_audit(), as_at: date("2028-10-30") }
  audit.payments.push(transfer("2026-01-11", 10))
  found = examine(audit)
  expect found.earnings() == [(73, 2000, 40), (1023, 2000, 560.55)]
  expect found.demand() == (2590.55, 590.55, 0.55)
}

test "a payment in advance meets the charges until it runs out" {
  enough = examine(Audit { ..base_audit(), payments: [transfer("2025-04-01", 12_000)] })
  expect enough.account.interest == 0
  expect enough.demand() == (-2000, 0, 0)

  short = examine(Audit { ..base_audit(), payments: [transfer("2025-04-01", 9000)] })
  expect (short.account.interest, short.account.balance) == (100, 1100)
}

test "a due date and a payment may be on the date of the demand" {
  expect examine(Audit { ..base_audit(), as_at: date("2025-10-30") }).demand() == (2000, 0, 0.55)
}

test "a sale may be in its period's last month, and a period may be one month" {
  var audit = base_audit()
  audit.statements[0].sales[0].month = month("2025-03")
  audit.statements[2].to = month("2025-07")
  expect examine(audit).owed() == [2000, 3000, 5000]
}

test "the rates have to start by the earliest due date, which needn't be the first" {
  var audit = base_audit()
  audit.statements[0].due = date("2025-12-01")
  audit.interest[0].from = date("2025-07-30")
  expect examine(audit).earnings() == [(333, 2000, 182.47)]

  audit.interest[0].from = date("2025-11-01")
  expect refusal(audit)
    == "no interest rate has started by 2025-07-30, when the statement for 2025-04 to 2025-06 is due"
}

test "a sale outside its period is refused" {
  var audit = base_audit()
  outside = each("2025-07", "2025-03", "2026-04")
  audit.statements[1].sales[0].month = month(outside)
  expect refusal(audit)
    == "in the statement for 2025-04 to 2025-06, sale S-1 is in {outside}, "
      + "which is outside that period"
}

test "a gap between periods is refused, and so is an overlap" {
  var gap = base_audit(), overlap = base_audit()
  gap.statements.remove(1)
  expect refusal(gap)
    == "the period 2025-07 to 2025-09 doesn't start the month after the previous one, 2025-01 to 2025-03"

  overlap.statements[2].from = month("2025-06")
  expect refusal(overlap)
    == "the period 2025-06 to 2025-09 doesn't start the month after the previous one, 2025-04 to 2025-06"
}

test "a period that ends before it starts is refused" {
  var audit = base_audit()
  audit.statements[2].to = month("2025-06")
  expect refusal(audit) == "the period 2025-07 to 2025-06 ends before it starts"
}

test "a statement that would be refused alone is named" {
  expect refusal(Audit { ..base_audit(), benchmarks: Map() })
    == "in the statement for 2025-07 to 2025-09, sale S-1 is to a related company, "
      + `and "ore" has no benchmark for 2025-07`
}

test "a due date or a payment after the demand is refused" {
  var audit = base_audit()
  audit.payments.insert(0, transfer("2026-10-31", 1))
  expect refusal(audit) == "the payment on 2026-10-31 is after as_at, 2026-10-30"

  early = Audit { ..base_audit(), as_at: date("2025-10-29"), payments: base_audit().payments[..2] }
  expect refusal(early)
    == "the statement for 2025-07 to 2025-09 is due on 2025-10-30, which is after as_at, 2025-10-29"
}

test "a due date before the last day of its period is refused" {
  var audit = base_audit()
  due = each("2025-06-29", "2025-04-01", "2025-03-31", "2024-07-30")
  audit.statements[1].due = date(due)
  expect refusal(audit)
    == "the statement for 2025-04 to 2025-06 is due on {due}, "
      + "which is before the last day of that period"
}

test "a due date may be its period's last day, however long the month is" {
  (to, too_early, last_day) = each(
    ("2025-09", "2025-09-29", "2025-09-30"),
    ("2025-12", "2025-12-30", "2025-12-31"),
    ("2026-02", "2026-02-27", "2026-02-28"),
    ("2028-02", "2028-02-28", "2028-02-29"),
    ("9999-12", "9999-12-30", "9999-12-31"),
  )

  var audit = Audit { ..base_audit(), as_at: date(last_day), payments: [] }
  audit.statements[2].to = month(to)
  audit.statements[2].due = date(last_day)
  expect examine(audit).owed() == [2000, 3000, 5000]

  audit.statements[2].due = date(too_early)
  expect examine(audit) fails AuditProblem.due_too_early(_, _)
}

test "a payment may come before its period has begun" {
  found = examine(Audit { ..base_audit(), payments: [transfer("2024-12-01", 10_000)] })
  expect found.demand() == (0, 0, 0)
}

test "rates whose dates don't rise are refused, even after the demand" {
  var audit = base_audit()
  second = each("2027-01-01", "2026-12-31")
  for from in ["2027-01-01", second] {
    audit.interest.push(InterestRate { from: date(from), percent: 12 })
  }

  expect refusal(audit)
    == "the interest rate from {second} doesn't start after the previous one, from 2027-01-01"
}

test "a first rate that's late or missing is refused" {
  late = InterestRate { from: date("2025-05-01"), percent: 10 }
  expect refusal(Audit { ..base_audit(), interest: each([late], []) })
    == "no interest rate has started by 2025-04-30, when the statement for 2025-01 to 2025-03 is due"
}

test "figures that are too large are refused, with the period if they're all in one" {
  most = Money.units(Int.max_value())
  var sold = base_audit(), recouped = base_audit(), together = base_audit()
  sold.statements[1].sales[0].price = 900_000_000_000_000
  recouped.statements[1].company_recouped = most
  expect refusal(each(sold, recouped))
    == "in the statement for 2025-04 to 2025-06, the figures are too large to add up"

  together.statements[1].minimum_payment = most
  expect examine(together) fails TooLarge {}
}
