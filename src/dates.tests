// What the command does with an audit's due dates and the dates of its payments.
import server/scenarios
import ./command { expect_refusal, expect_rows, report_on }
import ./examples { example_audit }
import ./printed
import ./sample_audits { transfer, wet_audit }
import ./samples { date }

test "a statement may fall due on its period's last day, and no sooner" with scenarios {
  var given = wet_audit()
  given.statements[0].due = date("2026-09-30")
  expect_rows(:audit(given), [
    "2027-10-30 395 10% 3,180.00 344.14 0.00 0.00 3,524.14",
    "Balance 3,524.14",
  ])

  given.statements[0].due = date("2026-09-29")
  expect_refusal(
    :audit(given),
    "the statement for 2026-07 to 2026-09 is due on 2026-09-29, "
      + "which is before the last day of that period",
  )
}

test "two statements that are due on the same date share a row of the account" with scenarios {
  var given = example_audit()
  given.statements[0].due = date("2025-07-30")
  rows = printed.lines_under(report_on(:audit(given)), "Account")
  expect rows.filter(row => row.starts_with("2025-07-30")).map(row => printed.unpadded(row))
    == ["2025-07-30 91 10% 0.00 0.00 4,000.00 2,000.00 0.00"]
  expect_rows(:audit(given), ["Balance 1,086.63"])
}

test "a payment of nothing has its own row, at which interest is rounded" with scenarios {
  var given = example_audit()
  given.payments.push(transfer("2026-02-19", 0))
  expect_rows(:audit(given), [
    "2026-02-19 39 10% 1,000.00 10.68 0.00 0.00 1,010.68",
    "2026-07-01 132 10% 1,000.00 36.16 0.00 0.00 1,046.84",
    "Balance 1,086.62",
  ])
}

test "a payment that's dated a year late changes the interest, with no warning" with scenarios {
  var given = example_audit()
  given.payments[0].date = date("2026-04-30")
  expect_rows(:audit(given), ["Total interest 347.69", "Balance 1,307.69"], warnings: [])
}
