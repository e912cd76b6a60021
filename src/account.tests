import ./amounts { Percentage }
import ./sample_audits { transfer }
import ./samples { date }

fn rate(day: Str, percent: YearlyPercent) -> InterestRate {
  InterestRate { from: date(day), percent }
}

fn at_ten_percent(charges: [Transfer], payments: [Transfer], as_at: Str) -> Account {
  draw_up(charges, payments, [rate("2025-01-01", 10)], date(as_at))
}

test "a leap year earns 366 days of interest" {
  expect at_ten_percent([transfer("2028-01-01", 3650)], [], "2029-01-01").interest == 366
}

test "a payment clears interest first, and what's left of the interest earns nothing" {
  account =
    at_ten_percent([transfer("2025-01-01", 1000)], [transfer("2026-01-01", 30)], "2027-01-01")
  expect account.entries.map(entry => entry.interest) == [0, 100, 100]
  expect (account.balance, account.unpaid_interest) == (1170, 170)
}

test "an excess earns nothing, and meets later charges" {
  charges = [transfer("2025-01-01", 1000), transfer("2026-01-01", 1000)]
  account = at_ten_percent(charges, [transfer("2024-01-01", 1500)], "2027-01-01")
  expect account.entries.map(entry => entry.balance) == [-1500, -500, 500, 550]
  expect account.entries.map(entry => entry.percent) == [none, none, some(10), some(10)]
}

test "a rate that starts on the last date sets only the daily interest, and a later one nothing" {
  rates = [rate("2025-01-01", 10), rate("2026-01-01", 20), rate("2026-01-02", 30)]
  account = draw_up([transfer("2025-01-01", 3650)], [], rates, date("2026-01-01"))
  expect (account.entries.size, account.interest, account.daily_interest) == (2, 365, 2)
}

test "the largest balance is worked out, and a larger one or a larger total is refused" {
  most = transfer("2025-01-01", Money.units(Int.max_value()))
  cent = transfer(each("2025-01-01", "2025-01-02"), 0.01)
  expect at_ten_percent([most], [], "2025-01-01").balance == most.amount
  expect at_ten_percent([], [most], "2025-01-01").balance == -most.amount
  expect at_ten_percent([most], [], "2025-01-02") fails TooLarge {}
  expect at_ten_percent([most, cent], [most], "2025-01-02") fails TooLarge {}
  expect at_ten_percent([most], [most, cent], "2025-01-02") fails TooLarge {}
}

// Days from the start of 2027. Round ones often fall together.
type Day = round(Hundreds) | exactly(Days)
type Hundreds = Int where 0 <= it <= 8
type Days = Int where 0 <= it <= 800
type Cents = Int where 0 <= it <= 500_000
type Points = Int where 0 <= it <= 2_000_000
type Transfers = List<(Day, Cents)> where it.size <= 12
type Rates = List<(Day, Points)> where it.size <= 6

fn Day.number(self) -> Int {
  match self {
    :round(hundreds) => hundreds * 100
    :exactly(days) => days
  }
}

fn dated(day: Int) -> Date {
  date("2027-01-01").plus_days(day) else panic("that's in range")
}

fn nearest_cent(parts: Int) -> Int { (parts + 182_500_000) / 365_000_000 }

// The model goes through the calendar a day at a time, with a pot for each thing that's unpaid.
test "the account matches a diary" (
  first_rate: (Day, Points),
  later_rates: Rates,
  charges: Transfers,
  payments: Transfers,
  end: Day,
) {
  rates = Map.of([first_rate] + later_rates, ((day, points)) => (day.number(), points))
  start = rates.keys().min() else 0
  as_at = max(end.number(), start)
  due = charges.map(((day, cents)) => (day.number().clamp(start, as_at), Int(cents)))
  made = payments.map(((day, cents)) => (min(day.number(), as_at), Int(cents)))

  var rows = List<(Date, [Int; 4])>()
  var royalty = 0, interest = 0, excess = 0, points = 0, accruing = 0
  for day in 0..=as_at {
    accruing += royalty * points
    if not (day == as_at or rates.has(day) or (due + made).any(each => each.0 == day)) { continue }
    earned = nearest_cent(replace(edit accruing, 0))
    interest += earned
    for (_, cents) in made.filter(each => each.0 == day) { excess += cents }
    for (_, cents) in due.filter(each => each.0 == day) { royalty += cents }
    to_interest = min(excess, interest)
    to_royalty = min(excess - to_interest, royalty)
    interest -= to_interest
    royalty -= to_royalty
    excess -= to_interest + to_royalty
    points = rates.get(day) else points
    rows.push((dated(day), [earned, royalty, interest, royalty + interest - excess]))
  }

  account = draw_up(
    due.map(((day, cents)) => Transfer { date: dated(day), amount: Money.units(cents) }),
    made.map(((day, cents)) => Transfer { date: dated(day), amount: Money.units(cents) }),
    rates
      .map((day, each) => InterestRate { from: dated(day), percent: Percentage.units(each) })
      .sorted_by(each => each.from),
    dated(as_at),
  )

  expect rows == account.entries.map(
    entry => (
      entry.date,
      [
        entry.interest.units,
        entry.unpaid_royalty().units,
        entry.unpaid_interest.units,
        entry.balance.units,
      ],
    )
  )
  expect account.interest.units == rows.sum(row => row.1[0])
  expect account.unpaid_interest.units == interest
  expect account.daily_interest.units == nearest_cent(royalty * points)
  expect account.balance == account.charged + account.interest - account.paid
}
