// What the account has to say. Only claims use this, and all amounts are whole cents.
import time { Date }
import ./account { Account, Entry, InterestRate, Transfer }
import ./amounts { YearlyPercent, hundred_percent }

pub spec fn cents_in(transfers: [Transfer]) -> Int { transfers.sum(each => each.amount.units) }

pub spec fn cents_on(transfers: [Transfer], date: Date) -> Int {
  transfers.sum(each => if each.date == date { each.amount.units } else { 0 })
}

// Up to and including the date.
pub spec fn cents_by(transfers: [Transfer], date: Date) -> Int {
  transfers.sum(each => if each.date <= date { each.amount.units } else { 0 })
}

pub spec fn are_rising(rates: [InterestRate]) -> Bool {
  every j in 0..rates.size {
    every i in 0..j { rates[i].from < rates[j].from }
  }
}

// Whether the percent is that of the latest rate to have started, or is none if none has.
pub spec fn is_rate_on(rates: [InterestRate], date: Date, percent: YearlyPercent?) -> Bool {
  given = percent else return every rate in rates { rate.from > date }
  any rate in rates {
    rate.percent == given
      and rate.from <= date
      and every other in rates { other.from <= rate.from or other.from > date }
  }
}

pub spec fn interest_cents(royalty: Int, percent: YearlyPercent?, days: Int) -> Int {
  amounts.nearest(royalty * (percent else 0).units * days, 365 * hundred_percent)
}

// All that an account is drawn up from.
pub spec data Books {
  charges: [Transfer],
  payments: [Transfer],
  rates: [InterestRate],
  as_at: Date,
}

pub spec fn Books.are_in_order(self) -> Bool {
  are_rising(@rates)
    and every charge in @charges { @rates.size > 0 and @rates[0].from <= charge.date <= @as_at }
    and every payment in @payments { payment.date <= @as_at }
}

// A trillion. It only limits what's proved, and a larger audit is still worked out if it fits.
pub const most_charged_cents = 100_000_000_000_000

// Whether the charges are within that limit, no rate is over 100%, and the payments can be added
// up. The account then has room for 10,000 years of interest.
pub spec fn Books.fit(self) -> Bool {
  cents_in(@charges) <= most_charged_cents
    and cents_in(@payments) <= Int.max_value()
    and every rate in @rates { rate.percent <= 100 }
}

pub spec fn Books.have_date(self, date: Date) -> Bool {
  date <= @as_at
    and (date == @as_at
      or @charges.any(charge => charge.date == date)
      or @payments.any(payment => payment.date == date)
      or @rates.any(rate => rate.from == date))
}

// Whether these are the account's dates, each once and in order.
pub spec fn Books.have_dates(self, dates: [Date]) -> Bool {
  dates.size > 0
    and dates[dates.size - 1] == @as_at
    and every j in 0..dates.size {
      every i in 0..j { dates[i] < dates[j] }
    }
    and every date in dates { @have_date(date) }
    and every charge in @charges { dates.has(charge.date) }
    and every payment in @payments { dates.has(payment.date) }
    and every rate in @rates { rate.from > @as_at or dates.has(rate.from) }
}

// The royalty that's unpaid after an entry. It's negative for an excess, which meets later charges.
pub spec fn royalty_cents(entry: Entry) -> Int { entry.balance.units - entry.unpaid_interest.units }

// Whether the entry has the interest since the one before, and its payments clear interest first.
pub spec fn follows(entry: Entry, before: Entry) -> Bool {
  interest_due = before.unpaid_interest.units + entry.interest.units
  to_interest = min(entry.paid.units, interest_due)
  entry.days == time.days_between(before.date, entry.date)
    and entry.overdue.units == max(royalty_cents(before), 0)
    and entry.interest.units == interest_cents(entry.overdue.units, entry.percent, entry.days)
    and entry.unpaid_interest.units == interest_due - to_interest
    and royalty_cents(entry)
      == royalty_cents(before) + entry.charged.units - (entry.paid.units - to_interest)
}

// Nothing is owed before the first entry.
spec fn is_first(entry: Entry) -> Bool {
  entry.days == 0
    and entry.overdue == 0
    and entry.interest == 0
    and entry.unpaid_interest == 0
    and entry.balance.units == entry.charged.units - entry.paid.units
}

pub spec fn Books.explain_entry(self, entries: [Entry], at: Int) -> Bool {
  require 0 <= at < entries.size

  entry = entries[at]
  (if at == 0 { is_first(entry) } else { follows(entry, entries[at - 1]) })
    and is_rate_on(@rates, entries[max(at - 1, 0)].date, entry.percent)
    and entry.charged.units == cents_on(@charges, entry.date)
    and entry.paid.units == cents_on(@payments, entry.date)
}

// Whether the account has the books' dates, each entry follows from the last, and the totals agree.
pub spec fn Books.explain(self, account: Account) -> Bool {
  last = account.entries.last() else return false
  @have_dates(account.entries.map(entry => entry.date))
    and every at in 0..account.entries.size { @explain_entry(account.entries, at) }
    and account.charged.units == cents_in(@charges)
    and account.paid.units == cents_in(@payments)
    and account.interest.units == account.entries.sum(entry => entry.interest.units)
    and account.balance == last.balance
    and account.unpaid_interest == last.unpaid_interest
    and account.unpaid_royalty.units == max(royalty_cents(last), 0)
    and is_rate_on(@rates, @as_at, account.percent)
    and account.daily_interest.units
      == interest_cents(account.unpaid_royalty.units, account.percent, 1)
}

// Whether what earned each entry's interest was royalty that had fallen due before it, and had a
// rate.
pub spec fn Books.earn_only_on_royalty(self, entries: [Entry]) -> Bool {
  every at in 0..entries.size {
    entries[at].overdue == 0
      or (at > 0
        and entries[at].percent is not none
        and entries[at].overdue.units <= cents_by(@charges, entries[at - 1].date)
        and entries[at].overdue.units
          <= entries[at - 1].overdue.units + entries[at - 1].charged.units)
  }
}

pub spec fn Books.are_paid_on_time(self) -> Bool {
  every date: Date { cents_by(@payments, date) >= cents_by(@charges, date) }
}

pub proof fn within_total(transfers: [Transfer], date: Date) {
  claim 0 <= cents_on(transfers, date) <= cents_by(transfers, date) <= cents_in(transfers)
}

// Nothing falls between one of the account's dates and the next.
pub proof fn add_up_by_date(transfers: [Transfer], dates: [Date], at: Int) {
  require 0 <= at < dates.size
  require every j in 0..dates.size {
    every i in 0..j { dates[i] < dates[j] }
  }

  require every transfer in transfers { dates.has(transfer.date) }

  claim cents_by(transfers, dates[at])
    == cents_on(transfers, dates[at]) + if at == 0 { 0 } else { cents_by(transfers, dates[at - 1]) }
}

// A little more than a day's interest on the most that's charged, at 100%.
pub const most_in_a_day = most_charged_cents * 3 / 1000

pub proof fn interest_is_bounded(royalty: Int, percent: YearlyPercent?, days: Int) {
  require royalty >= 0 and days >= 0

  claim interest_cents(royalty, percent, days) >= 0
  claim if royalty == 0 { interest_cents(royalty, percent, days) == 0 }
  claim if royalty <= most_charged_cents and (percent else 0) <= 100 {
    interest_cents(royalty, percent, days) <= most_in_a_day * days
  }
}
