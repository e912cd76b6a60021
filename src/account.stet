// The running account of what the company was charged, what it paid, and the interest on the rest.
import time { Date }
import ./account_rules as rules { Books, cents_by, cents_in, cents_on }
import ./amounts { Amount, Money, TooLarge, YearlyPercent }

// A charge or a payment.
pub data Transfer { date: Date, amount: Amount }

// It applies until the next rate starts.
pub data InterestRate { from: Date, percent: YearlyPercent }

// One of the account's dates.
pub data Entry {
  date: Date,
  // These four are for the time since the entry before. There's no percent until a rate has
  // started.
  days: Int,
  percent: YearlyPercent?,
  overdue: Amount,
  interest: Amount,
  charged: Amount,
  paid: Amount,
  // It's negative if the company has overpaid.
  balance: Money,
  // The part of the balance that's interest.
  unpaid_interest: Amount,
}

pub fn Entry.unpaid_royalty(self) -> Amount {
  if @balance > @unpaid_interest { @balance - @unpaid_interest } else { 0 }
}

pub data Account {
  // Oldest first. The last one is for the date of the demand.
  entries: List<Entry>,
  charged: Amount,
  interest: Amount,
  paid: Amount,
  // The rest are as they stand on the date of the demand.
  balance: Money,
  unpaid_interest: Amount,
  unpaid_royalty: Amount,
  percent: YearlyPercent?,
  daily_interest: Amount,
}

pub fn draw_up(
  charges: [Transfer],
  payments: [Transfer],
  rates: [InterestRate],
  as_at: Date,
) -> Account {
  spec books = Books { charges, payments, rates, as_at }

  proved require books.are_in_order()
  claim never panics
  claim terminates
  claim if books.fit() { succeeds }
  claim if succeeds { books.explain(result) }
  claim if succeeds {
    result.balance.units == result.charged.units + result.interest.units - result.paid.units
  }

  // Only overdue royalty earns interest, so a company that paid on time is charged none.
  claim if succeeds { books.earn_only_on_royalty(result.entries) }
  claim if succeeds and books.are_paid_on_time() {
    result.interest == 0 and result.daily_interest == 0
  }

  charged = by_date(charges)
  paid = by_date(payments)
  dates = dates_of(charges, payments, rates, as_at)

  var entries = List<Entry>(), last = opening(dates[0])
  for at, date in dates {
    invariant entries.size == at and every i in 0..at { entries[i].date == dates[i] }
    invariant last == if at == 0 { opening(dates[0]) } else { entries[at - 1] }
    invariant every i in 0..at { books.explain_entry(entries, i) }
    invariant at == 0
      or last.balance.units
        == cents_by(charges, last.date)
          + entries.sum(entry => entry.interest.units)
          - cents_by(payments, last.date)
    invariant last.unpaid_interest.units <= entries.sum(entry => entry.interest.units)
    invariant rules.royalty_cents(last) <= last.overdue.units + last.charged.units
    invariant rules.royalty_cents(last) <= cents_by(charges, last.date)
    invariant books.earn_only_on_royalty(entries)
    invariant if books.are_paid_on_time() { entries.sum(entry => entry.interest.units) == 0 }
    invariant if books.fit() {
      entries.sum(entry => entry.interest.units)
        <= rules.most_in_a_day * (last.date.day_number() - dates[0].day_number())
    }

    proof rules.add_up_by_date(charges, dates, at)
    proof rules.add_up_by_date(payments, dates, at)
    proof rules.within_total(charges, date)
    proof rules.within_total(charges, last.date)
    proof rules.within_total(payments, date)
    proof time.epoch_day_is_monotonic(date, last.date)
    percent = rate_on(rates, last.date)
    prove if percent is none { cents_by(charges, last.date) == 0 }
    proof rules.interest_is_bounded(
      last.unpaid_royalty().units,
      percent,
      time.days_between(last.date, date),
    )
    prove if books.are_paid_on_time() {
      cents_by(payments, last.date) >= cents_by(charges, last.date)
    }

    spec before = entries
    last = last.next(date, percent, charged.get(date) else 0, paid.get(date) else 0)
    entries.push(last)
    prove books.explain_entry(entries, at)
    prove every i in 0..at {
      books.explain_entry(entries, i) == books.explain_entry(before, i)
    }
  }

  prove entries.map(entry => entry.date) == dates
  prove cents_by(charges, as_at) == cents_in(charges)
  prove cents_by(payments, as_at) == cents_in(payments)
  prove if books.are_paid_on_time() { cents_by(payments, as_at) >= cents_by(charges, as_at) }
  percent = rate_on(rates, as_at)
  proof rules.interest_is_bounded(last.unpaid_royalty().units, percent, 1)
  Account {
    charged: amounts.total(charges, charge => charge.amount),
    interest: amounts.total(entries, entry => entry.interest),
    paid: amounts.total(payments, payment => payment.amount),
    balance: last.balance,
    unpaid_interest: last.unpaid_interest,
    unpaid_royalty: last.unpaid_royalty(),
    percent,
    daily_interest: amounts.interest_on(last.unpaid_royalty(), percent else 0, days: 1),
    entries,
  }
}

// Nothing is owed before the account's first date.
fn opening(date: Date) -> Entry {
  Entry {
    date,
    days: 0,
    percent: none,
    overdue: 0,
    interest: 0,
    charged: 0,
    paid: 0,
    balance: 0,
    unpaid_interest: 0,
  }
}

fn Entry.next(self, date: Date, percent: YearlyPercent?, charged: Amount, paid: Amount) -> Entry {
  spec earned =
    rules.interest_cents(max(rules.royalty_cents(self), 0), percent, time.days_between(@date, date))

  proved require time.days_between(@date, date) >= 0
  claim if fails {
    @unpaid_interest.units + earned > Int.max_value()
      or (@balance.units + earned + charged.units - paid.units).abs() > Int.max_value()
  }

  claim if succeeds { rules.follows(result, self) }
  claim if succeeds {
    (result.date, result.percent, result.charged, result.paid) == (date, percent, charged, paid)
  }

  days = time.days_between(@date, date)
  overdue = @unpaid_royalty()

  // Nothing is overdue before the first rate.
  interest = amounts.interest_on(overdue, percent else 0, days)
  cents = i128(@balance.units) + interest.units + charged.units - paid.units
  balance = Money.units(Int.of(cents) else fail TooLarge {})

  // A payment clears interest first, so what's left of it comes off the royalty.
  unpaid_interest = max(amounts.add(@unpaid_interest, interest) - paid, 0)
  Entry { date, days, percent, overdue, interest, charged, paid, balance, unpaid_interest }
}

fn dates_of(
  charges: [Transfer],
  payments: [Transfer],
  rates: [InterestRate],
  as_at: Date,
) -> List<Date> {
  spec books = Books { charges, payments, rates, as_at }

  proved require books.are_in_order()
  claim books.have_dates(result)

  var dates = rates.map(rate => rate.from).filter(date => date < as_at)
  dates.append(charges.map(charge => charge.date))
  dates.append(payments.map(payment => payment.date))
  dates.push(as_at)
  prove every date in dates { books.have_date(date) }
  spec listed = dates
  dates.sort()
  dates.dedup()
  prove every date in dates { listed.has(date) }
  dates
}

fn by_date(transfers: [Transfer]) -> Map<Date, Amount> {
  claim if fails { cents_in(transfers) > Int.max_value() }
  claim if succeeds {
    every date: Date { (result.get(date) else 0).units == cents_on(transfers, date) }
  }

  var totals = Map<Date, Amount>()
  for at, transfer in transfers {
    invariant every date: Date {
      (totals.get(date) else 0).units == cents_on(transfers[..at], date)
    }

    proof rules.within_total(transfers[..at], transfer.date)
    prove cents_in(transfers[..at + 1]) <= cents_in(transfers)
    totals[transfer.date] = amounts.add(totals.get(transfer.date) else 0, transfer.amount)
  }

  totals
}

fn rate_on(rates: [InterestRate], date: Date) -> YearlyPercent? {
  proved require rules.are_rising(rates)
  claim rules.is_rate_on(rates, date, result)

  started = rates.partition_point(rate => rate.from <= date)
  if started == 0 { none } else { rates[started - 1].percent }
}
