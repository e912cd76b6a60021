// The running account of what the company was charged, what it paid, and the interest on the rest.
import time { Date }
import ./amounts { Amount, Money, TooLarge, YearlyPercent }

// A charge or a payment.
pub data Transfer { date: Date, amount: Amount }

// It applies until the next rate starts.
pub data InterestRate { from: Date, percent: YearlyPercent }

// One of the account's dates.
pub data Entry {
  date: Date,
  // These four are for the time since the entry before. There's no percent until a rate has
  // started.
  days: Int,
  percent: YearlyPercent?,
  overdue: Amount,
  interest: Amount,
  charged: Amount,
  paid: Amount,
  // It's negative if the company has overpaid.
  balance: Money,
  // The part of the balance that's interest.
  unpaid_interest: Amount,
}

pub fn Entry.unpaid_royalty(self) -> Amount {
  if @balance > @unpaid_interest { @balance - @unpaid_interest } else { 0 }
}

pub data Account {
  // Oldest first. The last one is for the date of the demand.
  entries: List<Entry>,
  charged: Amount,
  interest: Amount,
  paid: Amount,
  // The rest are as they stand on the date of the demand.
  balance: Money,
  unpaid_interest: Amount,
  unpaid_royalty: Amount,
  percent: YearlyPercent?,
  daily_interest: Amount,
}

// The rates' dates have to rise, and one has to have started by each charge. No charge or payment
// may be after `as_at`.
pub fn draw_up(
  charges: [Transfer],
  payments: [Transfer],
  rates: [InterestRate],
  as_at: Date,
) -> Account {
  charged = by_date(charges)
  paid = by_date(payments)
  dates = dates_of(charges, payments, rates, as_at)

  var entries = List<Entry>(), last = opening(dates[0])
  for date in dates {
    last =
      last.next(date, rate_on(rates, last.date), charged.get(date) else 0, paid.get(date) else 0)
    entries.push(last)
  }

  percent = rate_on(rates, as_at)
  Account {
    charged: amounts.total(charges, charge => charge.amount),
    interest: amounts.total(entries, entry => entry.interest),
    paid: amounts.total(payments, payment => payment.amount),
    balance: last.balance,
    unpaid_interest: last.unpaid_interest,
    unpaid_royalty: last.unpaid_royalty(),
    percent,
    daily_interest: amounts.interest_on(last.unpaid_royalty(), percent else 0, days: 1),
    entries,
  }
}

// Nothing is owed before the account's first date.
fn opening(date: Date) -> Entry {
  Entry {
    date,
    days: 0,
    percent: none,
    overdue: 0,
    interest: 0,
    charged: 0,
    paid: 0,
    balance: 0,
    unpaid_interest: 0,
  }
}

fn Entry.next(self, date: Date, percent: YearlyPercent?, charged: Amount, paid: Amount) -> Entry {
  days = time.days_between(@date, date)
  overdue = @unpaid_royalty()

  // Nothing is overdue before the first rate.
  interest = amounts.interest_on(overdue, percent else 0, days)
  cents = i128(@balance.units) + interest.units + charged.units - paid.units
  balance = Money.units(Int.of(cents) else fail TooLarge {})

  // A payment clears interest first, so what's left of it comes off the royalty.
  unpaid_interest = max(amounts.add(@unpaid_interest, interest) - paid, 0)
  Entry { date, days, percent, overdue, interest, charged, paid, balance, unpaid_interest }
}

fn dates_of(
  charges: [Transfer],
  payments: [Transfer],
  rates: [InterestRate],
  as_at: Date,
) -> List<Date> {
  var dates = rates.map(rate => rate.from).filter(date => date < as_at)
  dates.append(charges.map(charge => charge.date))
  dates.append(payments.map(payment => payment.date))
  dates.push(as_at)
  dates.sort()
  dates.dedup()
  dates
}

fn by_date(transfers: [Transfer]) -> Map<Date, Amount> {
  var totals = Map<Date, Amount>()
  for transfer in transfers {
    totals[transfer.date] = amounts.add(totals.get(transfer.date) else 0, transfer.amount)
  }

  totals
}

fn rate_on(rates: [InterestRate], date: Date) -> YearlyPercent? {
  started = rates.partition_point(rate => rate.from <= date)
  if started == 0 { none } else { rates[started - 1].percent }
}
