// Gives a top-up to the minimum back to the company, out of later royalty.
import time { YearMonth }
import ./amounts { Amount }

pub type Months = Int where it >= 0

// A statement as it stands alone. The royalty is the one before any top-up.
pub data Standing { last_month: YearMonth, royalty: Amount, minimum: Amount }

fn Standing.top_up(self) -> Amount { max(@minimum - @royalty, 0) }
fn Standing.surplus(self) -> Amount { max(@royalty - @minimum, 0) }

// Months since the year 0.
pub spec fn month_number(month: YearMonth) -> Int { month.year * 12 + month.month }

pub spec fn are_oldest_first(statements: [Standing]) -> Bool {
  every j in 0..statements.size {
    every i in 0..j {
      month_number(statements[i].last_month) < month_number(statements[j].last_month)
    }
  }
}

// The top-ups of these statements that haven't lapsed by the month.
spec fn in_time_cents(statements: [Standing], month: YearMonth, months: Months) -> Int {
  statements.sum(each => {
    has_lapsed = month_number(month) - month_number(each.last_month) > months
    if has_lapsed or each.royalty >= each.minimum {
      0
    } else {
      each.minimum.units - each.royalty.units
    }
  })
}

// What the statements from `first` to `last` leave of all the top-ups that any of them may use.
spec fn spare_cents(
  statements: [Standing],
  recouped: [Amount],
  first: Int,
  last: Int,
  months: Months,
) -> Int {
  require 0 <= first <= last < statements.size and last < recouped.size

  in_time_cents(statements[..last], statements[first].last_month, months)
    - recouped[first..last + 1].sum(amount => amount.units)
}

// Whether the statement at `last` recoups only out of royalty above its minimum, and
// - no run of statements that ends with it recoups more than the top-ups that the run may use, as
//   one would if a top-up were used twice or too late; and
// - it either gets down to its minimum or takes the last of some such run's top-ups. It might not
//   if newer credit had been used first, and older credit left to lapse.
pub spec fn recoups_rightly(
  statements: [Standing],
  recouped: [Amount],
  last: Int,
  months: Months,
) -> Bool {
  require 0 <= last < statements.size and last < recouped.size

  above = max(statements[last].royalty.units - statements[last].minimum.units, 0)
  recouped[last].units <= above
    and every first in 0..last + 1 { spare_cents(statements, recouped, first, last, months) >= 0 }
    and (recouped[last].units == above
      or any first in 0..last + 1 { spare_cents(statements, recouped, first, last, months) == 0 })
}

// Returns what each statement recoups.
pub fn recoup(statements: [Standing], months: Months) -> List<Amount> {
  proved require are_oldest_first(statements)
  claim never panics
  claim terminates
  claim if fails { statements.sum(each => each.minimum.units) > Int.max_value() }
  claim if succeeds {
    result.size == statements.size
      and every at in 0..statements.size { recoups_rightly(statements, result, at, months) }
  }

  var recouped = List<Amount>()

  // The top-ups from `oldest` on haven't lapsed. They come to `in_time`, and `credit` is unused.
  var oldest = 0
  var in_time: Amount = 0, credit: Amount = 0

  // The credit is what the run that starts here has left.
  spec var since = 0
  for at, statement in statements {
    invariant recouped.size == at and 0 <= oldest <= at and credit <= in_time
    invariant in_time.units <= statements[..at].sum(each => each.minimum.units)
    invariant in_time.units == statements[oldest..at].sum(each => each.top_up().units)
    invariant at == statements.size or every i in 0..oldest {
      month_number(statements[at].last_month) - month_number(statements[i].last_month) > months
    }

    invariant every first in 0..at {
      recouped[first..].sum(amount => amount.units) + credit.units
        <= in_time_cents(statements[..at], statements[first].last_month, months)
    }

    invariant at == 0
      or (0 <= since < at
        and recouped[since..].sum(amount => amount.units) + credit.units
          == in_time_cents(statements[..at], statements[since].last_month, months))
    invariant every i in 0..at { recoups_rightly(statements, recouped, i, months) }

    while oldest < at
        and statements[oldest].last_month.months_until(statement.last_month) > months {
      invariant in_time.units == statements[oldest..at].sum(each => each.top_up().units)

      in_time -= statements[oldest].top_up()
      oldest += 1
    }

    prove in_time_cents(statements[..oldest], statement.last_month, months) == 0
    prove in_time_cents(statements[oldest..at], statement.last_month, months) == in_time.units
    prove in_time_cents(statements[..at], statement.last_month, months) == in_time.units
    spec since = if in_time <= credit { at } else { since }

    // The oldest credit is used first, so what's unused is the newest, and is the last to lapse.
    credit = min(credit, in_time)
    amount = min(credit, statement.surplus())
    spec before = recouped
    recouped.push(amount)
    prove every first in 0..at + 1 {
      spare_cents(statements, recouped, first, at, months) >= credit.units - amount.units
    }

    prove spare_cents(statements, recouped, since, at, months) == credit.units - amount.units
    prove recoups_rightly(statements, recouped, at, months)
    prove every last in 0..at {
      every first in 0..last + 1 {
        spare_cents(statements, recouped, first, last, months)
          == spare_cents(statements, before, first, last, months)
      }
    }

    in_time = amounts.add(in_time, statement.top_up())
    credit = credit - amount + statement.top_up()
  }

  recouped
}
