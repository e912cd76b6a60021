// Gives a top-up to the minimum back to the company, out of later royalty.
import time { YearMonth }
import ./amounts { Amount }

pub type Months = Int where it >= 0

// A statement as it stands alone. The royalty is the one before any top-up.
pub data Standing { last_month: YearMonth, royalty: Amount, minimum: Amount }

fn Standing.top_up(self) -> Amount { max(@minimum - @royalty, 0) }
fn Standing.surplus(self) -> Amount { max(@royalty - @minimum, 0) }

// Returns what each statement recoups. They have to be oldest first.
pub fn recoup(statements: [Standing], months: Months) -> List<Amount> {
  var recouped = List<Amount>()

  // The top-ups from `oldest` on haven't lapsed. They come to `in_time`, and `credit` is unused.
  var oldest = 0
  var in_time: Amount = 0, credit: Amount = 0
  for at, statement in statements {
    while oldest < at
        and statements[oldest].last_month.months_until(statement.last_month) > months {
      in_time -= statements[oldest].top_up()
      oldest += 1
    }

    // The oldest credit is used first, so what's unused is the newest, and is the last to lapse.
    credit = min(credit, in_time)
    amount = min(credit, statement.surplus())
    recouped.push(amount)
    in_time = amounts.add(in_time, statement.top_up())
    credit = credit - amount + statement.top_up()
  }

  recouped
}
