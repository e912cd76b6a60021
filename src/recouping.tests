import ./amounts { Money, TooLarge }

fn month(number: Int) -> YearMonth {
  YearMonth { year: 2025 + number / 12, month: number % 12 + 1 }
}

// Quarters with these royalties, and a minimum of 100.
fn quarters(royalties: [Amount]) -> List<Standing> {
  List.filled_by(royalties.size, i => Standing {
    last_month: month(3 * i + 2),
    royalty: royalties[i],
    minimum: 100,
  })
}

test "a top-up is recouped once, and only out of royalty above the minimum" {
  expect recoup(quarters([40, 100, 125, 500, 500]), months: 12) == [0, 0, 25, 35, 0]
}

test "a top-up isn't recouped out of earlier royalty" {
  expect recoup(quarters([500, 40]), months: 12) == [0, 0]
}

test "a top-up can be recouped in its last month, and no later" {
  statements = quarters([40, 100, 500])
  expect recoup(statements, months: each(6, Int.max_value())) == [0, 0, 60]
  expect recoup(statements, months: each(0, 5)) == [0, 0, 0]
}

test "the oldest credit is used first, so it's the rest of that which lapses" {
  expect recoup(quarters([40, 70, 120, 500]), months: 6) == [0, 0, 20, 30]
  expect recoup(quarters([40, 70, 170, 500]), months: 6) == [0, 0, 70, 20]
}

test "top-ups that are too large to add up are refused" {
  huge = Standing { last_month: month(0), royalty: 0, minimum: Money.units(Int.max_value()) }
  expect recoup([huge, Standing { ..huge, last_month: month(1) }], months: 1) fails TooLarge {}
}

type Length = Int where 1 <= it <= 4
type Window = Int where 0 <= it <= 12
type Cents = Int where 0 <= it <= 20
type Periods = List<(Length, Cents, Cents)> where it.size <= 40

// The model keeps each credit apart, and uses the oldest first. The code only keeps their total.
test "recouping matches a list of credits" (periods: Periods, months: Window) {
  var statements = List<Standing>(), expected = List<Int>(), credits = List<(Int, Int)>(), end = 0
  for (length, royalty, minimum) in periods {
    end += length
    var owed = Int(max(royalty, minimum))
    for edit credit in credits {
      if end - credit.0 > months { continue }
      used = min(credit.1, owed - minimum)
      credit.1 -= used
      owed -= used
    }

    if royalty < minimum { credits.push((end, minimum - royalty)) }
    expected.push(max(royalty, minimum) - owed)
    statements.push(Standing {
      last_month: month(end),
      royalty: Money.units(royalty),
      minimum: Money.units(minimum),
    })
  }

  expect recoup(statements, months).map(amount => amount.units) == expected
}
