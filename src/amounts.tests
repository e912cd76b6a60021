const most = Money.units(Int.max_value())

// The code and its claims share these two, so they're checked here against the types.
test "the parts of a cent and 100% agree with the places that each type has" {
  expect Units(1).units * PerUnit(1).units == Money(1).units * parts_per_cent
  expect Percentage(100).units == hundred_percent
}

test "a value is rounded up to the cent" {
  expect value_of(1200, 95.5) == 114_600
  expect value_of(0.0001, 0.0001) == 0.01
  expect value_of(0, 95.5) == 0
}

test "a percentage is rounded as its caller asks" {
  expect percent_of(1000, 2.5, :down) == 25
  expect percent_of(0.5, 1, :down) == 0
  expect percent_of(0.5, 1, :half_up) == 0.01
  expect percent_of(most, 100, :down) == most
}

test "a share is to the nearest cent" {
  expect share_of(100, 1, 3) == 33.33
  expect share_of(100, 2, 3) == 66.67
  expect share_of(100, 0, 0) == 0
  expect share_of(most, most, most) == most
}

test "figures that don't fit are refused" {
  expect value_of(1_000_000_000, 1_000_000_000) fails TooLarge {}
  expect total([most, 0], amount => amount) == most
  expect total([most, 0.01], amount => amount) fails TooLarge {}
}

test "interest goes to the nearest cent, with halves going up" {
  expect interest_on(18.25, percent: 10, days: 1) == 0.01
  expect interest_on(18.24, percent: 10, days: 1) == 0
  expect interest_on(100, percent: 250, days: 365) == 250
}

test "interest is refused only if it's too large itself" {
  highest = Percentage.units(Int.max_value())
  expect interest_on(most, percent: 100, days: 365) == most
  expect interest_on(0.01, highest, days: 365) == 92_233_720_368.55
  expect interest_on(0, highest, days: 3_000_000) == 0
  expect interest_on(most, each(100, highest), days: 366) fails TooLarge {}
}
