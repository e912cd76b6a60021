const most = Money.units(Int.max_value())

test "a value is rounded up to the cent" {
  expect value_of(1200, 95.5) == 114_600
  expect value_of(0.0001, 0.0001) == 0.01
  expect value_of(0, 95.5) == 0
}

test "a percentage is rounded as its caller asks" {
  expect percent_of(1000, 2.5, :down) == 25
  expect percent_of(0.5, 1, :down) == 0
  expect percent_of(0.5, 1, :half_up) == 0.01
  expect percent_of(most, 100, :down) == most
}

test "a share is to the nearest cent" {
  expect share_of(100, 1, 3) == 33.33
  expect share_of(100, 2, 3) == 66.67
  expect share_of(100, 0, 0) == 0
  expect share_of(most, most, most) == most
}

test "figures that don't fit are refused" {
  expect value_of(1_000_000_000, 1_000_000_000) fails TooLarge {}
  expect total([most, 0], amount => amount) == most
  expect total([most, 0.01], amount => amount) fails TooLarge {}
}
