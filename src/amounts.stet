// Exact numbers, and the only places where they're rounded.

// A sum in the agreement's currency. Only a difference can be negative.
pub type Money = Decimal(2)
pub type Amount = Money where it >= 0

// A quantity is in whichever unit the product is priced in, such as tonnes or ounces.
pub type Units = Decimal(4)
pub type Quantity = Units where it >= 0

pub type PerUnit = Decimal(4)
pub type Price = PerUnit where it >= 0

pub type Percentage = Decimal(4)
pub type Percent = Percentage where 0 <= it <= 100

// Unlike a share of something, a rate of interest can be over 100%.
pub type YearlyPercent = Percentage where it >= 0

// A value or a total doesn't fit in its type, which for Money is over 92 million billion.
pub data TooLarge {}

pub TooLarge is Shown {
  fn text(self) -> Text { "the figures are too large to add up" }
}

// A quantity's units times a price's units are millionths of a cent.
pub const parts_per_cent = 1_000_000

// 100%, in a percentage's units.
pub const hundred_percent = 1_000_000

// Whether the value is at least the exact, unrounded worth of the quantity at the price.
pub spec fn covers(value: Money, quantity: Quantity, price: Price) -> Bool {
  value.units * parts_per_cent >= quantity.units * price.units
}

// The worth of so many ten-thousandths of a unit, rounded up to the cent.
pub spec fn worth_cents(quantity: Int, price: Price) -> Int {
  (quantity * price.units).ceil_div(parts_per_cent)
}

// The nearest whole number to a fraction, with halves going up. A share of nothing is nothing.
pub spec fn nearest(top: Int, bottom: Int) -> Int {
  if bottom <= 0 { 0 } else { (2 * top + bottom) / (2 * bottom) }
}

// Rounds up, so that not even a fraction of a cent takes a sale below its benchmark.
pub fn value_of(quantity: Quantity, price: Price) -> Amount {
  claim fails == (quantity.units * price.units > Int.max_value() * parts_per_cent)
  claim if succeeds { result.units == worth_cents(quantity.units, price) }
  claim if succeeds { covers(result, quantity, price) }
  claim if succeeds {
    (result.units - 1) * parts_per_cent < quantity.units * price.units
  }

  cents = quantity.units.mul_div(price.units, parts_per_cent, :ceiling) else fail TooLarge {}
  Money.units(cents)
}

pub fn percent_of(amount: Amount, percent: Percent, rounding: Round) -> Amount {
  claim result <= amount
  claim if rounding is :half_up {
    error = result.units * hundred_percent - amount.units * percent.units
    -hundred_percent / 2 < error <= hundred_percent / 2
  }

  whole: Percent = 100
  amount.mul_div_decimal(percent, whole, rounding) else never
}

// The share of an amount that goes with a part of a whole, to the nearest cent. If the whole is
// nothing, so is the share.
pub fn share_of(amount: Amount, part: Amount, whole: Amount) -> Amount {
  require part <= whole
  claim result <= amount
  claim result.units == nearest(amount.units * part.units, whole.units)

  if whole == 0 { return 0 }
  amount.mul_div_decimal(part, whole, :half_up) else never
}

// Simple interest, to the nearest cent. Every year has 365 days.
pub fn interest_on(amount: Amount, percent: YearlyPercent, days: Int) -> Amount {
  spec cents_due = nearest(amount.units * percent.units * days, 365 * hundred_percent)

  require days >= 0
  claim fails == (cents_due > Int.max_value())
  claim if succeeds { result.units == cents_due }

  exact = (i128(percent.units) * days).checked_mul(amount.units) else fail TooLarge {}
  cents = exact.div_round(365 * hundred_percent, :half_up) else never
  Money.units(Int.of(cents) else fail TooLarge {})
}

pub fn add(a: Amount, b: Amount) -> Amount { a.checked_add(b) else fail TooLarge {} }

pub fn total<T>(items: [T], amount: pure fn(T) -> Amount) -> Amount {
  claim fails == (items.sum(amount).units > Int.max_value())
  claim if succeeds { result == items.sum(amount) }

  var sum: Amount = 0
  for item in items { sum = add(sum, amount(item)) }
  sum
}
