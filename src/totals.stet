import ./amounts { Amount }

// The three figures that decide a royalty, before the minimum payment.
pub data Totals { value: Amount, gross_royalty: Amount, deductions: Amount }

pub spec fn net_cents(value: Int, gross_royalty: Int, deductions: Int) -> Int {
  if deductions >= value { 0 } else { amounts.nearest(gross_royalty * (value - deductions), value) }
}

// Deductions are spread over the sales by value, so they take the same fraction off the royalty as
// they do off the value.
pub fn Totals.royalty(self) -> Amount {
  spec exact_times_value = @gross_royalty.units * (@value.units - @deductions.units)

  claim result.units == net_cents(@value.units, @gross_royalty.units, @deductions.units)
  claim result <= @gross_royalty
  claim if @deductions >= @value { result == 0 }
  claim if @deductions < @value {
    -@value.units <= 2 * (result.units * @value.units - exact_times_value) <= @value.units
  }

  if @deductions >= @value { return 0 }
  amounts.share_of(@gross_royalty, @value - @deductions, @value)
}
