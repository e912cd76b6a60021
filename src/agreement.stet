// The negotiated terms.
import json { Json }
import ./amounts { Amount, Percent, Price, hundred_percent }

pub data Agreement is Json {
  // The areas, such as mining leases, that the agreement covers.
  land: List<Text>,
  // By product.
  rates: Map<Text, Scale>,
  // The only categories of cost that may be deducted.
  deductions: Map<Text, Cap>,
  // Applies to all the deductions together, after each one's own cap.
  overall_cap: Cap = Cap {},
  minimum_payment: Amount,
}

// From this price until the next step's, the percent applies to a sale's whole value.
pub data Step { from_price: Price, percent: Percent }

pub type Scale = List<Step>
  where it.size > 0 and it[0].from_price == 0, "must start from a price of 0",
    is_rising(it), "must have rising prices, and percents that never fall"

fn is_rising(steps: [Step]) -> Bool {
  every high in 0..steps.size {
    every low in 0..high {
      steps[low].from_price < steps[high].from_price and steps[low].percent <= steps[high].percent
    }
  }
}

// Whether the percent is that of the highest step that the price reaches.
pub spec fn is_rate_at(scale: [Step], price: Price, percent: Percent) -> Bool {
  any step in scale {
    step.percent == percent and step.from_price <= price and every other in scale {
      other.from_price <= step.from_price or other.from_price > price
    }
  }
}

pub fn rate_at(scale: Scale, price: Price) -> Percent {
  claim is_rate_at(scale, price, result)

  step = scale.last_where(step => step.from_price <= price) else never
  step.percent
}

pub proof fn rate_never_falls(scale: Scale, lower: Price, higher: Price) {
  require lower <= higher

  claim rate_at(scale, lower) <= rate_at(scale, higher)
}

// With both limits the lower one applies, and with neither there's no cap.
pub data Cap { max_amount: Amount? = none, max_percent_of_value: Percent? = none }

pub spec fn Cap.permits(self, deducted: Amount, sales_value: Amount) -> Bool {
  (@max_amount is not some(most) or deducted <= most)
    and (@max_percent_of_value is not some(percent)
      or deducted.units * hundred_percent <= sales_value.units * percent.units)
}

// The lowest of the cost and the cap's limits.
pub spec fn Cap.capped_cents(self, cost: Int, sales_value: Amount) -> Int {
  within = if @max_amount is some(most) { min(cost, most.units) } else { cost }
  percent = @max_percent_of_value else return within
  min(within, sales_value.units * percent.units / hundred_percent)
}

// Returns as much of the cost as the cap permits.
pub fn Cap.limit(self, cost: Amount, sales_value: Amount) -> Amount {
  claim result.units == @capped_cents(cost.units, sales_value)
  claim result <= cost and @permits(result, sales_value)
  claim every more: Amount {
    if result < more <= cost { not @permits(more, sales_value) }
  }

  var allowed = cost
  if @max_amount is some(most) { allowed = min(allowed, most) }
  if @max_percent_of_value is some(percent) {
    allowed = min(allowed, amounts.percent_of(sales_value, percent, :down))
  }

  allowed
}
