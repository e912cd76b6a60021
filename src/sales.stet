// Finds how much of a sale came from the agreement's land, and its value and royalty.
import json { Json }
import time { YearMonth }
import ./agreement { Agreement }
import ./amounts {
  Amount, Percent, PerUnit, Price, Quantity, TooLarge, hundred_percent, parts_per_cent,
}
import ./problem { Problem }

// One of the mine's sales, whichever land it came from.
pub data Sale is Json {
  id: Text,
  month: YearMonth,
  product: Text,
  // This has no default, so that a related sale can't escape its benchmark by an omission.
  is_related: Bool,
  // The invoiced price of one unit, before any discount.
  price: Price,
  // What the invoice then takes off the price of each unit, such as for being wet or below grade.
  discount: Price = 0,
  // Together, these are all that was sold.
  sources: Sources,
  // This is none if the company's statement leaves the sale out.
  reported: Reported? = none,
}

pub type Sources = List<Source> where it.size > 0, "can't be empty"
pub data Source { area: Text, quantity: Quantity }

// The quantity that the company counted as the land's, and the rate that it applied.
pub data Reported {
  quantity: Quantity,
  percent: Percent,
  // The price at which it valued the sale, with no discount still to come off. This is none if it
  // used the net price.
  price: Price? = none,
}

// By product, and then by month.
pub type Benchmarks = Map<Text, Map<YearMonth, Price>>

// The invoiced price less the discount. It's negative only for a sale that's refused.
pub fn Sale.net_price(self) -> PerUnit { @price - @discount }

// All that was sold, in ten-thousandths of a unit.
pub spec fn Sale.whole_units(self) -> Int { @sources.sum(source => source.quantity.units) }

// The net price as claims work it out. A sale whose discount is above its price is never valued.
pub spec fn Sale.net_price_or_zero(self) -> Price {
  if @discount <= @price { @price - @discount } else { 0 }
}

// This older name is only kept for callers whose own claims use it.
pub spec fn Sale.paid(self) -> Price { @net_price_or_zero() }

pub spec fn Sale.benchmark(self, benchmarks: Benchmarks) -> Price? {
  if benchmarks.get(@product) is some(prices) { prices.get(@month) } else { none }
}

// The value of the whole sale, at its net price or a related company's higher benchmark.
pub spec fn Sale.whole_cents(self, benchmarks: Benchmarks) -> Int {
  floor: Price = if @is_related { @benchmark(benchmarks) else 0 } else { 0 }
  amounts.worth_cents(@whole_units(), max(@net_price_or_zero(), floor))
}

// The value at the company's price of what it reported, or of all that was sold if that's more.
pub spec fn Sale.reported_cents(self) -> Int {
  reported = @reported else return 0
  amounts.worth_cents(
    max(reported.quantity.units, @whole_units()),
    reported.price else @net_price_or_zero(),
  )
}

spec fn Sale.draws_on(self, land: [Text]) -> Bool {
  any source in @sources { land.has(source.area) and source.quantity > 0 }
}

// Whether the case has all that's needed to value the sale.
pub spec fn Sale.can_be_valued(
  self,
  terms: Agreement,
  other_land: [Text],
  benchmarks: Benchmarks,
) -> Bool {
  @sources.all(source => terms.land.has(source.area) or other_land.has(source.area))
    and @discount <= @price
    and (not @is_related or @benchmark(benchmarks) is not none)
    and (not @draws_on(terms.land) or terms.rates.has(@product))
}

// Whether the problem names this sale, and what it says is true.
pub spec fn Sale.has(
  self,
  problem: Problem,
  terms: Agreement,
  other_land: [Text],
  benchmarks: Benchmarks,
) -> Bool {
  match problem {
    :unknown_area(id, area) => id == @id
      and @sources.any(source => source.area == area)
      and not terms.land.has(area)
      and not other_land.has(area)
    :no_benchmark(id, product, month) => id == @id
      and product == @product
      and month == @month
      and @is_related
      and @benchmark(benchmarks) is none
    :no_rates(id, product) =>
      id == @id and product == @product and @draws_on(terms.land) and not terms.rates.has(product)
    :discount_over_price(id, discount, price) =>
      id == @id and discount == @discount and price == @price and discount > price
    else => false
  }
}

// The higher of the sale's two values, at our price and at the company's.
pub spec fn Sale.peak_cents(self, benchmarks: Benchmarks) -> Int {
  claim result >= 0

  max(@whole_cents(benchmarks), @reported_cents())
}

// The royalty on a quantity, before deductions.
pub type Working {
  pub readonly quantity: Quantity,
  pub readonly price: Price,
  pub readonly percent: Percent,
  pub readonly value: Amount,
  pub readonly royalty: Amount,
}
  claim amounts.covers(@value, @quantity, @price)
  claim (@value.units - 1) * parts_per_cent < @quantity.units * @price.units
  claim @royalty == amounts.percent_of(@value, @percent, :half_up)
  claim @value.units == amounts.worth_cents(@quantity.units, @price)
  claim @royalty.units == amounts.nearest(@value.units * @percent.units, hundred_percent)

pub fn Working.new(quantity: Quantity, price: Price, percent: Percent) -> Working fails TooLarge {
  value = amounts.value_of(quantity, price)
  Working { quantity, price, percent, value, royalty: amounts.percent_of(value, percent, :half_up) }
}

pub data ValuedSale {
  sale: Sale,
  // This includes what came from other land.
  whole_value: Amount,
  // This is none if nothing in the sale came from the agreement's land.
  on_land: Working?,
  // The company's version, which is none if it counted nothing as the land's.
  as_reported: Working?,
}

pub fn ValuedSale.land_value(self) -> Amount { @on_land?.value else 0 }
pub fn ValuedSale.royalty(self) -> Amount { @on_land?.royalty else 0 }

// Whether a related company's purchase from the land is valued at its benchmark or above.
pub spec fn ValuedSale.meets_benchmark(self, benchmarks: Benchmarks) -> Bool {
  not @sale.is_related
    or (benchmarks.get(@sale.product) is some(prices)
      and prices.get(@sale.month) is some(benchmark)
      and (@on_land is not some(working)
        or amounts.covers(working.value, working.quantity, benchmark)))
}

// The same for the whole sale, whichever land it came from. A low value there would shift the
// mine's costs onto the land.
pub spec fn ValuedSale.wholly_meets_benchmark(self, benchmarks: Benchmarks) -> Bool {
  not @sale.is_related
    or (@sale.benchmark(benchmarks) is some(benchmark)
      and @whole_value.units * parts_per_cent >= @sale.whole_units() * benchmark.units)
}

// Whether the company's version has its own quantity, price and rate.
pub spec fn ValuedSale.quotes_company(self) -> Bool {
  reported = @sale.reported else return @as_reported is none
  theirs = @as_reported else return reported.quantity == 0
  theirs.quantity == reported.quantity
    and theirs.quantity > 0
    and theirs.price == (reported.price else @sale.net_price_or_zero())
    and theirs.percent == reported.percent
}

// Whether the price is the net price, or else a related company's higher benchmark.
pub spec fn ValuedSale.is_fairly_priced(self, benchmarks: Benchmarks) -> Bool {
  working = @on_land else return true
  if not @sale.is_related { return working.price == @sale.net_price_or_zero() }

  benchmarks.get(@sale.product) is some(prices)
    and prices.get(@sale.month) is some(benchmark)
    and working.price == max(@sale.net_price_or_zero(), benchmark)
}

// Whether the quantity that's paid on is exactly what came from the land.
pub spec fn ValuedSale.isolates(self, land: [Text]) -> Bool {
  (@on_land?.quantity else 0).units
    == @sale.sources.sum(source => if land.has(source.area) { source.quantity.units } else { 0 })
}

// Whether the rate is the agreement's, for the price at which the sale is valued.
pub spec fn ValuedSale.follows_rates(self, terms: Agreement) -> Bool {
  @on_land is not some(working)
    or (terms.rates.get(@sale.product) is some(scale)
      and agreement.is_rate_at(scale, working.price, working.percent))
}

pub fn value_sale(
  sale: Sale,
  terms: Agreement,
  other_land: [Text],
  benchmarks: Benchmarks,
) -> ValuedSale {
  claim if succeeds { sale.can_be_valued(terms, other_land, benchmarks) }
  claim if fails Problem(problem) { sale.has(problem, terms, other_land, benchmarks) }
  claim if fails TooLarge {} {
    max(sale.whole_units(), sale.peak_cents(benchmarks)) > Int.max_value()
  }

  claim if succeeds { result.sale == sale }
  claim if succeeds { result.meets_benchmark(benchmarks) }
  claim if succeeds { result.is_fairly_priced(benchmarks) }
  claim if succeeds { result.isolates(terms.land) }
  claim if succeeds { result.follows_rates(terms) }
  claim if succeeds { result.whole_value.units == sale.whole_cents(benchmarks) }
  claim if succeeds { result.wholly_meets_benchmark(benchmarks) }
  claim if succeeds { result.land_value() <= result.whole_value }
  claim if succeeds { result.on_land is not some(ours) or ours.quantity > 0 }
  claim if succeeds { result.quotes_company() }

  // A misspelled area would otherwise take its production off the land.
  for at, source in sale.sources {
    invariant every each in sale.sources[..at] {
      terms.land.has(each.area) or other_land.has(each.area)
    }

    if not terms.land.has(source.area) and not other_land.has(source.area) {
      fail Problem.unknown_area(sale.id, source.area)
    }
  }

  if sale.discount > sale.price {
    fail Problem.discount_over_price(sale.id, sale.discount, sale.price)
  }

  price = fair_price(sale, benchmarks)
  whole_value = amounts.value_of(quantity_from(sale.sources, _ => true), price)
  quantity = quantity_from(sale.sources, area => terms.land.has(area))
  prove quantity.units <= sale.whole_units()
  as_reported = sale.as_reported()
  if quantity == 0 {
    return ValuedSale { sale, whole_value, on_land: none, as_reported }
  }

  scale = terms.rates.get(sale.product) else fail Problem.no_rates(sale.id, sale.product)
  ValuedSale {
    sale,
    whole_value,
    on_land: Working(quantity, price, agreement.rate_at(scale, price)),
    as_reported,
  }
}

fn Sale.as_reported(self) -> Working? {
  reported = try @reported
  if reported.quantity == 0 { return none }
  Working(reported.quantity, reported.price else @net_price(), reported.percent)
}

// The discount comes off first, so that it can't take a related sale below its benchmark.
fn fair_price(sale: Sale, benchmarks: Benchmarks) -> Price {
  if not sale.is_related { return sale.net_price() }

  benchmark = benchmarks.get(sale.product)?.get(sale.month)
    else fail Problem.no_benchmark(sale.id, sale.product, sale.month)
  max(sale.net_price(), benchmark)
}

fn quantity_from(sources: [Source], is_counted: pure fn(Str) -> Bool) -> Quantity {
  var sum: Quantity = 0
  for source in sources {
    if is_counted(source.area) { sum = sum.checked_add(source.quantity) else fail TooLarge {} }
  }

  sum
}
