import ./samples { august, sale }

fn valued(sold: Sale) -> ValuedSale {
  value_sale(sold, samples.terms(), ["other"], samples.benchmarks())
}

test "only the land's part of a blended sale pays royalty" {
  sources: Sources = [
    Source { area: "east", quantity: 10 },
    Source { area: "other", quantity: 70 },
    Source { area: "west", quantity: 20 },
  ]
  blended = valued(Sale { ..sale(0, price: 50), sources })
  expect (blended.whole_value, blended.land_value(), blended.royalty()) == (5000, 1500, 30)
}

test "a sale from other land needs no rates" {
  expect valued(Sale { ..sale(10, price: 50, area: "other"), product: "sand" }).on_land is none
}

test "a cheap related sale is lifted to its benchmark, and to the benchmark's rate" {
  related = valued(Sale { ..sale(10, price: 80), is_related: true })
  expect related.on_land == Working(10, price: 100, percent: 5)
  expect (related.land_value(), related.royalty()) == (1000, 50)
}

test "a related sale above its benchmark keeps its price" {
  expect valued(Sale { ..sale(10, price: 120), is_related: true }).land_value() == 1200
}

test "an arm's-length sale keeps its price, and needs no benchmark" {
  expect valued(sale(10, price: 80)).land_value() == 800
  expect valued(Sale { ..sale(10, price: 80), month: august }).land_value() == 800
}

test "a discount takes a related sale down as far as its benchmark, and no further" {
  (discount, price) = each((Price(4), Price(106)), (10, 100), (10.0001, 100), (110, 100))
  related = valued(Sale { ..sale(10, price: 110), is_related: true, discount })
  expect related.on_land == Working(10, price, percent: 5)
  expect related.whole_value == related.land_value()
}

test "a discount above the price is refused, whoever the buyer and whichever the land" {
  sold = sale(10, price: 80, area: each("east", "other"))
  expect valued(Sale {
    ..sold,
    is_related: each(false, true),
    discount: 80.0001,
  }) fails Problem.discount_over_price("S1", 80.0001, 80)
}

test "nothing is guessed for a missing area, benchmark or scale" {
  ore = sale(10, price: 80)
  expect valued(sale(10, price: 80, area: "East")) fails Problem.unknown_area("S1", "East")
  expect valued(Sale { ..ore, product: "sand" }) fails Problem.no_rates("S1", "sand")
  expect valued(Sale { ..ore, is_related: true, month: august }) fails Problem.no_benchmark(
    "S1",
    "ore",
    august,
  )
}
