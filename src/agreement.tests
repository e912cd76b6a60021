const scale: Scale = [
  Step { from_price: 0, percent: 2 },
  Step { from_price: 100, percent: 2.5 },
  Step { from_price: 150, percent: 4 },
]

test "a step's rate starts exactly at its price" {
  expect rate_at(scale, 0) == 2
  expect rate_at(scale, 99.9999) == 2
  expect rate_at(scale, 100) == 2.5
  expect rate_at(scale, 149.9999) == 2.5
  expect rate_at(scale, 150) == 4
  expect rate_at(scale, 1_000_000) == 4
}

test "a scale with a gap, a tie, unsorted prices or a falling rate is refused" {
  steps = each(
    `[]`,
    `[{"from_price": 1, "percent": 2}]`,
    `[{"from_price": 0, "percent": 2}, {"from_price": 0, "percent": 3}]`,
    `[{"from_price": 0, "percent": 2}, {"from_price": 9, "percent": 1}]`,
    `[{"from_price":0,"percent":2}, {"from_price":9,"percent":3}, {"from_price":5,"percent":4}]`,
  )
  terms = `{"land": [], "deductions": {}, "minimum_payment": 0, "rates": {"ore": STEPS}}`
  expect json.decode<Agreement>(terms.replace("STEPS", steps)) fails json.Error {
    path: "rates.ore",
    ..,
  }
}

test "the lower of a cap's limits applies" {
  cap = Cap { max_amount: 50, max_percent_of_value: 10 }
  expect cap.limit(80, sales_value: 1000) == 50
  expect cap.limit(80, sales_value: 300) == 30
  expect cap.limit(20, sales_value: 300) == 20
  expect Cap {}.limit(80, sales_value: 0) == 80
}

test "a cap isn't passed by a fraction of a cent" {
  expect Cap { max_percent_of_value: 10 }.limit(80, sales_value: 0.99) == 0.09
}
