import ./amounts { Money, Units }
import ./samples { case_of, cost, sale, with_minimum }

test "deductions are spread over sales at different rates" {
  // 1,000 at 2% and 3,000 at 5% make 170, and the costs are a tenth of the value.
  result = recalculate(case_of([sale(20, price: 50), sale(30, price: 100)], [cost("port", 400)]))
  expect result.totals == Totals { value: 4000, gross_royalty: 170, deductions: 400 }
  expect result.owed == 153
}

test "a cheap related sale from other land doesn't shift the mine's costs onto ours" {
  elsewhere = Sale { ..sale(30, price: 1, area: "other"), is_related: true }
  case = case_of([sale(10, price: 100), elsewhere], [cost("port", 400, whole_mine_cost: 400)])
  expect recalculate(case).totals.deductions == 100
}

test "the minimum is owed with no sales, or when costs take all their value" {
  expect recalculate(with_minimum(case_of([]), 75)).owed == 75

  swamped = case_of([sale(10, price: 100)], [cost("port", 9999)])
  expect recalculate(swamped).owed == 0
  expect recalculate(with_minimum(swamped, 75)).owed == 75
}

test "the minimum isn't added to a royalty that reaches it" {
  expect recalculate(with_minimum(case_of([sale(10, price: 100)]), each(0, 49.99, 50))).owed == 50
}

test "sales that are too large to add up are refused" {
  huge = sale(100_000_000, price: 900_000_000)
  expect recalculate(case_of([huge])).owed == 4_500_000_000_000_000
  expect recalculate(case_of([huge, huge])) fails TooLarge {}
}

test "the largest sale and the largest cost are worked out, and a little more is refused" {
  most = Money.units(Int.max_value())
  largest = sale(Units.units(Int.max_value()), price: 100)
  expect recalculate(case_of([largest])).totals.value == most
  expect recalculate(case_of([largest, sale(0.0001, price: 1)])) fails TooLarge {}
  expect recalculate(case_of([largest], [cost("port", most)])).owed == 0
  expect recalculate(case_of([], [cost("port", most), cost("fines", 0.01)])) fails TooLarge {}
}
