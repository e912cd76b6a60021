import ./agreement { Agreement, Cap }
import ./cases { Case }
import ./recalculation
import ./sales { Reported, Sale }
import ./samples { case_of, cost, sale, with_minimum }

fn reported_as(sold: Sale, quantity: Quantity, percent: Percent) -> Sale {
  Sale { ..sold, reported: Reported { quantity, percent } }
}

// It's worth 1,000, and pays 50.
fn honest_sale() -> Sale { reported_as(sale(10, price: 100), 10, percent: 5) }

fn lines(case: Case) -> List<(Reason, Money)> {
  recalculation.recalculate(case).differences.map(line => (line.reason, line.amount))
}

test "a correct statement has no differences" {
  elsewhere = reported_as(sale(10, price: 100, area: "other"), 0, percent: 5)
  expect lines(case_of([honest_sale(), elsewhere], [cost("port", 100)], company_royalty: 45)) == []
}

test "a sale is corrected for its quantity, then its price, then its rate" {
  sold = reported_as(Sale { ..sale(10, price: 80), is_related: true }, 5, percent: 2)
  expect lines(case_of([sold], company_royalty: 8)) == [
    (:land_quantity("S1", 5, 10), 8),
    (:related_price("S1", 80, 100), 4),
    (:rate("S1", 2, 5), 30),
  ]
}

test "a sale that's left out, or put down to other land, is one difference" {
  sold = each(sale(10, price: 100), reported_as(sale(10, price: 100), 0, percent: 0))
  expect lines(case_of([sold])) == [(:not_reported("S1", 10), 50)]
}

test "a mistake in the landowners' favour is listed" {
  sold = reported_as(sale(10, price: 100, area: "other"), 10, percent: 5)
  expect lines(case_of([sold], company_royalty: 50)) == [(:land_quantity("S1", 10, 0), -50)]
}

test "each way of disallowing a cost has its own line" {
  claimed = [cost("fines", 40), cost("freight", 300, whole_mine_cost: 240), cost("port", 100)]
  case = case_of([honest_sale()], claimed, company_royalty: 28)
  terms = Agreement { ..case.agreement, overall_cap: Cap { max_amount: 180 } }
  expect lines(Case { ..case, agreement: terms }) == [
    (:not_named("fines", 40), 2),
    (:over_whole_cost("freight", 60), 3),
    (:over_cap("freight", 140), 7),
    (:over_overall_cap(20), 1),
  ]
}

test "a claim above the whole mine's cost is told apart from other land's share" {
  sold = [honest_sale(), sale(30, price: 100, area: "other")]
  expect lines(case_of(sold, [cost("port", 500, whole_mine_cost: 400)], company_royalty: 25))
    == [(:over_whole_cost("port", 100), 5), (:other_lands_share("port", 300), 15)]
}

test "a correction that moves nothing is still listed" {
  expect lines(with_minimum(case_of([honest_sale()], [cost("port", 1500)]), 20))
    == [(:over_sales_value(500), 0), (:minimum_payment(20), 20)]
}

test "a figure that doesn't follow from the company's own workings is shown up" {
  expect lines(case_of([honest_sale()], company_royalty: 41)) == [(:company_arithmetic(50), 9)]
}

test "a company that paid the minimum isn't accused of bad arithmetic" {
  expect lines(with_minimum(case_of([honest_sale()], company_royalty: 80), 80))
    == [(:company_top_up(50), -30), (:minimum_payment(80), 30)]
}

fn valued_at(sold: Sale, price: Price) -> Sale {
  Sale { ..sold, reported: Reported { quantity: 10, percent: 5, price } }
}

test "a company that used the benchmark itself isn't accused of anything" {
  sold = valued_at(Sale { ..sale(10, price: 80), is_related: true }, 100)
  expect lines(case_of([sold], company_royalty: 50)) == []
}

test "a price that's neither the net price nor the benchmark is put down to its sale" {
  related = Sale { ..sale(10, price: 80), is_related: true }
  sold = each(related, sale(10, price: 100))
  expect lines(case_of([valued_at(sold, 90)], company_royalty: 45)) == [(:price("S1", 90, 100), 5)]
  expect lines(case_of([valued_at(sold, 120)], company_royalty: 60))
    == [(:price("S1", 120, 100), -10)]
}

test "a related sale that's discounted below its benchmark is said to be sold at its net price" {
  related = Sale { ..sale(10, price: 110), is_related: true, discount: 20 }
  sold = each(reported_as(related, 10, percent: 5), valued_at(related, 90))
  expect lines(case_of([sold], company_royalty: 45)) == [(:related_price("S1", 90, 100), 5)]
}

test "a company that forgot a discount isn't said to have sold at the price before it" {
  related = Sale { ..sale(10, price: 110), is_related: true, discount: 20 }
  sold = valued_at(each(related, Sale { ..related, discount: 10, is_related: false }), 110)
  expect lines(case_of([sold], company_royalty: 55)) == [(:price("S1", 110, 100), -5)]
}

test "a discount that was applied rightly has no line, whether or not the price is given" {
  sold = Sale { ..sale(10, price: 110), is_related: each(false, true), discount: 10 }
  told = each(reported_as(sold, 10, percent: 5), valued_at(sold, 100))
  expect lines(case_of([told], company_royalty: 50)) == []
}
