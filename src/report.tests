import json
import ./samples { case_of, cost, sale }

const example: [u8] = embed "../examples/red-range.json"
const example_report: [u8] = embed "../examples/red-range.txt"

fn report_on(case: Case) -> Text { write(case, royalty.recalculate(case)) }

test "the example's report" {
  expect report_on(json.decode_strict<Case>(example)) == example_report.utf8_lossy()
}

test "an overstated figure is called that, and its difference is negative" {
  report = report_on(case_of([], company_royalty: 123_456))
  expect report.contains("Overstated by     123,456.00\n")
  expect report.contains("\n-123,456.00  The company's own workings come to 0.00\n")
}

test "the reasons that the example doesn't have" {
  expect describe(:company_top_up(50)) == "The company topped 50.00 up to the minimum payment"
  expect describe(:not_reported("S1", 0.5))
    == "Sale S1: 0.5 came from the land, and none was reported"
  expect describe(:over_overall_cap(20)) == "All costs: 20.00 is over the overall cap"
  expect describe(:over_sales_value(20)) == "All costs: 20.00 is over the value of the land's sales"
  expect describe(:minimum_payment(80)) == "Top-up to the minimum payment of 80.00"
}

test "a name can't forge a line" {
  forged = "x\nForged"
  case = Case { ..case_of([sale(10, price: 100)], [cost(forged, 1)]), title: forged }
  expect not report_on(case).contains("\nForged")
}
