import json
import ./samples { case_of, cost, sale }
import ./stories { Story }

const example: [u8] = embed "../examples/red-range.json"
const example_report: [u8] = embed "../examples/red-range.txt"

fn report_on(case: Case) -> Text { write(case, royalty.recalculate(case)) }

fn figure(word: Str?) -> Money {
  Money.read((word else "").replace(",", "").trim_prefix("+")) else panic("that isn't a figure")
}

fn last_figure(line: Str) -> Money { figure(line.words().last()) }

test "the example's report" {
  expect report_on(json.decode_strict<Case>(example)) == example_report.utf8_lossy()
}

test "an overstated figure is called that, and its difference is negative" {
  report = report_on(case_of([], company_royalty: 123_456))
  expect report.contains("Overstated by     123,456.00\n")
  expect report.contains("\n-123,456.00  The company's own workings come to 0.00\n")
}

test "the reasons that the example doesn't have" {
  expect describe(:company_top_up(50)) == "The company topped 50.00 up to the minimum payment"
  expect describe(:not_reported("S1", 0.5))
    == "Sale S1: 0.5 came from the land, and none was reported"
  expect describe(:price("S1", 95, 100)) == "Sale S1: the price should be 100, not 95"
  expect describe(:over_whole_cost("port", 60))
    == "Cost port: 60.00 is over what the whole mine spent"
  expect describe(:over_overall_cap(20)) == "All costs: 20.00 is over the overall cap"
  expect describe(:over_sales_value(20)) == "All costs: 20.00 is over the value of the land's sales"
  expect describe(:minimum_payment(80)) == "Top-up to the minimum payment of 80.00"
}

test "a mine that's all on the land isn't told that a cost belongs to other land" {
  overclaimed = case_of([sale(10, price: 100)], [cost("port", 300, whole_mine_cost: 240)])
  idle = case_of([], [cost("port", 300, whole_mine_cost: 300)])
  expect not report_on(each(overclaimed, idle)).contains("other land")
}

test "a name can't forge a line" {
  forged = "x\nForged"
  case = Case { ..case_of([sale(10, price: 100)], [cost(forged, 1)]), title: forged }
  expect not report_on(case).contains("\nForged")
}

// In the example, neither the minimum nor the overall cap makes any difference.
test "the figures that are printed are those that were worked out" (story: Story) {
  case = story.to_case()
  result = royalty.recalculate(case)
  sections = write(case, result).split_text("\n\n").map(section => section.lines())
  gap = result.owed - case.company_royalty
  verdict = if gap > 0 { "Understated" } else if gap < 0 { "Overstated" } else { "Gap" }
  expect sections[0][1..].map(last_figure) == [result.owed, case.company_royalty, gap.abs()]
  expect sections[0][3].starts_with(verdict)

  moves = result.differences.map(difference => difference.amount)
  bridge = sections[1][1..].map(line => figure(line.words().first()))
  expect bridge == [Money(case.company_royalty)] + moves + [Money(result.owed)]

  totals = result.totals
  expect sections[2][2..].sum(last_figure) == totals.gross_royalty
  expect sections[3][2..].sum(last_figure) == result.deductions.before_overall_cap
  for at, category in result.deductions.categories {
    expect sections[3][2 + at].words().list()[1..].map(word => figure(word))
      == [category.claimed, category.on_land, category.allowed]
  }

  expect sections[4][1..].map(last_figure) == [
    result.sales.sum(sale => sale.whole_value),
    totals.value,
    totals.deductions,
    totals.gross_royalty,
    totals.royalty(),
    case.agreement.minimum_payment,
    result.owed,
  ]
}
