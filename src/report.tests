import ./examples { example_case }
import ./printed { Section }
import ./sales { Sale }
import ./sample_audits { base_audit, transfer, year_audit }
import ./samples { case_of, cost, date, sale }
import ./stories { Story }

fn report_on(case: Case) -> Text { write(case, recalculation.recalculate(case)) }

fn figure(word: Str?) -> Money {
  Money.read((word else "").replace(",", "").trim_prefix("+")) else panic("that isn't a figure")
}

fn last_figure(line: Str) -> Money { figure(line.words().last()) }

test "the example case gets the report that's kept beside it" {
  expect report_on(example_case()) == examples.case_report
}

test "an overstated figure is called that, and its difference is negative" {
  report = report_on(case_of([], company_royalty: 123_456))
  expect report.contains("Overstated by     123,456.00\n")
  expect report.contains("\n-123,456.00  The company's own workings come to 0.00\n")
}

test "each reason that the example doesn't have is put into words" {
  expect describe(:company_top_up(50)) == "The company topped 50.00 up to the minimum payment"
  expect describe(:not_reported("S1", 0.5))
    == "Sale S1: 0.5 came from the land, and none was reported"
  expect describe(:price("S1", 95, 100)) == "Sale S1: the price should be 100, not 95"
  expect describe(:over_whole_cost("port", 60))
    == "Cost port: 60.00 is over what the whole mine spent"
  expect describe(:over_overall_cap(20)) == "All costs: 20.00 is over the overall cap"
  expect describe(:over_sales_value(20)) == "All costs: 20.00 is over the value of the land's sales"
  expect describe(:minimum_payment(80)) == "Top-up to the minimum payment of 80.00"
}

test "a mine that's all on the land isn't told that a cost belongs to other land" {
  overclaimed = case_of([sale(10, price: 100)], [cost("port", 300, whole_mine_cost: 240)])
  idle = case_of([], [cost("port", 300, whole_mine_cost: 300)])
  expect not report_on(each(overclaimed, idle)).contains("other land")
}

test "a name can't forge a line" {
  forged = "x\nForged"
  case = Case { ..case_of([sale(10, price: 100)], [cost(forged, 1)]), title: forged }
  expect not report_on(case).contains("\nForged")
}

test "a discounted sale's id can't forge a line" {
  var case = case_of([Sale { ..sale(10, price: 100), discount: 4 }])
  case.sales[0].id = "x\nForged"
  expect not report_on(case).contains("\nForged")
}

test "each of the land's sales that has a discount has a line under the table of sales" {
  report = report_on(case_of([
    Sale { ..sale(1, price: 1200.5), discount: 1000.0001 },
    sale(1, price: 110),
    Sale { ..sale(1, price: 110, area: "other"), discount: 16 },
    Sale { ..sale(1, price: 110), discount: 20, is_related: true },
  ]))

  expect printed.lines_under(report, "Sales from the land") == [
    "Sale  Product  Quantity     Price   Value  Rate  Royalty",
    "S1    ore             1  200.4999  200.50    5%    10.03",
    "S2    ore             1       110  110.00    5%     5.50",
    "S4    ore             1       100  100.00    5%     5.00",
    "Sale S1: invoiced at 1,200.5, less a discount of 1,000.0001",
    "Sale S4: invoiced at 110, less a discount of 20",
  ]
}

// In the example, neither the minimum nor the overall cap makes any difference.
test "the figures that are printed are those that were worked out" (story: Story) {
  case = story.to_case()
  result = recalculation.recalculate(case)
  sections = printed.sections(printed.without_warnings(write(case, result)))
  [headline, bridge, sold, claimed, workings] =
    sections.map(each => each.lines) else panic("a case's report has five sections")
  gap = result.owed - case.company_royalty
  verdict = if gap > 0 { "Understated" } else if gap < 0 { "Overstated" } else { "Gap" }
  expect headline.map(last_figure) == [result.owed, case.company_royalty, gap.abs()]
  expect headline[2].starts_with(verdict)

  moves = result.differences.map(difference => difference.amount)
  expect bridge.map(line => figure(line.words().first()))
    == [Money(case.company_royalty)] + moves + [Money(result.owed)]

  totals = result.totals
  listed = result.sales.filter(valued => valued.on_land is not none).map(valued => valued.sale)
  expect sold[1..1 + listed.size].sum(last_figure) == totals.gross_royalty
  expect sold[1 + listed.size..].map(line => Text(line.cut(':').0))
    == listed.filter(each => each.discount > 0).map(each => "Sale {each.id}")
  expect claimed[1..].sum(last_figure) == result.deductions.before_overall_cap
  for at, category in result.deductions.categories {
    expect claimed[1 + at].words().list()[1..].map(word => figure(word))
      == [category.claimed, category.on_land, category.allowed]
  }

  expect workings.map(last_figure) == [
    result.sales.sum(sale => sale.whole_value),
    totals.value,
    totals.deductions,
    totals.gross_royalty,
    totals.royalty(),
    case.agreement.minimum_payment,
    result.owed,
  ]
}

fn audit_sections(given: Audit) -> List<Section> {
  printed.sections(write_audit(given, audit.examine(given)))
    .map(each => Section { ..each, lines: each.lines.map(line => printed.unpadded(line)) })
}

test "an audit's report has the demand, the statements and the account" {
  sections = audit_sections(year_audit())
  expect sections.size == 3 + 4 * 5
  expect sections[0].heading == "Base"
  expect sections[0].lines == [
    "As at 2026-10-30",
    "Total royalty owed 14,000.00",
    "Total interest 495.14",
    "Total paid 8,000.00",
    "Balance 6,495.14",
    "Of which interest 485.06",
    "Daily interest 1.65",
  ]
  expect sections[1].lines[1..] == [
    "2025-01 to 2025-03 2,000.00 2,000.00 0.00 0.00",
    "2025-04 to 2025-06 3,000.00 3,400.00 +400.00 0.00",
    "2025-07 to 2025-09 3,000.00 4,000.00 +1,000.00 1,000.00",
    "2025-10 to 2025-12 5,000.00 4,600.00 -400.00 400.00",
  ]
  expect sections[2].lines[4..] == [
    "2025-10-30 92 10% 400.00 10.08 4,000.00 3,000.00 1,410.08",
    "2026-01-30 92 10% 1,410.08 35.54 4,600.00 0.00 6,045.62",
    "2026-10-30 273 10% 6,010.08 449.52 0.00 0.00 6,495.14",
    "Unpaid royalty is now 6,010.08, and the rate is 10%.",
  ]
}

test "a negative balance is called overpaid, and a time before the first rate has none" {
  var given = Audit { ..base_audit(), payments: [transfer("2025-04-01", 12_000)] }
  given.interest[0].from = date("2025-04-30")
  sections = audit_sections(given)
  expect sections[0].lines[4..]
    == ["Overpaid by 2,000.00", "Of which interest 0.00", "Daily interest 0.00"]
  expect sections[2].lines[2] == "2025-04-30 29 - 0.00 0.00 2,000.00 0.00 -10,000.00"

  given.payments[0].amount = 10_000
  expect audit_sections(given)[0].lines[4] == "Balance 0.00"
}

test "a statement with no recouping has its usual report, headed by its period" (story: Story) {
  case = Case { ..story.to_case(), title: "2026-07 to 2027-07" }
  given = Audit {
    ..base_audit(),
    agreement: case.agreement,
    other_land: case.other_land,
    benchmarks: case.benchmarks,
    statements: [
      Statement {
        from: samples.july,
        to: sample_audits.month("2027-07"),
        due: date("2027-08-31"),
        company_royalty: case.company_royalty,
        sales: case.sales,
        costs: case.costs,
      },
    ],
    as_at: date("2028-01-01"),
  }

  usual = printed.without_warnings(report_on(case))
  expect write_audit(given, audit.examine(given)).ends_with("\n\n" + usual)
}

test "an audit's title can't forge a line" {
  expect audit_sections(Audit { ..base_audit(), title: "x\nBalance 0.00" })[0].lines.size == 7
}
