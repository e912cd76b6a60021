// Lays a recalculation out for a person to read, and to check by hand.
import unicode { Align }
import ./amounts { Money, Percent, Price, Quantity }
import ./bridge { Reason }
import ./costs { Category }
import ./royalty { Case, Recalculation }
import ./sales { ValuedSale }

pub fn write(case: Case, result: Recalculation) -> Text {
  [
    summary(case, result),
    bridge_table(case, result),
    sales_table(result.sales),
    costs_table(result.deductions.categories),
    calculation(case, result),
  ].join("\n")
}

fn summary(case: Case, result: Recalculation) -> Text {
  gap = result.owed - case.company_royalty
  verdict: Text = if gap > 0 { "Understated by" } else if gap < 0 { "Overstated by" } else { "Gap" }
  section(
    case.title,
    [:left, :right],
    [
      ["Amount owed", money(result.owed)],
      ["Company's figure", money(case.company_royalty)],
      [verdict, money(gap.abs())],
    ],
  )
}

fn bridge_table(case: Case, result: Recalculation) -> Text {
  var rows: List<List<Text>> = [[money(case.company_royalty), "Company's figure"]]
  for difference in result.differences {
    sign = if difference.amount > 0 { "+" } else { "" }
    rows.push(["{sign}{money(difference.amount)}", describe(difference.reason)])
  }

  rows.push([money(result.owed), "Amount owed"])
  section("Bridge", [:right, :left], rows)
}

pub fn describe(reason: Reason) -> Text {
  match reason {
    :company_arithmetic(workings) => "The company's own workings come to {money(workings)}"
    :company_top_up(workings) => "The company topped {money(workings)} up to the minimum payment"
    :not_reported(sale, actual) =>
      "Sale {sale}: {quantity(actual)} came from the land, and none was reported"
    :land_quantity(sale, reported, actual) =>
      "Sale {sale}: {quantity(actual)} came from the land, not {quantity(reported)}"
    :related_price(sale, invoiced, benchmark) =>
      "Sale {sale}: sold to a related company at {price(invoiced)}, "
        + "below the benchmark of {price(benchmark)}"
    :price(sale, used, fair) => "Sale {sale}: the price should be {price(fair)}, not {price(used)}"
    :rate(sale, applied, agreed) =>
      "Sale {sale}: the agreement's rate is {percent(agreed)}, not {percent(applied)}"
    :not_named(category, cost) => "Cost {category}: {money(cost)} isn't named in the agreement"
    :over_whole_cost(category, cost) =>
      "Cost {category}: {money(cost)} is over what the whole mine spent"
    :other_lands_share(category, cost) => "Cost {category}: {money(cost)} belongs to other land"
    :over_cap(category, cost) => "Cost {category}: {money(cost)} is over its cap"
    :over_overall_cap(cost) => "All costs: {money(cost)} is over the overall cap"
    :over_sales_value(cost) => "All costs: {money(cost)} is over the value of the land's sales"
    :minimum_payment(minimum) => "Top-up to the minimum payment of {money(minimum)}"
    :company_recouped(amount) => "The company recouped {money(amount)}"
    :recouped => "Recouped from earlier top-ups"
  }
}

fn sales_table(sold: [ValuedSale]) -> Text {
  var rows: List<List<Text>> = [
    ["Sale", "Product", "Quantity", "Price", "Value", "Rate", "Royalty"],
  ]
  for valued in sold {
    working = valued.on_land else continue
    rows.push([
      valued.sale.id,
      valued.sale.product,
      quantity(working.quantity),
      price(working.price),
      money(working.value),
      percent(working.percent),
      money(working.royalty),
    ])
  }

  section("Sales from the land", [:left, :left, :right, :right, :right, :right, :right], rows)
}

fn costs_table(categories: [Category]) -> Text {
  var rows: List<List<Text>> = [["Category", "Claimed", "Land's share", "Allowed"]]
  for each in categories {
    rows.push([each.name, money(each.claimed), money(each.on_land), money(each.allowed)])
  }

  section("Costs", [:left, :right, :right, :right], rows)
}

fn calculation(case: Case, result: Recalculation) -> Text {
  totals = result.totals
  section(
    "Calculation",
    [:left, :right],
    [
      ["Value of the whole mine's sales", money(result.sales.sum(sale => sale.whole_value))],
      ["Value of the land's sales (A)", money(totals.value)],
      ["Deductions, after all caps (B)", money(totals.deductions)],
      ["Royalty before deductions (C)", money(totals.gross_royalty)],
      ["Royalty, C x (A - B) / A", money(totals.royalty())],
      ["Minimum payment", money(case.agreement.minimum_payment)],
      ["Amount owed", money(result.owed)],
    ],
  )
}

// The heading goes through `format_table` too, which replaces control characters. So a name that's
// copied from the company's statement can't forge a line of the report.
fn section(heading: Str, alignments: [Align], rows: [List<Text>]) -> Text {
  unicode.format_table([[heading]], []) + unicode.format_table(rows, alignments)
}

fn money(amount: Money) -> Text { amount.text().with_commas() }
fn quantity(amount: Quantity) -> Text { amount.text().without_trailing_zeros().with_commas() }
fn price(amount: Price) -> Text { amount.text().without_trailing_zeros().with_commas() }
fn percent(rate: Percent) -> Text { "{rate.text().without_trailing_zeros()}%" }
