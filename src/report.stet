// Lays a recalculation or an audit out for a person to read, and to check by hand.
import unicode { Align }
import ./account { Account }
import ./amounts { Amount, Money, Percentage, Price, Quantity, YearlyPercent }
import ./audit { Audit, Finding, Findings, Statement }
import ./bridge { Difference, Reason }
import ./cases { Case }
import ./costs { Category }
import ./recalculation { Recalculation }
import ./sales { ValuedSale }
import ./warnings { Item, Warning }

pub fn write(case: Case, result: Recalculation) -> Text {
  // Finding these takes much memory in a large case, so it's done before the sections take theirs.
  warned = warnings_section(warnings.for_case(case, result))
  sheet = Sheet {
    title: case.title,
    stated: case.company_royalty,
    minimum: case.agreement.minimum_payment,
    alone: result,
    recouped: 0,
    owed: result.owed,
    differences: result.differences,
  }

  assemble(sheet.sections(), warned)
}

pub fn write_audit(audit: Audit, findings: Findings) -> Text {
  warned = warnings_section(warnings.for_audit(audit, findings))
  var sections: List<Text> = [
    demand(audit, findings.account),
    statements_table(audit.statements, findings.statements),
    account_table(findings.account),
  ]
  for at, statement in audit.statements {
    found = findings.statements[at]
    sheet = Sheet {
      title: "{statement.period()}",
      stated: statement.company_royalty,
      minimum: statement.minimum(audit.agreement),
      alone: found.alone,
      recouped: found.recouped,
      owed: found.owed,
      differences: found.differences,
    }

    sections.append(sheet.sections())
  }

  assemble(sections, warned)
}

// Any warnings come straight after the first section, which sums the report up.
fn assemble(take sections: List<Text>, take warned: Text?) -> Text {
  if take warned is some(text) { sections.insert(1, text) }
  sections.join("\n")
}

// What's shown of one statement, whether it's a case or a part of an audit. It borrows the results,
// since a Finding would need a copy of every sale.
type Sheet {
  title: Text,
  stated: Amount,
  minimum: Amount,
  alone: read Recalculation,
  recouped: Amount,
  owed: Amount,
  differences: [Difference],
}

fn Sheet.sections(self) -> List<Text> {
  [
    summary(@title, @stated, @owed),
    bridge_table(@stated, @differences, @owed),
    sales_table(@alone.sales),
    costs_table(@alone.deductions.categories),
    calculation(@alone, @minimum, @recouped, @owed),
  ]
}

fn demand(audit: Audit, account: Account) -> Text {
  verdict: Text = if account.balance < 0 { "Overpaid by" } else { "Balance" }
  section(
    audit.title,
    [:left, :right],
    [
      ["As at", "{audit.as_at}"],
      ["Total royalty owed", money(account.charged)],
      ["Total interest", money(account.interest)],
      ["Total paid", money(account.paid)],
      [verdict, money(account.balance.abs())],
      ["Of which interest", money(account.unpaid_interest)],
      ["Daily interest", money(account.daily_interest)],
    ],
  )
}

fn statements_table(statements: [Statement], findings: [Finding]) -> Text {
  var rows: List<List<Text>> = [
    ["Period", "Company's figure", "Amount owed", "Difference", "Recouped"],
  ]
  for at, statement in statements {
    found = findings[at]
    rows.push([
      "{statement.period()}",
      money(statement.company_royalty),
      money(found.owed),
      signed(found.owed - statement.company_royalty),
      money(found.recouped),
    ])
  }

  section("Statements", [:left, :right, :right, :right, :right], rows)
}

// A balance includes interest, so the royalty that earned each row's interest is shown too. The
// last line does the same for the daily interest.
fn account_table(account: Account) -> Text {
  var rows: List<List<Text>> = [
    ["Date", "Days", "Rate", "On royalty", "Interest", "Charges", "Payments", "Balance"],
  ]
  for entry in account.entries {
    rows.push([
      "{entry.date}",
      entry.days.with_commas(),
      interest_rate(entry.percent),
      money(entry.overdue),
      money(entry.interest),
      money(entry.charged),
      money(entry.paid),
      money(entry.balance),
    ])
  }

  section("Account", [:left, :right, :right, :right, :right, :right, :right, :right], rows)
    + "Unpaid royalty is now {money(account.unpaid_royalty)}, "
    + "and the rate is {interest_rate(account.percent)}.\n"
}

fn summary(title: Str, stated: Amount, owed: Amount) -> Text {
  gap = owed - stated
  verdict: Text = if gap > 0 { "Understated by" } else if gap < 0 { "Overstated by" } else { "Gap" }
  section(
    title,
    [:left, :right],
    [
      ["Amount owed", money(owed)],
      ["Company's figure", money(stated)],
      [verdict, money(gap.abs())],
    ],
  )
}

fn warnings_section(found: [Warning]) -> Text? {
  if found.is_empty() { return none }
  section("Check before relying on this", [], found.map(each => [describe_warning(each)]))
}

pub fn describe_warning(warning: Warning) -> Text {
  line: Text = match warning.concern {
    :repeated(item, times) => "{describe_item(item)} is entered {times.with_commas()} times"
    :top_up_before_audit => "The company may have recouped a top-up from before this audit"
    :other_land_has_no_sales =>
      "Other land has no sales value, so it bears none of the whole mine's costs"
  }

  if warning.period is some(period) { "{period}: {line}" } else { line }
}

fn describe_item(item: Item) -> Text {
  match item {
    :source(sale, source) => "Sale {sale}: {quantity(source.quantity)} from {source.area}"
    :cost(cost) => "Cost {cost.category}: {money(cost.claimed)}"
    :whole_mine_cost(category, whole) => "Cost {category}: the whole mine's {money(whole)}"
    :payment(payment) => "Payment on {payment.date}: {money(payment.amount)}"
  }
}

fn bridge_table(stated: Amount, differences: [Difference], owed: Amount) -> Text {
  var rows: List<List<Text>> = [[money(stated), "Company's figure"]]
  for difference in differences {
    rows.push([signed(difference.amount), describe(difference.reason)])
  }

  rows.push([money(owed), "Amount owed"])
  section("Bridge", [:right, :left], rows)
}

pub fn describe(reason: Reason) -> Text {
  match reason {
    :company_arithmetic(workings) => "The company's own workings come to {money(workings)}"
    :company_top_up(workings) => "The company topped {money(workings)} up to the minimum payment"
    :not_reported(sale, actual) =>
      "Sale {sale}: {quantity(actual)} came from the land, and none was reported"
    :land_quantity(sale, reported, actual) =>
      "Sale {sale}: {quantity(actual)} came from the land, not {quantity(reported)}"
    :related_price(sale, net_price, benchmark) =>
      "Sale {sale}: sold to a related company at {price(net_price)}, "
        + "below the benchmark of {price(benchmark)}"
    :price(sale, used, fair) => "Sale {sale}: the price should be {price(fair)}, not {price(used)}"
    :rate(sale, applied, agreed) =>
      "Sale {sale}: the agreement's rate is {percent(agreed)}, not {percent(applied)}"
    :not_named(category, cost) => "Cost {category}: {money(cost)} isn't named in the agreement"
    :over_whole_cost(category, cost) =>
      "Cost {category}: {money(cost)} is over what the whole mine spent"
    :other_lands_share(category, cost) => "Cost {category}: {money(cost)} belongs to other land"
    :over_cap(category, cost) => "Cost {category}: {money(cost)} is over its cap"
    :over_overall_cap(cost) => "All costs: {money(cost)} is over the overall cap"
    :over_sales_value(cost) => "All costs: {money(cost)} is over the value of the land's sales"
    :minimum_payment(minimum) => "Top-up to the minimum payment of {money(minimum)}"
    :company_recouped(amount) => "The company recouped {money(amount)}"
    :recouped => "Recouped from earlier top-ups"
  }
}

fn sales_table(sold: [ValuedSale]) -> Text {
  var rows: List<List<Text>> = [
    ["Sale", "Product", "Quantity", "Price", "Value", "Rate", "Royalty"],
  ]
  for valued in sold {
    working = valued.on_land else continue
    rows.push([
      valued.sale.id,
      valued.sale.product,
      quantity(working.quantity),
      price(working.price),
      money(working.value),
      percent(working.percent),
      money(working.royalty),
    ])
  }

  section("Sales from the land", [:left, :left, :right, :right, :right, :right, :right], rows)
    + discount_lines(sold)
}

// These tie the table's prices to the invoices. As in `section`, an id can't forge a line.
fn discount_lines(sold: [ValuedSale]) -> Text {
  var rows = List<List<Text>>()
  for valued in sold {
    sale = valued.sale
    if valued.on_land is none or sale.discount == 0 { continue }
    rows.push([
      "Sale {sale.id}: invoiced at {price(sale.price)}, less a discount of {price(sale.discount)}",
    ])
  }

  unicode.format_table(rows, [])
}

fn costs_table(categories: [Category]) -> Text {
  var rows: List<List<Text>> = [["Category", "Claimed", "Land's share", "Allowed"]]
  for each in categories {
    rows.push([each.name, money(each.claimed), money(each.on_land), money(each.allowed)])
  }

  section("Costs", [:left, :right, :right, :right], rows)
}

fn calculation(result: Recalculation, minimum: Amount, recouped: Amount, owed: Amount) -> Text {
  totals = result.totals
  var rows: List<List<Text>> = [
    ["Value of the whole mine's sales", money(result.sales.sum(sale => sale.whole_value))],
    ["Value of the land's sales (A)", money(totals.value)],
    ["Deductions, after all caps (B)", money(totals.deductions)],
    ["Royalty before deductions (C)", money(totals.gross_royalty)],
    ["Royalty, C x (A - B) / A", money(totals.royalty())],
    ["Minimum payment", money(minimum)],
  ]
  if recouped > 0 { rows.push([describe(:recouped), money(-recouped)]) }
  rows.push(["Amount owed", money(owed)])
  section("Calculation", [:left, :right], rows)
}

// The heading goes through `format_table` too, which replaces control characters. So a name that's
// copied from the company's statement can't forge a line of the report.
fn section(heading: Str, alignments: [Align], rows: [List<Text>]) -> Text {
  unicode.format_table([[heading]], []) + unicode.format_table(rows, alignments)
}

fn money(amount: Money) -> Text { amount.text().with_commas() }

fn signed(amount: Money) -> Text {
  if amount > 0 { "+{money(amount)}" } else { money(amount) }
}

fn quantity(amount: Quantity) -> Text { amount.text().without_trailing_zeros().with_commas() }
fn price(amount: Price) -> Text { amount.text().without_trailing_zeros().with_commas() }
fn percent(rate: Percentage) -> Text { "{rate.text().without_trailing_zeros()}%" }

fn interest_rate(rate: YearlyPercent?) -> Text {
  if rate is some(yearly) { percent(yearly) } else { "-" }
}
