import time { Date, YearMonth }
import ./amounts { Price, TooLarge }
import ./names { quoted, with_codes }

// Why a case was refused. In each of these, a guess could give a wrong figure unnoticed.
pub type Problem =
  | unknown_area(sale: Text, area: Text)
  | no_benchmark(sale: Text, product: Text, month: YearMonth)
  | no_rates(sale: Text, product: Text)
  | discount_over_price(sale: Text, discount: Price, price: Price)
  | area_listed_twice(area: Text)
  | sale_listed_twice(sale: Text)
  | whole_mine_and_other_land(category: Text)
  // In these four, the names look alike but aren't the same.
  | areas_look_alike(land: Text, other_land: Text)
  | sales_look_alike(first: Text, second: Text)
  | categories_look_alike(first: Text, second: Text)
  | category_looks_named(category: Text, named: Text)

pub Problem is Shown {
  fn text(self) -> Text {
    match self {
      :unknown_area(sale, area) => "sale {with_codes(sale)} comes from {quoted(area)}, "
        + "which is in neither agreement.land nor other_land"
      :no_benchmark(sale, product, month) => "sale {with_codes(sale)} is to a related company, "
        + "and {quoted(product)} has no benchmark for {month}"
      :no_rates(sale, product) => "sale {with_codes(sale)} comes from the land, "
        + "and the agreement has no rates for {quoted(product)}"
      :discount_over_price(sale, discount, price) =>
        "sale {with_codes(sale)} has a discount of {discount.text().without_trailing_zeros()}, "
          + "which is above its price of {price.text().without_trailing_zeros()}"
      :area_listed_twice(area) => "{quoted(area)} is in both agreement.land and other_land"
      :sale_listed_twice(sale) => "sale {with_codes(sale)} is listed twice"
      :whole_mine_and_other_land(category) =>
        "a cost of {quoted(category)} is other_land_only, so it can't have a whole_mine_cost"
      :areas_look_alike(land, other_land) =>
        "the area {quoted(land)} in agreement.land looks like {quoted(other_land)} in other_land"
      :sales_look_alike(first, second) =>
        "the sale ids {quoted(first)} and {quoted(second)} look alike"
      :categories_look_alike(first, second) =>
        "the agreement's categories {quoted(first)} and {quoted(second)} look alike"
      :category_looks_named(category, named) =>
        "a cost's category {quoted(category)} looks like the agreement's {quoted(named)}, "
          + "but isn't the same"
    }
  }
}

// A statement's first and last months.
pub data Period { from: YearMonth, to: YearMonth }

pub Period is Shown {
  fn text(self) -> Text { "{@from} to {@to}" }
}

// Why an audit was refused.
pub type AuditProblem =
  | statement_refused(period: Period, problem: Problem)
  | statement_too_large(period: Period)
  | sale_outside_period(period: Period, sale: Text, month: YearMonth)
  | period_backwards(period: Period)
  | period_out_of_turn(period: Period, previous: Period)
  | due_too_early(period: Period, due: Date)
  | due_too_late(period: Period, due: Date, as_at: Date)
  | payment_too_late(date: Date, as_at: Date)
  | rate_out_of_turn(from: Date, previous: Date)
  // This names the statement with the earliest due date.
  | no_interest_rate(period: Period, due: Date)

pub AuditProblem is Shown {
  fn text(self) -> Text {
    match self {
      :statement_refused(period, problem) => "in the statement for {period}, {problem}"
      :statement_too_large(period) => "in the statement for {period}, {TooLarge {}}"
      :sale_outside_period(period, sale, month) =>
        "in the statement for {period}, sale {with_codes(sale)} is in {month}, "
          + "which is outside that period"
      :period_backwards(period) => "the period {period} ends before it starts"
      :period_out_of_turn(period, previous) =>
        "the period {period} doesn't start the month after the previous one, {previous}"
      :due_too_early(period, due) =>
        "the statement for {period} is due on {due}, which is before the last day of that period"
      :due_too_late(period, due, as_at) =>
        "the statement for {period} is due on {due}, which is after as_at, {as_at}"
      :payment_too_late(date, as_at) => "the payment on {date} is after as_at, {as_at}"
      :rate_out_of_turn(from, previous) =>
        "the interest rate from {from} doesn't start after the previous one, from {previous}"
      :no_interest_rate(period, due) =>
        "no interest rate has started by {due}, when the statement for {period} is due"
    }
  }
}
