import time { YearMonth }

// Why a case was refused. In each of these, a guess could give a wrong figure unnoticed.
pub type Problem =
  | unknown_area(sale: Text, area: Text)
  | no_benchmark(sale: Text, product: Text, month: YearMonth)
  | no_rates(sale: Text, product: Text)
  | area_listed_twice(area: Text)
  | sale_listed_twice(sale: Text)

pub Problem is Shown {
  fn text(self) -> Text {
    match self {
      :unknown_area(sale, area) =>
        "sale {sale} comes from \"{area}\", which is in neither agreement.land nor other_land"
      :no_benchmark(sale, product, month) =>
        "sale {sale} is to a related company, and \"{product}\" has no benchmark for {month}"
      :no_rates(sale, product) =>
        "sale {sale} comes from the land, and the agreement has no rates for \"{product}\""
      :area_listed_twice(area) => "\"{area}\" is in both agreement.land and other_land"
      :sale_listed_twice(sale) => "sale {sale} is listed twice"
    }
  }
}
