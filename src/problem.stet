import time { YearMonth }
import ./names { quoted }

// Why a case was refused. In each of these, a guess could give a wrong figure unnoticed.
pub type Problem =
  | unknown_area(sale: Text, area: Text)
  | no_benchmark(sale: Text, product: Text, month: YearMonth)
  | no_rates(sale: Text, product: Text)
  | area_listed_twice(area: Text)
  | sale_listed_twice(sale: Text)
  | whole_mine_and_other_land(category: Text)
  // In these four, the names differ only in capitals, white space or invisible characters.
  | areas_look_alike(land: Text, other_land: Text)
  | sales_look_alike(first: Text, second: Text)
  | categories_look_alike(first: Text, second: Text)
  | category_looks_named(category: Text, named: Text)

pub Problem is Shown {
  fn text(self) -> Text {
    match self {
      :unknown_area(sale, area) =>
        "sale {sale} comes from \"{area}\", which is in neither agreement.land nor other_land"
      :no_benchmark(sale, product, month) =>
        "sale {sale} is to a related company, and \"{product}\" has no benchmark for {month}"
      :no_rates(sale, product) =>
        "sale {sale} comes from the land, and the agreement has no rates for \"{product}\""
      :area_listed_twice(area) => "\"{area}\" is in both agreement.land and other_land"
      :sale_listed_twice(sale) => "sale {sale} is listed twice"
      :whole_mine_and_other_land(category) =>
        "a cost of {quoted(category)} is other_land_only, so it can't have a whole_mine_cost"
      :areas_look_alike(land, other_land) =>
        "the area {quoted(land)} in agreement.land looks like {quoted(other_land)} in other_land"
      :sales_look_alike(first, second) =>
        "the sale ids {quoted(first)} and {quoted(second)} look alike"
      :categories_look_alike(first, second) =>
        "the agreement's categories {quoted(first)} and {quoted(second)} look alike"
      :category_looks_named(category, named) =>
        "a cost's category {quoted(category)} looks like the agreement's {quoted(named)}, "
          + "but isn't the same"
    }
  }
}
