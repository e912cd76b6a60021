// Generated cases, in plain whole numbers. There are few products, months, areas and categories, so
// that sales and costs often share one.
import time { YearMonth }
import ./agreement { Agreement, Cap, Scale, Step }
import ./amounts { Amount, Money, Percentage, PerUnit, Price, Units }
import ./cases { Case }
import ./costs { Cost }
import ./sales { Reported, Sale, Source }
import ./samples { case_of, cost }

// Ten-thousandths, up to 200.
pub type Fine = Int where 0 <= it <= 2_000_000

// Ten-thousandths of a percent.
pub type Points = Int where 0 <= it <= 1_000_000
pub type Cents = Int where 0 <= it <= 500_000

pub type Product = ore | gold
pub type Kind = freight | port | handling | fines
pub type Area = east | other | west | far

pub table Month | year: Int | number: Int {
  july          | 2026      | 7
  august        | 2026      | 8
  next_july     | 2027      | 7
}

// Round prices often tie with a step or a benchmark, or just miss one.
pub type Quote = round(Multiple) | just_under(Multiple) | exactly(Fine)
pub type Multiple = Int where 1 <= it <= 4

pub fn Quote.fine(self) -> Int {
  match self {
    :round(multiple) => multiple * 500_000
    :just_under(multiple) => multiple * 500_000 - 1
    :exactly(fine) => fine
  }
}

// Sorting the prices and the points apart makes a rising scale of any number of steps.
pub data Market { base: Points, steps: List<(Quote, Points)>, benchmarks: [Quote; 3] }
pub data Limit { cents: Cents?, points: Points? }

pub type Lots = List<(Area, Fine)> where 1 <= it.size <= 4

// A quantity that's reported, which may be far more than was sold.
pub type Tally = Int where 0 <= it <= 1_000_000_000

pub data Deal {
  product: Product,
  month: Month,
  lots: Lots,
  // It's this that ties with a step or a benchmark. The invoiced price is this plus the discount.
  net_price: Quote,
  discount: Quote?,
  is_related: Bool,
  reported: (Tally, Points)?,
  // The price in the company's statement, if it's given.
  valued_at: Quote?,
}

// A test that needs bills to repeat can draw their sums from a smaller range than a story's.
pub type Served<Sum: Plain> = land | whole_mine(Sum) | other_land
pub data BillOf<Sum: Plain> { kind: Kind, claimed: Sum, served: Served<Sum> }
pub type Bill = BillOf<Cents>

pub data Story {
  // By product.
  markets: [Market; 2],
  // For each kind of cost but fines, which are never named.
  limits: [Limit; 3],
  overall_limit: Limit,
  deals: List<Deal>,
  bills: List<Bill>,
  minimum: Cents,
  stated: Cents,
}

pub fn Story.benchmark(self, deal: Deal) -> Quote {
  @markets[Int(deal.product)].benchmarks[Int(deal.month)]
}

// Each step's price and points, from the lowest.
pub fn Market.scale(self) -> List<(Int, Int)> {
  prices = Set.of([0] + @steps.map(((quote, _)) => quote.fine())).keys().sorted()
  points = ([@base] + @steps.map(((_, each)) => each)).sorted()
  List.filled_by(prices.size, i => (prices[i], Int(points[i])))
}

pub fn money(cents: Int) -> Amount { Money.units(cents) }

fn Month.to_month(self) -> YearMonth { YearMonth { year: @year, month: @number } }

fn Market.to_scale(self) -> Scale {
  @scale().map(((price, points)) => {
    Step { from_price: PerUnit.units(price), percent: Percentage.units(points) }
  })
}

fn Market.to_benchmarks(self) -> Map<YearMonth, Price> {
  Map.of(
    Month.all,
    month => (month.to_month(), Price(PerUnit.units(@benchmarks[Int(month)].fine()))),
  )
}

fn Limit.to_cap(self) -> Cap {
  var cap = Cap {}
  if @cents is some(cents) { cap.max_amount = money(cents) }
  if @points is some(points) { cap.max_percent_of_value = Percentage.units(points) }
  cap
}

fn Deal.to_sale(self) -> Sale {
  discount = @discount?.fine() else 0
  Sale {
    id: "",
    month: @month.to_month(),
    product: @product.name,
    is_related: @is_related,
    price: PerUnit.units(@net_price.fine() + discount),
    discount: PerUnit.units(discount),
    sources: @lots.map(((area, fine)) => Source { area: area.name, quantity: Units.units(fine) }),
    reported: @reported.map(((quantity, points)) => {
      Reported {
        quantity: Units.units(quantity),
        percent: Percentage.units(points),
        price: @valued_at.map(quote => Price(PerUnit.units(quote.fine()))),
      }
    }),
  }
}

pub fn BillOf.to_cost(self, amount: fn(Sum) -> Amount) -> Cost {
  plain = cost(@kind.name, amount(@claimed))
  match @served {
    :land => plain
    :whole_mine(whole) => Cost { ..plain, whole_mine_cost: amount(whole) }
    :other_land => Cost { ..plain, other_land_only: true }
  }
}

pub fn Story.to_case(self) -> Case {
  bills = @bills.map(bill => bill.to_cost(money))
  Case {
    ..case_of(@deals.map(deal => deal.to_sale()), bills, money(@stated)),
    agreement: Agreement {
      land: ["east", "west"],
      rates: Map.of(Product.all, each => (Text(each.name), @markets[Int(each)].to_scale())),
      deductions: Map.of(Kind.all[..3], kind => (Text(kind.name), @limits[Int(kind)].to_cap())),
      overall_cap: @overall_limit.to_cap(),
      minimum_payment: money(@minimum),
    },
    other_land: ["other", "far"],
    benchmarks: Map.of(Product.all, each => (Text(each.name), @markets[Int(each)].to_benchmarks())),
  }
}
