// Small inputs that the tests share.
import time { Date, YearMonth }
import ./agreement { Agreement, Cap, Step }
import ./amounts { Amount, Price, Quantity }
import ./cases { Case }
import ./costs { Cost }
import ./sales { Benchmarks, Reported, Sale, Source }

pub const july = YearMonth { year: 2026, month: 7 }
pub const august = YearMonth { year: 2026, month: 8 }

pub fn date(text: Str) -> Date { Date.parse(text) else panic("that isn't a date") }

// Ore pays 2%, or 5% from a price of 100. Freight is capped at 10% of value.
pub fn terms() -> Agreement {
  Agreement {
    land: ["east", "west"],
    rates: Map.of_pairs([
      ("ore", [Step { from_price: 0, percent: 2 }, Step { from_price: 100, percent: 5 }]),
    ]),
    deductions: Map.of_pairs([("freight", Cap { max_percent_of_value: 10 }), ("port", Cap {})]),
    minimum_payment: 0,
  }
}

// Ore's benchmark is 100 in July, and there's none for August.
pub fn benchmarks() -> Benchmarks { Map.of_pairs([("ore", Map.of_pairs([(july, Price(100))]))]) }

// An arm's-length sale of ore in July, which the company left out of its statement.
pub fn sale(quantity: Quantity, price: Price, area: Str = "east") -> Sale {
  Sale {
    id: "S1",
    month: july,
    product: "ore",
    is_related: false,
    price,
    sources: [Source { area, quantity }],
  }
}

pub fn cost(category: Str, claimed: Amount, whole_mine_cost: Amount? = none) -> Cost {
  Cost { category, claimed, whole_mine_cost }
}

// Numbers the sales from S1.
pub fn case_of(sold: [Sale], claimed: [Cost] = [], company_royalty: Amount = 0) -> Case {
  Case {
    title: "Sample",
    company_royalty,
    agreement: terms(),
    other_land: ["other"],
    benchmarks: benchmarks(),
    sales: List.filled_by(sold.size, i => Sale { ..sold[i], id: "S{i + 1}" }),
    costs: copy claimed,
  }
}

pub fn with_minimum(case: Case, minimum_payment: Amount) -> Case {
  Case { ..case, agreement: Agreement { ..case.agreement, minimum_payment } }
}

// The land, A, has a quarter of the mine's one sale, which is worth 100,000 to it and pays 5%. Only
// rail may be deducted. With the default costs and figure, the statement is correct.
pub fn rail_case(costs: [Cost] = [cost("rail", 10_000)], stated: Amount = 4500) -> Case {
  Case {
    title: "Rail",
    company_royalty: stated,
    agreement: Agreement {
      land: ["A"],
      rates: Map.of_pairs([("ore", [Step { from_price: 0, percent: 5 }])]),
      deductions: Map.of_pairs([("rail", Cap {})]),
      minimum_payment: 0,
    },
    other_land: ["B"],
    sales: [
      Sale {
        id: "S-1",
        month: july,
        product: "ore",
        is_related: false,
        price: 100,
        sources: [Source { area: "A", quantity: 1000 }, Source { area: "B", quantity: 3000 }],
        reported: Reported { quantity: 1000, percent: 5 },
      },
    ],
    costs,
  }
}

// The one sale is 1,000 of ore from the land, invoiced at 110 and reported at 3%. Ore pays 2%, or
// 3% from a price of 100. With the default discount and figure, the statement is correct.
pub fn wet_case(discount: Price = 4, stated: Amount = 3180) -> Case {
  Case {
    title: "Wet ore",
    company_royalty: stated,
    agreement: Agreement {
      land: ["A"],
      rates: Map.of_pairs([
        ("ore", [Step { from_price: 0, percent: 2 }, Step { from_price: 100, percent: 3 }]),
      ]),
      deductions: Map(),
      minimum_payment: 0,
    },
    other_land: ["X"],
    sales: [
      Sale {
        ..sale(1000, price: 110, area: "A"),
        id: "S-1",
        discount,
        reported: Reported { quantity: 1000, percent: 3 },
      },
    ],
    costs: [],
  }
}
