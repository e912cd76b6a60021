// The audits that the tests share.
import time { YearMonth }
import ./account { InterestRate, Transfer }
import ./agreement { Agreement, Step }
import ./amounts { Amount, Price, Quantity }
import ./audit { Audit, Statement }
import ./sales { Reported, Sale }
import ./samples { date }

pub fn month(text: Str) -> YearMonth { YearMonth.parse(text) else panic("that isn't a month") }
pub fn transfer(day: Str, amount: Amount) -> Transfer { Transfer { date: date(day), amount } }

// It has one sale, in its first month, which the company reported in full at 5%.
fn quarter(from: Str, due: Str, quantity: Quantity, price: Price, stated: Amount) -> Statement {
  sale = Sale {
    ..samples.sale(quantity, price, area: "A"),
    id: "S-1",
    month: month(from),
    reported: Reported { quantity, percent: 5 },
  }

  Statement {
    from: month(from),
    to: month(from).plus_months(2) else panic("that's in range"),
    due: date(due),
    company_royalty: stated,
    sales: [sale],
    costs: [],
  }
}

// The first quarter is topped up by 1,500, and the third is 2,000 short.
pub fn base_audit() -> Audit {
  var third = quarter("2025-07", due: "2025-10-30", 1000, price: 60, stated: 3000)
  third.sales[0].is_related = true
  Audit {
    title: "Base",
    agreement: Agreement {
      land: ["A"],
      rates: Map.of_pairs([("ore", [Step { from_price: 0, percent: 5 }])]),
      deductions: Map(),
      minimum_payment: 2000,
    },
    benchmarks: Map.of_pairs([("ore", Map.of_pairs([(month("2025-07"), Price(100))]))]),
    statements: [
      quarter("2025-01", due: "2025-04-30", 100, price: 100, stated: 2000),
      quarter("2025-04", due: "2025-07-30", 600, price: 100, stated: 3000),
      third,
    ],
    payments: [
      transfer("2025-04-30", 2000),
      transfer("2025-07-30", 3000),
      transfer("2025-10-30", 3000),
    ],
    interest: [InterestRate { from: date("2025-01-01"), percent: 10 }],
    as_at: date("2026-10-30"),
  }
}

// The company recouped the top-up from the second and third quarters, and paid that much less.
pub fn recouped_audit() -> Audit {
  var audit = Audit { ..base_audit(), recoup_months: 6 }
  for (at, recouped) in [(1, Amount(1000)), (2, Amount(500))] {
    audit.statements[at].company_recouped = recouped
    audit.statements[at].company_royalty -= recouped
    audit.payments[at].amount -= recouped
  }

  audit
}

// Two quarters have their own minimums, and there's a fourth, which wasn't paid.
pub fn year_audit() -> Audit {
  var audit = Audit { ..base_audit(), recoup_months: 6 }
  audit.statements[1].minimum_payment = 3400
  audit.statements[2].minimum_payment = 4000
  audit.statements.push(quarter("2025-10", due: "2026-01-30", 1000, price: 100, stated: 5000))
  audit
}

// Its one statement is `wet_case`, which is still unpaid a year after it fell due.
pub fn wet_audit() -> Audit {
  case = samples.wet_case()
  Audit {
    title: case.title,
    agreement: case.agreement,
    other_land: case.other_land,
    statements: [
      Statement {
        from: month("2026-07"),
        to: month("2026-09"),
        due: date("2026-10-30"),
        company_royalty: case.company_royalty,
        sales: case.sales,
        costs: case.costs,
      },
    ],
    payments: [],
    interest: [InterestRate { from: date("2026-01-01"), percent: 10 }],
    as_at: date("2027-10-30"),
  }
}
