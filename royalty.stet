// What other projects import. Build a Case, or read one from JSON, and call `recalculate`.
pub module

import ./src/agreement
import ./src/amounts
import ./src/bridge
import ./src/costs
import ./src/problem
import ./src/report
import ./src/royalty as core
import ./src/sales
import ./src/totals

pub fn recalculate(case: Case) -> Recalculation fails Problem | TooLarge {
  claim same as core.recalculate

  core.recalculate(case)
}

// The report that the command prints.
pub fn write_report(case: Case, result: Recalculation) -> Text { report.write(case, result) }

// A reason in the report's words.
pub fn describe(reason: Reason) -> Text { report.describe(reason) }

// What goes in.
pub type Case = core.Case
pub type Agreement = agreement.Agreement
pub type Scale = agreement.Scale
pub type Step = agreement.Step
pub type Cap = agreement.Cap
pub type Benchmarks = sales.Benchmarks
pub type Sale = sales.Sale
pub type Sources = sales.Sources
pub type Source = sales.Source
pub type Reported = sales.Reported
pub type Cost = costs.Cost

// What comes out.
pub type Recalculation = core.Recalculation
pub type ValuedSale = sales.ValuedSale
pub type Working = sales.Working
pub type Deductions = costs.Deductions
pub type Category = costs.Category
pub type Totals = totals.Totals
pub type Difference = bridge.Difference
pub type Reason = bridge.Reason
pub type Problem = problem.Problem
pub type TooLarge = amounts.TooLarge

// The numbers.
pub type Money = amounts.Money
pub type Amount = amounts.Amount
pub type Units = amounts.Units
pub type Quantity = amounts.Quantity
pub type PerUnit = amounts.PerUnit
pub type Price = amounts.Price
pub type Percentage = amounts.Percentage
pub type Percent = amounts.Percent
