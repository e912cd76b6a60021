// What other projects import. Build a Case, or read one from JSON, and call `recalculate`. For
// several statements, build an Audit and call `examine`.
pub module

import ./src/account
import ./src/agreement
import ./src/amounts
import ./src/audit as auditing
import ./src/bridge
import ./src/cases
import ./src/costs
import ./src/problem
import ./src/reading
import ./src/recalculation
import ./src/recouping
import ./src/report
import ./src/sales
import ./src/totals
import ./src/warnings

// These read JSON as the command does, with the same refusals.
pub fn read_case(source: [u8]) -> Case fails Unreadable { reading.read_case(source) }
pub fn read_audit(source: [u8]) -> Audit fails Unreadable { reading.read_audit(source) }

pub fn recalculate(case: Case) -> Recalculation fails Problem | TooLarge {
  claim same as recalculation.recalculate

  recalculation.recalculate(case)
}

// The report that the command prints.
pub fn write_report(case: Case, result: Recalculation) -> Text { report.write(case, result) }

pub fn examine(audit: Audit) -> Findings fails AuditProblem | TooLarge {
  claim same as auditing.examine

  auditing.examine(audit)
}

// The report that the command prints with --audit. The findings have to be that audit's.
pub fn write_audit_report(audit: Audit, findings: Findings) -> Text {
  report.write_audit(audit, findings)
}

// A reason in the report's words.
pub fn describe(reason: Reason) -> Text { report.describe(reason) }

// What the report lists under "Check before relying on this". The result has to be that case's.
pub fn case_warnings(case: Case, result: Recalculation) -> List<Warning> {
  warnings.for_case(case, result)
}

// The same for an audit. The findings have to be that audit's.
pub fn audit_warnings(audit: Audit, findings: Findings) -> List<Warning> {
  warnings.for_audit(audit, findings)
}

// A warning in the report's words.
pub fn describe_warning(warning: Warning) -> Text { report.describe_warning(warning) }

// What goes in.
pub type Case = cases.Case
pub type Agreement = agreement.Agreement
pub type Scale = agreement.Scale
pub type Step = agreement.Step
pub type Cap = agreement.Cap
pub type Benchmarks = sales.Benchmarks
pub type Sale = sales.Sale
pub type Sources = sales.Sources
pub type Source = sales.Source
pub type Reported = sales.Reported
pub type Cost = costs.Cost

// What comes out.
pub type Recalculation = recalculation.Recalculation
pub type ValuedSale = sales.ValuedSale
pub type Working = sales.Working
pub type Deductions = costs.Deductions
pub type Category = costs.Category
pub type Totals = totals.Totals
pub type Difference = bridge.Difference
pub type Reason = bridge.Reason
pub type Problem = problem.Problem
pub type TooLarge = amounts.TooLarge
pub type Unreadable = reading.Unreadable

// What goes into an audit.
pub type Audit = auditing.Audit
pub type Statements = auditing.Statements
pub type Statement = auditing.Statement
pub type Months = recouping.Months
pub type Transfer = account.Transfer
pub type InterestRate = account.InterestRate

// What comes out of one.
pub type Findings = auditing.Findings
pub type Finding = auditing.Finding
pub type Account = account.Account
pub type Entry = account.Entry
pub type AuditProblem = problem.AuditProblem
pub type Period = problem.Period

// The warnings.
pub type Warning = warnings.Warning
pub type Concern = warnings.Concern
pub type Item = warnings.Item

// The numbers.
pub type Money = amounts.Money
pub type Amount = amounts.Amount
pub type Units = amounts.Units
pub type Quantity = amounts.Quantity
pub type PerUnit = amounts.PerUnit
pub type Price = amounts.Price
pub type Percentage = amounts.Percentage
pub type Percent = amounts.Percent
pub type YearlyPercent = amounts.YearlyPercent
