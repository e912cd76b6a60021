// Audits a run of statements: what each one owes after recouping, and what's due with interest.
import json { Json }
import time { Date, YearMonth }
import ./account { Account, InterestRate, Transfer }
import ./agreement { Agreement }
import ./amounts { Amount, TooLarge }
import ./bridge { Difference }
import ./costs { Cost }
import ./problem { AuditProblem, Period, Problem }
import ./recouping { Months, Standing }
import ./royalty { Case, Recalculation }
import ./sales { Benchmarks, Sale }

pub data Audit is Json {
  title: Text,
  agreement: Agreement,
  other_land: List<Text> = [],
  benchmarks: Benchmarks = Map(),
  statements: Statements,
  // How long after its period ends a top-up can still be recouped.
  recoup_months: Months = 0,
  // This has no default, so that an omission can't demand what was already paid.
  payments: List<Transfer>,
  interest: List<InterestRate>,
  // The date of our demand.
  as_at: Date,
}

// Oldest first.
pub type Statements = List<Statement> where it.size > 0, "can't be empty"

pub data Statement {
  from: YearMonth,
  to: YearMonth,
  due: Date,
  company_royalty: Amount,
  // What the company took off before stating its figure.
  company_recouped: Amount = 0,
  // This replaces the agreement's.
  minimum_payment: Amount? = none,
  sales: List<Sale>,
  costs: List<Cost>,
}

pub fn Statement.period(self) -> Period { Period { from: @from, to: @to } }

pub fn Statement.minimum(self, terms: Agreement) -> Amount {
  @minimum_payment else terms.minimum_payment
}

pub data Findings {
  // One for each statement, in the audit's order.
  statements: List<Finding>,
  account: Account,
}

pub data Finding {
  // The statement as a case of its own, whose figure is the company's before it recouped.
  alone: Recalculation,
  recouped: Amount,
  owed: Amount,
  // The bridge from the company's figure to what's owed, with the lines for recouping.
  differences: List<Difference>,
}

pub fn examine(audit: Audit) -> Findings fails AuditProblem | TooLarge {
  refuse_periods(audit.statements)
  refuse_dates(audit)
  alone = recalculate_each(audit)
  standings = List.filled_by(alone.size, i => Standing {
    last_month: audit.statements[i].to,
    royalty: alone[i].totals.royalty(),
    minimum: audit.statements[i].minimum(audit.agreement),
  })

  recouped = recouping.recoup(standings, audit.recoup_months)
  var findings = List<Finding>()
  for at, result in take alone {
    findings.push(after_recouping(result, audit.statements[at].company_recouped, recouped[at]))
  }

  charges = List.filled_by(findings.size, i => Transfer {
    date: audit.statements[i].due,
    amount: findings[i].owed,
  })

  Findings {
    statements: findings,
    account: account.draw_up(charges, audit.payments, audit.interest, audit.as_at),
  }
}

fn refuse_periods(statements: [Statement]) {
  for at, statement in statements {
    if statement.to < statement.from { fail AuditProblem.period_backwards(statement.period()) }
    if at > 0 and statements[at - 1].to.months_until(statement.from) != 1 {
      fail AuditProblem.period_out_of_turn(statement.period(), statements[at - 1].period())
    }

    for sale in statement.sales {
      if sale.month < statement.from or sale.month > statement.to {
        fail AuditProblem.sale_outside_period(statement.period(), sale.id, sale.month)
      }
    }
  }
}

fn refuse_dates(audit: Audit) {
  for statement in audit.statements {
    if statement.due > audit.as_at {
      fail AuditProblem.due_too_late(statement.period(), statement.due, audit.as_at)
    }
  }

  for payment in audit.payments {
    if payment.date > audit.as_at {
      fail AuditProblem.payment_too_late(payment.date, audit.as_at)
    }
  }

  rates = audit.interest
  for at in 1..rates.size {
    if rates[at].from <= rates[at - 1].from {
      fail AuditProblem.rate_out_of_turn(rates[at].from, rates[at - 1].from)
    }
  }

  earliest = audit.statements.min_by(statement => statement.due) else never
  if rates.is_empty() or rates[0].from > earliest.due {
    fail AuditProblem.no_interest_rate(earliest.period(), earliest.due)
  }
}

fn recalculate_each(audit: Audit) -> List<Recalculation> {
  // One case serves every statement, so that years of benchmarks aren't copied for each.
  var case = Case {
    title: audit.title,
    company_royalty: 0,
    agreement: audit.agreement,
    other_land: audit.other_land,
    benchmarks: audit.benchmarks,
    sales: [],
    costs: [],
  }

  var results = List<Recalculation>()
  for statement in audit.statements {
    case.company_royalty = statement.company_royalty.checked_add(statement.company_recouped)
      else fail AuditProblem.statement_too_large(statement.period())
    case.agreement.minimum_payment = statement.minimum(audit.agreement)
    case.sales = statement.sales
    case.costs = statement.costs
    result = royalty.recalculate(case) catch e {
      match e {
        Problem(problem) => fail AuditProblem.statement_refused(statement.period(), problem)
        TooLarge(_) => fail AuditProblem.statement_too_large(statement.period())
      }
    }

    results.push(result)
  }

  results
}

fn after_recouping(take alone: Recalculation, theirs: Amount, ours: Amount) -> Finding {
  var differences = List<Difference>()
  if theirs > 0 {
    differences.push(Difference { reason: :company_recouped(theirs), amount: theirs })
  }

  differences.extend(alone.differences)
  if ours > 0 {
    differences.push(Difference { reason: :recouped, amount: -ours })
  }

  Finding { recouped: ours, owed: alone.owed - ours, differences, alone }
}
