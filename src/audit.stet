// Audits a run of statements: what each one owes after recouping, and what's due with interest.
import json { Json }
import time { Date, YearMonth }
import ./account { Account, InterestRate, Transfer }
import ./agreement { Agreement }
import ./amounts { Amount, TooLarge }
import ./audit_rules as rules
import ./bridge { Difference }
import ./cases { Case }
import ./costs { Cost }
import ./problem { AuditProblem, Period, Problem }
import ./recalculation { Recalculation }
import ./recouping { Months, Standing }
import ./sales { Benchmarks, Sale }

pub data Audit is Json {
  title: Text,
  agreement: Agreement,
  other_land: List<Text> = [],
  benchmarks: Benchmarks = Map(),
  statements: Statements,
  // How long after its period ends a top-up can still be recouped.
  recoup_months: Months = 0,
  // This has no default, so that an omission can't demand what was already paid.
  payments: List<Transfer>,
  interest: List<InterestRate>,
  // The date of our demand.
  as_at: Date,
}

// Oldest first.
pub type Statements = List<Statement> where it.size > 0, "can't be empty"

pub data Statement {
  from: YearMonth,
  to: YearMonth,
  due: Date,
  company_royalty: Amount,
  // What the company took off before stating its figure.
  company_recouped: Amount = 0,
  // This replaces the agreement's.
  minimum_payment: Amount? = none,
  sales: List<Sale>,
  costs: List<Cost>,
}

pub fn Statement.period(self) -> Period { Period { from: @from, to: @to } }

pub fn Statement.minimum(self, terms: Agreement) -> Amount {
  @minimum_payment else terms.minimum_payment
}

pub data Findings {
  // One for each statement, in the audit's order.
  statements: List<Finding>,
  account: Account,
}

pub data Finding {
  // The statement as a case of its own, whose figure is the company's before it recouped.
  alone: Recalculation,
  recouped: Amount,
  owed: Amount,
  // The bridge from the company's figure to what's owed, with the lines for recouping.
  differences: List<Difference>,
}

pub fn examine(audit: Audit) -> Findings fails AuditProblem | TooLarge {
  spec count = audit.statements.size

  // A good audit gets findings, a bad one doesn't, and a refusal gives a true reason.
  claim never panics
  claim terminates
  claim if rules.is_complete(audit) and rules.fits(audit) { succeeds }
  claim if succeeds { rules.is_complete(audit) }
  claim if fails AuditProblem(problem) { rules.has(audit, problem) }

  // Each statement is recalculated alone, and then recoups all that it may and no more.
  claim if succeeds {
    result.statements.size == count and every at, statement in audit.statements {
      rules.is_result_of(audit, statement, result.statements[at].alone)
        and rules.is_net_of_recouping(result.statements[at], statement.company_recouped)
    }
  }

  claim if succeeds {
    every at in 0..count {
      recouping.recoups_rightly(
        rules.standings_of(audit, result.statements),
        result.statements.map(finding => finding.recouped),
        at,
        audit.recoup_months,
      )
    }
  }

  // It still owes its minimum, and its bridge adds up exactly.
  claim if succeeds {
    every at, statement in audit.statements {
      result.statements[at].owed >= rules.minimum_of(audit, statement)
        and result.statements[at].differences.sum(line => line.amount.units)
          == result.statements[at].owed.units - statement.company_royalty.units
    }
  }

  // The balance is royalty owed, plus interest, less payments.
  claim if succeeds {
    rules.books_of(audit, result.statements).explain(result.account)
  }

  claim if succeeds {
    result.account.balance.units
      == result.statements.sum(finding => finding.owed.units)
        + result.account.interest.units
        - audit.payments.sum(payment => payment.amount.units)
  }

  // Royalty is never overdue on a sale that hasn't been made, even at the very end of its month.
  claim if succeeds {
    every statement in audit.statements {
      every sale in statement.sales { sale.month.last_day() <= statement.due }
    }
  }

  // Only overdue royalty earns interest.
  claim if succeeds {
    rules.books_of(audit, result.statements).earn_only_on_royalty(result.account.entries)
  }

  claim if succeeds and rules.books_of(audit, result.statements).are_paid_on_time() {
    result.account.interest == 0 and result.account.daily_interest == 0
  }

  refuse_periods(audit)
  refuse_dates(audit)
  alone = recalculate_each(audit)
  standings = List.filled_by(alone.size, i => Standing {
    last_month: audit.statements[i].to,
    royalty: alone[i].totals.royalty(),
    minimum: audit.statements[i].minimum(audit.agreement),
  })

  proof rules.periods_rise(audit.statements)
  prove standings.sum(each => each.minimum.units)
    <= audit.statements.sum(each => rules.most_owed_cents(audit, each))
  recouped = recouping.recoup(standings, audit.recoup_months)
  spec results = alone
  var findings = List<Finding>()
  for at, result in take alone {
    invariant findings.size == at and every i in 0..at {
      findings[i].alone == results[i]
        and findings[i].recouped == recouped[i]
        and findings[i].alone.totals == results[i].totals
        and findings[i].owed.units == results[i].owed.units - recouped[i].units
        and findings[i].owed >= standings[i].minimum
        and rules.is_net_of_recouping(findings[i], audit.statements[i].company_recouped)
        and findings[i].differences.sum(line => line.amount.units)
          == findings[i].owed.units - audit.statements[i].company_royalty.units
    }

    prove recouping.recoups_rightly(standings, recouped, at, audit.recoup_months)
    prove rules.is_sound(audit, audit.statements[at], result)
    findings.push(after_recouping(result, audit.statements[at].company_recouped, recouped[at]))
  }

  prove rules.standings_of(audit, findings) == standings
  prove findings.map(finding => finding.recouped) == recouped
  charges = List.filled_by(findings.size, i => Transfer {
    date: audit.statements[i].due,
    amount: findings[i].owed,
  })

  prove rules.books_of(audit, findings).charges == charges
  prove charges.sum(each => each.amount.units) == findings.sum(finding => finding.owed.units)
  prove charges.sum(each => each.amount.units)
    <= audit.statements.sum(each => rules.most_owed_cents(audit, each))
  Findings {
    statements: findings,
    account: account.draw_up(charges, audit.payments, audit.interest, audit.as_at),
  }
}

fn refuse_periods(audit: Audit) {
  claim succeeds == rules.have_good_periods(audit.statements)
  claim if fails problem { rules.has(audit, problem) }

  statements = audit.statements
  for at, statement in statements {
    if statement.to < statement.from { fail AuditProblem.period_backwards(statement.period()) }
    if at > 0 and statements[at - 1].to.months_until(statement.from) != 1 {
      fail AuditProblem.period_out_of_turn(statement.period(), statements[at - 1].period())
    }

    for sale in statement.sales {
      if sale.month < statement.from or sale.month > statement.to {
        fail AuditProblem.sale_outside_period(statement.period(), sale.id, sale.month)
      }
    }
  }
}

fn refuse_dates(audit: Audit) {
  claim succeeds == rules.has_good_dates(audit)
  claim if fails problem { rules.has(audit, problem) }

  for statement in audit.statements {
    if statement.due > audit.as_at {
      fail AuditProblem.due_too_late(statement.period(), statement.due, audit.as_at)
    }

    if statement.due < statement.to.last_day() {
      fail AuditProblem.due_too_early(statement.period(), statement.due)
    }
  }

  for payment in audit.payments {
    if payment.date > audit.as_at {
      fail AuditProblem.payment_too_late(payment.date, audit.as_at)
    }
  }

  rates = audit.interest
  for at in 1..rates.size {
    if rates[at].from <= rates[at - 1].from {
      fail AuditProblem.rate_out_of_turn(rates[at].from, rates[at - 1].from)
    }
  }

  earliest = audit.statements.min_by(statement => statement.due) else never
  if rates.is_empty() or rates[0].from > earliest.due {
    fail AuditProblem.no_interest_rate(earliest.period(), earliest.due)
  }
}

fn recalculate_each(audit: Audit) -> List<Recalculation> {
  claim if fails problem { rules.has(audit, problem) }
  claim if rules.has_complete_cases(audit)
      and audit.statements.all(each => rules.statement_fits(audit, each)) {
    succeeds
  }

  claim if succeeds { rules.has_complete_cases(audit) }
  claim if succeeds {
    result.size == audit.statements.size and every at, statement in audit.statements {
      rules.is_result_of(audit, statement, result[at])
        and rules.is_sound(audit, statement, result[at])
    }
  }

  // One case serves every statement, so that years of benchmarks aren't copied for each.
  var case = Case {
    title: audit.title,
    company_royalty: 0,
    agreement: audit.agreement,
    other_land: audit.other_land,
    benchmarks: audit.benchmarks,
    sales: [],
    costs: [],
  }

  var results = List<Recalculation>()
  for at, statement in audit.statements {
    invariant case.title == audit.title
      and case.other_land == audit.other_land
      and identical(case.benchmarks, audit.benchmarks)
    invariant identical(case.agreement, Agreement {
      ..audit.agreement,
      minimum_payment: case.agreement.minimum_payment,
    })

    invariant results.size == at and every i in 0..at {
      rules.case_of(audit, audit.statements[i]).is_complete()
        and rules.is_result_of(audit, audit.statements[i], results[i])
        and rules.is_sound(audit, audit.statements[i], results[i])
    }

    case.company_royalty = statement.company_royalty.checked_add(statement.company_recouped)
      else fail AuditProblem.statement_too_large(statement.period())
    case.agreement.minimum_payment = statement.minimum(audit.agreement)
    case.sales = statement.sales
    case.costs = statement.costs
    prove identical(case, rules.case_of(audit, statement))
    result = recalculation.recalculate(case) catch e {
      match e {
        Problem(problem) => fail AuditProblem.statement_refused(statement.period(), problem)
        TooLarge(_) => fail AuditProblem.statement_too_large(statement.period())
      }
    }

    results.push(result)
  }

  results
}

fn after_recouping(take alone: Recalculation, theirs: Amount, ours: Amount) -> Finding {
  proved require ours <= alone.owed
  claim identical(result.alone, old alone) and result.recouped == ours
  claim rules.is_net_of_recouping(result, theirs)
  claim result.differences.sum(line => line.amount.units)
    == theirs.units + (old alone).differences.sum(line => line.amount.units) - ours.units

  var differences = List<Difference>()
  if theirs > 0 {
    differences.push(Difference { reason: :company_recouped(theirs), amount: theirs })
  }

  differences.extend(alone.differences)
  if ours > 0 {
    differences.push(Difference { reason: :recouped, amount: -ours })
  }

  Finding { recouped: ours, owed: alone.owed - ours, differences, alone }
}
