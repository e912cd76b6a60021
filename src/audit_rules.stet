// Which audits are refused, and what the findings have to say of the others. Only claims use this.
import ./account { Transfer }
import ./account_rules { Books }
import ./agreement { Agreement }
import ./amounts { Amount }
import ./audit { Audit, Finding, Statement }
import ./bridge { Difference }
import ./cases { Case }
import ./problem { AuditProblem }
import ./recalculation { Recalculation }
import ./recouping { Standing, month_number }

pub spec fn minimum_of(audit: Audit, statement: Statement) -> Amount {
  if statement.minimum_payment is some(own) { own } else { audit.agreement.minimum_payment }
}

// The company's figure before it recouped. It's none if that's too large.
pub spec fn added_back(statement: Statement) -> Amount? {
  statement.company_royalty.checked_add(statement.company_recouped)
}

// The statement as a case of its own.
pub spec fn case_of(audit: Audit, statement: Statement) -> Case {
  Case {
    title: audit.title,
    company_royalty: added_back(statement) else 0,
    agreement: Agreement { ..audit.agreement, minimum_payment: minimum_of(audit, statement) },
    other_land: audit.other_land,
    benchmarks: audit.benchmarks,
    sales: statement.sales,
    costs: statement.costs,
  }
}

pub spec fn is_result_of(audit: Audit, statement: Statement, alone: Recalculation) -> Bool {
  recalculation.recalculate(case_of(audit, statement)) returns given and given == alone
}

pub spec fn has_good_period(statements: [Statement], at: Int) -> Bool {
  require 0 <= at < statements.size

  from = month_number(statements[at].from)
  to = month_number(statements[at].to)
  from <= to
    and (at == 0 or from == month_number(statements[at - 1].to) + 1)
    and every sale in statements[at].sales { from <= month_number(sale.month) <= to }
}

pub spec fn have_good_periods(statements: [Statement]) -> Bool {
  every at in 0..statements.size { has_good_period(statements, at) }
}

pub spec fn has_good_dates(audit: Audit) -> Bool {
  account_rules.are_rising(audit.interest)
    and audit.interest.size > 0
    and every statement in audit.statements {
      audit.interest[0].from <= statement.due <= audit.as_at
        and statement.to.last_day() <= statement.due
    }
    and every payment in audit.payments { payment.date <= audit.as_at }
}

pub spec fn has_complete_cases(audit: Audit) -> Bool {
  every statement in audit.statements { case_of(audit, statement).is_complete() }
}

pub spec fn is_complete(audit: Audit) -> Bool {
  have_good_periods(audit.statements) and has_good_dates(audit) and has_complete_cases(audit)
}

pub spec fn statement_fits(audit: Audit, statement: Statement) -> Bool {
  added_back(statement) is not none and case_of(audit, statement).fits()
}

// No statement can owe more than its sales and its minimum together.
pub spec fn most_owed_cents(audit: Audit, statement: Statement) -> Int {
  claim result >= minimum_of(audit, statement).units

  statement.sales.sum(sale => sale.peak_cents(audit.benchmarks))
    + minimum_of(audit, statement).units
}

// Whether no statement is too large alone, all their sales and minimums are within the account's
// limit, no interest rate is over 100%, and the payments can be added up.
pub spec fn fits(audit: Audit) -> Bool {
  every statement in audit.statements { statement_fits(audit, statement) }
    and audit.statements.sum(statement => most_owed_cents(audit, statement))
      <= account_rules.most_charged_cents
    and every rate in audit.interest { rate.percent <= 100 }
    and account_rules.cents_in(audit.payments) <= Int.max_value()
}

// Whether what the problem says is true of the audit.
pub spec fn has(audit: Audit, problem: AuditProblem) -> Bool {
  statements = audit.statements
  rates = audit.interest
  match problem {
    :statement_refused(period, reason) => any each in statements {
      each.period() == period and case_of(audit, each).has(reason)
    }
    :statement_too_large(period) => any each in statements {
      each.period() == period and not statement_fits(audit, each)
    }
    :sale_outside_period(period, id, month) => not period.from <= month <= period.to
      and any each in statements {
        each.period() == period and any sale in each.sales { sale.id == id and sale.month == month }
      }
    :period_backwards(period) => period.to < period.from
      and any each in statements { each.period() == period }
    :period_out_of_turn(period, previous) => month_number(period.from)
        != month_number(previous.to) + 1
      and any at in 1..statements.size {
        statements[at].period() == period and statements[at - 1].period() == previous
      }
    :due_too_early(period, due) => due < period.to.last_day()
      and any each in statements { each.period() == period and each.due == due }
    :due_too_late(period, due, as_at) => due > as_at
      and as_at == audit.as_at
      and any each in statements { each.period() == period and each.due == due }
    :payment_too_late(date, as_at) => date > as_at
      and as_at == audit.as_at
      and any payment in audit.payments { payment.date == date }
    :rate_out_of_turn(from, previous) => from <= previous
      and any at in 1..rates.size { rates[at].from == from and rates[at - 1].from == previous }
    :no_interest_rate(period, due) => every rate in rates { rate.from > due }
      and any each in statements { each.period() == period and each.due == due }
  }
}

// Whether the finding is the statement's own result, less what it recoups, and its bridge is that
// result's with a line at each end for any recouping.
pub spec fn is_net_of_recouping(finding: Finding, theirs: Amount) -> Bool {
  first: [Difference] = if theirs == 0 {
    []
  } else {
    [Difference { reason: :company_recouped(theirs), amount: theirs }]
  }

  last: [Difference] = if finding.recouped == 0 {
    []
  } else {
    [Difference { reason: :recouped, amount: -finding.recouped }]
  }

  finding.owed.units == finding.alone.owed.units - finding.recouped.units
    and finding.differences == first + finding.alone.differences + last
}

pub spec fn standings_of(audit: Audit, findings: [Finding]) -> [Standing] {
  require findings.size == audit.statements.size

  range_list(0, findings.size).map(at => Standing {
    last_month: audit.statements[at].to,
    royalty: findings[at].alone.totals.royalty(),
    minimum: minimum_of(audit, audit.statements[at]),
  })
}

// Each amount owed is charged on its statement's due date.
pub spec fn books_of(audit: Audit, findings: [Finding]) -> Books {
  require findings.size == audit.statements.size

  Books {
    charges: range_list(0, findings.size)
      .map(at => Transfer { date: audit.statements[at].due, amount: findings[at].owed }),
    payments: audit.payments,
    rates: audit.interest,
    as_at: audit.as_at,
  }
}

// What the audit's proof needs to know of a statement's own result.
pub spec fn is_sound(audit: Audit, statement: Statement, alone: Recalculation) -> Bool {
  alone.owed == max(alone.totals.royalty(), minimum_of(audit, statement))
    and alone.owed.units <= most_owed_cents(audit, statement)
    and alone.differences.sum(line => line.amount.units)
      == alone.owed.units - statement.company_royalty.units - statement.company_recouped.units
}

pub proof fn periods_rise(statements: [Statement]) {
  require have_good_periods(statements)

  claim every j in 0..statements.size {
    every i in 0..j {
      month_number(statements[i].to) < month_number(statements[j].to)
    }
  }
}
