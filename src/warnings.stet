// Points out input that might be honest, but that would put a wrong figure in our letter if it
// weren't. Warnings are found after the figures are, so they can't change one.
import ./account { Transfer }
import ./agreement { Agreement }
import ./amounts { Amount }
import ./audit { Audit, Finding, Findings, Statement }
import ./cases { Case }
import ./costs { Cost }
import ./problem { Period }
import ./recalculation { Recalculation }
import ./sales { Sale, Source }
import ./warning_rules as rules

// Only a warning about one of an audit's statements has a period.
pub data Warning { period: Period? = none, concern: Concern }

pub type Concern = repeated(item: Item, times: Int) | top_up_before_audit | other_land_has_no_sales

// Something that was entered, with just the parts that have to match for it to be a repeat.
pub type Item =
  | source(sale: Text, source: Source)
  | cost(Cost)
  | whole_mine_cost(category: Text, whole: Amount)
  | payment(Transfer)

pub fn for_case(case: Case, found: Recalculation) -> List<Warning> {
  claim every warning: Warning {
    result.has(warning)
      == (warning.period is none
        and rules.is_due_alone(warning.concern, case.sales, case.costs, case.agreement, found))
  }

  var concerns = repeats_in(case.sales, case.costs)
  if has_unshared_cost(case.costs, case.agreement, found) {
    concerns.push(:other_land_has_no_sales)
  }

  concerns.map(concern => Warning { concern })
}

pub fn for_audit(audit: Audit, findings: Findings) -> List<Warning> {
  require findings.statements.size == audit.statements.size
  claim every warning: Warning {
    result.has(warning)
      == if warning.period is some(period) {
        any at, statement in audit.statements {
          statement.period() == period
            and rules.is_due_in(warning.concern, audit, statement, findings.statements[at])
        }
      } else {
        rules.is_repeated_payment(warning.concern, audit)
      }
  }

  var warnings = List<Warning>()
  for at, statement in audit.statements {
    invariant every warning: Warning {
      warnings.has(warning) == any i in 0..at {
        warning.period == audit.statements[i].period()
          and rules.is_due_in(warning.concern, audit, audit.statements[i], findings.statements[i])
      }
    }

    concerns = in_statement(audit, statement, findings.statements[at])
    warnings += concerns.map(concern => Warning { period: statement.period(), concern })
  }

  payments = audit.payments.map(payment => Item.payment(payment))
  warnings + repeats(payments).map(concern => Warning { concern })
}

fn in_statement(audit: Audit, statement: Statement, found: Finding) -> List<Concern> {
  claim every concern: Concern {
    result.has(concern) == rules.is_due_in(concern, audit, statement, found)
  }

  var concerns = repeats_in(statement.sales, statement.costs)
  if may_recoup_unseen_top_up(audit, statement, found) { concerns.push(:top_up_before_audit) }
  if has_unshared_cost(statement.costs, audit.agreement, found.alone) {
    concerns.push(:other_land_has_no_sales)
  }

  concerns
}

// The latest top-up that the audit can't see is for a period that ends the month before it starts.
fn may_recoup_unseen_top_up(audit: Audit, statement: Statement, found: Finding) -> Bool {
  months_since = audit.statements[0].from.months_until(statement.to) + 1
  statement.company_recouped > found.recouped and months_since <= audit.recoup_months
}

fn has_unshared_cost(claimed: [Cost], terms: Agreement, result: Recalculation) -> Bool {
  claimed.any(cost => cost.whole_mine_cost is not none and terms.deductions.has(cost.category))
    and result.sales.sum(sale => sale.whole_value) <= result.totals.value
}

fn repeats_in(sold: [Sale], claimed: [Cost]) -> List<Concern> {
  claim every concern: Concern {
    result.has(concern) == rules.is_repeat(concern, sold, claimed)
  }

  sold.flat_map(sale => repeats(sale.sources.map(source => Item.source(sale.id, source))))
    + repeats(claimed.map(cost_item))
}

// The land bears its share of a whole mine's cost each time that it's given, whatever was claimed.
fn cost_item(cost: Cost) -> Item {
  whole = cost.whole_mine_cost else return :cost(cost)
  :whole_mine_cost(cost.category, whole)
}

// In the order of their first entries.
fn repeats(items: [Item]) -> List<Concern> {
  claim every concern: Concern {
    result.has(concern)
      == (concern is :repeated(item, times)
        and times > 1
        and times == items.count(each => each == item))
  }

  var counts = Map<Item, Int>()
  for at, item in items {
    invariant every seen: Item {
      (counts.get(seen) else 0) == items[..at].count(each => each == seen)
    }

    counts.increment(item)
  }

  counts.filter_map((item, times) => if times > 1 { Concern.repeated(item, times) } else { none })
}
