// When each warning is due. Only claims use this.
import ./agreement { Agreement }
import ./audit { Audit, Finding, Statement }
import ./costs { Cost }
import ./recalculation { Recalculation }
import ./recouping { month_number }
import ./sales { Sale }
import ./warnings { Concern }

pub spec fn is_repeat(concern: Concern, sold: [Sale], claimed: [Cost]) -> Bool {
  :repeated(item, times) = concern else return false
  times > 1 and match item {
    :source(id, source) => any sale in sold {
      sale.id == id and times == sale.sources.count(each => each == source)
    }
    :cost(cost) => cost.whole_mine_cost is none and times == claimed.count(each => each == cost)
    :whole_mine_cost(category, whole) =>
      times == claimed.count(each => each.category == category and each.whole_mine_cost == whole)
    :payment(_) => false
  }
}

// For a case, or for a statement without its recouping.
pub spec fn is_due_alone(
  concern: Concern,
  sold: [Sale],
  claimed: [Cost],
  terms: Agreement,
  result: Recalculation,
) -> Bool {
  if concern is not :other_land_has_no_sales { return is_repeat(concern, sold, claimed) }

  result.sales.sum(sale => sale.whole_value) <= result.totals.value and any cost in claimed {
    terms.deductions.has(cost.category) and cost.whole_mine_cost is not none
  }
}

pub spec fn is_due_in(
  concern: Concern,
  audit: Audit,
  statement: Statement,
  found: Finding,
) -> Bool {
  if concern is not :top_up_before_audit {
    return is_due_alone(concern, statement.sales, statement.costs, audit.agreement, found.alone)
  }

  month_before = month_number(audit.statements[0].from) - 1
  statement.company_recouped > found.recouped
    and month_number(statement.to) <= month_before + audit.recoup_months
}

pub spec fn is_repeated_payment(concern: Concern, audit: Audit) -> Bool {
  :repeated(:payment(payment), times) = concern else return false
  times > 1 and times == audit.payments.count(each => each == payment)
}
