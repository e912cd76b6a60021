// Works out what a case owes, and the bridge to that from the company's figure.
part recalculation_proofs

import ./amounts { Amount, TooLarge }
import ./bridge { Difference }
import ./bridge_rules
import ./cases { Case }
import ./costs { Cost, Deductions, SalesValue }
import ./problem { Problem }
import ./sales { Sale, ValuedSale }
import ./totals { Totals }

pub data Recalculation {
  // In the case's order.
  sales: List<ValuedSale>,
  deductions: Deductions,
  totals: Totals,
  owed: Amount,
  // The bridge from the company's figure to what's owed.
  differences: List<Difference>,
}

// Whether the company had every sale right, claimed only what it's due, and stated what's owed.
spec fn Recalculation.confirms(self, case: Case) -> Bool {
  @sales.all(sale => sale.as_reported == sale.on_land)
    and costs.claimed_total(case.costs) == @totals.deductions.units
    and case.company_royalty == @owed
}

spec fn Recalculation.is_topped_up(self) -> Bool { @owed > @totals.royalty() }

pub fn recalculate(case: Case) -> Recalculation fails Problem | TooLarge {
  spec terms = case.agreement
  spec mine = case.sales.sum(sale => sale.whole_cents(case.benchmarks))

  // A good case gets a figure, a bad one doesn't, and a refusal gives a true reason.
  claim never panics
  claim terminates
  claim if case.is_complete() and case.fits() { succeeds }
  claim if succeeds { case.is_complete() }
  claim if fails Problem(problem) { case.has(problem) }
  claim if fails TooLarge {} { not case.fits() }

  // Every sale is counted once, for the land's part, at a fair value and the agreement's rate.
  claim if succeeds { are_valued(result.sales, case.sales, case) }
  claim if succeeds {
    result.totals.value == result.sales.sum(sale => sale.land_value())
  }

  claim if succeeds {
    result.totals.gross_royalty == result.sales.sum(sale => sale.royalty())
  }

  // Only named costs are deducted, within their caps and the land's share.
  claim if succeeds { result.totals.deductions == result.deductions.allowed }
  claim if succeeds {
    result.deductions.keep_to(terms, case.costs, result.totals.value)
  }

  claim if succeeds {
    result.totals.deductions.units
      <= costs.borne_total(case.costs, terms, result.totals.value, mine)
  }

  // The company gets exactly what it's due.
  claim if succeeds {
    result.deductions.are_due(case.costs, terms, result.totals.value, mine)
  }

  // Nothing else lowers what's owed, and the minimum holds.
  claim if succeeds {
    result.owed == max(result.totals.royalty(), terms.minimum_payment)
  }

  // So it's never more than the sales are worth, unless the minimum is.
  claim if succeeds {
    result.totals.royalty().units <= case.sales.sum(sale => sale.peak_cents(case.benchmarks))
  }

  // The differences add up exactly to the gap.
  claim if succeeds {
    result.differences.sum(difference => difference.amount) == result.owed - case.company_royalty
  }

  // Each mistake has its own line, with its reason and its amount, and there are no other lines.
  claim if succeeds {
    bridge_rules.lines_of(result.differences)
      == bridge_rules.as_corrected(
        case.company_royalty, terms.minimum_payment, result.sales, result.deductions,
      ).finished(terms.minimum_payment)
  }

  // No mistake goes unlisted, and a company that made none isn't accused of one.
  claim if succeeds {
    (result.differences.size == 0) == (result.confirms(case) and not result.is_topped_up())
  }

  claim if succeeds and result.confirms(case) and result.is_topped_up() {
    result.differences.size == 2
      and result.differences[0].reason == :company_top_up(result.totals.royalty())
      and result.differences[1].reason == :minimum_payment(terms.minimum_payment)
  }

  cases.refuse_conflicts(case)
  valued = value_sales(case)
  proof are_within_peak(valued, case)
  value = SalesValue {
    land: amounts.total(valued, sale => sale.land_value()),
    mine: amounts.total(valued, sale => sale.whole_value),
  }

  prove value.mine.units == mine
  deductions = costs.allow(case.costs, case.agreement, value)
  proof costs.due_is_within_bounds(deductions, case.costs, terms, value.land, mine)
  ours = Totals {
    value: value.land,
    gross_royalty: amounts.total(valued, sale => sale.royalty()),
    deductions: deductions.allowed,
  }

  minimum = case.agreement.minimum_payment
  owed = max(ours.royalty(), minimum)
  differences = bridge.build(case.company_royalty, minimum, valued, deductions).finish(minimum)
  proof bridge_rules.no_mistake_in_sales(valued)
  proof bridge_rules.no_mistake_in_deductions(deductions)
  Recalculation { sales: valued, deductions, totals: ours, owed, differences }
}

spec fn are_valued(valued: [ValuedSale], sold: [Sale], case: Case) -> Bool {
  valued.size == sold.size and every i in 0..sold.size {
    valued[i].sale == sold[i]
      and valued[i].isolates(case.agreement.land)
      and valued[i].meets_benchmark(case.benchmarks)
      and valued[i].is_fairly_priced(case.benchmarks)
      and valued[i].follows_rates(case.agreement)
      and valued[i].whole_value.units == sold[i].whole_cents(case.benchmarks)
      and valued[i].wholly_meets_benchmark(case.benchmarks)
      and valued[i].land_value() <= valued[i].whole_value
      and (valued[i].on_land is not some(ours) or ours.quantity > 0)
      and valued[i].quotes_company()
  }
}

fn value_sales(case: Case) -> List<ValuedSale> {
  claim if succeeds {
    case.sales.all(sale => sale.can_be_valued(case.agreement, case.other_land, case.benchmarks))
  }

  claim if fails Problem(problem) { case.has(problem) and not case.is_complete() }
  claim if fails TooLarge {} { not case.fits() }
  claim if succeeds { are_valued(result, case.sales, case) }

  var valued = List<ValuedSale>()
  for sale in case.sales {
    valued.push(sales.value_sale(sale, case.agreement, case.other_land, case.benchmarks))
  }

  valued
}
