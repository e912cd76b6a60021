// What the bridge may accuse a company of, when it comes to a sale's price. This goes by the lines'
// words and the invoices, and not by how the bridge is built. Only proofs are here.
import ./bridge { Reason }
import ./bridge_rules { Draft, Mistake }
import ./cases { Case }
import ./recalculation
import ./sales { Benchmarks, Sale }

// A company that used the net price is never told that it used a wrong one. It can only be told
// that a related sale's net price is below the benchmark, and only if that's so.
spec fn bears_out(sale: Sale, reason: Reason, benchmarks: Benchmarks) -> Bool {
  match reason {
    :price(id, used, fair) => id == sale.id
      and sale.reported is some(reported)
      and reported.price == used
      and used.units != sale.price.units - sale.discount.units
      and used != fair
    :related_price(id, net_price, benchmark) => id == sale.id
      and sale.is_related
      and net_price.units == sale.price.units - sale.discount.units
      and sale.benchmark(benchmarks) == benchmark
      and net_price < benchmark
    else => true
  }
}

spec fn is_fair(reason: Reason, case: Case) -> Bool {
  reason is not :price(_, _, _) | :related_price(_, _, _)
    or any sale in case.sales { bears_out(sale, reason, case.benchmarks) }
}

pub proof fn right_discount_has_no_line(case: Case) {
  require case.is_complete() and case.fits()

  claim every line in recalculation.recalculate(case).differences { is_fair(line.reason, case) }

  result = recalculation.recalculate(case)
  minimum = case.agreement.minimum_payment
  stated = bridge_rules.as_stated(case.company_royalty, minimum, result.sales, result.deductions)
  in_sales = result.sales.flat_map(bridge_rules.in_sale)
  prove every at in 0..case.sales.size {
    every mistake in bridge_rules.in_sale(result.sales[at]) {
      bears_out(case.sales[at], mistake.reason, case.benchmarks)
    }
  }

  stays_fair(stated, in_sales, case)
  stays_fair(stated.corrected(in_sales), bridge_rules.in_deductions(result.deductions), case)
  prove every line in bridge_rules.lines_of(result.differences) { is_fair(line.reason, case) }
}

proof fn stays_fair(draft: Draft, mistakes: [Mistake], case: Case) {
  require every line in draft.lines { is_fair(line.reason, case) }
  require every mistake in mistakes { is_fair(mistake.reason, case) }

  claim every line in draft.corrected(mistakes).lines { is_fair(line.reason, case) }

  if mistakes.size > 0 { stays_fair(draft, mistakes[..mistakes.size - 1], case) }
}
