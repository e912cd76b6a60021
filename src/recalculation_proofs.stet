// The lemmas about a recalculation. Only proofs are here.
part of recalculation

// A cost that served only other land never changes what's owed.
pub proof fn other_lands_costs_change_nothing(case: Case, claimed: List<Cost>) {
  spec changed = Case { ..case, costs: claimed }

  require costs.without_other_lands(claimed) == costs.without_other_lands(case.costs)
  require case.is_complete() and case.fits() and changed.is_complete() and changed.fits()

  claim recalculate(changed).owed == recalculate(case).owed

  before = recalculate(case)
  after = recalculate(changed)
  valued_alike(before.sales, after.sales, case)
  mine = case.sales.sum(sale => sale.whole_cents(case.benchmarks))
  costs.same_is_due(
    case.costs, claimed, before.deductions, after.deductions, case.agreement, before.totals.value,
    mine,
  )
}

proof fn valued_alike(these: [ValuedSale], those: [ValuedSale], case: Case) {
  require are_valued(these, case.sales, case) and are_valued(those, case.sales, case)

  claim these.sum(sale => sale.land_value()) == those.sum(sale => sale.land_value())
  claim these.sum(sale => sale.royalty()) == those.sum(sale => sale.royalty())

  prove every i in 0..these.size { these[i].on_land == those[i].on_land }
}

// No total of the sales is more than the one that `fits` looks at.
proof fn are_within_peak(valued: [ValuedSale], case: Case) {
  spec peak = case.sales.sum(sale => sale.peak_cents(case.benchmarks))
  spec whole = valued.sum(sale => sale.whole_value)

  require are_valued(valued, case.sales, case)

  claim valued.sum(sale => sale.royalty()) <= valued.sum(sale => sale.land_value()) <= whole
  claim whole.units == case.sales.sum(sale => sale.whole_cents(case.benchmarks))
  claim whole.units <= peak and bridge.peak_cents(valued) <= peak

  // Going sale by sale keeps this quick, which matters in a caller's project too.
  prove every i in 0..valued.size {
    bridge.peak_of(valued[i]) <= case.sales[i].peak_cents(case.benchmarks)
  } by {
    prove (valued[i].on_land?.quantity else 0).units <= case.sales[i].whole_units()
  }
}
