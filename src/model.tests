// Compares the library with a plain model on generated cases, and looks for ways in which a company
// could lower what it owes.
import ./amounts { Amount, Money, Percent, Percentage, PerUnit, Price, Quantity, TooLarge, Units }
import ./bridge { Difference, Reason }
import ./cases { Case }
import ./costs { Cost }
import ./problem { Problem }
import ./recalculation { recalculate }
import ./sales { Reported, Sale, Source }
import ./samples { case_of, cost, sale }
import ./stories { Bill, Cents, Deal, Kind, Limit, Quote, Story, money }

fn Story.owed(self) -> Amount { recalculate(@to_case()).owed }

// The model works in whole numbers, with none of the library's code.
fn nearest(top: i128, bottom: i128) -> Int {
  if bottom == 0 { 0 } else { Int((2 * top + bottom) / (2 * bottom)) }
}

data Row { quantity: Int, price: Int, points: Int }

fn Row.value(self) -> Int { (@quantity * @price + 999_999) / 1_000_000 }
fn Row.royalty(self) -> Int { nearest(@value() * @points, 1_000_000) }

fn net_royalty(rows: [Row], deducted: Int) -> Int {
  value = rows.sum(row => row.value())
  nearest(rows.sum(row => row.royalty()) * max(value - deducted, 0), value)
}

fn Story.our_row(self, deal: Deal) -> Row {
  var quantity = 0, price = deal.net_price.fine(), points = 0
  for (area, fine) in deal.lots {
    if area is :east | :west { quantity += fine }
  }

  if deal.is_related { price = max(price, @benchmark(deal).fine()) }
  for step in @markets[Int(deal.product)].scale() {
    if price >= step.0 { points = step.1 }
  }

  Row { quantity, price, points }
}

fn Story.our_rows(self) -> List<Row> { @deals.map(deal => @our_row(deal)) }
fn Story.land_value(self) -> Int { @our_rows().sum(row => row.value()) }

fn Story.mine_value(self) -> Int {
  @deals.sum(deal => Row { ..@our_row(deal), quantity: deal.lots.sum(lot => Int(lot.1)) }.value())
}

fn Story.capped(self, cents: Int, limit: Limit) -> Int {
  var most = cents
  if limit.cents is some(fixed) { most = min(most, fixed) }
  if limit.points is some(points) { most = min(most, @land_value() * points / 1_000_000) }
  most
}

fn Story.bills_for(self, category: Str) -> List<Bill> {
  @bills.filter(bill => bill.kind.name == category)
}

fn claimed_in(bills: [Bill]) -> Int { bills.sum(bill => Int(bill.claimed)) }

fn unspent_in(bills: [Bill]) -> Int {
  bills.sum(bill => if bill.served is :whole_mine(whole) {
    max(bill.claimed - whole, 0)
  } else {
    0
  })
}

fn Story.on_land(self, kind: Kind) -> Int {
  land = @land_value()
  mine = @mine_value()
  @bills.filter(bill => bill.kind == kind).sum(bill => {
    if bill.served is :other_land { return 0 }
    :whole_mine(whole) = bill.served else return Int(bill.claimed)
    min(bill.claimed, if mine == 0 { Int(whole) } else { nearest(whole * land, mine) })
  })
}

fn Story.allowed(self, kind: Kind) -> Int {
  if kind is :fines { 0 } else { @capped(@on_land(kind), @limits[Int(kind)]) }
}

fn Story.deducted(self) -> Int {
  min(@capped(Kind.all.sum(kind => @allowed(kind)), @overall_limit), @land_value())
}

fn Story.modelled_cents(self) -> Int { max(net_royalty(@our_rows(), @deducted()), @minimum) }

fn their_row(deal: Deal) -> Row {
  (quantity, points) = deal.reported else (0, 0)
  Row { quantity, price: (deal.valued_at else deal.net_price).fine(), points }
}

// A statement as it's corrected. Its royalty is worked out afresh for each line.
data Draft { rows: List<Row>, deducted: Int, figure: Int, lines: List<Difference> = [] }

fn Draft.list(edit self, take reason: Reason, figure: Int) {
  @lines.push(Difference { reason, amount: Money.units(figure - @figure) })
  @figure = figure
}

fn Draft.amend(edit self, at: Int, row: Row, take reason: Reason) {
  if @rows[at] == row { return }
  @rows[at] = row
  @list(reason, net_royalty(@rows, @deducted))
}

fn Draft.disallow(edit self, cents: Int, reason: fn(Amount) -> Reason) {
  if cents == 0 { return }
  @deducted -= cents
  @list(reason(money(cents)), net_royalty(@rows, @deducted))
}

fn Row.shown(self) -> (Quantity, Price, Percent) {
  (Units.units(@quantity), PerUnit.units(@price), Percentage.units(@points))
}

fn Draft.amend_sale(edit self, at: Int, deal: Deal, ours: Row) {
  id = "S{at + 1}"
  theirs = @rows[at]
  (reported, used, applied) = theirs.shown()
  (actual, fair, agreed) = ours.shown()
  if reported == 0 {
    if actual > 0 { @amend(at, ours, :not_reported(id, actual)) }
    return
  }

  @amend(at, Row { ..theirs, quantity: ours.quantity }, :land_quantity(id, reported, actual))
  if actual == 0 { return }
  used_low_net_price = deal.is_related and deal.net_price.fine() == theirs.price and used < fair
  reason: Reason = if used_low_net_price {
    :related_price(id, used, fair)
  } else {
    :price(id, used, fair)
  }

  @amend(at, Row { ..ours, points: theirs.points }, reason)
  @amend(at, ours, :rate(id, applied, agreed))
}

fn Story.modelled_bridge(self) -> List<Difference> {
  claimed = @bills.sum(bill => Int(bill.claimed))
  var draft = Draft { rows: @deals.map(their_row), deducted: claimed, figure: @stated }
  workings = net_royalty(draft.rows, claimed)
  if @stated == @minimum and workings < @stated {
    draft.list(:company_top_up(money(workings)), workings)
  } else if workings != @stated {
    draft.list(:company_arithmetic(money(workings)), workings)
  }

  for at, ours in @our_rows() { draft.amend_sale(at, @deals[at], ours) }
  for kind in Set.of(@bills.map(bill => bill.kind)) {
    of_kind = @bills.filter(bill => bill.kind == kind).sum(bill => Int(bill.claimed))
    if kind is :fines {
      draft.disallow(of_kind, cost => :not_named(kind.name, cost))
    } else {
      unspent = unspent_in(@bills_for(kind.name))
      draft.disallow(unspent, cost => :over_whole_cost(kind.name, cost))
      draft.disallow(
        of_kind - unspent - @on_land(kind),
        cost => :other_lands_share(kind.name, cost),
      )
      draft.disallow(@on_land(kind) - @allowed(kind), cost => :over_cap(kind.name, cost))
    }
  }

  over_cap = draft.deducted - @capped(draft.deducted, @overall_limit)
  draft.disallow(over_cap, cost => :over_overall_cap(cost))
  draft.disallow(max(draft.deducted - @land_value(), 0), cost => :over_sales_value(cost))
  if draft.figure < @minimum { draft.list(:minimum_payment(money(@minimum)), @minimum) }
  draft.lines
}

// The same sales and terms, as a company that made no mistake would state them.
fn Story.corrected_case(self) -> Case {
  var story = Story { ..self, bills: [], minimum: 0 }
  story.deals = @deals.map(deal => {
    row = @our_row(deal)
    valued_at: Quote? = if row.price == deal.net_price.fine() { none } else { :exactly(row.price) }
    Deal { ..deal, valued_at, reported: (row.quantity, row.points) }
  })

  var left = @deducted()
  for bill in @bills {
    bearable = Story { ..self, bills: [bill] }.on_land(bill.kind)
    claimed = min(min(left, bearable), @allowed(bill.kind) - story.on_land(bill.kind))
    story.bills.push(Bill { ..bill, claimed })
    left -= claimed
  }

  Case { ..story.to_case(), company_royalty: money(net_royalty(@our_rows(), @deducted())) }
}

test "the amount owed matches the model" (story: Story) {
  expect story.owed().units == story.modelled_cents()

  // The minimum would hide most other mistakes.
  no_minimum = Story { ..story, minimum: 0 }
  expect no_minimum.owed().units == no_minimum.modelled_cents()
}

// A tight cap, or costs that take all the value, would hide a mistake from the amount owed.
test "the workings match the model" (story: Story) {
  result = recalculate(story.to_case())
  for at, row in story.our_rows() {
    ours = result.sales[at].on_land.map(working => Row {
      quantity: working.quantity.units,
      price: working.price.units,
      points: working.percent.units,
    })

    expect ours == if row.quantity > 0 { some(row) } else { none }
  }

  expect result.sales.sum(valued => valued.whole_value).units == story.mine_value()
  expect result.totals.deductions.units == story.deducted()
  for category in result.deductions.categories {
    kind = Kind.from_name(category.name) else panic("every category is a kind")
    expect category.on_land.units == story.on_land(kind)
    expect category.allowed.units == story.allowed(kind)
  }
}

// A generated report is seldom right by chance, so `rightly` says which quantities and rates are.
test "each line of the bridge matches the model" (story: Story, rightly: [(Bool, Bool)]) {
  var told = copy story
  for at, (has_quantity, has_rate) in rightly.first_items(story.deals.size) {
    ours = story.our_row(story.deals[at])
    theirs = their_row(story.deals[at])
    quantity = if has_quantity { ours.quantity } else { theirs.quantity }
    told.deals[at].reported = (quantity, if has_rate { ours.points } else { theirs.points })
  }

  for stated in [told.stated, told.minimum] {
    told.stated = stated
    expect recalculate(told.to_case()).differences == told.modelled_bridge()
  }
}

test "a correct statement has no differences, and a cent more or less is one" (story: Story) {
  case = story.corrected_case()
  right = case.company_royalty
  expect recalculate(case).differences == []
  expect recalculate(Case { ..case, company_royalty: right + 0.01 }).differences
    == [Difference { reason: :company_arithmetic(right), amount: -0.01 }]
  if right > 0 {
    expect recalculate(Case { ..case, company_royalty: right - 0.01 }).differences
      == [Difference { reason: :company_arithmetic(right), amount: 0.01 }]
  }
}

test "an unnamed cost changes nothing" (story: Story, claimed: Cents) {
  before = Story { ..story, minimum: 0 }
  fines = Bill { kind: :fines, claimed, served: :land }
  expect Story { ..before, bills: [fines] + before.bills }.owed() == before.owed()
}

test "a cost of only other land never changes what's owed" (
  story: Story,
  kind: Kind,
  claimed: Cents,
) {
  with_them = Story {
    ..story,
    minimum: 0,
    bills: [Bill { kind, claimed, served: :other_land }] + story.bills,
  }

  without = Story { ..with_them, bills: story.bills.filter(bill => bill.served is not :other_land) }
  expect with_them.owed() == without.owed()
}

test "a cost of only other land is refused if it has a whole mine's cost" (story: Story) {
  case = story.to_case()
  for at, each in case.costs {
    var both = copy case
    both.costs[at] = Cost {
      ..each,
      whole_mine_cost: each.whole_mine_cost else 0,
      other_land_only: true,
    }

    expect recalculate(both) fails Problem(_)
  }
}

test "neither the company's workings nor the order of entry affect what's owed" (story: Story) {
  before = Story { ..story, minimum: 0 }
  deals = before.deals.reversed().map(deal => Deal { ..deal, reported: none })
  expect Story { ..before, deals, bills: before.bills.reversed(), stated: 0 }.owed()
    == before.owed()
}

test "giving ore to a related company pays the same as selling it at the benchmark" (story: Story) {
  gifts = story.deals.map(deal => Deal { ..deal, net_price: :exactly(0), is_related: true })
  sold =
    story.deals.map(deal => Deal { ..deal, net_price: story.benchmark(deal), is_related: false })
  expect Story { ..story, deals: gifts, minimum: 0 }.owed()
    == Story { ..story, deals: sold, minimum: 0 }.owed()
}

test "a discount gives the same figure and bridge as taking it off by hand" (story: Story) {
  by_hand = Story { ..story, deals: story.deals.map(deal => Deal { ..deal, discount: none }) }
  entered = recalculate(story.to_case())
  expected = recalculate(by_hand.to_case())
  expect (entered.totals, entered.owed, entered.differences)
    == (expected.totals, expected.owed, expected.differences)
}

test "each difference moves the royalty the way that its reason says" (story: Story) {
  for line in recalculate(story.to_case()).differences {
    expect match line.reason {
      :company_arithmetic(workings) => line.amount == workings - money(story.stated)
      :company_top_up(_) => line.amount < 0
      :minimum_payment(_) => line.amount > 0
      :rate(_, applied, agreed) => if agreed > applied {
        line.amount >= 0
      } else {
        line.amount <= 0
      }
      :price(_, used, fair) => if fair > used { line.amount >= 0 } else { line.amount <= 0 }
      :land_quantity(_, reported, actual) => if actual > reported {
        line.amount >= 0
      } else {
        line.amount <= 0
      }
      else => line.amount >= 0
    }
  }
}

fn only_other_lands(bills: [Bill]) -> Int {
  claimed_in(bills.filter(bill => bill.served is :other_land))
}

// The most that other land can be said to bear of the whole mine's bills, going by what it sold.
fn Story.most_off_land(self, bills: [Bill]) -> Int {
  mine = @mine_value()
  elsewhere = mine - @land_value()
  if elsewhere == 0 { return 0 }
  bills.sum(bill => {
    if bill.served is :whole_mine(whole) { (whole * elsewhere).ceil_div(mine) } else { 0 }
  })
}

// The model and the claims could both give a line the wrong name, so this goes by the line's words.
test "what the bridge says of a cost is true" (story: Story) {
  claimed = claimed_in(story.bills) - only_other_lands(story.bills)
  for line in recalculate(story.to_case()).differences {
    expect match line.reason {
      :not_named(name, cost) => name == "fines" and cost.units == claimed_in(story.bills_for(name))
      :over_whole_cost(name, cost) => cost.units == unspent_in(story.bills_for(name))
      :other_lands_share(name, cost) => {
        own = story.bills_for(name)
        0 <= cost.units - only_other_lands(own) <= story.most_off_land(own)
      }
      :over_cap(name, cost) => {
        kind = Kind.from_name(name) else panic("every category is a kind")
        own = claimed_in(story.bills_for(name)) - only_other_lands(story.bills_for(name))
        cost.units <= own - story.capped(own, story.limits[Int(kind)])
      }
      :over_overall_cap(cost) => cost.units <= claimed - story.capped(claimed, story.overall_limit)
      :over_sales_value(cost) => cost.units <= claimed - story.land_value()
      else => true
    }
  }
}

test "figures of any size are either worked out or refused" (
  deals: [(Quantity, Quantity, Price, Price?, Reported?)],
  bills: [(Kind, Amount, Amount?, Bool)],
  stated: Amount,
) {
  sold = deals.map(((ours, theirs, one, other, reported)) => Sale {
    ..sale(0, price: max(one, other else 0)),
    discount: min(one, other else 0),
    sources: [Source { area: "east", quantity: ours }, Source { area: "other", quantity: theirs }],
    reported,
  })

  claimed = bills.map(((kind, amount, whole, is_others)) => Cost {
    ..cost(kind.name, amount, whole),
    other_land_only: is_others and whole is none,
  })

  result = recalculate(case_of(sold, claimed, stated)) catch TooLarge {} { return }
  expect stated + result.differences.sum(line => line.amount) == result.owed
}
