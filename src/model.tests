// Compares the library with a plain model on generated cases, and looks for ways in which a company
// could lower what it owes.
import ./agreement { Agreement, Cap }
import ./amounts { Amount, Money, Percent, PerUnit, Price, Quantity, TooLarge, Units }
import ./royalty { Case, recalculate }
import ./sales { Reported, Sale, Source }
import ./samples { case_of, cost, sale }

// Ten-thousandths, up to 200. That spans the sample benchmark and step, which are both at 100.
type Fine = Int where 0 <= it <= 2_000_000
type Cents = Int where 0 <= it <= 500_000
type Kind = freight | port | fines

data Deal { ours: Fine, theirs: Fine, price: Fine, is_related: Bool, reported: (Fine, Percent)? }
data Bill { kind: Kind, claimed: Cents, whole_mine: Cents? }

data Story {
  deals: List<Deal>,
  bills: List<Bill>,
  overall_cap: Cents?,
  minimum: Cents,
  stated: Cents,
}

fn Deal.to_sale(self) -> Sale {
  Sale {
    ..sale(0, PerUnit.units(@price)),
    is_related: @is_related,
    sources: [
      Source { area: "east", quantity: Units.units(@ours) },
      Source { area: "other", quantity: Units.units(@theirs) },
    ],
    reported: @reported.map(((quantity, percent)) => {
      Reported { quantity: Units.units(quantity), percent }
    }),
  }
}

fn money(cents: Cents) -> Amount { Money.units(cents) }

fn Story.to_case(self) -> Case {
  bills = @bills.map(bill => cost(bill.kind.name, money(bill.claimed), bill.whole_mine.map(money)))
  case = case_of(@deals.map(deal => deal.to_sale()), bills, money(@stated))
  terms = Agreement {
    ..case.agreement,
    overall_cap: Cap { max_amount: @overall_cap.map(money) },
    minimum_payment: money(@minimum),
  }

  Case { ..case, agreement: terms }
}

fn Story.owed(self) -> Amount { recalculate(@to_case()).owed }

fn nearest(top: Int, bottom: Int) -> Int {
  if bottom == 0 { 0 } else { (2 * top + bottom) / (2 * bottom) }
}

// The sample terms, worked in whole cents with none of the library's code.
fn Story.modelled_cents(self) -> Int {
  var land = 0, mine = 0, gross = 0
  for deal in @deals {
    price = if deal.is_related and deal.price < 1_000_000 { 1_000_000 } else { deal.price }
    value = (deal.ours * price + 999_999) / 1_000_000
    land += value
    mine += ((deal.ours + deal.theirs) * price + 999_999) / 1_000_000
    gross += nearest(value * if price >= 1_000_000 { 5 } else { 2 }, 100)
  }

  var freight = 0, port = 0
  for bill in @bills {
    share = if bill.whole_mine is some(whole) { nearest(whole * land, mine) } else { bill.claimed }
    if bill.kind is :freight { freight += min(share, bill.claimed) }
    if bill.kind is :port { port += min(share, bill.claimed) }
  }

  var deducted = min(freight, land / 10) + port
  if @overall_cap is some(cap) { deducted = min(deducted, cap) }
  max(nearest(gross * max(land - deducted, 0), land), @minimum)
}

test "the amount owed matches the model" (story: Story) {
  expect story.owed().units == story.modelled_cents()

  // The minimum would hide most other mistakes.
  no_minimum = Story { ..story, minimum: 0 }
  expect no_minimum.owed().units == no_minimum.modelled_cents()
}

test "an unnamed cost changes nothing" (story: Story, claimed: Cents) {
  before = Story { ..story, minimum: 0 }
  fines = Bill { kind: :fines, claimed, whole_mine: none }
  expect Story { ..before, bills: [fines] + before.bills }.owed() == before.owed()
}

test "neither the company's workings nor the order of entry affect what's owed" (story: Story) {
  before = Story { ..story, minimum: 0 }
  deals = before.deals.reversed().map(deal => Deal { ..deal, reported: none })
  expect Story { ..before, deals, bills: before.bills.reversed(), stated: 0 }.owed()
    == before.owed()
}

test "giving ore to a related company pays the same as selling it at the benchmark" (story: Story) {
  gifts = story.deals.map(deal => Deal { ..deal, price: 0, is_related: true })
  sold = story.deals.map(deal => Deal { ..deal, price: 1_000_000, is_related: false })
  expect Story { ..story, deals: gifts, minimum: 0 }.owed()
    == Story { ..story, deals: sold, minimum: 0 }.owed()
}

test "each difference moves the royalty the way that its reason says" (story: Story) {
  for line in recalculate(story.to_case()).differences {
    expect match line.reason {
      :company_arithmetic(workings) => line.amount == workings - money(story.stated)
      :company_top_up(_) => line.amount < 0
      :minimum_payment(_) => line.amount > 0
      :rate(_, applied, agreed) => if agreed > applied {
        line.amount >= 0
      } else {
        line.amount <= 0
      }
      :land_quantity(_, reported, actual) => if actual > reported {
        line.amount >= 0
      } else {
        line.amount <= 0
      }
      else => line.amount >= 0
    }
  }
}

test "figures of any size are either worked out or refused" (
  deals: [(Quantity, Quantity, Price, Reported?)],
  bills: [(Kind, Amount, Amount?)],
  stated: Amount,
) {
  sold = deals.map(((ours, theirs, price, reported)) => Sale {
    ..sale(0, price),
    sources: [Source { area: "east", quantity: ours }, Source { area: "other", quantity: theirs }],
    reported,
  })

  claimed = bills.map(((kind, amount, whole)) => cost(kind.name, amount, whole))
  result = recalculate(case_of(sold, claimed, stated)) catch TooLarge {} { return }
  expect stated + result.differences.sum(line => line.amount) == result.owed
}
