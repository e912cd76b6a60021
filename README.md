# Land Agreement Mining Royalty

This program is for the lawyers of an Indigenous land council, who have received a mining company's
royalty statement and need an independent figure. You enter the mine's sales, the costs that the
company claimed, the agreement's terms, and *benchmarks*, which are the market prices that a sale to a
related company is tested against. The program works out what the traditional landowners are owed. It
also gives a *bridge*, which is a list that leads from the company's figure to that one, and explains
each difference.

It's a [library](#as-a-library), with a small command that drives it. On this page, "we" are the land
council, and "the land" is the land that the agreement covers.

## Checking a statement
A *case* is a file that holds one statement, and all that's needed to check it. To build the command
and run it on the example case, type these in this folder. You'll need Stet installed.

    stet build
    tmp/main examples/red-range.json

```
Red Range mine, July to September 2026
Amount owed       336,319.44
Company's figure  227,062.50
Understated by    109,256.94

Bridge
227,062.50  Company's figure
+28,525.00  Sale S-2: sold to a related company at 90, below the benchmark of 125
+44,450.00  Sale S-2: the agreement's rate is 3%, not 2%
+25,205.56  Sale S-3: 30,000 came from the land, not 20,000
 +3,356.48  Cost rail: 125,000.00 is over its cap
 +2,685.18  Cost port: 100,000.00 belongs to other land
 +5,034.72  Cost marketing fee: 187,500.00 isn't named in the agreement
336,319.44  Amount owed
```

The [whole report](examples/red-range.txt) goes on to show the workings. The command exits with 1 if
the case has a mistake, 2 if the arguments are wrong or the file can't be read, and 3 if the report
couldn't be written. Input that only might be a mistake gets a [warning](#warnings) in the report.

The main rules are proved for every case, and reading the file and printing the report are only tested.
[The last section](#whats-proved-and-whats-tested) says just what that covers.

If the royalty comes to less than the agreement's minimum payment, the company owes the rest as a
*top-up*. Some agreements let it take a top-up back out of later royalty, which is called *recouping*.
For a dispute over several statements, an [audit](#auditing-several-statements) adds recouping,
payments and interest, and works out what to demand.

## Terms to check against your agreement
Agreements differ on each of these, so check them before you rely on a figure. [NOTES.md](NOTES.md)
has the smaller rules.
- **Rates rise in steps.** The price at which a sale is valued picks one rate, which applies to all
  of that sale. Sliding and marginal scales, and rates set by a period's average price, aren't
  supported.
- **A quality discount lowers the price, but not the benchmark.** It needn't be named in the agreement,
  and has no cap but the price. A related company's sale is still valued at its benchmark or above.
- **Deductions are spread over the sales by value,** which matters when sales have different rates.
- **A whole mine's cost is shared by value.** The land bears its share of the value of the mine's
  sales, since tonnes of one product and ounces of another can't be added.
- **A cap's amount and the minimum payment apply to each statement, whatever its length.** Yearly
  caps aren't supported: one that's entered with quarterly statements is given every quarter. An
  unused deduction never carries forward, and a top-up does only in an audit that has `recoup_months`.
- **There are no credit notes.** A negative sale or cost is refused, so enter the final figures of
  the one that it corrects.
- **A correct top-up to the minimum is listed,** as two lines that cancel: the company's and ours.
- **Each sale is rounded.** A company that rounds only its total can be out by a cent or so for each
  sale, and the bridge lists that against its workings. One unit at 100.0991 and 5% comes to 5.01
  here, and to 5.00 that way.

## Entering a case
A case is one JSON file, for one statement. Start from [the example](examples/red-range.json).

| Field | What it holds |
|-|-|
| `title` | The report's heading. |
| `company_royalty` | The figure on the company's statement. |
| `agreement.land` | The areas that the agreement covers. |
| `agreement.rates` | For each product, steps of `from_price` and `percent`. They start from a price of 0, and the percent never falls. |
| `agreement.deductions` | Each category of cost that may be deducted, and its cap: `max_amount`, `max_percent_of_value` (of the land's sales), both (the lower applies), or `{}` for none. |
| `agreement.overall_cap` | Optional. A cap on all the deductions together. |
| `agreement.minimum_payment` | The minimum for this statement's period, which may be 0. |
| `other_land` | The mine's other areas, if it has any. |
| `benchmarks` | Prices by product and month. Every sale to a related company needs one, even a sale from other land. |
| `sales` | All of the mine's sales, each with an `id`, `month`, `product`, `is_related`, the invoiced `price` for one unit, and `sources`: the `quantity` that came from each `area`. |
| `sales[].discount` | Optional. What the invoice takes off the price of each unit, such as for being wet or below grade. What's left is the *net price*. In any sale, the discount may equal the price, but can't be above it or negative. |
| `sales[].reported` | The `quantity` that the company counted as the land's, and the `percent` that it applied. Leave this out if the statement left the sale out. |
| `sales[].reported.price` | The price at which the company valued the sale, if that wasn't the net price. Nothing more comes off it. The company may have used the benchmark itself, for instance. |
| `costs` | What the company deducted, each with a `category` and the amount `claimed`. |
| `costs[].whole_mine_cost` | For a cost that served the whole mine, its full amount. |
| `costs[].other_land_only` | `true` for a cost that served only other land, which then can't have a `whole_mine_cost`. A cost with neither is taken to be the land's alone. |

Money has up to 2 decimal places, and prices, discounts, quantities and percents have up to 4.

Names have to match exactly. Two names *look alike* if they're the same once capitals, white space
and invisible characters (including private-use ones) are ignored, and these marks are made plain:
- Unicode's dash punctuation and the minus sign (U+2212) look like `-`;
- U+2018, U+2019 and U+02BC look like `'`, and U+201C and U+201D like `"`.

Rather than guess what was meant, we refuse a case in which:
- a cost's category isn't in the agreement exactly, but looks like one that is;
- two of the agreement's categories look alike;
- two sale ids look alike; or
- an area of the land looks like an area of other land.

The message gives both names. In any refusal, a name has a code such as `<U+00A0>` for each invisible
character, unusual space or mark from that list.

**Any other difference makes a different name.** So a cost under "rails" is disallowed if the
agreement says "rail", and "S-1" and "S1" are two sales, with no warning. That goes for:
- a misspelling, or a hyphen that's missing, moved or typed as a space. A soft hyphen (U+00AD) or a
  Symbol font's (U+F02D) is invisible, and so counts as missing;
- a mark that isn't listed above, such as a prime (U+2032) or an accent (U+00B4) for an apostrophe;
- a similar letter from another alphabet, or an accented letter that's typed another way.

## How it's worked out
1. Only the part of each sale that came from the agreement's land is counted.
2. That's valued at the net price (the invoiced price less any discount), or at the benchmark if
   that's higher and the buyer is related.
3. The same price picks the sale's rate.
4. A cost is deducted only if its category is named, and only for the land's share, which is nothing
   if it served only other land. Each category's cap applies to that share, and then the overall cap.
5. Deductions take the same fraction off the royalty as they take off the value of the land's sales.
6. What's owed is that royalty or the minimum payment, whichever is more.

The report's table of sales shows the price from step 2. Under it, each of those sales that has a
discount gets a line, such as "Sale S-1: invoiced at 110, less a discount of 4".

The bridge redoes the company's own workings, and then corrects them one at a time: each sale's
quantity, price and rate, then the costs, and then the minimum. Corrections affect each other, so a
line's amount is what it adds after those above it. Another order would give the same total.
A named category has one line for all that belongs to other land. That includes each cost that served
only other land, even if no other land is listed or it sold nothing.

## Auditing several statements
To run the example audit, type this after you've built the command.

    tmp/main --audit examples/audit.json

```
Red Range mine, January to September 2025
As at               2026-10-30
Total royalty owed    8,500.00
Total interest          126.63
Total paid            7,540.00
Balance               1,086.63
Of which interest        86.63
Daily interest            0.33
```

The [whole report](examples/audit.txt) goes on with a row for each statement, the account, and each
statement's usual report. The exit codes are the same as for a case.

An audit is one JSON file. Start from [the example](examples/audit.json). Months are written 2026-07,
and dates 2026-07-31.

| Field | What it holds |
|-|-|
| `title`, `agreement`, `other_land`, `benchmarks` | The same as in a case. |
| `statements` | One or more, oldest first. Each has its period's first and last months (`from`, `to`), a `due` date, and `company_royalty`, `sales` and `costs` as a case does. Different statements may repeat a sale id. |
| `statements[].minimum_payment` | Optional. It replaces the agreement's. |
| `statements[].company_recouped` | Optional. What the company took off before stating its figure. |
| `recoup_months` | How many months a top-up can be recouped for. It's 0 if left out. |
| `payments` | Each a `date` and an `amount`, in any order. |
| `interest` | Yearly rates, each a `percent` that applies `from` a date, in rising order of date. |
| `as_at` | The date of our demand. |

**Recouping.** Each statement is first recalculated alone. Our top-up to its minimum, paid or not,
becomes a credit. A later statement may use that credit if its period ends at most `recoup_months`
after the top-up's period ends. It recoups all that it can, oldest credit first, but only out of
royalty above its own minimum. Its bridge starts by adding back what the company recouped, and ends by
taking off what we recoup. An audit knows of no top-up before its first statement, so start it early
enough to include any that the company recouped.

**The account.** Each amount owed is charged on its due date. The account's dates are due dates,
payment dates, starts of rates, and `as_at`, where it stops. From each date to the next, interest is
the unpaid royalty × the earlier date's rate × days / 365, also in leap years, to the nearest cent,
with halves going up. A payment clears unpaid interest first, and then royalty. Any excess earns
nothing, and meets later charges. Daily interest is one day's, at the rate on `as_at`.

**Refusals.** The whole audit is refused, with the period or date at fault where there's one, if:
- a statement would be refused alone, or has a sale outside its period;
- a period ends before it starts, or doesn't start the month after the previous one ends;
- a due date is before the last day of its period, or a due date or a payment is after `as_at`;
- the rates' dates don't rise, or no rate has started by the earliest due date; or
- a total is too large.

**Check the years in your dates.** A mistyped year in a due date or a payment, unless it's refused for
one of those reasons, changes the interest with no warning.

## Warnings
Some input might be honest, or might be a mistake. It's taken as entered, with the same figures and
exit code, and gets a line under "Check before relying on this", straight after the report's summary.
The lines are in the order below. An audit has one such section, with each statement's lines, led by
its period, and then the payments'. A report with no warnings has no such section.

**An entry that's made twice** counts twice. Each group of these has one line, in the order of their
first entries:

| Group | Its line |
|-|-|
| A sale's sources with the same area and quantity | Sale S-1: 50,000 from ML 101 is entered 2 times |
| Costs with the same category and `whole_mine_cost`, whatever was claimed, or identical costs that have none | Cost port: the whole mine's 400,000.00 is entered 2 times<br>Cost rail: 800,000.00 is entered 3 times |
| Payments with the same date and amount | Payment on 2026-01-11: 1,040.00 is entered 2 times |

There's no warning if a part that has to be the same differs at all, if a cost is repeated in another
statement, or if a sale is entered again under another id or in another statement.

**"The company may have recouped a top-up from before this audit"** is given for each statement in
which the company recouped more than we do, if its period ends at most `recoup_months` after the month
before the audit starts. The balance still demands the difference, so start the audit earlier to settle
it. The warning can't tell whether there was such a top-up, and never appears if `recoup_months` is 0
or left out. Nor does it appear for a later statement, whose figure an unseen top-up can still change:
the company may have used that credit first, and so had one of the audit's own left over.

**"Other land has no sales value, so it bears none of the whole mine's costs"** is given once for a
case or a statement, if a cost in a named category has a `whole_mine_cost`, and the whole mine's sales
are worth no more than the land's. That includes a mine that has no other land, or sold nothing.
There's no warning if only some of other land's sales are left out, or if they're entered too low,
though the land then bears too much of those costs.

## As a library
Add this folder to your project with `stet add DIR council/royalty`, and call `recalculate`. It reads
no files, and either returns a `Recalculation` or fails with a `Problem` or `TooLarge`.
For an `Audit`, call `examine`, which returns its `Findings` or fails with an `AuditProblem` or
`TooLarge`. `case_warnings` and `audit_warnings` give the [warnings](#warnings) without the report.
Read JSON with `read_case` or `read_audit`, which fail with the command's own refusals.
[royalty.stet](royalty.stet) lists all that you can use.

This program prints what a case owes, and why. Its project's limits need the line `may read case.json`.

```stet
import io
import council/royalty

fn main() {
  case = royalty.read_case(io.read("case.json"))
  result = royalty.recalculate(case)
  Console.print("{result.owed} is owed")
  for warning in royalty.case_warnings(case, result) {
    Console.print("Check: {royalty.describe_warning(warning)}")
  }

  for difference in result.differences {
    Console.print("{difference.amount}: {royalty.describe(difference.reason)}")
  }
}
```

There are two things to watch for in your own code.
- `json.decode` drops a misspelled cap with no warning, so too much may be deducted. `read_case` and
  `read_audit` refuse it.
- `describe` and `describe_warning` pass on a line break in a name, so a name could forge a line of
  what you print. The reports don't: they show U+FFFD in its place.

## What's proved, and what's tested
A rule that's *proved* holds for every input, and one that's *tested* has been tried on some. The three
rules in [the brief](SPEC.md) are proved, for a case and for each statement in an audit:
1. **A sale to a related company is never valued below its benchmark,** whatever its discount.
2. **Only deductions named in the agreement reduce the royalty, and the minimum payment still holds.**
   A sale's discount and an audit's recouping aren't deductions, and the minimum holds after those too.
3. **The listed differences add up exactly to the gap between the two figures.**

The lists below give the rest. To check it all, run `stet prove --thorough`, and then
`stet test --thorough --scripts`.

**These are proved** for every case that `recalculate` is given:
- It gives a figure for any case that's complete and [not too large](#the-limits-on-size). A case is
  *complete* if:
  - each area is in just one list, and no sale id is repeated;
  - no names look alike in the four ways above;
  - each related sale has its benchmark, and each product from the land has rates;
  - no discount is above its price; and
  - no cost of only other land has a `whole_mine_cost`.
- It refuses every incomplete case, and the reason that it gives is true of the case.
- It always ends, and doesn't crash unless the machine runs out of memory.

**These are proved** of [the amount owed](#how-its-worked-out):
- Rule 1 goes by the benchmark for the sale's product and month. It holds for the land's part, and
  for the whole sale, whichever land it came from, since that value sets the land's share of costs.
- Royalty is paid on exactly the quantity from the agreement's land, at the price in step 2 and the
  product's rate for that price. A higher price in step 2 never gets a lower rate.
- The deductions are exactly those of step 4, but never more than the company claimed, or than the
  land's sales are worth. So nothing is deducted that isn't named, is over a cap, or served only
  other land. The land bears at most its share of a whole mine's cost, to the nearest cent.
- Adding or removing costs that served only other land never changes what's owed, so long as both
  cases are complete and not too large.
- What's owed is the sales' royalty less those deductions, as in step 5, or else the minimum payment
  if that's more. Each rounding is the one that NOTES.md gives.

**These are proved** of the bridge:
- Each of these mistakes has one line, with its reason, its figures, and the amount by which
  correcting it moves the royalty. The only other lines are for a top-up to the minimum.
  - A sale was left out, or was counted though none of it came from the land.
  - Any other sale has a wrong quantity, price or rate. Each of the three has its own line.
  - Too much was deducted, in one category or in all. Each reason for that has its own line, which
    costs in the same category share. Claiming too little isn't counted as a mistake.
  - The company's figure doesn't follow from its own workings, however many slips are behind that.
- A company that used the net price gets no line for that sale's price, unless the buyer is related
  and that price is below the benchmark. This is proved for any case that's complete and not too large.
- The bridge is empty if the statement is correct and needs no top-up, and only then. A correct
  statement with a top-up has only the two lines for that. "Correct" means to the cent, rounded and
  with its deductions spread as ours are (see the terms above).

**These are proved** for every audit that `examine` is given:
- It refuses one that has any of the first four faults under "Refusals". So no statement falls due
  before the last day of its period.
- The reason for a refusal is true of the audit, unless it's that a total is too large, which is only
  tested.
- It gives findings for any audit that has none of those faults and is
  [not too large](#the-limits-on-size).
- It always ends, and doesn't crash unless the machine runs out of memory.

**These are proved** of an audit's findings:
- Each statement is first worked out as a single case, with its own minimum and with the company's
  recouping added back. The rules for a case hold for that result, and then we take off our recouping.
- No top-up is recouped twice or too late, and each statement recoups all that it can.
- Every statement still owes its minimum. Its bridge is the single case's, with a line at each end
  for any recouping, and adds up exactly.
- The account has exactly the dates given under "The account". Each date's days, rate, interest,
  charges, payments and balance follow the rules there, and so do the totals and the daily interest.
- The balance is exactly royalty owed, plus interest, less payments.
- Only overdue royalty earns interest, and interest never does. A company that had paid all that we
  find it owed, by each due date, is charged none.

**It's proved** that a case or an audit has each [warning](#warnings) just when its rule says, with the
right period, entry and count. Warnings are found from the finished figures, and can't change them.

**Where the proofs stop.** They go from a `Case` to a `Recalculation`, from an `Audit` to its
`Findings`, and from those to the warnings. They show that the code follows our reading of the brief,
and can't show that a real agreement reads the same way, or that what was entered is true. In
particular:
- Names that are found to look alike are proved to be refused. But the comparison itself, which
  ignores capitals, spaces, invisible characters and the styles of marks, is only tested.
- A cost, a source or a payment that's entered twice counts twice, with only a warning. If two costs
  give the same whole mine's bill as their `whole_mine_cost`, the land can bear its share of it twice.
- Recouping counts only the top-ups of the statements that are in the audit.

**These are only tested:**
- reading the file, the printed reports and the exit codes;
- the wording of reasons, refusals and warnings;
- the order of the cost categories, and that the warnings are in order and each is given once;
- that each line's amount has the sign that its reason suggests; and
- that what a line says of a cost is true of the case.

The printed totals, costs, bridge amounts and warnings are checked on generated cases, and a script
adds up the printed bridge for 100,000 sales. Another checks the printed account of 120,000 statements.

In case a claim misstates a rule, the workings, the amount owed and each line of the bridge are also
compared with a separate model. Its generated cases have several products, months, areas and rate
scales, discounts, and both kinds of cap. Recouping is compared with a model that keeps each credit
apart, and the account with one that goes through the calendar a day at a time.

**These are checked at run time,** as a case or an audit is read or built: the range of each number,
the order of each rate scale, that each date exists, that each sale has a source, and that an audit
has a statement.

### The limits on size
"Not too large" means within these limits.
- **A case:** no sale's quantity is over about 922 trillion, and the sales and the claimed costs each
  come to at most about 92 million billion. Count all of each sale, or the company's quantity if
  that's more, at the higher of our price and the company's.
- **An audit:** no statement is too large alone, all the sales (counted in that way) and minimums
  together come to at most a trillion, no interest rate is over 100%, and the payments come to at most
  about 92 million billion. Larger audits are only tested.
