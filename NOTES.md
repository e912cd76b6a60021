# Notes

There are no open questions.

## Rules that must always hold
1. A sale to a related company is never valued below its benchmark, whatever its discount.
2. We're paid on all the production from our land, and on nobody else's.
3. Only deductions named in the agreement reduce the royalty, and never by more than their caps.
   Recouping isn't a deduction: it gives back a top-up that we were already owed. Nor is a sale's
   discount: it's a part of the price that the buyer never paid.
4. A sale that's valued at a higher price never gets a lower rate.
5. We're never owed less than the minimum payment, even after recouping.
6. The listed differences add up exactly to the gap between the company's figure and ours.
7. The land bears only its share of a whole mine's cost, and a cost that served only other land never
   changes what we're owed. The company gets every deduction that it's due.
8. Each mistake has its own line in the bridge, and what each line says is true of the case. What the
   company did rightly, such as applying a discount, has no line, apart from the two for a top-up to
   the minimum and, in an audit, those for the company's recouping and ours.
9. A capital, a space, an invisible character, or the style of a dash or an apostrophe never gets a
   named cost disallowed, a sale counted twice, or our land taken for someone else's.
10. No top-up is recouped twice or too late.
11. An audit's balance is exactly royalty owed, plus interest, less payments.
12. Only overdue royalty earns interest, and no statement falls due before the last day of its period.
    Interest never earns interest.
13. Each warning appears exactly when its rule in README.md says, and never changes a figure, the rest
    of the report or the exit code.

## Other rules
These are the ones that neither SPEC.md nor README.md gives.

### Figures
- A sale's value is rounded up to the cent, so that rounding can't take it below its benchmark. A
  percentage cap is rounded down. Royalties and shares go to the nearest cent, with halves going up.
- In a single case, a sale's month only picks its benchmark.
- Every cost is taken to be in its statement's period, and all money to be in one currency.

### The report
- The company's workings are redone with our rounding, and with deductions spread in our way. If it
  did either differently, the effect is in the bridge's first line, along with any other part of its
  figure that its workings don't explain. If it stated exactly the minimum and its workings come to
  less, that line is called its top-up.
- Mistakes in the landowners' favour are corrected too. A correction is listed even if it moves the
  royalty by nothing.
- The bridge says that a sale was "sold to a related company at" a price only if the company used the
  net price, which is the invoiced price less the discount, and that's the price it gives. For any
  other price, even the invoiced one, it says what the price should be.
- Any part of a claim that's above the whole mine's cost has its own line, before other land's share.
- A related sale's discount has its line under the table of sales even if the benchmark overrides it.
  A discount of 0 has no line.
- A repeat gets its warning even if it moves no figure, as with an amount of 0 or a cost that isn't
  named. So does a source from other land. A cost that's `other_land_only` isn't a repeat of one that
  isn't, though their warnings would read the same.

### Names
- A letter looks like its capital in any alphabet. So "Straße" looks like "STRASSE", "ﬁ" like "fi",
  and the Turkish "ı" and "İ" like "i".
- The invisible characters are Unicode's control, format, private-use and default-ignorable ones, the
  empty Braille cell (U+2800), and the mark that's left where a picture was (U+FFFC).

### Refusals
- A file with an unknown or repeated field is refused, and the field is named. Another is suggested
  only if what was typed has its letters, in any order or with one left out, whatever the capitals,
  hyphens, underscores and spaces. So "titel" gets "title", but "max_percent" and "min_amount" get
  nothing.
- A case with both an exact repeat of a name and names that look alike is refused for the repeat.
- A case is refused as too large if a value or a total is above about 92 million billion (or 922
  trillion, for a sale's quantity). That includes the totals partway through the bridge.
- An audit is refused as too large if a statement is, or if any of these is above about 92 million
  billion: a company's figure plus what it recouped, the total royalty, interest or payments, the
  daily interest, or the balance on any date.
- A mistake that's found while reading an audit's agreement has no period. One that's found later,
  such as two categories that look alike, is given with the first statement's period.

### An audit's account
- An audit has to list its `payments`, even if there are none. An interest rate can't be negative,
  but may be over 100%.
- Due dates needn't be in order, and may be the same.
- The account has one row for each date, with that date's charges and payments added up. A row's
  days, rate and interest are for the time since the row above. Interest is rounded at every row,
  even one for a payment of nothing or a rate that's the same as the last.
- A rate that starts after `as_at` has no row and no effect. A payment may come before the first
  rate, and a row with no rate shows "-".
