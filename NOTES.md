# Notes

## Open questions
1. **Should the warning of a top-up from before the audit last longer than `recoup_months`?** Say that
   it's 6, and two quarters are each topped up by 400, which the company rightly recoups in the third
   and the fourth. An audit that starts with the second recoups its 400 in the third. It then demands
   400 for the fourth, with no warning, since that ends nine months after the month before the audit.
   We warn only when the rule says, and README.md gives this limit.

## Rules that must always hold
1. A sale to a related company is never valued below its benchmark, whatever its discount.
2. We're paid on all the production from our land, and on nobody else's.
3. Only deductions named in the agreement reduce the royalty, and never by more than their caps.
   Recouping isn't a deduction: it gives back a top-up that we were already owed. Nor is a sale's
   discount: it's a part of the price that the buyer never paid.
4. A sale that's valued at a higher price never gets a lower rate.
5. We're never owed less than the minimum payment, even after recouping.
6. The listed differences add up exactly to the gap between the company's figure and ours.
7. The land bears only its share of a whole mine's cost, and the company gets every deduction that
   it's due.
8. Each mistake has its own line in the bridge. A correct statement has none, apart from the two for
   a top-up to the minimum and, in an audit, those for the company's recouping and ours.
9. A capital, a space, an invisible character, or the style of a dash or an apostrophe never gets a
   named cost disallowed, a sale counted twice, or our land taken for someone else's.
10. A cost that served only other land never changes what we're owed.
11. What a line of the bridge says is true of the case.
12. No top-up is recouped twice or too late.
13. An audit's balance is exactly royalty owed, plus interest, less payments.
14. Only overdue royalty earns interest. Interest never does.
15. A company that applied a discount rightly gets no line in the bridge for it.
16. No statement in an audit falls due before the last day of its period.
17. Each warning appears exactly when its rule in README.md says, and never changes a figure or the
    exit code. Warnings add their own section to a report, and change nothing else in it.

## Other rules
- A sale's value is rounded up to the cent, so that rounding can't take it below its benchmark. A
  percentage cap is rounded down. Royalties and shares go to the nearest cent, with halves going up.
- The company's workings are redone with that same rounding, and with deductions spread in the same
  way. If it did either differently, the effect is in the bridge's first line, along with any other
  part of its figure that its workings don't explain.
- If the company stated exactly the minimum and its workings come to less, that first line is called
  its top-up.
- Mistakes in the landowners' favour are corrected too. A correction is listed even if it moves the
  royalty by nothing.
- An arm's-length sale keeps its price less its discount, even below the benchmark.
- The bridge says that a sale was "sold to a related company at" a price only if the company used the
  invoiced price less the discount, and that's the price it gives. For any other price, even the one
  before the discount, it says what the price should be.
- A related sale's discount has its line under the table of sales even if the benchmark overrides it.
  A discount of 0 has no line.
- A discount above its price is refused even if the sale is from other land, or has a benchmark.
- A related sale from other land is also revalued, and needs a benchmark, since it affects the land's
  share of the mine's costs.
- The company is never allowed more of a cost than it claimed, and deductions stop at the value of
  the land's sales.
- Any part of a claim that's above the whole mine's cost has its own line, before other land's
  share. Other land has no share of a whole mine's cost unless it sold something.
- A letter looks like its capital in any alphabet. So "Straße" looks like "STRASSE", "ﬁ" like "fi",
  and the Turkish "ı" and "İ" like "i".
- The invisible characters are Unicode's control, format, private-use and default-ignorable ones, the
  empty Braille cell (U+2800), and the mark that's left where a picture was (U+FFFC).
- A case with both an exact repeat and names that look alike is refused for the repeat.
- A repeat gets its warning even if it moves no figure, as with an amount of 0 or a cost that isn't
  named. So does a source from other land. A cost that's `other_land_only` isn't a repeat of one that
  isn't, though their warnings would read the same.
- A case is refused if it has an unknown or repeated field, an area that's in neither list or in
  both, a repeated sale id, a missing benchmark, a product from the land that has no rates, or a
  value or total above about 92 million billion (or 922 trillion, for a sale's quantity). That
  includes the totals partway through the bridge.
- The refusal of an unknown field names it. It suggests a field only if what was typed has that
  field's letters, in any order or with one left out, whatever its capitals, hyphens, underscores and
  spaces. So "titel" gets "title", but "max_percent" and "min_amount" get nothing.
- In a single case, a sale's month only picks its benchmark. An audit also refuses a sale that's
  outside its statement's period. Every cost is taken to be in that period, and all money to be in
  one currency.
- In an audit, the bridge's lines from the company's workings to the minimum are those of a single
  case whose figure is what the company stated plus what it recouped.
- An audit has to list its `payments`, even if there are none. An interest rate can't be negative,
  but may be over 100%.
- Due dates needn't be in order, and may be the same.
- The account has one row for each date, with that date's charges and payments added up. A row's
  days, rate and interest are for the time since the row above. Interest is rounded at every row,
  even one for a payment of nothing or a rate that's the same as the last.
- A rate that starts after `as_at` has no row and no effect. A payment may come before the first
  rate, and a row with no rate shows "-".
- An audit is too large if a statement is, or if any of these is above about 92 million billion: a
  company's figure plus what it recouped, the total royalty, interest or payments, the daily
  interest, or the balance on any date.
- A mistake that's found while reading an audit's agreement has no period. One that's found later,
  such as two categories that look alike, is given with the first statement's period.
