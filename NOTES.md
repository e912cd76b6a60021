# Notes

## Open questions
1. **Should an accented letter look like itself when it's typed another way?** The "ṟ" of "Uluṟu" can
   be one character, or an "r" and then a mark, and a PDF may hold either. That isn't a capital, a
   space or an invisible character, so we take them for different names, though they print the same.

## Rules that must always hold
1. A sale to a related company is never valued below its benchmark.
2. We're paid on all the production from our land, and on nobody else's.
3. Only deductions named in the agreement reduce the royalty, and never by more than their caps.
4. A higher price never gets a lower rate.
5. We're never owed less than the minimum payment.
6. The listed differences add up exactly to the gap between the company's figure and ours.
7. The land bears only its share of a whole mine's cost, and the company gets every deduction that
   it's due.
8. Each mistake has its own line in the bridge. A correct statement has none, apart from the two for
   a top-up to the minimum.
9. A capital, a space or an invisible character never gets a named cost disallowed, a sale counted
   twice, or our land taken for someone else's.
10. A cost that served only other land never changes what we're owed.
11. What a line of the bridge says is true of the case.

## Other rules
- A sale's value is rounded up to the cent, so that rounding can't take it below its benchmark. A
  percentage cap is rounded down. Royalties and shares go to the nearest cent, with halves going up.
- The company's workings are redone with that same rounding, and with deductions spread in the same
  way. If it did either differently, the effect is in the bridge's first line, along with any other
  part of its figure that its workings don't explain.
- If the company stated exactly the minimum and its workings come to less, that first line is called
  its top-up.
- Mistakes in the landowners' favour are corrected too. A correction is listed even if it moves the
  royalty by nothing.
- An arm's-length sale keeps its price, even below the benchmark.
- A related sale from other land is also revalued, and needs a benchmark, since it affects the land's
  share of the mine's costs.
- The company is never allowed more of a cost than it claimed, and deductions stop at the value of
  the land's sales.
- Any part of a claim that's above the whole mine's cost has its own line, before other land's
  share. Other land has no share of a whole mine's cost unless it sold something.
- A letter looks like its capital in any alphabet. So "Straße" looks like "STRASSE", "ﬁ" like "fi",
  and the Turkish "ı" and "İ" like "i".
- The invisible characters are Unicode's control, format and default-ignorable ones, the empty
  Braille cell (U+2800), and the mark that's left where a picture was (U+FFFC).
- A case with both an exact repeat and names that look alike is refused for the repeat.
- A case is refused if it has an unknown or repeated field, an area that's in neither list or in
  both, a repeated sale id, a missing benchmark, a product from the land that has no rates, or a
  value or total above about 92 million billion (or 922 trillion, for a sale's quantity). That
  includes the totals partway through the bridge.
- A sale's month only picks its benchmark. Every sale and cost that's entered is taken to be in the
  statement's period, and in one currency.
