# Reviews

## 2027-01-07, at d17c909
**No bug found.**

### What I tried
- **A separate model,** written in exact fractions, on 3,000 random cases and 1,500 random audits.
  They had discounts, related sales, prices at a rate's step, both kinds of cap, shared costs,
  recouping, and payments and rates on the same day. The printed amounts owed, the number of bridge
  lines for each sale and the demand's totals all agreed, and every printed bridge added up.
- **Odd input:** exponents, quoted, huge and too-fine numbers, nulls, repeated and misspelled fields,
  bad months and dates, discounts and due dates at their limits, control characters in names, other
  encodings, and the example case cut short at every byte. Each was read rightly or refused.
- **The command and the library:** a link, a pipe, its own report as input, a full disk, and the
  README's sample as another project.
- **Size:** a million sales took 2.5 s. 4,000 areas, 5,000 rate steps, 500,000 costs, and a 50-year
  audit of 300,000 sales each took under a second.

### For the owner to decide
The first four follow the rules, but can put a wrong figure in a letter with no warning. "The case"
is examples/red-range.json, which owes 336,319.44, and "the audit" is examples/audit.json, whose
balance is 1,086.63.

1. **A pasted hyphen makes a different name.** In the case, rename "port" to "ship-loading", and give
   the cost a non-breaking hyphen (U+2011), as a PDF may. The report says that it "isn't named in the
   agreement", and that 344,375.00 is owed. A sale that's pasted again with that hyphen in "S-1" is
   counted twice. An accent typed another way does the same, which you've accepted, but no ticket
   mentions hyphens. Should they look alike?
2. **An audit that starts after a top-up shows an honest company as underpaying.** Drop the audit's
   first statement and its payment. Both rightful recoupings become underpayments, and the balance is
   2,777.11. README.md says to start early enough. Should the report say so too, when the company
   recouped in the first statement?
3. **Only sales are checked for being entered twice.** Repeat the audit's payment of 1,040, and the
   company has "Overpaid by 40.00". A repeated cost or source counts twice too. And if the case's port
   claim is entered as two of 200,000, each with the `whole_mine_cost` of 400,000, the land bears the
   whole 400,000 and not 300,000, so 333,634.26 is owed. Should exact repeats be pointed out?
4. **A discount has no cap, and a related sale gets none below its benchmark.** A discount of 110 on
   the case's S-1 leaves 206,550.00 owed, and no line of the bridge questions it. The other way
   round, S-2 at 125 less 35 is still valued at 125, even if it really was wet. That's the open
   question in NOTES.md.
5. **Some refusals don't name the month or the product.** In the audit, a second benchmark for
   2025-07 gets `"benchmarks.*.*, line 9": appears twice`, and a scale that starts from 1 gets
   `"agreement.rates.*, line 5"`, without the first statement's period that NOTES.md promises. No
   figure is at risk, and the line is enough to find it, unless the file is all on one line.

## 2027-01-07, at 8373162 (a second review, of what the first didn't try)
**No bug found.**

### What I tried
- **Every word and figure of the report,** against a new model in exact fractions, on 6,000 random
  cases and 6,000 random audits. They had figures from a cent to trillions, names that resemble
  numbers, and dates from the year 1 to the 9990s. All agreed, and each correction's sign fitted its
  reason. The half with no discounts printed the same bytes as b7f82c5, from before discounts.
- **Names:** about 3,500 pairs, with every letter against its capital, and every space, control and
  format character inside a name. All of those were refused. Line breaks, terminal escapes and
  direction overrides couldn't forge a line of the report.
- **Reading:** a month or a field repeated under another spelling, a cap that isn't an object, two
  files joined, one inside another, a case given as an audit and the reverse, and nesting a million
  deep. Each was refused. The largest amounts, prices and rates gave a report or "too large".
- **The library,** from another project: an audit built in code, saved as JSON and read back.
- **Size:** 600 statements with 4,000 areas and 1,000 categories took 3.4 s. 300,000 categories, and
  460,000 payments with 46,000 rates, each took under a second.

### For the owner to decide
None of these breaks a rule. "The case" (336,319.44) and "the audit" (1,086.63) are as above.

1. **In an audit, a `max_amount` cap and the minimum apply afresh to each statement, whatever its
   length.** Give the audit a rail cap of 10,000, as an agreement might for a year, and a rail cost of
   10,000 in each quarter. All 30,000 is allowed, and the company has "Overpaid by 530.00". Or split
   the first quarter into January, and February to March: the minimum of 2,000 is charged twice. A
   statement can have its own minimum, but not its own cap, and README.md doesn't give a cap's period.
   Is a yearly cap needed, or a line under "Terms to check"?
2. **Other land's sales set our share of costs, but the report shows only the mine's total.** Leave
   ML 207's 45,000 out of the case's S-3, as a statement to the landowners well might. The land bears
   the whole port cost, its line leaves the bridge, and 333,634.26 is owed. The same happens if that
   ore is a sale of its own with a discount of its whole price, and the report never names that sale.
   Should it warn when there's a `whole_mine_cost` and other land's sales are worth nothing?
3. **A mistyped year changes the interest with no warning.** With the third statement due on
   2026-10-30, and not 2025-10-30, there's no interest, and the balance is 960.00. With the last
   payment dated 2016-01-11, nine years before the first period, it's 1,062.37. Only the account's
   rows show either. Should a date that's far from its period be pointed out?
4. **The hyphen above isn't the only such character.** A curly apostrophe (U+2019) in a cost's
   "owner's levy", or a Symbol font's space (U+F020) after "port", also gets a named cost disallowed,
   and 344,375.00 is owed. One decision could cover them all.
5. **A misspelled cap can mislead.** For `"max_percent": 5`, the refusal asks "Did you mean
   max_amount?", which would make 5% into 5.00. And a library caller who uses `json.decode`, in place
   of the README's `json.decode_strict`, loses that cap with no warning, and gets 332,962.96.
6. **The library's `describe` passes on a line break in a sale's id,** so the README's sample can be
   made to print a forged line of the bridge. The command and `write_report` replace it.
