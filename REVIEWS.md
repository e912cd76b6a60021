# Reviews

## 2027-01-07, at d17c909
**No bug found.**

### What I tried
- **A separate model,** written in exact fractions, on 3,000 random cases and 1,500 random audits.
  They had discounts, related sales, prices at a rate's step, both kinds of cap, shared costs,
  recouping, and payments and rates on the same day. The printed amounts owed, the number of bridge
  lines for each sale and the demand's totals all agreed, and every printed bridge added up.
- **Odd input:** exponents, quoted, huge and too-fine numbers, nulls, repeated and misspelled fields,
  bad months and dates, discounts and due dates at their limits, control characters in names, other
  encodings, and the example case cut short at every byte. Each was read rightly or refused.
- **The command and the library:** a link, a pipe, its own report as input, a full disk, and the
  README's sample as another project.
- **Size:** a million sales took 2.5 s. 4,000 areas, 5,000 rate steps, 500,000 costs, and a 50-year
  audit of 300,000 sales each took under a second.

### For the owner to decide
The first four follow the rules, but can put a wrong figure in a letter with no warning. "The case"
is examples/red-range.json, which owes 336,319.44, and "the audit" is examples/audit.json, whose
balance is 1,086.63.

1. **A pasted hyphen makes a different name.** In the case, rename "port" to "ship-loading", and give
   the cost a non-breaking hyphen (U+2011), as a PDF may. The report says that it "isn't named in the
   agreement", and that 344,375.00 is owed. A sale that's pasted again with that hyphen in "S-1" is
   counted twice. An accent typed another way does the same, which you've accepted, but no ticket
   mentions hyphens. Should they look alike?
2. **An audit that starts after a top-up shows an honest company as underpaying.** Drop the audit's
   first statement and its payment. Both rightful recoupings become underpayments, and the balance is
   2,777.11. README.md says to start early enough. Should the report say so too, when the company
   recouped in the first statement?
3. **Only sales are checked for being entered twice.** Repeat the audit's payment of 1,040, and the
   company has "Overpaid by 40.00". A repeated cost or source counts twice too. And if the case's port
   claim is entered as two of 200,000, each with the `whole_mine_cost` of 400,000, the land bears the
   whole 400,000 and not 300,000, so 333,634.26 is owed. Should exact repeats be pointed out?
4. **A discount has no cap, and a related sale gets none below its benchmark.** A discount of 110 on
   the case's S-1 leaves 206,550.00 owed, and no line of the bridge questions it. The other way
   round, S-2 at 125 less 35 is still valued at 125, even if it really was wet. That's the open
   question in NOTES.md.
5. **Some refusals don't name the month or the product.** In the audit, a second benchmark for
   2025-07 gets `"benchmarks.*.*, line 9": appears twice`, and a scale that starts from 1 gets
   `"agreement.rates.*, line 5"`, without the first statement's period that NOTES.md promises. No
   figure is at risk, and the line is enough to find it, unless the file is all on one line.
