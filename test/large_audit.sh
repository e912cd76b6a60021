#!/bin/sh
# Runs the built program, $PROGRAM, on an audit with a statement for every month that a date can have.
# Each month also has a benchmark, a payment and an interest rate, and no top-up ever lapses.
set -eu

# The first half are topped up from 40 to 100. The rest come to 150, and so each recoups 50. Every
# statement is due on its month's last day, and is paid 100 on the 14th of the next. The last one has
# no next month, so it's paid on its due date, which is also the date of the demand.
awk -v count="${MONTHS:-120000}" '
  function month(i) { return sprintf("%04d-%02d", int(i / 12), i % 12 + 1) }
  function last_day(i,  year, is_leap) {
    year = int(i / 12)
    is_leap = year % 4 == 0 && (year % 100 != 0 || year % 400 == 0)
    return month(i) "-" substr("31" (28 + is_leap) "31303130313130313031", i % 12 * 2 + 1, 2)
  }
  function paid_on(i) { return i < count - 1 ? month(i + 1) "-14" : last_day(i) }
  function comma(i) { return i < count - 1 ? "," : "" }
  BEGIN {
    print "{\"title\": \"Large\", \"recoup_months\": " count ", \"as_at\": \"" last_day(count - 1) "\","
    print "\"agreement\": {\"land\": [\"east\"], \"minimum_payment\": 100, \"deductions\": {},"
    print "  \"rates\": {\"ore\": [{\"from_price\": 0, \"percent\": 5}]}}, \"benchmarks\": {\"ore\": {"
    for (i = 0; i < count; i++) print "\"" month(i) "\": " (i < count / 2 ? 80 : 300) comma(i)
    print "}}, \"statements\": ["
    for (i = 0; i < count; i++) {
      print "{\"from\": \"" month(i) "\", \"to\": \"" month(i) "\", \"due\": \"" last_day(i) "\","
      print "\"company_royalty\": 100, \"costs\": [], \"sales\": [{\"id\": \"S-1\", \"price\": 1,"
      print "\"month\": \"" month(i) "\", \"product\": \"ore\", \"is_related\": true,"
      print "\"sources\": [{\"area\": \"east\", \"quantity\": 10}]}]}" comma(i)
    }
    print "], \"payments\": ["
    for (i = 0; i < count; i++) {
      print "{\"date\": \"" paid_on(count - 1 - i) "\", \"amount\": 100}" comma(i)
    }
    print "], \"interest\": ["
    for (i = 0; i < count; i++) print "{\"from\": \"" last_day(i) "\", \"percent\": 0.2}" comma(i)
    print "]}"
  }' > audit.json

"$PROGRAM" --audit audit.json > report

# Checks the account as the company would, from what's printed, in cents.
awk -v count="${MONTHS:-120000}" '
  function whole(text) { gsub(/[,.]/, "", text); return text + 0 }
  function fail(message) { print message; failed = 1; exit 1 }
  /^Total royalty owed/ { owed = whole($NF) }
  /^Balance/ { demanded = whole($NF) }
  /^Recouped from/ { recouped -= whole($NF) }
  /^[0-9]+-[0-9]+-[0-9]+ / {
    rows++
    if (whole($5) != int((whole($4) * whole($2) * 2 + 182500) / 365000)) fail("interest: " $0)
    balance += whole($5) + whole($6) - whole($7)
    if (whole($8) != balance) fail("balance: " $0)
  }
  END {
    if (failed) exit 1
    if (rows != 2 * count - 1 || owed != count * 10000 || recouped != count * 2500 ||
        balance != demanded || demanded <= 0) {
      fail(rows " rows end at " balance ", with " owed " owed, " recouped " recouped, " demanded " demanded")
    }
  }' report

code=0
"$PROGRAM" --audit audit.json > /dev/full 2> error || code=$?
[ "$code" = 3 ] || { echo "a lost report exited with $code: $(cat error)"; exit 1; }
