#!/bin/sh
# Runs the built program, $PROGRAM, on far more sales than a statement has. Each sale needs all three
# corrections, has a discount, and comes with a cost in a category of its own.
set -eu

awk -v count="${SALES:-100000}" 'BEGIN {
  print "{\"title\": \"Large\", \"company_royalty\": " count * 6 ", \"other_land\": [\"other\"],"
  print "\"agreement\": {\"land\": [\"east\"], \"minimum_payment\": 0, \"deductions\": {},"
  print "  \"rates\": {\"ore\": [{\"from_price\": 0, \"percent\": 5}]}},"
  print "\"benchmarks\": {\"ore\": {\"2026-07\": 100}}, \"sales\": ["
  for (i = 1; i <= count; i++) {
    print "{\"id\": \"S" i "\", \"month\": \"2026-07\", \"product\": \"ore\", \"is_related\": true,"
    print "\"price\": 84, \"discount\": 4, \"reported\": {\"quantity\": 5, \"percent\": 2},"
    print "\"sources\": ["
    print "{\"area\": \"east\", \"quantity\": 10}, {\"area\": \"other\", \"quantity\": 7}]}"
    if (i < count) print ","
  }
  print "], \"costs\": ["
  for (i = 1; i <= count; i++) {
    print "{\"category\": \"fee " i "\", \"claimed\": 100}" (i < count ? "," : "")
  }
  print "]}"
}' > case.json

"$PROGRAM" case.json > report

# Adds up the bridge as it's printed, in cents. Each sale should pay 50, and have four differences.
awk -v count="${SALES:-100000}" '
  $0 == "Bridge" { in_bridge = 1; next }
  !in_bridge { next }
  { cents = $1; gsub(/[,.]/, "", cents) }
  /Amount owed/ { owed = cents + 0; exit }
  { sum += cents; lines++ }
  END {
    if (owed != count * 5000 || sum != owed || lines != count * 4 + 1) {
      print "owed " owed " cents, and the bridge has " lines " lines that come to " sum
      exit 1
    }
  }' report

lines=$(grep -c ': invoiced at 84, less a discount of 4$' report || true)
[ "$lines" = "${SALES:-100000}" ] || { echo "$lines sales have a line for their discount"; exit 1; }

code=0
"$PROGRAM" case.json > /dev/full 2> error || code=$?
[ "$code" = 3 ] || { echo "a lost report exited with $code: $(cat error)"; exit 1; }

# The last sale's id looks like the first one's.
sed "s/\"S${SALES:-100000}\"/\"s 1\"/" case.json > pasted.json
code=0
"$PROGRAM" pasted.json > report 2> error || code=$?
[ "$code" = 1 ] && [ ! -s report ] && grep -qF '"S1" and "s 1" look alike' error ||
  { echo "ids that look alike exited with $code: $(cat error)"; exit 1; }

# Every sale has its source entered twice, which is no reason to refuse the case.
sed 's/"other", "quantity": 7/"east", "quantity": 10/' case.json > repeated.json
"$PROGRAM" repeated.json > report
lines=$(grep -c ': 10 from east is entered 2 times$' report || true)
[ "$lines" = "${SALES:-100000}" ] || { echo "$lines sales have a warning"; exit 1; }

# The last cost has an unknown field.
sed "s/\"fee ${SALES:-100000}\"/&, \"note\": 1/" case.json > noted.json
code=0
"$PROGRAM" noted.json > report 2> error || code=$?
[ "$code" = 1 ] && [ ! -s report ] && grep -qF "note isn't allowed here" error ||
  { echo "an unknown field exited with $code: $(cat error)"; exit 1; }
