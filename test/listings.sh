#!/bin/sh
# However its steps are listed, a large order gets the same plan in under ten seconds.
set -eu

# Lists the 1,000 steps in the order of an awk expression in i, and saves what follows the "No".
answer() {
  awk "BEGIN { srand(1); for (i = 0; i < 1000; i++) print int($1), \"s\" i }" | sort -n |
    awk '{ print "step " $2 " 00:00 to 00:00+30" }' | cat - requirements > order
  code=0
  timeout 10 "$PROGRAM" order > out || code=$?
  [ "$code" = 1 ] || { echo "listed by $1: exit $code"; exit 1; }

  # The line that has a step's hours moves with the listing.
  sed '1,/^Settled/d; / hours: /s/^line [0-9]*//' out | tr -s ' ' | sort > "$2"
}

expect_same_answer() {
  answer i in_order
  grep -q "$1" in_order
  for listing in 'i % 2 * 1000 + i' '-i' 'rand() * 1000000'; do
    answer "$listing" listed
    cmp in_order listed
  done
}

echo 'a line that misses its promise by 199 minutes'
awk 'BEGIN {
  for (i = 1; i < 1000; i++) print "g" i ": s" i " 10m to 20m after s" (i - 1)
  print "promise: s999 by 19:11+6"
  for (i = 1; i <= 50; i++) print "allow g" (3 * i) " 4m shorter"
}' > line
cp line requirements
expect_same_answer ' g150: s150 7m to 20m after s149 3m shorter$'

echo '500 batches, each a pick and then a pack'
awk 'BEGIN {
  for (i = 0; i < 500; i++) print "w" i ": s" (2 * i + 1) " 5m to 10m after s" (2 * i)
  for (i = 1; i < 500; i++) print "g" i ": s" (2 * i + 1) " at least 30m after s" (2 * i - 2)
  print "promise: s999 by 19:11+6"
  for (i = 1; i <= 50; i++) print "allow g" i " 4m shorter"
}' > requirements
expect_same_answer ' g50: s101 at least 27m after s98 3m shorter$'

echo 'the line, with no plan'
sed 's/19:11/19:09/' line > requirements
expect_same_answer '^Even with .* miss by 1m.$'

echo 'the line, with "exactly" gaps that move by blocks'
sed 's/10m to 20m/exactly 10m/; s/shorter/& in blocks of 2m/' line > requirements
expect_same_answer ' g150: s150 exactly 6m after s149 4m shorter$'

echo 'the line, hidden among loose gaps that skip steps'
awk 'BEGIN {
  srand(2)
  for (i = 2; i < 1000; i += 2) print "x" i ": s" i " at least 1m after s" int(rand() * i)
}' | cat - line > requirements
expect_same_answer ' g150: s150 7m to 20m after s149 3m shorter$'
