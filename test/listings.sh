#!/bin/sh
# However its steps are listed, a large order gets the same plan in under ten seconds.
set -eu
. "$(dirname "$0")/helpers.sh"

# Each listing is a file of the 1,000 steps' numbers.
seq 0 999 > in_order
{ seq 0 2 999; seq 1 2 999; } > evens_first
seq 999 -1 0 > reversed
awk 'BEGIN { srand(1) } { print int(rand() * 1000000), $1 }' in_order |
  sort -n | cut -d ' ' -f 2 > shuffled

# answer LISTING
# Puts the steps above the file called requirements, and saves the remedy as LISTING.remedy.
answer() {
  echo "listed $1"
  for_each 'step s@ 00:00 to 00:00+30' < "$1" | cat - requirements > order
  expect_exit 1 quickly "$PROGRAM" order

  # The line that has a step's hours moves with the listing.
  remedy | sed '/ hours: /s/^line [0-9]*//' | tr -s ' ' | sort > "$1.remedy"
}

# expect_same_answer ROW
expect_same_answer() {
  answer in_order
  expect_rows in_order.remedy 1 "$1"
  for listing in evens_first reversed shuffled; do
    answer $listing
    cmp in_order.remedy $listing.remedy
  done
}

# line_requirements GAP PROMISE ALLOWANCE
# Joins the steps in a line, and gives 50 of its gaps the allowance.
line_requirements() {
  gaps_in_line 1000 "$1"
  echo "promise: s999 by $2"
  seq 3 3 150 | for_each "allow g@ $3"
}

echo 'a line that misses its promise by 199 minutes'
line_requirements '10m to 20m' 19:11+6 '4m shorter' > requirements
expect_same_answer ' g150: s150 7m to 20m after s149 3m shorter$'

echo '500 batches, each a pick and then a pack'
awk 'BEGIN {
  for (i = 0; i < 500; i++) print "w" i ": s" (2 * i + 1) " 5m to 10m after s" (2 * i)
  for (i = 1; i < 500; i++) print "g" i ": s" (2 * i + 1) " at least 30m after s" (2 * i - 2)
  print "promise: s999 by 19:11+6"
  for (i = 1; i <= 50; i++) print "allow g" i " 4m shorter"
}' > requirements
expect_same_answer ' g50: s101 at least 27m after s98 3m shorter$'

echo 'the line, with no plan'
line_requirements '10m to 20m' 19:09+6 '4m shorter' > requirements
expect_same_answer '^Even with .* miss by 1m.$'

echo 'the line, with "exactly" gaps that move by blocks'
line_requirements 'exactly 10m' 19:11+6 '4m shorter in blocks of 2m' > requirements
expect_same_answer ' g150: s150 exactly 6m after s149 4m shorter$'

echo 'the line, hidden among loose gaps that skip steps'
awk 'BEGIN {
  srand(2)
  for (i = 2; i < 1000; i += 2) print "x" i ": s" i " at least 1m after s" int(rand() * i)
}' > requirements
line_requirements '10m to 20m' 19:11+6 '4m shorter' >> requirements
expect_same_answer ' g150: s150 7m to 20m after s149 3m shorter$'
