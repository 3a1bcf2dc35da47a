#!/bin/sh
# A plan takes under ten seconds, even with an allowance on everything.
set -eu

# Checks how many rows the plan has, and one of them.
expect_plan() {
  code=0
  timeout 10 "$PROGRAM" order > out || code=$?
  [ "$code" = 1 ] || { echo "exit $code"; exit 1; }
  sed '1,/^Settled/d' out | tr -s ' ' > plan
  [ "$(grep -c '^line ' plan)" = "$1" ]
  grep -q " $2\$" plan
}

# One truck carries 2,000 parcels. Those that pass an awk test of i are 30m late, and each has the
# same allow lines, with its number for @.
parcels() {
  echo "parcels: $*"
  awk -v allow="$2" 'BEGIN {
    print "step truck 06:00 to 18:00\ndeparture: truck at 12:00"
    for (i = 0; i < 2000; i++) {
      print "step parcel" i " 08:00 to 20:00"
      print "driving" i ": parcel" i " at least " ('"$1"' ? 90 : 30) "m after truck"
      print "promise" i ": parcel" i " by 13:00"
      lines = allow; gsub("@", i, lines); print lines
    }
  }' > order
}

# 1,000 steps in a line, given their gap, the promise, and the allow lines of each later step.
line() {
  echo "line: $*"
  awk -v gap="$1" -v promise="$2" -v allow="$3" 'BEGIN {
    for (i = 0; i < 1000; i++) print "step s" i " 00:00 to 00:00+30"
    print "promise: s999 by " promise
    for (i = 1; i < 1000; i++) {
      print "g" i ": s" i " " gap " after s" (i - 1)
      lines = allow; gsub("@", i, lines); print lines
    }
  }' > order
}

parcels 'i == 0' 'allow promise@ 2h later'
expect_plan 1 'parcel0 by 13:30 30m later'

line '10m to 20m' 22:27+6 'allow g@ 4m shorter\nallow s@ hours 1h later'
expect_plan 1 's1 7m to 20m after s0 3m shorter'

# It mustn't matter which allowances are needed, how many are, or which ends they move.
for late in '1 i == 1999' '286 i % 7 == 4' '2000 i >= 0'; do
  count=${late%% *}
  parcels "${late#* }" 'allow promise@ 2h later in blocks of 20m'
  expect_plan "$count" 'parcel1999 by 13:40 40m later'

  parcels "${late#* }" 'allow driving@ 1h shorter\nallow parcel@ hours 1h earlier'
  expect_plan "$count" 'parcel1999 at least 1h after truck 30m shorter'
done

line '10m to 20m' 03:55+4 'allow g@ 4m shorter\nallow g@ 4m longer'
expect_plan 999 's999 7m to 20m after s998 3m shorter'

line 'exactly 10m' 03:55+4 'allow g@ 4m shorter in blocks of 2m'
expect_plan 999 's999 exactly 6m after s998 4m shorter'
