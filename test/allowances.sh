#!/bin/sh
# A plan takes under ten seconds, even with an allowance on everything, or with the largest ones.
set -eu
. "$(dirname "$0")/helpers.sh"

# expect_plan COUNT ROW
# Checks how many rows the order's plan has, and how one of them ends.
expect_plan() {
  expect_exit 1 quickly "$PROGRAM" order
  remedy > plan
  expect_rows plan "$1" '^line '
  expect_rows plan 1 " $2\$"
}

# late_parcels FIRST SPACING ALLOW_LINES
# Writes an order of 2,000 parcels, each with the same allow lines and its number for @. Parcel
# FIRST is 30m late, and so is one in every SPACING after it.
late_parcels() {
  echo "parcels: $*"
  {
    for parcel in $(seq 0 1999); do
      if [ $((parcel % $2)) = "$1" ]; then echo 90m; else echo 30m; fi
    done | truck_of_parcels
    echo 'departure: truck at 12:00'
    seq 0 1999 | for_each "$3"
  } > order
}

# late_line GAP PROMISE ALLOW_LINES
# Writes an order of 1,000 steps in a line, with the same allow lines for all but the first.
late_line() {
  echo "line: $*"
  {
    line_of_steps 1000 '00:00 to 00:00+30' "$1"
    echo "promise: s999 by $2"
    seq 1 999 | for_each "$3"
  } > order
}

# huge_line STRIDE GAP REQUIREMENTS...
# Writes an order of 200 steps in a line that lasts for centuries.
huge_line() {
  echo "huge line: $*"
  line_of_steps 200 '00:00 to 00:00+600000' "$2" "$1" > order
  shift 2
  printf '%s\n' "$@" >> order
}

# expect_late_parcels_give FIRST SPACING COUNT
# The plan has a row for each of the COUNT late parcels, whether its promise gives or its drive.
expect_late_parcels_give() {
  late_parcels "$1" "$2" 'allow promise@ 2h later in blocks of 20m'
  expect_plan "$3" 'parcel1999 by 13:40 40m later'

  late_parcels "$1" "$2" 'allow driving@ 1h shorter\nallow parcel@ hours 1h earlier'
  expect_plan "$3" 'parcel1999 at least 1h after truck 30m shorter'
}

# Only the first allowance is needed.
late_parcels 0 2000 'allow promise@ 2h later'
expect_plan 1 'parcel0 by 13:30 30m later'

late_line '10m to 20m' 22:27+6 'allow g@ 4m shorter\nallow s@ hours 1h later'
expect_plan 1 's1 7m to 20m after s0 3m shorter'

# It mustn't matter which allowances are needed, how many are, or which ends they move.
expect_late_parcels_give 1999 2000 1  # the last parcel
expect_late_parcels_give 4 7 286      # every seventh
expect_late_parcels_give 0 1 2000     # all of them

late_line '10m to 20m' 03:55+4 'allow g@ 4m shorter\nallow g@ 4m longer'
expect_plan 999 's999 7m to 20m after s998 3m shorter'

late_line 'exactly 10m' 03:55+4 'allow g@ 4m shorter in blocks of 2m'
expect_plan 999 's999 exactly 6m after s998 4m shorter'

# Nor must it matter how large they are. With a stride of 77, the steps that share a gap are listed
# far apart.
for stride in 1 77; do
  huge_line $stride '24000h to 48000h' 'promise: s199 by 00:01+149000'
  seq 3 3 150 | for_each 'allow g@ 1000000000m shorter' >> order
  expect_plan 50 'g150: s150 1m to 48000h after s149 23999h59m shorter'
  expect_rows plan 49 ' 24000h shorter$'

  # The gaps have to lose an odd number of minutes in even blocks, so the last can't move whole.
  huge_line $stride 'exactly 24000h' 'departure: s0 at 00:00' 'promise: s199 at 00:01+149000'
  seq 3 3 150 | for_each 'allow g@ 1000000000m shorter in blocks of 2m' >> order
  expect_plan 50 'g150: s150 0m to 24000h after s149 24000h shorter'
  expect_rows plan 49 ' exactly 0m after .* 24000h shorter$'
done
