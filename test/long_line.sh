#!/bin/sh
# A bound, and then a conflict, is carried along the whole of a line of 1,000 gaps.
set -eu
. "$(dirname "$0")/helpers.sh"

line_of_steps 1001 '00:00 to 00:00+30' '6m to 12m' > order
cat >> order <<END
departure: s0 at 01:00
promise: s1000 by 06:00+4
tick 500 change departure: s0 at 02:00
END
expect_exit 0 "$PROGRAM" order
expect_rows out 1 '^s1000 06:00+4 06:00+4 0m$'

# One more minute, and the conflict is the departure, every gap and the promise.
echo 'tick 900 change departure: s0 at 02:01' >> order
expect_exit 1 "$PROGRAM" order
expect_rows out 1002 '^line '
