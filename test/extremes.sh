#!/bin/sh
# The largest time, duration and tick are answered, even on the worst networks.
set -eu
. "$(dirname "$0")/helpers.sh"

cat > order <<END
step first 00:00 to 10:40+694444
step last 00:00 to 10:40+694444
tick 72057594037927936 add wait: last at least 1000000000m after first
END
for network in '--loss 99 --delay 100' '--loss 0 --delay 100 --repeat 99'; do
  expect_exit 0 "$PROGRAM" order $network
  expect_rows out 1 '^last 10:40+694444 10:40+694444 0m$'
done

# An end stops at a billion minutes, which is just far enough.
cat >> order <<END
tick 72057594037927936 add promise: last by 00:01
allow promise 1000000000m later
END
expect_exit 1 "$PROGRAM" order
grep -qx 'line 4  promise: last by 10:40+694444  16666666h39m later' out
