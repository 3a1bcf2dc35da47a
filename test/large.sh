#!/bin/sh
# Runs the built program on a very long order, on the largest numbers, and on the worst network.
set -eu

awk 'BEGIN {
  for (i = 0; i <= 1000; i++) print "step s" i " 00:00 to 00:00+30"
  for (i = 1; i <= 1000; i++) print "gap" i ": s" i " 6m to 12m after s" (i - 1)
  print "departure: s0 at 01:00"
  print "promise: s1000 by 06:00+4"
  print "tick 500 change departure: s0 at 02:00"
}' > long
"$PROGRAM" long > out
grep -q '^s1000  *06:00+4  *06:00+4  *0m$' out

# One more minute, and the conflict is the departure, every gap and the promise.
echo 'tick 900 change departure: s0 at 02:01' >> long
code=0
"$PROGRAM" long > out || code=$?
[ "$code" = 1 ]
[ "$(grep -c '^line ' out)" = 1002 ]

cat > extreme <<END
step first 00:00 to 10:40+694444
step last 00:00 to 10:40+694444
tick 72057594037927936 add wait: last at least 1000000000m after first
END
for network in '--loss 99 --delay 100' '--loss 0 --delay 100 --repeat 99'; do
  "$PROGRAM" extreme $network > out
  grep -q '^last  *10:40+694444  *10:40+694444  *0m$' out
done

# An end stops at a billion minutes, which is just far enough.
echo 'tick 72057594037927936 add promise: last by 00:01' >> extreme
echo 'allow promise 1000000000m later' >> extreme
code=0
"$PROGRAM" extreme > out || code=$?
[ "$code" = 1 ]
grep -q '^line 4  promise: last by 10:40+694444  16666666h39m later$' out

# 200 steps in a line, with 50 allowances of the largest size, have to take under ten seconds. With
# a stride of 77, the steps that share a gap are listed far apart.
for stride in 1 77; do
  awk -v stride=$stride 'BEGIN {
    for (i = 0; i < 200; i++) print "step s" (i * stride % 200) " 00:00 to 00:00+600000"
    for (i = 1; i < 200; i++) print "gap" i ": s" i " 24000h to 48000h after s" (i - 1)
    print "promise: s199 by 00:01+149000"
    for (i = 1; i <= 50; i++) print "allow gap" (3 * i) " 1000000000m shorter"
  }' > allowing
  code=0
  timeout 10 "$PROGRAM" allowing > out || code=$?
  [ "$code" = 1 ]
  [ "$(grep -c ' 24000h shorter$' out)" = 49 ]
  grep -q ' gap150: s150 1m to 48000h after s149  *23999h59m shorter$' out
done

# The same holds in blocks, where each "exactly" that gives takes one more trial. The gaps have to
# lose an odd number of minutes in even blocks, so the last can't move whole.
for stride in 1 77; do
  awk -v stride=$stride 'BEGIN {
    for (i = 0; i < 200; i++) print "step s" (i * stride % 200) " 00:00 to 00:00+600000"
    for (i = 1; i < 200; i++) print "gap" i ": s" i " exactly 24000h after s" (i - 1)
    print "departure: s0 at 00:00"
    print "promise: s199 at 00:01+149000"
    for (i = 1; i <= 50; i++) print "allow gap" (3 * i) " 1000000000m shorter in blocks of 2m"
  }' > blocks
  code=0
  timeout 10 "$PROGRAM" blocks > out || code=$?
  [ "$code" = 1 ]
  [ "$(grep -c ' exactly 0m after .* 24000h shorter$' out)" = 49 ]
  grep -q ' gap150: s150 0m to 24000h after s149  *24000h shorter$' out
done
