#!/bin/sh
# Thousands of changes in one tick have to take under ten seconds.
set -eu

# One truck carries 3,000 parcels, and every promise is put back an hour.
awk 'BEGIN {
  print "step truck 06:00 to 18:00"
  for (i = 0; i < 3000; i++) {
    print "step parcel" i " 08:00 to 20:00"
    print "driving" i ": parcel" i " at least 30m after truck"
    print "promise" i ": parcel" i " by 13:00"
  }
}' > parcels

# Makes a change for each parcel, whose number stands for @, and checks every window.
expect_windows() {
  echo "$1"
  { cat parcels; seq 0 2999 | sed "s/.*/tick 5 $(echo "$1" | tr @ '&')/"; } > order
  timeout 10 "$PROGRAM" order > out
  tr -s ' ' < out | grep -q "^truck $2 "
  [ "$(tr -s ' ' < out | grep -c "^parcel[0-9]* $3 ")" = 3000 ]
}

expect_windows 'change promise@: parcel@ by 14:00' '06:00 13:30' '08:00 14:00'
expect_windows 'change step parcel@ 09:00 to 12:00' '06:00 11:30' '09:00 12:00'
expect_windows 'change driving@: parcel@ 3h to 4h after truck' '06:00 10:00' '09:00 13:00'
expect_windows 'change promise@: truck by 17:00' '06:00 17:00' '08:00 20:00'
expect_windows 'add slot@: parcel@ from 10:00' '06:00 12:30' '10:00 13:00'
expect_windows 'add cold@: parcel@ at most 1h after truck' '07:00 12:30' '08:00 13:00'
expect_windows 'withdraw promise@' '06:00 18:00' '08:00 20:00'
expect_windows 'withdraw driving@' '06:00 18:00' '08:00 13:00'
