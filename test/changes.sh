#!/bin/sh
# Thousands of changes in one tick have to take under ten seconds.
set -eu
. "$(dirname "$0")/helpers.sh"

seq 3000 | for_each 30m | truck_of_parcels > parcels

# expect_windows CHANGE TRUCK_WINDOW PARCEL_WINDOW
# Makes the change for each parcel, whose number stands for @, and checks every window.
expect_windows() {
  echo "$1"
  cp parcels order
  seq 0 2999 | for_each "tick 5 $1" >> order
  expect_exit 0 quickly "$PROGRAM" order
  expect_rows out 1 "^truck $2 "
  expect_rows out 3000 "^parcel[0-9]* $3 "
}

expect_windows 'change promise@: parcel@ by 14:00' '06:00 13:30' '08:00 14:00'
expect_windows 'change step parcel@ 09:00 to 12:00' '06:00 11:30' '09:00 12:00'
expect_windows 'change driving@: parcel@ 3h to 4h after truck' '06:00 10:00' '09:00 13:00'
expect_windows 'change promise@: truck by 17:00' '06:00 17:00' '08:00 20:00'
expect_windows 'add slot@: parcel@ from 10:00' '06:00 12:30' '10:00 13:00'
expect_windows 'add cold@: parcel@ at most 1h after truck' '07:00 12:30' '08:00 13:00'
expect_windows 'withdraw promise@' '06:00 18:00' '08:00 20:00'
expect_windows 'withdraw driving@' '06:00 18:00' '08:00 13:00'
