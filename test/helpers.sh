# What the scripts share. Each one runs in an empty folder, and the built program is $PROGRAM.

# Runs a command, saves what it prints in the files out and err, and checks its exit code.
expect_exit() {
  expected_code=$1
  shift
  code=0
  "$@" > out 2> err || code=$?
  if [ "$code" != "$expected_code" ]; then
    echo "$*: expected exit code $expected_code, but got $code: $(cat err)"
    exit 1
  fi
}

# Runs a command, but stops it after ten seconds, with the exit code 124.
quickly() { timeout 10 "$@"; }

# expect_text FILE TEXT
expect_text() {
  grep -qF -- "$2" "$1" || { echo "expected '$2' in $1, but got: $(cat "$1")"; exit 1; }
}

# expect_rows FILE COUNT PATTERN
# Checks how many lines match. One space in the pattern stands for all those between two columns.
expect_rows() {
  found=$(tr -s ' ' < "$1" | grep -c -- "$3" || true)
  [ "$found" = "$2" ] || { echo "expected $2 of '$3' in $1, but got $found"; exit 1; }
}

# Prints what followed the "No" in the last run: a plan, or a remaining conflict.
remedy() { sed '1,/^Settled/d' out; }

# for_each LINES
# Prints LINES for each number on standard input, with the number in place of every @.
for_each() {
  awk -v lines="$1" '{ text = lines; gsub("@", $1, text); print text }'
}

# gaps_in_line COUNT GAP
# Joins COUNT steps, from s0 on. The gap g1 puts s1 after s0, and so on.
gaps_in_line() {
  for i in $(seq 1 $(($1 - 1))); do echo "g$i: s$i $2 after s$((i - 1))"; done
}

# line_of_steps COUNT HOURS GAP [STRIDE]
# Prints the steps and their gaps. With a stride of 3, it lists s0, s3, s6 and so on, going round.
line_of_steps() {
  for i in $(seq 0 $(($1 - 1))); do echo "step s$((i * ${4:-1} % $1)) $2"; done
  gaps_in_line "$1" "$3"
}

# Prints a truck, and a parcel that's promised by 13:00 for each driving time on standard input.
truck_of_parcels() {
  echo 'step truck 06:00 to 18:00'
  i=0
  while read -r driving_time; do
    echo "step parcel$i 08:00 to 20:00"
    echo "driving$i: parcel$i at least $driving_time after truck"
    echo "promise$i: parcel$i by 13:00"
    i=$((i + 1))
  done
}
