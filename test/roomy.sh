#!/bin/sh
# Checks that looking for freezes to blame doesn't hold up the built program, $PROGRAM, on fleets
# with many nearly empty machines on the last version.
set -eu

# Prints a sample of $1 customers, on servers that hold $2 and are nearly empty at $3 percent. Every
# second server is on 9.0, and every third customer is frozen.
fleet() {
  "$PROGRAM" sample --customers "$1" | awk -v capacity="$2" -v percent="$3" '
    /"capacity"/ { sub(/150/, capacity) }
    /"nearly_empty_percent"/ { sub(/25/, percent) }
    /"version":/ && ++servers % 2 == 0 { sub(/"[0-9.]+"/, "\"9.0\"") }
    /"freezes"/ && customers++ % 3 == 0 {
      while ($0 !~ /\]/) getline
      sub(/^[^]]*/, "\"freezes\": [{\"from\": \"2027-03-01\", \"to\": \"2027-04-15\"}")
    }
    { print }'
}

milliseconds() { echo $(($(date +%s%N) / 1000000)); }

# Runs a command on fleet.json. It may take $1 times as long as it does when no machine is nearly
# empty, and up to 3 seconds more, since other scripts are running too.
expect_quick() {
  factor=$1
  shift
  sed 's/"nearly_empty_percent": [0-9]*/"nearly_empty_percent": 0/' fleet.json > unblamed.json
  started=$(milliseconds)
  "$PROGRAM" "$@" unblamed.json > unblamed.out
  limit=$((($(milliseconds) - started) * factor / 1000 + 3))
  timeout "$limit" "$PROGRAM" "$@" fleet.json > fleet.out ||
    { echo "$* failed, or took over $limit seconds"; exit 1; }
}

# With room for all, nobody is waiting for those machines. In a tight fleet, many are.
for shape in "600 25" "150 100"; do
  fleet 1000 $shape > fleet.json
  expect_quick 6 run
  grep -q 'Freezes that tied up' fleet.out
done

fleet 500 600 25 > fleet.json
expect_quick 2 advise --by 2027-04-01
cmp unblamed.out fleet.out
