#!/bin/sh
# Asks the built program, $PROGRAM, for advice on the 300-customer sample, and then follows it.
set -eu

fail() { echo "$1"; cat advice; exit 1; }

"$PROGRAM" sample > sample.json
started=$(date +%s)
"$PROGRAM" advise sample.json --by 2027-03-17 > advice
[ $(($(date +%s) - started)) -lt 20 ] || fail "the advice took 20 seconds or more"

promised=$(sed -n 's/^With [0-9]* waivers: finishes \(.*\);.*/\1/p' advice)
[ -n "$promised" ] || fail "expected several waivers"
sed -n 's/^  \([^:]*\):.*/\1/p' advice > names

# Prints when the campaign finishes with every advised waiver but that of $1.
finish_without() {
  dropped=$1
  set --
  while read -r name; do
    [ "$name" = "$dropped" ] || set -- "$@" --waive "$name"
  done < names
  "$PROGRAM" run sample.json --no-faults --summary "$@" |
    sed -n 's/^The campaign finished on \(.*\), after.*/\1/p'
}

# Turns "Thu 2027-03-18 00:00" into 202703180000.
digits() { echo "$1" | tr -cd 0-9; }

[ "$(finish_without '')" = "$promised" ] || fail "the run didn't finish when promised"
[ "$(digits "$promised")" -le 202703180000 ] || fail "the promised finish is too late"
while read -r customer; do
  [ "$(digits "$(finish_without "$customer")")" -gt 202703180000 ] || fail "$customer isn't needed"
done < names

"$PROGRAM" advise sample.json --by 2027-03-17 | cmp -s - advice || fail "the advice changed"
"$PROGRAM" run sample.json --spares 1000 --summary | grep -qE '^  9\.0 +1029 +300 '
