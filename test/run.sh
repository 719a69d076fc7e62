#!/bin/sh
# Tests the output and exit codes of the built program, $PROGRAM. It runs in an empty folder.
set -eu

# Runs a command, saves what it prints in the files out and err, and checks its exit code.
expect_exit() {
  expected_code=$1
  shift
  code=0
  "$@" > out 2> err || code=$?
  if [ "$code" != "$expected_code" ]; then
    echo "$*: expected exit code $expected_code, but got $code: $(cat err)"
    exit 1
  fi
}

expect_text() {
  grep -qF -- "$2" "$1" || { echo "expected '$2' in $1, but got: $(cat "$1")"; exit 1; }
}

expect_exit 2 "$PROGRAM" check missing
expect_text err 'no such file or folder'

expect_exit 0 "$PROGRAM" --help
expect_text out usage

# A thousand customers finish, with the sample's faults and one spare.
"$PROGRAM" sample --customers 1000 --spares 1 > large.json
expect_exit 0 "$PROGRAM" check large.json
expect_text out '1,000 customers'
expect_exit 0 "$PROGRAM" run large.json
grep -qE '^  9\.0 +[0-9]+ +1000 ' out
expect_text out 'retreats from'
expect_text out 'is left blank'
expect_text out 'gets a late confirmation'
expect_text out 'crashes'
expect_text out 'Freezes that tied up nearly empty machines'

# On a dead network, nobody is taken offline.
sed 's/"lost_message_percent": 2/"lost_message_percent": 100/' large.json > dead.json
expect_exit 1 "$PROGRAM" run dead.json --summary
expect_text out '0 arrived, 0 retreated, 0 canceled'

# With no required version, a thousand customers that each ask for one outage finish in one move.
sed -e 's/"required": true/"required": false/' -e 's/"size":/"one_move": true, "size":/' \
  large.json > once.json
expect_exit 0 "$PROGRAM" run once.json
expect_text out '1000 arrived'
[ "$(sed -n 's/^.*:..  \(.*\) is online on .* (9\.0)$/\1/p' out | sort -u | wc -l)" -eq 1000 ]
