#!/bin/sh
# Times the built program, $PROGRAM, on a fleet whose machines on the last version are nearly empty.
set -eu

# Every server holds 600, every second one is on 9.0, and every third customer is frozen.
"$PROGRAM" sample --customers 500 | awk '
  /"capacity"/ { sub(/150/, 600) }
  /"version":/ && ++servers % 2 == 0 { sub(/"[0-9.]+"/, "\"9.0\"") }
  /"freezes"/ && customers++ % 3 == 0 {
    while ($0 !~ /\]/) getline
    sub(/^[^]]*/, "\"freezes\": [{\"from\": \"2027-03-01\", \"to\": \"2027-04-15\"}")
  }
  { print }' > roomy.json
sed 's/"nearly_empty_percent": 25/"nearly_empty_percent": 0/' roomy.json > unblamed.json

started=$(date +%s)
"$PROGRAM" advise unblamed.json --by 2027-04-01 > expected
limit=$((($(date +%s) - started + 1) * 3))
timeout "$limit" "$PROGRAM" advise roomy.json --by 2027-04-01 > advice ||
  { echo "there was no advice in $limit seconds"; exit 1; }
cmp expected advice
