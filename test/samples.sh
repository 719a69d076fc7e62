#!/bin/sh
# Runs samples 1 to 100 through the built program, $PROGRAM, with and without their faults.
set -eu

# Reads timelines, each followed by its summary. Nobody may leave for a server that it has left,
# until that has been reinstalled, and the campaigns may take 2% more than $1 minutes in all.
check() {
  awk -v usual="$1" '
    / leaves / {
      customer = substr($0, 23, index($0, " leaves ") - 23)
      split(substr($0, index($0, " leaves ") + 8), words, " ")
      source[customer] = words[1]
      if (left[customer, words[4]] == installs[words[4]] + 1) { print "going back: " $0; bad = 1 }
    }
    / is online on / {
      customer = substr($0, 23, index($0, " is online on ") - 23)
      left[customer, source[customer]] = installs[source[customer]] + 1
    }
    / joins the / { installs[$4]++ }
    /^The campaign finished/ {
      finished++
      for (i = 9; i <= NF; i++) minutes += $i * ($i ~ /d/ ? 1440 : $i ~ /h/ ? 60 : 1)
      split("", left)
    }
    END {
      if (finished != 100) { print "only " finished " finished"; bad = 1 }
      if (minutes > usual * 1.02) { print "they took " minutes " minutes"; bad = 1 }
      exit bad
    }'
}

run_samples() {
  for seed in $(seq 100); do "$PROGRAM" sample --seed "$seed" | "$PROGRAM" run - "$@"; done
}

# These are the times that they took while customers could still go back.
run_samples --no-faults | check 10730913
run_samples | check 11265730
