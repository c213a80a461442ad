#!/bin/sh
# Runs worksheets that are far larger than any reading circle's through the built program.
set -eu

expect_count() {
  count=$(grep -cF -- "$2" out || true)
  [ "$count" = "$1" ] || { echo "expected '$2' $1 times, but found it $count times"; exit 1; }
}

# Many figures, each with a short calculation.
awk 'BEGIN { for (i = 1; i <= 20000; i++) printf "%d / VII\nauthor: %d\n", 7 * i + 1, i }' > sheet
"$PROGRAM" handout sheet > out
expect_count 20000 'Explained by 1 rounding'

# Deeply nested brackets.
awk 'BEGIN {
  for (i = 0; i < 100000; i++) printf "("
  printf "I"
  for (i = 0; i < 100000; i++) printf " + I)"
  print "\nauthor: C milia I"
}' > sheet
"$PROGRAM" handout sheet > out
expect_count 1 'Exact: nothing was dropped'

# One long calculation, with too many sequences to try.
awk 'BEGIN {
  printf "I"
  for (i = 0; i < 100; i++) printf " * I dodrans / I sextans"
  print "\nauthor: MM"
}' > sheet
"$PROGRAM" handout sheet > out
expect_count 1 'Undecided'
