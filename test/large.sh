#!/bin/sh
# Runs worksheets that are far larger than any reading circle's through the built program.
set -eu

expect_count() {
  count=$(grep -cF -- "$2" out || true)
  [ "$count" = "$1" ] || { echo "expected '$2' $1 times, but found it $count times"; exit 1; }
}

# Many figures, each with a short calculation.
awk 'BEGIN { for (i = 1; i <= 20000; i++) printf "%d / VII\nauthor: %d\n", 7 * i + 1, i }' > sheet
"$PROGRAM" handout sheet > out
expect_count 20000 'Explained by 1 rounding'

# The same, with a long list of parts to write in.
parts=$(awk 'BEGIN { for (i = 0; i < 10000; i++) printf "unciae,"; printf "uncia" }')
"$PROGRAM" handout sheet --write-in "$parts" > out
expect_count 20000 'Explained by 1 rounding'
expect_count 20000 ' uncia, remainder 5/7 uncia'

# Deeply nested brackets.
awk 'BEGIN {
  for (i = 0; i < 100000; i++) printf "("
  printf "I"
  for (i = 0; i < 100000; i++) printf " + I)"
  print "\nauthor: C milia I"
}' > sheet
"$PROGRAM" handout sheet > out
expect_count 1 'Exact: nothing was dropped'

# One long calculation, with too many sequences to try.
awk 'BEGIN {
  printf "I"
  for (i = 0; i < 100; i++) printf " * I dodrans / I sextans"
  print "\nauthor: MM"
}' > sheet
"$PROGRAM" handout sheet > out
expect_count 1 'Undecided'

# Many figures that are carried, and one total that carries them all.
awk 'BEGIN {
  for (i = 1; i <= 20000; i++)
    printf "a%d = %d\nauthor: %d\na%d * II\nauthor: %d\n", i, i, i + 1, i, 2 * i + 2
  printf "nihil"
  for (i = 1; i <= 20000; i++) printf " + a%d", i
  print "\nauthor: 200010000"
}' > sheet
"$PROGRAM" handout sheet --follow > out
expect_count 40000 'Carried'
expect_count 20000 "perhaps the author's"
expect_count 1 'Exact; does not follow'
expect_count 6 'fits 20000 of 20001; figures missed: 40001'

# A wrong total of five stated results, at the usual effort.
awk 'BEGIN {
  for (i = 1; i <= 5; i++)
    printf "a%d = %d uncia scripulum * 11 / 14\nauthor: %d quincunx scripulum\n", i, 2 * i, i
  print "a1 + a2 + a3 + a4 + a5\nauthor: C"
}' > sheet
"$PROGRAM" handout sheet --follow > out
expect_count 1 'Undecided; does not follow'
