#!/bin/sh
# Runs plans that could never be answered by trying each combination in turn.
set -eu

# Thirty years of past travel, and then a trip in each month for ten years: 4^120 combinations. A
# window of 180 days touches at most seven months, each of which has at most 12 days of travel.
awk 'BEGIN {
  print "limit 90 days in any 180: France"
  for (year = 1997; year < 2037; year++) for (month = 1; month <= 12; month++) {
    kind = year < 2027 ? "past" : "trip"
    printf "%s %d-%02d-05 to %d-%02d-12: France\n", kind, year, month, year, month
    if (kind == "trip") print "10% canceled\n15% delayed 3 days\n20% extended 4 days"
  }
  print "extra from 2038-01-01: France"
}' > monthly
timeout 60 "$PROGRAM" monthly > out
grep -q '^Certain to comply' out
grep -q 'Longest within the tolerance: 90 days, through 2038-03-31' out

# 336 days in one window, each an even chance. Only one combination has them all.
awk 'BEGIN {
  print "limit 335 days in any 365: Peru"
  for (month = 1; month <= 12; month++) for (day = 1; day <= 28; day++)
    printf "trip 2027-%02d-%02d to 2027-%02d-%02d: Peru\n50%% canceled\n", month, day, month, day
}' > daily
timeout 60 "$PROGRAM" daily > out
grep -q '^At risk' out
grep -qF 'Overall risk: under 0.01% (exactly 1/139984046386112763159840142535527767382602843577165595931249318810236991948760059086304843329475444736)' out
grep -q '^  2027-12-28 ' out

# Two trips a month for a year, and then room for three weeks more. An extra trip of six months would
# roll the window past half of them, in 4^12 ways.
awk 'BEGIN {
  print "tolerance 5%\nlimit 182 days in any 365: France"
  for (month = 1; month <= 12; month++) for (day = 1; day <= 16; day += 15) {
    printf "trip 2027-%02d-%02d to 2027-%02d-%02d: France\n", month, day, month, day + 5
    print "10% canceled\n15% delayed 3 days\n20% extended 4 days"
  }
  print "extra from 2027-12-27: France"
}' > fortnightly
timeout 10 "$PROGRAM" fortnightly > out
grep -q 'Longest within the tolerance: 22 days, through 2028-01-17' out
