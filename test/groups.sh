#!/bin/sh
# Limits that share no country have to cost about the sum of what they cost alone.
set -eu

# trips COUNTRY COUNT FIRST STEP LENGTH: trips with four outcomes each, from day FIRST of 2027.
trips() {
  awk -v country="$1" -v count="$2" -v first="$3" -v step="$4" -v days="$5" '
  function date(day,  year, month, size) {
    split("31 28 31 30 31 30 31 31 30 31 30 31", lengths)
    for (year = 2027; ; year++) for (month = 1; month <= 12; month++) {
      size = lengths[month] + (month == 2 && year % 4 == 0)
      if (day <= size) return sprintf("%d-%02d-%02d", year, month, day)
      day -= size
    }
  }
  BEGIN {
    for (day = first; count-- > 0; day += step) {
      printf "trip %s to %s: %s\n", date(day), date(day + days - 1), country
      print "  10% canceled\n  10% delayed 7 days\n  10% extended 3 days"
    }
  }'
}

{
  echo 'tolerance 1%'
  echo 'limit 90 days in any 180: France'
  echo 'limit 90 days in any 180: United Kingdom'
  trips France 12 4 30 12
  trips 'United Kingdom' 12 18 30 12
  echo 'extra from 2029-01-01: France'
} > two
timeout 2 "$PROGRAM" two > out
diff - out <<'END'
At risk, but within the tolerance of 1%.
Overall risk: about 0.04% (exactly 3769654896140791/9765625000000000000)

France: at most 90 days in any 180
  Not counted: United Kingdom
  Chance of a breach: about 0.02% (exactly 603203/3125000000)
  First breach       Chance      By then
  2027-07-06    under 0.01%  under 0.01%
  2027-07-09    under 0.01%  under 0.01%
  2027-08-05    under 0.01%  under 0.01%
  2027-08-08    under 0.01%  under 0.01%
  2027-09-04    under 0.01%  under 0.01%
  2027-09-07    under 0.01%  under 0.01%
  2027-10-04    under 0.01%  under 0.01%
  2027-10-07    under 0.01%  about 0.01%
  2027-11-03    under 0.01%  about 0.01%
  2027-11-06    under 0.01%  about 0.02%
  2027-12-03    under 0.01%  about 0.02%
  2027-12-06    under 0.01%  about 0.02%

United Kingdom: at most 90 days in any 180
  Not counted: France
  Chance of a breach: about 0.02% (exactly 603203/3125000000)
  First breach       Chance      By then
  2027-07-20    under 0.01%  under 0.01%
  2027-07-23    under 0.01%  under 0.01%
  2027-08-19    under 0.01%  under 0.01%
  2027-08-22    under 0.01%  under 0.01%
  2027-09-18    under 0.01%  under 0.01%
  2027-09-21    under 0.01%  under 0.01%
  2027-10-18    under 0.01%  under 0.01%
  2027-10-21    under 0.01%  about 0.01%
  2027-11-17    under 0.01%  about 0.01%
  2027-11-20    under 0.01%  about 0.02%
  2027-12-17    under 0.01%  about 0.02%
  2027-12-20    under 0.01%  about 0.02%

Any limit, counting each future once
  Chance of a breach: about 0.04% (exactly 3769654896140791/9765625000000000000)
  First breach       Chance      By then
  2027-07-06    under 0.01%  under 0.01%
  2027-07-09    under 0.01%  under 0.01%
  2027-07-20    under 0.01%  under 0.01%
  2027-07-23    under 0.01%  under 0.01%
  2027-08-05    under 0.01%  under 0.01%
  2027-08-08    under 0.01%  under 0.01%
  2027-08-19    under 0.01%  under 0.01%
  2027-08-22    under 0.01%  about 0.01%
  2027-09-04    under 0.01%  about 0.01%
  2027-09-07    under 0.01%  about 0.02%
  2027-09-18    under 0.01%  about 0.02%
  2027-09-21    under 0.01%  about 0.02%
  2027-10-04    under 0.01%  about 0.02%
  2027-10-07    under 0.01%  about 0.02%
  2027-10-18    under 0.01%  about 0.02%
  2027-10-21    under 0.01%  about 0.03%
  2027-11-03    under 0.01%  about 0.03%
  2027-11-06    under 0.01%  about 0.03%
  2027-11-17    under 0.01%  about 0.03%
  2027-11-20    under 0.01%  about 0.03%
  2027-12-03    under 0.01%  about 0.03%
  2027-12-06    under 0.01%  about 0.04%
  2027-12-17    under 0.01%  about 0.04%
  2027-12-20    under 0.01%  about 0.04%

Extra trip to France from 2029-01-01
  Longest within the tolerance: 90 days, through 2029-03-31
  Overall risk with it: about 0.04% (exactly 3769654896140791/9765625000000000000)
  With one more day: 100%
END
