#!/bin/sh
# A limit that no window could break has to cost next to nothing, however many trips it covers.
set -eu

# Two years of monthly trips with four outcomes each.
commute() {
  awk 'BEGIN {
    for (year = 2027; year <= 2028; year++) for (month = 1; month <= 12; month++) {
      printf "trip %d-%02d-05 to %d-%02d-09: Spain\n", year, month, year, month
      print "  10% canceled\n  10% delayed 7 days\n  10% extended 3 days"
    }
  }'
}

{
  echo 'tolerance 5%'
  echo 'limit 183 days in any 365: Spain'
  commute
} > alone
timeout 1 "$PROGRAM" alone > out
diff - out <<'END'
Certain to comply with the entered limits: no listed combination breaks any.
Overall risk: 0%

Spain: at most 183 days in any 365
  No listed combination breaks it.
END

{
  echo 'tolerance 10%'
  echo 'limit 183 days in any 365: Spain'
  echo 'limit 20 days in any 30: France, Spain'
  commute
  echo 'trip 2028-12-17 to 2028-12-30: France'
  echo 'extra from 2029-01-03: France'
} > beside
timeout 1 "$PROGRAM" beside > out
diff - out <<'END'
At risk, but within the tolerance of 10%.
Overall risk: 10%

Spain: at most 183 days in any 365
  Not counted: France
  No listed combination breaks it.

France, Spain: at most 20 days in any 30
  Chance of a breach: 10%
  First breach  Chance  By then
  2028-12-29       10%      10%

Any limit, counting each future once
  Chance of a breach: 10%
  First breach  Chance  By then
  2028-12-29       10%      10%

Extra trip to France from 2029-01-03
  Longest within the tolerance: 1 day, through 2029-01-03
  Overall risk with it: 10%
  With one more day: 20%
END

# 100,000 trips, each on one of two days that have a gap between them. Those days fill half of a
# window of any even size, so each of the first three limits is reached exactly, and never passed.
awk 'BEGIN {
  print "limit 5 days in any 10: Spain\nlimit 183 days in any 366: Spain"
  print "limit 100000 days in any 200000: Spain\nlimit 20 days in any 30: France"
  split("31 28 31 30 31 30 31 31 30 31 30 31", lengths)
  for (year = 2027; trips < 100000; year++) for (month = 1; month <= 12; month++) {
    is_leap = month == 2 && year % 4 == 0 && (year % 100 != 0 || year % 400 == 0)
    for (day = 1; day <= lengths[month] + is_leap; day++) {
      if (days++ % 4 != 0 || trips++ >= 100000) continue
      date = sprintf("%d-%02d-%02d", year, month, day)
      printf "trip %s to %s: Spain\n10%% canceled\n10%% delayed 2 days\n", date, date
    }
  }
  print "extra from 2030-01-01: France"
}' > centuries
timeout 30 "$PROGRAM" centuries > out
grep -q '^Certain to comply' out
test "$(grep -c 'No listed combination breaks it' out)" = 4
grep -q 'Longest within the tolerance: 20 days, through 2030-01-20' out

# The same trips just reach these limits too, and have a row for each of their years.
{
  echo 'limit 183 days in each year: Spain'
  echo 'limit 183 days in each year from April 6: Spain'
  echo 'limit 16 days in any 1 month: Spain'
  echo 'limit 1827 days in any 120 months: Spain'
  grep -v '^limit.*Spain' centuries
} > by_calendar
timeout 5 "$PROGRAM" by_calendar > out
grep -q '^Certain to comply' out
test "$(grep -c 'No listed combination breaks it' out)" = 5
test "$(grep -c '^  ....-01-01  *[0-9]*  *0%$' out)" = 1096
test "$(grep -c '^  ....-04-06  *[0-9]*  *0%$' out)" = 1096
grep -q 'Longest within the tolerance: 20 days, through 2030-01-20' out
