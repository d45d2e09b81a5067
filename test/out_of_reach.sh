#!/bin/sh
# A limit that's out of reach has to cost next to nothing, however many trips it covers.
set -eu
. "$(dirname "$0")/trips.sh"

# Two years of monthly trips with four outcomes each.
{
  echo 'tolerance 5%'
  echo 'limit 183 days in any 365: Spain'
  monthly_trips Spain 2027 2028 5-9
} > alone
timeout 1 "$PROGRAM" alone > out
diff - out <<'END'
Certain to comply with the entered limits: no listed combination breaks any.
Overall risk: 0%

Spain: at most 183 days in any 365
  No listed combination breaks it.
END

{
  echo 'tolerance 10%'
  echo 'limit 183 days in any 365: Spain'
  echo 'limit 20 days in any 30: France, Spain'
  monthly_trips Spain 2027 2028 5-9
  echo 'trip 2028-12-17 to 2028-12-30: France'
  echo 'extra from 2029-01-03: France'
} > beside
timeout 1 "$PROGRAM" beside > out
diff - out <<'END'
At risk, but within the tolerance of 10%.
Overall risk: 10%

Spain: at most 183 days in any 365
  Not counted: France
  No listed combination breaks it.

France, Spain: at most 20 days in any 30
  Chance of a breach: 10%
  First breach  Chance  By then
  2028-12-29       10%      10%

Any limit, counting each future once
  Chance of a breach: 10%
  First breach  Chance  By then
  2028-12-29       10%      10%

Extra trip to France from 2029-01-03
  Longest within the tolerance: 1 day, through 2029-01-03
  Overall risk with it: 10%
  With one more day: 20%
END

# 100,000 trips, each on one of two days that have a gap between them. Those days fill half of a
# window of any even size, so each of the first three limits is met exactly, and never passed.
{
  echo 'limit 5 days in any 10: Spain'
  echo 'limit 183 days in any 366: Spain'
  echo 'limit 100000 days in any 200000: Spain'
  echo 'limit 20 days in any 30: France'
  spaced_trips Spain 100000 1 4 1 '10% canceled\n10% delayed 2 days'
  echo 'extra from 2030-01-01: France'
} > centuries
timeout 30 "$PROGRAM" centuries > out
grep -q '^Certain to comply' out
test "$(grep -c 'No listed combination breaks it' out)" = 4
grep -q 'Longest within the tolerance: 20 days, through 2030-01-20' out

# The same trips just meet these limits too, and have a row for each of their years.
{
  echo 'limit 183 days in each year: Spain'
  echo 'limit 183 days in each year from April 6: Spain'
  echo 'limit 16 days in any 1 month: Spain'
  echo 'limit 1827 days in any 120 months: Spain'
  grep -v '^limit.*Spain' centuries
} > by_calendar
timeout 5 "$PROGRAM" by_calendar > out
grep -q '^Certain to comply' out
test "$(grep -c 'No listed combination breaks it' out)" = 5
test "$(grep -c '^  ....-01-01  *[0-9]*  *0%$' out)" = 1096
test "$(grep -c '^  ....-04-06  *[0-9]*  *0%$' out)" = 1096
grep -q 'Longest within the tolerance: 20 days, through 2030-01-20' out
