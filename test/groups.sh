#!/bin/sh
# Limits that share no country have to cost about the sum of what they cost alone.
set -eu
. "$(dirname "$0")/trips.sh"

{
  echo 'tolerance 1%'
  echo 'limit 90 days in any 180: France'
  echo 'limit 90 days in any 180: United Kingdom'
  spaced_trips France 12 4 30 12
  spaced_trips 'United Kingdom' 12 18 30 12
  echo 'extra from 2029-01-01: France'
} > two
timeout 2 "$PROGRAM" two > out
diff - out <<'END'
At risk, but within the tolerance of 1%.
Overall risk: about 0.04% (exactly 3769654896140791/9765625000000000000)

France: at most 90 days in any 180
  Not counted: United Kingdom
  Chance of a breach: about 0.02% (exactly 603203/3125000000)
  First breach       Chance      By then
  2027-07-06    under 0.01%  under 0.01%
  2027-07-09    under 0.01%  under 0.01%
  2027-08-05    under 0.01%  under 0.01%
  2027-08-08    under 0.01%  under 0.01%
  2027-09-04    under 0.01%  under 0.01%
  2027-09-07    under 0.01%  under 0.01%
  2027-10-04    under 0.01%  under 0.01%
  2027-10-07    under 0.01%  about 0.01%
  2027-11-03    under 0.01%  about 0.01%
  2027-11-06    under 0.01%  about 0.02%
  2027-12-03    under 0.01%  about 0.02%
  2027-12-06    under 0.01%  about 0.02%

United Kingdom: at most 90 days in any 180
  Not counted: France
  Chance of a breach: about 0.02% (exactly 603203/3125000000)
  First breach       Chance      By then
  2027-07-20    under 0.01%  under 0.01%
  2027-07-23    under 0.01%  under 0.01%
  2027-08-19    under 0.01%  under 0.01%
  2027-08-22    under 0.01%  under 0.01%
  2027-09-18    under 0.01%  under 0.01%
  2027-09-21    under 0.01%  under 0.01%
  2027-10-18    under 0.01%  under 0.01%
  2027-10-21    under 0.01%  about 0.01%
  2027-11-17    under 0.01%  about 0.01%
  2027-11-20    under 0.01%  about 0.02%
  2027-12-17    under 0.01%  about 0.02%
  2027-12-20    under 0.01%  about 0.02%

Any limit, counting each future once
  Chance of a breach: about 0.04% (exactly 3769654896140791/9765625000000000000)
  First breach       Chance      By then
  2027-07-06    under 0.01%  under 0.01%
  2027-07-09    under 0.01%  under 0.01%
  2027-07-20    under 0.01%  under 0.01%
  2027-07-23    under 0.01%  under 0.01%
  2027-08-05    under 0.01%  under 0.01%
  2027-08-08    under 0.01%  under 0.01%
  2027-08-19    under 0.01%  under 0.01%
  2027-08-22    under 0.01%  about 0.01%
  2027-09-04    under 0.01%  about 0.01%
  2027-09-07    under 0.01%  about 0.02%
  2027-09-18    under 0.01%  about 0.02%
  2027-09-21    under 0.01%  about 0.02%
  2027-10-04    under 0.01%  about 0.02%
  2027-10-07    under 0.01%  about 0.02%
  2027-10-18    under 0.01%  about 0.02%
  2027-10-21    under 0.01%  about 0.03%
  2027-11-03    under 0.01%  about 0.03%
  2027-11-06    under 0.01%  about 0.03%
  2027-11-17    under 0.01%  about 0.03%
  2027-11-20    under 0.01%  about 0.03%
  2027-12-03    under 0.01%  about 0.03%
  2027-12-06    under 0.01%  about 0.04%
  2027-12-17    under 0.01%  about 0.04%
  2027-12-20    under 0.01%  about 0.04%

Extra trip to France from 2029-01-01
  Longest within the tolerance: 90 days, through 2029-03-31
  Overall risk with it: about 0.04% (exactly 3769654896140791/9765625000000000000)
  With one more day: 100%
END

# A limit that's out of reach links no others.
{
  cat two
  echo 'limit 700 days in any 730: France, United Kingdom'
} > bridged
timeout 2 "$PROGRAM" bridged > out
grep -qF 'Overall risk: about 0.04% (exactly 3769654896140791/9765625000000000000)' out
grep -q 'Longest within the tolerance: 90 days, through 2029-03-31' out

# Every kind of limit, with extra trips in the midst of the others.
{
  echo 'tolerance 1%'
  echo 'limit 90 days in any 180: France'
  echo 'limit 90 days in any 6 months: Spain'
  echo 'limit 182 days in each year: Italy'
  echo 'limit 182 days in each year from April 6: Ireland'
  spaced_trips France 12 4 30 12
  spaced_trips Spain 12 10 30 12
  spaced_trips Italy 52 5 7 3
  spaced_trips Ireland 104 6 7 3
  echo 'extra from 2027-06-20: France'
  echo 'extra from 2027-08-01: Italy'
} > kinds
timeout 5 "$PROGRAM" kinds > out
grep -q '^Overall risk: about 0.29% ' out
grep -q 'Longest within the tolerance: 5 days, through 2027-06-24' out
grep -q 'Longest within the tolerance: 22 days, through 2027-08-22' out

# Spain takes about half a second. It mustn't be followed again for each extra trip to Peru.
{
  echo 'tolerance 1%'
  echo 'limit 90 days in any 180: Spain'
  echo 'limit 90 days in any 180: Peru'
  spaced_trips Spain 18 4 22 9
  for year in $(seq 2027 2086); do echo "extra from $year-01-01: Peru"; done
} > extras
timeout 10 "$PROGRAM" extras > out
test "$(grep -c 'Longest within the tolerance: 90 days' out)" = 60
test "$(grep -c 'with it: about 0.39% (exactly 3857929814585941/1000000000000000000)' out)" = 60

# France and Italy are costly together, but no first breach can come after the one that's sure.
{
  echo 'tolerance 100%'
  echo 'limit 90 days in any 180: France, Monaco'
  echo 'limit 90 days in any 180: Italy, Monaco'
  echo 'limit 30 days in any 365: United States'
  echo 'past 2019-01-01 to 2019-02-15: United States'
  spaced_trips France 12 4 30 12
  spaced_trips Italy 12 18 30 12
  echo 'extra from 2027-06-20: Monaco'
} > overstayed
timeout 2 "$PROGRAM" overstayed > out
test "$(grep -c '^  2019-01-31  *100%  *100%$' out)" = 2
grep -q 'Longest within the tolerance: any length' out

# 201 groups, with over 100,000 trips among them.
spaced_trips COUNTRY 500 4 7 3 > weekly
for number in $(seq 200); do
  echo "limit 364 days in each year: Zone $number$number$number"
  sed "s/COUNTRY/Zone $number$number$number/" weekly
done > zones
echo 'limit 182 days in each year: Spain' >> zones
spaced_trips Spain 1040 4 7 3 >> zones
timeout 10 "$PROGRAM" zones > out
test "$(grep -c 'No listed combination breaks it' out)" = 200
test "$(grep -c '^  ....-01-01  *1[0-9][0-9] .*0\.0.%$' out)" = 20
