#!/bin/sh
# A yearly limit has to stay quick, even if it's within reach.
set -eu
. "$(dirname "$0")/trips.sh"

# Two years of monthly trips with four outcomes each, and an extra trip in the midst of them.
{
  echo 'tolerance 5%'
  echo 'limit 182 days in each year: Spain'
  monthly_trips Spain 2027 2027 5-18
  monthly_trips Spain 2028 2028 5-9
  echo 'extra from 2028-05-01: Spain'
} > monthly
timeout 1 "$PROGRAM" monthly > out
diff - out <<'END'
At risk, but within the tolerance of 5%.
Overall risk: about 0.19% (exactly 386252649/200000000000)

Spain: at most 182 days in each year
  Chance of a breach: about 0.19% (exactly 386252649/200000000000)
  First breach       Chance      By then
  2027-11-17    under 0.01%  under 0.01%
  2027-11-20    under 0.01%  under 0.01%
  2027-11-24    under 0.01%  under 0.01%
  2027-12-06    under 0.01%  under 0.01%
  2027-12-09    under 0.01%  under 0.01%
  2027-12-12    under 0.01%  under 0.01%
  2027-12-13    under 0.01%  under 0.01%
  2027-12-15    about 0.01%  about 0.01%
  2027-12-16    under 0.01%  about 0.01%
  2027-12-17    under 0.01%  about 0.01%
  2027-12-18    about 0.10%  about 0.11%
  2027-12-19    under 0.01%  about 0.11%
  2027-12-20    under 0.01%  about 0.11%
  2027-12-21    about 0.07%  about 0.18%
  2027-12-22    under 0.01%  about 0.18%
  2027-12-24    under 0.01%  about 0.18%
  2027-12-25    about 0.01%  about 0.19%
  Year from   Days as entered       Chance
  2027-01-01              168  about 0.19%
  2028-01-01               60           0%

Extra trip to Spain from 2028-05-01
  Longest within the tolerance: 141 days, through 2028-09-18
  Overall risk with it: about 1.89% (exactly 2359110151271759/125000000000000000)
  With one more day: about 8.76% (exactly 10944098197343567/125000000000000000)
END

# 104 weekly trips of three days, from 2027-01-04. Some cross into a new year.
{
  echo 'tolerance 50%'
  echo 'limit 182 days in each year from April 6: Spain'
  spaced_trips Spain 104 4 7 3
  echo 'extra from 2028-01-01: Spain'
} > weekly
timeout 5 "$PROGRAM" weekly > out
grep -q '^At risk, but within' out
grep -q '^  2027-04-06  *158 ' out
grep -q 'Longest within the tolerance: 62 days, through 2028-03-02' out
