#!/bin/sh
# Travel whose breaches are ignored mustn't make a plan costly.
set -eu
. "$(dirname "$0")/trips.sh"

# Two years of monthly trips with four outcomes each, far over the limit. The window is still too
# full on the date, but the client can't be there until it has room.
{
  echo 'ignore breaches before 2026-01-01'
  echo 'limit 90 days in any 365: Spain'
  monthly_trips Spain 2024 2025 5-14
  echo 'trip 2026-09-01 to 2026-09-10: Spain'
} > out_of_reach
timeout 1 "$PROGRAM" out_of_reach > out
diff - out <<'END'
No listed combination breaks any limit on or after 2026-01-01.
Overall risk: 0%
Breaches before 2026-01-01 are ignored.
Warning: planned travel starts on 2024-01-05, while breaches are still ignored.

Spain: at most 90 days in any 365
  No listed combination breaks it on or after 2026-01-01.
END

# Here the limit is within reach, but the old trips share no window with a day that's checked.
{
  echo 'tolerance 25%'
  echo 'ignore breaches before 2027-01-01'
  echo 'limit 90 days in any 365: Spain'
  monthly_trips Spain 2024 2025 5-14
  echo 'trip 2027-02-01 to 2027-04-21: Spain'
  echo '  25% extended 11 days'
  echo 'extra from 2027-06-01: Spain'
} > in_reach
timeout 1 "$PROGRAM" in_reach > out
diff - out <<'END'
At risk, but within the tolerance of 25%.
Overall risk: 25%
Breaches before 2027-01-01 are ignored.
Warning: planned travel starts on 2024-01-05, while breaches are still ignored.

Spain: at most 90 days in any 365
  Chance of a breach: 25%
  First breach  Chance  By then
  2027-05-02       25%      25%

Extra trip to Spain from 2027-06-01
  Longest within the tolerance: 10 days, through 2027-06-10
  Overall risk with it: 25%
  With one more day: 100%
END
