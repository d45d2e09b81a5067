#!/bin/sh
# Runs plans that could never be answered by trying each combination in turn.
set -eu
. "$(dirname "$0")/trips.sh"

outcomes='10% canceled\n15% delayed 3 days\n20% extended 4 days'

# Thirty years of past travel, and then a trip in each month for ten years: 4^120 combinations. A
# window of 180 days touches at most seven months, each of which has at most 12 days of travel.
{
  echo 'limit 90 days in any 180: France'
  monthly_trips France 1997 2026 5-12 ''
  monthly_trips France 2027 2036 5-12 "$outcomes"
  echo 'extra from 2038-01-01: France'
} > monthly
timeout 60 "$PROGRAM" monthly > out
grep -q '^Certain to comply' out
grep -q 'Longest within the tolerance: 90 days, through 2038-03-31' out

# 336 days in one window, each an even chance. Only one combination has them all.
{
  echo 'limit 335 days in any 365: Peru'
  monthly_trips Peru 2027 2027 "$(seq -s ' ' 28)" '50% canceled'
} > daily
timeout 60 "$PROGRAM" daily > out
grep -q '^At risk' out
grep -qF 'Overall risk: under 0.01% (exactly 1/139984046386112763159840142535527767382602843577165595931249318810236991948760059086304843329475444736)' out
grep -q '^  2027-12-28 ' out

# Two trips a month for a year, and then room for three weeks more. An extra trip of six months would
# roll the window past half of them, in 4^12 ways.
{
  echo 'tolerance 5%'
  echo 'limit 182 days in any 365: France'
  monthly_trips France 2027 2027 '1-6 16-21' "$outcomes"
  echo 'extra from 2027-12-27: France'
} > fortnightly
timeout 10 "$PROGRAM" fortnightly > out
grep -q 'Longest within the tolerance: 22 days, through 2028-01-17' out
