tolerance 10%

limit 90 days in any 180: France, Italy, Spain
limit 35 days in any 365: United States

past 2026-11-02 to 2026-12-11: France
past 2026-12-18 to 2027-01-03: United States

trip 2027-02-15 to 2027-03-14: Spain
  10% canceled
  15% delayed 21 days
  10% extended 14 days

trip 2027-03-10 to 2027-03-30: Italy  # overlaps the trip to Spain
  20% canceled
  5% delayed 7 days and extended 7 days

trip 2027-07-01 to 2027-07-14: United States
  1/30 extended 7 days

extra from 2027-06-01: France
extra from 2027-10-01: United States
