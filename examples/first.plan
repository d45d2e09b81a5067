tolerance 10%
limit 90 days in any 180: France, Spain
past 2026-11-02 to 2026-12-11: France
trip 2027-02-15 to 2027-03-31: Spain
  10% canceled
  5% extended 14 days
extra from 2027-06-01: France
