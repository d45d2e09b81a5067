// What `ignore breaches before` does to a report. Its warnings are in warnings.tests.
import ./testing/reports { coin_toss, report_of }

test "a breach in past travel counts" {
  text = report_of("limit 1 day in any 9: Peru\npast 2001-01-01 to 2001-01-02: Peru")
  expect text.contains("Overall risk: 100%") and text.contains("2001-01-02")
}

test "an old overstay that's ignored leaves room for new trips" {
  text = report_of("""
    tolerance 5%
    ignore breaches before 2026-01-01
    limit 90 days in any 180: France, Spain
    past 2019-03-01 to 2019-06-10: France
    past 2026-11-02 to 2026-12-11: France
    trip 2027-02-15 to 2027-03-31: Spain
      4% extended 14 days
    extra from 2027-06-01: France
    """)

  expect text == """
    At risk, but within the tolerance of 5%.
    Overall risk: 4%
    Breaches before 2026-01-01 are ignored.

    France, Spain: at most 90 days in any 180
      Chance of a breach: 4%
      First breach  Chance  By then
      2027-04-06        4%       4%

    Extra trip to France from 2027-06-01
      Longest within the tolerance: 45 days, through 2027-07-15
      Overall risk with it: 4%
      With one more day: 100%

    """
}

test "a plan whose old breaches are ignored isn't called certain to comply" {
  text = report_of("""
    limit 90 days in any 180: France
    limit 182 days in each year: Spain
    past 2019-03-01 to 2019-06-10: France
    past 2020-01-01 to 2020-08-10: Spain
    ignore breaches before 2026-01-01
    """)

  expect text == """
    No listed combination breaks any limit on or after 2026-01-01.
    Overall risk: 0%
    Breaches before 2026-01-01 are ignored.

    France: at most 90 days in any 180
      Not counted: Spain
      No listed combination breaks it on or after 2026-01-01.

    Spain: at most 182 days in each year
      Not counted: France
      No listed combination breaks it on or after 2026-01-01.
      Year from   Days as entered  Chance
      2020-01-01              223    100%

    """
}

test "the days before the date for old breaches still count" {
  text = report_of("""
    limit 90 days in any 180: France
    past 2026-10-01 to 2026-12-19: France
    past 2026-12-20 to 2026-12-31: Canada
    trip 2027-01-10 to 2027-01-19: France
      25% extended 3 days
    Ignore Breaches Before 2027-01-01  # the 80 days still count
    """)

  expect text == """
    At risk, and above the tolerance of 0%.
    Overall risk: 25%
    Breaches before 2027-01-01 are ignored.
    Warning: no limit covers Canada, so days there aren't counted.

    France: at most 90 days in any 180
      Not counted: Canada
      Chance of a breach: 25%
      First breach  Chance  By then
      2027-01-20       25%      25%

    """
}

test "a stay that's over the limit across the date is a breach on the date itself" {
  text = report_of("""
    ignore breaches before 2027-01-20
    limit 10 days in any 1 month: Japan
    trip 2027-01-01 to 2027-01-19: Japan
      20% extended 1 day
      10% delayed 15 days
      30% canceled
    """)

  expect text == """
    At risk, and above the tolerance of 0%.
    Overall risk: 30%
    Breaches before 2027-01-20 are ignored.
    Warning: planned travel starts on 2027-01-01, while breaches are still ignored.

    Japan: at most 10 days in any 1 month
      Chance of a breach: 30%
      First breach  Chance  By then
      2027-01-20       20%      20%
      2027-01-26       10%      30%

    """
}

test "a client who left before the date is in breach only if she's back too soon" {
  text = report_of("""
    tolerance 30%
    ignore breaches before 2027-01-01
    limit 90 days in any 180: Italy
    past 2026-09-01 to 2026-12-09: Italy
    trip 2027-03-01 to 2027-03-10: Italy
      75% delayed 10 days
    extra from 2027-02-01: Italy
    extra from 2027-04-01: Italy
    """)

  expect text == """
    At risk, but within the tolerance of 30%.
    Overall risk: 25%
    Breaches before 2027-01-01 are ignored.

    Italy: at most 90 days in any 180
      Chance of a breach: 25%
      First breach  Chance  By then
      2027-03-01       25%      25%

    Extra trip to Italy from 2027-02-01
      Assumes that no other extra trip is taken.
      Longest within the tolerance: none
      Overall risk with even one day: 100%

    Extra trip to Italy from 2027-04-01
      Assumes that no other extra trip is taken.
      Longest within the tolerance: 80 days, through 2027-06-19
      Overall risk with it: 25%
      With one more day: 100%

    """
}

test "the days before the date shorten an extra trip after it" {
  text = report_of("""
    ignore breaches before 2027-01-01
    limit 90 days in any 180: France
    past 2026-11-01 to 2026-12-20: France
    extra from 2027-01-10: France
    """)

  expect text == """
    No listed combination breaks any limit on or after 2027-01-01.
    Overall risk: 0%
    Breaches before 2027-01-01 are ignored.

    France: at most 90 days in any 180
      No listed combination breaks it on or after 2027-01-01.

    Extra trip to France from 2027-01-10
      Longest within the tolerance: 40 days, through 2027-02-18
      Overall risk with it: 0%
      With one more day: 100%

    """
}

test "the table of years still shows a year whose breach is ignored" {
  text = report_of("""
    tolerance 50%
    limit 45 days in each year from April 6: United Kingdom
    limit 30 days in any 365: United States
    ignore breaches before 2027-01-01
    past 2024-05-01 to 2024-06-30: United Kingdom
    past 2026-12-01 to 2026-12-25: United States
    trip 2027-05-01 to 2027-06-09: United Kingdom
      1/3 extended 10 days
    trip 2027-07-01 to 2027-07-05: United States
      10% extended 2 days
    """)

  expect text == """
    At risk, but within the tolerance of 50%.
    Overall risk: 40%
    Breaches before 2027-01-01 are ignored.

    United Kingdom: at most 45 days in each year from April 6
      Not counted: United States
      Chance of a breach: about 33.33% (exactly 1/3)
      First breach        Chance       By then
      2027-06-15    about 33.33%  about 33.33%
      Year from   Days as entered        Chance
      2024-04-06               61          100%
      2027-04-06               40  about 33.33%

    United States: at most 30 days in any 365
      Not counted: United Kingdom
      Chance of a breach: 10%
      First breach  Chance  By then
      2027-07-06       10%      10%

    Any limit, counting each future once
      Chance of a breach: 40%
      First breach        Chance       By then
      2027-06-15    about 33.33%  about 33.33%
      2027-07-06     about 6.67%           40%

    """
}

test "a date for old breaches in mid-year keeps the year's earlier days" {
  text = report_of("""
    ignore breaches before 2027-07-01
    limit 9 days in each year: Peru
    past 2027-01-01 to 2027-01-20: Peru
    trip 2027-12-31 to 2028-01-02: Peru
      75% delayed 1 day
    """)

  expect text.ends_with("""
      2027-12-31       25%      25%
      Year from   Days as entered  Chance
      2027-01-01               21    100%
      2028-01-01                2      0%

    """)
}

test "the date for old breaches can be at either end of the calendar" {
  asked = coin_toss + "extra from 2027-02-01: Peru\n"
  said = "Breaches before 0000-01-01 are ignored.\n"
  earliest = report_of(asked + "ignore breaches before 0000-01-01")
  expect earliest.contains(said) and earliest.replace(said, "") == report_of(asked)

  latest = report_of(asked + "ignore breaches before 9999-12-31")
  expect latest.starts_with("No listed combination breaks any limit on or after 9999-12-31.\n")
  expect latest.contains(" days, through 9999-12-30\n")
}

test "even the calendar's first day, which ignores nothing, rules out certainty" {
  text = report_of("""
    ignore breaches before 0000-01-01
    limit 5 days in any 30: Peru
    trip 2027-03-01 to 2027-03-05: Peru
    """)

  expect text == """
    No listed combination breaks any limit on or after 0000-01-01.
    Overall risk: 0%
    Breaches before 0000-01-01 are ignored.

    Peru: at most 5 days in any 30
      No listed combination breaks it on or after 0000-01-01.

    """
}
