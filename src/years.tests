// Yearly limits in the report, and their tables of years.
import ./testing/reports { report_of }

test "a trip across a new year is split between the two" {
  trip = "trip 2027-08-12 to 2028-05-22: Spain"
  expect report_of("limit 143 days in each year: Spain\n{trip}").starts_with("Certain to comply")
  expect report_of("limit 142 days in each year: Spain\n{trip}").contains("\n  2028-05-22 ")
  expect report_of("limit 141 days in each year: Spain\n{trip}").contains("\n  2027-12-31 ")
}

test "a year has a row if it has days only as entered, or only in an outcome" {
  text = report_of("""
    limit 9 days in each year: Peru
    trip 2027-12-01 to 2027-12-10: Peru
      1/4 canceled
      3/4 delayed 731 days
    trip 2031-01-01 to 2031-01-03: Peru
      100% canceled
    past 2032-01-01 to 2032-01-03: Chile
    """)

  expect text.ends_with("""
      Year from   Days as entered  Chance
      2027-01-01               10      0%
      2029-01-01                0     75%
      2031-01-01                3      0%

    """)
}

test "the years at the ends of the calendar are cut short" {
  text = report_of("""
    limit 4 days in each year from April 6: Peru
    past 0000-04-01 to 0000-04-07: Peru
    trip 9999-12-28 to 9999-12-31: Peru
    """)

  expect text.ends_with("""
      0000-04-05      100%     100%
      Year from   Days as entered  Chance
      0000-01-01                5    100%
      0000-04-06                2      0%
      9999-04-06                4      0%

    """)
}

test "a future that breaks two years is in both rows, but counts once in the limit's chance" {
  text = report_of("""
    tolerance 50%
    limit 45 days in each year from april 6: United Kingdom
    past 2026-12-01 to 2026-12-30: United Kingdom
    trip 2027-03-22 to 2027-04-15: United Kingdom
      20% delayed 15 days
      10% canceled
    trip 2027-03-21 to 2027-03-24: United Kingdom
      50% canceled
    trip 2028-03-01 to 2028-03-31: United Kingdom
      1/3 extended 10 days
    """)

  expect text == """
    At risk, and above the tolerance of 50%.
    Overall risk: about 66.67% (exactly 2/3)

    United Kingdom: at most 45 days in each year from April 6
      Chance of a breach: about 66.67% (exactly 2/3)
      First breach        Chance       By then
      2027-04-05             35%           35%
      2028-03-21             20%           55%
      2028-04-05    about 11.67%  about 66.67%
      Year from   Days as entered        Chance
      2026-04-06               46           35%
      2027-04-06               41  about 43.33%
      2028-04-06                0            0%

    """
}

test "a yearly limit mixes with one of days" {
  text = report_of("""
    tolerance 30%
    limit 90 days in any 180: France, Spain
    limit 100 days in each year: Spain
    past 2027-01-05 to 2027-02-13: Spain
    trip 2027-08-01 to 2027-08-30: France
      50% canceled
    trip 2027-11-01 to 2027-12-29: Spain
      20% extended 5 days
      10% delayed 10 days
    extra from 2028-06-01: Spain
    """)

  expect text == """
    At risk, but within the tolerance of 30%.
    Overall risk: 20%

    France, Spain: at most 90 days in any 180
      Chance of a breach: 10%
      First breach  Chance  By then
      2027-12-31       10%      10%

    Spain: at most 100 days in each year
      Not counted: France
      Chance of a breach: 20%
      First breach  Chance  By then
      2027-12-31       20%      20%
      Year from   Days as entered  Chance
      2027-01-01               99     20%
      2028-01-01                0      0%

    Any limit, counting each future once
      Chance of a breach: 20%
      First breach  Chance  By then
      2027-12-31       20%      20%

    Extra trip to Spain from 2028-06-01
      Longest within the tolerance: 90 days, through 2028-08-29
      Overall risk with it: 20%
      With one more day: 100%

    """
}
