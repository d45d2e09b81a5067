// Reports on plans with several groups of limits.
import ./testing/reports { report_of }

test "a group of three limits is combined with a group of one" {
  text = report_of("""
    tolerance 70%
    limit 10 days in any 30: France
    limit 8 days in any 30: Italy
    limit 18 days in any 1 month: France, Italy
    limit 5 days in each year: Japan
    trip 2027-03-01 to 2027-03-10: France
      20% extended 1 day
    trip 2027-03-15 to 2027-03-23: Italy
      50% canceled
    trip 2027-03-08 to 2027-03-12: Japan
      10% extended 1 day
    extra from 2028-12-29: Japan
    """)

  expect text == """
    At risk, but within the tolerance of 70%.
    Overall risk: 64%

    France: at most 10 days in any 30
      Not counted: Italy, Japan
      Chance of a breach: 20%
      First breach  Chance  By then
      2027-03-11       20%      20%

    Italy: at most 8 days in any 30
      Not counted: France, Japan
      Chance of a breach: 50%
      First breach  Chance  By then
      2027-03-23       50%      50%

    France, Italy: at most 18 days in any 1 month
      Not counted: Japan
      Chance of a breach: 50%
      First breach  Chance  By then
      2027-03-22       10%      10%
      2027-03-23       40%      50%

    Japan: at most 5 days in each year
      Not counted: France, Italy
      Chance of a breach: 10%
      First breach  Chance  By then
      2027-03-13       10%      10%
      Year from   Days as entered  Chance
      2027-01-01                5     10%

    Any limit, counting each future once
      Chance of a breach: 64%
      First breach  Chance  By then
      2027-03-11       20%      20%
      2027-03-13        8%      28%
      2027-03-23       36%      64%

    Extra trip to Japan from 2028-12-29
      Longest within the tolerance: 8 days, through 2029-01-05
      Overall risk with it: 64%
      With one more day: 100%

    """
}

test "an extra trip can link two groups, through a limit that was out of reach" {
  text = report_of("""
    tolerance 30%
    limit 10 days in any 30: France
    limit 10 days in any 30: Italy
    limit 30 days in any 90: France, Italy, Monaco
    trip 2027-03-01 to 2027-03-10: France
      10% extended 1 day
    trip 2027-03-15 to 2027-03-24: Italy
      20% extended 1 day
      50% canceled
    extra from 2027-04-01: Monaco
    """)

  expect text == """
    At risk, but within the tolerance of 30%.
    Overall risk: 28%

    France: at most 10 days in any 30
      Not counted: Italy, Monaco
      Chance of a breach: 10%
      First breach  Chance  By then
      2027-03-11       10%      10%

    Italy: at most 10 days in any 30
      Not counted: France, Monaco
      Chance of a breach: 20%
      First breach  Chance  By then
      2027-03-25       20%      20%

    France, Italy, Monaco: at most 30 days in any 90
      No listed combination breaks it.

    Any limit, counting each future once
      Chance of a breach: 28%
      First breach  Chance  By then
      2027-03-11       10%      10%
      2027-03-25       18%      28%

    Extra trip to Monaco from 2027-04-01
      Longest within the tolerance: 10 days, through 2027-04-10
      Overall risk with it: 28%
      With one more day: 55%

    """
}

test "a sure breach ends the overall dates but not another limit's, and leaves no room" {
  text = report_of("""
    tolerance 99%
    limit 10 days in any 30: France
    limit 5 days in any 30: Japan
    trip 2027-03-01 to 2027-03-10: France
      25% extended 1 day
    trip 2027-04-01 to 2027-04-06: Japan
    trip 2027-06-01 to 2027-06-10: France
      20% extended 2 days
    extra from 2027-01-01: France
    """)

  expect text == """
    At risk, and above the tolerance of 99%.
    Overall risk: 100%

    France: at most 10 days in any 30
      Not counted: Japan
      Chance of a breach: 40%
      First breach  Chance  By then
      2027-03-11       25%      25%
      2027-06-11       15%      40%

    Japan: at most 5 days in any 30
      Not counted: France
      Chance of a breach: 100%
      First breach  Chance  By then
      2027-04-06      100%     100%

    Any limit, counting each future once
      Chance of a breach: 100%
      First breach  Chance  By then
      2027-03-11       25%      25%
      2027-04-06       75%     100%

    Extra trip to France from 2027-01-01
      Longest within the tolerance: none
      Overall risk with even one day: 100%

    """
}

test "after a sure breach, a tolerance of 100% allows an extra trip of any length" {
  text = report_of("""
    tolerance 100%
    limit 10 days in any 30: France
    limit 5 days in any 30: Japan
    trip 2027-03-01 to 2027-03-10: France
      25% extended 1 day
    trip 2027-04-01 to 2027-04-06: Japan
    trip 2027-06-01 to 2027-06-10: France
      20% extended 2 days
    extra from 2027-01-01: France
    """)

  expect text == """
    At risk, but within the tolerance of 100%.
    Overall risk: 100%

    France: at most 10 days in any 30
      Not counted: Japan
      Chance of a breach: 40%
      First breach  Chance  By then
      2027-03-11       25%      25%
      2027-06-11       15%      40%

    Japan: at most 5 days in any 30
      Not counted: France
      Chance of a breach: 100%
      First breach  Chance  By then
      2027-04-06      100%     100%

    Any limit, counting each future once
      Chance of a breach: 100%
      First breach  Chance  By then
      2027-03-11       25%      25%
      2027-04-06       75%     100%

    Extra trip to France from 2027-01-01
      Longest within the tolerance: any length

    """
}
