// The verdict, and each limit's part of the report. The rest is tested in years.tests,
// extra_trip.tests, old_breaches.tests and warnings.tests, and all of it in drawn_reports.tests.
import ./testing/reports { coin_toss, report_of }

test "a risk that equals the tolerance is within it" {
  expect report_of(coin_toss + "tolerance 50%")
    .starts_with("At risk, but within the tolerance of 50%.")
  expect report_of(coin_toss + "tolerance 49.99%").starts_with("At risk, and above")
}

test "the smallest risk is still a risk" {
  text = report_of(coin_toss.replace("50%", "1/1000000000000000000000000000000") + "tolerance 100%")
  expect text.lines()[..2] == [
    "At risk, but within the tolerance of 100%.",
    "Overall risk: under 0.01% (exactly 1/1000000000000000000000000000000)",
  ]
}

test "each limit has its own chance, and the overall risk isn't their sum" {
  more = """
    limit 7 days in any 30: Peru, Chile
    trip 2027-03-10 to 2027-03-11: Chile
      1/3 canceled
      1/3 extended 1 day
    """

  expect report_of(coin_toss + more) == """
    At risk, and above the tolerance of 0%.
    Overall risk: about 66.67% (exactly 2/3)

    Peru: at most 5 days in any 30
      Not counted: Chile
      Chance of a breach: 50%
      First breach  Chance  By then
      2027-03-06       50%      50%

    Peru, Chile: at most 7 days in any 30
      Chance of a breach: 50%
      First breach        Chance       By then
      2027-03-11    about 33.33%  about 33.33%
      2027-03-12    about 16.67%           50%

    Any limit, counting each future once
      Chance of a breach: about 66.67% (exactly 2/3)
      First breach        Chance       By then
      2027-03-06             50%           50%
      2027-03-12    about 16.67%  about 66.67%

    """
}

test "a limit that one rare day breaks is told from those that are just out of reach" {
  text = report_of("""
    limit 10 days in any 30: Spain
    limit 12 days in any 30: Spain
    limit 11 days in any 30: Spain
    trip 2027-03-01 to 2027-03-05: Spain
      1/1000 extended 1 day
      25% delayed 1 day
    trip 2027-03-25 to 2027-03-29: Spain
      25% delayed 1 day
    """)

  expect text == """
    At risk, and above the tolerance of 0%.
    Overall risk: 0.1%

    Spain: at most 10 days in any 30
      Chance of a breach: 0.1%
      First breach       Chance      By then
      2027-03-29    about 0.08%  about 0.08%
      2027-03-30    about 0.03%         0.1%

    Spain: at most 12 days in any 30
      No listed combination breaks it.

    Spain: at most 11 days in any 30
      No listed combination breaks it.

    Any limit, counting each future once
      Chance of a breach: 0.1%
      First breach       Chance      By then
      2027-03-29    about 0.08%  about 0.08%
      2027-03-30    about 0.03%         0.1%

    """
}

test "a trip that's entered twice is two trips, each with its own odds" {
  text = report_of("""
    limit 90 days in any 180: France
    trip 2027-01-01 to 2027-04-05: France
      50% canceled
    trip 2027-01-01 to 2027-04-05: France
      50% canceled
    """)

  expect text == """
    At risk, and above the tolerance of 0%.
    Overall risk: 75%

    France: at most 90 days in any 180
      Chance of a breach: 75%
      First breach  Chance  By then
      2027-04-01       75%      75%

    """
}

test "a delay can carry a trip out of one window and into another" {
  text = report_of("""
    limit 90 days in any 180: France
    past 2027-01-01 to 2027-03-01: France
    trip 2027-04-01 to 2027-05-10: France
      1/4 delayed 200 days
      1/4 delayed 400 days
    trip 2028-06-20 to 2028-08-18: France
    """)

  expect text.ends_with("""
      Chance of a breach: 75%
      First breach  Chance  By then
      2027-05-01       50%      50%
      2028-08-09       25%      75%

    """)
}

test "twelve months with a leap day are longer than 365 days" {
  text = report_of("""
    limit 20 days in any 12 months: Portugal
    limit 20 days in any 365: Portugal
    past 2027-03-01 to 2027-03-10: Portugal
    trip 2028-02-19 to 2028-02-28: Portugal
      25% extended 1 day
      25% delayed 1 day and extended 1 day
    """)

  expect text == """
    At risk, and above the tolerance of 0%.
    Overall risk: 25%

    Portugal: at most 20 days in any 12 months
      Chance of a breach: 25%
      First breach  Chance  By then
      2028-02-29       25%      25%

    Portugal: at most 20 days in any 365
      No listed combination breaks it.

    Any limit, counting each future once
      Chance of a breach: 25%
      First breach  Chance  By then
      2028-02-29       25%      25%

    """
}

test "a limit of one month mixes with one that only a leap year can break" {
  text = report_of("""
    limit 5 days in any 1 month: Peru
    limit 365 days in each year from January 1: Chile
    past 2027-02-28 to 2027-03-02: Peru
    trip 2027-03-28 to 2027-03-30: Peru
      10% extended 1 day
    extra from 2027-01-01: Chile
    tolerance 10%
    """)

  expect text == """
    At risk, but within the tolerance of 10%.
    Overall risk: 10%

    Peru: at most 5 days in any 1 month
      Not counted: Chile
      Chance of a breach: 10%
      First breach  Chance  By then
      2027-03-31       10%      10%

    Chile: at most 365 days in each year
      Not counted: Peru
      No listed combination breaks it.

    Any limit, counting each future once
      Chance of a breach: 10%
      First breach  Chance  By then
      2027-03-31       10%      10%

    Extra trip to Chile from 2027-01-01
      Longest within the tolerance: 730 days, through 2028-12-30
      Overall risk with it: 10%
      With one more day: 100%

    """
}

test "a long window is written with commas, as the days allowed are" {
  text = report_of("""
    tolerance 25%
    ignore breaches before 2027-03-01
    limit 59 days in each year: Italy
    limit 1000 days in any 1825: Italy
    past 2027-01-01 to 2027-02-28: Italy
    trip 2027-03-01 to 2027-03-04: Italy
      75% canceled
    """)

  expect text == """
    At risk, but within the tolerance of 25%.
    Overall risk: 25%
    Breaches before 2027-03-01 are ignored.

    Italy: at most 59 days in each year
      Chance of a breach: 25%
      First breach  Chance  By then
      2027-03-01       25%      25%
      Year from   Days as entered  Chance
      2027-01-01               63     25%

    Italy: at most 1,000 days in any 1,825
      No listed combination breaks it on or after 2027-03-01.

    Any limit, counting each future once
      Chance of a breach: 25%
      First breach  Chance  By then
      2027-03-01       25%      25%

    """
}

test "notes, and a trip that's commented out with its outcomes, change no odds" {
  text = report_of("""
    tolerance 30%
    limit 10 days in any 30: France
    trip 2027-03-01 to 2027-03-10: France  # trip 2027-02-20 was the old date
      # trip depends on the visa
      # 50% canceled
      20% extended 3 days
    # trip 2027-06-01 to 2027-06-05: France
    #   40% canceled
    trip 2027-09-01 to 2027-09-09: France
      10% extended 2 days
    """)

  expect text == """
    At risk, but within the tolerance of 30%.
    Overall risk: 28%

    France: at most 10 days in any 30
      Chance of a breach: 28%
      First breach  Chance  By then
      2027-03-11       20%      20%
      2027-09-11        8%      28%

    """
}

test "a limit counts a country whose name differs only in how it was typed" {
  (in_limit, in_trip) = each(
    ("France\u{200b}", "France"),
    ("Côte d’Ivoire", "Côte d'Ivoire"),
    ("Türkiye", "TÜRKİYE"),
    ("Viet Nam", "Vietnam"),
  )

  expect report_of("""
    limit 90 days in any 180: {in_trip}
    limit 5 days in any 30: {in_limit}
    trip 2027-03-01 to 2027-03-20: {in_trip}
    """)
    .contains("Overall risk: 100%")
}

test "a country's name can't control the terminal" {
  expect not report_of("limit 1 day in any 9: Pe\u{1b}[2Jru").contains("\u{1b}")

  warned = report_of("""
    ignore breaches before 2027-02-01
    limit 1 day in each year: Pe\u{1b}ru
    past 2027-01-01 to 2027-01-02: Peru
    past 2027-01-03 to 2027-01-04: Pr\u{1b}eu
    """)

  expect warned.count("Warning") == 3 and not warned.contains("\u{1b}")
}
