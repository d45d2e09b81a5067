import random
import unicode
import ./plan_file

fn report_of(text: Str) -> Text { write(plan_file.parse(text)) }

const coin_toss = """
  limit 5 days in any 30: Peru
  trip 2027-03-01 to 2027-03-05: Peru
    50% extended 1 day

  """

test "a risk that equals the tolerance is within it" {
  expect report_of(coin_toss + "tolerance 50%")
    .starts_with("At risk, but within the tolerance of 50%.")
  expect report_of(coin_toss + "tolerance 49.99%").starts_with("At risk, and above")
}

test "the smallest risk is still a risk" {
  text = report_of(coin_toss.replace("50%", "1/1000000000000000000000000000000") + "tolerance 100%")
  expect text.lines()[..2] == [
    "At risk, but within the tolerance of 100%.",
    "Overall risk: under 0.01% (exactly 1/1000000000000000000000000000000)",
  ]
}

test "a breach in past travel counts" {
  text = report_of("limit 1 day in any 9: Peru\npast 2001-01-01 to 2001-01-02: Peru")
  expect text.contains("Overall risk: 100%") and text.contains("2001-01-02")
}

test "notes, and a trip that's commented out with its outcomes, change no odds" {
  text = report_of("""
    tolerance 30%
    limit 10 days in any 30: France
    trip 2027-03-01 to 2027-03-10: France  # trip 2027-02-20 was the old date
      # trip depends on the visa
      # 50% canceled
      20% extended 3 days
    # trip 2027-06-01 to 2027-06-05: France
    #   40% canceled
    trip 2027-09-01 to 2027-09-09: France
      10% extended 2 days
    """)

  expect text == """
    At risk, but within the tolerance of 30%.
    Overall risk: 28%

    France: at most 10 days in any 30
      Chance of a breach: 28%
      First breach  Chance  By then
      2027-03-11       20%      20%
      2027-09-11        8%      28%

    """
}

test "a misspelled country is pointed out beside the verdict" {
  trips = "past 2027-01-01 to 2027-01-09: Preu\npast 2027-02-01 to 2027-02-09: preu"
  expect report_of("limit 5 days in any 30: Peru\n{trips}") == """
    Certain to comply with the entered limits: no listed combination breaks any.
    Overall risk: 0%
    Warning: no limit covers Preu, so days there aren't counted.
    Warning: a limit names Peru but not Preu.

    Peru: at most 5 days in any 30
      Not counted: Preu
      No listed combination breaks it.

    """
}

test "a country that's misspelled in just one limit is pointed out under that limit" {
  text = report_of("""
    limit 90 days in any 180: Portgual, Spain
    limit 182 days in any 365: Portugal
    trip 2027-03-01 to 2027-06-30: Portugal
    """)

  expect text.contains("Portgual, Spain: at most 90 days in any 180\n  Not counted: Portugal\n")
}

test "a limit counts a country whose name differs only in how it was typed" {
  (in_limit, in_trip) = each(
    ("France\u{200b}", "France"),
    ("Côte d’Ivoire", "Côte d'Ivoire"),
    ("Türkiye", "TÜRKİYE"),
    ("Viet Nam", "Vietnam"),
  )

  expect report_of("""
    limit 90 days in any 180: {in_trip}
    limit 5 days in any 30: {in_limit}
    trip 2027-03-01 to 2027-03-20: {in_trip}
    """)
    .contains("Overall risk: 100%")
}

test "each limit has its own chance, and the overall risk isn't their sum" {
  more = """
    limit 7 days in any 30: Peru, Chile
    trip 2027-03-10 to 2027-03-11: Chile
      1/3 canceled
      1/3 extended 1 day
    """

  expect report_of(coin_toss + more) == """
    At risk, and above the tolerance of 0%.
    Overall risk: about 66.67% (exactly 2/3)

    Peru: at most 5 days in any 30
      Not counted: Chile
      Chance of a breach: 50%
      First breach  Chance  By then
      2027-03-06       50%      50%

    Peru, Chile: at most 7 days in any 30
      Chance of a breach: 50%
      First breach        Chance       By then
      2027-03-11    about 33.33%  about 33.33%
      2027-03-12    about 16.67%           50%

    Any limit, counting each future once
      Chance of a breach: about 66.67% (exactly 2/3)
      First breach        Chance       By then
      2027-03-06             50%           50%
      2027-03-12    about 16.67%  about 66.67%

    """
}

test "a limit that one rare day breaks is told from those that are just out of reach" {
  text = report_of("""
    limit 10 days in any 30: Spain
    limit 12 days in any 30: Spain
    limit 11 days in any 30: Spain
    trip 2027-03-01 to 2027-03-05: Spain
      1/1000 extended 1 day
      25% delayed 1 day
    trip 2027-03-25 to 2027-03-29: Spain
      25% delayed 1 day
    """)

  expect text == """
    At risk, and above the tolerance of 0%.
    Overall risk: 0.1%

    Spain: at most 10 days in any 30
      Chance of a breach: 0.1%
      First breach       Chance      By then
      2027-03-29    about 0.08%  about 0.08%
      2027-03-30    about 0.03%         0.1%

    Spain: at most 12 days in any 30
      No listed combination breaks it.

    Spain: at most 11 days in any 30
      No listed combination breaks it.

    Any limit, counting each future once
      Chance of a breach: 0.1%
      First breach       Chance      By then
      2027-03-29    about 0.08%  about 0.08%
      2027-03-30    about 0.03%         0.1%

    """
}

test "a country's name can't control the terminal" {
  expect not report_of("limit 1 day in any 9: Pe\u{1b}[2Jru").contains("\u{1b}")

  warned = report_of("""
    ignore breaches before 2027-02-01
    limit 1 day in each year: Pe\u{1b}ru
    past 2027-01-01 to 2027-01-02: Peru
    past 2027-01-03 to 2027-01-04: Pr\u{1b}eu
    """)

  expect warned.count("Warning") == 3 and not warned.contains("\u{1b}")
}

test "an extra trip leaves room for the trips after it" {
  asked = "tolerance 50%\nextra from 2027-02-01: Peru"
  expect report_of(coin_toss + asked).ends_with("""
    Extra trip to Peru from 2027-02-01
      Longest within the tolerance: 3 days, through 2027-02-03
      Overall risk with it: 50%
      With one more day: 100%

    """)
}

test "there's no extra trip if the plan is already too risky" {
  expect report_of(coin_toss + "extra from 2030-01-01: Peru")
    .ends_with("tolerance: none\n  Overall risk with even one day: 50%\n")
}

test "an extra trip can be of any length if nothing stops it" {
  asked = each(
    "tolerance 100%\nextra from 2027-02-01: Peru",
    "tolerance 50%\nextra from 2027-02-01: Chile",
    "tolerance 50%\nextra from 9999-12-30: Peru",
  )

  text = report_of(coin_toss + asked)
  expect text.ends_with("any length\n")
  expect text.contains("Warning: no limit covers Chile") == asked.contains("Chile")
}

test "a delay can carry a trip out of one window and into another" {
  text = report_of("""
    limit 90 days in any 180: France
    past 2027-01-01 to 2027-03-01: France
    trip 2027-04-01 to 2027-05-10: France
      1/4 delayed 200 days
      1/4 delayed 400 days
    trip 2028-06-20 to 2028-08-18: France
    """)

  expect text.ends_with("""
      Chance of a breach: 75%
      First breach  Chance  By then
      2027-05-01       50%      50%
      2028-08-09       25%      75%

    """)
}

test "an extra trip can go on until a window is long enough to be broken" {
  (limit, first, longest) = each(
    ("30 days in any 1 month", "2027-02-01", "58 days, through 2027-03-30"),
    ("365 days in any 12 months", "2097-01-01", "2,614 days, through 2104-02-28"),
    ("182 days in each year", "2027-07-03", "364 days, through 2028-06-30"),
    ("182 days in each year", "2027-07-02", "182 days, through 2027-12-30"),
    ("365 days in each year", "2097-01-01", "2,920 days, through 2104-12-30"),
    ("365 days in each year", "9997-01-01", "any length"),
    ("365 days in any 12 months", "9996-03-01", "any length"),
  )

  expect report_of("limit {limit}: Peru\nextra from {first}: Peru").contains(": {longest}\n")
}

test "twelve months with a leap day are longer than 365 days" {
  text = report_of("""
    limit 20 days in any 12 months: Portugal
    limit 20 days in any 365: Portugal
    past 2027-03-01 to 2027-03-10: Portugal
    trip 2028-02-19 to 2028-02-28: Portugal
      25% extended 1 day
      25% delayed 1 day and extended 1 day
    """)

  expect text == """
    At risk, and above the tolerance of 0%.
    Overall risk: 25%

    Portugal: at most 20 days in any 12 months
      Chance of a breach: 25%
      First breach  Chance  By then
      2028-02-29       25%      25%

    Portugal: at most 20 days in any 365
      No listed combination breaks it.

    Any limit, counting each future once
      Chance of a breach: 25%
      First breach  Chance  By then
      2028-02-29       25%      25%

    """
}

test "a trip across a new year is split between the two" {
  trip = "trip 2027-08-12 to 2028-05-22: Spain"
  expect report_of("limit 143 days in each year: Spain\n{trip}").starts_with("Certain to comply")
  expect report_of("limit 142 days in each year: Spain\n{trip}").contains("\n  2028-05-22 ")
  expect report_of("limit 141 days in each year: Spain\n{trip}").contains("\n  2027-12-31 ")
}

test "a year has a row if it has days only as entered, or only in an outcome" {
  text = report_of("""
    limit 9 days in each year: Peru
    trip 2027-12-01 to 2027-12-10: Peru
      1/4 canceled
      3/4 delayed 731 days
    trip 2031-01-01 to 2031-01-03: Peru
      100% canceled
    past 2032-01-01 to 2032-01-03: Chile
    """)

  expect text.ends_with("""
      Year from   Days as entered  Chance
      2027-01-01               10      0%
      2029-01-01                0     75%
      2031-01-01                3      0%

    """)
}

test "the years at the ends of the calendar are cut short" {
  text = report_of("""
    limit 4 days in each year from April 6: Peru
    past 0000-04-01 to 0000-04-07: Peru
    trip 9999-12-28 to 9999-12-31: Peru
    """)

  expect text.ends_with("""
      0000-04-05      100%     100%
      Year from   Days as entered  Chance
      0000-01-01                5    100%
      0000-04-06                2      0%
      9999-04-06                4      0%

    """)
}

test "an extra trip can cross into a new year, and a limit with no days has no table" {
  text = report_of("""
    limit 182 days in each year: Spain
    limit 182 days in each year: Italy
    past 2027-01-10 to 2027-03-10: Spain
    extra from 2027-10-01: Spain
    """)

  expect text == """
    Certain to comply with the entered limits: no listed combination breaks any.
    Overall risk: 0%

    Spain: at most 182 days in each year
      No listed combination breaks it.
      Year from   Days as entered  Chance
      2027-01-01               60      0%

    Italy: at most 182 days in each year
      Not counted: Spain
      No listed combination breaks it.

    Extra trip to Spain from 2027-10-01
      Longest within the tolerance: 274 days, through 2028-06-30
      Overall risk with it: 0%
      With one more day: 100%

    """
}

test "a future that breaks two years is in both rows, but counts once in the limit's chance" {
  text = report_of("""
    tolerance 50%
    limit 45 days in each year from april 6: United Kingdom
    past 2026-12-01 to 2026-12-30: United Kingdom
    trip 2027-03-22 to 2027-04-15: United Kingdom
      20% delayed 15 days
      10% canceled
    trip 2027-03-21 to 2027-03-24: United Kingdom
      50% canceled
    trip 2028-03-01 to 2028-03-31: United Kingdom
      1/3 extended 10 days
    """)

  expect text == """
    At risk, and above the tolerance of 50%.
    Overall risk: about 66.67% (exactly 2/3)

    United Kingdom: at most 45 days in each year from April 6
      Chance of a breach: about 66.67% (exactly 2/3)
      First breach        Chance       By then
      2027-04-05             35%           35%
      2028-03-21             20%           55%
      2028-04-05    about 11.67%  about 66.67%
      Year from   Days as entered        Chance
      2026-04-06               46           35%
      2027-04-06               41  about 43.33%
      2028-04-06                0            0%

    """
}

test "a limit of one month mixes with one that only a leap year can break" {
  text = report_of("""
    limit 5 days in any 1 month: Peru
    limit 365 days in each year from January 1: Chile
    past 2027-02-28 to 2027-03-02: Peru
    trip 2027-03-28 to 2027-03-30: Peru
      10% extended 1 day
    extra from 2027-01-01: Chile
    tolerance 10%
    """)

  expect text == """
    At risk, but within the tolerance of 10%.
    Overall risk: 10%

    Peru: at most 5 days in any 1 month
      Not counted: Chile
      Chance of a breach: 10%
      First breach  Chance  By then
      2027-03-31       10%      10%

    Chile: at most 365 days in each year
      Not counted: Peru
      No listed combination breaks it.

    Any limit, counting each future once
      Chance of a breach: 10%
      First breach  Chance  By then
      2027-03-31       10%      10%

    Extra trip to Chile from 2027-01-01
      Longest within the tolerance: 730 days, through 2028-12-30
      Overall risk with it: 10%
      With one more day: 100%

    """
}

test "a yearly limit mixes with one of days" {
  text = report_of("""
    tolerance 30%
    limit 90 days in any 180: France, Spain
    limit 100 days in each year: Spain
    past 2027-01-05 to 2027-02-13: Spain
    trip 2027-08-01 to 2027-08-30: France
      50% canceled
    trip 2027-11-01 to 2027-12-29: Spain
      20% extended 5 days
      10% delayed 10 days
    extra from 2028-06-01: Spain
    """)

  expect text == """
    At risk, but within the tolerance of 30%.
    Overall risk: 20%

    France, Spain: at most 90 days in any 180
      Chance of a breach: 10%
      First breach  Chance  By then
      2027-12-31       10%      10%

    Spain: at most 100 days in each year
      Not counted: France
      Chance of a breach: 20%
      First breach  Chance  By then
      2027-12-31       20%      20%
      Year from   Days as entered  Chance
      2027-01-01               99     20%
      2028-01-01                0      0%

    Any limit, counting each future once
      Chance of a breach: 20%
      First breach  Chance  By then
      2027-12-31       20%      20%

    Extra trip to Spain from 2028-06-01
      Longest within the tolerance: 90 days, through 2028-08-29
      Overall risk with it: 20%
      With one more day: 100%

    """
}

test "an old overstay that's ignored leaves room for new trips" {
  text = report_of("""
    tolerance 5%
    ignore breaches before 2026-01-01
    limit 90 days in any 180: France, Spain
    past 2019-03-01 to 2019-06-10: France
    past 2026-11-02 to 2026-12-11: France
    trip 2027-02-15 to 2027-03-31: Spain
      4% extended 14 days
    extra from 2027-06-01: France
    """)

  expect text == """
    At risk, but within the tolerance of 5%.
    Overall risk: 4%
    Breaches before 2026-01-01 are ignored.

    France, Spain: at most 90 days in any 180
      Chance of a breach: 4%
      First breach  Chance  By then
      2027-04-06        4%       4%

    Extra trip to France from 2027-06-01
      Longest within the tolerance: 45 days, through 2027-07-15
      Overall risk with it: 4%
      With one more day: 100%

    """
}

test "the days before the date for old breaches still count" {
  text = report_of("""
    limit 90 days in any 180: France
    past 2026-10-01 to 2026-12-19: France
    past 2026-12-20 to 2026-12-31: Canada
    trip 2027-01-10 to 2027-01-19: France
      25% extended 3 days
    Ignore Breaches Before 2027-01-01  # the 80 days still count
    """)

  expect text == """
    At risk, and above the tolerance of 0%.
    Overall risk: 25%
    Breaches before 2027-01-01 are ignored.
    Warning: no limit covers Canada, so days there aren't counted.

    France: at most 90 days in any 180
      Not counted: Canada
      Chance of a breach: 25%
      First breach  Chance  By then
      2027-01-20       25%      25%

    """
}

test "a stay that's over the limit across the date is a breach on the date itself" {
  text = report_of("""
    ignore breaches before 2027-01-20
    limit 10 days in any 1 month: Japan
    trip 2027-01-01 to 2027-01-19: Japan
      20% extended 1 day
      10% delayed 15 days
      30% canceled
    """)

  expect text == """
    At risk, and above the tolerance of 0%.
    Overall risk: 30%
    Breaches before 2027-01-20 are ignored.
    Warning: planned travel starts on 2027-01-01, while breaches are still ignored.

    Japan: at most 10 days in any 1 month
      Chance of a breach: 30%
      First breach  Chance  By then
      2027-01-20       20%      20%
      2027-01-26       10%      30%

    """
}

test "a client who left before the date is in breach only if she's back too soon" {
  text = report_of("""
    tolerance 30%
    ignore breaches before 2027-01-01
    limit 90 days in any 180: Italy
    past 2026-09-01 to 2026-12-09: Italy
    trip 2027-03-01 to 2027-03-10: Italy
      75% delayed 10 days
    extra from 2027-02-01: Italy
    extra from 2027-04-01: Italy
    """)

  expect text == """
    At risk, but within the tolerance of 30%.
    Overall risk: 25%
    Breaches before 2027-01-01 are ignored.

    Italy: at most 90 days in any 180
      Chance of a breach: 25%
      First breach  Chance  By then
      2027-03-01       25%      25%

    Extra trip to Italy from 2027-02-01
      Assumes that no other extra trip is taken.
      Longest within the tolerance: none
      Overall risk with even one day: 100%

    Extra trip to Italy from 2027-04-01
      Assumes that no other extra trip is taken.
      Longest within the tolerance: 80 days, through 2027-06-19
      Overall risk with it: 25%
      With one more day: 100%

    """
}

test "the table of years still shows a year whose breach is ignored" {
  text = report_of("""
    tolerance 50%
    limit 45 days in each year from April 6: United Kingdom
    limit 30 days in any 365: United States
    ignore breaches before 2027-01-01
    past 2024-05-01 to 2024-06-30: United Kingdom
    past 2026-12-01 to 2026-12-25: United States
    trip 2027-05-01 to 2027-06-09: United Kingdom
      1/3 extended 10 days
    trip 2027-07-01 to 2027-07-05: United States
      10% extended 2 days
    """)

  expect text == """
    At risk, but within the tolerance of 50%.
    Overall risk: 40%
    Breaches before 2027-01-01 are ignored.

    United Kingdom: at most 45 days in each year from April 6
      Not counted: United States
      Chance of a breach: about 33.33% (exactly 1/3)
      First breach        Chance       By then
      2027-06-15    about 33.33%  about 33.33%
      Year from   Days as entered        Chance
      2024-04-06               61          100%
      2027-04-06               40  about 33.33%

    United States: at most 30 days in any 365
      Not counted: United Kingdom
      Chance of a breach: 10%
      First breach  Chance  By then
      2027-07-06       10%      10%

    Any limit, counting each future once
      Chance of a breach: 40%
      First breach        Chance       By then
      2027-06-15    about 33.33%  about 33.33%
      2027-07-06     about 6.67%           40%

    """
}

test "the days before the date shorten an extra trip after it" {
  text = report_of("""
    ignore breaches before 2027-01-01
    limit 90 days in any 180: France
    past 2026-11-01 to 2026-12-20: France
    extra from 2027-01-10: France
    """)

  expect text == """
    No listed combination breaks any limit on or after 2027-01-01.
    Overall risk: 0%
    Breaches before 2027-01-01 are ignored.

    France: at most 90 days in any 180
      No listed combination breaks it on or after 2027-01-01.

    Extra trip to France from 2027-01-10
      Longest within the tolerance: 40 days, through 2027-02-18
      Overall risk with it: 0%
      With one more day: 100%

    """
}

test "the date for old breaches can be at either end of the calendar" {
  asked = coin_toss + "extra from 2027-02-01: Peru\n"
  said = "Breaches before 0000-01-01 are ignored.\n"
  earliest = report_of(asked + "ignore breaches before 0000-01-01")
  expect earliest.contains(said) and earliest.replace(said, "") == report_of(asked)

  latest = report_of(asked + "ignore breaches before 9999-12-31")
  expect latest.starts_with("No listed combination breaks any limit on or after 9999-12-31.\n")
  expect latest.contains(" days, through 9999-12-30\n")
}

test "a date for old breaches in mid-year keeps the year's earlier days" {
  text = report_of("""
    ignore breaches before 2027-07-01
    limit 9 days in each year: Peru
    past 2027-01-01 to 2027-01-20: Peru
    trip 2027-12-31 to 2028-01-02: Peru
      75% delayed 1 day
    """)

  expect text.ends_with("""
      2027-12-31       25%      25%
      Year from   Days as entered  Chance
      2027-01-01               21    100%
      2028-01-01                2      0%

    """)
}

test "a plan whose old breaches are ignored isn't called certain to comply" {
  text = report_of("""
    limit 90 days in any 180: France
    limit 182 days in each year: Spain
    past 2019-03-01 to 2019-06-10: France
    past 2020-01-01 to 2020-08-10: Spain
    ignore breaches before 2026-01-01
    """)

  expect text == """
    No listed combination breaks any limit on or after 2026-01-01.
    Overall risk: 0%
    Breaches before 2026-01-01 are ignored.

    France: at most 90 days in any 180
      Not counted: Spain
      No listed combination breaks it on or after 2026-01-01.

    Spain: at most 182 days in each year
      Not counted: France
      No listed combination breaks it on or after 2026-01-01.
      Year from   Days as entered  Chance
      2020-01-01              223    100%

    """
}

test "a running year that's already over its limit is warned of" {
  text = report_of("""
    limit 182 days in each year from April 6: Spain
    ignore breaches before 2027-01-09
    past 2026-04-06 to 2026-12-20: Spain
    """)

  expect text == """
    No listed combination breaks any limit on or after 2027-01-09.
    Overall risk: 0%
    Breaches before 2027-01-09 are ignored.
    Warning: the year from 2026-04-06 is already over its limit in Spain.

    Spain: at most 182 days in each year from April 6
      No listed combination breaks it on or after 2027-01-09.
      Year from   Days as entered  Chance
      2026-04-06              259    100%

    """
}

test "a year is already over only by its own days before the date" {
  (date, year) = each(
    ("2027-04-06", ""),
    ("2027-04-05", "2026-04-06"),
    ("2027-04-11", ""),
    ("2027-04-12", "2027-04-06"),
    ("2028-04-06", ""),
    ("0000-01-01", ""),
    ("0000-02-01", "0000-01-01"),
    ("9999-12-31", ""),
  )

  text = report_of("""
    ignore breaches before {date}
    limit 5 days in each year from April 6: Peru
    limit 5 days in each year from April 6: Peru
    limit 5 days in any 12 months: Peru, Chile
    past 0000-01-01 to 0000-01-06: Peru
    past 2027-03-20 to 2027-04-20: Peru
    past 2027-04-06 to 2027-04-10: Peru
    """)

  expect text.count("Warning") == if year.is_empty() { 0 } else { 1 }
  expect year.is_empty() or text.contains("the year from {year} is already over its limit in Peru.")
}

test "planned travel that starts while breaches are ignored is warned of" {
  text = report_of("""
    limit 90 days in any 180: France
    ignore breaches before 2028-01-01
    trip 2027-12-01 to 2027-12-05: France
    extra from 2027-02-01: France
    """)

  expect text == """
    No listed combination breaks any limit on or after 2028-01-01.
    Overall risk: 0%
    Breaches before 2028-01-01 are ignored.
    Warning: planned travel starts on 2027-02-01, while breaches are still ignored.

    France: at most 90 days in any 180
      No listed combination breaks it on or after 2028-01-01.

    Extra trip to France from 2027-02-01
      Longest within the tolerance: 334 days, through 2027-12-31
      Overall risk with it: 0%
      With one more day: 100%

    """
}

test "planned travel goes by its line as entered, whatever its odds or its country" {
  (travel, first) = each(
    ("past 2027-02-01 to 2027-02-02: Peru", ""),
    ("trip 2027-03-01 to 2027-03-02: Peru\nextra from 2027-03-01: Peru", ""),
    ("trip 2027-02-28 to 2027-03-02: Peru", "2027-02-28"),
    ("trip 2027-02-01 to 2027-02-02: Peru\n100% canceled", "2027-02-01"),
    ("trip 2027-02-01 to 2027-02-02: Peru\n100% delayed 60 days", "2027-02-01"),
    ("extra from 2027-02-09: Peru\nextra from 2027-02-03: Chile", "2027-02-03"),
  )

  text = report_of("ignore breaches before 2027-03-01\nlimit 5 days in any 30: Peru\n{travel}")
  expect text.count("planned travel") == if first.is_empty() { 0 } else { 1 }
  expect first.is_empty() or text.contains("planned travel starts on {first}, while")
}

test "a limit that names a country with one slip is warned of" {
  text = report_of("""
    limit 90 days in any 180: France, Spian
    limit 182 days in each year: Spain
    limit 30 days in any 365: US
    limit 180 days in any 365: UK
    trip 2027-02-01 to 2027-06-01: Spain
    trip 2027-07-01 to 2027-07-10: UK
    """)

  expect text == """
    Certain to comply with the entered limits: no listed combination breaks any.
    Overall risk: 0%
    Warning: a limit names Spian but not Spain.

    France, Spian: at most 90 days in any 180
      Not counted: Spain, UK
      No listed combination breaks it.

    Spain: at most 182 days in each year
      Not counted: UK
      No listed combination breaks it.
      Year from   Days as entered  Chance
      2027-01-01              121      0%

    US: at most 30 days in any 365
      Not counted: Spain, UK
      No listed combination breaks it.

    UK: at most 180 days in any 365
      Not counted: Spain
      No listed combination breaks it.

    """
}

// There are few letters, so that names are often close. They take one, two and three bytes.
const letters = "aéи"

fn drawn_name(edit rng: random.Rng) -> List<Char> {
  List.filled_by(3 + rng.below(3), _ => letters.char_list()[rng.below(3)])
}

// Makes every slip in turn.
fn slips_of(name: List<Char>) -> Set<List<Char>> {
  var slips = Set<List<Char>>()
  for at in 0..=name.size {
    before = copy name[..at]
    for letter in letters.chars { slips.add(before + [letter] + copy name[at..]) }
    if at == name.size { break }
    slips.add(before + copy name[at + 1..])
    for letter in letters.chars { slips.add(before + [letter] + copy name[at + 1..]) }
    if at + 1 < name.size {
      slips.add(before + [name[at + 1], name[at]] + copy name[at + 2..])
    }
  }

  slips
}

// Capitals, punctuation and separate accents change neither a name's length nor what it's close to.
fn typed(name: List<Char>, style: Int) -> Text {
  match style {
    0 => name.map(c => "{c}").join("")
    1 => name.map(c => "{unicode.upper_char(c)}").join(".")
    else => unicode.nfd(name.map(c => "{c}").join(""))
  }
}

test "drawn names are warned of just when a limit is one slip from a country that it leaves out" {
  var rng = random.new(8), warned = 0
  for _ in 0..400 {
    visited = List.filled_by(4, _ => drawn_name(edit rng))
    var text = "", expected = Set<Text>()
    visit_style = rng.below(3)
    for at, name in visited {
      travel = if at < 3 { "past 2027-01-01 to 2027-01-01" } else { "extra from 2027-02-01" }
      text.add("{travel}: {typed(name, visit_style)}\n")
    }

    for _ in 0..3 {
      listed = List.filled_by(1 + rng.below(4), _ => drawn_name(edit rng))
      style = rng.below(3)
      text.add("limit 5 days in any 9: {listed.map(name => typed(name, style)).join(", ")}\n")
      for country in visited.filter(name => name.size >= 4 and not listed.has(name)) {
        for name in listed.filter(name => slips_of(country).has(name)) {
          expected.add(
            "Warning: a limit names {typed(name, style)} but not {typed(country, visit_style)}."
          )
        }
      }
    }

    found = report_of(text).lines().filter(line => line.contains("a limit names")).join("\n")
    expect text + found == text + expected.keys().join("\n")
    warned += expected.size
  }

  expect warned >= 400
}

test "the warning of a slip is a guess" {
  (listed, visited, is_warned) = each(
    ("Iceland", "Ireland", true),
    ("Pru", "Peru", true),
    ("Peru", "Pru", false),
    ("Itlaay", "Italy", false),
    ("U.A.E.", "U.S.E.", false),
    ("Spian, Spain", "Spain", false),
  )

  text = report_of("limit 5 days in any 30: {listed}\nextra from 2027-01-01: {visited}")
  expect text.contains("Warning: a limit names {listed} but not {visited}.\n") == is_warned
}

test "warnings come in order, and identical ones once" {
  text = report_of("""
    ignore breaches before 2027-03-01
    limit 90 days in any 180: Portugul, Frnce, Greecce, Itlaay
    limit 20 days in any 30: Portugul
    limit 40 days in each year: Portugal, France, Greece
    past 2027-01-01 to 2027-01-20: Portugal
    past 2027-01-21 to 2027-01-31: FRANCE
    trip 2027-02-01 to 2027-02-10: Greece
      50% canceled
    past 2027-02-11 to 2027-02-12: Italy
    """)

  expect text == """
    No listed combination breaks any limit on or after 2027-03-01.
    Overall risk: 0%
    Breaches before 2027-03-01 are ignored.
    Warning: no limit covers Italy, so days there aren't counted.
    Warning: the year from 2027-01-01 is already over its limit in Portugal, France, Greece.
    Warning: planned travel starts on 2027-02-01, while breaches are still ignored.
    Warning: a limit names Portugul but not Portugal.
    Warning: a limit names Frnce but not FRANCE.
    Warning: a limit names Greecce but not Greece.

    Portugul, Frnce, Greecce, Itlaay: at most 90 days in any 180
      Not counted: Portugal, FRANCE, Greece, Italy
      No listed combination breaks it on or after 2027-03-01.

    Portugul: at most 20 days in any 30
      Not counted: Portugal, FRANCE, Greece, Italy
      No listed combination breaks it on or after 2027-03-01.

    Portugal, France, Greece: at most 40 days in each year
      Not counted: Italy
      No listed combination breaks it on or after 2027-03-01.
      Year from   Days as entered  Chance
      2027-01-01               41     50%

    """
}

test "each of two extra trips says that it assumes the other isn't taken" {
  text = report_of("""
    limit 90 days in any 180: France
    extra from 2027-02-01: France
    extra from 2027-05-10: France
    """)

  expect text == """
    Certain to comply with the entered limits: no listed combination breaks any.
    Overall risk: 0%

    France: at most 90 days in any 180
      No listed combination breaks it.

    Extra trip to France from 2027-02-01
      Assumes that no other extra trip is taken.
      Longest within the tolerance: 90 days, through 2027-05-01
      Overall risk with it: 0%
      With one more day: 100%

    Extra trip to France from 2027-05-10
      Assumes that no other extra trip is taken.
      Longest within the tolerance: 90 days, through 2027-08-07
      Overall risk with it: 0%
      With one more day: 100%

    """
}

test "a long window is written with commas, as the days allowed are" {
  text = report_of("""
    tolerance 25%
    ignore breaches before 2027-03-01
    limit 59 days in each year: Italy
    limit 1000 days in any 1825: Italy
    past 2027-01-01 to 2027-02-28: Italy
    trip 2027-03-01 to 2027-03-04: Italy
      75% canceled
    """)

  expect text == """
    At risk, but within the tolerance of 25%.
    Overall risk: 25%
    Breaches before 2027-03-01 are ignored.

    Italy: at most 59 days in each year
      Chance of a breach: 25%
      First breach  Chance  By then
      2027-03-01       25%      25%
      Year from   Days as entered  Chance
      2027-01-01               63     25%

    Italy: at most 1,000 days in any 1,825
      No listed combination breaks it on or after 2027-03-01.

    Any limit, counting each future once
      Chance of a breach: 25%
      First breach  Chance  By then
      2027-03-01       25%      25%

    """
}
