import random
import ./testing/forecast_model { Visit }
import ./testing/reports { coin_toss, report_of }
import ./testing/small_plans {
  EarlyDay, Mix, Place, SmallLimits, SmallPlan, SmallTrips, Start, fraction,
}

test "an extra trip leaves room for the trips after it" {
  asked = "tolerance 50%\nextra from 2027-02-01: Peru"
  expect report_of(coin_toss + asked).ends_with("""
    Extra trip to Peru from 2027-02-01
      Longest within the tolerance: 3 days, through 2027-02-03
      Overall risk with it: 50%
      With one more day: 100%

    """)
}

test "there's no extra trip if the plan is already too risky" {
  expect report_of(coin_toss + "extra from 2030-01-01: Peru")
    .ends_with("tolerance: none\n  Overall risk with even one day: 50%\n")
}

test "an extra trip can be of any length if nothing stops it" {
  asked = each(
    "tolerance 100%\nextra from 2027-02-01: Peru",
    "tolerance 50%\nextra from 2027-02-01: Chile",
    "tolerance 50%\nextra from 9999-12-30: Peru",
  )

  text = report_of(coin_toss + asked)
  expect text.ends_with("any length\n")
  expect text.contains("Warning: no limit covers Chile") == asked.contains("Chile")
}

test "an extra trip can go on until a window is long enough to be broken" {
  (limit, first, longest) = each(
    ("30 days in any 1 month", "2027-02-01", "58 days, through 2027-03-30"),
    ("365 days in any 12 months", "2097-01-01", "2,614 days, through 2104-02-28"),
    ("182 days in each year", "2027-07-03", "364 days, through 2028-06-30"),
    ("182 days in each year", "2027-07-02", "182 days, through 2027-12-30"),
    ("365 days in each year", "2097-01-01", "2,920 days, through 2104-12-30"),
    ("365 days in each year", "9997-01-01", "any length"),
    ("365 days in any 12 months", "9996-03-01", "any length"),
  )

  expect report_of("limit {limit}: Peru\nextra from {first}: Peru").contains(": {longest}\n")
}

test "an extra trip can cross into a new year, and a limit with no days has no table" {
  text = report_of("""
    limit 182 days in each year: Spain
    limit 182 days in each year: Italy
    past 2027-01-10 to 2027-03-10: Spain
    extra from 2027-10-01: Spain
    """)

  expect text == """
    Certain to comply with the entered limits: no listed combination breaks any.
    Overall risk: 0%

    Spain: at most 182 days in each year
      No listed combination breaks it.
      Year from   Days as entered  Chance
      2027-01-01               60      0%

    Italy: at most 182 days in each year
      Not counted: Spain
      No listed combination breaks it.

    Extra trip to Spain from 2027-10-01
      Longest within the tolerance: 274 days, through 2028-06-30
      Overall risk with it: 0%
      With one more day: 100%

    """
}

test "each of two extra trips says that it assumes the other isn't taken" {
  text = report_of("""
    limit 90 days in any 180: France
    extra from 2027-02-01: France
    extra from 2027-05-10: France
    """)

  expect text == """
    Certain to comply with the entered limits: no listed combination breaks any.
    Overall risk: 0%

    France: at most 90 days in any 180
      No listed combination breaks it.

    Extra trip to France from 2027-02-01
      Assumes that no other extra trip is taken.
      Longest within the tolerance: 90 days, through 2027-05-01
      Overall risk with it: 0%
      With one more day: 100%

    Extra trip to France from 2027-05-10
      Assumes that no other extra trip is taken.
      Longest within the tolerance: 90 days, through 2027-08-07
      Overall risk with it: 0%
      With one more day: 100%

    """
}

type Quarters = Int where 0 <= it <= 4

// Tries each length in turn with the model, up to one that's longer than two years allow once no
// breach is ignored.
fn expect_agreement(small: SmallPlan, place: Place, first: Start, tolerated: Quarters) {
  var expected = Room.any_length, stay = List<Visit>(), previous: Chance? = none
  for day in first..max(first, small.ignored_before else first) + 20 {
    stay.push(Visit { place, day })
    tally = forecast_model.tally(small, stay)
    risk = fraction(tally.by_day.sum(), tally.out_of)
    if tally.by_day.sum() * 4 > tolerated * tally.out_of {
      expected = if previous is some(before) {
        :until(day - 1, before, risk)
      } else {
        :no_days(risk)
      }

      break
    }

    previous = risk
  }

  tolerance = fraction(tolerated, 4)
  entered = Plan(small.real_limits(), small.real_trips(), tolerance, [], small.ignored_before)
  expect longest(entered, Outlook(entered), ExtraTrip { country: Country(place.name), first })
    == expected
}

test "agrees with trying each length" (
  limits: SmallLimits,
  trips: SmallTrips,
  place: Place,
  first: Start,
  tolerated: Quarters,
  ignored_before: EarlyDay,
) {
  expect_agreement(SmallPlan { limits, trips }, place, first, tolerated)
  expect_agreement(SmallPlan { limits, trips, ignored_before }, place, first, tolerated)
}

test "agrees with trying each length, on crowded plans" {
  (mix, count, seed) = each(
    (Mix.windows_of_days, 400, 2),
    (Mix.every_kind_of_limit, 300, 4),
    (Mix.old_breaches_ignored, 300, 6),
  )

  var rng = random.new(u64(seed))
  for _ in 0..count {
    small = small_plans.crowded_plan(edit rng, mix)
    expect_agreement(small, Place.all[rng.below(3)], rng.below(25), rng.below(4))
  }
}
