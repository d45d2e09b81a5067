import random
import ./testing/forecast_model { Visit }
import ./testing/small_plans {
  Cutoff, Mix, Place, SmallLimits, SmallPlan, SmallTrips, Start, fraction,
}

type Quarters = Int where 0 <= it <= 4

// Tries each length in turn with the model, up to one that's longer than two years allow once no
// breach is ignored.
fn expect_agreement(small: SmallPlan, place: Place, first: Start, tolerated: Quarters) {
  var expected = Room.any_length, stay = List<Visit>(), previous: Chance? = none
  for day in first..max(first, small.cutoff else first) + 20 {
    stay.push(Visit { place, day })
    tally = forecast_model.tally(small, stay)
    risk = fraction(tally.by_day.sum(), tally.out_of)
    if tally.by_day.sum() * 4 > tolerated * tally.out_of {
      expected = if previous is some(before) {
        :until(day - 1, before, risk)
      } else {
        :no_days(risk)
      }

      break
    }

    previous = risk
  }

  entered = Plan {
    limits: small.real_limits(),
    trips: small.real_trips(),
    tolerance: fraction(tolerated, 4),
    extra_trips: [],
    ignored_before: small.cutoff,
  }

  expect longest(entered, Outlook(entered), ExtraTrip { country: Country(place.name), first })
    == expected
}

test "agrees with trying each length" (
  limits: SmallLimits,
  trips: SmallTrips,
  place: Place,
  first: Start,
  tolerated: Quarters,
  cutoff: Cutoff,
) {
  expect_agreement(SmallPlan { limits, trips }, place, first, tolerated)
  expect_agreement(SmallPlan { limits, trips, cutoff }, place, first, tolerated)
}

test "agrees with trying each length, on crowded plans" {
  (mix, count, seed) = each(
    (Mix.windows_of_days, 400, 2),
    (Mix.every_kind_of_limit, 300, 4),
    (Mix.old_breaches_ignored, 300, 6),
  )

  var rng = random.new(u64(seed))
  for _ in 0..count {
    small = small_plans.crowded_plan(edit rng, mix)
    expect_agreement(small, Place.all[rng.below(3)], rng.below(25), rng.below(4))
  }
}
