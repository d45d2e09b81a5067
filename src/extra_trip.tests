import random
import ./testing/forecast_model { Visit }
import ./testing/small_plans { Cutoff, Place, SmallLimits, SmallTrips, Start, fraction }

type Quarters = Int where 0 <= it <= 4

// Tries each length in turn with the model, up to one that's longer than two years allow once no
// breach is ignored.
fn expect_agreement(
  bounds: SmallLimits,
  trips: SmallTrips,
  place: Place,
  first: Start,
  tolerated: Quarters,
  cutoff: Cutoff? = none,
) {
  var expected = Room.any_length, stay = List<Visit>(), previous: Chance? = none
  for day in first..max(first, cutoff else first) + 20 {
    stay.push(Visit { place, day })
    tally = forecast_model.tally(bounds, trips, stay, cutoff)
    risk = fraction(tally.by_day.sum(), tally.out_of)
    if tally.by_day.sum() * 4 > tolerated * tally.out_of {
      expected = if previous is some(before) {
        :until(day - 1, before, risk)
      } else {
        :no_days(risk)
      }

      break
    }

    previous = risk
  }

  entered = Plan {
    limits: bounds.map(limit => limit.real(cutoff)),
    trips: trips.map(trip => trip.real()),
    tolerance: fraction(tolerated, 4),
    extra_trips: [],
    ignored_before: cutoff,
  }

  expect longest(entered, Outlook(entered), ExtraTrip { country: Country(place.name), first })
    == expected
}

test "agrees with trying each length" (
  bounds: SmallLimits,
  trips: SmallTrips,
  place: Place,
  first: Start,
  tolerated: Quarters,
  cutoff: Cutoff,
) {
  expect_agreement(bounds, trips, place, first, tolerated)
  expect_agreement(bounds, trips, place, first, tolerated, cutoff)
}

test "agrees with trying each length, on crowded plans" {
  var rng = random.new(2)
  for _ in 0..400 {
    (bounds, trips) = small_plans.crowded_plan(edit rng)
    expect_agreement(bounds, trips, Place.all[rng.below(3)], rng.below(25), rng.below(4))
  }
}

test "agrees with trying each length, on crowded plans with every kind of limit" {
  var rng = random.new(4)
  for _ in 0..300 {
    (bounds, trips) = small_plans.crowded_plan(edit rng)
    mixed = small_plans.with_any_periods(edit rng, bounds)
    expect_agreement(mixed, trips, Place.all[rng.below(3)], rng.below(25), rng.below(4))
  }
}

test "agrees with trying each length, on crowded plans that ignore old breaches" {
  var rng = random.new(6)
  for _ in 0..300 {
    (bounds, trips) = small_plans.crowded_plan(edit rng)
    mixed = small_plans.with_any_periods(edit rng, bounds)
    cutoff = rng.below(33)
    expect_agreement(mixed, trips, Place.all[rng.below(3)], rng.below(25), rng.below(4), cutoff)
  }
}
