import random
import ./model { Place, SmallLimits, SmallTrips, Start, Visit, fraction }
import ./plan { Country }

type Quarters = Int where 0 <= it <= 4

// Tries each length in turn with the model, up to one that's longer than two years allow once no
// breach is ignored.
fn expect_agreement(
  bounds: SmallLimits,
  trips: SmallTrips,
  place: Place,
  first: Start,
  tolerated: Quarters,
) {
  var expected = Room.any_length, stay = List<Visit>(), previous: Chance? = none
  enforced = bounds.filter_map(limit => limit.ignored_before).max() else first
  for day in first..max(first, enforced) + 20 {
    stay.push(Visit { place, day })
    tally = model.tally(bounds, trips, stay)
    risk = fraction(tally.by_day.sum(), tally.out_of)
    if tally.by_day.sum() * 4 > tolerated * tally.out_of {
      expected = if previous is some(before) {
        :until(day - 1, before, risk)
      } else {
        :no_days(risk)
      }

      break
    }

    previous = risk
  }

  entered = Plan {
    limits: bounds.map(limit => limit.real()),
    trips: trips.map(trip => trip.real()),
    tolerance: fraction(tolerated, 4),
    extra_trips: [],
  }

  expect longest(entered, ExtraTrip { country: Country(place.name), first }) == expected
}

test "agrees with trying each length" (
  bounds: SmallLimits,
  trips: SmallTrips,
  place: Place,
  first: Start,
  tolerated: Quarters,
) {
  expect_agreement(bounds, trips, place, first, tolerated)
}

test "agrees with trying each length, on crowded plans" {
  var rng = random.new(2)
  for _ in 0..400 {
    (bounds, trips) = model.crowded_plan(edit rng)
    expect_agreement(bounds, trips, Place.all[rng.below(3)], rng.below(25), rng.below(4))
  }
}

test "agrees with trying each length, on crowded plans with every kind of limit" {
  var rng = random.new(4)
  for _ in 0..300 {
    (bounds, trips) = model.crowded_plan(edit rng)
    mixed = model.with_any_periods(edit rng, bounds)
    expect_agreement(mixed, trips, Place.all[rng.below(3)], rng.below(25), rng.below(4))
  }
}

test "agrees with trying each length, on crowded plans that ignore old breaches" {
  var rng = random.new(6)
  for _ in 0..300 {
    (bounds, trips) = model.crowded_plan(edit rng)
    mixed = model.with_any_periods(edit rng, bounds)
    recent = model.with_any_cutoff(edit rng, mixed)
    expect_agreement(recent, trips, Place.all[rng.below(3)], rng.below(25), rng.below(4))
  }
}
