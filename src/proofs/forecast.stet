// What follows from a forecast's being right, and how two forecasts' weights combine.
part of forecast

proof fn only_entry(by_day: [MapEntry<Day, Nat>], at: Int) {
  require 0 <= at < by_day.size,
    every other, entry in by_day { other == at or entry.key != by_day[at].key }
  claim weight_until(by_day, by_day[at].key) - weight_until(by_day, by_day[at].key - 1)
    == by_day[at].value.value()
}

pub proof fn no_weight_is_no_breach(found: Forecast, limits: [Limit], trips: [Trip]) {
  require found.is_right_for(limits, trips)
  claim (found.weight_by(last_in_calendar) == 0) == has_no_breach(limits, trips)

  futures.no_ways_is_no_breach(limits, trips)
}

// A forecast's risk is the plan's, and compares with a tolerance as the plan's does.
pub proof fn risk_is_exact(
  found: Forecast,
  risk: Chance,
  limits: [Limit],
  trips: [Trip],
  tolerance: Chance,
) {
  spec ways = breaking_ways(limits, trips, [], last_in_calendar)

  require found.is_right_for(limits, trips)
  require risk.is_exactly(found.weight_by(last_in_calendar), found.out_of.value())

  claim risk.is_exactly(ways, all_ways(trips))
  claim tolerance.allows(risk.ways.value(), risk.out_of.value())
    == tolerance.allows(ways, all_ways(trips))
}

// Moving the date for old breaches later never raises the risk, for one limit or for several.
pub proof fn later_date_is_no_riskier(
  sooner: [Limit],
  later: [Limit],
  first: Day,
  trips: [Trip],
  before: Forecast,
  after: Forecast,
  day: Day,
) {
  require futures.are_put_off(sooner, later, first)
  require before.is_right_for(sooner, trips), after.is_right_for(later, trips)
  claim after.weight_by(day) * before.out_of.value() <= before.weight_by(day) * after.out_of.value()

  futures.later_date_clears_only_old_breaches(sooner, later, first, trips, [], day)
}

// Combining two forecasts

// The weight that's clear by this day of the first `done` breaches.
spec fn Forecast.clear_after(self, done: Int, day: Int) -> Int {
  require 0 <= done <= @by_day.size

  @out_of.value() - weight_until(@by_day[..done], day)
}

// None of the breaches that are done in `a` is after one that's left in `b`.
spec fn come_first(a: Forecast, a_done: Int, b: Forecast, b_done: Int) -> Bool {
  require 0 <= a_done <= a.by_day.size, 0 <= b_done <= b.by_day.size

  every i in 0..a_done, j in b_done..b.by_day.size { a.by_day[i].key <= b.by_day[j].key }
}

proof fn next_breach(a: Forecast, a_done: Int, b: Forecast, b_done: Int) {
  require 0 <= a_done < a.by_day.size, 0 <= b_done <= b.by_day.size
  require come_first(b, b_done, a, a_done)
  claim every day: Day {
    a.clear_after(a_done + 1, day) * b.clear_after(b_done, day)
      == a.clear_after(a_done, day) * b.clear_after(b_done, day)
        - if a.by_day[a_done].key <= day {
          a.by_day[a_done].value.value() * b.clear_after(b_done, last_in_calendar)
        } else {
          0
        }
  }
}

// Leaving out limits and trips

pub proof fn reach_is_enough(found: Forecast, kept: [Limit], limits: [Limit], trips: [Trip]) {
  require found.is_right_for(kept, trips), futures.stand_for(kept, limits, trips)
  claim found.is_right_for(limits, trips)

  prove every day: Day {
    breaking_ways(kept, trips, [], day) == breaking_ways(limits, trips, [], day)
  } by {
    futures.out_of_reach_is_ignored(limits, kept, trips, 0, [], day)
  }
}

// Trips that none of the limits counts can be added or left out.
pub proof fn other_trips_are_ignored(found: Forecast, limits: [Limit], a: [Trip], b: [Trip]) {
  spec kept = a.filter(trip => futures.matters(limits, trip))

  require found.is_right_for(limits, a),
    identical(kept, b.filter(trip => futures.matters(limits, trip)))

  claim found.is_right_for(limits, b)

  prove every day: Day {
    found.weight_by(day) * all_ways(b) == breaking_ways(limits, b, [], day) * found.out_of.value()
  } by {
    futures.others_only_scale(limits, a, [], day)
    futures.others_only_scale(limits, b, [], day)
    prove found.weight_by(day) * all_ways(kept)
      == breaking_ways(limits, kept, [], day) * found.out_of.value()
  }
}
