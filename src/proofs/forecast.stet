// How the sweep's weights add up.
part of forecast

spec fn weight_until(by_day: [MapEntry<Day, Nat>], day: Int) -> Int {
  by_day.sum(entry => if entry.key <= day { entry.value.value() } else { 0 })
}

// The weight of the futures of these histories that have a breach by this day.
spec fn open_ways(histories: [MapEntry<History, Nat>], route: Route, at: Int, day: Int) -> Int {
  histories.sum(entry => entry.value.value() * entry.key.ways(route, at, [], day))
}

spec fn branch_ways(past: History, route: Route, at: Int, branches: [Branch], day: Int) -> Int {
  require 0 <= at < route.steps.size

  branches.sum(
    branch => branch.weight.value()
      * past.ways(route, at + 1, [futures.stay_of(route.steps[at].trip, branch)], day)
  )
}

spec fn Weights.ways(self, route: Route, at: Int, day: Int) -> Int {
  require 0 <= at <= route.steps.size

  weight_until(@settled.entry_list(), day) * all_ways(trips_of(route.steps[at..]))
    + open_ways(@open.entry_list(), route, at, day)
}

spec fn have_weight(by_day: Map<Day, Nat>) -> Bool {
  every _, weight in by_day { weight.value() > 0 }
}

// After the last step, every breach has been settled.
spec fn is_open(past: History, route: Route, at: Int) -> Bool {
  past.is_ready_for(route, at) and (at < route.steps.size or past.first_breach is none)
}

spec fn are_open(histories: Map<History, Nat>, route: Route, at: Int) -> Bool {
  every past, weight in histories { is_open(past, route, at) and weight.value() > 0 }
}

spec fn Weights.is_ready_for(self, route: Route, at: Int) -> Bool {
  are_open(@open, route, at) and have_weight(@settled)
}

proof fn merge_adds(
  before: [MapEntry<History, Nat>],
  after: [MapEntry<History, Nat>],
  past: History,
  weight: Int,
  route: Route,
  next: Int,
  day: Day,
) {
  spec at = map_index(before, past)

  require if at < 0 {
    after.size == before.size + 1
      and after[..before.size] == before
      and after[before.size].key == past
      and after[before.size].value.value() == weight
  } else {
    after.size == before.size
      and after == before.with_item_at(at, after[at])
      and after[at].key == past
      and after[at].value.value() == before[at].value.value() + weight
  }

  claim open_ways(after, route, next, day)
    == open_ways(before, route, next, day) + weight * past.ways(route, next, [], day)
}

proof fn none_left(histories: Map<History, Nat>, route: Route, day: Day) {
  require are_open(histories, route, route.steps.size)
  claim open_ways(histories.entry_list(), route, route.steps.size, day) == 0
}

proof fn only_entry(by_day: [MapEntry<Day, Nat>], at: Int) {
  require 0 <= at < by_day.size,
    every other, entry in by_day { other == at or entry.key != by_day[at].key }
  claim weight_until(by_day, by_day[at].key) - weight_until(by_day, by_day[at].key - 1)
    == by_day[at].value.value()
}

proof fn route_is_the_plan(found: Forecast, route: Route, trips: [Trip]) {
  spec kept = trips.filter(trip => futures.matters(route.limits, trip))

  require is_permutation(trips_of(route.steps), kept),
    found.out_of.value() == all_ways(trips_of(route.steps))
  require every day: Day {
    found.weight_by(day) == breaking_ways(route.limits, trips_of(route.steps), [], day)
  }

  claim found.is_right_for(route.limits, trips)

  prove every day: Day {
    found.weight_by(day) * all_ways(trips)
      == breaking_ways(route.limits, trips, [], day) * found.out_of.value()
  } by {
    futures.order_is_ignored(route.limits, trips_of(route.steps), kept, [], day)
    futures.others_only_scale(route.limits, trips, [], day)
  }
}

pub proof fn no_weight_is_no_breach(found: Forecast, limits: [Limit], trips: [Trip]) {
  require found.is_right_for(limits, trips)
  claim (found.weight_by(last_in_calendar) == 0) == has_no_breach(limits, trips)

  futures.no_ways_is_no_breach(limits, trips)
}

// A forecast's risk is the plan's, and compares with a tolerance as the plan's does.
pub proof fn risk_is_exact(
  found: Forecast,
  risk: Chance,
  limits: [Limit],
  trips: [Trip],
  tolerance: Chance,
) {
  spec ways = breaking_ways(limits, trips, [], last_in_calendar)

  require found.is_right_for(limits, trips)
  require risk.is_exactly(found.weight_by(last_in_calendar), found.out_of.value())

  claim risk.is_exactly(ways, all_ways(trips))
  claim tolerance.allows(risk.ways.value(), risk.out_of.value())
    == tolerance.allows(ways, all_ways(trips))
}

// Moving the date for old breaches later never raises the risk, for one limit or for several.
pub proof fn later_date_is_no_riskier(
  sooner: [Limit],
  later: [Limit],
  first: Day,
  trips: [Trip],
  before: Forecast,
  after: Forecast,
  day: Day,
) {
  require futures.are_put_off(sooner, later, first)
  require before.is_right_for(sooner, trips), after.is_right_for(later, trips)
  claim after.weight_by(day) * before.out_of.value() <= before.weight_by(day) * after.out_of.value()

  futures.later_date_clears_only_old_breaches(sooner, later, first, trips, [], day)
}

// Combining groups

// The weight that's clear by this day of the first `done` breaches.
spec fn Forecast.clear_after(self, done: Int, day: Int) -> Int {
  require 0 <= done <= @by_day.size

  @out_of.value() - weight_until(@by_day[..done], day)
}

// None of the breaches that are done in `a` is after one that's left in `b`.
spec fn come_first(a: Forecast, a_done: Int, b: Forecast, b_done: Int) -> Bool {
  require 0 <= a_done <= a.by_day.size, 0 <= b_done <= b.by_day.size

  every i in 0..a_done, j in b_done..b.by_day.size { a.by_day[i].key <= b.by_day[j].key }
}

proof fn next_breach(a: Forecast, a_done: Int, b: Forecast, b_done: Int) {
  require 0 <= a_done < a.by_day.size, 0 <= b_done <= b.by_day.size
  require come_first(b, b_done, a, a_done)
  claim every day: Day {
    a.clear_after(a_done + 1, day) * b.clear_after(b_done, day)
      == a.clear_after(a_done, day) * b.clear_after(b_done, day)
        - if a.by_day[a_done].key <= day {
          a.by_day[a_done].value.value() * b.clear_after(b_done, last_in_calendar)
        } else {
          0
        }
  }
}

pub proof fn limits_of_has(listed: [Group]) {
  claim every group in listed, limit in group.limits { limits_of(listed).has(limit) }
  claim every limit in limits_of(listed) {
    any group in listed { group.limits.has(limit) }
  }
}

proof fn no_limit_no_breach(found: Forecast, trips: [Trip]) {
  require found.by_day.size == 0
  claim found.is_right_for([], trips)

  prove every day: Day { breaking_ways([], trips, [], day) == 0 } by {
    futures.no_limit_no_ways(trips, [], day)
  }
}

pub proof fn together_is_right(
  both: Forecast,
  a: Forecast,
  these: [Limit],
  b: Forecast,
  those: [Limit],
  trips: [Trip],
) {
  require a.is_right_for(these, trips), b.is_right_for(those, trips), groups.are_apart(these, those)
  require both.out_of.value() == a.out_of.value() * b.out_of.value()
  require every day: Day { both.clear_by(day) == a.clear_by(day) * b.clear_by(day) }
  claim both.is_right_for(these + those, trips)

  prove every day: Day {
    both.weight_by(day) * all_ways(trips)
      == breaking_ways(these + those, trips, [], day) * both.out_of.value()
  } by {
    groups.apart_are_independent(these, those, trips, [], day)
    shares_multiply(
      all_ways(trips),
      groups.clear_ways(these + those, trips, [], day),
      groups.clear_ways(these, trips, [], day),
      groups.clear_ways(those, trips, [], day),
      a.clear_by(day),
      a.out_of.value(),
      b.clear_by(day),
      b.out_of.value(),
    )
  }
}

proof fn shares_multiply(
  all: Int,
  both: Int,
  these: Int,
  those: Int,
  a: Int,
  a_out_of: Int,
  b: Int,
  b_out_of: Int,
) {
  require all > 0, both * all == these * those
  require a * all == these * a_out_of, b * all == those * b_out_of
  claim a * b * all == both * (a_out_of * b_out_of)
}

pub proof fn reach_is_enough(found: Forecast, kept: [Limit], limits: [Limit], trips: [Trip]) {
  require found.is_right_for(kept, trips), futures.stand_for(kept, limits, trips)
  claim found.is_right_for(limits, trips)

  prove every day: Day {
    breaking_ways(kept, trips, [], day) == breaking_ways(limits, trips, [], day)
  } by {
    futures.out_of_reach_is_ignored(limits, kept, trips, 0, [], day)
  }
}

// Trips that none of the limits counts can be added or left out.
pub proof fn other_trips_are_ignored(found: Forecast, limits: [Limit], a: [Trip], b: [Trip]) {
  spec kept = a.filter(trip => futures.matters(limits, trip))

  require found.is_right_for(limits, a),
    identical(kept, b.filter(trip => futures.matters(limits, trip)))

  claim found.is_right_for(limits, b)

  prove every day: Day {
    found.weight_by(day) * all_ways(b) == breaking_ways(limits, b, [], day) * found.out_of.value()
  } by {
    futures.others_only_scale(limits, a, [], day)
    futures.others_only_scale(limits, b, [], day)
    prove found.weight_by(day) * all_ways(kept)
      == breaking_ways(limits, kept, [], day) * found.out_of.value()
  }
}
