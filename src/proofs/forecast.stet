// How the sweep's weights add up.
part of forecast

spec fn weight_until(by_day: [MapEntry<Day, Nat>], day: Int) -> Int {
  by_day.sum(entry => if entry.key <= day { entry.value.value() } else { 0 })
}

// The weight of the futures of these histories that have a breach by this day.
spec fn open_ways(histories: [MapEntry<History, Nat>], route: Route, at: Int, day: Int) -> Int {
  histories.sum(entry => entry.value.value() * entry.key.ways(route, at, [], day))
}

spec fn branch_ways(past: History, route: Route, at: Int, branches: [Branch], day: Int) -> Int {
  require 0 <= at < route.steps.size

  branches.sum(
    branch => branch.weight.value()
      * past.ways(route, at + 1, [futures.stay_of(route.steps[at].trip, branch)], day)
  )
}

spec fn Weights.ways(self, route: Route, at: Int, day: Int) -> Int {
  require 0 <= at <= route.steps.size

  weight_until(@settled.entry_list(), day) * all_ways(trips_of(route.steps[at..]))
    + open_ways(@open.entry_list(), route, at, day)
}

spec fn have_weight(by_day: Map<Day, Nat>) -> Bool {
  every _, weight in by_day { weight.value() > 0 }
}

// After the last step, every breach has been settled.
spec fn is_open(past: History, route: Route, at: Int) -> Bool {
  past.is_ready_for(route, at) and (at < route.steps.size or past.first_breach is none)
}

spec fn are_open(histories: Map<History, Nat>, route: Route, at: Int) -> Bool {
  every past, weight in histories { is_open(past, route, at) and weight.value() > 0 }
}

spec fn Weights.is_ready_for(self, route: Route, at: Int) -> Bool {
  are_open(@open, route, at) and have_weight(@settled)
}

proof fn merge_adds(
  before: [MapEntry<History, Nat>],
  after: [MapEntry<History, Nat>],
  past: History,
  weight: Int,
  route: Route,
  next: Int,
  day: Day,
) {
  spec at = map_index(before, past)

  require if at < 0 {
    after.size == before.size + 1
      and after[..before.size] == before
      and after[before.size].key == past
      and after[before.size].value.value() == weight
  } else {
    after.size == before.size
      and after == before.with_item_at(at, after[at])
      and after[at].key == past
      and after[at].value.value() == before[at].value.value() + weight
  }

  claim open_ways(after, route, next, day)
    == open_ways(before, route, next, day) + weight * past.ways(route, next, [], day)
}

proof fn none_left(histories: Map<History, Nat>, route: Route, day: Day) {
  require are_open(histories, route, route.steps.size)
  claim open_ways(histories.entry_list(), route, route.steps.size, day) == 0
}

proof fn only_entry(by_day: [MapEntry<Day, Nat>], at: Int) {
  require 0 <= at < by_day.size,
    every other, entry in by_day { other == at or entry.key != by_day[at].key }
  claim weight_until(by_day, by_day[at].key) - weight_until(by_day, by_day[at].key - 1)
    == by_day[at].value.value()
}

proof fn route_is_the_plan(found: Forecast, route: Route, trips: [Trip]) {
  spec kept = trips.filter(trip => futures.matters(route.limits, trip))

  require is_permutation(trips_of(route.steps), kept),
    found.out_of.value() == all_ways(trips_of(route.steps))
  require every day: Day {
    found.weight_by(day) == breaking_ways(route.limits, trips_of(route.steps), [], day)
  }

  claim found.is_right_for(route.limits, trips)

  prove every day: Day {
    found.weight_by(day) * all_ways(trips)
      == breaking_ways(route.limits, trips, [], day) * found.out_of.value()
  } by {
    futures.order_is_ignored(route.limits, trips_of(route.steps), kept, [], day)
    futures.others_only_scale(route.limits, trips, [], day)
  }
}

pub proof fn no_weight_is_no_breach(found: Forecast, limits: [Limit], trips: [Trip]) {
  require found.is_right_for(limits, trips)
  claim (found.weight_by(last_in_calendar) == 0) == has_no_breach(limits, trips)

  futures.no_ways_is_no_breach(limits, trips)
}

// A forecast's risk is the plan's, and compares with a tolerance as the plan's does.
pub proof fn risk_is_exact(
  found: Forecast,
  risk: Chance,
  limits: [Limit],
  trips: [Trip],
  tolerance: Chance,
) {
  spec ways = breaking_ways(limits, trips, [], last_in_calendar)

  require found.is_right_for(limits, trips)
  require risk.is_exactly(found.weight_by(last_in_calendar), found.out_of.value())

  claim risk.is_exactly(ways, all_ways(trips))
  claim tolerance.allows(risk.ways.value(), risk.out_of.value())
    == tolerance.allows(ways, all_ways(trips))
}

// Moving the date for old breaches later never raises the risk, for one limit or for several.
pub proof fn later_date_is_no_riskier(
  sooner: [Limit],
  later: [Limit],
  first: Day,
  trips: [Trip],
  before: Forecast,
  after: Forecast,
  day: Day,
) {
  require futures.are_put_off(sooner, later, first)
  require before.is_right_for(sooner, trips), after.is_right_for(later, trips)
  claim after.weight_by(day) * before.out_of.value() <= before.weight_by(day) * after.out_of.value()

  futures.later_date_clears_only_old_breaches(sooner, later, first, trips, [], day)
}
