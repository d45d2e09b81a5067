// How the sweep's weights add up.
part of sweep

// The weight of the futures of these histories that have a breach by this day.
spec fn open_ways(histories: [MapEntry<History, Nat>], route: Route, at: Int, day: Int) -> Int {
  histories.sum(entry => entry.value.value() * entry.key.ways(route, at, [], day))
}

spec fn branch_ways(past: History, route: Route, at: Int, branches: [Branch], day: Int) -> Int {
  require 0 <= at < route.steps.size

  branches.sum(
    branch => branch.weight.value()
      * past.ways(route, at + 1, [futures.stay_of(route.steps[at].trip, branch)], day)
  )
}

spec fn Weights.ways(self, route: Route, at: Int, day: Int) -> Int {
  require 0 <= at <= route.steps.size

  weight_until(@settled.entry_list(), day) * all_ways(trips_of(route.steps[at..]))
    + open_ways(@open.entry_list(), route, at, day)
}

// After the last step, every breach has been settled.
spec fn is_open(past: History, route: Route, at: Int) -> Bool {
  past.is_ready_for(route, at) and (at < route.steps.size or past.first_breach is none)
}

spec fn are_open(histories: Map<History, Nat>, route: Route, at: Int) -> Bool {
  every past, weight in histories { is_open(past, route, at) and weight.value() > 0 }
}

spec fn Weights.is_ready_for(self, route: Route, at: Int) -> Bool {
  are_open(@open, route, at) and have_weight(@settled)
}

proof fn merge_adds(
  before: [MapEntry<History, Nat>],
  after: [MapEntry<History, Nat>],
  past: History,
  weight: Int,
  route: Route,
  next: Int,
  day: Day,
) {
  spec at = map_index(before, past)

  require if at < 0 {
    after.size == before.size + 1
      and after[..before.size] == before
      and after[before.size].key == past
      and after[before.size].value.value() == weight
  } else {
    after.size == before.size
      and after == before.with_item_at(at, after[at])
      and after[at].key == past
      and after[at].value.value() == before[at].value.value() + weight
  }

  claim open_ways(after, route, next, day)
    == open_ways(before, route, next, day) + weight * past.ways(route, next, [], day)
}

proof fn none_left(histories: Map<History, Nat>, route: Route, day: Day) {
  require are_open(histories, route, route.steps.size)
  claim open_ways(histories.entry_list(), route, route.steps.size, day) == 0
}

proof fn route_is_the_plan(found: Forecast, route: Route, trips: [Trip]) {
  spec kept = trips.filter(trip => futures.matters(route.limits, trip))

  require is_permutation(trips_of(route.steps), kept),
    found.out_of.value() == all_ways(trips_of(route.steps))
  require every day: Day {
    found.weight_by(day) == breaking_ways(route.limits, trips_of(route.steps), [], day)
  }

  claim found.is_right_for(route.limits, trips)

  prove every day: Day {
    found.weight_by(day) * all_ways(trips)
      == breaking_ways(route.limits, trips, [], day) * found.out_of.value()
  } by {
    futures.order_is_ignored(route.limits, trips_of(route.steps), kept, [], day)
    futures.others_only_scale(route.limits, trips, [], day)
  }
}
