// Follows every combination of the trips' outcomes, one trip at a time, to its first breach.
// Histories that no longer differ within any window are merged, and followed as one.
part proofs/sweep

import big { Nat }
import ./chance
import ./days { Day }
import ./forecast { Forecast, add_to_day, add_weight, have_weight, weight_until }
import ./futures { all_ways, breaking_ways }
import ./groups
import ./history { History }
import ./limits { Limit }
import ./route { Route, trips_of }
import ./trips { Branch, Trip }

// Finds when any limit of one group would first be broken.
pub fn follow_linked(limits: [Limit], trips: [Trip]) -> Forecast {
  proved require groups.are_linked(limits)
  proved require every limit in limits { not futures.is_out_of_reach(limit, trips) }
  claim result.is_right_for(limits, trips)

  route = Route(limits, trips)
  found = sweep(route)
  proof route_is_the_plan(found, route, trips)
  found
}

fn sweep(route: Route) -> Forecast {
  claim result.out_of.value() == all_ways(trips_of(route.steps))
  claim every day: Day {
    result.weight_by(day) == breaking_ways(route.limits, trips_of(route.steps), [], day)
  }

  out_of = weight_of_all(route)

  // A breach that's settled is there in all the ways that the later steps can go.
  var later_ways = out_of, by_day = Map<Day, Nat>()
  var histories = Map.of_pairs([(History(route), Nat.from_u64(1))])
  for at, step in route.steps {
    invariant later_ways.value() == all_ways(trips_of(route.steps[at..]))
    invariant are_open(histories, route, at) and have_weight(by_day)
    invariant every day: Day {
      weight_until(by_day.entry_list(), day) + open_ways(histories.entry_list(), route, at, day)
        == breaking_ways(route.limits, trips_of(route.steps), [], day)
    }

    prove trips_of(route.steps[at..])[1..] == trips_of(route.steps[at + 1..])
    prove later_ways.value() == step.trip.out_of.value() * all_ways(trips_of(route.steps[at + 1..]))
    later_ways = chance.quotient(later_ways, step.trip.out_of)
    proof scaling_keeps_order(
      later_ways.value(),
      all_ways(trips_of(route.steps[at + 1..])),
      step.trip.out_of.value(),
    )
    prove later_ways.value() == all_ways(trips_of(route.steps[at + 1..]))
    next = take_step(histories, route, at)
    add_scaled(edit by_day, next.settled, later_ways)
    histories = next.open
  }

  prove every day: Day {
    open_ways(histories.entry_list(), route, route.steps.size, day) == 0
  } by {
    none_left(histories, route, day)
  }

  Forecast.of(by_day, out_of)
}

fn weight_of_all(route: Route) -> Nat {
  claim result.value() == all_ways(trips_of(route.steps))

  var product = Nat.from_u64(1)
  for step in reverse route.steps { product = step.trip.out_of.mul(product) }

  product
}

// The weights after a step: of each history that's still followed, and of each first breach that
// the step settled.
data Weights { open: Map<History, Nat>, settled: Map<Day, Nat> }

fn take_step(histories: Map<History, Nat>, route: Route, at: Size) -> Weights {
  proved require at < route.steps.size and are_open(histories, route, at)
  claim result.is_ready_for(route, at + 1)

  // No breach is lost, added or moved to another day.
  claim every day: Day {
    result.ways(route, at + 1, day) == open_ways(histories.entry_list(), route, at, day)
  }

  var next = Weights { open: Map(), settled: Map() }
  for index in 0..histories.size {
    invariant every day: Day {
      next.ways(route, at + 1, day) == open_ways(histories.entry_list()[..index], route, at, day)
    }

    next.add_branches(histories.key_at(index), histories.value_at(index), route, at)
  }

  next
}

fn Weights.add_branches(edit self, past: History, weight: Nat, route: Route, at: Size) {
  proved require at < route.steps.size and past.is_ready_for(route, at) and weight.value() > 0
  proved require @is_ready_for(route, at + 1)
  claim @is_ready_for(route, at + 1)
  claim every day: Day {
    @ways(route, at + 1, day)
      == (old self).ways(route, at + 1, day) + weight.value() * past.ways(route, at, [], day)
  }

  trip = route.steps[at].trip
  for done, branch in trip.branches {
    invariant @is_ready_for(route, at + 1)
    invariant every day: Day {
      @ways(route, at + 1, day)
        == (old self).ways(route, at + 1, day)
          + weight.value() * branch_ways(past, route, at, trip.branches[..done], day)
    }

    @add(past.after(route, at, branch), weight.mul(branch.weight), route, at + 1)
  }
}

// This is where equal histories merge.
fn Weights.add(edit self, take past: History, weight: Nat, route: Route, next: Size) {
  proved require next <= route.steps.size and past.is_ready_for(route, next) and weight.value() > 0
  proved require @is_ready_for(route, next)
  claim @is_ready_for(route, next)
  claim every day: Day {
    @ways(route, next, day)
      == (old self).ways(route, next, day) + weight.value() * (old past).ways(route, next, [], day)
  }

  match past.settled_breach(route, next) {
    some(day) => add_to_day(edit @settled, day, weight)
    none => add_to_history(edit @open, past, weight, route, next)
  }
}

fn add_to_history(
  edit weights: Map<History, Nat>,
  take past: History,
  weight: Nat,
  route: Route,
  next: Size,
) {
  proved require are_open(weights, route, next)
    and is_open(past, route, next)
    and weight.value() > 0
  claim are_open(weights, route, next)
  claim every day: Day {
    open_ways(weights.entry_list(), route, next, day)
      == open_ways((old weights).entry_list(), route, next, day)
        + weight.value() * (old past).ways(route, next, [], day)
  }

  spec before = weights.entry_list()
  spec added = past
  add_weight(edit weights, past, weight)
  prove every day: Day {
    open_ways(weights.entry_list(), route, next, day)
      == open_ways(before, route, next, day) + weight.value() * added.ways(route, next, [], day)
  } by {
    merge_adds(before, weights.entry_list(), added, weight.value(), route, next, day)
  }
}

fn add_scaled(edit weights: Map<Day, Nat>, added: Map<Day, Nat>, scale: Nat) {
  proved require have_weight(weights) and have_weight(added) and scale.value() > 0
  claim have_weight(weights)
  claim every day: Day {
    weight_until(weights.entry_list(), day)
      == weight_until((old weights).entry_list(), day)
        + weight_until(added.entry_list(), day) * scale.value()
  }

  for index in 0..added.size {
    invariant every day: Day {
      weight_until(weights.entry_list(), day)
        == weight_until((old weights).entry_list(), day)
          + weight_until(added.entry_list()[..index], day) * scale.value()
    }

    add_to_day(edit weights, added.key_at(index), added.value_at(index).mul(scale))
  }
}
