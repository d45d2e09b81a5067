// Follows every combination of the trips' outcomes, one trip at a time, to its first breach.
// Histories that no longer differ within any window are merged, and followed as one.
part proofs/forecast

import big { Nat }
import ./chance { Chance }
import ./days { Day, last_in_calendar }
import ./futures { all_ways, breaking_ways, has_no_breach }
import ./groups
import ./history { History }
import ./limits { Limit }
import ./route { Route, trips_of }
import ./trips { Branch, Trip }

// The chance that the first breach comes on this day.
pub data Breach { day: Day, chance: Chance }

// Of the weight of all futures, `out_of`, how much has its first breach on each day.
pub type Forecast { by_day: List<MapEntry<Day, Nat>>, pub readonly out_of: Nat }
  claim @out_of.value() > 0 and every entry in @by_day { entry.value.value() > 0 }
  claim every i in 0..@by_day.size, j in i + 1..@by_day.size { @by_day[i].key < @by_day[j].key }

// The weight of the futures whose first breach is on this day or before it.
pub spec fn Forecast.weight_by(self, day: Int) -> Int { weight_until(@by_day, day) }

// The weight of the futures that have had no breach by this day.
pub spec fn Forecast.clear_by(self, day: Int) -> Int { @out_of.value() - @weight_by(day) }

// For every day, the chance of a breach by then is the one that trying each combination gives.
pub spec fn Forecast.is_right_for(self, limits: [Limit], trips: [Trip]) -> Bool {
  every day: Day {
    @weight_by(day) * all_ways(trips) == breaking_ways(limits, trips, [], day) * @out_of.value()
  }
}

// Whether no combination has a breach. That isn't certainty, since old breaches may be ignored.
pub fn Forecast.is_clear(self) -> Bool {
  claim result == (@weight_by(last_in_calendar) == 0)

  @by_day.is_empty()
}

pub fn Forecast.risk(self) -> Chance {
  claim result.is_exactly(@weight_by(last_in_calendar), @out_of.value())

  Chance.of(@broken(), @out_of)
}

fn Forecast.broken(self) -> Nat {
  claim result.value() == @weight_by(last_in_calendar)

  var total = Nat.zero()
  for entry in @by_day { total = total.add(entry.value) }

  total
}

// The day by which every combination has a breach, if there is one.
pub fn Forecast.sure_by(self) -> Day? {
  claim if result is some(day) { @clear_by(day) == 0 }

  latest = try @by_day.last()
  if @broken().compare(@out_of) == 0 { latest.key } else { none }
}

// Lists each day on which the first breach could come, in date order.
pub fn Forecast.first_breaches(self) -> List<Breach> {
  claim every i in 0..result.size, j in i + 1..result.size { result[i].day < result[j].day }
  claim every breach in result {
    breach.chance.is_exactly(@weight_by(breach.day) - @weight_by(breach.day - 1), @out_of.value())
  }

  claim every day: Day {
    (any breach in result { breach.day == day }) == (@weight_by(day) > @weight_by(day - 1))
  }

  prove every at, entry in @by_day {
    @weight_by(entry.key) - @weight_by(entry.key - 1) == entry.value.value()
  } by {
    only_entry(@by_day, at)
  }

  @by_day.map(entry => Breach { day: entry.key, chance: Chance.of(entry.value, @out_of) })
}

// When a limit of either forecast would first be broken, if the two are independent.
pub fn Forecast.together_with(self, other: Forecast) -> Forecast {
  // A future is clear just when it's clear in both, so one that breaks both counts once.
  claim result.out_of.value() == @out_of.value() * other.out_of.value()
  claim every day: Day { result.clear_by(day) == @clear_by(day) * other.clear_by(day) }

  // Goes through the breaches of both in date order. One comes first if the other side is clear.
  var by_day = Map<Day, Nat>(), mine = 0, theirs = 0
  var my_clear = copy @out_of, their_clear = copy other.out_of
  while mine < @by_day.size or theirs < other.by_day.size {
    invariant my_clear.value() == @clear_after(mine, last_in_calendar)
    invariant their_clear.value() == other.clear_after(theirs, last_in_calendar)
    invariant come_first(self, mine, other, theirs) and come_first(other, theirs, self, mine)
    invariant every day: Day {
      @out_of.value() * other.out_of.value() - weight_until(by_day.entry_list(), day)
        == @clear_after(mine, day) * other.clear_after(theirs, day)
    }

    if theirs == other.by_day.size
        or (mine < @by_day.size and @by_day[mine].key <= other.by_day[theirs].key) {
      proof next_breach(self, mine, other, theirs)
      add_breach(edit by_day, @by_day[mine], edit my_clear, their_clear)
      mine += 1
    } else {
      proof next_breach(other, theirs, self, mine)
      add_breach(edit by_day, other.by_day[theirs], edit their_clear, my_clear)
      theirs += 1
    }
  }

  Forecast {
    by_day: by_day.entry_list().sorted_by(entry => entry.key),
    out_of: @out_of.mul(other.out_of),
  }
}

// Takes one side's breach out of its `clear` weight. `others` is the other side's clear weight.
fn add_breach(
  edit by_day: Map<Day, Nat>,
  breach: MapEntry<Day, Nat>,
  edit clear: Nat,
  others: Nat,
) {
  proved require have_weight(by_day) and breach.value.value() > 0
  claim have_weight(by_day) and clear.value() == (old clear).value() - breach.value.value()
  claim every day: Day {
    weight_until(by_day.entry_list(), day)
      == weight_until((old by_day).entry_list(), day)
        + if breach.key <= day { breach.value.value() * others.value() } else { 0 }
  }

  clear = clear.checked_sub(breach.value) else panic("a chance is at most 1")
  if not others.is_zero() {
    add_to_day(edit by_day, breach.key, breach.value.mul(others))
  }
}

// Some of a plan's limits, and when any of those would first be broken.
pub data Group { limits: List<Limit>, forecast: Forecast }

pub spec fn limits_of(listed: [Group]) -> [Limit] { listed.flat_map(group => group.limits) }

pub spec fn are_right(listed: [Group], trips: [Trip]) -> Bool {
  every group in listed { group.forecast.is_right_for(group.limits, trips) }
}

pub spec fn are_apart(listed: [Group]) -> Bool {
  every i in 0..listed.size, j in i + 1..listed.size {
    groups.are_apart(listed[i].limits, listed[j].limits)
  }
}

// The groups have rightly followed all of these limits that are within reach, and no others.
pub spec fn are_groups_of(listed: [Group], limits: [Limit], trips: [Trip]) -> Bool {
  are_right(listed, trips)
    and are_apart(listed)
    and futures.stand_for(limits_of(listed), limits, trips)
}

// Finds when any of these limits would first be broken.
pub fn follow(limits: [Limit], trips: [Trip]) -> Forecast {
  claim result.is_right_for(limits, trips)

  // This one doesn't depend on how the odds are counted.
  claim result.is_clear() == has_no_breach(limits, trips)

  listed = by_group(limits, trips, known: [])
  found = together(listed, trips)
  proof reach_is_enough(found, limits_of(listed), limits, trips)
  proof no_weight_is_no_breach(found, limits, trips)
  found
}

// Follows each group of limits by itself, unless it's among those that are `known`. A limit that's
// out of reach is in no group, and links none.
pub fn by_group(limits: [Limit], trips: [Trip], known: [Group]) -> List<Group> {
  proved require are_right(known, trips)
  claim are_groups_of(result, limits, trips)

  groups.of(limits.filter(limit => limit.is_in_reach(trips))).map(linked => {
    known.first_where(group => group.limits == linked)
      else Group { limits: linked, forecast: follow_linked(linked, trips) }
  })
}

fn follow_linked(limits: [Limit], trips: [Trip]) -> Forecast {
  proved require groups.are_linked(limits)
  proved require every limit in limits { not futures.is_out_of_reach(limit, trips) }
  claim result.is_right_for(limits, trips)

  route = Route(limits, trips)
  found = sweep(route)
  proof route_is_the_plan(found, route, trips)
  found
}

// When any of the groups' limits would first be broken. Only the claims need the trips.
pub fn together(listed: [Group], _trips: [Trip]) -> Forecast {
  proved require are_right(listed, _trips) and are_apart(listed)
  claim result.is_right_for(limits_of(listed), _trips)

  var found = Forecast { by_day: [], out_of: Nat.from_u64(1) }
  proof no_limit_no_breach(found, _trips)
  for at, group in listed {
    invariant found.is_right_for(limits_of(listed[..at]), _trips)

    both = found.together_with(group.forecast)
    proof together_is_right(
      both,
      found,
      limits_of(listed[..at]),
      group.forecast,
      group.limits,
      _trips,
    )
    found = both
  }

  found
}

fn sweep(route: Route) -> Forecast {
  claim result.out_of.value() == all_ways(trips_of(route.steps))
  claim every day: Day {
    result.weight_by(day) == breaking_ways(route.limits, trips_of(route.steps), [], day)
  }

  out_of = weight_of_all(route)

  // A breach that's settled is there in all the ways that the later steps can go.
  var later_ways = out_of, by_day = Map<Day, Nat>()
  var histories = Map.of_pairs([(History(route), Nat.from_u64(1))])
  for at, step in route.steps {
    invariant later_ways.value() == all_ways(trips_of(route.steps[at..]))
    invariant are_open(histories, route, at) and have_weight(by_day)
    invariant every day: Day {
      weight_until(by_day.entry_list(), day) + open_ways(histories.entry_list(), route, at, day)
        == breaking_ways(route.limits, trips_of(route.steps), [], day)
    }

    prove trips_of(route.steps[at..])[1..] == trips_of(route.steps[at + 1..])
    prove later_ways.value() == step.trip.out_of.value() * all_ways(trips_of(route.steps[at + 1..]))
    later_ways = chance.quotient(later_ways, step.trip.out_of)
    proof scaling_keeps_order(
      later_ways.value(),
      all_ways(trips_of(route.steps[at + 1..])),
      step.trip.out_of.value(),
    )
    prove later_ways.value() == all_ways(trips_of(route.steps[at + 1..]))
    next = take_step(histories, route, at)
    add_scaled(edit by_day, next.settled, later_ways)
    histories = next.open
  }

  prove every day: Day {
    open_ways(histories.entry_list(), route, route.steps.size, day) == 0
  } by {
    none_left(histories, route, day)
  }

  Forecast { by_day: by_day.entry_list().sorted_by(entry => entry.key), out_of }
}

fn weight_of_all(route: Route) -> Nat {
  claim result.value() == all_ways(trips_of(route.steps))

  var product = Nat.from_u64(1)
  for step in reverse route.steps { product = step.trip.out_of.mul(product) }

  product
}

// The weights after a step: of each history that's still followed, and of each first breach that
// the step settled.
data Weights { open: Map<History, Nat>, settled: Map<Day, Nat> }

fn take_step(histories: Map<History, Nat>, route: Route, at: Size) -> Weights {
  proved require at < route.steps.size and are_open(histories, route, at)
  claim result.is_ready_for(route, at + 1)

  // No breach is lost, added or moved to another day.
  claim every day: Day {
    result.ways(route, at + 1, day) == open_ways(histories.entry_list(), route, at, day)
  }

  var next = Weights { open: Map(), settled: Map() }
  for index in 0..histories.size {
    invariant every day: Day {
      next.ways(route, at + 1, day) == open_ways(histories.entry_list()[..index], route, at, day)
    }

    next.add_branches(histories.key_at(index), histories.value_at(index), route, at)
  }

  next
}

fn Weights.add_branches(edit self, past: History, weight: Nat, route: Route, at: Size) {
  proved require at < route.steps.size and past.is_ready_for(route, at) and weight.value() > 0
  proved require @is_ready_for(route, at + 1)
  claim @is_ready_for(route, at + 1)
  claim every day: Day {
    @ways(route, at + 1, day)
      == (old self).ways(route, at + 1, day) + weight.value() * past.ways(route, at, [], day)
  }

  trip = route.steps[at].trip
  for done, branch in trip.branches {
    invariant @is_ready_for(route, at + 1)
    invariant every day: Day {
      @ways(route, at + 1, day)
        == (old self).ways(route, at + 1, day)
          + weight.value() * branch_ways(past, route, at, trip.branches[..done], day)
    }

    @add(past.after(route, at, branch), weight.mul(branch.weight), route, at + 1)
  }
}

// This is where equal histories merge.
fn Weights.add(edit self, take past: History, weight: Nat, route: Route, next: Size) {
  proved require next <= route.steps.size and past.is_ready_for(route, next) and weight.value() > 0
  proved require @is_ready_for(route, next)
  claim @is_ready_for(route, next)
  claim every day: Day {
    @ways(route, next, day)
      == (old self).ways(route, next, day) + weight.value() * (old past).ways(route, next, [], day)
  }

  match past.settled_breach(route, next) {
    some(day) => add_to_day(edit @settled, day, weight)
    none => add_to_history(edit @open, past, weight, route, next)
  }
}

fn add_to_history(
  edit weights: Map<History, Nat>,
  take past: History,
  weight: Nat,
  route: Route,
  next: Size,
) {
  proved require are_open(weights, route, next)
    and is_open(past, route, next)
    and weight.value() > 0
  claim are_open(weights, route, next)
  claim every day: Day {
    open_ways(weights.entry_list(), route, next, day)
      == open_ways((old weights).entry_list(), route, next, day)
        + weight.value() * (old past).ways(route, next, [], day)
  }

  spec before = weights.entry_list()
  spec added = past
  add_weight(edit weights, past, weight)
  prove every day: Day {
    open_ways(weights.entry_list(), route, next, day)
      == open_ways(before, route, next, day) + weight.value() * added.ways(route, next, [], day)
  } by {
    merge_adds(before, weights.entry_list(), added, weight.value(), route, next, day)
  }
}

fn add_to_day(edit weights: Map<Day, Nat>, found: Day, weight: Nat) {
  proved require have_weight(weights) and weight.value() > 0
  claim have_weight(weights)
  claim every day: Day {
    weight_until(weights.entry_list(), day)
      == weight_until((old weights).entry_list(), day)
        + if found <= day { weight.value() } else { 0 }
  }

  add_weight(edit weights, found, weight)
}

fn add_scaled(edit weights: Map<Day, Nat>, added: Map<Day, Nat>, scale: Nat) {
  proved require have_weight(weights) and have_weight(added) and scale.value() > 0
  claim have_weight(weights)
  claim every day: Day {
    weight_until(weights.entry_list(), day)
      == weight_until((old weights).entry_list(), day)
        + weight_until(added.entry_list(), day) * scale.value()
  }

  for index in 0..added.size {
    invariant every day: Day {
      weight_until(weights.entry_list(), day)
        == weight_until((old weights).entry_list(), day)
          + weight_until(added.entry_list()[..index], day) * scale.value()
    }

    add_to_day(edit weights, added.key_at(index), added.value_at(index).mul(scale))
  }
}

fn add_weight<K: Key + Copy>(edit weights: Map<K, Nat>, take key: K, weight: Nat) {
  edit total = weights.get_or_insert(key, Nat.zero())
  total = total.add(weight)
}
