// Facts about counting combinations.
part of futures

// Each day that counts toward a limit with the first stays also does with the second.
pub spec fn is_covered_by(limits: [Limit], fewer: [Stay], more: [Stay]) -> Bool {
  every limit in limits, day: Int {
    if is_there(limit, fewer, day) { is_there(limit, more, day) }
  }
}

pub proof fn one_more_stay(limit: Limit, stays: [Stay], stay: Stay) {
  claim every day: Int {
    is_there(limit, stays + [stay], day)
      == (is_there(limit, stays, day) or (counts(limit, stay.country) and stay.has(day)))
  }
}

proof fn more_days_break_more(limits: [Limit], fewer: [Stay], more: [Stay], day: Int) {
  require is_covered_by(limits, fewer, more), breaks_by(limits, fewer, day)
  claim breaks_by(limits, more, day)

  prove every limit in limits, end: Day {
    days_used(limit, fewer, end) <= days_used(limit, more, end)
  }
}

// More travel is never safer.
pub proof fn more_days_more_ways(
  limits: [Limit],
  trips: [Trip],
  fewer: [Stay],
  more: [Stay],
  day: Int,
) {
  require is_covered_by(limits, fewer, more)
  decreases trips.size
  claim breaking_ways(limits, trips, fewer, day) <= breaking_ways(limits, trips, more, day)

  if trips.size == 0 {
    if breaks_by(limits, fewer, day) { more_days_break_more(limits, fewer, more, day) }
    return
  }

  prove every branch in trips[0].branches {
    breaking_ways(limits, trips[1..], fewer + [stay_of(trips[0], branch)], day)
      <= breaking_ways(limits, trips[1..], more + [stay_of(trips[0], branch)], day)
  } by {
    more_days_more_ways(
      limits,
      trips[1..],
      fewer + [stay_of(trips[0], branch)],
      more + [stay_of(trips[0], branch)],
      day,
    )
  }
}

pub proof fn same_days_same_ways(limits: [Limit], trips: [Trip], a: [Stay], b: [Stay], day: Int) {
  require is_covered_by(limits, a, b), is_covered_by(limits, b, a)
  claim breaking_ways(limits, trips, a, day) == breaking_ways(limits, trips, b, day)

  more_days_more_ways(limits, trips, a, b, day)
  more_days_more_ways(limits, trips, b, a, day)
}

// Once a limit is broken, it's broken in every combination.
pub proof fn ways_in_range(limits: [Limit], trips: [Trip], stays: [Stay], day: Int) {
  decreases trips.size
  claim 0 <= breaking_ways(limits, trips, stays, day) <= all_ways(trips)
  claim if breaks_by(limits, stays, day) {
    breaking_ways(limits, trips, stays, day) == all_ways(trips)
  }

  if trips.size == 0 { return }
  trip = trips[0]
  rest = trips[1..]
  prove every branch in trip.branches {
    0 <= breaking_ways(limits, rest, stays + [stay_of(trip, branch)], day) <= all_ways(rest)
      and if breaks_by(limits, stays, day) {
        breaking_ways(limits, rest, stays + [stay_of(trip, branch)], day) == all_ways(rest)
      }
  } by {
    ways_in_range(limits, rest, stays + [stay_of(trip, branch)], day)
    if breaks_by(limits, stays, day) {
      more_days_break_more(limits, stays, stays + [stay_of(trip, branch)], day)
    }
  }

  weighs_in_full(trip, all_ways(rest))
}

pub proof fn weighs_in_full(trip: Trip, ways: Int) {
  claim trip.branches.sum(branch => branch.weight.value() * ways) == trip.out_of.value() * ways

  sum_scaled(
    trip.branches,
    ways,
    branch => branch.weight.value(),
    branch => branch.weight.value() * ways,
  )
}

// A combination that breaks a limit has some weight.
proof fn breach_has_weight(limits: [Limit], trips: [Trip], stays: [Stay], later: [Stay], day: Int) {
  require is_combination(trips, later), breaks_by(limits, stays + later, day)
  decreases trips.size
  claim breaking_ways(limits, trips, stays, day) > 0

  if trips.size == 0 { return }
  prove stays + [later[0]] + later[1..] == stays + later
  breach_has_weight(limits, trips[1..], stays + [later[0]], later[1..], day)
  prove every branch in trips[0].branches {
    breaking_ways(limits, trips[1..], stays + [stay_of(trips[0], branch)], day) >= 0
  } by {
    ways_in_range(limits, trips[1..], stays + [stay_of(trips[0], branch)], day)
  }
}

// Finds a combination that breaks a limit, if those have any weight.
spec fn breaking_future(limits: [Limit], trips: [Trip], stays: [Stay], day: Int) -> [Stay] {
  decreases trips.size
  claim if breaking_ways(limits, trips, stays, day) > 0 {
    is_combination(trips, result) and breaks_by(limits, stays + result, day)
  }

  if trips.size == 0 { return [] }
  branch = trips[0].branches.first_where(each => {
    breaking_ways(limits, trips[1..], stays + [stay_of(trips[0], each)], day) > 0
  }) else return []

  stay = stay_of(trips[0], branch)
  [stay] + breaking_future(limits, trips[1..], stays + [stay], day)
}

// The risk is zero exactly when no listed combination breaks a limit.
pub proof fn no_ways_is_complying(limits: [Limit], trips: [Trip]) {
  claim (breaking_ways(limits, trips, [], days.last_in_calendar) == 0)
    == always_complies(limits, trips)

  day = days.last_in_calendar
  ways_in_range(limits, trips, [], day)
  if breaking_ways(limits, trips, [], day) > 0 {
    future = Future { stays: breaking_future(limits, trips, [], day) }
    prove is_combination(trips, future.stays) and breaks_by(limits, future.stays, day)
  } else {
    prove every future: Future {
      if is_combination(trips, future.stays) { not breaks_by(limits, future.stays, day) }
    } by {
      breach_has_weight(limits, trips, [], future.stays, day)
    }
  }
}
