// Facts about counting combinations.
part of futures

// Each day that counts toward a limit with the first stays also does with the second.
pub spec fn is_covered_by(limits: [Limit], fewer: [Stay], more: [Stay]) -> Bool {
  every limit in limits, day: Int {
    if is_there(limit, fewer, day) { is_there(limit, more, day) }
  }
}

// More travel is never safer.
pub proof fn more_days_more_ways(
  limits: [Limit],
  trips: [Trip],
  fewer: [Stay],
  more: [Stay],
  day: Int,
) {
  require is_covered_by(limits, fewer, more)
  decreases trips.size
  claim breaking_ways(limits, trips, fewer, day) <= breaking_ways(limits, trips, more, day)

  if trips.size == 0 { return }

  prove every branch in trips[0].branches {
    breaking_ways(limits, trips[1..], fewer + [stay_of(trips[0], branch)], day)
      <= breaking_ways(limits, trips[1..], more + [stay_of(trips[0], branch)], day)
  } by {
    more_days_more_ways(
      limits,
      trips[1..],
      fewer + [stay_of(trips[0], branch)],
      more + [stay_of(trips[0], branch)],
      day,
    )
  }
}

pub proof fn same_days_same_ways(limits: [Limit], trips: [Trip], a: [Stay], b: [Stay], day: Int) {
  require is_covered_by(limits, a, b), is_covered_by(limits, b, a)
  claim breaking_ways(limits, trips, a, day) == breaking_ways(limits, trips, b, day)

  more_days_more_ways(limits, trips, a, b, day)
}

// A window can only get too full on a day when the client is there. Finds such a day, up to `end`.
spec fn day_there(limit: Limit, stays: [Stay], end: Int) -> Int {
  decreases end - days.first_in_calendar + 1
  claim result <= end
  claim if days_used(limit, stays, end) > 0 {
    is_there(limit, stays, result)
      and days_used(limit, stays, result) >= days_used(limit, stays, end)
  }

  if end < days.first_in_calendar or is_there(limit, stays, end) { return end }
  proof empty_day_adds_nothing(limit, stays, end)
  day_there(limit, stays, end - 1)
}

proof fn empty_day_adds_nothing(limit: Limit, stays: [Stay], end: Int) {
  require not is_there(limit, stays, end)
  claim days_used(limit, stays, end) <= days_used(limit, stays, end - 1)

  windows.starts_in_order(limit.rule.window, end - 1, end)
}

pub spec fn ignores_nothing(limit: Limit) -> Bool {
  every day: Day { not is_ignored(day, limit.rule.ignored_before) }
}

// If no breach is ignored, a limit is broken as soon as any window has too many days in it.
pub proof fn any_full_window_breaks(limit: Limit, stays: [Stay], day: Int) {
  require ignores_nothing(limit)
  claim breaks_by([limit], stays, day) == any end: Day {
    end <= day and days_used(limit, stays, end) > limit.rule.allowed
  }

  prove every end: Day {
    if end <= day and days_used(limit, stays, end) > limit.rule.allowed {
      breaks_by([limit], stays, day)
    }
  } by {
    prove is_breach(limit, stays, day_there(limit, stays, end))
  }
}

// A later date for old breaches adds no breach. It takes no day out of a count, so the only futures
// that it clears are those that had a breach before that date.
pub proof fn later_date_clears_only_old_breaches(
  sooner: [Limit],
  later: [Limit],
  first: Day,
  trips: [Trip],
  stays: [Stay],
  day: Int,
) {
  spec cleared = breaking_ways(sooner, trips, stays, day) - breaking_ways(later, trips, stays, day)

  require are_put_off(sooner, later, first)
  decreases trips.size

  claim 0 <= cleared <= breaking_ways(sooner, trips, stays, first - 1)

  if trips.size == 0 {
    prove every at in 0..sooner.size, end: Day {
      is_breach(later[at], stays, end) == (first <= end and is_breach(sooner[at], stays, end))
    }

    return
  }

  prove every branch in trips[0].branches {
    0
      <= breaking_ways(sooner, trips[1..], stays + [stay_of(trips[0], branch)], day)
        - breaking_ways(later, trips[1..], stays + [stay_of(trips[0], branch)], day)
      <= breaking_ways(sooner, trips[1..], stays + [stay_of(trips[0], branch)], first - 1)
  } by {
    later_date_clears_only_old_breaches(
      sooner,
      later,
      first,
      trips[1..],
      stays + [stay_of(trips[0], branch)],
      day,
    )
  }
}

// Once a limit is broken, it's broken in every combination.
pub proof fn ways_in_range(limits: [Limit], trips: [Trip], stays: [Stay], day: Int) {
  decreases trips.size
  claim 0 <= breaking_ways(limits, trips, stays, day) <= all_ways(trips)
  claim if breaks_by(limits, stays, day) {
    breaking_ways(limits, trips, stays, day) == all_ways(trips)
  }

  if trips.size == 0 { return }
  trip = trips[0]
  rest = trips[1..]
  prove every branch in trip.branches {
    0 <= breaking_ways(limits, rest, stays + [stay_of(trip, branch)], day) <= all_ways(rest)
      and if breaks_by(limits, stays, day) {
        breaking_ways(limits, rest, stays + [stay_of(trip, branch)], day) == all_ways(rest)
      }
  } by {
    ways_in_range(limits, rest, stays + [stay_of(trip, branch)], day)
  }

  weighs_in_full(trip, all_ways(rest))
}

pub proof fn weighs_in_full(trip: Trip, ways: Int) {
  claim trip.branches.sum(branch => branch.weight.value() * ways) == trip.out_of.value() * ways
}

// A combination that breaks a limit has some weight.
proof fn breach_has_weight(limits: [Limit], trips: [Trip], stays: [Stay], later: [Stay], day: Int) {
  require is_combination(trips, later), breaks_by(limits, stays + later, day)
  decreases trips.size
  claim breaking_ways(limits, trips, stays, day) > 0

  if trips.size == 0 { return }
  breach_has_weight(limits, trips[1..], stays + [later[0]], later[1..], day)
  prove every branch in trips[0].branches {
    breaking_ways(limits, trips[1..], stays + [stay_of(trips[0], branch)], day) >= 0
  } by {
    ways_in_range(limits, trips[1..], stays + [stay_of(trips[0], branch)], day)
  }
}

// Finds a combination that breaks a limit, if those have any weight.
spec fn breaking_future(limits: [Limit], trips: [Trip], stays: [Stay], day: Int) -> [Stay] {
  decreases trips.size
  claim if breaking_ways(limits, trips, stays, day) > 0 {
    is_combination(trips, result) and breaks_by(limits, stays + result, day)
  }

  if trips.size == 0 { return [] }
  branch = trips[0].branches.first_where(each => {
    breaking_ways(limits, trips[1..], stays + [stay_of(trips[0], each)], day) > 0
  }) else return []

  stay = stay_of(trips[0], branch)
  [stay] + breaking_future(limits, trips[1..], stays + [stay], day)
}

// The risk is zero exactly when no listed combination breaks a limit.
pub proof fn no_ways_is_no_breach(limits: [Limit], trips: [Trip]) {
  claim (breaking_ways(limits, trips, [], days.last_in_calendar) == 0)
    == has_no_breach(limits, trips)

  day = days.last_in_calendar
  ways_in_range(limits, trips, [], day)
  if breaking_ways(limits, trips, [], day) > 0 {
    future = Future { stays: breaking_future(limits, trips, [], day) }
    prove is_combination(trips, future.stays) and breaks_by(limits, future.stays, day)
  } else {
    prove every future: Future {
      if is_combination(trips, future.stays) { not breaks_by(limits, future.stays, day) }
    } by {
      breach_has_weight(limits, trips, [], future.stays, day)
    }
  }
}

// If no breach is ignored, having none means that no window is ever too full.
pub proof fn no_breach_is_complying(limits: [Limit], trips: [Trip]) {
  require every limit in limits { ignores_nothing(limit) }
  claim has_no_breach(limits, trips) == always_complies(limits, trips)

  prove every limit in limits, future: Future, end: Day {
    if days_used(limit, future.stays, end) > limit.rule.allowed {
      breaks_by(limits, future.stays, days.last_in_calendar)
    }
  } by {
    any_full_window_breaks(limit, future.stays, days.last_in_calendar)
  }
}

// Any trip can be taken first.
proof fn take_first(limits: [Limit], trips: [Trip], at: Int, stays: [Stay], day: Int) {
  require 0 <= at < trips.size
  decreases trips.size
  claim all_ways(trips) == trips[at].out_of.value() * all_ways(trips.without(at))
  claim breaking_ways(limits, trips, stays, day)
    == breaking_ways(limits, [trips[at]] + trips.without(at), stays, day)

  if at == 0 {
    prove [trips[at]] + trips.without(at) == trips
    return
  }

  rest = trips[1..]
  others = rest.without(at - 1)
  prove trips.without(at) == [trips[0]] + others
  take_first(limits, rest, at - 1, stays, day)
  prove every branch in trips[0].branches {
    breaking_ways(limits, rest, stays + [stay_of(trips[0], branch)], day)
      == breaking_ways(limits, [trips[at]] + others, stays + [stay_of(trips[0], branch)], day)
  } by {
    take_first(limits, rest, at - 1, stays + [stay_of(trips[0], branch)], day)
  }

  ways_by_branch(limits, trips[0], [trips[at]] + others, stays, day)
  swap_two(limits, trips[0], trips[at], others, stays, day)
}

pub proof fn ways_by_branch(limits: [Limit], trip: Trip, rest: [Trip], stays: [Stay], day: Int) {
  claim breaking_ways(limits, [trip] + rest, stays, day) == trip.branches.sum(branch => {
    branch.weight.value() * breaking_ways(limits, rest, stays + [stay_of(trip, branch)], day)
  })
}

proof fn swap_two(limits: [Limit], a: Trip, b: Trip, rest: [Trip], stays: [Stay], day: Int) {
  claim breaking_ways(limits, [a] + ([b] + rest), stays, day)
    == breaking_ways(limits, [b] + ([a] + rest), stays, day)

  prove every x in a.branches {
    x.weight.value() * breaking_ways(limits, [b] + rest, stays + [stay_of(a, x)], day)
      == b.branches.sum(y => pair_ways(limits, a, x, b, y, rest, stays, day))
  } by {
    ways_by_pair(limits, a, x, b, rest, stays, day)
  }

  prove every x in a.branches, y in b.branches {
    pair_ways(limits, a, x, b, y, rest, stays, day)
      == pair_ways(limits, b, y, a, x, rest, stays, day)
  } by {
    same_days_same_ways(
      limits,
      rest,
      stays + [stay_of(a, x)] + [stay_of(b, y)],
      stays + [stay_of(b, y)] + [stay_of(a, x)],
      day,
    )
  }

  prove every y in b.branches {
    y.weight.value() * breaking_ways(limits, [a] + rest, stays + [stay_of(b, y)], day)
      == a.branches.sum(x => pair_ways(limits, a, x, b, y, rest, stays, day))
  } by {
    ways_by_pair(limits, b, y, a, rest, stays, day)
  }

  sum_by_rows_or_columns(
    a.branches,
    b.branches,
    (x, y) => pair_ways(limits, a, x, b, y, rest, stays, day),
    x => x.weight.value() * breaking_ways(limits, [b] + rest, stays + [stay_of(a, x)], day),
    y => y.weight.value() * breaking_ways(limits, [a] + rest, stays + [stay_of(b, y)], day),
  )
}

// The breaking ways in which trip `a` goes by branch `x`, and `b` by `y`.
spec fn pair_ways(
  limits: [Limit],
  a: Trip,
  x: Branch,
  b: Trip,
  y: Branch,
  rest: [Trip],
  stays: [Stay],
  day: Int,
) -> Int {
  x.weight.value() * (
    y.weight.value() * breaking_ways(limits, rest, stays + [stay_of(a, x)] + [stay_of(b, y)], day)
  )
}

proof fn ways_by_pair(
  limits: [Limit],
  a: Trip,
  x: Branch,
  b: Trip,
  rest: [Trip],
  stays: [Stay],
  day: Int,
) {
  claim x.weight.value() * breaking_ways(limits, [b] + rest, stays + [stay_of(a, x)], day)
    == b.branches.sum(y => pair_ways(limits, a, x, b, y, rest, stays, day))

  sum_scaled(
    b.branches,
    x.weight.value(),
    y => y.weight.value()
      * breaking_ways(limits, rest, stays + [stay_of(a, x)] + [stay_of(b, y)], day),
    y => pair_ways(limits, a, x, b, y, rest, stays, day),
  )
}

// The order of the trips makes no difference.
pub proof fn order_is_ignored(limits: [Limit], a: [Trip], b: [Trip], stays: [Stay], day: Int) {
  require is_permutation(a, b)
  decreases a.size
  claim all_ways(a) == all_ways(b)
  claim breaking_ways(limits, a, stays, day) == breaking_ways(limits, b, stays, day)

  if a.size == 0 { return }
  at = b.find_where(trip => identical(trip, a[0])) else 0
  prove identical(b[at], a[0])
  take_first(limits, b, at, stays, day)
  ways_by_branch(limits, a[0], b.without(at), stays, day)
  order_is_ignored(limits, a[1..], b.without(at), stays, day)
  prove every branch in a[0].branches {
    breaking_ways(limits, a[1..], stays + [stay_of(a[0], branch)], day)
      == breaking_ways(limits, b.without(at), stays + [stay_of(a[0], branch)], day)
  } by {
    order_is_ignored(limits, a[1..], b.without(at), stays + [stay_of(a[0], branch)], day)
  }
}

// Whether the trip could add a day that some limit counts.
pub spec fn matters(limits: [Limit], trip: Trip) -> Bool {
  (any limit in limits { counts(limit, trip.country) })
    and any branch in trip.branches { branch.span is not none }
}

// The trips that don't matter only multiply each weight by the same number.
pub proof fn others_only_scale(limits: [Limit], trips: [Trip], stays: [Stay], day: Int) {
  spec kept = trips.filter(trip => matters(limits, trip))
  spec scale = all_ways(trips.filter(trip => not matters(limits, trip)))

  decreases trips.size

  claim all_ways(trips) == scale * all_ways(kept)
  claim breaking_ways(limits, trips, stays, day) == scale * breaking_ways(limits, kept, stays, day)

  if trips.size == 0 { return }
  first = trips[0]
  rest = trips[1..]
  kept_rest = rest.filter(trip => matters(limits, trip))
  left_rest = rest.filter(trip => not matters(limits, trip))
  others_only_scale(limits, rest, stays, day)
  if matters(limits, first) {
    prove kept == [first] + kept_rest and scale == all_ways(left_rest)
    prove every branch in first.branches {
      breaking_ways(limits, rest, stays + [stay_of(first, branch)], day)
        == scale * breaking_ways(limits, kept_rest, stays + [stay_of(first, branch)], day)
    } by {
      others_only_scale(limits, rest, stays + [stay_of(first, branch)], day)
    }

    ways_by_branch(limits, first, kept_rest, stays, day)
    sum_scaled(
      first.branches,
      scale,
      branch => branch.weight.value()
        * breaking_ways(limits, kept_rest, stays + [stay_of(first, branch)], day),
      branch => branch.weight.value()
        * breaking_ways(limits, rest, stays + [stay_of(first, branch)], day),
    )
  } else {
    prove kept == kept_rest
      and trips.filter(trip => not matters(limits, trip)) == [first] + left_rest
    prove scale == first.out_of.value() * all_ways(left_rest)
    prove every branch in first.branches {
      breaking_ways(limits, rest, stays + [stay_of(first, branch)], day)
        == breaking_ways(limits, rest, stays, day)
    } by {
      same_days_same_ways(limits, rest, stays + [stay_of(first, branch)], stays, day)
    }

    weighs_in_full(first, breaking_ways(limits, rest, stays, day))
  }
}

// The stays have no day for any limit that the trips' outcomes don't have.
pub spec fn are_possible(limits: [Limit], trips: [Trip], stays: [Stay]) -> Bool {
  every limit in limits, day: Int {
    if is_there(limit, stays, day) { could_be_there(limit, trips, day) }
  }
}

// Leaving out limits that are out of reach changes no weight, for the trips from `at` on.
pub proof fn out_of_reach_is_ignored(
  limits: [Limit],
  kept: [Limit],
  trips: [Trip],
  at: Int,
  stays: [Stay],
  day: Int,
) {
  require 0 <= at <= trips.size, are_possible(limits, trips, stays)
  require stand_for(kept, limits, trips)
  decreases trips.size - at
  claim breaking_ways(kept, trips[at..], stays, day)
    == breaking_ways(limits, trips[at..], stays, day)

  if at == trips.size { return }

  prove every branch in trips[at].branches {
    breaking_ways(kept, trips[at + 1..], stays + [stay_of(trips[at], branch)], day)
      == breaking_ways(limits, trips[at + 1..], stays + [stay_of(trips[at], branch)], day)
  } by {
    out_of_reach_is_ignored(limits, kept, trips, at + 1, stays + [stay_of(trips[at], branch)], day)
  }
}

pub proof fn no_limit_no_ways(trips: [Trip], stays: [Stay], day: Int) {
  decreases trips.size
  claim breaking_ways([], trips, stays, day) == 0

  if trips.size == 0 { return }
  prove every branch in trips[0].branches {
    breaking_ways([], trips[1..], stays + [stay_of(trips[0], branch)], day) == 0
  } by {
    no_limit_no_ways(trips[1..], stays + [stay_of(trips[0], branch)], day)
  }
}

// More limits, or a later day, can only add breaches.
pub proof fn more_limits_more_ways(
  fewer: [Limit],
  more: [Limit],
  trips: [Trip],
  stays: [Stay],
  sooner: Int,
  later: Int,
) {
  require sooner <= later, every limit in fewer { more.has(limit) }
  decreases trips.size
  claim breaking_ways(fewer, trips, stays, sooner) <= breaking_ways(more, trips, stays, later)

  if trips.size == 0 { return }
  prove every branch in trips[0].branches {
    breaking_ways(fewer, trips[1..], stays + [stay_of(trips[0], branch)], sooner)
      <= breaking_ways(more, trips[1..], stays + [stay_of(trips[0], branch)], later)
  } by {
    more_limits_more_ways(
      fewer,
      more,
      trips[1..],
      stays + [stay_of(trips[0], branch)],
      sooner,
      later,
    )
  }
}
