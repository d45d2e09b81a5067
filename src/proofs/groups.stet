// Why limits that are apart are independent.
part of groups

// The weight of the combinations that haven't broken any limit by this day.
pub spec fn clear_ways(limits: [Limit], trips: [Trip], stays: [Stay], day: Int) -> Int {
  all_ways(trips) - breaking_ways(limits, trips, stays, day)
}

proof fn clear_by_branch(limits: [Limit], trips: [Trip], stays: [Stay], day: Int) {
  require trips.size > 0
  claim clear_ways(limits, trips, stays, day) == trips[0].branches.sum(branch => {
    branch.weight.value() * clear_ways(limits, trips[1..], stays + [stay_of(trips[0], branch)], day)
  })

  futures.weighs_in_full(trips[0], all_ways(trips[1..]))
}

// The chance of being clear of all the limits is the product of the two sides' chances.
pub proof fn apart_are_independent(
  these: [Limit],
  those: [Limit],
  trips: [Trip],
  stays: [Stay],
  day: Int,
) {
  require are_apart(these, those)
  decreases trips.size
  claim clear_ways(these + those, trips, stays, day) * all_ways(trips)
    == clear_ways(these, trips, stays, day) * clear_ways(those, trips, stays, day)

  if trips.size == 0 { return }

  rest = trips[1..]
  prove every branch in trips[0].branches {
    clear_ways(these + those, rest, stays + [stay_of(trips[0], branch)], day) * all_ways(rest)
      == clear_ways(these, rest, stays + [stay_of(trips[0], branch)], day)
        * clear_ways(those, rest, stays + [stay_of(trips[0], branch)], day)
  } by {
    apart_are_independent(these, those, rest, stays + [stay_of(trips[0], branch)], day)
  }

  // The first trip counts toward one side at most.
  if any limit in these { counts(limit, trips[0].country) } {
    one_side_changes(these + those, these, those, trips, stays, day)
  } else {
    one_side_changes(these + those, those, these, trips, stays, day)
  }
}

proof fn one_side_changes(
  both: [Limit],
  changed: [Limit],
  same: [Limit],
  trips: [Trip],
  stays: [Stay],
  day: Int,
) {
  require trips.size > 0, every limit in same { not counts(limit, trips[0].country) }
  require every branch in trips[0].branches {
    clear_ways(both, trips[1..], stays + [stay_of(trips[0], branch)], day) * all_ways(trips[1..])
      == clear_ways(changed, trips[1..], stays + [stay_of(trips[0], branch)], day)
        * clear_ways(same, trips[1..], stays + [stay_of(trips[0], branch)], day)
  }

  claim clear_ways(both, trips, stays, day) * all_ways(trips)
    == clear_ways(changed, trips, stays, day) * clear_ways(same, trips, stays, day)

  trip = trips[0]
  rest = trips[1..]
  others = clear_ways(same, rest, stays, day)
  prove every branch in trip.branches {
    clear_ways(same, rest, stays + [stay_of(trip, branch)], day) == others
  } by {
    futures.same_days_same_ways(same, rest, stays + [stay_of(trip, branch)], stays, day)
  }

  clear_by_branch(same, trips, stays, day)
  futures.weighs_in_full(trip, others)
  prove clear_ways(same, trips, stays, day) == trip.out_of.value() * others
  sums_in_proportion(
    trip.branches,
    branch => clear_ways(both, rest, stays + [stay_of(trip, branch)], day),
    all_ways(rest),
    branch => clear_ways(changed, rest, stays + [stay_of(trip, branch)], day),
    others,
  )
}

proof fn sums_in_proportion(
  branches: [Branch],
  f: fn(Branch) -> Int,
  a: Int,
  g: fn(Branch) -> Int,
  b: Int,
) {
  require every branch in branches { f(branch) * a == g(branch) * b }
  decreases branches.size
  claim branches.sum(branch => branch.weight.value() * f(branch)) * a
    == branches.sum(branch => branch.weight.value() * g(branch)) * b

  if branches.size > 0 { sums_in_proportion(branches[1..], f, a, g, b) }
}

// Combining the groups' forecasts

pub proof fn limits_of_has(listed: [Group]) {
  claim every group in listed, limit in group.limits { limits_of(listed).has(limit) }
  claim every limit in limits_of(listed) {
    any group in listed { group.limits.has(limit) }
  }
}

proof fn groups_stand_for_all(listed: [Group], in_reach: [Limit], limits: [Limit], trips: [Trip]) {
  require futures.stand_for(in_reach, limits, trips)
  require every group in listed, limit in group.limits { in_reach.has(limit) }
  require every limit in in_reach {
    any group in listed { group.limits.has(limit) }
  }

  claim futures.stand_for(limits_of(listed), limits, trips)
}

proof fn no_limit_no_breach(found: Forecast, trips: [Trip]) {
  require every day: Day { found.weight_by(day) == 0 }
  claim found.is_right_for([], trips)

  prove every day: Day { breaking_ways([], trips, [], day) == 0 } by {
    futures.no_limit_no_ways(trips, [], day)
  }
}

pub proof fn together_is_right(
  both: Forecast,
  a: Forecast,
  these: [Limit],
  b: Forecast,
  those: [Limit],
  trips: [Trip],
) {
  require a.is_right_for(these, trips), b.is_right_for(those, trips), are_apart(these, those)
  require both.out_of.value() == a.out_of.value() * b.out_of.value()
  require every day: Day { both.clear_by(day) == a.clear_by(day) * b.clear_by(day) }
  claim both.is_right_for(these + those, trips)

  prove every day: Day {
    both.weight_by(day) * all_ways(trips)
      == breaking_ways(these + those, trips, [], day) * both.out_of.value()
  } by {
    apart_are_independent(these, those, trips, [], day)
    shares_multiply(
      all_ways(trips),
      clear_ways(these + those, trips, [], day),
      clear_ways(these, trips, [], day),
      clear_ways(those, trips, [], day),
      a.clear_by(day),
      a.out_of.value(),
      b.clear_by(day),
      b.out_of.value(),
    )
  }
}

proof fn shares_multiply(
  all: Int,
  both: Int,
  these: Int,
  those: Int,
  a: Int,
  a_out_of: Int,
  b: Int,
  b_out_of: Int,
) {
  require all > 0, both * all == these * those
  require a * all == these * a_out_of, b * all == those * b_out_of
  claim a * b * all == both * (a_out_of * b_out_of)
}
