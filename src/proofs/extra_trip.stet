// How the risk grows with the extra trip's length.
part of extra_trip

proof fn shorter_is_tolerated(entered: Plan, extra: ExtraTrip, last: Day) {
  claim every day: Day {
    if day <= last and is_tolerated(entered, extra, last) { is_tolerated(entered, extra, day) }
  }

  claim every day: Day {
    if last <= day and is_tolerated(entered, extra, day) { is_tolerated(entered, extra, last) }
  }

  prove every day: Day {
    if day <= last {
      ways_until(entered, extra, day) <= ways_until(entered, extra, last)
    }
  } by {
    longer_is_riskier(entered, extra, day, last)
  }

  prove every day: Day {
    if last <= day {
      ways_until(entered, extra, last) <= ways_until(entered, extra, day)
    }
  } by {
    longer_is_riskier(entered, extra, last, day)
  }
}

proof fn longer_is_riskier(entered: Plan, extra: ExtraTrip, sooner: Day, later: Day) {
  require sooner <= later
  claim ways_until(entered, extra, sooner) <= ways_until(entered, extra, later)

  futures.more_days_more_ways(
    entered.limits,
    entered.trips,
    [stay_until(extra, sooner)],
    [stay_until(extra, later)],
    last_in_calendar,
  )
}

proof fn uncounted_adds_nothing(entered: Plan, extra: ExtraTrip) {
  require every limit in entered.limits { not counts(limit, extra.country) }
  claim ways_until(entered, extra, last_in_calendar) <= ways_until(entered, extra, extra.first)

  futures.more_days_more_ways(
    entered.limits,
    entered.trips,
    [stay_until(extra, last_in_calendar)],
    [stay_until(extra, extra.first)],
    last_in_calendar,
  )
}

// A trip that breaks a limit by itself does so in every combination.
proof fn breaks_by_itself(entered: Plan, extra: ExtraTrip, limit: Limit, endless: Days, last: Day) {
  require entered.limits.has(limit), counts(limit, extra.country), extra.first <= last
  require every day: Int { endless.has(day) == (extra.first <= day <= last_in_calendar) }
  require limit.rule.is_broken(endless, last)
  claim ways_until(entered, extra, last_in_calendar) <= ways_until(entered, extra, last)

  stays = [stay_until(extra, last)]
  prove futures.days_used(limit, stays, last) > limit.rule.allowed
  futures.ways_in_range(entered.limits, entered.trips, stays, last_in_calendar)
  futures.ways_in_range(
    entered.limits,
    entered.trips,
    [stay_until(extra, last_in_calendar)],
    last_in_calendar,
  )
}

proof fn sure_at_any_length(entered: Plan, extra: ExtraTrip) {
  require breaking_ways(entered.limits, entered.trips, [], last_in_calendar)
    == all_ways(entered.trips)
  claim every last: Day { ways_until(entered, extra, last) == all_ways(entered.trips) }

  prove every last: Day { ways_until(entered, extra, last) == all_ways(entered.trips) } by {
    stays = [stay_until(extra, last)]
    futures.more_days_more_ways(entered.limits, entered.trips, [], stays, last_in_calendar)
    futures.ways_in_range(entered.limits, entered.trips, stays, last_in_calendar)
  }
}

proof fn far_is_apart(listed: [Group], covering: [Limit], near: [Limit], far: [Group]) {
  require groups.are_all_apart(listed)
  require every group in far { listed.has(group) and are_apart(covering, group.limits) }
  require every limit in near {
    covering.has(limit) or any group in listed {
      group.limits.has(limit) and not are_apart(covering, group.limits)
    }
  }

  claim are_apart(near, groups.limits_of(far))

  prove every group in far { are_apart(near, group.limits) }
}

proof fn none_is_lost(listed: [Group], near: [Limit], far: [Group], entered: Plan) {
  require futures.stand_for(groups.limits_of(listed), entered.limits, entered.trips)
  require every limit in near { entered.limits.has(limit) }
  require every group in far { listed.has(group) }
  require every group in listed, limit in group.limits {
    if entered.limits.has(limit) { near.has(limit) or far.has(group) }
  }

  claim futures.stand_for(near + groups.limits_of(far), entered.limits, entered.trips)

  groups.limits_of_has(listed)
  groups.limits_of_has(far)
}

proof fn only_counted_matter(limits: [Limit], trips: [Trip]) {
  decreases trips.size
  claim identical(
    trips
      .filter(trip => is_counted_trip(trip, limits))
      .filter(trip => futures.matters(limits, trip)),
    trips.filter(trip => futures.matters(limits, trip)),
  )

  if trips.size > 0 { only_counted_matter(limits, trips[1..]) }
}

proof fn reach_is_unchanged(limit: Limit, trip: Trip, trips: [Trip]) {
  require not counts(limit, trip.country), futures.is_out_of_reach(limit, trips)
  claim futures.is_out_of_reach(limit, [trip] + trips)
}

// The far limits' forecast still holds with the extra trip, and is independent of the near ones'.
proof fn split_is_right(found: Forecast, near: Forecast, limits: Split, entered: Plan, trip: Trip) {
  spec far = limits.far_forecast
  spec counted = entered.trips.filter(each => is_counted_trip(each, limits.near))

  require limits.is_right_for(entered, trip.country),
    near.is_right_for(limits.near, [trip] + counted)
  require found.out_of.value() == near.out_of.value() * far.out_of.value()
  require every day: Day {
    found.clear_by(day) == near.clear_by(day) * far.clear_by(day)
  }

  claim found.is_right_for(entered.limits, [trip] + entered.trips)

  trips = [trip] + entered.trips
  kept = limits.near + limits.far
  prove every limit in limits.far { not counts(limit, trip.country) }
  only_counted_matter(limits.near, entered.trips)
  forecast.other_trips_are_ignored(near, limits.near, [trip] + counted, trips)
  forecast.other_trips_are_ignored(far, limits.far, entered.trips, trips)
  groups.together_is_right(found, near, limits.near, far, limits.far, trips)
  prove every limit in entered.limits {
    if not kept.has(limit) { futures.is_out_of_reach(limit, trips) }
  } by {
    reach_is_unchanged(limit, trip, entered.trips)
  }

  forecast.reach_is_enough(found, kept, entered.limits, trips)
}

// Whether the extra trip may last through this day.
spec fn Room.allows(self, day: Day) -> Bool {
  match self {
    :no_days(_) => false
    :until(last, _, _) => day <= last
    :any_length => true
  }
}

// Moving the date for old breaches later never shortens an extra trip.
pub proof fn later_date_leaves_as_much_room(
  sooner: Plan,
  later: Plan,
  found_sooner: Outlook,
  found_later: Outlook,
  first: Day,
  extra: ExtraTrip,
  last: Day,
) {
  require futures.are_put_off(sooner.limits, later.limits, first), extra.first <= last
  require found_sooner.is_right_for(sooner), found_later.is_right_for(later)
  require later.trips == sooner.trips, later.tolerance == sooner.tolerance
  claim if longest(sooner, found_sooner, extra) returns before {
    if longest(later, found_later, extra) returns after {
      if before.allows(last) { after.allows(last) }
    }
  }

  futures.later_date_clears_only_old_breaches(
    sooner.limits,
    later.limits,
    first,
    sooner.trips,
    [stay_until(extra, last)],
    last_in_calendar,
  )
}
