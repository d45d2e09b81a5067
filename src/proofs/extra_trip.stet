// How the risk grows with the extra trip's length.
part of extra_trip

proof fn shorter_is_tolerated(entered: Plan, extra: ExtraTrip, last: Day) {
  claim every day: Day {
    if day <= last and is_tolerated(entered, extra, last) { is_tolerated(entered, extra, day) }
  }

  claim every day: Day {
    if last <= day and is_tolerated(entered, extra, day) { is_tolerated(entered, extra, last) }
  }

  prove every day: Day {
    if day <= last {
      ways_until(entered, extra, day) <= ways_until(entered, extra, last)
    }
  } by {
    longer_is_riskier(entered, extra, day, last)
  }

  prove every day: Day {
    if last <= day {
      ways_until(entered, extra, last) <= ways_until(entered, extra, day)
    }
  } by {
    longer_is_riskier(entered, extra, last, day)
  }
}

proof fn longer_is_riskier(entered: Plan, extra: ExtraTrip, sooner: Day, later: Day) {
  require sooner <= later
  claim ways_until(entered, extra, sooner) <= ways_until(entered, extra, later)

  futures.more_days_more_ways(
    entered.limits,
    entered.trips,
    [stay_until(extra, sooner)],
    [stay_until(extra, later)],
    last_in_calendar,
  )
}

proof fn uncounted_adds_nothing(entered: Plan, extra: ExtraTrip) {
  require every limit in entered.limits { not counts(limit, extra.country) }
  claim ways_until(entered, extra, last_in_calendar) <= ways_until(entered, extra, extra.first)

  futures.more_days_more_ways(
    entered.limits,
    entered.trips,
    [stay_until(extra, last_in_calendar)],
    [stay_until(extra, extra.first)],
    last_in_calendar,
  )
}

// A trip that breaks a limit by itself does so in every combination.
proof fn breaks_by_itself(entered: Plan, extra: ExtraTrip, limit: Limit, endless: Days, last: Day) {
  require entered.limits.has(limit), counts(limit, extra.country), extra.first <= last
  require every day: Int { endless.has(day) == (extra.first <= day <= last_in_calendar) }
  require limit.rule.is_broken(endless, last)
  claim ways_until(entered, extra, last_in_calendar) <= ways_until(entered, extra, last)

  stays = [stay_until(extra, last)]
  prove futures.days_used(limit, stays, last) > limit.rule.allowed
  futures.ways_in_range(entered.limits, entered.trips, stays, last_in_calendar)
  futures.ways_in_range(
    entered.limits,
    entered.trips,
    [stay_until(extra, last_in_calendar)],
    last_in_calendar,
  )
}

// Whether the extra trip may last through this day.
spec fn Room.reaches(self, day: Day) -> Bool {
  match self {
    :no_days(_) => false
    :until(last, _, _) => day <= last
    :any_length => true
  }
}

// Moving the date for old breaches later never shortens an extra trip.
pub proof fn later_date_leaves_as_much_room(
  sooner: Plan,
  later: Plan,
  found_sooner: Outlook,
  found_later: Outlook,
  first: Day,
  extra: ExtraTrip,
  last: Day,
) {
  require futures.are_put_off(sooner.limits, later.limits, first), extra.first <= last
  require later.trips == sooner.trips, later.tolerance == sooner.tolerance
  claim if longest(sooner, found_sooner, extra) returns before {
    if longest(later, found_later, extra) returns after {
      if before.reaches(last) { after.reaches(last) }
    }
  }

  futures.later_date_clears_only_old_breaches(
    sooner.limits,
    later.limits,
    first,
    sooner.trips,
    [stay_until(extra, last)],
    last_in_calendar,
  )
}
