// Why the days after a sure breach can be left out.
part of outlook

proof fn one_limit_is_sure(by_limit: [LimitForecast], entered: Plan, last: Day) {
  require every own in by_limit {
    own.is_right_for(entered.trips) and entered.limits.has(own.limit)
  }

  require any own in by_limit { own.forecast.clear_by(last) == 0 }
  claim breaking_ways(entered.limits, entered.trips, [], last) == all_ways(entered.trips)

  own = by_limit.first_where(each => each.forecast.clear_by(last) == 0) else return
  futures.more_limits_more_ways([own.limit], entered.limits, entered.trips, [], last, last)
  futures.ways_in_range(entered.limits, entered.trips, [], last)
}

spec fn are_cut_at(cut: [Trip], trips: [Trip], last: Day) -> Bool {
  cut.size == trips.size and every at, trip in trips {
    cut[at].is_part_of(trip, Span { first: first_in_calendar, last })
  }
}

spec fn agree_until(limits: [Limit], a: [Stay], b: [Stay], last: Int) -> Bool {
  every limit in limits, day: Int {
    if day <= last { is_there(limit, a, day) == is_there(limit, b, day) }
  }
}

// No breach depends on a later day.
proof fn later_days_are_ignored(
  limits: [Limit],
  cut: [Trip],
  trips: [Trip],
  cut_stays: [Stay],
  stays: [Stay],
  last: Day,
  day: Day,
) {
  require day <= last, are_cut_at(cut, trips, last), agree_until(limits, cut_stays, stays, last)
  decreases trips.size
  claim all_ways(cut) == all_ways(trips)
  claim breaking_ways(limits, cut, cut_stays, day) == breaking_ways(limits, trips, stays, day)

  if trips.size == 0 { return }

  prove cut[0].is_part_of(trips[0], Span { first: first_in_calendar, last })
  later_days_are_ignored(limits, cut[1..], trips[1..], cut_stays, stays, last, day)
  prove every at, branch in trips[0].branches {
    breaking_ways(limits, cut[1..], cut_stays + [stay_of(cut[0], cut[0].branches[at])], day)
      == breaking_ways(limits, trips[1..], stays + [stay_of(trips[0], branch)], day)
  } by {
    later_days_are_ignored(
      limits,
      cut[1..],
      trips[1..],
      cut_stays + [stay_of(cut[0], cut[0].branches[at])],
      stays + [stay_of(trips[0], branch)],
      last,
      day,
    )
  }
}

proof fn stays_sure(limits: [Limit], trips: [Trip], last: Day, day: Day) {
  require last <= day, breaking_ways(limits, trips, [], last) == all_ways(trips)
  claim breaking_ways(limits, trips, [], day) == all_ways(trips)

  futures.more_limits_more_ways(limits, limits, trips, [], last, day)
  futures.ways_in_range(limits, trips, [], day)
}

proof fn sure_breach_ends_it(
  found: Forecast,
  limits: [Limit],
  cut: [Trip],
  trips: [Trip],
  last: Day,
) {
  require found.is_right_for(limits, cut), are_cut_at(cut, trips, last)
  require breaking_ways(limits, trips, [], last) == all_ways(trips)
  claim found.is_right_for(limits, trips)
  claim breaking_ways(limits, trips, [], last_in_calendar) == all_ways(trips)

  later_days_are_ignored(limits, cut, trips, [], [], last, last)
  stays_sure(limits, trips, last, last_in_calendar)
  prove every day: Day {
    breaking_ways(limits, cut, [], day) == breaking_ways(limits, trips, [], day)
  } by {
    if day <= last {
      later_days_are_ignored(limits, cut, trips, [], [], last, day)
    } else {
      stays_sure(limits, cut, last, day)
      stays_sure(limits, trips, last, day)
    }
  }
}
