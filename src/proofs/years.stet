// Why a year's chance can be found from that year's days.
part of years

spec fn are_cut_down(cut: [Trip], trips: [Trip], year: Span) -> Bool {
  cut.size == trips.size and every at, trip in trips { cut[at].is_part_of(trip, year) }
}

// The first stays have the days that the second have in the year, and no others.
spec fn has_only_year(limit: Limit, year: Span, cut: [Stay], stays: [Stay]) -> Bool {
  every day: Int {
    is_there(limit, cut, day) == (is_there(limit, stays, day) and year.first <= day <= year.last)
  }
}

spec fn days_in(limit: Limit, year: Span, stays: [Stay]) -> Int {
  range_list(year.first, year.last + 1).count(day => is_there(limit, stays, day))
}

proof fn window_is_within_year(limit: Limit, year: Span, cut: [Stay], stays: [Stay], end: Day) {
  require limit.rule.window.has_year(year), has_only_year(limit, year, cut, stays)
  claim futures.days_used(limit, cut, end) <= days_in(limit, year, stays)

  first = limit.rule.window.start(end)
  low = min(first, year.first)
  high = max(end, year.last)
  range_list_join(first, end + 1, high + 1)
  range_list_join(low, year.first, high + 1)
  range_list_join(year.first, year.last + 1, high + 1)
  prove futures.days_used(limit, cut, end)
    <= range_list(low, high + 1).count(day => is_there(limit, cut, day))
  prove range_list(low, year.first).count(day => is_there(limit, cut, day)) == 0
  prove range_list(year.last + 1, high + 1).count(day => is_there(limit, cut, day)) == 0
}

proof fn any_breach_is_in_year(limit: Limit, year: Span, cut: [Stay], stays: [Stay]) {
  spec always = limit.with_ignored_before(none)

  require limit.rule.window.has_year(year), has_only_year(limit, year, cut, stays)

  claim futures.breaks_by([always], cut, last_in_calendar)
    == (days_in(limit, year, stays) > limit.rule.allowed)

  futures.any_full_window_breaks(always, cut, last_in_calendar)
  prove every end: Day {
    futures.days_used(limit, cut, end) <= days_in(limit, year, stays)
  } by {
    window_is_within_year(limit, year, cut, stays, end)
  }
}

proof fn cutting_keeps_ways(
  limit: Limit,
  year: Span,
  cut: [Trip],
  trips: [Trip],
  cut_stays: [Stay],
  stays: [Stay],
) {
  spec always = limit.with_ignored_before(none)

  require limit.rule.window.has_year(year), are_cut_down(cut, trips, year)
  require has_only_year(limit, year, cut_stays, stays)
  decreases trips.size

  claim all_ways(cut) == all_ways(trips)
  claim breaking_ways([always], cut, cut_stays, last_in_calendar)
    == year_breaking_ways(limit, year, trips, stays)

  if trips.size == 0 {
    any_breach_is_in_year(limit, year, cut_stays, stays)
    return
  }

  prove cut[0].is_part_of(trips[0], year)
  cutting_keeps_ways(limit, year, cut[1..], trips[1..], cut_stays, stays)
  prove every at, branch in trips[0].branches {
    breaking_ways(
      [always],
      cut[1..],
      cut_stays + [stay_of(cut[0], cut[0].branches[at])],
      last_in_calendar,
    ) == year_breaking_ways(limit, year, trips[1..], stays + [stay_of(trips[0], branch)])
  } by {
    cutting_keeps_ways(
      limit,
      year,
      cut[1..],
      trips[1..],
      cut_stays + [stay_of(cut[0], cut[0].branches[at])],
      stays + [stay_of(trips[0], branch)],
    )
  }
}

// No combination of the trips from `at` on breaks a year that's out of reach.
proof fn out_of_reach_has_no_ways(limit: Limit, year: Span, trips: [Trip], at: Int, stays: [Stay]) {
  require 0 <= at <= trips.size, futures.are_possible([limit], trips, stays)
  require range_list(year.first, year.last + 1).count(day => could_be_there(limit, trips, day))
    <= limit.rule.allowed
  decreases trips.size - at
  claim year_breaking_ways(limit, year, trips[at..], stays) == 0

  if at == trips.size { return }
  prove every branch in trips[at].branches {
    year_breaking_ways(limit, year, trips[at + 1..], stays + [stay_of(trips[at], branch)]) == 0
  } by {
    out_of_reach_has_no_ways(limit, year, trips, at + 1, stays + [stay_of(trips[at], branch)])
  }
}

// The trips that the limit doesn't count only multiply each weight by the same number.
proof fn others_only_scale(limit: Limit, year: Span, trips: [Trip], a: [Stay], b: [Stay]) {
  spec kept = trips.filter(trip => is_counted_trip(trip, [limit]))
  spec scale = all_ways(trips.filter(trip => not is_counted_trip(trip, [limit])))

  require every day: Int { is_there(limit, a, day) == is_there(limit, b, day) }
  decreases trips.size

  claim all_ways(trips) == scale * all_ways(kept)
  claim year_breaking_ways(limit, year, trips, a)
    == scale * year_breaking_ways(limit, year, kept, b)

  if trips.size == 0 { return }
  first = trips[0]
  rest = trips[1..]
  kept_rest = rest.filter(trip => is_counted_trip(trip, [limit]))
  left_rest = rest.filter(trip => not is_counted_trip(trip, [limit]))
  others_only_scale(limit, year, rest, a, b)
  if is_counted_trip(first, [limit]) {
    prove kept == [first] + kept_rest and scale == all_ways(left_rest)
    prove every branch in first.branches {
      year_breaking_ways(limit, year, rest, a + [stay_of(first, branch)])
        == scale * year_breaking_ways(limit, year, kept_rest, b + [stay_of(first, branch)])
    } by {
      others_only_scale(
        limit,
        year,
        rest,
        a + [stay_of(first, branch)],
        b + [stay_of(first, branch)],
      )
    }

    prove kept[0] == first and kept[1..] == kept_rest
    sum_scaled(
      first.branches,
      scale,
      branch => branch.weight.value()
        * year_breaking_ways(limit, year, kept_rest, b + [stay_of(first, branch)]),
      branch => branch.weight.value()
        * year_breaking_ways(limit, year, rest, a + [stay_of(first, branch)]),
    )
  } else {
    prove kept == kept_rest
      and trips.filter(trip => not is_counted_trip(trip, [limit])) == [first] + left_rest
    prove scale == first.out_of.value() * all_ways(left_rest)
    prove every branch in first.branches {
      year_breaking_ways(limit, year, rest, a + [stay_of(first, branch)])
        == year_breaking_ways(limit, year, rest, a)
    } by {
      others_only_scale(limit, year, rest, a + [stay_of(first, branch)], b)
    }

    futures.weighs_in_full(first, year_breaking_ways(limit, year, rest, a))
  }
}
