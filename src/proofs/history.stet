// Why a history can stand for all the trips that led to it.
part of history

spec fn History.is_broken_by(self, day: Int) -> Bool {
  @first_breach is some(found) and found <= day
}

// The days in a window that are in the history or in the later stays.
spec fn days_with(present: Days, limit: Limit, stays: [Stay], end: Int) -> Int {
  range_list(limit.rule.window.start(end), end + 1)
    .count(day => present.has(day) or is_there(limit, stays, day))
}

spec fn has_begun(limit: Limit, stays: [Stay], end: Int) -> Bool {
  any stay in stays {
    counts(limit, stay.country) and stay.span is some(span) and span.first <= end
  }
}

// Whether this day is a breach, with the days of the history and of the later stays.
spec fn tips_on(present: Days, limit: Limit, stays: [Stay], day: Int) -> Bool {
  not is_ignored(day, limit.rule.ignored_before)
    and (present.has(day) or is_there(limit, stays, day))
    and days_with(present, limit, stays, day) > limit.rule.allowed
}

// The windows that end before the stays begin are left out. A condensed history has lost those, but
// `first_breach` speaks for them.
spec fn tips_by(present: Days, limit: Limit, stays: [Stay], day: Int) -> Bool {
  any end: Day {
    end <= day and has_begun(limit, stays, end) and tips_on(present, limit, stays, end)
  }
}

spec fn History.breaks_by(self, limits: [Limit], stays: [Stay], day: Int) -> Bool {
  @is_broken_by(day) or any which in 0..min(limits.size, @present.size) {
    tips_by(@present[which], limits[which], stays, day)
  }
}

spec fn is_in_some_extent(limit: Limit, steps: [Step], day: Int) -> Bool {
  any step in steps {
    counts(limit, step.trip.country) and step.extent.first <= day <= step.extent.last
  }
}

// Condensing moves days, but only those before all of the limit's steps that are left.
spec fn is_in_place(present: Days, limit: Limit, steps: [Step], at: Int) -> Bool {
  every day: Int, later, step in steps {
    if present.has(day)
        and later >= at
        and counts(limit, step.trip.country)
        and step.extent.first <= day {
      is_in_some_extent(limit, steps, day)
    }
  }
}

pub spec fn History.is_ready_for(self, route: Route, at: Int) -> Bool {
  @present.size == route.limits.size and every which in 0..route.limits.size {
    is_in_place(@present[which], route.limits[which], route.steps, at)
  }
}

// The start

proof fn blank_history_ways(start: History, route: Route, at: Int, stays: [Stay], day: Day) {
  require 0 <= at <= route.steps.size,
    start.first_breach is none,
    start.present.size == route.limits.size
  require every present in start.present, each: Int { not present.has(each) }
  decreases route.steps.size - at
  claim start.ways(route, at, stays, day)
    == breaking_ways(route.limits, trips_of(route.steps[at..]), stays, day)

  if at == route.steps.size { return }

  trip = route.steps[at].trip
  prove trips_of(route.steps[at..])[1..] == trips_of(route.steps[at + 1..])
  prove every branch in trip.branches {
    start.ways(route, at + 1, stays + [stay_of(trip, branch)], day) == breaking_ways(
      route.limits,
      trips_of(route.steps[at + 1..]),
      stays + [stay_of(trip, branch)],
      day,
    )
  } by {
    blank_history_ways(start, route, at + 1, stays + [stay_of(trip, branch)], day)
  }
}

// Traveling

spec fn has_added(before: Days, after: Days, span: Span, entry: Check?) -> Bool {
  every day: Int {
    after.has(day) == (before.has(day) or (entry is not none and span.first <= day <= span.last))
  }
}

spec fn is_found(present: Days, span: Span, entry: Check?, day: Int) -> Bool {
  entry is some(check) and any end: Day {
    span.first <= end <= day and check.rule.is_broken(present, end)
  }
}

spec fn has_traveled(before: History, after: History, span: Span, checks: [Check?]) -> Bool {
  before.present.size == checks.size
    and after.present.size == checks.size
    and (every which in 0..checks.size {
      has_added(before.present[which], after.present[which], span, checks[which])
    })
    and every day: Day {
      after.is_broken_by(day)
        == (before.is_broken_by(day) or any which in 0..checks.size {
          is_found(after.present[which], span, checks[which], day)
        })
    }
}

spec fn has_stay(before: Days, after: Days, limit: Limit, stay: Stay) -> Bool {
  every day: Int {
    after.has(day) == (before.has(day) or (counts(limit, stay.country) and stay.has(day)))
  }
}

// The same as `has_traveled`, in terms of the limits and not of the checks.
spec fn has_taken(before: History, after: History, limits: [Limit], stay: Stay) -> Bool {
  before.present.size == limits.size
    and after.present.size == limits.size
    and (every which in 0..limits.size {
      has_stay(before.present[which], after.present[which], limits[which], stay)
    })
    and every day: Day {
      after.is_broken_by(day) == before.breaks_by(limits, [stay], day)
    }
}

proof fn found_is_tipped(
  before: Days,
  after: Days,
  limit: Limit,
  stay: Stay,
  span: Span,
  entry: Check?,
  day: Day,
) {
  require stay.span == span, has_stay(before, after, limit, stay)
  require match entry {
    some(check) => check.rule == limit.rule and counts(limit, stay.country)
    none => not counts(limit, stay.country)
  }

  claim is_found(after, span, entry, day) == tips_by(before, limit, [stay], day)
}

proof fn travel_adds_the_stay(
  before: History,
  after: History,
  route: Route,
  at: Int,
  branch: Branch,
) {
  require 0 <= at < route.steps.size,
    route.steps[at].trip.branches.has(branch),
    before.is_ready_for(route, at)
  require match branch.span {
    some(span) => has_traveled(before, after, span, route.checks[at])
    none => after == before
  }

  claim has_taken(before, after, route.limits, stay_of(route.steps[at].trip, branch))
  claim after.is_ready_for(route, at)

  stay = stay_of(route.steps[at].trip, branch)

  if branch.span is some(span) {
    prove every which in 0..route.limits.size, day: Day {
      is_found(after.present[which], span, route.checks[at][which], day)
        == tips_by(before.present[which], route.limits[which], [stay], day)
    } by {
      found_is_tipped(
        before.present[which],
        after.present[which],
        route.limits[which],
        stay,
        span,
        route.checks[at][which],
        day,
      )
    }
  }
}

proof fn stay_moves_into_history(
  before: Days,
  after: Days,
  limit: Limit,
  stay: Stay,
  stays: [Stay],
  day: Day,
) {
  require has_stay(before, after, limit, stay)
  claim tips_by(before, limit, [stay] + stays, day)
    == (tips_by(before, limit, [stay], day) or tips_by(after, limit, stays, day))

  prove every each: Int {
    is_there(limit, [stay] + stays, each)
      == (is_there(limit, [stay], each) or is_there(limit, stays, each))
  }
}

proof fn travel_keeps_ways(
  before: History,
  after: History,
  stay: Stay,
  route: Route,
  at: Int,
  stays: [Stay],
  day: Day,
) {
  require 0 <= at <= route.steps.size, has_taken(before, after, route.limits, stay)
  decreases route.steps.size - at
  claim before.ways(route, at, [stay] + stays, day) == after.ways(route, at, stays, day)

  if at == route.steps.size {
    prove every which in 0..route.limits.size {
      tips_by(before.present[which], route.limits[which], [stay] + stays, day)
        == (tips_by(before.present[which], route.limits[which], [stay], day)
          or tips_by(after.present[which], route.limits[which], stays, day))
    } by {
      stay_moves_into_history(
        before.present[which],
        after.present[which],
        route.limits[which],
        stay,
        stays,
        day,
      )
    }

    return
  }

  trip = route.steps[at].trip
  prove every branch in trip.branches {
    before.ways(route, at + 1, [stay] + stays + [stay_of(trip, branch)], day)
      == after.ways(route, at + 1, stays + [stay_of(trip, branch)], day)
  } by {
    travel_keeps_ways(before, after, stay, route, at + 1, stays + [stay_of(trip, branch)], day)
  }
}

// Condensing

spec fn look_alike(a: Days, b: Days, rule: Rule, ahead: Span) -> Bool {
  (every day: Int {
    if day >= ahead.first and not is_too_early(day, rule.window, rule.ignored_before) {
      a.has(day) == b.has(day)
    }
  })
    and every end in ahead.first..=ahead.last {
      is_ignored(end, rule.ignored_before)
        or a.tally(rule.window.start(end), end) == b.tally(rule.window.start(end), end)
    }
}

spec fn has_kept(before: Days, after: Days, entry: Check?) -> Bool {
  check = entry else return after == before
  ahead = check.ahead else return true
  look_alike(before, after, check.rule, ahead) and every day: Int {
    if day >= ahead.first and after.has(day) { before.has(day) }
  }
}

spec fn has_condensed(before: History, after: History, checks: [Check?]) -> Bool {
  before.present.size == checks.size
    and after.present.size == checks.size
    and after.first_breach == before.first_breach
    and every which in 0..checks.size {
      has_kept(before.present[which], after.present[which], checks[which])
    }
}

// Each stay is an outcome of a step from `next` on.
spec fn come_from(stays: [Stay], steps: [Step], next: Int) -> Bool {
  every stay in stays {
    any later, step in steps {
      later >= next
        and stay.country == step.trip.country
        and if stay.span is some(span) {
          step.extent.first <= span.first and span.last <= step.extent.last
        }
    }
  }
}

proof fn kept_window(a: Days, b: Days, limit: Limit, stays: [Stay], ahead: Span, end: Day) {
  require look_alike(a, b, limit.rule, ahead), not has_begun(limit, stays, ahead.first - 1)
  require not is_ignored(end, limit.rule.ignored_before)
  require ahead.first <= end <= ahead.last
    or ahead.first + limit.rule.window.size_bound() <= end + 1
  claim days_with(a, limit, stays, end) == days_with(b, limit, stays, end)

  first = limit.rule.window.start(end)
  windows.starts_in_order(limit.rule.window, limit.rule.ignored_before else end, end)
  if first >= ahead.first { return }
  days.tally_splits(a, first, ahead.first - 1, end)
  days.tally_splits(b, first, ahead.first - 1, end)
  prove a.tally(ahead.first, end) == b.tally(ahead.first, end)
  days_split(a, limit, stays, ahead.first, end)
  days_split(b, limit, stays, ahead.first, end)
}

proof fn days_split(present: Days, limit: Limit, stays: [Stay], middle: Day, end: Day) {
  require limit.rule.window.start(end) <= middle <= end, not has_begun(limit, stays, middle - 1)
  claim days_with(present, limit, stays, end)
    == present.tally(limit.rule.window.start(end), middle - 1)
      + range_list(middle, end + 1).count(day => present.has(day) or is_there(limit, stays, day))

  first = limit.rule.window.start(end)
  days.tally_is_count(present, first, middle - 1)
}

proof fn kept_windows_are_enough(
  a: Days,
  b: Days,
  limit: Limit,
  stays: [Stay],
  ahead: Span,
  day: Day,
) {
  spec beyond = ahead.first + limit.rule.window.size_bound()

  require look_alike(a, b, limit.rule, ahead), not has_begun(limit, stays, ahead.first - 1)
  require every each in ahead.last + 1..beyond {
    not is_there(limit, stays, each)
      and (is_ignored(each, limit.rule.ignored_before) or not a.has(each))
  }

  claim if tips_by(a, limit, stays, day) { tips_by(b, limit, stays, day) }

  prove every end: Day {
    if has_begun(limit, stays, end) and tips_on(a, limit, stays, end) {
      tips_on(b, limit, stays, end)
    }
  } by {
    kept_window(a, b, limit, stays, ahead, end)
  }
}

proof fn kept_days_tip_alike(
  before: Days,
  after: Days,
  entry: Check?,
  limit: Limit,
  steps: [Step],
  at: Int,
  stays: [Stay],
  day: Day,
) {
  require 0 <= at < steps.size,
    route.is_check_for(entry, limit, steps, at),
    has_kept(before, after, entry)
  require is_in_place(before, limit, steps, at), come_from(stays, steps, at + 1)
  claim tips_by(before, limit, stays, day) == tips_by(after, limit, stays, day)

  if entry is some(check) and check.ahead is some(ahead) {
    kept_windows_are_enough(before, after, limit, stays, ahead, day)
    kept_windows_are_enough(after, before, limit, stays, ahead, day)
  }
}

proof fn condense_keeps_ways(
  before: History,
  after: History,
  route: Route,
  step: Int,
  at: Int,
  stays: [Stay],
  day: Day,
) {
  require 0 <= step < at <= route.steps.size, come_from(stays, route.steps, step + 1)
  require before.is_ready_for(route, step), has_condensed(before, after, route.checks[step])
  decreases route.steps.size - at
  claim before.ways(route, at, stays, day) == after.ways(route, at, stays, day)

  if at == route.steps.size {
    prove every which in 0..route.limits.size {
      tips_by(before.present[which], route.limits[which], stays, day)
        == tips_by(after.present[which], route.limits[which], stays, day)
    } by {
      kept_days_tip_alike(
        before.present[which],
        after.present[which],
        route.checks[step][which],
        route.limits[which],
        route.steps,
        step,
        stays,
        day,
      )
    }

    return
  }

  trip = route.steps[at].trip
  prove every branch in trip.branches {
    before.ways(route, at + 1, stays + [stay_of(trip, branch)], day)
      == after.ways(route, at + 1, stays + [stay_of(trip, branch)], day)
  } by {
    condense_keeps_ways(before, after, route, step, at + 1, stays + [stay_of(trip, branch)], day)
  }
}

// Settling

proof fn settled_ways(past: History, found: Day, route: Route, at: Int, stays: [Stay], day: Day) {
  require 0 <= at <= route.steps.size, past.first_breach == found
  require every later in at..route.steps.size { found <= route.steps[later].extent.first }
  require every stay in stays {
    if stay.span is some(span) { found <= span.first }
  }

  decreases route.steps.size - at
  claim past.ways(route, at, stays, day)
    == if found <= day { all_ways(trips_of(route.steps[at..])) } else { 0 }

  if at == route.steps.size { return }
  trip = route.steps[at].trip
  later = if found <= day { all_ways(trips_of(route.steps[at + 1..])) } else { 0 }
  prove trips_of(route.steps[at..])[1..] == trips_of(route.steps[at + 1..])
  prove every branch in trip.branches {
    past.ways(route, at + 1, stays + [stay_of(trip, branch)], day) == later
  } by {
    settled_ways(past, found, route, at + 1, stays + [stay_of(trip, branch)], day)
  }

  futures.weighs_in_full(trip, later)
}
