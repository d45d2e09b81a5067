// How the trips so far turned out, with just enough detail to tell what the later ones will do.
part proofs/history

import ./days { Day, Days, Span, is_ignored, is_too_early, last_in_calendar }
import ./futures { Stay, all_ways, breaking_ways, counts, is_there, stay_of }
import ./limits { Limit, Rule }
import ./route { Check, Route, Step, trips_of }
import ./trips { Branch }
import ./windows

// The days that count toward each limit, and the first breach.
pub data History { present: List<Days>, first_breach: Day? }

// The weight of the combinations of the steps from `at` on that, after this history and `stays`,
// have broken some limit by this day. Only the proofs read a history this way.
pub spec fn History.ways(self, route: Route, at: Int, stays: [Stay], day: Int) -> Int {
  decreases route.steps.size - at

  step = route.steps.get(at) else return if @breaks_by(route.limits, stays, day) { 1 } else { 0 }
  step.trip.branches.sum(branch => {
    branch.weight.value() * @ways(route, at + 1, stays + [stay_of(step.trip, branch)], day)
  })
}

pub fn History.new(route: Route) -> History {
  claim result.is_ready_for(route, 0) and result.first_breach is none
  claim every day: Day {
    result.ways(route, 0, [], day) == breaking_ways(route.limits, trips_of(route.steps), [], day)
  }

  start = History { present: List.filled(route.limits.size, Days.new()), first_breach: none }
  prove every day: Day {
    start.ways(route, 0, [], day)
      == breaking_ways(route.limits, trips_of(route.steps[0..]), [], day)
  } by {
    blank_history_ways(start, route, 0, [], day)
  }

  start
}

// Returns the history after step `at` has gone by this branch.
pub fn History.after(self, route: Route, at: Size, branch: Branch) -> History {
  spec stay = stay_of(route.steps[at].trip, branch)
  proved require at < route.steps.size and route.steps[at].trip.branches.has(branch)
  proved require @is_ready_for(route, at)
  claim result.is_ready_for(route, at + 1)

  // What's forgotten changes no answer.
  claim every day: Day {
    result.ways(route, at + 1, [], day) == @ways(route, at + 1, [stay], day)
  }

  var next = self
  if branch.span is some(span) { next.travel(span, route.checks[at]) }
  spec whole = next
  proof travel_adds_the_stay(self, whole, route, at, branch)
  next.condense(route.checks[at])
  prove every day: Day {
    next.ways(route, at + 1, [], day) == @ways(route, at + 1, [stay], day)
  } by {
    travel_keeps_ways(self, whole, stay, route, at + 1, [], day)
    condense_keeps_ways(whole, next, route, at, at + 1, [], day)
  }

  next
}

fn History.travel(edit self, span: Span, checks: [Check?]) {
  proved require @present.size == checks.size
  claim has_traveled(old self, self, span, checks)

  for which, entry in checks {
    // The first breach is the earliest of the one before and those that were found so far.
    invariant every day: Day {
      @is_broken_by(day)
        == ((old self).is_broken_by(day)
          or any done in 0..which { is_found(@present[done], span, checks[done], day) })
    }

    check = entry else continue
    edit present = @present[which]
    present.add(span)

    // The windows that end before this span haven't changed.
    if check.rule.first_breach(present, span.first, last_in_calendar) is some(day) {
      @first_breach = min(day, @first_breach else day)
    }
  }
}

// Drops what later trips can't depend on, so that histories which differ only in that are equal.
fn History.condense(edit self, checks: [Check?]) {
  proved require @present.size == checks.size
  claim has_condensed(old self, self, checks)

  for which, entry in checks {
    check = entry else continue
    match check.ahead {
      some(ahead) => @present[which].condense(check.rule.window, ahead, check.rule.ignored_before)
      none => @present[which] = Days.new()
    }
  }
}

// A breach isn't settled while a step from `next` on could start before it, since that trip could
// bring it forward.
pub fn History.settled_breach(self, route: Route, next: Size) -> Day? {
  proved require next <= route.steps.size

  // However the later trips turn out, the first breach is on that day.
  claim if result is some(found) {
    every day: Day {
      @ways(route, next, [], day)
        == if found <= day { all_ways(trips_of(route.steps[next..])) } else { 0 }
    }
  }

  claim if next == route.steps.size { result == @first_breach }

  found = try @first_breach
  if route.steps.get(next) is some(step) and step.extent.first < found { return none }
  prove every day: Day {
    @ways(route, next, [], day)
      == if found <= day { all_ways(trips_of(route.steps[next..])) } else { 0 }
  } by {
    settled_ways(self, found, route, next, [], day)
  }

  found
}
