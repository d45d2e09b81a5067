// How the trips so far turned out, with just enough detail to tell what the later ones will do.
part proofs/history

import ./days { Day, Days, Span }
import ./futures { Stay, all_ways, breaking_ways, counts, is_there, stay_of }
import ./limits { Rule }
import ./plan { Branch, Limit }
import ./route { Check, Route, Step, trips_of }

// The days that count toward each limit, and the first breach.
pub data History { present: List<Days>, first_breach: Day? }

// The weight of the combinations of the steps from `at` on that, after this history and `stays`,
// have broken some limit by this day. Only the proofs read a history this way.
pub spec fn History.ways(self, way: Route, at: Int, stays: [Stay], day: Int) -> Int {
  decreases way.steps.size - at

  step = way.steps.get(at) else return if @breaks_by(way.limits, stays, day) { 1 } else { 0 }
  step.trip.branches.sum(branch => {
    branch.weight.value() * @ways(way, at + 1, stays + [stay_of(step.trip, branch)], day)
  })
}

pub fn History.new(way: Route) -> History {
  claim result.is_ready_for(way, 0) and result.first_breach is none
  claim every day: Day {
    result.ways(way, 0, [], day) == breaking_ways(way.limits, trips_of(way.steps), [], day)
  }

  start = History { present: List.filled(way.limits.size, Days.new()), first_breach: none }
  prove every day: Day {
    start.ways(way, 0, [], day) == breaking_ways(way.limits, trips_of(way.steps[0..]), [], day)
  } by {
    blank_history_ways(start, way, 0, [], day)
  }

  start
}

// Returns the history after step `at` has gone by this branch.
pub fn History.after(self, way: Route, at: Size, branch: Branch) -> History {
  spec stay = stay_of(way.steps[at].trip, branch)
  proved require at < way.steps.size and way.steps[at].trip.branches.has(branch)
  proved require @is_ready_for(way, at)
  claim result.is_ready_for(way, at + 1)

  // What's forgotten changes no answer.
  claim every day: Day {
    result.ways(way, at + 1, [], day) == @ways(way, at + 1, [stay], day)
  }

  var next = self
  if branch.span is some(span) { next.travel(span, way.checks[at]) }
  spec whole = next
  proof travel_adds_the_stay(self, whole, way, at, branch)
  next.condense(way.checks[at])
  prove every day: Day {
    next.ways(way, at + 1, [], day) == @ways(way, at + 1, [stay], day)
  } by {
    travel_keeps_ways(self, whole, stay, way, at + 1, [], day)
    condense_keeps_ways(whole, next, way, at, at + 1, [], day)
  }

  next
}

fn History.travel(edit self, span: Span, checks: [Check?]) {
  proved require @present.size == checks.size
  claim has_traveled(old self, self, span, checks)

  for which, entry in checks {
    // The first breach is the earliest of the one before and those that were found so far.
    invariant every day: Day {
      @is_broken_by(day)
        == ((old self).is_broken_by(day)
          or any done in 0..which { is_found(@present[done], span, checks[done], day) })
    }

    check = entry else continue
    edit present = @present[which]
    present.add(span)

    // The windows that end before this span haven't changed.
    if check.rule.first_breach_from(present, span.first) is some(day) {
      @first_breach = min(day, @first_breach else day)
    }
  }
}

// Drops what later trips can't depend on, so that histories which differ only in that are equal.
fn History.condense(edit self, checks: [Check?]) {
  proved require @present.size == checks.size
  claim has_condensed(old self, self, checks)

  for which, entry in checks {
    check = entry else continue
    match check.ahead {
      some(ahead) => @present[which].condense(check.rule.window, ahead)
      none => @present[which] = Days.new()
    }
  }
}

// A breach isn't settled while a step from `next` on could start before it, since that trip could
// bring it forward.
pub fn History.settled_breach(self, way: Route, next: Size) -> Day? {
  proved require next <= way.steps.size

  // However the later trips turn out, the first breach is on that day.
  claim if result is some(found) {
    every day: Day {
      @ways(way, next, [], day)
        == if found <= day { all_ways(trips_of(way.steps[next..])) } else { 0 }
    }
  }

  claim if next == way.steps.size { result == @first_breach }

  found = try @first_breach
  if way.steps.get(next) is some(step) and step.reach.first < found { return none }
  prove every day: Day {
    @ways(way, next, [], day)
      == if found <= day { all_ways(trips_of(way.steps[next..])) } else { 0 }
  } by {
    settled_ways(self, found, way, next, [], day)
  }

  found
}
