// Puts the trips in the order that they're followed, and finds which days have to be kept after
// each.
import ./days { Day, Span }
import ./futures { counts, is_out_of_reach, matters }
import ./groups { are_linked }
import ./limits { Limit, Rule }
import ./trips { Trip }

// A trip that counts toward some limit. Its extent holds the days of all its outcomes.
pub data Step { trip: Trip, extent: Span }

// One of the limits that a trip counts toward. After this trip, earlier days only matter to the
// windows that end in `ahead`. It's none after the limit's last trip.
pub data Check { rule: Rule, ahead: Span? }

// Each step has a row of `checks`, with an entry for each limit.
pub type Route {
  pub readonly limits: List<Limit>,
  pub readonly steps: List<Step>,
  pub readonly checks: List<List<Check?>>,
}
  claim are_in_order(@steps)
  claim @checks.size == @steps.size and every row in @checks { row.size == @limits.size }
  claim every at in 0..@steps.size, which in 0..@limits.size {
    is_check_for(@checks[at][which], @limits[which], @steps, at)
  }

// The steps are in the order of their earliest days, so none can change a day before its own.
pub spec fn are_in_order(steps: [Step]) -> Bool {
  (every step in steps { step.trip.stays_within(step.extent) })
    and every i in 0..steps.size, j in i..steps.size {
      steps[i].extent.first <= steps[j].extent.first
    }
}

pub spec fn is_check_for(entry: Check?, limit: Limit, steps: [Step], at: Int) -> Bool {
  require 0 <= at < steps.size

  check = entry else return not counts(limit, steps[at].trip.country)
  counts(limit, steps[at].trip.country) and check.rule == limit.rule and match check.ahead {
    some(ahead) => steps[at].extent.first <= ahead.first and is_enough(ahead, limit, steps, at + 1)
    none => every later in at + 1..steps.size { not counts(limit, steps[later].trip.country) }
  }
}

// No step from `next` on adds a day before `ahead`. After it, no step has a day that shares a
// window with the days before it.
pub spec fn is_enough(ahead: Span, limit: Limit, steps: [Step], next: Int) -> Bool {
  every at, step in steps {
    if counts(limit, step.trip.country) {
      (at < next or ahead.first <= step.extent.first)
        and (ahead.first + limit.rule.window.size_bound() <= step.extent.first
          or step.extent.last <= ahead.last)
    }
  }
}

pub spec fn trips_of(steps: [Step]) -> [Trip] { steps.map(step => step.trip) }

pub fn Route.new(limits: [Limit], trips: [Trip]) -> Route {
  // Each limit on a route keeps histories apart, at a cost that can multiply with every trip.
  proved require every limit in limits { not is_out_of_reach(limit, trips) }
  proved require are_linked(limits)
  claim result.limits == limits
  claim is_permutation(trips_of(result.steps), trips.filter(trip => matters(limits, trip)))

  steps = steps_of(limits, trips)
  columns = limits.map(limit => checks_of(limit, steps))
  checks = List.filled_by(steps.size, at => columns.map(column => column[at]))
  Route { limits: copy limits, steps, checks }
}

fn steps_of(limits: [Limit], trips: [Trip]) -> List<Step> {
  claim are_in_order(result)
  claim is_permutation(trips_of(result), trips.filter(trip => matters(limits, trip)))

  var steps = List<Step>()
  for at, trip in trips {
    invariant trips_of(steps) == trips[..at].filter(each => matters(limits, each))

    if not limits.any(limit => limit.covers(trip.country)) { continue }
    if trip.extent() is some(extent) { steps.push(Step { trip, extent }) }
  }

  steps.sort_by(step => step.extent.first)
  steps
}

// Returns one limit's entry for each step.
fn checks_of(limit: Limit, steps: [Step]) -> List<Check?> {
  proved require are_in_order(steps)
  claim result.size == steps.size
  claim every at, entry in result { is_check_for(entry, limit, steps, at) }

  extents = steps.filter(step => limit.covers(step.trip.country)).map(step => step.extent)

  var checks = List<Check?>.filled(steps.size, none), next_start: Day? = none
  for at, step in reverse steps {
    invariant every done in at..steps.size { is_check_for(checks[done], limit, steps, done) }
    invariant every done in at..steps.size {
      if counts(limit, steps[done].trip.country) {
        next_start is some(start) and start <= steps[done].extent.first
      }
    }

    invariant if next_start is some(start) {
      every left in 0..at { steps[left].extent.first <= start }
    }

    if not limit.covers(step.trip.country) { continue }
    ahead = next_start.map(start => days_ahead(start, limit.rule, extents))
    checks[at] = Check { rule: limit.rule, ahead }
    next_start = step.extent.first
  }

  checks
}

// Returns the days from `first` on which the days before it could still be part of a first breach.
// That's always on a day of some trip, which may be one that began earlier and is then tipped over.
// A trip that starts a whole window after `first` shares no window with the days before it.
fn days_ahead(first: Day, rule: Rule, extents: [Span]) -> Span {
  claim result.first == first
  claim every extent in extents {
    first + rule.window.size_bound() <= extent.first or extent.last <= result.last
  }

  beyond = first + rule.window.size_bound()
  var last = first
  for extent in extents {
    if extent.first < beyond { last = max(last, extent.last) }
  }

  Span { first, last }
}
