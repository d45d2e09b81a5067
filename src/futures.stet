// What a plan means, for claims to use: each combination of outcomes, and each window, in turn.
// Nothing here runs. It shares no code with the sweep in forecast.stet, and must never come to.
part proofs/futures

import ./countries { Country }
import ./days { Day, Span, is_ignored }
import ./limits { Limit }
import ./trips { Branch, Trip }
import ./windows

// How one trip turned out. A canceled one has no span.
pub spec data Stay { country: Country, span: Span? }

pub spec fn counts(limit: Limit, country: Country) -> Bool {
  any listed in limit.countries { listed.key == country.key }
}

pub spec fn Stay.has(self, day: Int) -> Bool {
  @span is some(span) and span.first <= day <= span.last
}

pub spec fn is_there(limit: Limit, stays: [Stay], day: Int) -> Bool {
  any stay in stays { counts(limit, stay.country) and stay.has(day) }
}

// Goes through the window's days, so each counts once, however many stays cover it.
pub spec fn days_used(limit: Limit, stays: [Stay], end: Int) -> Int {
  range_list(limit.rule.window.start(end), end + 1).count(day => is_there(limit, stays, day))
}

// Whether this day isn't ignored, and the client is in one of the limit's countries with too many
// days used. Those include the days whose breaches are ignored.
pub spec fn is_breach(limit: Limit, stays: [Stay], day: Int) -> Bool {
  not is_ignored(day, limit.rule.ignored_before)
    and is_there(limit, stays, day)
    and days_used(limit, stays, day) > limit.rule.allowed
}

// Whether some limit has been broken, on this day or before it.
pub spec fn breaks_by(limits: [Limit], stays: [Stay], day: Int) -> Bool {
  any limit in limits, end: Day { end <= day and is_breach(limit, stays, end) }
}

// Whether `later` has the same limits, with the date for old breaches moved on to `first`.
pub spec fn are_put_off(sooner: [Limit], later: [Limit], first: Day) -> Bool {
  later.size == sooner.size and every at, limit in sooner {
    not is_ignored(first, limit.rule.ignored_before)
      and later[at].rule.ignored_before == first
      and later[at].rule.allowed == limit.rule.allowed
      and later[at].rule.window == limit.rule.window
      and later[at].countries == limit.countries
  }
}

pub spec fn stay_of(trip: Trip, branch: Branch) -> Stay {
  Stay { country: trip.country, span: branch.span }
}

// The weight of all the trips' combinations.
pub spec fn all_ways(trips: [Trip]) -> Int {
  claim result > 0

  if trips.size == 0 { 1 } else { trips[0].out_of.value() * all_ways(trips[1..]) }
}

// The weight of those that, on top of `stays`, have broken some limit by this day. A combination
// counts once, however many limits it breaks.
pub spec fn breaking_ways(limits: [Limit], trips: [Trip], stays: [Stay], day: Int) -> Int {
  decreases trips.size

  if trips.size == 0 {
    return if breaks_by(limits, stays, day) { 1 } else { 0 }
  }

  trips[0].branches.sum(branch => {
    branch.weight.value()
      * breaking_ways(limits, trips[1..], stays + [stay_of(trips[0], branch)], day)
  })
}

// Whether the stays are a listed outcome of each trip.
pub spec fn is_combination(trips: [Trip], stays: [Stay]) -> Bool {
  stays.size == trips.size and every at in 0..trips.size {
    any branch in trips[at].branches { stays[at] == stay_of(trips[at], branch) }
  }
}

pub spec data Future { stays: List<Stay> }

// No listed combination has too many days in any window of any limit, on any date. This takes no
// account of the odds, or of which breaches the plan ignores.
pub spec fn always_complies(limits: [Limit], trips: [Trip]) -> Bool {
  every future: Future {
    if is_combination(trips, future.stays) {
      every limit in limits, end: Day { days_used(limit, future.stays, end) <= limit.rule.allowed }
    }
  }
}

// No listed combination has a breach, apart from any that the plan ignores.
pub spec fn has_no_breach(limits: [Limit], trips: [Trip]) -> Bool {
  every future: Future {
    if is_combination(trips, future.stays) {
      not breaks_by(limits, future.stays, days.last_in_calendar)
    }
  }
}

// Whether some outcome of some trip has this day, in a country that the limit counts.
pub spec fn could_be_there(limit: Limit, trips: [Trip], day: Int) -> Bool {
  any trip in trips, branch in trip.branches {
    counts(limit, trip.country) and stay_of(trip, branch).has(day)
  }
}

// Whether some trip has this day on its own dates, whatever its odds, and the limit counts it.
pub spec fn is_entered(limit: Limit, trips: [Trip], day: Int) -> Bool {
  any trip in trips {
    counts(limit, trip.country) and trip.planned.first <= day <= trip.planned.last
  }
}

// The weight of the combinations that, on top of `stays`, have more days in this year than the
// limit allows. No day outside the year is looked at.
pub spec fn year_breaking_ways(limit: Limit, year: Span, trips: [Trip], stays: [Stay]) -> Int {
  decreases trips.size

  if trips.size == 0 {
    used = range_list(year.first, year.last + 1).count(day => is_there(limit, stays, day))
    return if used > limit.rule.allowed { 1 } else { 0 }
  }

  trips[0].branches.sum(branch => {
    branch.weight.value()
      * year_breaking_ways(limit, year, trips[1..], stays + [stay_of(trips[0], branch)])
  })
}

// The limit would hold even if the client were there on every day that any outcome covers.
pub spec fn is_out_of_reach(limit: Limit, trips: [Trip]) -> Bool {
  every end: Day {
    if not is_ignored(end, limit.rule.ignored_before) and could_be_there(limit, trips, end) {
      range_list(limit.rule.window.start(end), end + 1)
          .count(day => could_be_there(limit, trips, day))
        <= limit.rule.allowed
    }
  }
}

// `kept` is some of these limits, and has all of those that are within reach.
pub spec fn stand_for(kept: [Limit], limits: [Limit], trips: [Trip]) -> Bool {
  (every limit in kept { limits.has(limit) })
    and every limit in limits { kept.has(limit) or is_out_of_reach(limit, trips) }
}
