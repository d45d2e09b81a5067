// Limits: a rule on the days in any window, and the countries whose days count toward it.
import ./countries { Country, is_listed }
import ./days { Day, Days, Span, is_ignored }
import ./futures { could_be_there, counts, is_entered, is_out_of_reach }
import ./trips { Trip }
import ./windows { Window, calendar_days }

pub type DayCount = Int where 0 <= it <= calendar_days

// At most `allowed` days in any window. If there's a date in `ignored_before`, the breaches before
// it are ignored, but the days before it still count in later windows.
pub data Rule { allowed: DayCount, window: Window, ignored_before: Day? = none }
  where allowed < window.longest()

// Whether this day isn't ignored, the client is there, and its window has too many days.
pub spec fn Rule.is_broken(self, present: Days, end: Int) -> Bool {
  not is_ignored(end, @ignored_before)
    and present.has(end)
    and present.tally(@window.start(end), end) > @allowed
}

// Returns the first day from `from` to `until` on which the rule is broken.
pub fn Rule.first_breach(self, present: Days, from: Day, until: Day) -> Day? {
  claim match result {
    some(found) => from <= found <= until
      and @is_broken(present, found)
      and every end in from..found { not @is_broken(present, end) }
    none => every end in from..=until { not @is_broken(present, end) }
  }

  var next: Int = max(from, @ignored_before else from)
  while present.first_from(next) is some(day) and day <= until {
    spare = @allowed - present.count(@window.first_day(day), day)
    if spare < 0 { return day }

    // A window gains at most one day each time it moves, so the spare days have to go first.
    prove every end in day..=day + spare { not @is_broken(present, end) } by {
      windows.starts_in_order(@window, day, end)
      days.tally_splits(present, @window.start(day), day, end)
      days.tally_splits(present, @window.start(day), @window.start(end) - 1, end)
    }

    next = day + spare + 1
  }

  none
}

// The days in all of these countries count together.
pub data Limit { rule: Rule, countries: List<Country> }

pub fn Limit.covers(self, country: Country) -> Bool {
  @countries.any(listed => listed.key == country.key)
}

pub fn Limit.shares_country(self, other: Limit) -> Bool {
  @countries.any(country => other.covers(country))
}

// Returns a copy of the limit that has this date for old breaches in place of its own.
pub fn Limit.with_ignored_before(self, ignored_before: Day?) -> Limit {
  Limit { ..self, rule: Rule { ..@rule, ignored_before } }
}

// Whether being there on every day that any outcome covers would break the limit. If not, no
// combination can, since each has only some of those days.
pub fn Limit.is_in_reach(self, trips: [Trip]) -> Bool {
  claim result == not is_out_of_reach(self, trips)

  possible = @possible_days(trips)

  possible.most_in_any(@rule.window, @rule.ignored_before) > @rule.allowed
}

// The days that count toward the limit in any outcome.
pub fn Limit.possible_days(self, trips: [Trip]) -> Days {
  claim every day: Int { result.has(day) == could_be_there(self, trips, day) }

  var spans = List<Span>()
  for at, trip in trips {
    invariant every day: Int {
      (any span in spans { span.first <= day <= span.last })
        == could_be_there(self, trips[..at], day)
    }

    if @covers(trip.country) {
      spans.append(trip.branches.filter_map(branch => branch.span))
    }
  }

  Days.of(spans)
}

// The days that count toward the limit with every trip on its own dates.
pub fn Limit.entered_days(self, trips: [Trip]) -> Days {
  claim every day: Int { result.has(day) == is_entered(self, trips, day) }

  Days.of(trips.filter_map(trip => if @covers(trip.country) { trip.planned } else { none }))
}

// The visited countries that none of these limits covers. That may be down to a misspelling.
pub fn uncounted_countries(visited: [Country], limits: [Limit]) -> List<Country> {
  // No country is left out unless it's listed, and none that's listed is counted.
  claim every country: Country {
    if is_listed(country, visited) {
      is_listed(country, result) or any limit in limits { counts(limit, country) }
    }
  }

  claim every country in result, limit in limits { not counts(limit, country) }

  visited.filter(country => not limits.any(limit => limit.covers(country)))
}

pub spec fn is_counted_trip(trip: Trip, limits: [Limit]) -> Bool {
  any limit in limits { counts(limit, trip.country) }
}

// The trips that count toward any of these limits.
pub fn counted_trips(trips: [Trip], limits: [Limit]) -> List<Trip> {
  claim identical(result[..], trips.filter(trip => is_counted_trip(trip, limits)))

  trips.filter(trip => limits.any(limit => limit.covers(trip.country)))
}
