// How each year of a yearly limit stands by itself.
part proofs/years

import ./chance { Chance }
import ./days { Day, Days, Span, last_in_calendar }
import ./futures {
  Stay, all_ways, breaking_ways, could_be_there, is_entered, is_there, stay_of, year_breaking_ways,
}
import ./groups { follow }
import ./limits { Limit, counted_trips, is_counted_trip }
import ./trips { Trip }

// The chance is that of this year's count passing the limit, whatever the other years do.
pub data Year { span: Span, days_as_entered: Int, chance: Chance }

spec fn is_counted_day(limit: Limit, trips: [Trip], day: Int) -> Bool {
  is_entered(limit, trips, day) or could_be_there(limit, trips, day)
}

spec fn Year.is_right_for(self, limit: Limit, trips: [Trip]) -> Bool {
  listed = range_list(@span.first, @span.last + 1)
  limit.rule.window.has_year(@span)
    and (any day in @span.first..=@span.last { is_counted_day(limit, trips, day) })
    and @days_as_entered == listed.count(day => is_entered(limit, trips, day))
    and @chance.is_exactly(year_breaking_ways(limit, @span, trips, []), all_ways(trips))
}

// Lists each year with a day that the limit counts, as entered or in any outcome.
pub fn of(limit: Limit, trips: [Trip]) -> List<Year> {
  require limit.rule.window is :year(_)
  claim every year in result { year.is_right_for(limit, trips) }

  // A day that's counted is in exactly one of them.
  claim every i in 0..result.size, j in i + 1..result.size {
    result[i].span.last < result[j].span.first
  }

  claim every day: Day {
    if is_counted_day(limit, trips, day) {
      any year in result { year.span.first <= day <= year.span.last }
    }
  }

  entered = limit.entered_days(trips)
  possible = limit.possible_days(trips)
  spans = limit.rule.window.years()
  var years = List<Year>()
  for at, span in spans {
    invariant every year in years, later in at..spans.size { year.span.last < spans[later].first }

    invariant every done in spans[..at], day in done.first..=done.last {
      if is_counted_day(limit, trips, day) {
        any year in years { year.span == done }
      }
    }

    if year_of(span, limit, trips, entered, possible) is some(year) { years.push(year) }
  }

  years
}

// Returns none if the year has no day that's counted.
fn year_of(span: Span, limit: Limit, trips: [Trip], entered: Days, possible: Days) -> Year? {
  proved require limit.rule.window.has_year(span)
  proved require every day: Int { entered.has(day) == is_entered(limit, trips, day) }
  proved require every day: Int { possible.has(day) == could_be_there(limit, trips, day) }
  claim match result {
    some(year) => year.span == span and year.is_right_for(limit, trips)
    none => every day in span.first..=span.last { not is_counted_day(limit, trips, day) }
  }

  days_as_entered = entered.count_in(span)
  most = possible.count_in(span)
  proof days.tally_is_count(entered, span.first, span.last)
  proof days.tally_is_count(possible, span.first, span.last)
  prove days_as_entered
    == range_list(span.first, span.last + 1).count(day => is_entered(limit, trips, day))
  prove most
    == range_list(span.first, span.last + 1).count(day => could_be_there(limit, trips, day))
  if days_as_entered == 0 and most == 0 { return none }
  if most > limit.rule.allowed {
    return Year { span, days_as_entered, chance: risk_in(span, limit, trips) }
  }

  // A year that's out of reach costs no pass over the trips.
  proof out_of_reach_has_no_ways(limit, span, trips, 0, [])
  Year { span, days_as_entered, chance: Chance.zero() }
}

// With the trips cut down to one year, any breach is in that year. Here none is ignored.
fn risk_in(year: Span, limit: Limit, trips: [Trip]) -> Chance {
  proved require limit.rule.window.has_year(year)
  claim result.is_exactly(year_breaking_ways(limit, year, trips, []), all_ways(trips))

  counted = counted_trips(trips, [limit])
  cut = counted.map(trip => trip.during(year))
  found = follow([limit.with_ignored_before(none)], cut)
  risk = found.risk()
  proof cutting_keeps_ways(limit, year, cut, counted, [], [])
  proof others_only_scale(limit, year, trips, [], [])
  risk
}

// Returns the start of the year that holds this day, if that year has more days as entered before
// the day than the limit allows.
pub fn already_over(limit: Limit, trips: [Trip], day: Day) -> Day? {
  spec start = limit.rule.window.start(day)
  spec used = range_list(start, day).count(each => is_entered(limit, trips, each))
  claim match result {
    some(first) => first == start and limit.rule.window is :year(_) and used > limit.rule.allowed
    none => limit.rule.window is not :year(_) or used <= limit.rule.allowed
  }

  if limit.rule.window is not :year(_) { return none }
  first = limit.rule.window.first_day(day)
  entered = limit.entered_days(trips)
  if entered.count(first, day - 1) > limit.rule.allowed { first } else { none }
}
