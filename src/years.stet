// How each year of a yearly limit stands by itself.
import ./chance { Chance }
import ./days { Day, Span }
import ./forecast { follow }
import ./futures { all_ways, could_be_there, is_entered, year_breaking_ways }
import ./plan { Limit, Trip }

// The chance is that of this year's count passing the limit, whatever the other years do.
pub data Year { span: Span, days_as_entered: Int, chance: Chance }

spec fn is_counted(limit: Limit, trips: [Trip], day: Int) -> Bool {
  is_entered(limit, trips, day) or could_be_there(limit, trips, day)
}

spec fn Year.is_right_for(self, limit: Limit, trips: [Trip]) -> Bool {
  listed = range_list(@span.first, @span.last + 1)
  limit.rule.window.has_year(@span)
    and (any day in @span.first..=@span.last { is_counted(limit, trips, day) })
    and @days_as_entered == listed.count(day => is_entered(limit, trips, day))
    and @chance.is_exactly(year_breaking_ways(limit, @span, trips, []), all_ways(trips))
}

// Lists each year with a day that the limit counts, as entered or in any outcome.
pub fn of(limit: Limit, trips: [Trip]) -> List<Year> {
  require limit.rule.window is :year(_)
  claim every year in result { year.is_right_for(limit, trips) }

  // A day that's counted is in exactly one of them.
  claim every i in 0..result.size, j in i + 1..result.size {
    result[i].span.last < result[j].span.first
  }

  claim every day: Day {
    if is_counted(limit, trips, day) {
      any year in result { year.span.first <= day <= year.span.last }
    }
  }

  entered = limit.entered_days(trips)
  possible = limit.possible_days(trips)
  var years = List<Year>()
  for span in limit.rule.window.years() {
    days_as_entered = entered.count_in(span)
    most = possible.count_in(span)
    if days_as_entered == 0 and most == 0 { continue }

    // A year that's out of reach costs no pass over the trips.
    chance = if most > limit.rule.allowed { risk_in(span, limit, trips) } else { Chance.zero() }
    years.push(Year { span, days_as_entered, chance })
  }

  years
}

// With the trips cut down to one year, any breach is in that year.
fn risk_in(year: Span, limit: Limit, trips: [Trip]) -> Chance {
  proved require limit.rule.window.has_year(year)
  claim result.is_exactly(year_breaking_ways(limit, year, trips, []), all_ways(trips))

  follow([limit], trips.map(trip => trip.during(year))).risk()
}
