// All that the adviser enters: the client's limits, travel and tolerance.
import ./chance { Chance }
import ./countries { Country, is_listed }
import ./days { Day }
import ./limits { Limit }
import ./trips { ExtraTrip, Trip }

// Past travel is among the trips, with one outcome each. The tolerance is the highest overall risk
// that the client accepts. `ignored_before` is the date for old breaches, if the plan has one.
pub type Plan {
  pub readonly limits: List<Limit>,
  pub readonly trips: List<Trip>,
  pub readonly tolerance: Chance,
  pub readonly extra_trips: List<ExtraTrip>,
  pub readonly ignored_before: Day?,
}
  claim every limit in @limits { limit.rule.ignored_before == @ignored_before }

// Hands the date for old breaches to each limit, so that a limit can be followed without its plan.
pub fn Plan.new(
  limits: [Limit],
  take trips: List<Trip>,
  take tolerance: Chance,
  take extra_trips: List<ExtraTrip>,
  ignored_before: Day?,
) -> Plan {
  dated = limits.map(limit => limit.with_ignored_before(ignored_before))
  Plan { limits: dated, trips, tolerance, extra_trips, ignored_before }
}

// The earliest day on which a `trip` or `extra` line starts, as entered.
pub fn Plan.first_planned_day(self) -> Day? {
  planned = @trips.filter_map(trip => if trip.is_past { none } else { trip.planned.first })
  (planned + @extra_trips.map(extra => extra.first)).min()
}

// The countries of all the trips, each as it's first spelled.
pub fn Plan.visited(self) -> List<Country> {
  claim every trip in @trips { is_listed(trip.country, result) }
  claim every extra in @extra_trips { is_listed(extra.country, result) }

  named = @trips.map(trip => trip.country) + @extra_trips.map(extra => extra.country)
  var visited = List<Country>()
  for at, country in named {
    invariant every done in named[..at] { is_listed(done, visited) }

    if not visited.any(listed => listed.key == country.key) { visited.push(country) }
  }

  visited
}
