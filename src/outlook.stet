// A plan's forecasts, found once for all the parts of its report.
part proofs/outlook

import ./days { Day, Span, first_in_calendar, last_in_calendar }
import ./forecast { Forecast }
import ./futures { Stay, all_ways, breaking_ways, is_there, stay_of }
import ./groups { Group, LimitForecast, are_groups_of, follow, follow_by_group }
import ./limits { Limit }
import ./plan { Plan }
import ./trips { Trip }

// What the overall forecast was found from. If one of several limits is sure to be broken, the
// groups are followed only up to that day, so they'd be of no use for an extra trip.
pub type Basis = groups(List<Group>) | sure_breach

// `by_limit` is in the order of the plan's limits.
pub data Outlook { by_limit: List<LimitForecast>, overall: Forecast, basis: Basis }

pub spec fn Outlook.is_right_for(self, entered: Plan) -> Bool {
  @overall.is_right_for(entered.limits, entered.trips)
    and @by_limit.size == entered.limits.size
    and (every at, own in @by_limit {
      own.limit == entered.limits[at] and own.is_right_for(entered.trips)
    })
    and match @basis {
      :groups(groups) => are_groups_of(groups, entered.limits, entered.trips)
      :sure_breach => breaking_ways(entered.limits, entered.trips, [], last_in_calendar)
        == all_ways(entered.trips)
    }
}

pub fn Outlook.new(entered: Plan) -> Outlook {
  claim result.is_right_for(entered)

  by_limit = entered.limits.map(limit => {
    LimitForecast { limit, forecast: follow([limit], entered.trips) }
  })

  // No first breach can come after one that's sure, so a costly group needn't be followed past it.
  // That would only repeat work for a plan of one limit, whose forecast is already known.
  if by_limit.size > 1 and by_limit.filter_map(own => own.forecast.sure_by()).min() is some(last) {
    cut = entered.trips.map(trip => trip.during(Span { first: first_in_calendar, last }))
    overall = follow(entered.limits, cut)
    proof one_limit_is_sure(by_limit, entered, last)
    proof sure_breach_ends_it(overall, entered.limits, cut, entered.trips, last)
    return Outlook { by_limit, overall, basis: :sure_breach }
  }

  (groups, overall) = follow_by_group(entered.limits, entered.trips, known: by_limit)
  Outlook { by_limit, overall, basis: :groups(groups) }
}
