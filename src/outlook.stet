// A plan's forecasts, found once for all the parts of its report.
import ./days { Span, first_in_calendar }
import ./forecast { Forecast, Group, follow }
import ./plan { Plan }

// `alone` has each limit by itself, in the plan's order. `groups` is none if one of several limits
// is sure to be broken.
pub data Outlook { alone: List<Group>, groups: List<Group>?, overall: Forecast }

pub fn Outlook.new(entered: Plan) -> Outlook {
  alone = entered.limits.map(limit => {
    Group { limits: [limit], forecast: follow([limit], entered.trips) }
  })

  // No first breach can come after one that's sure, so a costly group needn't be followed past it.
  if alone.size > 1 and alone.filter_map(own => own.forecast.sure_by()).min() is some(last) {
    cut = entered.trips.map(trip => trip.during(Span { first: first_in_calendar, last }))
    return Outlook { alone, groups: none, overall: follow(entered.limits, cut) }
  }

  groups = forecast.by_group(entered.limits, entered.trips, known: alone)
  Outlook { alone, overall: forecast.together(groups), groups }
}
