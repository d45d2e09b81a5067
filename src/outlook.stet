// A plan's forecasts, found once for all the parts of its report.
import ./forecast { Forecast, Group, follow }
import ./plan { Plan }

// `alone` has each limit by itself, in the plan's order.
pub data Outlook { alone: List<Group>, groups: List<Group>, overall: Forecast }

pub fn Outlook.new(entered: Plan) -> Outlook {
  alone = entered.limits.map(limit => {
    Group { limits: [limit], forecast: follow([limit], entered.trips) }
  })

  groups = forecast.by_group(entered.limits, entered.trips, known: alone)
  Outlook { alone, overall: forecast.together(groups), groups }
}
