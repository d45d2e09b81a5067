// A plan's forecasts, found once for all the parts of its report.
part proofs/outlook

import ./days { Day, Span, first_in_calendar, last_in_calendar }
import ./forecast { Forecast }
import ./futures { Stay, all_ways, breaking_ways, is_there, stay_of }
import ./groups { Group, are_groups_of, are_right, by_group, follow, limits_of, together }
import ./limits { Limit }
import ./plan { Plan }
import ./trips { Trip }

// `alone` has each limit by itself, in the plan's order. `groups` is none if one of several limits
// is sure to be broken.
pub data Outlook { alone: List<Group>, groups: List<Group>?, overall: Forecast }

pub spec fn Outlook.is_right_for(self, entered: Plan) -> Bool {
  @overall.is_right_for(entered.limits, entered.trips)
    and @alone.size == entered.limits.size
    and (every at, limit in entered.limits {
      @alone[at].forecast.is_right_for([limit], entered.trips)
    })
    and match @groups {
      some(groups) => are_groups_of(groups, entered.limits, entered.trips)
      none => breaking_ways(entered.limits, entered.trips, [], last_in_calendar)
        == all_ways(entered.trips)
    }
}

pub fn Outlook.new(entered: Plan) -> Outlook {
  claim result.is_right_for(entered)

  alone = entered.limits.map(limit => {
    Group { limits: [limit], forecast: follow([limit], entered.trips) }
  })

  // No first breach can come after one that's sure, so a costly group needn't be followed past it.
  if alone.size > 1 and alone.filter_map(own => own.forecast.sure_by()).min() is some(last) {
    cut = entered.trips.map(trip => trip.during(Span { first: first_in_calendar, last }))
    overall = follow(entered.limits, cut)
    proof one_limit_is_sure(alone, entered, last)
    proof sure_breach_ends_it(overall, entered.limits, cut, entered.trips, last)
    return Outlook { alone, groups: none, overall }
  }

  groups = by_group(entered.limits, entered.trips, known: alone)
  overall = together(groups, entered.trips)
  proof forecast.reach_is_enough(overall, limits_of(groups), entered.limits, entered.trips)
  Outlook { alone, groups, overall }
}
