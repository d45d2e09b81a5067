// A slow model of when a small plan is first in breach, which tries each combination and each
// window in turn. It checks forecasts and extra trips, with no text to read or write.
import ./small_plans { EarlyDay, Place, SmallLimit, SmallPlan, SmallTrip }

// A day that's spent in a place.
pub data Visit { place: Place, day: Int }
data Future { visits: List<Visit>, weight: Int }

fn futures(trips: [SmallTrip], certain: [Visit]) -> List<Future> {
  trip = trips.first() else return [Future { visits: copy certain, weight: 1 }]
  futures(trips[1..], certain).flat_map(future => trip.outcomes.map(outcome => {
    var visits = future.visits
    if not outcome.is_canceled {
      for offset in 0..=outcome.more_days {
        visits.push(Visit { place: trip.place, day: trip.start + outcome.delay + offset })
      }
    }

    Future { visits, weight: future.weight * outcome.weight }
  }))
}

const day_count = 64

fn first_breach(limit: SmallLimit, visits: [Visit], ignored_before: EarlyDay?) -> Int? {
  var is_there = [false; day_count]
  for visit in visits {
    if visit.place == limit.place or visit.place == limit.also { is_there[visit.day] = true }
  }

  for end in 0..day_count {
    if ignored_before is some(first) and (end < first or not is_there[end]) { continue }

    // Day 0 is January 1, and nobody travels after February.
    start = match limit.period {
      :days => max(end + 1 - (limit.allowed + limit.slack), 0)
      :month => max(end + 1 - 31, 0)
      :year => if end + 1 >= limit.slack { limit.slack - 1 } else { 0 }
    }

    if is_there[start..end + 1].count(there => there) > limit.allowed { return end }
  }

  none
}

// Of all the futures' weight, how much has its first breach on each day.
pub data Tally { by_day: [Int; day_count], out_of: Int }

pub fn tally(plan: SmallPlan, certain: [Visit] = []) -> Tally {
  var counted = Tally { by_day: [0; day_count], out_of: 0 }
  for future in futures(plan.trips, certain) {
    counted.out_of += future.weight
    breaches =
      plan.limits.filter_map(limit => first_breach(limit, future.visits, plan.ignored_before))
    if breaches.min() is some(day) { counted.by_day[day] += future.weight }
  }

  counted
}
