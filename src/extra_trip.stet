// Finds how long one more trip can be.
import ./chance { Chance }
import ./days { Day, Span }
import ./forecast { follow }
import ./plan { ExtraTrip, Plan, Trip }

// The risks are overall ones, for the whole plan with the extra trip in it.
pub type Room =
  | no_days(risk_of_one_day: Chance)
  | until(last: Day, risk: Chance, risk_a_day_later: Chance)
  | any_length

// The extra trip is certain, and the other trips go on as they would without it.
fn risk_until(entered: Plan, extra: ExtraTrip, last: Day) -> Chance {
  trip = Trip.certain(extra.country, Span { first: extra.first, last })
  follow(entered.limits, entered.trips + [trip]).risk()
}

// Staying past this day changes nothing: by then the trip has broken a limit by itself, or the
// calendar has ended, or no limit counts it.
fn last_day_to_try(entered: Plan, extra: ExtraTrip) -> Day {
  covering = entered.limits.filter(limit => limit.covers(extra.country))
  strictest = covering.map(limit => limit.rule.allowed).min() else return extra.first
  min(extra.first + strictest, days.last_in_calendar)
}

// A longer trip has all the days of a shorter one, so it's never safer, and a binary search works.
pub fn longest(entered: Plan, extra: ExtraTrip) -> Room {
  // The trip that's offered is within the tolerance, and one more day isn't.
  claim if result is :until(last, risk, risk_a_day_later) {
    last >= extra.first
      and risk == risk_until(entered, extra, last)
      and risk.is_within(entered.tolerance)
      and risk_a_day_later == risk_until(entered, extra, last + 1)
      and not risk_a_day_later.is_within(entered.tolerance)
  }

  claim (result is :no_days(_))
    == not risk_until(entered, extra, extra.first).is_within(entered.tolerance)

  var safe = extra.first, safe_risk = risk_until(entered, extra, safe)
  if not safe_risk.is_within(entered.tolerance) { return :no_days(safe_risk) }

  var risky = last_day_to_try(entered, extra), high_risk = risk_until(entered, extra, risky)
  if high_risk.is_within(entered.tolerance) { return :any_length }

  while risky - safe > 1 {
    // The answer stays between a last day that's tolerated and one that isn't.
    invariant safe_risk == risk_until(entered, extra, safe)
      and safe_risk.is_within(entered.tolerance)
    invariant high_risk == risk_until(entered, extra, risky)
      and not high_risk.is_within(entered.tolerance)

    middle = safe + (risky - safe) / 2
    risk = risk_until(entered, extra, middle)
    if risk.is_within(entered.tolerance) {
      safe = middle
      safe_risk = risk
    } else {
      risky = middle
      high_risk = risk
    }
  }

  :until(last: safe, risk: safe_risk, risk_a_day_later: high_risk)
}
