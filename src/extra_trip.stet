// Finds how long one more trip can be.
part proofs/extra_trip

import ./chance { Chance }
import ./countries { Country }
import ./days { Day, Days, Span, last_in_calendar }
import ./forecast { Forecast }
import ./futures { Stay, all_ways, breaking_ways, counts }
import ./groups { Group, are_apart, follow }
import ./limits { Limit, counted_trips, is_counted_trip }
import ./outlook { Outlook }
import ./plan { Plan }
import ./trips { ExtraTrip, Trip }

// The risks are overall ones, for the whole plan with the extra trip in it.
pub type Room =
  | no_days(risk_of_one_day: Chance)
  | until(last: Day, risk: Chance, risk_a_day_later: Chance)
  | any_length

spec fn stay_until(extra: ExtraTrip, last: Day) -> Stay {
  Stay {
    country: extra.country,
    span: if extra.first <= last { Span { first: extra.first, last } } else { none },
  }
}

// The weight of the combinations that break a limit, if the extra trip lasts through this day.
spec fn ways_until(entered: Plan, extra: ExtraTrip, last: Day) -> Int {
  breaking_ways(entered.limits, entered.trips, [stay_until(extra, last)], last_in_calendar)
}

spec fn is_risk_until(risk: Chance, entered: Plan, extra: ExtraTrip, last: Day) -> Bool {
  risk.is_exactly(ways_until(entered, extra, last), all_ways(entered.trips))
}

spec fn is_tolerated(entered: Plan, extra: ExtraTrip, last: Day) -> Bool {
  entered.tolerance.allows(ways_until(entered, extra, last), all_ways(entered.trips))
}

// An extra trip can only change the limits that are `near`: those that cover its country, and the
// groups that they link. The other groups' limits are `far`, and their forecast stands.
data Split { near: List<Limit>, far: List<Limit>, far_forecast: Forecast }

spec fn Split.is_right_for(self, entered: Plan, country: Country) -> Bool {
  @far_forecast.is_right_for(@far, entered.trips)
    and are_apart(@near, @far)
    and futures.stand_for(@near + @far, entered.limits, entered.trips)
    and every limit in entered.limits {
      if counts(limit, country) { @near.has(limit) }
    }
}

fn split(entered: Plan, listed: [Group], country: Country) -> Split {
  proved require groups.are_groups_of(listed, entered.limits, entered.trips)
  claim result.is_right_for(entered, country)

  covering = entered.limits.filter(limit => limit.covers(country))
  linked = listed.filter(group => groups.touch(covering, group.limits))
  far = listed.filter(group => not groups.touch(covering, group.limits))
  near = entered.limits.filter(limit => {
    limit.covers(country) or linked.any(group => group.limits.has(limit))
  })

  proof far_is_apart(listed, covering, near, far)
  proof none_is_lost(listed, near, far, entered)
  Split {
    near,
    far: far.flat_map(group => group.limits),
    far_forecast: groups.together(far, entered.trips),
  }
}

// The extra trip is certain, and the other trips go on as they would without it.
fn risk_until(entered: Plan, limits: Split, extra: ExtraTrip, last: Day) -> Chance {
  require extra.first <= last
  proved require limits.is_right_for(entered, extra.country)
  claim is_risk_until(result, entered, extra, last)
  claim entered.tolerance.allows(result.ways.value(), result.out_of.value())
    == is_tolerated(entered, extra, last)

  trip = Trip.certain(extra.country, Span { first: extra.first, last })
  spec trips = [trip] + entered.trips
  near = follow(limits.near, [trip] + counted_trips(entered.trips, limits.near))
  found = near.together_with(limits.far_forecast)
  risk = found.risk()
  proof {
    split_is_right(found, near, limits, entered, trips[0])
    futures.ways_by_branch(entered.limits, trips[0], entered.trips, [], last_in_calendar)
    prove trips[1..] == entered.trips and all_ways(trips) == all_ways(entered.trips)
    prove breaking_ways(entered.limits, trips, [], last_in_calendar)
      == ways_until(entered, extra, last)
    forecast.risk_is_exact(found, risk, entered.limits, trips, entered.tolerance)
  }

  risk
}

// Staying past this day changes nothing: by then the trip has broken a limit by itself, or the
// calendar has ended, or no limit counts it.
fn last_day_to_try(entered: Plan, extra: ExtraTrip) -> Day {
  claim result >= extra.first
  claim ways_until(entered, extra, last_in_calendar) <= ways_until(entered, extra, result)

  covering = entered.limits.filter(limit => limit.covers(extra.country))
  if covering.is_empty() {
    proof uncounted_adds_nothing(entered, extra)
    return extra.first
  }

  // That can take years, if only the longest windows have room for a breach.
  endless = Days.of([Span { first: extra.first, last: last_in_calendar }])
  var latest = last_in_calendar
  for limit in covering {
    if limit.rule.first_breach(endless, extra.first, latest) is some(day) {
      proof breaks_by_itself(entered, extra, limit, endless, day)
      latest = day
    }
  }

  latest
}

// A longer trip has all the days of a shorter one, so it's never safer, and a binary search works.
pub fn longest(entered: Plan, found: Outlook, extra: ExtraTrip) -> Room {
  proved require found.is_right_for(entered)

  // Every length that's offered is within the tolerance, and no other is.
  claim every day in extra.first..=last_in_calendar {
    is_tolerated(entered, extra, day) == match result {
      :no_days(_) => false
      :until(last, _, _) => day <= last
      :any_length => true
    }
  }

  claim match result {
    :no_days(risk) => is_risk_until(risk, entered, extra, extra.first)
    :until(last, risk, risk_a_day_later) => extra.first <= last < last_in_calendar
      and is_risk_until(risk, entered, extra, last)
      and is_risk_until(risk_a_day_later, entered, extra, last + 1)
    :any_length => true
  }

  // A long trip can cost far more to follow than a short one, since it rolls the window past the
  // others. So no length is tried that's more than twice one that's tolerated.
  claim before risk_until(_, _, _, tried) {
    tried == extra.first or is_tolerated(entered, extra, extra.first + (tried - extra.first) / 2)
  }

  limits = match found.basis {
    :groups(listed) => split(entered, listed, extra.country)
    :sure_breach => {
      proof sure_at_any_length(entered, extra)
      risk = Chance.one()
      return if risk.is_within(entered.tolerance) { :any_length } else { :no_days(risk) }
    }
  }

  var safe = extra.first, safe_risk = risk_until(entered, limits, extra, safe)
  proof shorter_is_tolerated(entered, extra, safe)
  if not safe_risk.is_within(entered.tolerance) { return :no_days(safe_risk) }

  // Double the length until it's too risky.
  latest = last_day_to_try(entered, extra)
  var risky = safe, high_risk = safe_risk
  while high_risk.is_within(entered.tolerance) {
    invariant extra.first <= safe <= risky <= latest and risky - safe <= safe - extra.first + 1

    // A trip through `safe` is always tolerated.
    invariant is_risk_until(safe_risk, entered, extra, safe) and is_tolerated(entered, extra, safe)
    invariant is_risk_until(high_risk, entered, extra, risky)
    invariant entered.tolerance.allows(high_risk.ways.value(), high_risk.out_of.value())
      == is_tolerated(entered, extra, risky)

    if risky == latest {
      proof shorter_is_tolerated(entered, extra, last_in_calendar)
      return :any_length
    }

    safe = risky
    safe_risk = high_risk
    risky = min(safe + (safe - extra.first + 1), latest)
    proof shorter_is_tolerated(entered, extra, safe)
    high_risk = risk_until(entered, limits, extra, risky)
  }

  while risky - safe > 1 {
    // The answer stays between a last day that's tolerated and one that isn't.
    invariant extra.first <= safe < risky and risky - safe <= safe - extra.first + 1
    invariant is_risk_until(safe_risk, entered, extra, safe) and is_tolerated(entered, extra, safe)
    invariant is_risk_until(high_risk, entered, extra, risky)
      and not is_tolerated(entered, extra, risky)

    middle = safe + (risky - safe) / 2
    proof shorter_is_tolerated(entered, extra, safe)
    risk = risk_until(entered, limits, extra, middle)
    if risk.is_within(entered.tolerance) {
      safe = middle
      safe_risk = risk
    } else {
      risky = middle
      high_risk = risk
    }
  }

  proof shorter_is_tolerated(entered, extra, safe)
  proof shorter_is_tolerated(entered, extra, risky)
  :until(last: safe, risk: safe_risk, risk_a_day_later: high_risk)
}
