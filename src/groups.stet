// Limits form a group when they share a country, directly or through other limits. No trip counts
// toward two groups, so what happens in one is independent of the others. So each group is followed
// by itself, and their forecasts are then combined.
part proofs/groups

import big { Nat }
import ./days { Day }
import ./forecast { Forecast }
import ./futures { Stay, all_ways, breaking_ways, counts, has_no_breach, stay_of }
import ./limits { Limit }
import ./sweep
import ./trips { Branch, Trip }

pub spec fn share_country(a: Limit, b: Limit) -> Bool {
  any country in a.countries { counts(b, country) }
}

// Each limit after the first shares a country with an earlier one.
pub spec fn are_linked(limits: [Limit]) -> Bool {
  every at in 1..limits.size {
    any earlier in 0..at { share_country(limits[earlier], limits[at]) }
  }
}

pub spec fn are_apart(these: [Limit], those: [Limit]) -> Bool {
  every a in these, b in those { not share_country(a, b) }
}

pub fn touch(these: [Limit], those: [Limit]) -> Bool {
  claim result == not are_apart(these, those)

  these.any(a => those.any(b => a.shares_country(b)))
}

// Sorts the limits into groups.
fn partition(limits: [Limit]) -> List<List<Limit>> {
  claim every group in result { are_linked(group) }
  claim every i in 0..result.size, j in i + 1..result.size { are_apart(result[i], result[j]) }
  claim every group in result, limit in group { limits.has(limit) }
  claim every limit in limits {
    any group in result { group.has(limit) }
  }

  var groups = List<List<Limit>>(), left = copy limits
  while left.pop() is some(first) {
    invariant every group in groups { are_linked(group) and are_apart(group, left) }
    invariant every i in 0..groups.size, j in i + 1..groups.size { are_apart(groups[i], groups[j]) }
    invariant every group in groups, limit in group { limits.has(limit) }
    invariant every limit in left { limits.has(limit) }
    invariant every limit in limits {
      left.has(limit) or any group in groups { group.has(limit) }
    }

    groups.push(gather(first, edit left))
  }

  groups
}

// Returns the group that `first` is in, and takes its other limits out of `left`.
fn gather(first: Limit, edit left: List<Limit>) -> List<Limit> {
  claim are_linked(result) and are_apart(result, left)
  claim every limit: Limit {
    (result.has(limit) or left.has(limit)) == (limit == first or (old left).has(limit))
  }

  var group: List<Limit> = [first], at = 0
  while at < group.size {
    // No limit that's left shares a country with those that have had their turn.
    invariant 0 <= at <= group.size and are_linked(group) and are_apart(group[..at], left)

    joining = left.filter(limit => group[at].shares_country(limit))
    left.retain(limit => not group[at].shares_country(limit))
    group.append(joining)
    at += 1
  }

  group
}

// Limits that are within reach and form a group, and when any of them would first be broken.
pub data Group { limits: List<Limit>, forecast: Forecast }

pub spec fn limits_of(listed: [Group]) -> [Limit] { listed.flat_map(group => group.limits) }

pub spec fn are_right(listed: [Group], trips: [Trip]) -> Bool {
  every group in listed { group.forecast.is_right_for(group.limits, trips) }
}

pub spec fn are_all_apart(listed: [Group]) -> Bool {
  every i in 0..listed.size, j in i + 1..listed.size {
    are_apart(listed[i].limits, listed[j].limits)
  }
}

// The groups have rightly followed all of these limits that are within reach, and no others.
pub spec fn are_groups_of(listed: [Group], limits: [Limit], trips: [Trip]) -> Bool {
  are_right(listed, trips)
    and are_all_apart(listed)
    and futures.stand_for(limits_of(listed), limits, trips)
}

// When one limit would first be broken, whatever the others do.
pub data LimitForecast { limit: Limit, forecast: Forecast }

pub spec fn LimitForecast.is_right_for(self, trips: [Trip]) -> Bool {
  @forecast.is_right_for([@limit], trips)
}

// Finds when any of these limits would first be broken.
pub fn follow(limits: [Limit], trips: [Trip]) -> Forecast {
  claim result.is_right_for(limits, trips)

  // This one doesn't depend on how the odds are counted.
  claim result.is_clear() == has_no_breach(limits, trips)

  (_, overall) = follow_by_group(limits, trips, known: [])
  proof forecast.no_weight_is_no_breach(overall, limits, trips)
  overall
}

// Returns the groups, and the forecast for all the limits together. A limit that's out of reach is
// in no group, and links none.
pub fn follow_by_group(
  limits: [Limit],
  trips: [Trip],
  known: [LimitForecast],
) -> (List<Group>, Forecast) {
  proved require every own in known { own.is_right_for(trips) }
  claim are_groups_of(result.0, limits, trips) and result.1.is_right_for(limits, trips)

  in_reach = limits.filter(limit => limit.is_in_reach(trips))
  listed = partition(in_reach).map(linked => follow_group(linked, trips, known))
  overall = together(listed, trips)
  proof groups_stand_for_all(listed, in_reach, limits, trips)
  proof forecast.reach_is_enough(overall, limits_of(listed), limits, trips)
  (listed, overall)
}

// A group of one limit isn't followed again if its forecast is `known`.
fn follow_group(linked: [Limit], trips: [Trip], known: [LimitForecast]) -> Group {
  proved require are_linked(linked)
  proved require every limit in linked { not futures.is_out_of_reach(limit, trips) }
  proved require every own in known { own.is_right_for(trips) }
  claim result.limits == linked and result.forecast.is_right_for(result.limits, trips)

  if linked is [only] and known.first_where(own => own.limit == only) is some(own) {
    return Group { limits: [own.limit], forecast: own.forecast }
  }

  Group { limits: copy linked, forecast: sweep.follow_linked(linked, trips) }
}

// When any of the groups' limits would first be broken. Only the claims need the trips.
pub fn together(listed: [Group], _trips: [Trip]) -> Forecast {
  proved require are_right(listed, _trips) and are_all_apart(listed)
  claim result.is_right_for(limits_of(listed), _trips)

  var found = Forecast.of(Map(), Nat.from_u64(1))
  proof no_limit_no_breach(found, _trips)
  for at, group in listed {
    invariant found.is_right_for(limits_of(listed[..at]), _trips)

    both = found.together_with(group.forecast)
    proof together_is_right(
      both,
      found,
      limits_of(listed[..at]),
      group.forecast,
      group.limits,
      _trips,
    )
    found = both
  }

  found
}
