// Limits form a group when they share a country, directly or through other limits. No trip counts
// toward two groups, so what happens in one is independent of the others.
part proofs/groups

import ./futures { Stay, all_ways, breaking_ways, counts, stay_of }
import ./limits { Limit }
import ./trips { Branch, Trip }

pub spec fn share_country(a: Limit, b: Limit) -> Bool {
  any country in a.countries { counts(b, country) }
}

// Each limit after the first shares a country with an earlier one.
pub spec fn are_linked(limits: [Limit]) -> Bool {
  every at in 1..limits.size {
    any earlier in 0..at { share_country(limits[earlier], limits[at]) }
  }
}

pub spec fn are_apart(these: [Limit], those: [Limit]) -> Bool {
  every a in these, b in those { not share_country(a, b) }
}

pub fn touch(these: [Limit], those: [Limit]) -> Bool {
  claim result == not are_apart(these, those)

  these.any(a => those.any(b => a.shares_country(b)))
}

pub fn of(limits: [Limit]) -> List<List<Limit>> {
  claim every group in result { are_linked(group) }
  claim every i in 0..result.size, j in i + 1..result.size { are_apart(result[i], result[j]) }
  claim every group in result, limit in group { limits.has(limit) }
  claim every limit in limits {
    any group in result { group.has(limit) }
  }

  var groups = List<List<Limit>>(), left = copy limits
  while left.pop() is some(first) {
    invariant every group in groups { are_linked(group) and are_apart(group, left) }
    invariant every i in 0..groups.size, j in i + 1..groups.size { are_apart(groups[i], groups[j]) }
    invariant every group in groups, limit in group { limits.has(limit) }
    invariant every limit in left { limits.has(limit) }
    invariant every limit in limits {
      left.has(limit) or any group in groups { group.has(limit) }
    }

    groups.push(gather(first, edit left))
  }

  groups
}

// Returns the group that `first` is in, and takes its other limits out of `left`.
fn gather(first: Limit, edit left: List<Limit>) -> List<Limit> {
  claim are_linked(result) and are_apart(result, left)
  claim every limit: Limit {
    (result.has(limit) or left.has(limit)) == (limit == first or (old left).has(limit))
  }

  var group: List<Limit> = [first], at = 0
  while at < group.size {
    // No limit that's left shares a country with those that have had their turn.
    invariant 0 <= at <= group.size and are_linked(group) and are_apart(group[..at], left)

    joining = left.filter(limit => group[at].shares_country(limit))
    left.retain(limit => not group[at].shares_country(limit))
    group.append(joining)
    at += 1
  }

  group
}
