// Limits form a group when they share a country, directly or through other limits. No trip counts
// toward two groups, so what happens in one is independent of the others.
import ./futures { counts }
import ./plan { Limit }

pub spec fn share_country(a: Limit, b: Limit) -> Bool {
  any country in a.countries { counts(b, country) }
}

// Each limit after the first shares a country with an earlier one.
pub spec fn are_linked(limits: [Limit]) -> Bool {
  every at in 1..limits.size {
    any earlier in 0..at { share_country(limits[earlier], limits[at]) }
  }
}
