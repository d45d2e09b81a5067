// Trips, and the ways that each can turn out.
import big { Nat }
import ./chance { Chance }
import ./countries { Country }
import ./days { Day, Span }

// One way that a trip can turn out. A canceled trip has no span.
pub data Outcome { span: Span?, chance: Chance } where not chance.is_zero()

// An outcome whose chance is its weight divided by its trip's `out_of`. Whole numbers are much
// quicker to add and multiply than fractions are.
pub data Branch { span: Span?, weight: Nat }

// `planned` is the dates on the trip's own line, which may be those of none of its branches.
// `is_past` says that this was a `past` line, whatever its dates.
pub type Trip {
  pub readonly country: Country,
  pub readonly planned: Span,
  pub readonly branches: List<Branch>,
  pub readonly out_of: Nat,
  pub readonly is_past: Bool = false,
}
  // Exactly one of the branches happens, and any of them can.
  claim @branches.sum(branch => branch.weight.value()) == @out_of.value() and @out_of.value() > 0
  claim every branch in @branches { branch.weight.value() > 0 }

// Returns none unless the outcomes' chances add up to 1.
pub fn Trip.of(country: Country, planned: Span, outcomes: [Outcome]) -> Trip? {
  // The trip has the outcomes that were listed, each with the chance that it was given.
  claim if result is some(trip) {
    trip.country == country
      and trip.planned == planned
      and trip.branches.size == outcomes.size
      and every at, branch in trip.branches {
        branch.span == outcomes[at].span
          and outcomes[at].chance.is_exactly(branch.weight.value(), trip.out_of.value())
      }
  }

  (weights, out_of) = chance.weights(outcomes.map(outcome => outcome.chance))
  var branches = List<Branch>(), total = Nat.zero()
  for at, outcome in outcomes {
    invariant total.value() == branches.sum(branch => branch.weight.value())

    branches.push(Branch { span: outcome.span, weight: weights[at] })
    total = total.add(weights[at])
  }

  if total.compare(out_of) != 0 { return none }
  Trip { country, planned, branches, out_of }
}

pub fn Trip.certain(country: Country, span: Span) -> Trip {
  claim result.country == country and result.planned == span and result.out_of.value() == 1
  claim result.branches is [only] and only.span == span

  Trip {
    country,
    planned: span,
    branches: [Branch { span, weight: Nat.from_u64(1) }],
    out_of: Nat.from_u64(1),
  }
}

pub fn Trip.past(country: Country, span: Span) -> Trip {
  Trip { ..Trip.certain(country, span), is_past: true }
}

// The same trip, with each outcome cut down to its days in `part`.
pub fn Trip.during(self, part: Span) -> Trip {
  claim result.is_part_of(self, part)

  branches = @branches.map(branch => Branch { ..branch, span: branch.span?.overlap_with(part) })
  Trip { ..self, branches }
}

pub spec fn Trip.is_part_of(self, whole: Trip, part: Span) -> Bool {
  @country == whole.country
    and @out_of.value() == whole.out_of.value()
    and @branches.size == whole.branches.size
    and every at, branch in whole.branches {
      @branches[at].weight.value() == branch.weight.value()
        and @branches[at].span == branch.span?.overlap_with(part)
    }
}

pub spec fn Trip.stays_within(self, extent: Span) -> Bool {
  every branch in @branches {
    if branch.span is some(span) { extent.first <= span.first and span.last <= extent.last }
  }
}

// From the first to the last day that the trip could cover, or none if it's sure to be canceled.
pub fn Trip.extent(self) -> Span? {
  claim (result is none) == every branch in @branches { branch.span is none }
  claim if result is some(extent) { @stays_within(extent) }

  spans = @branches.filter_map(branch => branch.span)
  Span {
    first: try spans.map(span => span.first).min(),
    last: try spans.map(span => span.last).max(),
  }
}

// A trip that the client may add, whose length is to be found.
pub data ExtraTrip { country: Country, first: Day }
