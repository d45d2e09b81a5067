// What the adviser enters: the client's limits and travel.
import big { Nat }
import unicode
import ./chance { Chance }
import ./days { Day, Days, Span, first_in_calendar }
import ./futures { could_be_there, counts, is_entered, is_out_of_reach }
import ./limits { Rule }

// Countries are compared by `key`, so that "france" is France.
pub type Country { pub readonly name: Text, pub readonly key: Text }

pub fn Country.new(name: Str) -> Country {
  var spelling = ""
  for c in name.chars {
    if is_spelling(c) { spelling.push_char(c) }
  }

  // Unicode turns the İ of TÜRKİYE into an i with a second dot.
  key = unicode.name_key(spelling).replace("i\u{307}", "i")
  Country { name: unicode.words(name).join(" "), key }
}

// Spaces, punctuation and invisible characters vary with how a name was typed or pasted.
fn is_spelling(c: Char) -> Bool {
  is_unseen = c.is_space() or c.is_unsafe_to_print() or unicode.is_default_ignorable(c)

  // Unicode takes these two apostrophes for letters.
  is_punctuation = unicode.is_punctuation_or_symbol(c) or c is 'ʼ' | 'ʻ'
  not is_unseen and not is_punctuation
}

// Whether this name is one character added, dropped or changed, or two neighbors swapped, from the
// one that was `meant`. Short names are left alone, since so many are that close, as US and UK are.
pub fn Country.could_be_slip_for(self, meant: Country) -> Bool {
  meant.key.char_count() >= 4 and are_one_slip_apart(@key.char_list(), meant.key.char_list())
}

// Looks at what's left between the start and the end that the two have in common.
fn are_one_slip_apart(a: [Char], b: [Char]) -> Bool {
  start = a.common_prefix(b).size
  end = a[start..].common_suffix(b[start..]).size
  match (a[start..a.size - end], b[start..b.size - end]) {
    ([_], []) | ([], [_]) | ([_], [_]) => true
    ([first, second], [third, fourth]) => first == fourth and second == third
    else => false
  }
}

// The days in all of these countries count together.
pub data Limit { rule: Rule, countries: List<Country> }

pub fn Limit.covers(self, country: Country) -> Bool {
  @countries.any(listed => listed.key == country.key)
}

pub fn Limit.shares_country(self, other: Limit) -> Bool {
  @countries.any(country => other.covers(country))
}

// The same limit, with only the breaches before this day ignored.
pub fn Limit.enforced_from(self, first: Day) -> Limit {
  Limit { ..self, rule: Rule { ..@rule, enforced_from: first } }
}

// Whether being there on every day that any outcome covers would break the limit. If not, no
// combination can, since each has only some of those days.
pub fn Limit.is_in_reach(self, trips: [Trip]) -> Bool {
  claim result == not is_out_of_reach(self, trips)

  possible = @possible_days(trips)

  possible.most_in_any(@rule.window, @rule.enforced_from) > @rule.allowed
}

// The days that count toward the limit in any outcome.
pub fn Limit.possible_days(self, trips: [Trip]) -> Days {
  claim every day: Int { result.has(day) == could_be_there(self, trips, day) }

  var spans = List<Span>()
  for at, trip in trips {
    invariant every day: Int {
      (any span in spans { span.first <= day <= span.last })
        == could_be_there(self, trips[..at], day)
    }

    if @covers(trip.country) {
      spans.append(trip.branches.filter_map(branch => branch.span))
    }
  }

  Days.of(spans)
}

// The days that count toward the limit with every trip on its own dates.
pub fn Limit.entered_days(self, trips: [Trip]) -> Days {
  claim every day: Int { result.has(day) == is_entered(self, trips, day) }

  Days.of(trips.filter_map(trip => if @covers(trip.country) { trip.planned } else { none }))
}

// One way that a trip can turn out. A canceled trip has no span.
pub data Outcome { span: Span?, chance: Chance } where not chance.is_zero()

// An outcome whose chance is its weight divided by its trip's `out_of`. Whole numbers are much
// quicker to add and multiply than fractions are.
pub data Branch { span: Span?, weight: Nat }

// `planned` is the dates on the trip's own line, which may be those of none of its branches.
// `is_past` says that this was a `past` line, whatever its dates.
pub type Trip {
  pub readonly country: Country,
  pub readonly planned: Span,
  pub readonly branches: List<Branch>,
  pub readonly out_of: Nat,
  pub readonly is_past: Bool = false,
}
  // Exactly one of the branches happens, and any of them can.
  claim @branches.sum(branch => branch.weight.value()) == @out_of.value() and @out_of.value() > 0
  claim every branch in @branches { branch.weight.value() > 0 }

// Returns none unless the outcomes' chances add up to 1.
pub fn Trip.of(country: Country, planned: Span, outcomes: [Outcome]) -> Trip? {
  // The trip has the outcomes that were listed, each with the chance that it was given.
  claim if result is some(trip) {
    trip.country == country
      and trip.planned == planned
      and trip.branches.size == outcomes.size
      and every at, branch in trip.branches {
        branch.span == outcomes[at].span
          and outcomes[at].chance.is_exactly(branch.weight.value(), trip.out_of.value())
      }
  }

  (weights, out_of) = chance.weights(outcomes.map(outcome => outcome.chance))
  var branches = List<Branch>(), total = Nat.zero()
  for at, outcome in outcomes {
    invariant total.value() == branches.sum(branch => branch.weight.value())

    branches.push(Branch { span: outcome.span, weight: weights[at] })
    total = total.add(weights[at])
  }

  if total.compare(out_of) != 0 { return none }
  Trip { country, planned, branches, out_of }
}

pub fn Trip.certain(country: Country, span: Span) -> Trip {
  claim result.country == country and result.planned == span and result.out_of.value() == 1
  claim result.branches is [only] and only.span == span

  Trip {
    country,
    planned: span,
    branches: [Branch { span, weight: Nat.from_u64(1) }],
    out_of: Nat.from_u64(1),
  }
}

pub fn Trip.past(country: Country, span: Span) -> Trip {
  Trip { ..Trip.certain(country, span), is_past: true }
}

// The same trip, with each outcome cut down to its days in `part`.
pub fn Trip.during(self, part: Span) -> Trip {
  claim result.is_part_of(self, part)

  branches = @branches.map(branch => Branch { ..branch, span: branch.span?.overlap_with(part) })
  Trip { ..self, branches }
}

pub spec fn Trip.is_part_of(self, whole: Trip, part: Span) -> Bool {
  @country == whole.country
    and @out_of.value() == whole.out_of.value()
    and @branches.size == whole.branches.size
    and every at, branch in whole.branches {
      @branches[at].weight.value() == branch.weight.value()
        and @branches[at].span == branch.span?.overlap_with(part)
    }
}

pub spec fn Trip.stays_within(self, reach: Span) -> Bool {
  every branch in @branches {
    if branch.span is some(span) { reach.first <= span.first and span.last <= reach.last }
  }
}

// From the first to the last day that the trip could cover, or none if it's sure to be canceled.
pub fn Trip.reach(self) -> Span? {
  claim (result is none) == every branch in @branches { branch.span is none }
  claim if result is some(reach) { @stays_within(reach) }

  spans = @branches.filter_map(branch => branch.span)
  Span {
    first: try spans.map(span => span.first).min(),
    last: try spans.map(span => span.last).max(),
  }
}

// A trip that the client may add, whose length is to be found.
pub data ExtraTrip { country: Country, first: Day }

// Past travel is among the trips, with one outcome each. The tolerance is the highest overall risk
// that the client accepts. If old breaches are ignored, one date goes for every limit.
pub data Plan {
  limits: List<Limit>,
  trips: List<Trip>,
  tolerance: Chance,
  extra_trips: List<ExtraTrip>,
  ignored_before: Day?,
} where limits.all(limit => limit.rule.enforced_from == (ignored_before else first_in_calendar))

// The earliest day on which a `trip` or `extra` line starts, as entered.
pub fn Plan.first_planned_day(self) -> Day? {
  planned = @trips.filter_map(trip => if trip.is_past { none } else { trip.planned.first })
  (planned + @extra_trips.map(extra => extra.first)).min()
}

// The countries of all the trips, each as it's first spelled.
pub fn Plan.visited(self) -> List<Country> {
  claim every trip in @trips { is_listed(trip.country, result) }
  claim every extra in @extra_trips { is_listed(extra.country, result) }

  named = @trips.map(trip => trip.country) + @extra_trips.map(extra => extra.country)
  var visited = List<Country>()
  for at, country in named {
    invariant every done in named[..at] { is_listed(done, visited) }

    if not visited.any(listed => listed.key == country.key) { visited.push(country) }
  }

  visited
}

// The visited countries that none of these limits covers. That may be down to a misspelling.
pub fn uncounted(visited: [Country], bounds: [Limit]) -> List<Country> {
  // No country is left out unless it's listed, and none that's listed is counted.
  claim every country: Country {
    if is_listed(country, visited) {
      is_listed(country, result) or any limit in bounds { counts(limit, country) }
    }
  }

  claim every country in result, limit in bounds { not counts(limit, country) }

  visited.filter(country => not bounds.any(limit => limit.covers(country)))
}

spec fn is_listed(country: Country, countries: [Country]) -> Bool {
  any listed in countries { listed.key == country.key }
}

pub spec fn is_counted(trip: Trip, bounds: [Limit]) -> Bool {
  any limit in bounds { counts(limit, trip.country) }
}

// The trips that count toward any of these limits.
pub fn counted(trips: [Trip], bounds: [Limit]) -> List<Trip> {
  claim identical(result[..], trips.filter(trip => is_counted(trip, bounds)))

  trips.filter(trip => bounds.any(limit => limit.covers(trip.country)))
}
