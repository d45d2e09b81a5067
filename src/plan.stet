// What the adviser enters: the client's limits and travel.
import unicode
import ./chance { Chance }
import ./days { Day, Span }
import ./limits { Rule }

// Countries are compared by `key`, so that "france" is France.
pub type Country { pub readonly name: Text, pub readonly key: Text }

pub fn Country.new(name: Str) -> Country {
  spaced = unicode.words(name).join(" ")
  Country { name: spaced, key: unicode.name_key(spaced) }
}

// The days in all of these countries count together.
pub data Limit { rule: Rule, countries: List<Country> }

pub fn Limit.covers(self, country: Country) -> Bool {
  @countries.any(listed => listed.key == country.key)
}

// One way that a trip can turn out. A canceled trip has no span.
pub data Outcome { span: Span?, chance: Chance } where not chance.is_zero()

// Exactly one of the outcomes happens, so their chances add up to 1.
pub data Trip { country: Country, outcomes: List<Outcome> }

pub fn Trip.certain(country: Country, span: Span) -> Trip {
  Trip { country, outcomes: [Outcome { span, chance: Chance.one() }] }
}

// From the first to the last day that the trip could cover, or none if it's sure to be canceled.
pub fn Trip.reach(self) -> Span? {
  spans = @outcomes.filter_map(outcome => outcome.span)
  Span {
    first: try spans.map(span => span.first).min(),
    last: try spans.map(span => span.last).max(),
  }
}

// A trip that the client may add, whose length is to be found.
pub data ExtraTrip { country: Country, first: Day }

// Past travel is among the trips, with one outcome each. The tolerance is the highest overall risk
// that the client accepts.
pub data Plan {
  limits: List<Limit>,
  trips: List<Trip>,
  tolerance: Chance,
  extra_trips: List<ExtraTrip>,
}

// The countries of trips that no limit covers. One of them may be a misspelling.
pub fn Plan.uncounted_countries(self) -> List<Country> {
  var uncounted = Map<Text, Country>()
  for country in @trips.map(trip => trip.country) + @extra_trips.map(extra => extra.country) {
    if not @limits.any(limit => limit.covers(country)) and not uncounted.has(country.key) {
      uncounted[country.key] = country
    }
  }

  uncounted.values()
}
