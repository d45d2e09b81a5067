// Small plans for tests to generate or draw, which `real` turns into the program's own types.
// forecast_model.tests works out their answers.
import big { Nat }
import random
import ../chance { Chance }
import ../days { Span }
import ../limits { Rule }
import ../plan { Country, Limit, Outcome, Trip }
import ../windows { NewYear, Window }

// The ranges are small, so that trips often overlap, and days often enter and leave windows.
pub type Place = north | south | east
pub type Start = Int where 0 <= it <= 24
pub type Cutoff = Int where 0 <= it <= 32  // The breaches before this day are ignored.
type Few = Int where 0 <= it <= 4
type Allowed = Int where 0 <= it <= 9
type Slack = Int where 1 <= it <= 24
type Weight = Int where 1 <= it <= 3

// A window of days is `slack` longer than the days allowed, and a year starts on January `slack`.
pub type Period = days | month | year

pub data SmallLimit {
  place: Place,
  also: Place?,
  allowed: Allowed,
  slack: Slack,
  period: Period = :days,
}

pub data SmallOutcome { weight: Weight, is_canceled: Bool, delay: Few, more_days: Few }
pub data SmallTrip { place: Place, start: Start, outcomes: SmallOutcomes }
type SmallOutcomes = List<SmallOutcome> where 1 <= it.size <= 3
pub type SmallLimits = List<SmallLimit> where 1 <= it.size <= 3
pub type SmallTrips = List<SmallTrip> where it.size <= 6

pub fn fraction(ways: Int, out_of: Int) -> Chance {
  Chance.of(Nat.from_u64(u64(ways)), Nat.from_u64(u64(out_of)))
}

pub fn SmallLimit.real(self, cutoff: Cutoff?) -> Limit {
  var countries: List<Country> = [Country(@place.name)]
  if @also is some(place) { countries.push(Country(place.name)) }
  window: Window = match @period {
    :days => :days(@allowed + @slack)
    :month => :months(1)
    :year => :year(NewYear { month: 1, day: @slack })
  }

  limit = Limit { rule: Rule { allowed: @allowed, window }, countries }
  if cutoff is some(first) { limit.enforced_from(first) } else { limit }
}

pub fn SmallTrip.real(self) -> Trip {
  total = @outcomes.sum(outcome => outcome.weight)
  outcomes = @outcomes.map(outcome => {
    first = @start + outcome.delay
    span: Span? = if outcome.is_canceled {
      none
    } else {
      Span { first, last: first + outcome.more_days }
    }

    Outcome { span, chance: fraction(outcome.weight, total) }
  })

  planned = Span { first: @start, last: @start }
  Trip.of(Country(@place.name), planned, outcomes) else panic("the odds add up to 1")
}

pub fn crowded_plan(edit rng: random.Rng) -> (SmallLimits, SmallTrips) {
  var bounds = List<SmallLimit>(), trips = List<SmallTrip>()
  for _ in 0..=rng.below(2) {
    place = Place.all[rng.below(2)]
    also = Place.all[rng.below(3)]
    bounds.push(SmallLimit { place, also, allowed: 2 + rng.below(8), slack: 1 + rng.below(16) })
  }

  for _ in 0..6 {
    var outcomes = List<SmallOutcome>()
    for _ in 0..=rng.below(3) {
      outcomes.push(SmallOutcome {
        weight: 1 + rng.below(3),
        is_canceled: rng.below(5) == 0,
        delay: rng.below(5),
        more_days: rng.below(5),
      })
    }

    trips.push(SmallTrip { place: Place.all[rng.below(2)], start: rng.below(25), outcomes })
  }

  (bounds, trips)
}

pub fn with_any_periods(edit rng: random.Rng, bounds: SmallLimits) -> SmallLimits {
  var changed = bounds
  for at in 0..changed.size { changed[at].period = Period.all[rng.below(3)] }
  changed
}
