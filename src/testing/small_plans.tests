// Small plans for tests to generate or draw, which `real` turns into the program's own types.
// forecast_model.tests works out their answers.
import big { Nat }
import random
import ../chance { Chance }
import ../countries { Country }
import ../days { Span }
import ../limits { Limit, Rule }
import ../trips { Outcome, Trip }
import ../windows { NewYear, Window }

// The ranges are small, so that trips often overlap, and days often enter and leave windows.
pub type Place = north | south | east
pub type Start = Int where 0 <= it <= 24
pub type EarlyDay = Int where 0 <= it <= 32
type Few = Int where 0 <= it <= 4
type Allowed = Int where 0 <= it <= 9
type Slack = Int where 1 <= it <= 24
type Weight = Int where 1 <= it <= 3

// A window of days is `slack` longer than the days allowed, and a year starts on January `slack`.
pub type Period = days | month | year

pub data SmallLimit {
  place: Place,
  also: Place?,
  allowed: Allowed,
  slack: Slack,
  period: Period = :days,
}

pub data SmallOutcome { weight: Weight, is_canceled: Bool, delay: Few, more_days: Few }
pub data SmallTrip { place: Place, start: Start, outcomes: SmallOutcomes }
type SmallOutcomes = List<SmallOutcome> where 1 <= it.size <= 3
pub type SmallLimits = List<SmallLimit> where 1 <= it.size <= 3
pub type SmallTrips = List<SmallTrip> where it.size <= 6

pub fn fraction(ways: Int, out_of: Int) -> Chance {
  Chance.of(Nat.from_u64(u64(ways)), Nat.from_u64(u64(out_of)))
}

fn SmallLimit.real(self, ignored_before: EarlyDay?) -> Limit {
  var countries: List<Country> = [Country(@place.name)]
  if @also is some(place) { countries.push(Country(place.name)) }
  window: Window = match @period {
    :days => :days(@allowed + @slack)
    :month => :months(1)
    :year => :year(NewYear { month: 1, day: @slack })
  }

  Limit { rule: Rule { allowed: @allowed, window, ignored_before }, countries }
}

fn SmallTrip.real(self) -> Trip {
  total = @outcomes.sum(outcome => outcome.weight)
  outcomes = @outcomes.map(outcome => {
    first = @start + outcome.delay
    span: Span? = if outcome.is_canceled {
      none
    } else {
      Span { first, last: first + outcome.more_days }
    }

    Outcome { span, chance: fraction(outcome.weight, total) }
  })

  planned = Span { first: @start, last: @start }
  Trip.of(Country(@place.name), planned, outcomes) else panic("the odds add up to 1")
}

pub data SmallPlan { limits: SmallLimits, trips: SmallTrips, ignored_before: EarlyDay? = none }

pub fn SmallPlan.real_limits(self) -> List<Limit> {
  @limits.map(limit => limit.real(@ignored_before))
}

pub fn SmallPlan.real_trips(self) -> List<Trip> { @trips.map(trip => trip.real()) }

// How much a crowded plan mixes in. Each case adds to the one before.
pub type Mix = windows_of_days | every_kind_of_limit | old_breaches_ignored

// Generated parameters lean toward tiny plans, so tests also draw many full ones.
pub fn crowded_plan(edit rng: random.Rng, mix: Mix) -> SmallPlan {
  var plan = SmallPlan {
    limits: List.filled_by(1 + rng.below(2), _ => draw_limit(edit rng)),
    trips: List.filled_by(6, _ => draw_trip(edit rng)),
  }

  if mix is not :windows_of_days {
    for at in 0..plan.limits.size { plan.limits[at].period = Period.all[rng.below(3)] }
  }

  if mix is :old_breaches_ignored { plan.ignored_before = rng.below(33) }
  plan
}

fn draw_limit(edit rng: random.Rng) -> SmallLimit {
  place = Place.all[rng.below(2)]
  also = Place.all[rng.below(3)]
  SmallLimit { place, also, allowed: 2 + rng.below(8), slack: 1 + rng.below(16) }
}

fn draw_trip(edit rng: random.Rng) -> SmallTrip {
  outcomes = List.filled_by(1 + rng.below(3), _ => SmallOutcome {
    weight: 1 + rng.below(3),
    is_canceled: rng.below(5) == 0,
    delay: rng.below(5),
    more_days: rng.below(5),
  })

  SmallTrip { place: Place.all[rng.below(2)], start: rng.below(25), outcomes }
}
