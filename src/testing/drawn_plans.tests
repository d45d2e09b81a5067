// Draws plans at random, and writes them out as an adviser would. report_model.tests works out
// their reports, so this uses none of the program's code.
import random
import ./wording { date, dates, days, month_names, percent }

pub const places: List<Text> = ["Peru", "San Marino", "Chile", "Kenya", "Nepal"]

// Odds are in 120ths, which can be written as fractions, and often as percentages.
pub const whole = 120

pub type Period = days(Int) | months(Int) | year(month: Int, day: Int)

pub data DrawnLimit { places: List<Size>, allowed: Int, window: Period }
pub data Change { odds: Int, is_canceled: Bool, delay: Int, extension: Int }
pub data DrawnTrip { place: Size, first: Int, last: Int, changes: List<Change> }
pub data DrawnExtra { place: Size, first: Int }

pub data DrawnPlan {
  limits: List<DrawnLimit>,
  trips: List<DrawnTrip>,
  tolerance: Int,
  extras: List<DrawnExtra>,
  ignored_before: Int? = none,
}

// What kind of plan to draw. Lengths are in proportion to `window`, and a delay can be three times
// as long as that.
pub data Recipe {
  window: Int,
  by_calendar: Bool = false,
  low_limits: Bool = false,
  more_extras: Bool = false,
  in_groups: Bool = false,
  ignores_old_breaches: Bool = false,
}

pub fn draw(edit rng: random.Rng, recipe: Recipe) -> DrawnPlan {
  var plan = DrawnPlan {
    limits: List.filled_by(1 + rng.below(3), _ => draw_limit(edit rng, recipe)),
    trips: List.filled_by(2 + rng.below(4), _ => draw_trip(edit rng, recipe.window)),
    tolerance: 0,
    extras: [DrawnExtra { place: rng.below(7) / 3, first: rng.below(4 * recipe.window) }],
  }

  plan.tolerance = [0, rng.below(whole), rng.below(whole), whole][rng.below(4)]
  if rng.below(3) == 0 { plan.extras.clear() }

  // These are so low that a year is often over one by the date for old breaches.
  if recipe.low_limits {
    for edit limit in plan.limits { limit.allowed = rng.below(4) }
  }

  if recipe.more_extras {
    for _ in 0..=rng.below(2) {
      plan.extras.push(DrawnExtra { place: rng.below(3), first: rng.below(4 * recipe.window) })
    }
  }

  if recipe.in_groups { plan.spread_out(edit rng) }
  if recipe.ignores_old_breaches { plan.ignored_before = draw_day_among(edit rng, plan.trips) }
  plan
}

fn draw_limit(edit rng: random.Rng, recipe: Recipe) -> DrawnLimit {
  place = rng.below(2)
  covered: List<Size> = if rng.below(2) == 0 { [place] } else { [place, 1 - place] }
  size = recipe.window / 2 + rng.below(recipe.window)
  DrawnLimit {
    places: covered,
    allowed: size / 4 + rng.below(size / 2),
    window: if recipe.by_calendar { draw_period(edit rng, size) } else { :days(size) },
  }
}

// A year starts among the trips, so that they often cross from one into the next.
fn draw_period(edit rng: random.Rng, size: Int) -> Period {
  start = dates[rng.below(3 * size)]
  match rng.below(6) {
    0 => :days(size)
    1 | 2 => :months(1 + size / 30)
    3 => :year(month: 1, day: 1)
    else =>
      :year(month: start.month, day: if start.month == 2 { min(start.day, 28) } else { start.day })
  }
}

fn draw_trip(edit rng: random.Rng, window: Int) -> DrawnTrip {
  var changes = List<Change>(), left = whole
  for _ in 0..rng.below(3) {
    odds = if rng.below(8) == 0 { left } else { 1 + rng.below(min(left, whole / 2)) }
    delay = [0, rng.below(5), rng.below(window), rng.below(3 * window)][rng.below(4)]
    extension = [0, rng.below(5), rng.below(window)][rng.below(3)]
    changes.push(Change { odds, is_canceled: rng.below(4) == 0, delay, extension })
    left -= odds
    if left == 0 { break }
  }

  first = rng.below(2 * window)
  last = first + rng.below(window / 3)
  DrawnTrip { place: rng.below(7) / 3, first, last, changes }
}

// It's often on or just after a day of one of the trips.
fn draw_day_among(edit rng: random.Rng, trips: [DrawnTrip]) -> Int {
  trip = trips[rng.below(trips.size)]
  days_on = [0, rng.below(3), rng.below(2 + trip.last)][rng.below(3)]
  [trip.first, trip.last][rng.below(2)] + days_on
}

// Moves the travel to any of the places, and has up to six limits on one or two of them each. So
// some limits are apart, and others are linked through a third, which may be out of reach.
fn DrawnPlan.spread_out(edit self, edit rng: random.Rng) {
  @limits = @limits + @limits
  for edit limit in @limits {
    limit.places = Set.of(limit.places.map(_ => Size(rng.below(places.size)))).keys()
    limit.allowed = rng.below(limit.allowed + 1)
  }

  for edit trip in @trips { trip.place = rng.below(places.size) }
  for edit extra in @extras { extra.place = rng.below(places.size) }
}

fn written_odds(odds: Int) -> Text {
  if odds % 3 == 0 { percent(odds, whole) } else { "{odds}/{whole}" }
}

fn Change.text(self) -> Text {
  if @is_canceled { return "canceled" }
  if @extension == 0 { return "delayed {days(@delay)}" }
  if @delay == 0 { return "extended {days(@extension)}" }
  "delayed {days(@delay)} and extended {days(@extension)}"
}

pub fn Period.text(self) -> Text {
  match self {
    :days(count) => "any {count}"
    :months(1) => "any 1 month"
    :months(count) => "any {count} months"
    :year(1, 1) => "each year"
    :year(month, day) => "each year from {month_names[month - 1]} {day}"
  }
}

pub fn names_of(listed: [Size]) -> Text { listed.map(place => places[place]).join(", ") }

// Half of the trips with no odds are written as `past`.
pub fn DrawnTrip.is_past(self) -> Bool { @changes.is_empty() and @first % 2 == 0 }

pub fn DrawnPlan.text(self) -> Text {
  var text = ""
  if @tolerance > 0 { text.add("tolerance {written_odds(@tolerance)}\n") }
  for trip in @trips {
    keyword = if trip.is_past() { "past" } else { "trip" }
    text.add("{keyword} {date(trip.first)} to {date(trip.last)}: {places[trip.place]}\n")
    for change in trip.changes { text.add("  {written_odds(change.odds)} {change.text()}\n") }
  }

  for extra in @extras {
    text.add("extra from {date(extra.first)}: {places[extra.place]}\n")
  }

  if @ignored_before is some(day) { text.add("ignore breaches before {date(day)}\n") }
  for limit in @limits {
    text.add("limit {days(limit.allowed)} in {limit.window.text()}: {names_of(limit.places)}\n")
  }

  text
}
