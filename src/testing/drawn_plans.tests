// Draws plans at random, and writes them out as an adviser would. report_model.tests works out
// their reports, so this uses none of the program's code.
import random
import ./wording { date, dates, days, month_names, percent }

pub const places: List<Text> = ["Peru", "San Marino", "Chile", "Kenya", "Nepal"]

// Odds are in 120ths, which can be written as fractions, and often as percentages.
pub const whole = 120

pub type Period = days(Int) | months(Int) | year(month: Int, day: Int)

pub data DrawnLimit { places: List<Size>, allowed: Int, window: Period }
pub data Change { odds: Int, is_canceled: Bool, delay: Int, extension: Int }
pub data DrawnTrip { place: Size, first: Int, last: Int, changes: List<Change> }
pub data DrawnExtra { place: Size, first: Int }

pub data DrawnPlan {
  limits: List<DrawnLimit>,
  trips: List<DrawnTrip>,
  tolerance: Int,
  extras: List<DrawnExtra>,
  ignored_before: Int? = none,
}

// A year starts among the trips, so that they often cross from one into the next.
fn draw_period(edit rng: random.Rng, size: Int) -> Period {
  start = dates[rng.below(3 * size)]
  match rng.below(6) {
    0 => :days(size)
    1 | 2 => :months(1 + size / 30)
    3 => :year(month: 1, day: 1)
    else =>
      :year(month: start.month, day: if start.month == 2 { min(start.day, 28) } else { start.day })
  }
}

// Lengths are drawn in proportion to `window`, and a delay can be three times as long as that.
pub fn draw(edit rng: random.Rng, window: Int, by_calendar: Bool = false) -> DrawnPlan {
  var limits = List<DrawnLimit>(), trips = List<DrawnTrip>()
  for _ in 0..=rng.below(3) {
    first_place = rng.below(2)
    covered: List<Size> = if rng.below(2) == 0 {
      [first_place]
    } else {
      [first_place, 1 - first_place]
    }

    size = window / 2 + rng.below(window)
    limits.push(DrawnLimit {
      places: covered,
      allowed: size / 4 + rng.below(size / 2),
      window: if by_calendar { draw_period(edit rng, size) } else { :days(size) },
    })
  }

  for _ in 0..2 + rng.below(4) {
    var changes = List<Change>(), left = whole
    for _ in 0..rng.below(3) {
      odds = if rng.below(8) == 0 { left } else { 1 + rng.below(min(left, whole / 2)) }
      delay = [0, rng.below(5), rng.below(window), rng.below(3 * window)][rng.below(4)]
      extension = [0, rng.below(5), rng.below(window)][rng.below(3)]
      changes.push(Change { odds, is_canceled: rng.below(4) == 0, delay, extension })
      left -= odds
      if left == 0 { break }
    }

    first = rng.below(2 * window)
    last = first + rng.below(window / 3)
    trips.push(DrawnTrip { place: rng.below(7) / 3, first, last, changes })
  }

  extra = DrawnExtra { place: rng.below(7) / 3, first: rng.below(4 * window) }
  DrawnPlan {
    limits,
    trips,
    tolerance: [0, rng.below(whole), rng.below(whole), whole][rng.below(4)],
    extras: if rng.below(3) == 0 { [] } else { [extra] },
  }
}

// The date falls among the trips, and often on or just after a day of one.
pub fn DrawnPlan.ignoring_old_breaches(self, edit rng: random.Rng) -> DrawnPlan {
  trip = @trips[rng.below(@trips.size)]
  days_on = [0, rng.below(3), rng.below(2 + trip.last)][rng.below(3)]
  DrawnPlan { ..self, ignored_before: [trip.first, trip.last][rng.below(2)] + days_on }
}

pub fn DrawnPlan.with_more_extras(self, edit rng: random.Rng, window: Int) -> DrawnPlan {
  more = List.filled_by(1 + rng.below(2), _ => {
    DrawnExtra { place: rng.below(3), first: rng.below(4 * window) }
  })

  DrawnPlan { ..self, extras: @extras + more }
}

// Moves the travel to any of the places, and has up to six limits on one or two of them each. So
// some limits are apart, and others are linked through a third, which may be out of reach.
pub fn DrawnPlan.in_groups(self, edit rng: random.Rng) -> DrawnPlan {
  var spread = DrawnPlan { ..self, limits: @limits + @limits }
  for edit limit in spread.limits {
    limit.places = Set.of(limit.places.map(_ => Size(rng.below(places.size)))).keys()
    limit.allowed = rng.below(limit.allowed + 1)
  }

  for edit trip in spread.trips { trip.place = rng.below(places.size) }
  for edit extra in spread.extras { extra.place = rng.below(places.size) }
  spread
}

pub fn DrawnPlan.with_low_limits(self, edit rng: random.Rng) -> DrawnPlan {
  DrawnPlan { ..self, limits: @limits.map(limit => DrawnLimit { ..limit, allowed: rng.below(4) }) }
}

fn written_odds(odds: Int) -> Text {
  if odds % 3 == 0 { percent(odds, whole) } else { "{odds}/{whole}" }
}

fn Change.text(self) -> Text {
  if @is_canceled { return "canceled" }
  if @extension == 0 { return "delayed {days(@delay)}" }
  if @delay == 0 { return "extended {days(@extension)}" }
  "delayed {days(@delay)} and extended {days(@extension)}"
}

pub fn Period.text(self) -> Text {
  match self {
    :days(count) => "any {count}"
    :months(1) => "any 1 month"
    :months(count) => "any {count} months"
    :year(1, 1) => "each year"
    :year(month, day) => "each year from {month_names[month - 1]} {day}"
  }
}

pub fn names_of(listed: [Size]) -> Text { listed.map(place => places[place]).join(", ") }

// Half of the trips with no odds are written as `past`.
pub fn DrawnTrip.is_past(self) -> Bool { @changes.is_empty() and @first % 2 == 0 }

pub fn DrawnPlan.text(self) -> Text {
  var text = ""
  if @tolerance > 0 { text.add("tolerance {written_odds(@tolerance)}\n") }
  for trip in @trips {
    keyword = if trip.is_past() { "past" } else { "trip" }
    text.add("{keyword} {date(trip.first)} to {date(trip.last)}: {places[trip.place]}\n")
    for change in trip.changes { text.add("  {written_odds(change.odds)} {change.text()}\n") }
  }

  for extra in @extras {
    text.add("extra from {date(extra.first)}: {places[extra.place]}\n")
  }

  if @ignored_before is some(day) { text.add("ignore breaches before {date(day)}\n") }
  for limit in @limits {
    text.add("limit {days(limit.allowed)} in {limit.window.text()}: {names_of(limit.places)}\n")
  }

  text
}
