// Draws a plan, writes it out as an adviser would, and works out its whole report the slow way.
// This uses none of the program's code, not even for dates or percentages.
import random

const places: List<Text> = ["Peru", "San Marino", "Chile", "Kenya", "Nepal"]

const month_names: List<Text> = [
  "January", "February", "March", "April", "May", "June", "July", "August", "September", "October",
  "November", "December",
]

// Days count from 2027-12-01, so plans cross a new year and a leap day. Odds are in 120ths, which
// can be written as fractions, and often as percentages.
const whole = 120

type Period = days(Int) | months(Int) | year(month: Int, day: Int)

data DrawnLimit { places: List<Size>, allowed: Int, window: Period }
data Change { odds: Int, is_canceled: Bool, delay: Int, extension: Int }
data DrawnTrip { place: Size, first: Int, last: Int, changes: List<Change> }
data DrawnExtra { place: Size, first: Int }

pub data DrawnPlan {
  limits: List<DrawnLimit>,
  trips: List<DrawnTrip>,
  tolerance: Int,
  extras: List<DrawnExtra>,
  ignored_before: Int? = none,
}

// A year starts among the trips, so that they often cross from one into the next.
fn draw_period(edit rng: random.Rng, size: Int) -> Period {
  start = dates[rng.below(3 * size)]
  match rng.below(6) {
    0 => :days(size)
    1 | 2 => :months(1 + size / 30)
    3 => :year(month: 1, day: 1)
    else =>
      :year(month: start.month, day: if start.month == 2 { min(start.day, 28) } else { start.day })
  }
}

// Lengths are drawn in proportion to `window`, and a delay can be three times as long as that.
pub fn draw(edit rng: random.Rng, window: Int, by_calendar: Bool = false) -> DrawnPlan {
  var limits = List<DrawnLimit>(), trips = List<DrawnTrip>()
  for _ in 0..=rng.below(3) {
    first_place = rng.below(2)
    covered: List<Size> = if rng.below(2) == 0 {
      [first_place]
    } else {
      [first_place, 1 - first_place]
    }

    size = window / 2 + rng.below(window)
    limits.push(DrawnLimit {
      places: covered,
      allowed: size / 4 + rng.below(size / 2),
      window: if by_calendar { draw_period(edit rng, size) } else { :days(size) },
    })
  }

  for _ in 0..2 + rng.below(4) {
    var changes = List<Change>(), left = whole
    for _ in 0..rng.below(3) {
      odds = if rng.below(8) == 0 { left } else { 1 + rng.below(min(left, whole / 2)) }
      delay = [0, rng.below(5), rng.below(window), rng.below(3 * window)][rng.below(4)]
      extension = [0, rng.below(5), rng.below(window)][rng.below(3)]
      changes.push(Change { odds, is_canceled: rng.below(4) == 0, delay, extension })
      left -= odds
      if left == 0 { break }
    }

    first = rng.below(2 * window)
    last = first + rng.below(window / 3)
    trips.push(DrawnTrip { place: rng.below(7) / 3, first, last, changes })
  }

  extra = DrawnExtra { place: rng.below(7) / 3, first: rng.below(4 * window) }
  DrawnPlan {
    limits,
    trips,
    tolerance: [0, rng.below(whole), rng.below(whole), whole][rng.below(4)],
    extras: if rng.below(3) == 0 { [] } else { [extra] },
  }
}

// The date falls among the trips, and often on or just after a day of one.
pub fn DrawnPlan.ignoring_old_breaches(self, edit rng: random.Rng) -> DrawnPlan {
  trip = @trips[rng.below(@trips.size)]
  days_on = [0, rng.below(3), rng.below(2 + trip.last)][rng.below(3)]
  DrawnPlan { ..self, ignored_before: [trip.first, trip.last][rng.below(2)] + days_on }
}

pub fn DrawnPlan.with_more_extras(self, edit rng: random.Rng, window: Int) -> DrawnPlan {
  more = List.filled_by(1 + rng.below(2), _ => {
    DrawnExtra { place: rng.below(3), first: rng.below(4 * window) }
  })

  DrawnPlan { ..self, extras: @extras + more }
}

// Moves the travel to any of the places, and has up to six limits on one or two of them each. So
// some limits are apart, and others are linked through a third, which may be out of reach.
pub fn DrawnPlan.in_groups(self, edit rng: random.Rng) -> DrawnPlan {
  var spread = DrawnPlan { ..self, limits: @limits + @limits }
  for edit limit in spread.limits {
    limit.places = Set.of(limit.places.map(_ => Size(rng.below(places.size)))).keys()
    limit.allowed = rng.below(limit.allowed + 1)
  }

  for edit trip in spread.trips { trip.place = rng.below(places.size) }
  for edit extra in spread.extras { extra.place = rng.below(places.size) }
  spread
}

pub fn DrawnPlan.with_low_limits(self, edit rng: random.Rng) -> DrawnPlan {
  DrawnPlan { ..self, limits: @limits.map(limit => DrawnLimit { ..limit, allowed: rng.below(4) }) }
}

data Date { year: Int, month: Int, day: Int }

fn Date.months(self) -> Int { 12 * @year + @month }
fn Date.text(self) -> Text { "{@year}-{@month.zero_pad(2)}-{@day.zero_pad(2)}" }

fn list_dates() -> List<Date> {
  var listed = List<Date>()
  for year in 2027..2036 {
    february = if year % 4 == 0 { 29 } else { 28 }
    for at, length in [31, february, 31, 30, 31, 30, 31, 31, 30, 31, 30, 31] {
      if year == 2027 and at < 11 { continue }
      for day in 1..=length { listed.push(Date { year, month: at + 1, day }) }
    }
  }

  listed
}

const dates: List<Date> = list_dates()

fn date(day: Int) -> Text { dates[day].text() }

fn days(count: Int) -> Text {
  if count == 1 { "1 day" } else { "{count} days" }
}

fn written_odds(odds: Int) -> Text {
  if odds % 3 == 0 { percent(odds, whole) } else { "{odds}/{whole}" }
}

fn Change.text(self) -> Text {
  if @is_canceled { return "canceled" }
  if @extension == 0 { return "delayed {days(@delay)}" }
  if @delay == 0 { return "extended {days(@extension)}" }
  "delayed {days(@delay)} and extended {days(@extension)}"
}

fn Period.text(self) -> Text {
  match self {
    :days(count) => "any {count}"
    :months(1) => "any 1 month"
    :months(count) => "any {count} months"
    :year(1, 1) => "each year"
    :year(month, day) => "each year from {month_names[month - 1]} {day}"
  }
}

fn names_of(listed: [Size]) -> Text { listed.map(place => places[place]).join(", ") }

// Half of the trips with no odds are written as `past`.
fn DrawnTrip.is_past(self) -> Bool { @changes.is_empty() and @first % 2 == 0 }

pub fn DrawnPlan.text(self) -> Text {
  var text = ""
  if @tolerance > 0 { text.add("tolerance {written_odds(@tolerance)}\n") }
  for trip in @trips {
    keyword = if trip.is_past() { "past" } else { "trip" }
    text.add("{keyword} {date(trip.first)} to {date(trip.last)}: {places[trip.place]}\n")
    for change in trip.changes { text.add("  {written_odds(change.odds)} {change.text()}\n") }
  }

  for extra in @extras {
    text.add("extra from {date(extra.first)}: {places[extra.place]}\n")
  }

  if @ignored_before is some(day) { text.add("ignore breaches before {date(day)}\n") }
  for limit in @limits {
    text.add("limit {days(limit.allowed)} in {limit.window.text()}: {names_of(limit.places)}\n")
  }

  text
}

data Stay { place: Size, first: Int, last: Int }
data Future { stays: List<Stay>, weight: Int }

fn futures_of(trips: [DrawnTrip]) -> List<Future> {
  trip = trips.first() else return [Future { stays: [], weight: 1 }]
  left = whole - trip.changes.sum(change => change.odds)
  changes = trip.changes + [Change { odds: left, is_canceled: false, delay: 0, extension: 0 }]
  futures_of(trips[1..])
    .flat_map(future => changes.filter(change => change.odds > 0).map(change => {
      var stays = future.stays
      last = trip.last + change.delay + change.extension
      if not change.is_canceled {
        stays.push(Stay { place: trip.place, first: trip.first + change.delay, last })
      }

      Future { stays, weight: future.weight * change.odds }
    }))
}

// The first date of the year that this day is in.
fn year_from(month: Int, start: Int, day: Int) -> Date {
  is_early = (dates[day].month, dates[day].day) < (month, start)
  Date { year: dates[day].year - if is_early { 1 } else { 0 }, month, day: start }
}

// Whether the day is too early for the window that ends on `end`.
fn Period.has_dropped(self, day: Int, end: Int) -> Bool {
  match self {
    :days(count) => day <= end - count

    // A date such as February 30 needs no mending, since it sorts just after its month's last day.
    :months(count) =>
      (dates[day].months() + count, dates[day].day) <= (dates[end].months(), dates[end].day)
    :year(month, start) => year_from(month, start, day) != year_from(month, start, end)
  }
}

fn DrawnPlan.first_breach(self, limit: DrawnLimit, stays: [Stay]) -> Int? {
  var is_there = List.filled(1 + (stays.map(stay => stay.last).max() else 0), false)
  for stay in stays {
    if not limit.places.has(stay.place) { continue }
    for day in stay.first..=stay.last { is_there[day] = true }
  }

  var count = 0, oldest = 0
  for day, there in is_there {
    if there { count += 1 }
    while limit.window.has_dropped(oldest, day) {
      if is_there[oldest] { count -= 1 }
      oldest += 1
    }

    if @ignored_before is some(first) and (day < first or not there) { continue }
    if count > limit.allowed { return day }
  }

  none
}

// The weight of the futures that have their first breach on each day.
fn DrawnPlan.by_day(
  self,
  limits: [DrawnLimit],
  futures: [Future],
  added: [Stay] = [],
) -> Map<Int, Int> {
  var weights = Map<Int, Int>()
  for future in futures {
    stays = future.stays + added
    day = limits.filter_map(limit => @first_breach(limit, stays)).min() else continue
    weights.get_or_insert(day, 0) += future.weight
  }

  weights
}

fn percent(ways: Int, out_of: Int) -> Text {
  hundredths = (20_000 * ways + out_of) / (2 * out_of)
  digits = "{hundredths / 100}.{(hundredths % 100).zero_pad(2)}"
  if 10_000 * ways % out_of == 0 { return digits.trim_suffix("0").trim_suffix(".0") + "%" }
  if 10_000 * ways < out_of { return "under 0.01%" }
  if 10_000 * ways > 9_999 * out_of { "over 99.99%" } else { "about {digits}%" }
}

fn in_full(ways: Int, out_of: Int) -> Text {
  if 10_000 * ways % out_of == 0 { return percent(ways, out_of) }
  common = ways.gcd(out_of)
  "{percent(ways, out_of)} (exactly {ways / common}/{out_of / common})"
}

fn DrawnPlan.breach_lines(self, weights: Map<Int, Int>, out_of: Int) -> Text {
  if weights.is_empty() {
    since = if @ignored_before is some(day) { " on or after {date(day)}" } else { "" }
    return "  No listed combination breaks it{since}.\n"
  }

  var rows: List<(Text, Text, Text)> = [("First breach", "Chance", "By then")], so_far = 0
  for day in weights.keys().sorted() {
    so_far += weights[day]
    rows.push((date(day), percent(weights[day], out_of), percent(so_far, out_of)))
  }

  middle = rows.map(row => row.1.size).max() else 0
  right = rows.map(row => row.2.size).max() else 0
  lines =
    rows.map(row => "  {row.0.pad_end(12)}  {row.1.pad_start(middle)}  {row.2.pad_start(right)}\n")
  "  Chance of a breach: {in_full(so_far, out_of)}\n" + lines.join("")
}

// How many days the stays have in each year, by its first date.
fn days_by_year(limit: DrawnLimit, month: Int, start: Int, stays: [Stay]) -> Map<Text, Int> {
  var present = Set<Int>(), counts = Map<Date, Int>()
  for stay in stays {
    if not limit.places.has(stay.place) { continue }
    for day in stay.first..=stay.last { present.add(day) }
  }

  for day in present { counts.increment(year_from(month, start, day)) }
  Map.of_pairs(counts.map((year, count) => (year.text(), count)))
}

fn DrawnPlan.year_lines(self, limit: DrawnLimit, futures: [Future], out_of: Int) -> Text {
  :year(month, start) = limit.window else return ""
  stays = @trips.map(trip => Stay { place: trip.place, first: trip.first, last: trip.last })
  entered = days_by_year(limit, month, start, stays)
  var weights = Map.of(entered.keys(), year => (year, 0))
  for future in futures {
    for year, count in days_by_year(limit, month, start, future.stays) {
      weights.get_or_insert(year, 0) += if count > limit.allowed { future.weight } else { 0 }
    }
  }

  if weights.is_empty() { return "" }
  var rows: List<(Text, Text, Text)> = [("Year from", "Days as entered", "Chance")]
  for year in weights.keys().sorted() {
    rows.push((year, "{entered.get(year) else 0}", percent(weights[year], out_of)))
  }

  right = rows.map(row => row.2.size).max() else 0
  rows
    .map(row => "  {row.0.pad_end(10)}  {row.1.pad_start(15)}  {row.2.pad_start(right)}\n")
    .join("")
}

// Tries each length in turn, up to one that's too long even if it's split between two years and
// its early breaches are ignored.
fn DrawnPlan.extra_lines(self, extra: DrawnExtra, futures: [Future], out_of: Int) -> Text {
  label = "  Longest within the tolerance"
  var previous = 0
  unchecked = if @ignored_before is some(day) { max(day - extra.first, 0) } else { 0 }
  for length in 1..=unchecked + 1 + 2 * (@limits.map(limit => limit.allowed).max() else 0) {
    stay = Stay { place: extra.place, first: extra.first, last: extra.first + length - 1 }
    ways = @by_day(@limits, futures, [stay]).values().sum()
    if ways * whole > @tolerance * out_of {
      risk = in_full(ways, out_of)
      if length == 1 {
        return "{label}: none\n  Overall risk with even one day: {risk}\n"
      }

      return "{label}: {days(length - 1)}, through {date(stay.last - 1)}\n"
        + "  Overall risk with it: {in_full(previous, out_of)}\n  With one more day: {risk}\n"
    }

    previous = ways
  }

  "{label}: any length\n"
}

// Counts the days as entered that are before the date, and in its year.
fn DrawnPlan.year_warning(self, limit: DrawnLimit) -> Text? {
  until = try @ignored_before
  :year(month, start) = limit.window else return none
  year = year_from(month, start, until).text()
  stays = @trips.map(trip => Stay {
    place: trip.place,
    first: trip.first,
    last: min(trip.last, until - 1),
  })

  if (try days_by_year(limit, month, start, stays).get(year)) <= limit.allowed { return none }
  "Warning: the year from {year} is already over its limit in {names_of(limit.places)}.\n"
}

pub fn DrawnPlan.report(self) -> Text {
  futures = futures_of(@trips)
  out_of = whole.pow(@trips.size)
  overall = @by_day(@limits, futures)
  ways = overall.values().sum()
  var text = if ways == 0 and @ignored_before is some(day) {
    "No listed combination breaks any limit on or after {date(day)}.\n"
  } else if ways == 0 {
    "Certain to comply with the entered limits: no listed combination breaks any.\n"
  } else {
    side = if ways * whole <= @tolerance * out_of { "but within" } else { "and above" }
    "At risk, {side} the tolerance of {in_full(@tolerance, whole)}.\n"
  }

  text.add("Overall risk: {in_full(ways, out_of)}\n")
  if @ignored_before is some(day) { text.add("Breaches before {date(day)} are ignored.\n") }
  var visited = Set.of(@trips.map(trip => trip.place))
  for extra in @extras { visited.add(extra.place) }
  uncounted = visited.keys().filter(place => not @limits.any(limit => limit.places.has(place)))
  if not uncounted.is_empty() {
    text.add("Warning: no limit covers {names_of(uncounted)}, so days there aren't counted.\n")
  }

  for warning in Set.of(@limits.filter_map(limit => @year_warning(limit))) { text.add(warning) }
  var starts = @trips.filter(trip => not trip.is_past()).map(trip => trip.first)
  for extra in @extras { starts.push(extra.first) }
  if @ignored_before is some(day) and starts.filter(start => start < day).min() is some(start) {
    text.add("Warning: planned travel starts on {date(start)}, while breaches are still ignored.\n")
  }

  for limit in @limits {
    text.add("\n{names_of(limit.places)}: at most {days(limit.allowed)} in {limit.window.text()}\n")
    left_out = visited.keys().filter(place => not limit.places.has(place))
    if not left_out.is_empty() { text.add("  Not counted: {names_of(left_out)}\n") }
    text.add(@breach_lines(@by_day([limit], futures), out_of))
    text.add(@year_lines(limit, futures, out_of))
  }

  if @limits.size > 1 and ways > 0 {
    text.add("\nAny limit, counting each future once\n" + @breach_lines(overall, out_of))
  }

  for extra in @extras {
    text.add("\nExtra trip to {places[extra.place]} from {date(extra.first)}\n")
    if @extras.size >= 2 { text.add("  Assumes that no other extra trip is taken.\n") }
    text.add(@extra_lines(extra, futures, out_of))
  }

  text
}
