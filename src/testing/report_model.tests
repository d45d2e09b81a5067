// A slow model of the whole report on a drawn plan, which tries each combination and each length of
// an extra trip in turn. It checks the program from text to text, and uses none of its code.
import ./drawn_plans {
  Change, DrawnExtra, DrawnLimit, DrawnPlan, DrawnTrip, Period, names_of, places, whole,
}
import ./wording { Date, date, dates, days, percent }

data Stay { place: Size, first: Int, last: Int }
data Future { stays: List<Stay>, weight: Int }

fn futures_of(trips: [DrawnTrip]) -> List<Future> {
  trip = trips.first() else return [Future { stays: [], weight: 1 }]
  left = whole - trip.changes.sum(change => change.odds)
  changes = trip.changes + [Change { odds: left, is_canceled: false, delay: 0, extension: 0 }]
  futures_of(trips[1..])
    .flat_map(future => changes.filter(change => change.odds > 0).map(change => {
      var stays = future.stays
      last = trip.last + change.delay + change.extension
      if not change.is_canceled {
        stays.push(Stay { place: trip.place, first: trip.first + change.delay, last })
      }

      Future { stays, weight: future.weight * change.odds }
    }))
}

// The first date of the year that this day is in.
fn year_from(month: Int, start: Int, day: Int) -> Date {
  is_early = (dates[day].month, dates[day].day) < (month, start)
  Date { year: dates[day].year - if is_early { 1 } else { 0 }, month, day: start }
}

// Whether the day is too early for the window that ends on `end`.
fn has_dropped(window: Period, day: Int, end: Int) -> Bool {
  match window {
    :days(count) => day <= end - count

    // A date such as February 30 needs no mending, since it sorts just after its month's last day.
    :months(count) =>
      (dates[day].months() + count, dates[day].day) <= (dates[end].months(), dates[end].day)
    :year(month, start) => year_from(month, start, day) != year_from(month, start, end)
  }
}

fn first_breach(plan: DrawnPlan, limit: DrawnLimit, stays: [Stay]) -> Int? {
  var is_there = List.filled(1 + (stays.map(stay => stay.last).max() else 0), false)
  for stay in stays {
    if not limit.places.has(stay.place) { continue }
    for day in stay.first..=stay.last { is_there[day] = true }
  }

  var count = 0, oldest = 0
  for day, there in is_there {
    if there { count += 1 }
    while has_dropped(limit.window, oldest, day) {
      if is_there[oldest] { count -= 1 }
      oldest += 1
    }

    if plan.ignored_before is some(first) and (day < first or not there) { continue }
    if count > limit.allowed { return day }
  }

  none
}

// The weight of the futures that have their first breach on each day.
fn by_day(
  plan: DrawnPlan,
  limits: [DrawnLimit],
  futures: [Future],
  added: [Stay] = [],
) -> Map<Int, Int> {
  var weights = Map<Int, Int>()
  for future in futures {
    stays = future.stays + added
    day = limits.filter_map(limit => first_breach(plan, limit, stays)).min() else continue
    weights.get_or_insert(day, 0) += future.weight
  }

  weights
}

fn in_full(ways: Int, out_of: Int) -> Text {
  if 10_000 * ways % out_of == 0 { return percent(ways, out_of) }
  common = ways.gcd(out_of)
  "{percent(ways, out_of)} (exactly {ways / common}/{out_of / common})"
}

fn breach_lines(plan: DrawnPlan, weights: Map<Int, Int>, out_of: Int) -> Text {
  if weights.is_empty() {
    since = if plan.ignored_before is some(day) { " on or after {date(day)}" } else { "" }
    return "  No listed combination breaks it{since}.\n"
  }

  var rows: List<(Text, Text, Text)> = [("First breach", "Chance", "By then")], so_far = 0
  for day in weights.keys().sorted() {
    so_far += weights[day]
    rows.push((date(day), percent(weights[day], out_of), percent(so_far, out_of)))
  }

  middle = rows.map(row => row.1.size).max() else 0
  right = rows.map(row => row.2.size).max() else 0
  lines =
    rows.map(row => "  {row.0.pad_end(12)}  {row.1.pad_start(middle)}  {row.2.pad_start(right)}\n")
  "  Chance of a breach: {in_full(so_far, out_of)}\n" + lines.join("")
}

// How many days the stays have in each year, by its first date.
fn days_by_year(limit: DrawnLimit, month: Int, start: Int, stays: [Stay]) -> Map<Text, Int> {
  var present = Set<Int>(), counts = Map<Date, Int>()
  for stay in stays {
    if not limit.places.has(stay.place) { continue }
    for day in stay.first..=stay.last { present.add(day) }
  }

  for day in present { counts.increment(year_from(month, start, day)) }
  Map.of_pairs(counts.map((year, count) => (year.text(), count)))
}

fn year_lines(plan: DrawnPlan, limit: DrawnLimit, futures: [Future], out_of: Int) -> Text {
  :year(month, start) = limit.window else return ""
  stays = plan.trips.map(trip => Stay { place: trip.place, first: trip.first, last: trip.last })
  entered = days_by_year(limit, month, start, stays)
  var weights = Map.of(entered.keys(), year => (year, 0))
  for future in futures {
    for year, count in days_by_year(limit, month, start, future.stays) {
      weights.get_or_insert(year, 0) += if count > limit.allowed { future.weight } else { 0 }
    }
  }

  if weights.is_empty() { return "" }
  var rows: List<(Text, Text, Text)> = [("Year from", "Days as entered", "Chance")]
  for year in weights.keys().sorted() {
    rows.push((year, "{entered.get(year) else 0}", percent(weights[year], out_of)))
  }

  right = rows.map(row => row.2.size).max() else 0
  rows
    .map(row => "  {row.0.pad_end(10)}  {row.1.pad_start(15)}  {row.2.pad_start(right)}\n")
    .join("")
}

// Tries each length in turn, up to one that's too long even if it's split between two years and
// its early breaches are ignored.
fn extra_lines(plan: DrawnPlan, extra: DrawnExtra, futures: [Future], out_of: Int) -> Text {
  label = "  Longest within the tolerance"
  var previous = 0
  unchecked = if plan.ignored_before is some(day) { max(day - extra.first, 0) } else { 0 }
  for length in 1..=unchecked + 1 + 2 * (plan.limits.map(limit => limit.allowed).max() else 0) {
    stay = Stay { place: extra.place, first: extra.first, last: extra.first + length - 1 }
    ways = by_day(plan, plan.limits, futures, [stay]).values().sum()
    if ways * whole > plan.tolerance * out_of {
      risk = in_full(ways, out_of)
      if length == 1 {
        return "{label}: none\n  Overall risk with even one day: {risk}\n"
      }

      return "{label}: {days(length - 1)}, through {date(stay.last - 1)}\n"
        + "  Overall risk with it: {in_full(previous, out_of)}\n  With one more day: {risk}\n"
    }

    previous = ways
  }

  "{label}: any length\n"
}

// Counts the days as entered that are before the date, and in its year.
fn year_warning(plan: DrawnPlan, limit: DrawnLimit) -> Text? {
  until = try plan.ignored_before
  :year(month, start) = limit.window else return none
  year = year_from(month, start, until).text()
  stays = plan.trips.map(trip => Stay {
    place: trip.place,
    first: trip.first,
    last: min(trip.last, until - 1),
  })

  if (try days_by_year(limit, month, start, stays).get(year)) <= limit.allowed { return none }
  "Warning: the year from {year} is already over its limit in {names_of(limit.places)}.\n"
}

pub fn report(plan: DrawnPlan) -> Text {
  futures = futures_of(plan.trips)
  out_of = whole.pow(plan.trips.size)
  overall = by_day(plan, plan.limits, futures)
  ways = overall.values().sum()
  var text = if ways == 0 and plan.ignored_before is some(day) {
    "No listed combination breaks any limit on or after {date(day)}.\n"
  } else if ways == 0 {
    "Certain to comply with the entered limits: no listed combination breaks any.\n"
  } else {
    side = if ways * whole <= plan.tolerance * out_of { "but within" } else { "and above" }
    "At risk, {side} the tolerance of {in_full(plan.tolerance, whole)}.\n"
  }

  text.add("Overall risk: {in_full(ways, out_of)}\n")
  if plan.ignored_before is some(day) { text.add("Breaches before {date(day)} are ignored.\n") }
  var visited = Set.of(plan.trips.map(trip => trip.place))
  for extra in plan.extras { visited.add(extra.place) }
  uncounted = visited.keys().filter(place => not plan.limits.any(limit => limit.places.has(place)))
  if not uncounted.is_empty() {
    text.add("Warning: no limit covers {names_of(uncounted)}, so days there aren't counted.\n")
  }

  for warning in Set.of(plan.limits.filter_map(limit => year_warning(plan, limit))) {
    text.add(warning)
  }

  var starts = plan.trips.filter(trip => not trip.is_past()).map(trip => trip.first)
  for extra in plan.extras { starts.push(extra.first) }
  if plan.ignored_before is some(day) and starts.filter(start => start < day).min() is some(start) {
    text.add("Warning: planned travel starts on {date(start)}, while breaches are still ignored.\n")
  }

  for limit in plan.limits {
    text.add("\n{names_of(limit.places)}: at most {days(limit.allowed)} in {limit.window.text()}\n")
    left_out = visited.keys().filter(place => not limit.places.has(place))
    if not left_out.is_empty() { text.add("  Not counted: {names_of(left_out)}\n") }
    text.add(breach_lines(plan, by_day(plan, [limit], futures), out_of))
    text.add(year_lines(plan, limit, futures, out_of))
  }

  if plan.limits.size > 1 and ways > 0 {
    text.add("\nAny limit, counting each future once\n" + breach_lines(plan, overall, out_of))
  }

  for extra in plan.extras {
    text.add("\nExtra trip to {places[extra.place]} from {date(extra.first)}\n")
    if plan.extras.size >= 2 { text.add("  Assumes that no other extra trip is taken.\n") }
    text.add(extra_lines(plan, extra, futures, out_of))
  }

  text
}
