// Words the answers for the adviser.
import printf
import time
import unicode
import ./chance { Chance }
import ./countries { Country }
import ./days { Day, last_in_calendar }
import ./extra_trip
import ./forecast { Forecast }
import ./futures { all_ways, always_complies, breaking_ways, has_no_breach }
import ./limits { Limit, uncounted_countries }
import ./outlook { Outlook }
import ./plan { Plan }
import ./slips { could_be_slip_for }
import ./trips { ExtraTrip }
import ./windows { Window, january_1 }
import ./years { Year }

type Verdict = certain_to_comply | clear_from(Day) | within_tolerance | above_tolerance

fn verdict(entered: Plan, overall: Forecast) -> Verdict {
  spec ways = breaking_ways(entered.limits, entered.trips, [], last_in_calendar)
  proved require overall.is_right_for(entered.limits, entered.trips)
  claim (result == :certain_to_comply)
    == (entered.ignored_before is none and always_complies(entered.limits, entered.trips))
  claim (result is :clear_from(_))
    == (entered.ignored_before is not none and has_no_breach(entered.limits, entered.trips))
  claim if result is :clear_from(day) { entered.ignored_before == day }
  claim (result == :above_tolerance) == not entered.tolerance.allows(ways, all_ways(entered.trips))

  proof forecast.no_weight_is_no_breach(overall, entered.limits, entered.trips)
  proof if entered.ignored_before is none {
    futures.no_breach_is_complying(entered.limits, entered.trips)
  }

  if overall.is_clear() {
    return if entered.ignored_before is some(day) { :clear_from(day) } else { :certain_to_comply }
  }

  risk = overall.risk()
  if risk.is_within(entered.tolerance) { :within_tolerance } else { :above_tolerance }
}

// Whether the report begins with the words that are true of this plan.
spec fn has_right_verdict(text: [u8], entered: Plan) -> Bool {
  ways = breaking_ways(entered.limits, entered.trips, [], last_in_calendar)
  if entered.ignored_before is none and always_complies(entered.limits, entered.trips) {
    "Certain to comply".is_prefix_of(text)
  } else if entered.ignored_before is not none and has_no_breach(entered.limits, entered.trips) {
    "No listed combination breaks any limit on or after".is_prefix_of(text)
  } else if entered.tolerance.allows(ways, all_ways(entered.trips)) {
    "At risk, but within".is_prefix_of(text)
  } else {
    "At risk, and above".is_prefix_of(text)
  }
}

pub fn write(entered: Plan) -> Text {
  claim has_right_verdict(result, entered)
  claim if "Certain".is_prefix_of(result) { always_complies(entered.limits, entered.trips) }

  found = Outlook(entered)
  visited = entered.visited()
  summary(entered, visited, found.overall) + sections(entered, visited, found)
}

// Each begins with a blank line.
fn sections(entered: Plan, visited: [Country], found: Outlook) -> Text {
  proved require found.is_right_for(entered)

  var text = ""
  for own in found.by_limit {
    text.add("\n" + limit_section(entered, visited, own.limit, own.forecast))
  }

  if entered.limits.size > 1 and not found.overall.is_clear() {
    text.add("\nAny limit, counting each future once\n" + breaches(found.overall))
  }

  for extra in entered.extra_trips { text.add("\n" + extra_section(entered, found, extra)) }
  text
}

fn summary(entered: Plan, visited: [Country], overall: Forecast) -> Text {
  proved require overall.is_right_for(entered.limits, entered.trips)
  claim has_right_verdict(result, entered)

  tolerance = entered.tolerance.in_full()
  var text = match verdict(entered, overall) {
    :certain_to_comply =>
      "Certain to comply with the entered limits: no listed combination breaks any.\n"
    :clear_from(day) => "No listed combination breaks any limit on or after {date_text(day)}.\n"
    :within_tolerance => "At risk, but within the tolerance of {tolerance}.\n"
    :above_tolerance => "At risk, and above the tolerance of {tolerance}.\n"
  }

  text.add("Overall risk: {overall.risk().in_full()}\n")
  if entered.ignored_before is some(day) {
    text.add("Breaches before {date_text(day)} are ignored.\n")
  }

  for warning in warnings(entered, visited) { text.add("Warning: {warning}.\n") }
  text
}

// A set keeps them in the order that they were added, and holds identical ones once.
fn warnings(entered: Plan, visited: [Country]) -> Set<Text> {
  var found = Set<Text>()
  uncounted = uncounted_countries(visited, entered.limits)
  if not uncounted.is_empty() {
    found.add("no limit covers {names(uncounted)}, so days there aren't counted")
  }

  if entered.ignored_before is some(day) {
    for limit in entered.limits {
      year = date_text(years.already_over(limit, entered.trips, day) else continue)
      found.add("the year from {year} is already over its limit in {names(limit.countries)}")
    }

    if entered.first_planned_day() is some(first) and first < day {
      found.add("planned travel starts on {date_text(first)}, while breaches are still ignored")
    }
  }

  for limit in entered.limits {
    for country in uncounted_countries(visited, [limit]) {
      for listed in limit.countries.filter(listed => could_be_slip_for(listed, country)) {
        found.add("a limit names {names([listed])} but not {names([country])}")
      }
    }
  }

  found
}

fn limit_section(entered: Plan, visited: [Country], limit: Limit, own: Forecast) -> Text {
  rule = "at most {days_text(limit.rule.allowed)} in {window_text(limit.rule.window)}"
  var text = "{names(limit.countries)}: {rule}\n"

  // If another limit spells a name rightly, only this line shows more than one slip in it here.
  uncounted = uncounted_countries(visited, [limit])
  if not uncounted.is_empty() { text.add("  Not counted: {names(uncounted)}\n") }
  text.add(if own.is_clear() { no_breach(entered) } else { breaches(own) })
  if limit.rule.window is :year(_) { text.add(year_table(years.of(limit, entered.trips))) }
  text
}

fn year_table(listed: [Year]) -> Text {
  if listed.is_empty() { return "" }

  var rows: List<List<Text>> = [["Year from", "Days as entered", "Chance"]]
  for year in listed {
    rows.push([date_text(year.span.first), "{year.days_as_entered}", year.chance.percent()])
  }

  indented(unicode.format_table(rows, [:left, :right, :right]))
}

fn window_text(window: Window) -> Text {
  match window {
    :days(length) => "any {length.with_commas()}"
    :months(count) => "any {count.with_noun("month", "months")}"
    :year(new_year) if new_year == january_1 => "each year"
    :year(new_year) => "each year from {time.month_names[new_year.month - 1]} {new_year.day}"
  }
}

fn no_breach(entered: Plan) -> Text {
  since = if entered.ignored_before is some(day) { " on or after {date_text(day)}" } else { "" }
  "  No listed combination breaks it{since}.\n"
}

fn breaches(found: Forecast) -> Text {
  var rows: List<List<Text>> = [["First breach", "Chance", "By then"]], so_far = Chance.zero()
  for breach in found.first_breaches() {
    so_far = so_far.plus(breach.chance)
    rows.push([date_text(breach.day), breach.chance.percent(), so_far.percent()])
  }

  dates = unicode.format_table(rows, [:left, :right, :right])
  indented("Chance of a breach: {found.risk().in_full()}\n{dates}")
}

fn extra_section(entered: Plan, found: Outlook, extra: ExtraTrip) -> Text {
  proved require found.is_right_for(entered)

  var heading = "Extra trip to {names([extra.country])} from {date_text(extra.first)}\n"
  if entered.extra_trips.size > 1 {
    heading.add("  Assumes that no other extra trip is taken.\n")
  }

  label = "Longest within the tolerance"
  lines: List<Text> = match extra_trip.longest(entered, found, extra) {
    :no_days(risk) => ["{label}: none", "Overall risk with even one day: {risk.in_full()}"]
    :until(last, risk, risk_a_day_later) => [
      "{label}: {days_text(last - extra.first + 1)}, through {date_text(last)}",
      "Overall risk with it: {risk.in_full()}",
      "With one more day: {risk_a_day_later.in_full()}",
    ]
    :any_length => ["{label}: any length"]
  }

  heading + indented(lines.join("\n"))
}

fn indented(text: Str) -> Text { text.lines().map(line => "  {line}\n").join("") }

fn names(countries: [Country]) -> Text {
  printf.replace_control_chars(countries.map(country => country.name).join(", "))
}

fn date_text(day: Day) -> Text { "{time.Date.from_day_number(day)}" }
fn days_text(count: Int) -> Text { count.with_noun("day", "days") }
