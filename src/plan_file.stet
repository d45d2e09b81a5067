// Reads a plan from the text that the adviser writes. README.md describes the format.
import time
import unicode
import ./chance { Chance }
import ./countries { Country }
import ./days { Day, Span }
import ./joined_lines
import ./limits { DayCount, Limit, Rule }
import ./plan { Plan }
import ./trips { ExtraTrip, Outcome, Trip }
import ./windows { Length, MonthCount, NewYear, Window, common_year, january_1 }

pub table Problem    | message: Str {
  not_utf8           | "this isn't UTF-8 text"
  unknown_line       | "expected limit, tolerance, ignore, past, trip, extra, or an outcome such as `10% canceled`"
  joined_lines       | "this looks like several lines, so end each with a plain line break"
  bad_limit          | "write a limit as `limit 90 days in any 180: France, Spain`, or with `in any 12 months`, `in each year` or `in each year from April 6`"
  bad_tolerance      | "write the tolerance as `tolerance 5%`"
  bad_ignore         | "ignore old breaches with `ignore breaches before 2026-01-01`"
  bad_travel         | "write travel as `past 2026-03-01 to 2026-03-20: France`, or with `trip` if it's planned"
  bad_extra          | "ask about an extra trip as `extra from 2027-06-01: France`"
  bad_outcome        | "after the odds, write `canceled`, `delayed 7 days`, `extended 3 days` or `delayed 7 days and extended 3 days`"
  bad_chance         | "write a chance from 0% to 100%, as 25%, 2.5% or 1/3"
  bad_count          | "a number of days has to be a whole number that fits in the calendar"
  bad_months         | "a number of months has to be a whole number from 1 to 120"
  bad_new_year       | "a year has to start on a date that every year has, written as April 6"
  bad_date           | "a date has to be a real one, written as 2027-03-01"
  no_country         | "expected a colon and then a country"
  several_countries  | "a trip is to one country, so give each country a line of its own"
  unbreakable_limit  | "the days allowed have to be fewer than the days in the window"
  second_tolerance   | "the tolerance was already given"
  second_ignore      | "the date for ignoring old breaches was already given"
  ends_before_start  | "the last day is before the first"
  past_calendar      | "this would end after the year 9999"
  stray_outcome      | "an outcome has to come under a `trip` line"
  commented_out_trip | "this outcome's trip is commented out, so comment out the outcome too"
  impossible_outcome | "an outcome with no chance can't happen, so leave it out"
  odds_too_high      | "this trip's odds add up to more than 100%"
  no_limits          | "there's no limit to check, such as `limit 90 days in any 180: France`"
}

// `line` is none if the problem is with the plan as a whole.
pub data Mistake { line: Int?, problem: Problem }

pub fn Mistake.message(self) -> Text {
  if @line is some(line) { "line {line}: {@problem.message}" } else { @problem.message }
}

pub fn parse(input: [u8]) -> Plan {
  var draft = Draft {}, line = 0
  for bytes in input.split('\n') {
    line += 1
    text = bytes.utf8() else fail Mistake { line, problem: :not_utf8 }
    draft.add_line(text) catch problem { fail Mistake { line, problem } }
  }

  draft.close_trip()
  if draft.limits.is_empty() { fail Mistake { line: none, problem: :no_limits } }
  tolerance = draft.tolerance else Chance.zero()
  Plan(draft.limits, draft.trips, tolerance, draft.extra_trips, draft.ignored_before)
}

type Draft {
  limits: List<Limit> = [],
  trips: List<Trip> = [],
  tolerance: Chance? = none,
  extra_trips: List<ExtraTrip> = [],
  ignored_before: Day? = none,
  open_trip: OpenTrip? = none,
  is_last_trip_commented_out: Bool = false,
}

// A trip whose outcomes are still being read. Whatever chance they leave, it goes as planned.
data OpenTrip { country: Country, outcomes: List<Outcome> = [], planned: Span, unassigned: Chance }

const byte_order_mark = "\u{feff}"

// Whether the text after a line's first # begins as a `trip` line does. Such a line may begin with
// a byte order mark, so the # may have been put before one.
fn is_commented_out_trip(comment: Str) -> Bool {
  text = unicode.trim_where(comment, c => c is '#' | '\u{feff}' or c.is_space()).lower_ascii()
  unicode.words(text) is ["trip", date, ..] and date[0].is_digit()
}

fn Draft.add_line(edit self, line: Str) {
  if joined_lines.has_odd_break(line) { fail Problem.joined_lines }
  (content, comment) = line.trim_prefix(byte_order_mark).cut('#')
  if unicode.trim(content).is_empty() {
    if comment is some(text) { @add_comment(text) }
    return
  }

  // What follows a colon names countries, and keeps its case.
  (head, names) = content.cut(':')
  lowered = head.lower_ascii()
  words = unicode.words(lowered)
  keyword = words.first() else fail Problem.unknown_line
  if keyword[0] is '0'..='9' | '.' { return @add_outcome(keyword, words[1..], names) }

  @close_trip()
  match keyword {
    "limit" => @add_limit(words[1..], names)
    "tolerance" => @set_tolerance(words[1..], names)
    "ignore" => @set_ignored_before(words[1..], names)
    "past" => @add_past(words[1..], names)
    "trip" => @start_trip(words[1..], names)
    "extra" => @add_extra(words[1..], names)
    else => fail Problem.unknown_line
  }
}

// Only a comment that has its line to itself can matter.
fn Draft.add_comment(edit self, comment: Str) {
  if is_commented_out_trip(comment) { @is_last_trip_commented_out = true }
}

fn Draft.add_outcome(edit self, odds: Str, words: [Str], names: Str?) {
  if names is not none { fail Problem.bad_outcome }
  if @is_last_trip_commented_out { fail Problem.commented_out_trip }
  edit open = @open_trip else fail Problem.stray_outcome
  open.add_outcome(parse_chance(odds), words)
}

fn Draft.add_limit(edit self, words: [Str], names: Str?) {
  @limits.push(Limit { rule: parse_rule(words), countries: parse_countries(names) })
}

fn Draft.set_tolerance(edit self, words: [Str], names: Str?) {
  if words.size != 1 or names is not none { fail Problem.bad_tolerance }
  if @tolerance is not none { fail Problem.second_tolerance }
  @tolerance = parse_chance(words[0])
}

fn Draft.set_ignored_before(edit self, words: [Str], names: Str?) {
  ["breaches", "before", date] = words else fail Problem.bad_ignore
  if names is not none { fail Problem.bad_ignore }
  if @ignored_before is not none { fail Problem.second_ignore }
  @ignored_before = parse_day(date)
}

fn Draft.add_past(edit self, words: [Str], names: Str?) {
  span = parse_span(words)
  @trips.push(Trip.past(parse_country(names), span))
}

fn Draft.add_extra(edit self, words: [Str], names: Str?) {
  ["from", first] = words else fail Problem.bad_extra
  @extra_trips.push(ExtraTrip { first: parse_day(first), country: parse_country(names) })
}

fn Draft.start_trip(edit self, words: [Str], names: Str?) {
  planned = parse_span(words)
  @open_trip = OpenTrip { country: parse_country(names), planned, unassigned: Chance.one() }
  @is_last_trip_commented_out = false
}

fn Draft.close_trip(edit self) {
  var open = @open_trip.take() else return
  if not open.unassigned.is_zero() {
    open.outcomes.push(Outcome { span: open.planned, chance: open.unassigned })
  }

  trip = Trip.of(open.country, open.planned, open.outcomes)
  @trips.push(trip else panic("all of its odds were assigned"))
}

fn OpenTrip.add_outcome(edit self, odds: Chance, words: [Str]) {
  span: Span? = match words {
    ["canceled" | "cancelled"] => none
    ["delayed", delay, "days" | "day"] => changed(@planned, parse_count(delay), 0)
    ["extended", longer, "days" | "day"] => changed(@planned, 0, parse_count(longer))
    ["delayed", delay, "days" | "day", "and", "extended", longer, "days" | "day"] =>
      changed(@planned, parse_count(delay), parse_count(longer))
    else => fail Problem.bad_outcome
  }

  if odds.is_zero() { fail Problem.impossible_outcome }
  @unassigned = @unassigned.minus(odds) else fail Problem.odds_too_high
  @outcomes.push(Outcome { span, chance: odds })
}

// A delay moves the whole trip, and an extension moves only its end.
fn changed(planned: Span, delay: DayCount, extension: DayCount) -> Span {
  last = Day.of(planned.last + delay + extension) else fail Problem.past_calendar
  Span { first: planned.first + delay, last }
}

fn parse_rule(words: [Str]) -> Rule {
  [most, "days" | "day", "in", ..] = words else fail Problem.bad_limit
  window = parse_window(words[3..])
  allowed = parse_count(most)
  if allowed >= window.longest() { fail Problem.unbreakable_limit }
  Rule { allowed, window }
}

fn parse_window(words: [Str]) -> Window {
  match words {
    ["each", "year"] => :year(january_1)
    ["each", "year", "from", month, day] =>
      :year(parse_new_year(month, day) else fail Problem.bad_new_year)
    ["any", count, "months" | "month"] => {
      number = count.parse_digits(10) else fail Problem.bad_months
      :months(MonthCount.of(number) else fail Problem.bad_months)
    }
    ["any", "days" | "day" | "months" | "month" | "year"] => fail Problem.bad_limit
    ["any", count] | ["any", count, "days" | "day"] =>
      :days(Length.of(parse_count(count)) else fail Problem.unbreakable_limit)
    else => fail Problem.bad_limit
  }
}

fn parse_new_year(month_name: Str, day: Str) -> NewYear? {
  at = try time.month_names.find_where(name => name.equals_no_case_ascii(month_name))
  date = try time.Date.of(common_year, at + 1, try day.parse_digits(10))
  NewYear { month: date.month, day: date.day }
}

fn parse_span(words: [Str]) -> Span {
  [from, "to", until] = words else fail Problem.bad_travel
  first = parse_day(from)
  last = parse_day(until)
  if last < first { fail Problem.ends_before_start }
  Span { first, last }
}

fn parse_countries(text: Str?) -> List<Country> {
  names = text else fail Problem.no_country
  countries = joined_lines.countries_unless_joined(names) else fail Problem.joined_lines
  if countries.any(country => country.is_blank()) { fail Problem.no_country }
  countries
}

fn parse_country(text: Str?) -> Country {
  [country] = parse_countries(text) else fail Problem.several_countries
  country
}

fn parse_day(word: Str) -> Day {
  date = time.Date.parse(word) else fail Problem.bad_date
  date.day_number()
}

fn parse_count(word: Str) -> DayCount {
  number = word.parse_digits(10) else fail Problem.bad_count
  DayCount.of(number) else fail Problem.bad_count
}

fn parse_chance(word: Str) -> Chance { Chance.parse(word) else fail Problem.bad_chance }
