import random
import ./testing/small_plans { fraction }
import ./testing/drawn_plans { Recipe }

// Day 0 is 1970-01-01.
const every_kind_of_line = """
  tolerance 2.5%  # agreed with the client
  limit 90 days in any 180: France, San  Marino

  past 1970-01-01 to 1970-01-01: France
  trip 1970-01-11 to 1970-01-21: Spain
    10% canceled
    # This comment doesn't end the trip.
    1/5 delayed 1 day
    5% extended 3 days
    5% delayed 7 days and extended 2 days
  extra from 1970-02-01: France
  """

fn outcome(first: Day, last: Day, percent: Int) -> Outcome {
  Outcome { span: Span { first, last }, chance: fraction(percent, 100) }
}

fn outcomes_of(trip: Trip) -> List<Outcome> {
  trip.branches.map(branch => {
    Outcome { span: branch.span, chance: Chance.of(branch.weight, trip.out_of) }
  })
}

test "reads every kind of line" {
  parsed = parse(every_kind_of_line)
  expect parsed.tolerance == fraction(1, 40)
  countries: List<Country> = [Country("France"), Country("San Marino")]
  expect parsed.limits == [Limit { rule: Rule { allowed: 90, window: :days(180) }, countries }]
  expect parsed.trips.map(trip => trip.country.name) == ["France", "Spain"]
  expect parsed.extra_trips == [ExtraTrip { country: Country("France"), first: 31 }]
  expect outcomes_of(parsed.trips[0]) == [outcome(0, 0, 100)]
  expect outcomes_of(parsed.trips[1]) == [
    Outcome { span: none, chance: fraction(1, 10) },
    outcome(11, 21, 20),
    outcome(10, 23, 5),
    outcome(17, 29, 5),
    outcome(10, 20, 60),
  ]
}

test "reads a file from a Windows editor" {
  expect parse("\u{feff}" + every_kind_of_line.replace("\n", "\r\n")) == parse(every_kind_of_line)
}

const one_trip = "Limit 1 day in any 2 days: Peru\ntrip 1970-01-01 to 1970-01-02: Peru\n"

test "the tolerance is 0% unless it's given" { expect parse(one_trip).tolerance.is_zero() }

test "the date for old breaches goes for the limits above it and below it" {
  parsed = parse(one_trip + "IGNORE  Breaches before 1970-02-01\nlimit 9 days in each year: Chile")
  expect parsed.ignored_before == 31
  expect parsed.limits.map(limit => limit.rule.ignored_before) == [31, 31]
}

test "a trip whose odds add up to 100% never goes as planned" {
  expect parse(one_trip + "1/3 canceled\n2/3 delayed 1 day").trips[0].branches.size == 2
}

test "canceled can be spelled with one l or two" {
  expect parse(one_trip + "5% cancelled") == parse(one_trip + "5% canceled")
}

test "a comment begins at the first #" {
  expect parse("limit 1 day in any 9: Peru # visa #2") == parse("limit 1 day in any 9: Peru")
}

test "a limit can allow all but one day of its window" {
  expect parse("limit 364 days in any 365: Peru").limits[0].rule
    == Rule { allowed: 364, window: :days(365) }
}

test "a limit can allow all but one day of its longest window" {
  (text, allowed, window) = each(
    ("183 days in any 6 months", 183, Window.months(6)),
    ("30 days in any 1 month", 30, Window.months(1)),
    ("365 days in any 12 MONTH", 365, Window.months(12)),
    ("3652 days in any 120 months", 3652, Window.months(120)),
    ("365 days in each year", 365, Window.year(january_1)),
    ("365 days in Each Year from JANUARY 01", 365, Window.year(january_1)),
    ("365 days in each year from february 28", 365, Window.year(NewYear { month: 2, day: 28 })),
    ("365 days in each year from December 31", 365, Window.year(NewYear { month: 12, day: 31 })),
  )

  expect parse("limit {text}: Peru").limits[0].rule == Rule { allowed, window }
}

test "a mistake is reported with its line" {
  (lines, problem) = each(
    ("visit Peru", Problem.unknown_line),
    (": Peru", Problem.unknown_line),
    ("limit 3 months in any 6: Peru", Problem.bad_limit),
    ("limit 180 days in any 90: Peru", Problem.unbreakable_limit),
    ("limit 0 days in any 0: Peru", Problem.unbreakable_limit),
    ("limit 184 days in any 6 months: Peru", Problem.unbreakable_limit),
    ("limit 31 days in any 1 month: Peru", Problem.unbreakable_limit),
    ("limit 3653 days in any 120 months: Peru", Problem.unbreakable_limit),
    ("limit 0 days in any 0 months: Peru", Problem.bad_months),
    ("limit 1 day in any 121 months: Peru", Problem.bad_months),
    ("limit 1 day in any -1 months: Peru", Problem.bad_months),
    ("limit 1 day in any 1.5 months: Peru", Problem.bad_months),
    ("limit 1 day in any 99999999999999999999 months: Peru", Problem.bad_months),
    ("limit 1 day in any 6 months days: Peru", Problem.bad_limit),
    ("limit 1 day in any days: Peru", Problem.bad_limit),
    ("limit 1 day in any month: Peru", Problem.bad_limit),
    ("limit 366 days in each year: Peru", Problem.unbreakable_limit),
    ("limit 366 days in each year from March 1: Peru", Problem.unbreakable_limit),
    ("limit 1 day in each year from February 29: Peru", Problem.bad_new_year),
    ("limit 1 day in each year from April 31: Peru", Problem.bad_new_year),
    ("limit 1 day in each year from April 0: Peru", Problem.bad_new_year),
    ("limit 1 day in each year from Apr 6: Peru", Problem.bad_new_year),
    ("limit 1 day in each year from 6 April: Peru", Problem.bad_new_year),
    ("limit 1 day in each year from April: Peru", Problem.bad_limit),
    ("limit 1 day in each year from April 6 2027: Peru", Problem.bad_limit),
    ("limit 1 day in each year days: Peru", Problem.bad_limit),
    ("limit 1 day in any year: Peru", Problem.bad_limit),
    ("limit -1 days in any 9: Peru", Problem.bad_count),
    ("limit 1 day in any 99999999999999999999: Peru", Problem.bad_count),
    ("limit 1 day in any 9", Problem.no_country),
    ("limit 1 day in any 9: Peru,", Problem.no_country),
    ("limit 1 day in any 9: \u{200b}", Problem.no_country),
    ("past 2026-02-01 to 2026-02-02: ?", Problem.no_country),
    ("tolerance", Problem.bad_tolerance),
    ("tolerance 0.05", Problem.bad_chance),
    ("tolerance 1%\ntolerance 2%", Problem.second_tolerance),
    ("ignore", Problem.bad_ignore),
    ("ignore breaches before", Problem.bad_ignore),
    ("ignore before 2026-01-01", Problem.bad_ignore),
    ("ignore breach before 2026-01-01", Problem.bad_ignore),
    ("ignore breaches after 2026-01-01", Problem.bad_ignore),
    ("ignore breaches before 2026-01-01 in Peru", Problem.bad_ignore),
    ("ignore breaches before 2026-01-01: Peru", Problem.bad_ignore),
    ("ignore breaches before 2026-01-01:", Problem.bad_ignore),
    ("ignoring breaches before 2026-01-01", Problem.unknown_line),
    ("ignore breaches before 2026", Problem.bad_date),
    ("ignore breaches before 2026-02-29", Problem.bad_date),
    ("ignore breaches before 0000-01-01\nignore breaches before 2026-01-01", Problem.second_ignore),
    ("past 2026-01-01: Peru", Problem.bad_travel),
    ("past 2026-02-01 to 2026-02-29: Peru", Problem.bad_date),
    ("trip 2026-02-02 to 2026-02-01: Peru", Problem.ends_before_start),
    ("trip 2026-02-01 to 2026-02-02: Peru, Chile", Problem.several_countries),
    ("past 2026-02-01 to 2026-02-02: Peru\n5% canceled", Problem.stray_outcome),
    ("tolerance 1%\n5% canceled", Problem.stray_outcome),
    ("ignore breaches before 2026-01-01\n5% canceled", Problem.stray_outcome),
    ("limit 1 day in any 9: Peru\n5% canceled", Problem.stray_outcome),
    ("extra from 2026-02-01: Peru\n5% canceled", Problem.stray_outcome),
    ("# trip 2 is unsure\n5% canceled", Problem.commented_out_trip),
    ("tolerance 1%\n#trip 2026-02-01\n5% canceled", Problem.commented_out_trip),
    (
      "#trip 2026-02-01\npast 2026-02-01 to 2026-02-02: Peru\n5% canceled",
      Problem.commented_out_trip,
    ),
    ("#trip 2026-02-01\n# a note\n5% canceled", Problem.commented_out_trip),
    ("extra 2026-02-01: Peru", Problem.bad_extra),
    ("5% postponed", Problem.bad_outcome),
    ("5% canceled: Peru", Problem.bad_outcome),
    ("0% canceled", Problem.impossible_outcome),
    ("60% canceled\n40.01% delayed 2 days", Problem.odds_too_high),
    ("5% delayed 3000000 days", Problem.past_calendar),
  )

  expect parse(one_trip + lines) fails Mistake { line: 3 + lines.count("\n"), problem }
}

test "a trip can't be lost in the line before it" {
  trip = "trip 2027-03-01 to 2027-03-20: Peru"
  expect parse("limit 5 days in any 30: Peru {trip}") fails Mistake {
    line: 1,
    problem: :joined_lines,
  }

  line_break = each("\r", "\u{b}", "\u{c}", "\u{85}", "\u{2028}", "\u{2029}")
  comment = each("", " # visa")
  expect parse("limit 5 days in any 30: Peru{comment}{line_break}{trip}") fails Mistake {
    line: 1,
    problem: :joined_lines,
  }
}

test "an outcome can't be lost in its trip's country" {
  outcome = each("25% extended 1 day", "1/4 extended 1 day")
  expect parse(
    "limit 5 days in any 30: Peru\ntrip 2027-03-01 to 2027-03-05: Peru {outcome}"
  ) fails Mistake { line: 2, problem: :joined_lines }
}

test "the date for old breaches can't be lost in a country's name" {
  line = each("ignore breaches before 2026-01-01", "Ignore\tBreaches  BEFORE 2026-01-01")
  expect parse("limit 5 days in any 30: Peru {line}") fails Mistake {
    line: 1,
    problem: :joined_lines,
  }
}

test "a line that has run together, and has another mistake too, is refused for one of them" {
  (line, problem) = each(
    ("visit Peru\rtolerance 5%", Problem.joined_lines),
    ("limit 9 days in any 9: Peru tolerance 5%", Problem.unbreakable_limit),
    ("past 2026-02-01 to 2026-02-02: Peru, Chile 5% canceled", Problem.joined_lines),
    ("limit 1 day in any 9: Peru,, tolerance 5%", Problem.joined_lines),
    ("limit 1 day in any 9: Peru,, ignore breaches before 2026-01-01", Problem.no_country),
  )

  expect parse(line) fails Mistake { line: 1, problem }
}

test "a plan is refused if any two of its lines have run together" (seed: u64) {
  var rng = random.new(seed)
  text = drawn_plans.draw(edit rng, Recipe { window: 20, ignores_old_breaches: true }).text()
  lines = text.lines().map(line => line.trim())
  for first in lines {
    for second in lines {
      for gap in ["", " ", "\t", ", "] {
        expect parse("{one_trip}{first}{gap}{second}") fails Mistake { line: 3, .. }
      }
    }
  }
}

fn one_of(edit rng: random.Rng, choices: [Str]) -> Text { choices[rng.below(choices.size)] }

fn some_spaces(edit rng: random.Rng) -> Text {
  one_of(edit rng, [" ", "   ", "\t", "\u{a0}", " \u{2003}", "\u{3000}"])
}

// Another way to type a `trip` line. Files that were joined can have a byte order mark on any line.
fn retyped_trip(edit rng: random.Rng, line: Str) -> Text {
  mark = one_of(edit rng, ["", "", byte_order_mark])
  indent = some_spaces(edit rng).repeat(rng.below(2))
  keyword = one_of(edit rng, ["trip", "Trip", "TRIP", "tRiP"])
  mark + indent + keyword + line.trim_prefix("trip").replace(" ", some_spaces(edit rng))
}

fn commented_out(edit rng: random.Rng, line: Str) -> Text {
  gap = some_spaces(edit rng)
  one_of(edit rng, ["#", "###", "#{gap}", "{gap}#", "#{gap}#{gap}", "{byte_order_mark}#"]) + line
}

// Reads the lines with those from `from` up to `until` replaced.
fn parse_edited(lines: [Text], from: Size, until: Size, edited: [Text]) -> Plan {
  parse((lines[..from] + edited + lines[until..]).join("\n"))
}

test "commenting out a trip takes it out of the plan, or the plan is refused" (seed: u64) {
  var rng = random.new(seed)
  text = drawn_plans.draw(edit rng, Recipe { window: 20 }).text()
  lines = text.lines().map(line => "{line}")
  for at, line in lines {
    if not line.starts_with("trip") { continue }
    trip = retyped_trip(edit rng, line)
    expect parse_edited(lines, at, at + 1, [trip]) == parse(text)

    // The adviser may go on to comment out some of its outcomes, or all of them.
    var edited: List<Text> = [commented_out(edit rng, trip)]
    while lines[at + edited.size].starts_with(" ") {
      expect parse_edited(lines, at, at + edited.size, edited) fails Mistake {
        line: at + edited.size + 1,
        problem: :commented_out_trip,
      }

      edited.push(commented_out(edit rng, lines[at + edited.size]))
    }

    until = at + edited.size
    expect parse_edited(lines, at, until, edited) == parse_edited(lines, at, until, [])
  }
}

test "any other comment changes nothing, wherever it is" (seed: u64) {
  var rng = random.new(seed)
  text = drawn_plans.draw(edit rng, Recipe { window: 20 }).text()
  lines = text.lines().map(line => "{line}")
  notes: List<Str> = [
    "",
    "trip",
    "trip ",
    "trip depends on the visa",
    "trip2027-06-01",
    "trips 2 and 3",
    "trip #2",
    "trip: 2027-06-01",
    "old trip 2027-06-01",
    "past 2027-06-01 to 2027-06-05: Peru",
    "5% canceled",
  ]
  for at, line in lines {
    for note in notes {
      expect parse_edited(lines, at, at, [commented_out(edit rng, note)]) == parse(text)
    }

    old_dates = commented_out(edit rng, "trip 2027-06-01 to 2027-06-05: Peru")
    expect parse_edited(lines, at, at + 1, ["{line} {old_dates.trim_prefix(byte_order_mark)}"])
      == parse(text)
  }
}

test "a name may have a digit or a slash, if they aren't a fraction" {
  name = each("EU27", "Zone 1", "Bosnia/Herzegovina")
  expect parse("limit 1 day in any 2: {name}").limits[0].countries[0].name == name
}

test "a plan needs a limit, and has to be text" {
  expect parse("") fails Mistake { line: none, problem: :no_limits }
  expect parse([10, 0xff]) fails Mistake { line: 2, problem: :not_utf8 }
}

test "a damaged plan is refused, or each trip's odds still add up to 100%" (at: u16, byte: u8?) {
  var input = copy every_kind_of_line.bytes
  index = Int(at) % input.size
  if byte is some(changed_to) { input[index] = changed_to } else { input.truncate(index) }
  parsed = parse(input) catch _ { return }
  for trip in parsed.trips {
    var total = Chance.zero()
    for possible in outcomes_of(trip) { total = total.plus(possible.chance) }
    expect total == Chance.one()
  }
}
