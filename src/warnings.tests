// The warnings under the verdict, and the "Not counted" line under each limit.
import random
import unicode
import ./testing/reports { report_of }

test "a misspelled country is pointed out beside the verdict" {
  trips = "past 2027-01-01 to 2027-01-09: Preu\npast 2027-02-01 to 2027-02-09: preu"
  expect report_of("limit 5 days in any 30: Peru\n{trips}") == """
    Certain to comply with the entered limits: no listed combination breaks any.
    Overall risk: 0%
    Warning: no limit covers Preu, so days there aren't counted.
    Warning: a limit names Peru but not Preu.

    Peru: at most 5 days in any 30
      Not counted: Preu
      No listed combination breaks it.

    """
}

test "a country that's misspelled in just one limit is pointed out under that limit" {
  text = report_of("""
    limit 90 days in any 180: Portgual, Spain
    limit 182 days in any 365: Portugal
    trip 2027-03-01 to 2027-06-30: Portugal
    """)

  expect text.contains("Portgual, Spain: at most 90 days in any 180\n  Not counted: Portugal\n")
}

test "a running year that's already over its limit is warned of" {
  text = report_of("""
    limit 182 days in each year from April 6: Spain
    ignore breaches before 2027-01-09
    past 2026-04-06 to 2026-12-20: Spain
    """)

  expect text == """
    No listed combination breaks any limit on or after 2027-01-09.
    Overall risk: 0%
    Breaches before 2027-01-09 are ignored.
    Warning: the year from 2026-04-06 is already over its limit in Spain.

    Spain: at most 182 days in each year from April 6
      No listed combination breaks it on or after 2027-01-09.
      Year from   Days as entered  Chance
      2026-04-06              259    100%

    """
}

test "a year is already over only by its own days before the date" {
  (date, year) = each(
    ("2027-04-06", ""),
    ("2027-04-05", "2026-04-06"),
    ("2027-04-11", ""),
    ("2027-04-12", "2027-04-06"),
    ("2028-04-06", ""),
    ("0000-01-01", ""),
    ("0000-02-01", "0000-01-01"),
    ("9999-12-31", ""),
  )

  text = report_of("""
    ignore breaches before {date}
    limit 5 days in each year from April 6: Peru
    limit 5 days in each year from April 6: Peru
    limit 5 days in any 12 months: Peru, Chile
    past 0000-01-01 to 0000-01-06: Peru
    past 2027-03-20 to 2027-04-20: Peru
    past 2027-04-06 to 2027-04-10: Peru
    """)

  expect text.count("Warning") == if year.is_empty() { 0 } else { 1 }
  expect year.is_empty() or text.contains("the year from {year} is already over its limit in Peru.")
}

test "planned travel that starts while breaches are ignored is warned of" {
  text = report_of("""
    limit 90 days in any 180: France
    ignore breaches before 2028-01-01
    trip 2027-12-01 to 2027-12-05: France
    extra from 2027-02-01: France
    """)

  expect text == """
    No listed combination breaks any limit on or after 2028-01-01.
    Overall risk: 0%
    Breaches before 2028-01-01 are ignored.
    Warning: planned travel starts on 2027-02-01, while breaches are still ignored.

    France: at most 90 days in any 180
      No listed combination breaks it on or after 2028-01-01.

    Extra trip to France from 2027-02-01
      Longest within the tolerance: 334 days, through 2027-12-31
      Overall risk with it: 0%
      With one more day: 100%

    """
}

test "planned travel goes by its line as entered, whatever its odds or its country" {
  (travel, first) = each(
    ("past 2027-02-01 to 2027-02-02: Peru", ""),
    ("trip 2027-03-01 to 2027-03-02: Peru\nextra from 2027-03-01: Peru", ""),
    ("trip 2027-02-28 to 2027-03-02: Peru", "2027-02-28"),
    ("trip 2027-02-01 to 2027-02-02: Peru\n100% canceled", "2027-02-01"),
    ("trip 2027-02-01 to 2027-02-02: Peru\n100% delayed 60 days", "2027-02-01"),
    ("extra from 2027-02-09: Peru\nextra from 2027-02-03: Chile", "2027-02-03"),
  )

  text = report_of("ignore breaches before 2027-03-01\nlimit 5 days in any 30: Peru\n{travel}")
  expect text.count("planned travel") == if first.is_empty() { 0 } else { 1 }
  expect first.is_empty() or text.contains("planned travel starts on {first}, while")
}

test "a limit that names a country with one slip is warned of" {
  text = report_of("""
    limit 90 days in any 180: France, Spian
    limit 182 days in each year: Spain
    limit 30 days in any 365: US
    limit 180 days in any 365: UK
    trip 2027-02-01 to 2027-06-01: Spain
    trip 2027-07-01 to 2027-07-10: UK
    """)

  expect text == """
    Certain to comply with the entered limits: no listed combination breaks any.
    Overall risk: 0%
    Warning: a limit names Spian but not Spain.

    France, Spian: at most 90 days in any 180
      Not counted: Spain, UK
      No listed combination breaks it.

    Spain: at most 182 days in each year
      Not counted: UK
      No listed combination breaks it.
      Year from   Days as entered  Chance
      2027-01-01              121      0%

    US: at most 30 days in any 365
      Not counted: Spain, UK
      No listed combination breaks it.

    UK: at most 180 days in any 365
      Not counted: Spain
      No listed combination breaks it.

    """
}

test "the warning of a slip is a guess" {
  (listed, visited, is_warned) = each(
    ("Iceland", "Ireland", true),
    ("Pru", "Peru", true),
    ("Peru", "Pru", false),
    ("Itlaay", "Italy", false),
    ("U.A.E.", "U.S.E.", false),
    ("Spian, Spain", "Spain", false),
  )

  text = report_of("limit 5 days in any 30: {listed}\nextra from 2027-01-01: {visited}")
  expect text.contains("Warning: a limit names {listed} but not {visited}.\n") == is_warned
}

// There are few letters, so that names are often close. They take one, two and three bytes.
const letters = "aéи"

fn drawn_name(edit rng: random.Rng) -> List<Char> {
  List.filled_by(3 + rng.below(3), _ => letters.char_list()[rng.below(3)])
}

// Makes every slip in turn.
fn slips_of(name: List<Char>) -> Set<List<Char>> {
  var slips = Set<List<Char>>()
  for at in 0..=name.size {
    before = copy name[..at]
    for letter in letters.chars { slips.add(before + [letter] + copy name[at..]) }
    if at == name.size { break }
    slips.add(before + copy name[at + 1..])
    for letter in letters.chars { slips.add(before + [letter] + copy name[at + 1..]) }
    if at + 1 < name.size {
      slips.add(before + [name[at + 1], name[at]] + copy name[at + 2..])
    }
  }

  slips
}

// Capitals, punctuation and separate accents change neither a name's length nor what it's close to.
fn typed(name: List<Char>, style: Int) -> Text {
  match style {
    0 => name.map(c => "{c}").join("")
    1 => name.map(c => "{unicode.upper_char(c)}").join(".")
    else => unicode.nfd(name.map(c => "{c}").join(""))
  }
}

test "drawn names are warned of just when a limit is one slip from a country that it leaves out" {
  var rng = random.new(8), warned = 0
  for _ in 0..400 {
    visited = List.filled_by(4, _ => drawn_name(edit rng))
    var text = "", expected = Set<Text>()
    visit_style = rng.below(3)
    for at, name in visited {
      travel = if at < 3 { "past 2027-01-01 to 2027-01-01" } else { "extra from 2027-02-01" }
      text.add("{travel}: {typed(name, visit_style)}\n")
    }

    for _ in 0..3 {
      listed = List.filled_by(1 + rng.below(4), _ => drawn_name(edit rng))
      style = rng.below(3)
      text.add("limit 5 days in any 9: {listed.map(name => typed(name, style)).join(", ")}\n")
      for country in visited.filter(name => name.size >= 4 and not listed.has(name)) {
        for name in listed.filter(name => slips_of(country).has(name)) {
          expected.add(
            "Warning: a limit names {typed(name, style)} but not {typed(country, visit_style)}."
          )
        }
      }
    }

    found = report_of(text).lines().filter(line => line.contains("a limit names")).join("\n")
    expect text + found == text + expected.keys().join("\n")
    warned += expected.size
  }

  expect warned >= 400
}

test "warnings come in order, and identical ones once" {
  text = report_of("""
    ignore breaches before 2027-03-01
    limit 90 days in any 180: Portugul, Frnce, Greecce, Itlaay
    limit 20 days in any 30: Portugul
    limit 40 days in each year: Portugal, France, Greece
    past 2027-01-01 to 2027-01-20: Portugal
    past 2027-01-21 to 2027-01-31: FRANCE
    trip 2027-02-01 to 2027-02-10: Greece
      50% canceled
    past 2027-02-11 to 2027-02-12: Italy
    """)

  expect text == """
    No listed combination breaks any limit on or after 2027-03-01.
    Overall risk: 0%
    Breaches before 2027-03-01 are ignored.
    Warning: no limit covers Italy, so days there aren't counted.
    Warning: the year from 2027-01-01 is already over its limit in Portugal, France, Greece.
    Warning: planned travel starts on 2027-02-01, while breaches are still ignored.
    Warning: a limit names Portugul but not Portugal.
    Warning: a limit names Frnce but not FRANCE.
    Warning: a limit names Greecce but not Greece.

    Portugul, Frnce, Greecce, Itlaay: at most 90 days in any 180
      Not counted: Portugal, FRANCE, Greece, Italy
      No listed combination breaks it on or after 2027-03-01.

    Portugul: at most 20 days in any 30
      Not counted: Portugal, FRANCE, Greece, Italy
      No listed combination breaks it on or after 2027-03-01.

    Portugal, France, Greece: at most 40 days in each year
      Not counted: Italy
      No listed combination breaks it on or after 2027-03-01.
      Year from   Days as entered  Chance
      2027-01-01               41     50%

    """
}
