import ./days { Span }

const schengen = Rule { allowed: 90, window: :days(180) }

fn days_of(spans: [(Day, Day)]) -> Days {
  var present = Days.new()
  for (first, last) in spans { present.add(Span { first, last }) }
  present
}

test "a limit may be reached, but not passed" {
  expect schengen.first_breach(days_of([(1, 90)]), 0, 999) is none
  expect schengen.first_breach(days_of([(1, 91)]), 0, 999) == 91
}

test "a window includes both of its ends" {
  expect schengen.first_breach(days_of([(1, 90), (180, 180)]), 0, 999) == 180
  expect schengen.first_breach(days_of([(1, 90), (181, 270)]), 0, 999) is none
}

test "a window that's too full is a breach only on a day when the client is there" {
  expect schengen.first_breach(days_of([(1, 100)]), 101, 999) is none
  expect schengen.first_breach(days_of([(1, 100), (190, 200)]), 101, 999) == 190
  expect schengen.first_breach(days_of([(1, 100), (191, 200)]), 101, 999) is none
}

test "the days before the date for old breaches count, but none of them is a breach" {
  recent = Rule { ..schengen, ignored_before: 100 }
  expect recent.first_breach(days_of([(1, 99)]), 0, 999) is none
  expect recent.first_breach(days_of([(1, 100)]), 0, 999) == 100
  expect recent.first_breach(days_of([(1, 80), (110, 130)]), 0, 999) == 120
}

test "the first day breaks a limit of no days" {
  expect Rule { allowed: 0, window: :days(1) }.first_breach(days_of([(7, 9)]), 0, 999) == 7
}

type Near = Int where 0 <= it <= 20
type Few = Int where 0 <= it <= 5

test "the first breach agrees with trying each window" (
  present: List<Near>,
  allowed: Few,
  more: Few,
) {
  window = allowed + more + 1
  var expected: Day? = none
  for end in reverse 0..30 {
    if Set.of(present).count(day => end - window < day <= end) > allowed { expected = end }
  }

  found = Rule { allowed, window: :days(window) }.first_breach(
    days_of(present.map(day => (day, day))),
    0,
    29,
  )
  expect found == expected
}
