// Few days, so that generated spans often overlap and touch.
type Near = Int where 0 <= it <= 30
type Short = Int where 0 <= it <= 6
data Stay { first: Near, more_days: Short }

fn days_of(stays: [Stay]) -> Days {
  var days = Days.new()
  for stay in stays {
    days.add(Span { first: stay.first, last: stay.first + stay.more_days })
  }

  days
}

fn plain_count(stays: [Stay], first: Int, last: Int) -> Int {
  var count = 0
  for day in first..=last {
    if stays.any(stay => stay.first <= day <= stay.first + stay.more_days) { count += 1 }
  }

  count
}

test "a day covered by two trips is counted once" {
  days = days_of([Stay { first: 1, more_days: 4 }, Stay { first: 5, more_days: 2 }])
  expect days.count(0, 30) == 7
}

test "counting agrees with looking at each day" (stays: List<Stay>, first: Near, last: Near) {
  expect days_of(stays).count(first, last) == plain_count(stays, first, last)
}

test "counting a part agrees with looking at each day" (stays: List<Stay>, part: Stay) {
  last = part.first + part.more_days
  expect days_of(stays).count_in(Span { first: part.first, last })
    == plain_count(stays, part.first, last)
}

test "the next day in a set agrees with looking at each day" (stays: List<Stay>, from: Near) {
  var expected: Day? = none
  for day in reverse from..40 {
    if plain_count(stays, day, day) == 1 { expected = day }
  }

  expect days_of(stays).first_from(from) == expected
}

test "sets with the same days are equal" (stays: List<Stay>) {
  var one_by_one = Days.new()
  for day in reverse 0..40 {
    if plain_count(stays, day, day) == 1 { one_by_one.add(Span { first: day, last: day }) }
  }

  expect days_of(stays) == one_by_one
}

test "a set can be made from all of its spans at once" (stays: List<Stay>) {
  spans = stays.map(stay => Span { first: stay.first, last: stay.first + stay.more_days })
  expect Days.of(spans) == days_of(stays)
}

test "the fullest window agrees with trying each" (stays: List<Stay>, more_days: Near) {
  counts = List.filled_by(40, end => plain_count(stays, end - more_days, end))
  expect days_of(stays).most_in_any(:days(more_days + 1), ignored_before: none) == counts.max()
}

test "the fullest window from some day on agrees with trying each" (
  stays: List<Stay>,
  more_days: Near,
  ignored_before: Near,
) {
  var most = 0
  for end in ignored_before..40 {
    if plain_count(stays, end, end) == 1 {
      most = max(most, plain_count(stays, end - more_days, end))
    }
  }

  expect days_of(stays).most_in_any(:days(more_days + 1), ignored_before) == most
}

test "the fullest month needn't end with a span" {
  // The month to 1970-02-28 has 31 days, and the month to March 1 has 28.
  expect Days.of([Span { first: 28, last: 59 }]).most_in_any(:months(1), ignored_before: none) == 31
}

test "condensing changes no window that's still to come" (
  stays: List<Stay>,
  ends: Stay,
  more_days: Near,
) {
  window = more_days + 1
  last_end = ends.first + ends.more_days
  var days = days_of(stays)
  days.condense(:days(window), Span { first: ends.first, last: last_end }, ignored_before: none)
  for end in ends.first..=last_end {
    expect days.count(end - window + 1, end) == plain_count(stays, end - window + 1, end)
    expect days.count(end, end) == plain_count(stays, end, end)
  }
}

test "only the number of a year's days is kept, even if a later trip runs into the next year" {
  var early = days_of([Stay { first: 0, more_days: 1 }, Stay { first: 6, more_days: 2 }])
  var late = days_of([Stay { first: 10, more_days: 0 }, Stay { first: 17, more_days: 1 }])
  from_january_5 = Window.year(windows.NewYear { month: 1, day: 5 })
  early.condense(from_january_5, Span { first: 20, last: 400 }, ignored_before: none)
  late.condense(from_january_5, Span { first: 20, last: 400 }, ignored_before: none)
  expect early == late
}

test "sets that no remaining window can tell apart become equal" {
  var early = days_of([Stay { first: 0, more_days: 3 }, Stay { first: 12, more_days: 2 }])
  var late = days_of([Stay { first: 14, more_days: 0 }, Stay { first: 17, more_days: 1 }])
  early.condense(:days(15), Span { first: 20, last: 25 }, ignored_before: none)
  late.condense(:days(15), Span { first: 20, last: 25 }, ignored_before: none)
  expect early == late
}

test "the days that are too early for any window from some day on are forgotten" {
  var days = days_of([Stay { first: 0, more_days: 3 }, Stay { first: 12, more_days: 6 }])
  days.condense(:days(10), Span { first: 10, last: 30 }, ignored_before: 25)
  expect days == days_of([Stay { first: 16, more_days: 2 }])
}
