// Few days, so that generated spans often overlap and touch.
type Near = Int where 0 <= it <= 30
type Short = Int where 0 <= it <= 6
data Stay { first: Near, more_days: Short }

fn days_of(stays: [Stay]) -> Days {
  var days = Days.new()
  for stay in stays {
    days.add(Span { first: stay.first, last: stay.first + stay.more_days })
  }

  days
}

fn plain_count(stays: [Stay], first: Int, last: Int) -> Int {
  var count = 0
  for day in first..=last {
    if stays.any(stay => stay.first <= day <= stay.first + stay.more_days) { count += 1 }
  }

  count
}

test "a day covered by two trips is counted once" {
  days = days_of([Stay { first: 1, more_days: 4 }, Stay { first: 5, more_days: 2 }])
  expect days.count(0, 30) == 7
}

test "counting agrees with looking at each day" (stays: List<Stay>, first: Near, last: Near) {
  expect days_of(stays).count(first, last) == plain_count(stays, first, last)
}

test "sets with the same days are equal" (stays: List<Stay>) {
  var one_by_one = Days.new()
  for day in reverse 0..40 {
    if plain_count(stays, day, day) == 1 { one_by_one.add(Span { first: day, last: day }) }
  }

  expect days_of(stays) == one_by_one
}
