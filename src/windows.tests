fn day(text: Str) -> Day {
  (time.Date.parse(text) else panic("it's a date")).day_number()
}

test "a window of months begins the day after the same date, or after the end of a shorter month" {
  (count, end, first) = each(
    (1, "2027-03-27", "2027-02-28"),
    (1, "2027-03-28", "2027-03-01"),
    (1, "2027-03-30", "2027-03-01"),
    (1, "2028-03-28", "2028-02-29"),
    (1, "2027-04-30", "2027-03-31"),
    (12, "2028-02-29", "2027-03-01"),
    (12, "2029-02-28", "2028-02-29"),
    (120, "9999-12-31", "9990-01-01"),
    (1, "0000-01-15", "0000-01-01"),
    (1, "0000-02-01", "0000-01-02"),
    (120, "0009-12-30", "0000-01-01"),
  )

  expect Window.months(count).first_day(day(end)) == day(first)
}

test "the longest window is that of a whole cycle of 400 years" {
  window = Window.months(each(1, 2, 6, 11, 12, 13, 36, 37, 48, 49, 96, 97, 119, 120))
  var most = 0
  for end in day("2000-01-01")..day("2400-01-01") {
    most = max(most, end - window.first_day(end) + 1)
  }

  expect window.longest() == most
}
