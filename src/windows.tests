fn day(text: Str) -> Day {
  (time.Date.parse(text) else panic("it's a date")).day_number()
}

test "a window of months begins the day after the same date, or after the end of a shorter month" {
  (count, end, first) = each(
    (1, "2027-03-27", "2027-02-28"),
    (1, "2027-03-28", "2027-03-01"),
    (1, "2027-03-30", "2027-03-01"),
    (1, "2028-03-28", "2028-02-29"),
    (1, "2027-04-30", "2027-03-31"),
    (12, "2028-02-29", "2027-03-01"),
    (12, "2029-02-28", "2028-02-29"),
    (120, "9999-12-31", "9990-01-01"),
    (1, "0000-01-15", "0000-01-01"),
    (1, "0000-02-01", "0000-01-02"),
    (120, "0009-12-30", "0000-01-01"),
  )

  expect Window.months(count).first_day(day(end)) == day(first)
}

test "a year begins on its latest start, or with the calendar" {
  (new_year, end, first) = each(
    (january_1, "2027-12-31", "2027-01-01"),
    (january_1, "2028-01-01", "2028-01-01"),
    (NewYear { month: 4, day: 6 }, "2028-04-05", "2027-04-06"),
    (NewYear { month: 4, day: 6 }, "2028-04-06", "2028-04-06"),
    (NewYear { month: 3, day: 1 }, "2028-02-29", "2027-03-01"),
    (NewYear { month: 2, day: 28 }, "2028-02-29", "2028-02-28"),
    (NewYear { month: 4, day: 6 }, "0000-04-05", "0000-01-01"),
    (NewYear { month: 12, day: 31 }, "9999-12-31", "9999-12-31"),
  )

  expect Window.year(new_year).first_day(day(end)) == day(first)
}

test "a year can have 366 days, whenever it starts" {
  date = time.Date.from_day_number(each(0..365))
  expect Window.year(NewYear { month: date.month, day: date.day }).longest() == 366
}

test "the longest window is that of a whole cycle of 400 years" {
  window = Window.months(each(1, 2, 6, 11, 12, 13, 36, 37, 48, 49, 96, 97, 119, 120))
  var most = 0
  for end in day("2000-01-01")..day("2400-01-01") {
    most = max(most, end - window.first_day(end) + 1)
  }

  expect window.longest() == most
}
