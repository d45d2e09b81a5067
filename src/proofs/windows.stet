// How a window's start moves with its end.
part of windows

// A window's start never moves back.
pub proof fn starts_in_order(window: Window, sooner: Int, later: Int) {
  require sooner <= later
  claim window.start(sooner) <= window.start(later)

  if window is :months(count) { months_start_in_order(count, sooner, later) }
}

proof fn months_start_in_order(count: MonthCount, sooner: Int, later: Int) {
  require sooner <= later
  claim start_of_months(count, sooner) <= start_of_months(count, later)

  if count <= month_of(sooner) < month_of(later) {
    calendar.months_in_order(month_of(sooner) - count + 1, month_of(later) - count)
  }
}

proof fn months_fit(count: MonthCount, end: Int) {
  claim end - 31 * count < start_of_months(count, end) <= end

  month = month_of(end)
  if month < count {
    calendar.months_in_order(0, month + 1)
  } else {
    calendar.months_in_order(month - count, month)
    calendar.months_in_order(month - count + 1, month + 1)
  }
}

proof fn months_match_dates(count: MonthCount, end: Day) {
  claim start_of_months(count, end) == match time.Date.from_day_number(end).plus_months(-count) {
    some(earlier) => earlier.day_number() + 1
    none => first_in_calendar
  }

  date = time.Date.from_day_number(end)
  calendar.day_has_its_date(end)
  if date.plus_months(-count) is some(earlier) { calendar.date_is_in_its_month(earlier) }
}

// A year starts in the month that was named.
proof fn starts_in_its_month(new_year: NewYear, year: Int) {
  spec month = 12 * year + new_year.month - 1

  require year >= 0

  claim first_of(month) <= new_year.day_in(year) < first_of(month + 1)
}

// A day is between the start of its year and the start of the next.
proof fn year_holds_day(new_year: NewYear, day: Int) {
  spec year = new_year.year_of(day)

  claim year >= -1 and new_year.day_in(year) <= max(day, first_in_calendar)
  claim day < new_year.day_in(year + 1) <= new_year.day_in(year) + 31 * 12

  month = month_of(day)
  starts_in_its_month(new_year, year + 1)
  next = 12 * (year + 1) + new_year.month - 1
  calendar.months_in_order(max(next - 12, 0), next)
  if year != month / 12 and year >= 0 { starts_in_its_month(new_year, year) }
}

proof fn year_matches_dates(new_year: NewYear, end: Day) {
  spec date = time.Date.from_day_number(end)
  spec has_begun = (date.month, date.day) >= (new_year.month, new_year.day)

  claim new_year.year_of(end) == if has_begun { date.year } else { date.year - 1 }
  claim first_in_calendar <= new_year.day_in(new_year.year_of(end)) <= end

  calendar.day_has_its_date(end)
  year_holds_day(new_year, end)
  month = 12 * date.year + new_year.month - 1
  if month < month_of(end) { calendar.months_in_order(month + 1, month_of(end)) }
  if month > month_of(end) { calendar.months_in_order(month_of(end) + 1, month) }
}

// A later day's year starts on the same day, or after this one.
proof fn year_stays_or_passes(window: Window, day: Day, later: Int) {
  require window is :year(_), day <= later
  claim window.start(later) == window.start(day) or day < window.start(later)

  :year(new_year) = window else return
  year_holds_day(new_year, day)
}

// The days up to a year's last day make up the whole year.
proof fn last_day_ends_year(window: Window, year: Span) {
  require window is :year(_), year.first == window.start(year.last)
  require year.last == last_in_calendar or window.start(year.last + 1) == year.last + 1
  claim window.has_year(year) and window.start(year.first) == year.first

  prove every day: Day {
    (window.start(day) == year.first) == (year.first <= day <= year.last)
  } by {
    if day <= year.last {
      year_stays_or_passes(window, day, year.last)
    } else {
      starts_in_order(window, year.last + 1, day)
    }
  }
}
