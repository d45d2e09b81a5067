// Which days a limit counts together.
part proofs/windows

import time
import ./calendar { first_of, month_of }
import ./days { Day, Span, first_in_calendar, last_in_calendar }

// No window or delay can be longer than the calendar, which has the years 0 to 9999.
pub const calendar_days = 3_652_425
pub type Length = Int where 1 <= it <= calendar_days
pub type MonthCount = Int where 1 <= it <= 120

// A year with no leap day, so every year has its dates.
pub const common_year = 1970

// The date on which a yearly count starts afresh.
pub data NewYear { month: time.Month, day: time.Day }
  where day <= time.days_in_month(common_year, month)

pub const january_1 = NewYear { month: 1, day: 1 }

// Every day ends one window. For a yearly limit, that's the year so far.
pub type Window = days(Length) | months(MonthCount) | year(NewYear)

// The first day of the window that ends on this day.
pub spec fn Window.start(self, end: Int) -> Int {
  opaque

  claim end - @size_bound() < result <= end

  proof if self is :months(count) { months_fit(count, end) }
  proof if self is :year(new_year) { year_holds_day(new_year, end) }

  match self {
    :days(length) => end - length + 1
    :months(count) => start_of_months(count, end)
    :year(new_year) => min(new_year.day_in(new_year.year_of(end)), end)
  }
}

// The day after the same date `count` months earlier, or after that month if it has no such date.
spec fn start_of_months(count: MonthCount, end: Int) -> Int {
  earlier = month_of(end) - count
  if earlier < 0 { return min(first_in_calendar, end) }
  same_date = first_of(earlier) + (end - first_of(month_of(end)))
  min(same_date + 1, first_of(earlier + 1))
}

// The day on which the year of this number starts. The one before year 0 starts with the calendar.
pub spec fn NewYear.day_in(self, year: Int) -> Int {
  if year < 0 { first_in_calendar } else { first_of(12 * year + @month - 1) + @day - 1 }
}

pub spec fn NewYear.year_of(self, day: Int) -> Int {
  year = month_of(day) / 12
  if @day_in(year) <= day { year } else { year - 1 }
}

// Returns none if the calendar doesn't have that year.
fn NewYear.day_number(self, year: Int) -> Day? {
  claim if -1 <= year <= 9999 { (result else first_in_calendar) == @day_in(year) }

  date = try time.Date.of(year, @month, @day)
  proof calendar.date_is_in_its_month(date)
  date.day_number()
}

pub fn Window.first_day(self, end: Day) -> Int {
  claim result == @start(end)
  claim if self is :year(_) { result >= first_in_calendar }

  match self {
    :days(length) => end - length + 1
    :months(count) => {
      proof months_match_dates(count, end)
      earlier = time.Date.from_day_number(end).plus_months(-count) else return first_in_calendar
      earlier.day_number() + 1
    }
    :year(new_year) => {
      proof year_matches_dates(new_year, end)
      date = time.Date.from_day_number(end)
      has_begun = (date.month, date.day) >= (new_year.month, new_year.day)
      new_year.day_number(if has_begun { date.year } else { date.year - 1 }) else first_in_calendar
    }
  }
}

// Each window that ends within `ends` has all of the days from this one up to `ends`, or none.
pub fn Window.first_shared(self, ends: Span) -> Int {
  claim every end in ends.first..=ends.last { @start(end) <= result or ends.first <= @start(end) }

  prove every end in ends.first..=ends.last {
    if self is :year(_) {
      @start(end) == @start(ends.first) or ends.first < @start(end)
    } else {
      @start(end) <= @start(ends.last)
    }
  } by {
    starts_in_order(self, end, ends.last)
    if self is :year(_) { year_stays_or_passes(self, ends.first, end) }
  }

  // A year's start doesn't roll. It stays put, and then jumps past all of the days before.
  @first_day(if self is :year(_) { ends.first } else { ends.last })
}

// No window has more days than this, though there may be none with so many.
pub fn Window.size_bound(self) -> Length {
  match self {
    :days(length) => length
    :months(count) => 31 * count
    :year(_) => 31 * 12
  }
}

// The number of days in the longest window.
pub fn Window.longest(self) -> Int {
  if self is :days(length) { return length }

  // Around 1970, every fourth year was a leap year, and they never come more often than that.
  var most = 0
  for end in 0..=4 * 365 { most = max(most, end - @first_day(end) + 1) }
  most
}

// Whether these are all the days of one year of a yearly limit.
pub spec fn Window.has_year(self, year: Span) -> Bool {
  every day: Day {
    (@start(day) == year.first) == (year.first <= day <= year.last)
  }
}

// Divides the calendar into the years of a yearly limit.
pub fn Window.years(self) -> List<Span> {
  require self is :year(_)
  claim every year in result { @has_year(year) }

  // Each day is in exactly one.
  claim every day: Day {
    any year in result { year.first <= day <= year.last }
  }

  claim every i in 0..result.size, j in i + 1..result.size { result[i].last < result[j].first }

  var years = List<Span>(), last: Int = last_in_calendar
  while last >= first_in_calendar {
    // The years so far are all of those after `last`, latest first.
    invariant first_in_calendar - 1 <= last <= last_in_calendar
    invariant every year in years { @has_year(year) and last < year.first }
    invariant every day: Day {
      day <= last or any year in years { year.first <= day <= year.last }
    }

    invariant every i in 0..years.size, j in i + 1..years.size { years[j].last < years[i].first }

    first = @first_day(last)
    proof last_day_ends_year(self, Span { first, last })
    years.push(Span { first, last })
    last = first - 1
  }

  years.reversed()
}
