// Which days a limit counts together.
import time
import ./calendar { first_of, month_of }
import ./days { Day, first_in_calendar }

// No window or delay can be longer than the calendar, which has the years 0 to 9999.
pub const calendar_days = 3_652_425
pub type Length = Int where 1 <= it <= calendar_days
pub type MonthCount = Int where 1 <= it <= 120

// Every day ends one window.
pub type Window = days(Length) | months(MonthCount)

// The first day of the window that ends on this day.
pub spec fn Window.start(self, end: Int) -> Int {
  claim end - @size_bound() < result <= end

  match self {
    :days(length) => end - length + 1
    :months(count) => start_of_months(count, end)
  }
}

// The day after the same date `count` months earlier, or after that month if it has no such date.
spec fn start_of_months(count: MonthCount, end: Int) -> Int {
  earlier = month_of(end) - count
  if earlier < 0 { return min(first_in_calendar, end) }
  same_date = first_of(earlier) + (end - first_of(month_of(end)))
  min(same_date + 1, first_of(earlier + 1))
}

pub fn Window.first_day(self, end: Day) -> Int {
  claim result == @start(end)

  match self {
    :days(length) => end - length + 1
    :months(count) => {
      earlier = time.Date.from_day_number(end).plus_months(-count) else return first_in_calendar
      earlier.day_number() + 1
    }
  }
}

// No window has more days than this, though there may be none with so many.
pub fn Window.size_bound(self) -> Length {
  match self {
    :days(length) => length
    :months(count) => 31 * count
  }
}

// The number of days in the longest window.
pub fn Window.longest(self) -> Int {
  if self is :days(length) { return length }

  // Around 1970, every fourth year was a leap year, and they never come more often than that.
  var most = 0
  for end in 0..=4 * 365 { most = max(most, end - @first_day(end) + 1) }
  most
}

// A window's start never moves back.
pub proof fn starts_in_order(window: Window, sooner: Int, later: Int) {
  require sooner <= later
  claim window.start(sooner) <= window.start(later)
}
