// Which days a limit counts together.
import ./days { Day }

// No window or delay can be longer than the calendar, which has the years 0 to 9999.
pub const calendar_days = 3_652_425
pub type Length = Int where 1 <= it <= calendar_days

// Every day ends one window.
pub type Window = days(Length)

// The first day of the window that ends on this day.
pub spec fn Window.start(self, end: Int) -> Int {
  claim end - @size_bound() < result <= end

  match self {
    :days(length) => end - length + 1
  }
}

pub fn Window.first_day(self, end: Day) -> Int {
  claim result == @start(end)

  match self {
    :days(length) => end - length + 1
  }
}

// No window has more days than this.
pub fn Window.size_bound(self) -> Length {
  match self {
    :days(length) => length
  }
}

// A window's start never moves back.
pub proof fn starts_in_order(window: Window, sooner: Int, later: Int) {
  require sooner <= later
  claim window.start(sooner) <= window.start(later)
}
