// A limit on the days in any rolling window, and when a set of days breaks it.
import ./days { Day, Days }

// No window or delay can be longer than the calendar, which has the years 0 to 9999.
pub const calendar_days = 3_652_425
pub type DayCount = Int where 0 <= it <= calendar_days

// At most `allowed` days in any `window` days in a row.
pub data Rule { allowed: DayCount, window: DayCount } where allowed < window

// Returns the first day from `from` to `until` that ends a window with too many days in it.
pub fn Rule.first_breach(self, present: Days, from: Day, until: Day) -> Day? {
  var day: Int = from
  while day <= until {
    spare = @allowed - present.count(day - @window + 1, day)
    if spare < 0 { return day }

    // A window gains at most one day each time it moves, so the spare days have to go first.
    day += spare + 1
  }

  none
}
