// A limit on the days in any rolling window, and when a set of days breaks it.
import ./days { Day, Days }

// No window or delay can be longer than the calendar, which has the years 0 to 9999.
pub const calendar_days = 3_652_425
pub type DayCount = Int where 0 <= it <= calendar_days

// At most `allowed` days in any `window` days in a row.
pub data Rule { allowed: DayCount, window: DayCount } where allowed < window

// Whether the window that ends on this day has too many days in it.
pub spec fn Rule.is_broken(self, present: Days, end: Int) -> Bool {
  present.tally(end - @window + 1, end) > @allowed
}

// Returns the first day from `from` to `until` that ends a window with too many days in it.
pub fn Rule.first_breach(self, present: Days, from: Day, until: Day) -> Day? {
  claim match result {
    some(found) => from <= found <= until
      and @is_broken(present, found)
      and every end in from..found { not @is_broken(present, end) }
    none => every end in from..=until { not @is_broken(present, end) }
  }

  var day: Int = from
  while day <= until {
    spare = @allowed - present.count(day - @window + 1, day)
    if spare < 0 { return day }

    // A window gains at most one day each time it moves, so the spare days have to go first.
    prove every end in day..=day + spare { not @is_broken(present, end) } by {
      days.tally_splits(present, day - @window + 1, day, end)
      days.tally_splits(present, day - @window + 1, end - @window, end)
    }

    day += spare + 1
  }

  none
}

// Returns the first such day from `from` on, however late.
pub fn Rule.first_breach_from(self, present: Days, from: Day) -> Day? {
  claim if result is some(found) { from <= found and @is_broken(present, found) }
  claim every end: Day {
    if from <= end and @is_broken(present, end) { result is some(found) and found <= end }
  }

  // After the last day, a window only loses days.
  until = max(present.last_day() else from, from)
  prove every end: Day {
    if until < end and @is_broken(present, end) { @is_broken(present, until) }
  } by {
    days.tally_is_count(present, until + 1, end)
  }

  @first_breach(present, from, until)
}
