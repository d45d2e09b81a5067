// A limit on the days in any window, and when a set of days breaks it.
import ./days { Day, Days }
import ./windows { Window, calendar_days }

pub type DayCount = Int where 0 <= it <= calendar_days

// At most `allowed` days in any window.
pub data Rule { allowed: DayCount, window: Window } where allowed < window.longest()

// Whether the window that ends on this day has too many days in it.
pub spec fn Rule.is_broken(self, present: Days, end: Int) -> Bool {
  present.tally(@window.start(end), end) > @allowed
}

// Returns the first day from `from` to `until` that ends a window with too many days in it.
pub fn Rule.first_breach(self, present: Days, from: Day, until: Day) -> Day? {
  claim match result {
    some(found) => from <= found <= until
      and @is_broken(present, found)
      and every end in from..found { not @is_broken(present, end) }
    none => every end in from..=until { not @is_broken(present, end) }
  }

  var day: Int = from
  while day <= until {
    spare = @allowed - present.count(@window.first_day(day), day)
    if spare < 0 { return day }

    // A window gains at most one day each time it moves, so the spare days have to go first.
    prove every end in day..=day + spare { not @is_broken(present, end) } by {
      windows.starts_in_order(@window, day, end)
      days.tally_splits(present, @window.start(day), day, end)
      days.tally_splits(present, @window.start(day), @window.start(end) - 1, end)
    }

    day += spare + 1
  }

  none
}

// Returns the first such day from `from` on, however late.
pub fn Rule.first_breach_from(self, present: Days, from: Day) -> Day? {
  claim if result is some(found) { from <= found and @is_broken(present, found) }
  claim every end: Day {
    if from <= end and @is_broken(present, end) { result is some(found) and found <= end }
  }

  // After the last day, a window only loses days.
  until = max(present.last_day() else from, from)
  prove every end: Day {
    if until < end and @is_broken(present, end) { @is_broken(present, until) }
  } by {
    windows.starts_in_order(@window, until, end)
  }

  @first_breach(present, from, until)
}
