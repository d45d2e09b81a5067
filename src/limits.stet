// A limit on the days in any window, and when a set of days breaks it.
import ./days { Day, Days, first_in_calendar }
import ./windows { Window, calendar_days }

pub type DayCount = Int where 0 <= it <= calendar_days

// At most `allowed` days in any window. Nothing before `enforced_from` is a breach, but the days
// before it still count in later windows.
pub data Rule { allowed: DayCount, window: Window, enforced_from: Day = first_in_calendar }
  where allowed < window.longest()

// Whether the rule is enforced on this day, the client is there, and its window has too many days.
pub spec fn Rule.is_broken(self, present: Days, end: Int) -> Bool {
  @enforced_from <= end and present.has(end) and present.tally(@window.start(end), end) > @allowed
}

// Returns the first day from `from` to `until` on which the rule is broken.
pub fn Rule.first_breach(self, present: Days, from: Day, until: Day) -> Day? {
  claim match result {
    some(found) => from <= found <= until
      and @is_broken(present, found)
      and every end in from..found { not @is_broken(present, end) }
    none => every end in from..=until { not @is_broken(present, end) }
  }

  var next: Int = max(from, @enforced_from)
  while present.first_from(next) is some(day) and day <= until {
    spare = @allowed - present.count(@window.first_day(day), day)
    if spare < 0 { return day }

    // A window gains at most one day each time it moves, so the spare days have to go first.
    prove every end in day..=day + spare { not @is_broken(present, end) } by {
      windows.starts_in_order(@window, day, end)
      days.tally_splits(present, @window.start(day), day, end)
      days.tally_splits(present, @window.start(day), @window.start(end) - 1, end)
    }

    next = day + spare + 1
  }

  none
}
