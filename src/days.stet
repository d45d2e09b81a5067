// Sets of days, in which a day that's added twice is there once.
import time

pub type Day = time.DayNumber

pub const last_in_calendar: Day = 2_932_896  // 9999-12-31

// The days from `first` to `last`, including both.
pub data Span { first: Day, last: Day } where first <= last

// The spans are in order, with gaps between them, so two sets with the same days are equal.
pub type Days { spans: List<Span> }

pub fn Days.new() -> Days { Days { spans: [] } }

pub fn Days.add(edit self, added: Span) {
  var spans = List<Span>(), pending = added
  for span in @spans {
    if span.last + 1 < pending.first {
      spans.push(span)
    } else if pending.last + 1 < span.first {
      spans.push(pending)
      pending = span
    } else {
      pending = Span { first: min(span.first, pending.first), last: max(span.last, pending.last) }
    }
  }

  spans.push(pending)
  @spans = spans
}

// Counts the set's days from `first` to `last`, including both.
pub fn Days.count(self, first: Int, last: Int) -> Int {
  @spans.sum(span => max(min(span.last, last) - max(span.first, first) + 1, 0))
}

pub fn Days.last_day(self) -> Day? { @spans.last()?.last }

// Takes out the days from `first` to `last`, including both.
fn Days.remove(edit self, first: Int, last: Int) {
  require first <= last

  var spans = List<Span>()
  for span in @spans {
    if span.first < first {
      spans.push(Span { first: span.first, last: min(span.last, first - 1) })
    }

    if last < span.last {
      spans.push(Span { first: max(span.first, last + 1), last: span.last })
    }
  }

  @spans = spans
}

// Forgets all that makes no difference to the windows of this size that end within `ends`, so that
// two sets which those windows can't tell apart become equal. The days in `ends` are left alone, so
// trips can still be added there.
pub fn Days.condense(edit self, window: Size, ends: Span) {
  require window > 0

  // These days are before the first window.
  @remove(Int.min_value(), ends.first - window)

  // These are in every window, so only their number matters.
  first_shared = ends.last - window + 1
  if first_shared >= ends.first { return }
  shared = @count(first_shared, ends.first - 1)
  @remove(first_shared, ends.first - 1)
  if shared > 0 {
    @add(Span { first: ends.first - shared, last: ends.first - 1 })
  }
}
