// Sets of days, in which a day that's added twice is there once.
import time

pub type Day = time.DayNumber

// The days from `first` to `last`, including both.
pub data Span { first: Day, last: Day } where first <= last

// The spans are in order, with gaps between them, so two sets with the same days are equal.
pub type Days { spans: List<Span> }

pub fn Days.new() -> Days { Days { spans: [] } }

pub fn Days.add(edit self, added: Span) {
  var spans = List<Span>(), pending = added
  for span in @spans {
    if span.last + 1 < pending.first {
      spans.push(span)
    } else if pending.last + 1 < span.first {
      spans.push(pending)
      pending = span
    } else {
      pending = Span { first: min(span.first, pending.first), last: max(span.last, pending.last) }
    }
  }

  spans.push(pending)
  @spans = spans
}

// Counts the set's days from `first` to `last`, including both.
pub fn Days.count(self, first: Int, last: Int) -> Int {
  @spans.sum(span => max(min(span.last, last) - max(span.first, first) + 1, 0))
}

pub fn Days.last_day(self) -> Day? { @spans.last()?.last }
