// Sets of days, in which a day that's added twice is there once.
import time
import ./windows { Window }

pub type Day = time.DayNumber

pub const first_in_calendar: Day = -719_528  // 0000-01-01
pub const last_in_calendar: Day = 2_932_896  // 9999-12-31

// The days from `first` to `last`, including both.
pub data Span { first: Day, last: Day } where first <= last

fn Span.size(self) -> Int { @last - @first + 1 }

pub fn Span.overlap_with(self, other: Span) -> Span? {
  first = max(@first, other.first)
  last = min(@last, other.last)
  if first <= last { Span { first, last } } else { none }
}

// The spans are in order, with gaps between them, so two sets with the same days are equal.
pub type Days { spans: List<Span> }
  claim are_apart(@spans)

spec fn are_apart(spans: [Span]) -> Bool {
  every i in 0..spans.size, j in i + 1..spans.size { spans[i].last + 1 < spans[j].first }
}

spec fn covers(spans: [Span], day: Int) -> Bool {
  any span in spans { span.first <= day <= span.last }
}

pub spec fn Days.has(self, day: Int) -> Bool { covers(@spans, day) }

// Goes through the calendar from `first` to `last`, and counts each day that's in the set once.
pub spec fn Days.tally(self, first: Int, last: Int) -> Int {
  decreases last - first + 1
  claim 0 <= result <= max(last - first + 1, 0)

  if last < first {
    0
  } else {
    @tally(first, last - 1) + if @has(last) { 1 } else { 0 }
  }
}

pub fn Days.new() -> Days {
  claim every day: Int { not result.has(day) }

  Days { spans: [] }
}

// Adding the spans one at a time would copy the set for each.
pub fn Days.of(listed: [Span]) -> Days {
  claim every day: Int {
    result.has(day) == any span in listed { span.first <= day <= span.last }
  }

  sorted = listed.sorted_by(span => span.first)
  var spans = List<Span>()
  for at, span in sorted {
    invariant every done in spans, later in at..sorted.size { done.first <= sorted[later].first }
    invariant every day: Int { covers(spans, day) == covers(sorted[..at], day) }

    if spans.last() is some(latest) and span.first <= latest.last + 1 {
      spans[spans.size - 1] = Span { first: latest.first, last: max(latest.last, span.last) }
    } else {
      spans.push(span)
    }
  }

  Days { spans }
}

pub fn Days.add(edit self, added: Span) {
  claim every day: Int {
    @has(day) == ((old self).has(day) or added.first <= day <= added.last)
  }

  var spans = List<Span>(), pending = added
  for at, span in @spans {
    invariant every done in spans, later in at..@spans.size { done.last + 1 < @spans[later].first }

    if span.last + 1 < pending.first {
      spans.push(span)
    } else if pending.last + 1 < span.first {
      spans.push(pending)
      pending = span
    } else {
      pending = Span { first: min(span.first, pending.first), last: max(span.last, pending.last) }
    }
  }

  spans.push(pending)
  @spans = spans
}

// Counts the set's days from `first` to `last`, including both.
pub fn Days.count(self, first: Int, last: Int) -> Int {
  claim result == @tally(first, last)

  proof overlaps_add_up(self, first, last)
  @spans.sum(span => max(min(span.last, last) - max(span.first, first) + 1, 0))
}

// The same count, for a short part of a large set. It only looks at the spans that are in the part.
pub fn Days.count_in(self, part: Span) -> Int {
  claim result == @tally(part.first, part.last)

  from = @spans.partition_point(span => span.last < part.first)
  until = @spans.partition_point(span => span.first <= part.last)
  Days { spans: copy @spans[from..until] }.count(part.first, part.last)
}

spec fn overlap(spans: [Span], first: Int, last: Int) -> Int {
  spans.sum(span => max(min(span.last, last) - max(span.first, first) + 1, 0))
}

proof fn overlaps_add_up(days: Days, first: Int, last: Int) {
  decreases last - first + 1
  claim overlap(days.spans, first, last) == days.tally(first, last)

  if first <= last { overlaps_add_up(days, first, last - 1) }
}

// Whether a breach on this day is an old one that's ignored. With no date, none is.
pub spec fn is_ignored(day: Int, ignored_before: Day?) -> Bool {
  ignored_before is some(date) and day < date
}

// The most days in any window that ends on one of the set's days, unless that day is ignored. It
// takes one pass, however long the window is.
pub fn Days.most_in_any(self, window: Window, ignored_before: Day?) -> Int {
  claim every end: Day {
    if not is_ignored(end, ignored_before) and @has(end) {
      @tally(window.start(end), end) <= result
    }
  }

  claim result == 0 or any end: Day {
    not is_ignored(end, ignored_before) and @has(end) and @tally(window.start(end), end) == result
  }

  // `total` is the days in the spans from `oldest` to the one that the window ends in.
  var most = 0, oldest = 0, total = 0
  spec var tried: Int = first_in_calendar, fullest: Day = first_in_calendar
  for at, span in @spans {
    invariant 0 <= oldest <= at and total == size_of(@spans[oldest..at])

    // The window that ends on `fullest` holds `most`.
    invariant most == 0
      or (not is_ignored(fullest, ignored_before)
        and @has(fullest)
        and @tally(window.start(fullest), fullest) == most)

    // None that was tried in an earlier span has more.
    invariant every done in @spans[..at] { is_most_for(self, window, ignored_before, done, most) }

    total += span.size()
    spec earlier_most = most
    for end in span.first_to_try(window, ignored_before)..span.last + 1 {
      invariant 0 <= oldest <= at and total == size_of(@spans[oldest..at + 1])
      invariant every gone in 0..oldest { @spans[gone].last < window.start(tried) }
      invariant tried <= end and tried <= span.last and most >= earlier_most
      invariant every done in span.first_to_try(window, ignored_before)..end {
        @tally(window.start(done), done) <= most
      }

      first = window.first_day(end)
      proof windows.starts_in_order(window, tried, end)
      spec tried = end
      while @spans[oldest].last < first {
        invariant 0 <= oldest <= at and total == size_of(@spans[oldest..at + 1])

        total -= @spans[oldest].size()
        oldest += 1
      }

      held = total - max(first - @spans[oldest].first, 0) - (span.last - end)
      prove held == @tally(first, end) by {
        window_holds_spans(self, oldest, at, first)
        tally_splits(self, first, end, span.last)
        tally_of_run(self, end + 1, end + 1, span.last)
      }

      spec fullest = if held > most { end } else { fullest }
      most = max(most, held)
    }
  }

  prove every end: Day {
    if not is_ignored(end, ignored_before) and @has(end) { @tally(window.start(end), end) <= most }
  } by {
    fullest_was_tried(self, window, ignored_before, most, end)
  }

  most
}

// A window of days loses nothing by rolling on to the span's end. Any other can shrink on the way.
fn Span.first_to_try(self, window: Window, ignored_before: Day?) -> Day {
  first = if window is :days(_) { @last } else { @first }
  max(first, ignored_before else first)
}

spec fn is_most_for(
  days: Days,
  window: Window,
  ignored_before: Day?,
  span: Span,
  most: Int,
) -> Bool {
  every end in span.first_to_try(window, ignored_before)..=span.last {
    days.tally(window.start(end), end) <= most
  }
}

spec fn size_of(spans: [Span]) -> Int { spans.sum(span => span.size()) }

// A window that ends with span `newest` has the spans from `oldest` on, less the start of that one.
proof fn window_holds_spans(days: Days, oldest: Int, newest: Int, first: Int) {
  require 0 <= oldest <= newest < days.spans.size, first <= days.spans[oldest].last
  require every gone in 0..oldest { days.spans[gone].last < first }
  claim days.tally(first, days.spans[newest].last)
    == size_of(days.spans[oldest..newest + 1]) - max(first - days.spans[oldest].first, 0)

  spans = days.spans
  last = spans[newest].last
  overlaps_add_up(days, first, last)
  prove overlap(spans[oldest + 1..newest + 1], first, last)
    == size_of(spans[oldest + 1..newest + 1])
}

// A window of days loses nothing by rolling on to its span's end.
proof fn fullest_was_tried(days: Days, window: Window, ignored_before: Day?, most: Int, end: Day) {
  require not is_ignored(end, ignored_before), days.has(end)
  require every span in days.spans { is_most_for(days, window, ignored_before, span, most) }
  claim days.tally(window.start(end), end) <= most

  first = window.start(end)
  span = days.spans.first_where(each => each.first <= end <= each.last) else return
  last = span.last
  prove days.tally(window.start(last), last) <= most
  if window is :days(length) {
    prove window.start(last) == last - length + 1 and first == end - length + 1
    tally_of_run(days, end + 1, end + 1, last)
    tally_splits(days, first, end, last)
  }
}

// The set's first day that isn't before `from`.
pub fn Days.first_from(self, from: Int) -> Day? {
  claim if result is some(first) { from <= first and @has(first) }
  claim every day: Int {
    if from <= day and @has(day) { result is some(first) and first <= day }
  }

  // The day is usually in the last span or past it, so this beats a binary search.
  passed = @spans.find_last_where(each => each.last < from) else -1
  span = try @spans.get(passed + 1)
  max(span.first, from)
}

// Takes out the days from `first` to `last`, including both.
fn Days.remove(edit self, first: Int, last: Int) {
  require first <= last
  claim every day: Int {
    @has(day) == ((old self).has(day) and not first <= day <= last)
  }

  var spans = List<Span>()
  for span in @spans {
    if span.first < first {
      spans.push(Span { first: span.first, last: min(span.last, first - 1) })
    }

    if last < span.last {
      spans.push(Span { first: max(span.first, last + 1), last: span.last })
    }
  }

  @spans = spans
}

// Whether the day is only in windows whose breaches are ignored.
pub spec fn is_too_early(day: Int, window: Window, ignored_before: Day?) -> Bool {
  ignored_before is some(date) and day < window.start(date)
}

// Forgets all that makes no difference to the windows that end within `ends` and aren't ignored, so
// that two sets which those windows can't tell apart become equal. The days in `ends` are left
// alone, so trips can still be added there, unless they're too early for any such window.
pub fn Days.condense(edit self, window: Window, ends: Span, ignored_before: Day?) {
  claim every day: Int {
    if day >= ends.first {
      @has(day) == ((old self).has(day) and not is_too_early(day, window, ignored_before))
    }
  }

  claim every end in ends.first..=ends.last {
    is_ignored(end, ignored_before)
      or @tally(window.start(end), end) == (old self).tally(window.start(end), end)
  }

  // These days are before the first window.
  first_end = max(ends.first, ignored_before else ends.first)
  @remove(Int.min_value(), window.first_day(first_end) - 1)
  prove every end in first_end..=ends.last {
    @tally(window.start(end), end) == (old self).tally(window.start(end), end)
  } by {
    windows.starts_in_order(window, first_end, end)
  }

  // No window has just some of these, so only their number matters.
  first_shared = window.first_shared(ends)
  if first_shared >= ends.first { return }
  spec scattered = self
  @pack(first_shared, ends.first - 1)
  prove every end in ends.first..=ends.last {
    @tally(window.start(end), end) == scattered.tally(window.start(end), end)
  } by {
    if window.start(end) <= first_shared {
      same_around(self, scattered, window.start(end), first_shared, ends.first - 1, end)
    }
  }
}

// Moves the set's days from `first` to `last` together, at the end of that range.
fn Days.pack(edit self, first: Int, last: Int) {
  require first <= last
  claim @tally(first, last) == (old self).tally(first, last)
  claim every day: Int {
    if not first <= day <= last { @has(day) == (old self).has(day) }
  }

  count = @count(first, last)
  @remove(first, last)
  if count > 0 { @add(Span { first: last - count + 1, last }) }
  proof tally_of_run(self, first, last - count + 1, last)
}

pub proof fn tally_splits(days: Days, first: Int, middle: Int, last: Int) {
  require first - 1 <= middle <= last
  decreases last - middle
  claim days.tally(first, last) == days.tally(first, middle) + days.tally(middle + 1, last)

  if middle < last { tally_splits(days, first, middle, last - 1) }
}

pub proof fn tally_is_count(days: Days, first: Int, last: Int) {
  decreases last - first + 1
  claim days.tally(first, last) == range_list(first, last + 1).count(day => days.has(day))

  if first <= last { tally_is_count(days, first, last - 1) }
}

// Days can be moved about within a part of a window without changing its tally.
proof fn same_around(a: Days, b: Days, first: Int, from: Int, until: Int, last: Int) {
  require first <= from <= until <= last, a.tally(from, until) == b.tally(from, until)
  require every day in first..=last { from <= day <= until or a.has(day) == b.has(day) }
  claim a.tally(first, last) == b.tally(first, last)

  tally_splits(a, first, from - 1, last)
  tally_splits(b, first, from - 1, last)
}

proof fn tally_of_run(days: Days, first: Int, start: Int, last: Int) {
  require first <= start, every day in first..=last { days.has(day) == (day >= start) }
  decreases last - first + 1
  claim days.tally(first, last) == max(last - start + 1, 0)

  if first <= last { tally_of_run(days, first, start, last - 1) }
}
