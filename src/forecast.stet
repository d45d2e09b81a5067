// Follows every combination of the trips' outcomes, one trip at a time, to its first breach.
// Histories that no longer differ within any window are merged, and followed as one.
import big { Nat }
import ./chance { Chance }
import ./days { Day, Days, Span }
import ./futures
import ./limits { Rule }
import ./plan { Limit, Trip }

// The chance that the first breach comes on this day.
pub data Breach { day: Day, chance: Chance }

// Each future has at most one first breach, so these chances can be added. They're in date order.
pub data Forecast { first_breaches: List<Breach> }

pub fn Forecast.is_certain_to_comply(self) -> Bool { @first_breaches.is_empty() }

pub fn Forecast.risk(self) -> Chance {
  var total = Chance.zero()
  for breach in @first_breaches { total = total.plus(breach.chance) }
  total
}

// One of the limits that a trip counts toward, and its position among all the limits. After this
// trip, earlier days only matter to the windows that end in `ahead`. It's none after the last trip.
data Check { at: Size, rule: Rule, ahead: Span? = none }

// A trip that counts toward some limit.
data Step { reach: Span, trip: Trip, checks: List<Check> }

// The steps are in the order of their earliest days, so none can change a day before its own.
fn steps_of(limits: [Limit], trips: [Trip]) -> List<Step> {
  var steps = List<Step>()
  for trip in trips {
    reach = trip.reach() else continue
    var checks = List<Check>()
    for at, limit in limits {
      if limit.covers(trip.country) { checks.push(Check { at, rule: limit.rule }) }
    }

    if not checks.is_empty() { steps.push(Step { reach, trip, checks }) }
  }

  steps.sort_by(step => step.reach.first)
  for at, limit in limits { look_ahead(edit steps, at, limit.rule) }
  steps
}

// Sets `ahead` in each check of one limit.
fn look_ahead(edit steps: [Step], limit_at: Size, rule: Rule) {
  counted = steps.filter(step => step.checks.any(check => check.at == limit_at))
  reaches = counted.map(step => step.reach)
  var next = 0
  for edit step in steps {
    edit check = step.checks.first_where(each => each.at == limit_at) else continue
    next += 1
    check.ahead = reaches.get(next).map(reach => days_ahead(reach.first, rule, reaches))
  }
}

// Returns the days from `first` on which the days before it could still be part of a first breach.
// That's always on a day of some trip, which may be one that began earlier and is then tipped over.
// A trip that starts a whole window after `first` shares no window with the days before it.
fn days_ahead(first: Day, rule: Rule, reaches: [Span]) -> Span {
  var last = first
  for reach in reaches {
    if reach.first < first + rule.window { last = max(last, reach.last) }
  }

  Span { first, last }
}

// How the trips so far turned out: the days that count toward each limit, and the first breach.
data History { present: List<Days>, first_breach: Day? }

fn History.travel(edit self, span: Span, checks: [Check]) {
  for check in checks {
    edit present = @present[check.at]
    present.add(span)

    // The windows that end before this span haven't changed.
    last_day = present.last_day() else panic("a span was just added")
    if check.rule.first_breach(present, span.first, last_day) is some(day) {
      @first_breach = min(day, @first_breach else day)
    }
  }
}

// Drops what later trips can't depend on, so that histories which differ only in that are equal.
fn History.condense(edit self, checks: [Check]) {
  for check in checks {
    match check.ahead {
      some(ahead) => @present[check.at].condense(check.rule.window, ahead)
      none => @present[check.at] = Days.new()
    }
  }
}

// A breach isn't settled while a trip that's still to come could start before it, since that trip
// could bring it forward.
fn History.settled_breach(self, next_start: Day?) -> Day? {
  day = try @first_breach
  if next_start is some(start) and start < day { none } else { day }
}

fn add_weight<K: Key + Copy>(edit weights: Map<K, Nat>, take key: K, weight: Nat) {
  edit total = weights.get_or_insert(key, Nat.zero())
  total = total.add(weight)
}

// Finds when any of these limits would first be broken.
pub fn follow(limits: [Limit], trips: [Trip]) -> Forecast {
  steps = steps_of(limits, trips)
  start = History { present: List.filled(limits.size, Days.new()), first_breach: none }

  // A history's chance is its weight divided by `out_of`.
  var histories = Map.of_pairs([(start, Nat.from_u64(1))]), out_of = Nat.from_u64(1)
  var chances = Map<Day, Chance>()
  for at, step in steps {
    next_start = steps.get(at + 1)?.reach.first
    var open = Map<History, Nat>(), settled = Map<Day, Nat>()
    for history, weight in histories {
      for branch in step.trip.branches {
        var next = history
        if branch.span is some(span) { next.travel(span, step.checks) }
        next.condense(step.checks)
        match next.settled_breach(next_start) {
          some(day) => add_weight(edit settled, day, weight.mul(branch.weight))
          none => add_weight(edit open, next, weight.mul(branch.weight))
        }
      }
    }

    histories = open
    out_of = out_of.mul(step.trip.out_of)
    for day, weight in settled {
      edit total = chances.get_or_insert(day, Chance.zero())
      total = total.plus(Chance.of(weight, out_of))
    }
  }

  breaches = chances.map((day, total) => Breach { day, chance: total })
  Forecast { first_breaches: breaches.sorted_by(breach => breach.day) }
}
