// Follows every combination of the trips' outcomes, one trip at a time, to its first breach.
// Histories that no longer differ within any window are merged, and followed as one.
import big { Nat }
import ./chance { Chance }
import ./days { Day, Days, Span }
import ./plan { Limit, Trip }
import ./route { Check, Route }

// The chance that the first breach comes on this day.
pub data Breach { day: Day, chance: Chance }

// Each future has at most one first breach, so these chances can be added. They're in date order.
pub data Forecast { first_breaches: List<Breach> }

pub fn Forecast.is_certain_to_comply(self) -> Bool { @first_breaches.is_empty() }

pub fn Forecast.risk(self) -> Chance {
  var total = Chance.zero()
  for breach in @first_breaches { total = total.plus(breach.chance) }
  total
}

// How the trips so far turned out: the days that count toward each limit, and the first breach.
data History { present: List<Days>, first_breach: Day? }

fn History.travel(edit self, span: Span, checks: [Check?]) {
  for which, entry in checks {
    check = entry else continue
    edit present = @present[which]
    present.add(span)

    // The windows that end before this span haven't changed.
    last_day = present.last_day() else panic("a span was just added")
    if check.rule.first_breach(present, span.first, last_day) is some(day) {
      @first_breach = min(day, @first_breach else day)
    }
  }
}

// Drops what later trips can't depend on, so that histories which differ only in that are equal.
fn History.condense(edit self, checks: [Check?]) {
  for which, entry in checks {
    check = entry else continue
    match check.ahead {
      some(ahead) => @present[which].condense(check.rule.window, ahead)
      none => @present[which] = Days.new()
    }
  }
}

// A breach isn't settled while a trip that's still to come could start before it, since that trip
// could bring it forward.
fn History.settled_breach(self, next_start: Day?) -> Day? {
  day = try @first_breach
  if next_start is some(start) and start < day { none } else { day }
}

fn add_weight<K: Key + Copy>(edit weights: Map<K, Nat>, take key: K, weight: Nat) {
  edit total = weights.get_or_insert(key, Nat.zero())
  total = total.add(weight)
}

// Finds when any of these limits would first be broken.
pub fn follow(limits: [Limit], trips: [Trip]) -> Forecast {
  way = Route(limits, trips)
  start = History { present: List.filled(limits.size, Days.new()), first_breach: none }

  // A history's chance is its weight divided by `out_of`.
  var histories = Map.of_pairs([(start, Nat.from_u64(1))]), out_of = Nat.from_u64(1)
  var chances = Map<Day, Chance>()
  for at, step in way.steps {
    next_start = way.steps.get(at + 1)?.reach.first
    var open = Map<History, Nat>(), settled = Map<Day, Nat>()
    for history, weight in histories {
      for branch in step.trip.branches {
        var next = history
        if branch.span is some(span) { next.travel(span, way.checks[at]) }
        next.condense(way.checks[at])
        match next.settled_breach(next_start) {
          some(day) => add_weight(edit settled, day, weight.mul(branch.weight))
          none => add_weight(edit open, next, weight.mul(branch.weight))
        }
      }
    }

    histories = open
    out_of = out_of.mul(step.trip.out_of)
    for day, weight in settled {
      edit total = chances.get_or_insert(day, Chance.zero())
      total = total.plus(Chance.of(weight, out_of))
    }
  }

  breaches = chances.map((day, total) => Breach { day, chance: total })
  Forecast { first_breaches: breaches.sorted_by(breach => breach.day) }
}
