// The chance that a first breach comes on each day, and how two independent forecasts combine.
// sweep.stet makes the forecast for one group of limits, and groups.stet the one for them all.
part proofs/forecast

import big { Nat }
import ./chance { Chance }
import ./days { Day, last_in_calendar }
import ./futures { all_ways, breaking_ways, has_no_breach }
import ./limits { Limit }
import ./trips { Trip }

// The chance that the first breach comes on this day.
pub data Breach { day: Day, chance: Chance }

// Of the weight of all futures, `out_of`, how much has its first breach on each day.
pub type Forecast { by_day: List<MapEntry<Day, Nat>>, pub readonly out_of: Nat }
  claim @out_of.value() > 0 and every entry in @by_day { entry.value.value() > 0 }
  claim every i in 0..@by_day.size, j in i + 1..@by_day.size { @by_day[i].key < @by_day[j].key }

pub spec fn weight_until(by_day: [MapEntry<Day, Nat>], day: Int) -> Int {
  by_day.sum(entry => if entry.key <= day { entry.value.value() } else { 0 })
}

pub spec fn have_weight(by_day: Map<Day, Nat>) -> Bool {
  every _, weight in by_day { weight.value() > 0 }
}

// The weight of the futures whose first breach is on this day or before it.
pub spec fn Forecast.weight_by(self, day: Int) -> Int { weight_until(@by_day, day) }

// The weight of the futures that have had no breach by this day.
pub spec fn Forecast.clear_by(self, day: Int) -> Int { @out_of.value() - @weight_by(day) }

// For every day, the chance of a breach by then is the one that trying each combination gives.
pub spec fn Forecast.is_right_for(self, limits: [Limit], trips: [Trip]) -> Bool {
  every day: Day {
    @weight_by(day) * all_ways(trips) == breaking_ways(limits, trips, [], day) * @out_of.value()
  }
}

pub fn Forecast.of(by_day: Map<Day, Nat>, take out_of: Nat) -> Forecast {
  proved require have_weight(by_day) and out_of.value() > 0
  claim result.out_of.value() == (old out_of).value()
  claim every day: Int {
    result.weight_by(day) == weight_until(by_day.entry_list(), day)
  }

  Forecast { by_day: by_day.entry_list().sorted_by(entry => entry.key), out_of }
}

// Whether no combination has a breach. That isn't certainty, since old breaches may be ignored.
pub fn Forecast.is_clear(self) -> Bool {
  claim result == (@weight_by(last_in_calendar) == 0)

  @by_day.is_empty()
}

pub fn Forecast.risk(self) -> Chance {
  claim result.is_exactly(@weight_by(last_in_calendar), @out_of.value())

  Chance.of(@broken(), @out_of)
}

fn Forecast.broken(self) -> Nat {
  claim result.value() == @weight_by(last_in_calendar)

  var total = Nat.zero()
  for entry in @by_day { total = total.add(entry.value) }

  total
}

// The day by which every combination has a breach, if there is one.
pub fn Forecast.sure_by(self) -> Day? {
  claim if result is some(day) { @clear_by(day) == 0 }

  latest = try @by_day.last()
  if @broken().compare(@out_of) == 0 { latest.key } else { none }
}

// Lists each day on which the first breach could come, in date order.
pub fn Forecast.first_breaches(self) -> List<Breach> {
  claim every i in 0..result.size, j in i + 1..result.size { result[i].day < result[j].day }
  claim every breach in result {
    breach.chance.is_exactly(@weight_by(breach.day) - @weight_by(breach.day - 1), @out_of.value())
  }

  claim every day: Day {
    (any breach in result { breach.day == day }) == (@weight_by(day) > @weight_by(day - 1))
  }

  prove every at, entry in @by_day {
    @weight_by(entry.key) - @weight_by(entry.key - 1) == entry.value.value()
  } by {
    only_entry(@by_day, at)
  }

  @by_day.map(entry => Breach { day: entry.key, chance: Chance.of(entry.value, @out_of) })
}

// When a limit of either forecast would first be broken, if the two are independent.
pub fn Forecast.together_with(self, other: Forecast) -> Forecast {
  // A future is clear just when it's clear in both, so one that breaks both counts once.
  claim result.out_of.value() == @out_of.value() * other.out_of.value()
  claim every day: Day { result.clear_by(day) == @clear_by(day) * other.clear_by(day) }

  // Goes through the breaches of both in date order. One comes first if the other side is clear.
  var by_day = Map<Day, Nat>(), mine = 0, theirs = 0
  var my_clear = copy @out_of, their_clear = copy other.out_of
  while mine < @by_day.size or theirs < other.by_day.size {
    invariant my_clear.value() == @clear_after(mine, last_in_calendar)
    invariant their_clear.value() == other.clear_after(theirs, last_in_calendar)

    // No breach that's left on one side is before one that's done on the other.
    invariant come_first(self, mine, other, theirs) and come_first(other, theirs, self, mine)
    invariant every day: Day {
      @out_of.value() * other.out_of.value() - weight_until(by_day.entry_list(), day)
        == @clear_after(mine, day) * other.clear_after(theirs, day)
    }

    if theirs == other.by_day.size
        or (mine < @by_day.size and @by_day[mine].key <= other.by_day[theirs].key) {
      proof next_breach(self, mine, other, theirs)
      add_breach(edit by_day, @by_day[mine], edit my_clear, their_clear)
      mine += 1
    } else {
      proof next_breach(other, theirs, self, mine)
      add_breach(edit by_day, other.by_day[theirs], edit their_clear, my_clear)
      theirs += 1
    }
  }

  Forecast.of(by_day, @out_of.mul(other.out_of))
}

// Takes one side's breach out of its `clear` weight. `others` is the other side's clear weight.
fn add_breach(
  edit by_day: Map<Day, Nat>,
  breach: MapEntry<Day, Nat>,
  edit clear: Nat,
  others: Nat,
) {
  proved require have_weight(by_day) and breach.value.value() > 0
  claim have_weight(by_day) and clear.value() == (old clear).value() - breach.value.value()
  claim every day: Day {
    weight_until(by_day.entry_list(), day)
      == weight_until((old by_day).entry_list(), day)
        + if breach.key <= day { breach.value.value() * others.value() } else { 0 }
  }

  clear = clear.checked_sub(breach.value) else panic("a chance is at most 1")
  if not others.is_zero() {
    add_to_day(edit by_day, breach.key, breach.value.mul(others))
  }
}

pub fn add_to_day(edit weights: Map<Day, Nat>, found: Day, weight: Nat) {
  proved require have_weight(weights) and weight.value() > 0
  claim have_weight(weights)
  claim every day: Day {
    weight_until(weights.entry_list(), day)
      == weight_until((old weights).entry_list(), day)
        + if found <= day { weight.value() } else { 0 }
  }

  add_weight(edit weights, found, weight)
}

pub fn add_weight<K: Key + Copy>(edit weights: Map<K, Nat>, take key: K, weight: Nat) {
  edit total = weights.get_or_insert(key, Nat.zero())
  total = total.add(weight)
}
