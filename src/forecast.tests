import random
import ./countries { Country }
import ./days { Span }
import ./groups { follow }
import ./limits { Rule }
import ./testing/forecast_model
import ./testing/small_plans { EarlyDay, Mix, SmallLimits, SmallPlan, SmallTrips, fraction }
import ./trips { Outcome }
import ./windows

fn limit_in(country: Str, allowed: limits.DayCount, length: windows.Length) -> Limit {
  Limit { rule: Rule { allowed, window: :days(length) }, countries: [Country(country)] }
}

fn sure_trip(country: Str, first: Day, last: Day) -> Trip {
  Trip.certain(Country(country), Span { first, last })
}

fn even_odds(country: Str, first: Day, last: Day) -> Trip {
  planned = Span { first, last }
  taken = Outcome { span: planned, chance: fraction(1, 2) }
  Trip.of(Country(country), planned, [taken, Outcome { ..taken, span: none }])
    else panic("the odds add up")
}

test "overlapping trips don't break a limit that their days fit in" {
  trips = [sure_trip("Peru", 1, 8), sure_trip("peru", 3, 10), sure_trip("Chile", 11, 20)]
  expect follow([limit_in("Peru", 10, 30)], trips).is_clear()
}

test "a future that breaks two limits counts once, on the earlier day" {
  forecast = follow([limit_in("Peru", 7, 30), limit_in("Peru", 5, 10)], [even_odds("Peru", 1, 9)])
  expect forecast.first_breaches() == [Breach { day: 6, chance: fraction(1, 2) }]
}

test "a trip that starts later can bring a breach forward" {
  bounds = [limit_in("Peru", 20, 30), limit_in("Chile", 2, 30)]
  expect follow(bounds, [sure_trip("Peru", 1, 25), even_odds("Chile", 5, 9)]).first_breaches()
    == [Breach { day: 7, chance: fraction(1, 2) }, Breach { day: 21, chance: fraction(1, 2) }]
}

test "a short trip can tip over a long one that began before it" {
  trips = [sure_trip("Peru", 1, 2), sure_trip("Peru", 10, 17), even_odds("Peru", 4, 4)]
  expect follow([limit_in("Peru", 10, 17)], trips).first_breaches()
    == [Breach { day: 17, chance: fraction(1, 2) }]
}

test "61 trips in one window are merged by their number of days" {
  trips = List.filled_by(61, at => even_odds("Peru", at * 5, at * 5))
  expect follow([limit_in("Peru", 30, 365)], trips).risk() == fraction(1, 2)

  // A trip that's years later doesn't keep them apart.
  later = trips + [sure_trip("Peru", 2000, 2001)]
  expect follow([limit_in("Peru", 30, 365)], later).risk() == fraction(1, 2)
}

test "100 trips over many windows are merged as their days expire" {
  trips = List.filled_by(100, at => even_odds("Peru", at * 10, at * 10))

  // Of the ways to toss 100 coins, Fibonacci's 102nd number never have two heads in a row.
  expect Chance.one().minus(follow([limit_in("Peru", 1, 11)], trips).risk())
    == Chance.parse("927372692193078999176/1267650600228229401496703205376")
}

test "a future that breaks limits in two groups counts once, even on the same day" {
  bounds = [limit_in("Peru", 2, 30), limit_in("Chile", 2, 30), limit_in("Nepal", 2, 30)]
  trips = [even_odds("Peru", 1, 9), even_odds("Chile", 1, 9), even_odds("Nepal", 5, 9)]
  expect follow(bounds, trips).first_breaches()
    == [Breach { day: 3, chance: fraction(3, 4) }, Breach { day: 7, chance: fraction(1, 8) }]
}

test "no first breach comes after one that's sure in another group" {
  bounds = [limit_in("Peru", 2, 30), limit_in("Chile", 2, 30)]
  trips = [even_odds("Peru", 1, 3), sure_trip("Chile", 5, 9), even_odds("Peru", 40, 49)]
  expect follow(bounds, trips).first_breaches()
    == [Breach { day: 3, chance: fraction(1, 2) }, Breach { day: 7, chance: fraction(1, 2) }]
}

fn expect_agreement(small: SmallPlan) {
  tally = forecast_model.tally(small)
  var expected = List<Breach>()
  for day, weight in tally.by_day {
    if weight > 0 {
      expected.push(Breach { day, chance: fraction(weight, tally.out_of) })
    }
  }

  forecast = follow(small.real_limits(), small.real_trips())
  expect forecast.first_breaches() == expected
  expect forecast.risk() == fraction(tally.by_day.sum(), tally.out_of)
  expect forecast.is_clear() == (tally.by_day.sum() == 0)
}

test "agrees with trying every combination" (
  limits: SmallLimits,
  trips: SmallTrips,
  ignored_before: EarlyDay,
) {
  expect_agreement(SmallPlan { limits, trips })
  expect_agreement(SmallPlan { limits, trips, ignored_before })
}

test "agrees with trying every combination, on crowded plans" {
  (mix, count, seed) = each(
    (Mix.windows_of_days, 1500, 1),
    (Mix.every_kind_of_limit, 1000, 3),
    (Mix.old_breaches_ignored, 1500, 5),
  )

  var rng = random.new(u64(seed))
  for _ in 0..count { expect_agreement(small_plans.crowded_plan(edit rng, mix)) }
}
