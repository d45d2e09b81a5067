import ./testing/small_plans { fraction }

fn trip_with(sixths: [Int]) -> Trip? {
  outcomes = sixths.map(ways => Outcome { span: none, chance: fraction(ways, 6) })
  Trip.of(Country("Peru"), Span { first: 0, last: 0 }, outcomes)
}

test "a trip's odds have to add up to 1" {
  expect trip_with([1, 2, 3]) is not none
  expect trip_with([1, 2, 2]) is none
  expect trip_with([2, 2, 3]) is none
  expect trip_with([]) is none
}
