import ./model { fraction }

fn trip_with(sixths: [Int]) -> Trip? {
  Trip.of(Country("Peru"), sixths.map(ways => Outcome { span: none, chance: fraction(ways, 6) }))
}

test "a trip's odds have to add up to 1" {
  expect trip_with([1, 2, 3]) is not none
  expect trip_with([1, 2, 2]) is none
  expect trip_with([2, 2, 3]) is none
  expect trip_with([]) is none
}
