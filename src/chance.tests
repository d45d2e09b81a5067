fn chance(text: Str) -> Chance { Chance.parse(text) else panic("that's a chance") }

test "a chance is a percentage or a fraction" {
  expect chance("12.5%") == chance("1/8")
  expect chance("0%") == Chance.zero()
  expect chance("100.00%") == Chance.one()
}

test "anything else isn't a chance" {
  text = each("", "%", ".%", "0.5", "50", "-5%", "100.01%", "3/2", "0/0", "1/", "1/2%", "1.2.3%")
  expect Chance.parse(text) is none
}

test "sums and comparisons are exact" {
  expect chance("10%").plus(chance("20%")) == chance("30%")
  expect Chance.one().minus(chance("1/3")) == chance("2/3")
  expect chance("1/3").minus(chance("34%")) is none
  expect chance("1/20").is_within(chance("5%"))
  expect not chance("5.0000000000000000000000001%").is_within(chance("5%"))
}

test "a rounded chance says so" {
  expect chance("1/8").in_full() == "12.5%"
  expect chance("1/3").in_full() == "about 33.33% (exactly 1/3)"
  expect chance("2/3").percent() == "about 66.67%"
  expect chance("9.995%").percent() == "about 10.00%"
}

test "only the impossible is 0%, and only the certain is 100%" {
  expect Chance.zero().percent() == "0%"
  expect chance("0.0000000000000000000000001%").percent() == "under 0.01%"
  expect chance("99.999%").percent() == "over 99.99%"
  expect Chance.one().percent() == "100%"
}
