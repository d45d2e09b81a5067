// Exact chances, and how they're read and shown.
import big { Nat }

// A fraction from 0 to 1 in its lowest terms, so that equal chances compare as equal.
pub type Chance { pub readonly ways: Nat, pub readonly out_of: Nat }
  where not out_of.is_zero(), ways.compare(out_of) <= 0

// Whether the chance is exactly this fraction.
pub spec fn Chance.is_exactly(self, ways: Int, out_of: Int) -> Bool {
  out_of > 0 and @ways.value() * out_of == ways * @out_of.value()
}

// Whether this fraction is within the chance.
pub spec fn Chance.allows(self, ways: Int, out_of: Int) -> Bool {
  ways * @out_of.value() <= @ways.value() * out_of
}

pub fn Chance.of(ways: Nat, out_of: Nat) -> Chance {
  require not out_of.is_zero(), ways.compare(out_of) <= 0
  claim result.is_exactly(ways.value(), out_of.value())

  common = ways.gcd(out_of)
  Chance { ways: quotient(ways, common), out_of: quotient(out_of, common) }
}

pub fn Chance.zero() -> Chance {
  claim result.is_exactly(0, 1)

  Chance { ways: Nat.zero(), out_of: Nat.from_u64(1) }
}

pub fn Chance.one() -> Chance {
  claim result.is_exactly(1, 1)

  Chance { ways: Nat.from_u64(1), out_of: Nat.from_u64(1) }
}

// The library doesn't prove its `gcd`, so this checks that nothing is left over.
pub fn quotient(dividend: Nat, divisor: Nat) -> Nat {
  claim divisor.value() > 0 and result.value() * divisor.value() == dividend.value()

  division = dividend.div_rem(divisor) else panic("the divisor isn't zero")
  if not division.remainder.is_zero() { panic("the divisor is a factor") }
  division.quotient
}

pub fn Chance.is_zero(self) -> Bool { @ways.is_zero() }

pub fn Chance.is_within(self, bound: Chance) -> Bool {
  claim result == (@ways.value() * bound.out_of.value() <= bound.ways.value() * @out_of.value())

  @ways.mul(bound.out_of).compare(bound.ways.mul(@out_of)) <= 0
}

pub fn Chance.plus(self, other: Chance) -> Chance {
  claim result.is_exactly(
    @ways.value() * other.out_of.value() + other.ways.value() * @out_of.value(),
    @out_of.value() * other.out_of.value(),
  )

  Chance.of(@ways.mul(other.out_of).add(other.ways.mul(@out_of)), @out_of.mul(other.out_of))
}

// Returns none if `other` is the larger.
pub fn Chance.minus(self, other: Chance) -> Chance? {
  spec difference = @ways.value() * other.out_of.value() - other.ways.value() * @out_of.value()
  claim match result {
    some(left) => left.is_exactly(difference, @out_of.value() * other.out_of.value())
    none => difference < 0
  }

  ways = try @ways.mul(other.out_of).checked_sub(other.ways.mul(@out_of))
  Chance.of(ways, @out_of.mul(other.out_of))
}

// Writes the chances as whole numbers over one denominator, which comes second.
pub fn weights(chances: [Chance]) -> (List<Nat>, Nat) {
  claim result.0.size == chances.size and result.1.value() > 0
  claim every at, chance in chances { chance.is_exactly(result.0[at].value(), result.1.value()) }

  var common = Nat.from_u64(1)
  for chance in chances {
    common = common.mul(quotient(chance.out_of, common.gcd(chance.out_of)))
  }

  (chances.map(chance => chance.weight_out_of(common)), common)
}

fn Chance.weight_out_of(self, common: Nat) -> Nat {
  claim @ways.value() * common.value() == result.value() * @out_of.value()

  @ways.mul(quotient(common, @out_of))
}

// Reads a chance from 0 to 1 that's written as 25%, 2.5% or 1/3.
pub fn Chance.parse(text: Str) -> Chance? {
  (ways, out_of) = try parse_fraction(text)
  if out_of.is_zero() or ways.compare(out_of) > 0 { return none }
  Chance.of(ways, out_of)
}

fn parse_fraction(text: Str) -> (Nat, Nat)? {
  if text.cut('/') is (top, some(bottom)) {
    return (try Nat.parse_decimal(top), try Nat.parse_decimal(bottom))
  }

  (whole, point) = (try text.strip_suffix("%")).cut('.')
  places = point else ""
  (try Nat.parse_decimal("{whole}{places}"), Nat.from_u64(10).pow(places.size + 2))
}

type Percent = Decimal(2)

// A chance as a percentage with two places.
type Rounded = exactly(Percent) | about(Percent) | nearly_none | nearly_all

fn Chance.rounded(self) -> Rounded {
  // Only the impossible is shown as 0%, and only the certain as 100%.
  claim (result == :exactly(0)) == (@ways.value() == 0)
  claim (result == :exactly(100)) == (@ways.value() == @out_of.value())
  claim result != :about(0) and result != :about(100)
  claim match result {
    :exactly(percent) => percent.units * @out_of.value() == 10_000 * @ways.value()
    :about(percent) =>
      2 * (percent.units * @out_of.value() - 10_000 * @ways.value()).abs() <= @out_of.value()
    :nearly_none => 10_000 * @ways.value() < @out_of.value()
    :nearly_all => 10_000 * @ways.value() > 9_999 * @out_of.value()
  }

  scaled = @ways.mul(Nat.from_u64(10_000)).div_rem(@out_of) else panic("out_of isn't zero")
  hundredths = Int(scaled.quotient.to_u64() else panic("a chance is at most 1"))
  if scaled.remainder.is_zero() { return :exactly(Percent.units(hundredths)) }
  if hundredths == 0 { return :nearly_none }
  if hundredths == 9_999 { return :nearly_all }

  rounds_up = scaled.remainder.add(scaled.remainder).compare(@out_of) >= 0
  :about(Percent.units(if rounds_up { hundredths + 1 } else { hundredths }))
}

// Shows the chance as a percentage, which says so if it was rounded.
pub fn Chance.percent(self) -> Text {
  match @rounded() {
    :exactly(percent) => "{percent.text().without_trailing_zeros()}%"
    :about(percent) => "about {percent}%"
    :nearly_none => "under 0.01%"
    :nearly_all => "over 99.99%"
  }
}

// Shows the percentage, and after it the exact fraction if the percentage was rounded.
pub fn Chance.in_full(self) -> Text {
  if @rounded() is :exactly(_) { @percent() } else { "{@percent()} (exactly {@ways}/{@out_of})" }
}
