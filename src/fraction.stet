// Exact fractions of any size. Ratios multiply along a gear train, so no fixed width would do.
part proofs/fraction

import big { Integer }

const decimal_places = 3

// Always in lowest terms, with its sign on the numerator, so `==` compares values.
pub type Fraction { pub readonly numerator: Integer, pub readonly denominator: Integer }
  claim @denominator.value() > 0
  claim is_combination(1, @numerator.value(), @denominator.value())

spec data Multiples { first: Int, second: Int }

// Whether `number` is a multiple of `first` plus a multiple of `second`. Any factor of those two is
// then a factor of `number`.
spec fn is_combination(number: Int, first: Int, second: Int) -> Bool {
  any times: Multiples { number == times.first * first + times.second * second }
}

pub fn Fraction.of(top: Integer, bottom: Integer) -> Fraction {
  require not bottom.is_zero()
  claim result.numerator.value() * bottom.value() == top.value() * result.denominator.value()

  factor = greatest_common_factor(top, bottom)
  numerator = divide_exactly(top, factor)
  denominator = divide_exactly(bottom, factor)
  proof factor_cancels(factor.value(), numerator.value(), denominator.value())
  Fraction { numerator, denominator }
}

// Euclid's algorithm, since the library's gcd isn't proved. The factor has the sign of `bottom`.
fn greatest_common_factor(top: Integer, bottom: Integer) -> Integer {
  require not bottom.is_zero()
  claim is_combination(result.value(), top.value(), bottom.value())
  claim result.negative == bottom.negative

  var dividend = copy top, divisor = copy bottom
  proof combine(Multiples { first: 1, second: 0 }, top.value(), bottom.value())
  proof combine(Multiples { first: 0, second: 1 }, top.value(), bottom.value())
  loop {
    invariant is_combination(dividend.value(), top.value(), bottom.value())
    invariant is_combination(divisor.value(), top.value(), bottom.value())
    invariant divisor.negative == bottom.negative

    division = dividend.div_rem_floor(divisor) else panic("a divisor is never 0")
    if division.remainder.is_zero() { return divisor }
    proof remainder_combines(
      dividend.value(),
      divisor.value(),
      division.quotient.value(),
      top.value(),
      bottom.value(),
    )
    dividend = divisor
    divisor = division.remainder
  }
}

pub fn Fraction.is_negative(self) -> Bool { @numerator.negative }

pub fn Fraction.abs(self) -> Fraction {
  claim result.numerator.value() == @numerator.value().abs()
  claim result.denominator.value() == @denominator.value()

  proof negation_combines(1, @numerator.value(), @denominator.value())
  Fraction { numerator: @numerator.abs(), denominator: @denominator }
}

// Compares sizes, ignoring signs.
pub fn Fraction.is_larger_than(self, other: Fraction) -> Bool {
  claim result == is_larger(self, other)

  @numerator.abs().mul(other.denominator).compare(other.numerator.abs().mul(@denominator)) > 0
}

pub spec fn is_larger(one: Fraction, other: Fraction) -> Bool {
  one.numerator.value().abs() * other.denominator.value()
    > other.numerator.value().abs() * one.denominator.value()
}

pub spec fn Fraction.spelling(self) -> [u8] {
  top = signed_decimal(@numerator.value())
  if @denominator.value() == 1 { top } else { top + ['/'] + signed_decimal(@denominator.value()) }
}

// Writes "11/4", or "-4" for a whole number.
pub Fraction is Shown {
  fn text(self) -> Text {
    claim result == @spelling()

    top = @numerator.decimal()
    if @denominator.to_int() == 1 { top } else { "{top}/{@denominator.decimal()}" }
  }
}

// Writes "2.750". Halves are rounded away from zero.
pub fn Fraction.decimal(self) -> Text {
  scaled = @numerator.mul_int(10.pow(decimal_places))
  rounded = scaled.div_rounded(@denominator, :half_up) else panic("a denominator is never 0")
  digits = rounded.magnitude.decimal().pad_start(decimal_places + 1, '0')
  point = digits.size - decimal_places
  sign = if rounded.negative { "-" } else { "" }
  "{sign}{digits[..point]}.{digits[point..]}"
}

// The caller has to know that `factor` divides `number`.
pub fn divide_exactly(number: Integer, factor: Integer) -> Integer {
  claim factor.value() != 0 and result.value() * factor.value() == number.value()

  division = number.div_rem_truncated(factor) else panic("a factor is never 0")
  if not division.remainder.is_zero() { panic("a factor leaves no remainder") }
  division.quotient
}

// Two fractions are `==` exactly when they have the same value.
pub proof fn equals_by_value(one: Fraction, other: Fraction) {
  claim (one == other)
    == (one.numerator.value() * other.denominator.value()
      == other.numerator.value() * one.denominator.value())

  one.numerator.equals_by_value(other.numerator)
  one.denominator.equals_by_value(other.denominator)

  // If the values are equal, neither denominator can be above the other.
  if one.numerator.value() * other.denominator.value()
      == other.numerator.value() * one.denominator.value() {
    has_least_denominator(one, other.numerator.value(), other.denominator.value())
    has_least_denominator(other, one.numerator.value(), one.denominator.value())
  }
}

// Only one fraction equals `top / bottom`.
pub proof fn is_same_quotient(one: Fraction, other: Fraction, top: Int, bottom: Int) {
  require bottom != 0
  require top * one.denominator.value() == bottom * one.numerator.value()
  require top * other.denominator.value() == bottom * other.numerator.value()
  claim one == other

  equals_by_value(one, other)
}

// A fraction is in lowest terms: no smaller denominator gives the same value.
pub proof fn has_least_denominator(fraction: Fraction, top: Int, bottom: Int) {
  require bottom > 0, fraction.numerator.value() * bottom == top * fraction.denominator.value()
  claim fraction.denominator.value() <= bottom

  numerator = fraction.numerator.value()
  denominator = fraction.denominator.value()

  prove every times: Multiples {
    if 1 == times.first * numerator + times.second * denominator { denominator <= bottom }
  } by {
    // Multiplying both sides of the combination by `bottom` shows that the denominator divides it.
    prove bottom == denominator * (times.first * top + times.second * bottom)
  }
}
