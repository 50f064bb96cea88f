// Exact fractions of any size. Ratios multiply along a gear train, so no fixed width would do.
import big { Integer }

const decimal_places = 3

// Always in lowest terms, with its sign on the numerator, so `==` compares values.
pub type Fraction { pub readonly numerator: Integer, pub readonly denominator: Integer }
  claim @denominator.value() > 0

pub fn Fraction.of(top: Integer, bottom: Integer) -> Fraction {
  require not bottom.is_zero()
  claim result.numerator.value() * bottom.value() == top.value() * result.denominator.value()

  factor = Integer.from_sign_and_magnitude(bottom.negative, top.magnitude.gcd(bottom.magnitude))
  Fraction { numerator: divide_exactly(top, factor), denominator: divide_exactly(bottom, factor) }
}

pub fn Fraction.whole(number: Int) -> Fraction {
  claim result.numerator.value() == number and result.denominator.value() == 1

  Fraction { numerator: Integer.from_int(number), denominator: Integer.from_int(1) }
}

pub fn Fraction.is_negative(self) -> Bool { @numerator.negative }

// Writes "11/4", or "-4" for a whole number.
pub Fraction is Shown {
  fn text(self) -> Text {
    if @denominator == Integer.from_int(1) { "{@numerator}" } else { "{@numerator}/{@denominator}" }
  }
}

// Writes "2.750". Halves are rounded away from zero.
pub fn Fraction.decimal(self) -> Text {
  scaled = @numerator.mul_int(10.pow(decimal_places))
  rounded = scaled.div_rounded(@denominator, :half_up) else panic("a denominator is never 0")
  digits = rounded.magnitude.decimal().pad_start(decimal_places + 1, '0')
  point = digits.size - decimal_places
  sign = if rounded.negative { "-" } else { "" }
  "{sign}{digits[..point]}.{digits[point..]}"
}

// The caller has to know that `factor` divides `number`.
pub fn divide_exactly(number: Integer, factor: Integer) -> Integer {
  claim factor.value() != 0 and result.value() * factor.value() == number.value()

  division = number.div_rem_truncated(factor) else panic("a factor is never 0")
  if not division.remainder.is_zero() { panic("a factor leaves no remainder") }
  division.quotient
}
