// Lemmas that keep a fraction in lowest terms.
part of fraction

proof fn combine(times: Multiples, first: Int, second: Int) {
  claim is_combination(times.first * first + times.second * second, first, second)
}

proof fn negation_combines(number: Int, first: Int, second: Int) {
  require is_combination(number, first, second)
  claim is_combination(number, -first, second)

  prove every times: Multiples {
    if number == times.first * first + times.second * second {
      is_combination(number, -first, second)
    }
  } by {
    combine(Multiples { first: -times.first, second: times.second }, -first, second)
  }
}

proof fn remainder_combines(dividend: Int, divisor: Int, quotient: Int, first: Int, second: Int) {
  require is_combination(dividend, first, second), is_combination(divisor, first, second)
  claim is_combination(dividend - quotient * divisor, first, second)

  prove every one: Multiples {
    every other: Multiples {
      if dividend == one.first * first + one.second * second
          and divisor == other.first * first + other.second * second {
        is_combination(dividend - quotient * divisor, first, second)
      }
    }
  } by {
    combine(
      Multiples {
        first: one.first - quotient * other.first,
        second: one.second - quotient * other.second,
      },
      first,
      second,
    )
  }
}

proof fn factor_cancels(factor: Int, first: Int, second: Int) {
  require factor != 0, is_combination(factor, first * factor, second * factor)
  claim is_combination(1, first, second)

  prove every times: Multiples {
    if factor == times.first * (first * factor) + times.second * (second * factor) {
      is_combination(1, first, second)
    }
  }
}
