// Why the slowest motion gives the ratio, and no other fraction is one.
part of verdict

// This is positive if the output turns faster in `speeds`, for the same speed of the engine.
spec fn gain(train: Train, slowest: Vector, speeds: Vector) -> Int {
  entry(slowest, train.output) * (
    entry(speeds, train.output) * entry(slowest, train.input)
      - entry(slowest, train.output) * entry(speeds, train.input)
  )
}

spec fn is_slowest(train: Train, slowest: Vector) -> Bool {
  is_motion(train, slowest) and entry(slowest, train.input) > 0 and every speeds: Vector {
    if is_motion(train, speeds) {
      gain(train, slowest, speeds) >= 0
        and (gain(train, slowest, speeds) == 0 or not train.freewheels.is_empty())
    }
  }
}

proof fn slowest_gives_ratio(train: Train, slowest: Vector, ratio: Fraction) {
  require is_slowest(train, slowest), lead(train, ratio, slowest) == 0
  claim has_ratio(train, ratio) and not can_idle(train) and ratio.numerator.value() != 0
  claim if train.freewheels.is_empty() { is_fixed_at(train, ratio) and not can_run_away(train) }

  prove every speeds: Vector {
    (lead(train, ratio, speeds) >= 0) == (gain(train, slowest, speeds) >= 0)
      and (lead(train, ratio, speeds) == 0) == (gain(train, slowest, speeds) == 0)
  } by {
    output = entry(slowest, train.output)
    prove gain(train, slowest, speeds) * ratio.denominator.value()
      == output * output * lead(train, ratio, speeds)
  }
}

proof fn ratio_is_unique(train: Train, ratio: Fraction) {
  require has_ratio(train, ratio)
  claim every other: Fraction {
    if has_ratio(train, other) { other == ratio }
  } by {
    prove every first: Vector {
      every second: Vector {
        if is_motion(train, first)
            and entry(first, train.input) > 0
            and lead(train, ratio, first) == 0
            and is_motion(train, second)
            and entry(second, train.input) > 0
            and lead(train, other, second) == 0 {
          other == ratio
        }
      }
    } by {
      each_bounds_the_other(train, ratio, other, first, second)
      is_same_quotient(other, ratio, entry(first, train.input), entry(first, train.output))
    }
  }
}

proof fn each_bounds_the_other(
  train: Train,
  one: Fraction,
  other: Fraction,
  first: Vector,
  second: Vector,
) {
  require entry(first, train.input) > 0,
    lead(train, one, first) == 0,
    lead(train, other, first) >= 0
  require entry(second, train.input) > 0,
    lead(train, other, second) == 0,
    lead(train, one, second) >= 0
  claim lead(train, other, first) == 0

  // Multiplying the two bounds together gives an equality, so neither has any slack.
  factors_match(
    entry(first, train.output) * other.numerator.value(),
    entry(second, train.output) * one.numerator.value(),
    entry(first, train.input) * other.denominator.value(),
    entry(second, train.input) * one.denominator.value(),
  )
}

proof fn factors_match(a: Int, b: Int, c: Int, d: Int) {
  require a >= c > 0, b >= d > 0, a * b == c * d
  claim a == c
}
