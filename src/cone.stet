// Solves linear equations along with limits, which are sums that can't be negative. Any positive
// multiple of a solution is a solution too, so the solutions make a cone.
part of linear

pub data Cone { solutions: Solutions, limits: List<Sum> }

pub spec fn is_within(limits: [Sum], vector: Vector) -> Bool {
  every limit in limits { total(limit, vector) >= 0 }
}

pub spec fn Cone.has(self, vector: Vector) -> Bool {
  @solutions.has(vector) and is_within(@limits, vector)
}

pub fn Cone.where_zero(self, sum: Sum) -> Cone {
  claim every vector: Vector {
    result.has(vector) == (@has(vector) and total(sum, vector) == 0)
  }

  Cone { solutions: @solutions.where_zero(sum), limits: @limits }
}

pub fn Cone.where_not_negative(self, sum: Sum) -> Cone {
  claim every vector: Vector {
    result.has(vector) == (@has(vector) and total(sum, vector) >= 0)
  }

  Cone { solutions: @solutions, limits: @limits + [sum] }
}

// This is positive if `sum / unit` is further from 0 in `vector` than in `best`, and on the same
// side. It's 0 if they're equal, or if `best` makes the sum 0.
pub spec fn excess(sum: Sum, unit: Sum, best: Vector, vector: Vector) -> Int {
  total(sum, best)
    * (total(sum, vector) * total(unit, best) - total(sum, best) * total(unit, vector))
}

// Of the solutions in which `unit` is positive, returns one in which `sum / unit` is nearest to 0.
pub fn Cone.nearest_zero(self, sum: Sum, unit: Sum) -> Vector? {
  claim if result is some(best) {
    @has(best) and total(unit, best) > 0 and every vector: Vector {
      if @has(vector) { excess(sum, unit, best, vector) >= 0 }
    }
  } else {
    every vector: Vector {
      if @has(vector) { total(unit, vector) <= 0 }
    }
  }

  // Without limits, a sum that can't be 0 has just one value.
  claim if result is some(best) and @limits.is_empty() {
    every vector: Vector {
      if @has(vector) { excess(sum, unit, best, vector) == 0 }
    }
  }

  best = @solutions.nearest_within(@limits, sum, unit)
  proof bound_holds(@solutions.basis, @limits, bound_of(sum, unit, best))
  best
}

// If the best solution without one limit breaks that limit, the best with it is right on it. So
// each limit at most doubles the work.
fn Solutions.nearest_within(self, limits: [Sum], sum: Sum, unit: Sum) -> Vector? {
  claim if result is some(best) {
    @has(best) and is_within(limits, best) and total(unit, best) > 0
  }

  claim is_bound(@basis, limits, bound_of(sum, unit, result))
  claim if limits.is_empty() { solves(@basis, bound_of(sum, unit, result)) }

  if limits.is_empty() {
    best = @nearest_zero(sum, unit)
    proof equation_is_bound(@basis, limits, bound_of(sum, unit, best))
    return best
  }

  loose = @nearest_within(limits[1..], sum, unit)
  if loose is some(outside) and is_negative(limits[0], outside) {
    edge = (copy self).where_zero(limits[0])
    best = edge.nearest_within(limits[1..], sum, unit)
    proof bound_holds(@basis, limits[1..], bound_of(sum, unit, loose))
    proof bound_spreads(@basis, edge.basis, limits, bound_of(sum, unit, best), outside)
    return best
  }

  loose
}

fn Solutions.nearest_zero(self, sum: Sum, unit: Sum) -> Vector? {
  claim if result is some(best) { @has(best) and total(unit, best) > 0 }
  claim solves(@basis, bound_of(sum, unit, result))

  sample = try @find_positive(unit)
  if evaluate(sum, sample).is_zero() { return sample }
  @where_zero(sum).find_positive(unit) else sample
}

fn Solutions.find_positive(self, sum: Sum) -> Vector? {
  claim if result is some(found) {
    @has(found) and total(sum, found) > 0
  } else {
    solves(@basis, form_of_sum(sum))
  }

  found = try @basis.first_where(vector => not evaluate(sum, vector).is_zero())
  if not is_negative(sum, found) { return found }
  opposite = found.map(number => number.neg())
  proof opposite_is_spanned(@basis, found, opposite, sum)
  opposite
}

pub fn Cone.is_always_zero(self, sum: Sum) -> Bool {
  claim result == every vector: Vector {
    if @has(vector) { total(sum, vector) == 0 }
  }

  @nearest_zero([], sum) is none and @nearest_zero([], times(sum, Integer.from_int(-1))) is none
}

// Whether `sum` is this multiple of the unknown `unit` in every solution.
pub spec fn Cone.settles(self, sum: Sum, unit: Size, value: Fraction) -> Bool {
  every vector: Vector {
    if @has(vector) {
      total(sum, vector) * value.denominator.value()
        == entry(vector, unit) * value.numerator.value()
    }
  }
}

// Returns the value of `sum` when the unknown `unit` is 1. Returns none if it can have several, or
// if `unit` can't be 1.
pub fn Cone.value_of(self, sum: Sum, unit: Size) -> Fraction? {
  spec can_be_one = any vector: Vector { @has(vector) and entry(vector, unit) > 0 }
  claim if result is some(value) { can_be_one and @settles(sum, unit, value) }
  claim if result is none and can_be_one {
    every value: Fraction { not @settles(sum, unit, value) }
  }

  sample = try @nearest_zero([], only(unit))
  value = Fraction.of(evaluate(sum, sample), sample[unit])
  error = times(sum, value.denominator) + times(only(unit), value.numerator.neg())
  prove every vector: Vector {
    total(error, vector)
      == total(sum, vector) * value.denominator.value()
        - entry(vector, unit) * value.numerator.value()
  }

  prove every other: Fraction {
    if @settles(sum, unit, other) { other == value }
  } by {
    is_same_quotient(other, value, total(sum, sample), entry(sample, unit))
  }

  is_settled = @is_always_zero(error)
  prove is_settled == @settles(sum, unit, value)
  if is_settled { value } else { none }
}

fn is_negative(sum: Sum, vector: Vector) -> Bool {
  claim result == (total(sum, vector) < 0)

  evaluate(sum, vector).sign() < 0
}

fn times(sum: Sum, factor: Integer) -> Sum {
  claim every vector: Vector { total(result, vector) == total(sum, vector) * factor.value() }

  var product = List<Term>()
  for at, term in sum {
    invariant every vector: Vector {
      total(product, vector) == total(sum[..at], vector) * factor.value()
    }

    product.push(Term { unknown: term.unknown, coefficient: term.coefficient.mul(factor) })
  }

  product
}
