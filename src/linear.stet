// Solves linear equations whose right side is 0. Any multiple of a solution is a solution too, so
// whole numbers are enough, and nothing is ever rounded.
part cone, proofs/linear, proofs/cone

import big { Integer, Nat }
import ./fraction { Fraction, divide_exactly, is_same_quotient }

pub data Term { unknown: Size, coefficient: Integer }

// A sum of terms, in which an unknown may appear more than once.
pub type Sum = List<Term>

// A value for each unknown.
pub type Vector = List<Integer>

// The most items that any list can hold.
pub const max_vector_size = 1 << 48

pub spec fn entry(vector: [Integer], unknown: Int) -> Int {
  if 0 <= unknown < vector.size { vector[unknown].value() } else { 0 }
}

pub spec fn total(sum: [Term], vector: [Integer]) -> Int {
  sum.sum(term => term.coefficient.value() * entry(vector, term.unknown))
}

// The sum that is just this unknown.
pub fn only(unknown: Size) -> Sum { [Term { unknown, coefficient: Integer.from_int(1) }] }

pub fn zeros(size: Size) -> Vector {
  claim result.size == size and every number in result { number.value() == 0 }

  List.filled(size, Integer.from_int(0))
}

// All the solutions of some equations, which are the combinations of the vectors in `basis`.
pub type Solutions { unknown_count: Size, basis: List<Vector> }
  claim every vector in @basis { vector.size == @unknown_count }

pub spec fn Solutions.has(self, vector: Vector) -> Bool {
  vector.size == @unknown_count and spans(@basis, vector)
}

// The solutions of no equations at all.
pub fn Solutions.all(unknown_count: Size) -> Solutions {
  claim every vector: Vector { result.has(vector) == (vector.size == unknown_count) }

  basis = List.filled_by(unknown_count, unknown => unit_vector(unknown_count, unknown))
  prove every vector: Vector {
    if vector.size == unknown_count { spans(basis, vector) }
  } by {
    unit_vectors_span(basis, vector)
  }

  Solutions { unknown_count, basis }
}

fn unit_vector(size: Size, unknown: Size) -> Vector {
  claim result.size == size and is_unit_vector(result, unknown)

  var vector = zeros(size)
  vector[unknown] = Integer.from_int(1)
  vector
}

// Returns those solutions in which `sum` is 0.
pub fn Solutions.where_zero(take self, sum: Sum) -> Solutions {
  claim every vector: Vector {
    result.has(vector) == (@has(vector) and total(sum, vector) == 0)
  }

  claim adds_only(@basis, result.basis, sum)

  Solutions { unknown_count, basis: vectors } = take self
  var basis = vectors
  spec given = basis
  at = basis.find_where(vector => not evaluate(sum, vector).is_zero()) else {
    proof basis_decides_sum(basis, sum)
    return Solutions { unknown_count, basis }
  }

  // One vector that breaks the equation is given up, to cancel the error in each of the others.
  pivot = basis.remove(at)
  pivot_error = evaluate(sum, pivot)
  spec others = basis
  for done, edit vector in basis {
    invariant every i in 0..done { is_corrected(basis[i], others[i], pivot, sum) }

    cancel_error(edit vector, sum, pivot, pivot_error)
  }

  prove every vector: Vector {
    spans(basis, vector) == (spans(given, vector) and total(sum, vector) == 0)
  } by {
    adds_no_solution(given, at, basis, sum, vector)
    loses_no_solution(given, at, basis, sum, vector)
  }

  proof elimination_adds_only(given, at, basis, sum)
  Solutions { unknown_count, basis }
}

// Combines `vector` with enough of `pivot` to make `sum` 0.
fn cancel_error(edit vector: Vector, sum: Sum, pivot: Vector, pivot_error: Integer) {
  proved require pivot.size == vector.size
  proved require pivot_error.value() == total(sum, pivot) and pivot_error.value() != 0
  claim is_corrected(vector, old vector, pivot, sum)

  error = evaluate(sum, vector)
  if error.is_zero() { return }

  for i, edit number in vector {
    invariant every j in 0..i {
      vector[j].value()
        == (old vector)[j].value() * pivot_error.value() - pivot[j].value() * error.value()
    }

    number = number.mul(pivot_error).sub(pivot[i].mul(error))
  }

  _factor = remove_common_factor(edit vector)
  proof corrects(vector, old vector, pivot, sum, _factor.value())
}

// Returns a solution in which `unknown` isn't 0, if there is one.
pub fn Solutions.find_nonzero(self, unknown: Size) -> Vector? {
  claim if result is some(found) {
    @has(found) and entry(found, unknown) != 0
  } else {
    every vector: Vector {
      if @has(vector) { entry(vector, unknown) == 0 }
    }
  }

  proof basis_decides_entry(@basis, unknown)
  @basis.first_where(vector => not vector[unknown].is_zero())
}

// Whether `sum` is the same multiple of the unknown `unit` in both vectors.
pub spec fn is_in_proportion(sum: [Term], unit: Int, one: Vector, other: Vector) -> Bool {
  total(sum, one) * entry(other, unit) == total(sum, other) * entry(one, unit)
}

// Returns the value of `sum` when the unknown `unit` is 1. Returns none if the equations allow
// several values, or don't allow `unit` to be 1.
pub fn Solutions.value_of(self, sum: Sum, unit: Size) -> Fraction? {
  claim if result is some(value) {
    every vector: Vector {
      if @has(vector) {
        total(sum, vector) * value.denominator.value()
          == entry(vector, unit) * value.numerator.value()
      }
    }
  }

  claim if result is none {
    (every vector: Vector {
      if @has(vector) { entry(vector, unit) == 0 }
    })
      or any one: Vector {
        any other: Vector {
          @has(one) and @has(other) and not is_in_proportion(sum, unit, one, other)
        }
      }
  }

  sample = try @find_nonzero(unit)
  top = evaluate(sum, sample)
  bottom = sample[unit]
  is_settled =
    @basis.all(vector => evaluate(sum, vector).mul(bottom).compare(top.mul(vector[unit])) == 0)
  if not is_settled { return none }
  proof basis_decides_proportion(@basis, sum, unit, sample)
  Fraction.of(top, bottom)
}

pub fn evaluate(sum: Sum, vector: Vector) -> Integer {
  claim result.value() == total(sum, vector)

  var subtotal = Integer.from_int(0)
  for at, term in sum {
    invariant subtotal.value() == total(sum[..at], vector)

    subtotal = subtotal.add(term.coefficient.mul(vector[term.unknown]))
  }

  subtotal
}

// Without this, the numbers could double in length with each equation. Returns the factor.
fn remove_common_factor(edit vector: Vector) -> Integer {
  claim result.value() != 0 and vector.size == old vector.size
  claim every i in 0..vector.size {
    vector[i].value() * result.value() == (old vector)[i].value()
  }

  var common = Nat.zero()
  for number in vector { common = common.gcd(number.magnitude) }
  if common.is_zero() { panic("a vector of a basis is never all zeros") }

  factor = common.to_integer()
  for i, edit number in vector {
    invariant every j in 0..i {
      vector[j].value() * factor.value() == (old vector)[j].value()
    }

    number = divide_exactly(number, factor)
  }

  factor
}
