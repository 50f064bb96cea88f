// Solves linear equations whose right side is 0. Any multiple of a solution is a solution too, so
// whole numbers are enough, and nothing is ever rounded.
import big { Integer, Nat }
import ./fraction { Fraction, divide_exactly }

pub data Term { unknown: Size, coefficient: Integer }

// A sum of terms, in which an unknown may appear more than once.
pub type Sum = List<Term>

// A value for each unknown.
pub type Vector = List<Integer>

pub spec fn entry(vector: [Integer], unknown: Int) -> Int {
  if 0 <= unknown < vector.size { vector[unknown].value() } else { 0 }
}

pub spec fn total(sum: [Term], vector: [Integer]) -> Int {
  sum.sum(term => term.coefficient.value() * entry(vector, term.unknown))
}

// The sum that is just this unknown.
pub fn only(unknown: Size) -> Sum { [Term { unknown, coefficient: Integer.from_int(1) }] }

pub fn zeros(size: Size) -> Vector {
  claim result.size == size and every number in result { number.value() == 0 }

  List.filled(size, Integer.from_int(0))
}

// All the solutions of some equations, which are the combinations of the vectors in `basis`.
pub type Solutions { basis: List<Vector> }

// The solutions of no equations at all.
pub fn Solutions.all(unknown_count: Size) -> Solutions {
  basis = List.filled_by(unknown_count, unknown => {
    var vector = zeros(unknown_count)
    vector[unknown] = Integer.from_int(1)
    vector
  })

  Solutions { basis }
}

// Returns those solutions in which `sum` is 0.
pub fn Solutions.where_zero(take self, sum: Sum) -> Solutions {
  var basis = take @basis
  at = basis.find_where(vector => not evaluate(sum, vector).is_zero())
    else return Solutions { basis }

  // One vector that breaks the equation is given up, to cancel the error in each of the others.
  pivot = basis.remove(at)
  pivot_error = evaluate(sum, pivot)
  for edit vector in basis {
    error = evaluate(sum, vector)
    if error.is_zero() { continue }
    for i, edit number in vector { number = number.mul(pivot_error).sub(pivot[i].mul(error)) }
    remove_common_factor(edit vector)
  }

  Solutions { basis }
}

// Returns a solution in which `unknown` isn't 0, if there is one.
pub fn Solutions.find_nonzero(self, unknown: Size) -> Vector? {
  @basis.first_where(vector => not vector[unknown].is_zero())
}

// Returns the value of `sum` when the unknown `unit` is 1. Returns none if the equations allow
// several values, or don't allow `unit` to be 1.
pub fn Solutions.value_of(self, sum: Sum, unit: Size) -> Fraction? {
  sample = try @find_nonzero(unit)
  top = evaluate(sum, sample)
  bottom = sample[unit]
  is_settled = @basis.all(vector => evaluate(sum, vector).mul(bottom) == top.mul(vector[unit]))
  if is_settled { Fraction.of(top, bottom) } else { none }
}

pub fn evaluate(sum: Sum, vector: Vector) -> Integer {
  claim result.value() == total(sum, vector)

  var subtotal = Integer.from_int(0)
  for at, term in sum {
    invariant subtotal.value() == total(sum[..at], vector)

    subtotal = subtotal.add(term.coefficient.mul(vector[term.unknown]))
  }

  subtotal
}

// Without this, the numbers could double in length with each equation. A vector of a basis is never
// all zeros, so the factor isn't 0.
fn remove_common_factor(edit vector: Vector) {
  var common = Nat.zero()
  for number in vector { common = common.gcd(number.magnitude) }

  factor = common.to_integer()
  for edit number in vector { number = divide_exactly(number, factor) }
}
