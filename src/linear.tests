fn sum_of(coefficients: [Int]) -> Sum {
  List.filled_by(coefficients.size, unknown => {
    Term { unknown, coefficient: Integer.from_int(coefficients[unknown]) }
  })
}

test "two equations in three unknowns settle their proportions" {
  solutions = Solutions.all(3).where_zero(sum_of([2, -3, 0])).where_zero(sum_of([0, 5, 7]))
  expect solutions.value_of(only(1), 0)?.text() == "2/3"
  expect solutions.value_of(only(2), 0)?.text() == "-10/21"
}

test "a sum can be settled though its terms aren't" {
  solutions = Solutions.all(3).where_zero(sum_of([4, -1, -1]))
  expect solutions.value_of(only(1), 0) is none
  expect solutions.value_of(sum_of([0, 1, 1]), 0) == Fraction.whole(4)
}

test "a repeated equation changes nothing, and a conflicting one leaves only zeros" {
  solutions = Solutions.all(2).where_zero(sum_of([1, -2])).where_zero(sum_of([-3, 6]))
  expect solutions.value_of(only(0), 1) == Fraction.whole(2)

  stuck = solutions.where_zero(sum_of([1, -3]))
  expect stuck.find_nonzero(0) is none
  expect stuck.value_of(only(1), 0) is none
}

test "every solution solves every equation, and each equation costs one at most" (
  equations: List<[Int; 5]>,
) {
  var solutions = Solutions.all(5)
  for equation in equations { solutions = solutions.where_zero(sum_of(equation)) }

  expect solutions.basis.size >= 5 - equations.size
  for vector in solutions.basis {
    expect vector.any(number => not number.is_zero())
    expect equations.all(equation => evaluate(sum_of(equation), vector).is_zero())
  }
}
