fn sum_of(coefficients: [Int]) -> Sum {
  List.filled_by(coefficients.size, unknown => {
    Term { unknown, coefficient: Integer.from_int(coefficients[unknown]) }
  })
}

test "two equations in three unknowns settle their proportions" {
  solutions = Solutions.all(3).where_zero(sum_of([2, -3, 0])).where_zero(sum_of([0, 5, 7]))
  expect solutions.value_of(only(1), 0)?.text() == "2/3"
  expect solutions.value_of(only(2), 0)?.text() == "-10/21"
}

test "a sum can be settled though its terms aren't" {
  solutions = Solutions.all(3).where_zero(sum_of([4, -1, -1]))
  expect solutions.value_of(only(1), 0) is none
  expect solutions.value_of(sum_of([0, 1, 1]), 0)?.text() == "4"
}

test "a repeated equation changes nothing, and a conflicting one leaves only zeros" {
  solutions = Solutions.all(2).where_zero(sum_of([1, -2])).where_zero(sum_of([-3, 6]))
  expect solutions.value_of(only(0), 1)?.text() == "2"

  stuck = solutions.where_zero(sum_of([1, -3]))
  expect stuck.find_nonzero(0) is none
  expect stuck.value_of(only(1), 0) is none
}

test "every solution solves every equation, and each equation costs one at most" (
  equations: List<[Int; 5]>,
) {
  var solutions = Solutions.all(5)
  for equation in equations { solutions = solutions.where_zero(sum_of(equation)) }

  expect solutions.basis.size >= 5 - equations.size
  for vector in solutions.basis {
    expect vector.any(number => not number.is_zero())
    expect equations.all(equation => evaluate(sum_of(equation), vector).is_zero())
  }
}

fn cone_of(limits: [[Int; 3]]) -> Cone {
  Cone { solutions: Solutions.all(3), limits: limits.map(limit => sum_of(limit)) }
}

// Returns the value of the second unknown that's nearest to 0, when the first is 1.
fn nearest(limits: [[Int; 3]]) -> Text? {
  best = try cone_of(limits).nearest_zero(only(1), only(0))
  Fraction.of(best[1], best[0]).text()
}

test "the tightest limit decides how near a sum gets to 0" {
  expect nearest([]) == "0"
  expect nearest([[1, 2, 0], [1, -2, 0]]) == "0"
  expect nearest([[-1, 2, 0], [-2, 3, 0], [-1, 4, 0]]) == "2/3"
  expect nearest([[-1, -2, 0], [5, 1, 0]]) == "-1/2"
}

test "limits act together, and may leave no solution" {
  expect nearest([[0, 1, -1], [-3, 0, 1]]) == "3"
  expect nearest([[0, 1, -1], [-3, 0, 1], [2, -1, 0]]) is none
  expect nearest([[-1, 0, 0]]) is none
}

test "a ring of limits settles a sum, though no two of them do" {
  ring = [[0, 1, -1], [-3, 0, 1], [3, -1, 0]]
  expect cone_of(ring).value_of(only(1), 0)?.text() == "3"
  expect cone_of(ring).is_always_zero(sum_of([0, 1, -1]))

  pair = cone_of([ring[each(0..3)], ring[each(0..3)]])
  expect pair.value_of(only(1), 0) is none
  expect not pair.is_always_zero(sum_of([0, 1, -1]))
}
