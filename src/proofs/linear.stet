// Why elimination keeps exactly the solutions. A vector is a combination of a basis just when it
// solves every equation that the whole basis solves. Putting it that way needs no fractions.
part of linear

// The left side of an equation. It's like a Sum, but a proof can build one of any size.
spec data Form { terms: List<FormTerm> }
spec data FormTerm { unknown: Int, coefficient: Int }

spec fn apply(form: Form, vector: [Integer]) -> Int {
  form.terms.sum(term => term.coefficient * entry(vector, term.unknown))
}

spec fn solves(basis: [Vector], form: Form) -> Bool {
  every vector in basis { apply(form, vector) == 0 }
}

spec fn spans(basis: [Vector], vector: Vector) -> Bool {
  every form: Form {
    if solves(basis, form) { apply(form, vector) == 0 }
  }
}

spec fn form_of_sum(sum: [Term]) -> Form {
  opaque

  claim every vector: Vector { apply(result, vector) == total(sum, vector) }

  Form {
    terms: sum.map(term => FormTerm {
      unknown: term.unknown,
      coefficient: term.coefficient.value(),
    }),
  }
}

spec fn form_of_entry(unknown: Int) -> Form {
  opaque

  claim every vector: Vector { apply(result, vector) == entry(vector, unknown) }

  Form { terms: [FormTerm { unknown, coefficient: 1 }] }
}

spec fn scaled(factor: Int, form: Form) -> Form {
  opaque

  decreases form.terms.size
  claim every vector: Vector { apply(result, vector) == factor * apply(form, vector) }

  first = form.terms.first() else return form
  term = FormTerm { ..first, coefficient: factor * first.coefficient }
  added(Form { terms: [term] }, scaled(factor, rest_of(form)))
}

spec fn rest_of(form: Form) -> Form {
  opaque

  require form.terms.size > 0
  claim result.terms.size == form.terms.size - 1
  claim every vector: Vector {
    apply(form, vector)
      == form.terms[0].coefficient * entry(vector, form.terms[0].unknown) + apply(result, vector)
  }

  Form { terms: form.terms[1..] }
}

spec fn added(first: Form, second: Form) -> Form {
  opaque

  claim every vector: Vector {
    apply(result, vector) == apply(first, vector) + apply(second, vector)
  }

  Form { terms: first.terms + second.terms }
}

proof fn basis_decides_sum(basis: [Vector], sum: Sum) {
  require every vector in basis { total(sum, vector) == 0 }
  claim every vector: Vector {
    if spans(basis, vector) { total(sum, vector) == 0 }
  }

  prove solves(basis, form_of_sum(sum))
}

proof fn basis_decides_entry(basis: [Vector], unknown: Int) {
  claim if every vector in basis { entry(vector, unknown) == 0 } {
    every vector: Vector {
      if spans(basis, vector) { entry(vector, unknown) == 0 }
    }
  } by {
    prove solves(basis, form_of_entry(unknown))
  }
}

proof fn basis_decides_proportion(basis: [Vector], sum: Sum, unit: Int, sample: Vector) {
  require every vector in basis { is_in_proportion(sum, unit, vector, sample) }
  claim every vector: Vector {
    if spans(basis, vector) { is_in_proportion(sum, unit, vector, sample) }
  }

  difference = added(
    scaled(entry(sample, unit), form_of_sum(sum)),
    scaled(-total(sum, sample), form_of_entry(unit)),
  )
  prove solves(basis, difference)
}

spec fn is_unit_vector(vector: Vector, unknown: Int) -> Bool {
  0 <= unknown < vector.size and every i in 0..vector.size {
    vector[i].value() == if i == unknown { 1 } else { 0 }
  }
}

proof fn unit_vectors_span(basis: [Vector], vector: Vector) {
  require basis.size == vector.size, every i in 0..basis.size { is_unit_vector(basis[i], i) }
  claim spans(basis, vector)

  prove every form: Form {
    if solves(basis, form) { apply(form, vector) == 0 }
  } by {
    first_entries_vanish(basis, form, vector, vector.size)
    prove apply_below(form, vector, vector.size) == apply(form, vector)
  }
}

// Counts only the unknowns below `end`.
spec fn apply_below(form: Form, vector: Vector, end: Int) -> Int {
  form.terms.sum(term => if term.unknown < end {
    term.coefficient * entry(vector, term.unknown)
  } else {
    0
  })
}

proof fn first_entries_vanish(basis: [Vector], form: Form, vector: Vector, end: Int) {
  require 0 <= end <= basis.size, every i in 0..basis.size { is_unit_vector(basis[i], i) }
  require solves(basis, form)
  decreases end
  claim apply_below(form, vector, end) == 0

  if end > 0 {
    first_entries_vanish(basis, form, vector, end - 1)
    one_more_entry(form, vector, basis[end - 1], end - 1)
  }
}

proof fn one_more_entry(form: Form, vector: Vector, unit: Vector, at: Int) {
  require is_unit_vector(unit, at)
  decreases form.terms.size
  claim apply_below(form, vector, at + 1)
    == apply_below(form, vector, at) + entry(vector, at) * apply(form, unit)

  if form.terms.size > 0 { one_more_entry(rest_of(form), vector, unit, at) }
}

// Whether `after` is, up to its scale, `before` less enough of `pivot` to make `sum` 0.
spec fn is_corrected(after: Vector, before: Vector, pivot: Vector, sum: Sum) -> Bool {
  after.size == before.size and every form: Form {
    (apply(form, after) == 0)
      == (apply(form, before) * total(sum, pivot) == apply(form, pivot) * total(sum, before))
  }
}

proof fn corrects(after: Vector, before: Vector, pivot: Vector, sum: Sum, scale: Int) {
  require scale != 0, after.size == before.size, pivot.size == before.size
  require every i in 0..after.size {
    after[i].value() * scale
      == before[i].value() * total(sum, pivot) - pivot[i].value() * total(sum, before)
  }

  claim is_corrected(after, before, pivot, sum)

  prove every form: Form {
    apply(form, after) * scale
      == apply(form, before) * total(sum, pivot) - apply(form, pivot) * total(sum, before)
  } by {
    is_linear(form, after, scale, before, total(sum, pivot), pivot, total(sum, before))
  }
}

proof fn is_linear(form: Form, x: Vector, a: Int, y: Vector, b: Int, z: Vector, c: Int) {
  require y.size == x.size, z.size == x.size
  require every i in 0..x.size { x[i].value() * a == y[i].value() * b - z[i].value() * c }
  decreases form.terms.size
  claim apply(form, x) * a == apply(form, y) * b - apply(form, z) * c

  if form.terms.first() is some(term) {
    is_linear(rest_of(form), x, a, y, b, z, c)
    prove entry(x, term.unknown) * a == entry(y, term.unknown) * b - entry(z, term.unknown) * c
  }
}

// Whether `after` is what's left of `before` once its vector `at` has corrected the others.
spec fn is_eliminated(before: [Vector], at: Int, after: [Vector], sum: Sum) -> Bool {
  0 <= at < before.size
    and total(sum, before[at]) != 0
    and after.size == before.size - 1
    and every i in 0..after.size {
      is_corrected(after[i], before.without(at)[i], before[at], sum)
    }
}

proof fn adds_no_solution(before: [Vector], at: Int, after: [Vector], sum: Sum, vector: Vector) {
  require is_eliminated(before, at, after, sum)
  claim if spans(after, vector) { spans(before, vector) and total(sum, vector) == 0 }

  prove solves(after, form_of_sum(sum))
  prove every form: Form {
    if solves(before, form) { solves(after, form) }
  }
}

proof fn loses_no_solution(before: [Vector], at: Int, after: [Vector], sum: Sum, vector: Vector) {
  require is_eliminated(before, at, after, sum)
  claim if spans(before, vector) and total(sum, vector) == 0 { spans(after, vector) }

  prove every form: Form {
    if spans(before, vector) and total(sum, vector) == 0 and solves(after, form) {
      apply(form, vector) == 0
    }
  } by {
    follows_pivot(before, at, after, sum, form, vector)
  }
}

// An equation that the new basis solves differs by a multiple of `sum` from one that the old did.
proof fn follows_pivot(
  before: [Vector],
  at: Int,
  after: [Vector],
  sum: Sum,
  form: Form,
  vector: Vector,
) {
  require is_eliminated(before, at, after, sum), solves(after, form), spans(before, vector)
  claim is_multiple(form, sum, vector, before[at])

  earlier =
    added(scaled(total(sum, before[at]), form), scaled(-apply(form, before[at]), form_of_sum(sum)))
  prove every i in 0..after.size {
    apply(form, after[i]) == 0 and apply(earlier, before.without(at)[i]) == 0
  }

  prove solves(before, earlier)
}
