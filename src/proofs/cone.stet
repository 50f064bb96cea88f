// Why the search within limits misses nothing. A form can't be negative if the equations make it
// equal to one that the limits keep from being negative, and each step of the search builds one.
part of linear

// The form whose never being negative shows that `best` is the right answer.
spec fn bound_of(sum: Sum, unit: Sum, best: Vector?) -> Form {
  opaque

  claim every vector: Vector {
    apply(result, vector)
      == if best is some(found) { excess(sum, unit, found, vector) } else { -total(unit, vector) }
  }

  found = best else return scaled(-1, form_of_sum(unit))
  scaled(
    total(sum, found),
    added(
      scaled(total(unit, found), form_of_sum(sum)),
      scaled(-total(sum, found), form_of_sum(unit)),
    ),
  )
}

spec data Reason { scale: Int, slack: Form }

spec fn is_reason(basis: [Vector], limits: [Sum], form: Form, reason: Reason) -> Bool {
  reason.scale > 0
    and (every vector in basis {
      reason.scale * apply(form, vector) == apply(reason.slack, vector)
    })
    and every vector: Vector {
      if is_within(limits, vector) { apply(reason.slack, vector) >= 0 }
    }
}

spec fn is_bound(basis: [Vector], limits: [Sum], form: Form) -> Bool {
  opaque

  any reason: Reason { is_reason(basis, limits, form, reason) }
}

// The equation that a reason relies on.
spec fn gap(form: Form, reason: Reason) -> Form {
  opaque

  claim every vector: Vector {
    apply(result, vector) == reason.scale * apply(form, vector) - apply(reason.slack, vector)
  }

  added(scaled(reason.scale, form), scaled(-1, reason.slack))
}

proof fn bound_holds(basis: [Vector], limits: [Sum], form: Form) {
  require is_bound(basis, limits, form)
  claim every vector: Vector {
    if spans(basis, vector) and is_within(limits, vector) { apply(form, vector) >= 0 }
  } by {
    prove every reason: Reason {
      if is_reason(basis, limits, form, reason) { apply(form, vector) >= 0 }
    } by {
      prove solves(basis, gap(form, reason))
    }
  }
}

proof fn equation_is_bound(basis: [Vector], limits: [Sum], form: Form) {
  require solves(basis, form)
  claim is_bound(basis, limits, form)

  prove is_reason(basis, limits, form, Reason { scale: 1, slack: Form { terms: [] } })
}

// A bound on the edge of the first limit holds inside it too, if it's 0 or less somewhere outside.
proof fn bound_spreads(
  basis: [Vector],
  edge: [Vector],
  limits: [Sum],
  form: Form,
  outside: Vector,
) {
  require limits.size > 0, adds_only(basis, edge, limits[0]), is_bound(edge, limits[1..], form)
  require spans(basis, outside), is_within(limits[1..], outside)
  require total(limits[0], outside) < 0, apply(form, outside) <= 0
  claim is_bound(basis, limits, form)

  prove every reason: Reason {
    if is_reason(edge, limits[1..], form, reason) { is_bound(basis, limits, form) }
  } by {
    depth = -total(limits[0], outside)
    weight = -apply(gap(form, reason), outside)
    slack = added(scaled(depth, reason.slack), scaled(weight, form_of_sum(limits[0])))
    prove solves(edge, gap(form, reason))
    prove every vector in basis {
      depth * reason.scale * apply(form, vector) == apply(slack, vector)
    } by {
      prove spans(basis, vector)
      prove is_multiple(gap(form, reason), limits[0], vector, outside)
    }

    prove is_reason(basis, limits, form, Reason { scale: depth * reason.scale, slack })
  }
}

// Whether the form is the same multiple of `sum` in both vectors.
spec fn is_multiple(form: Form, sum: Sum, one: Vector, other: Vector) -> Bool {
  apply(form, one) * total(sum, other) == apply(form, other) * total(sum, one)
}

// Whether each equation that `after` solves is just a multiple of `sum`, in what `before` spans.
spec fn adds_only(before: [Vector], after: [Vector], sum: Sum) -> Bool {
  opaque

  every form: Form {
    every one: Vector {
      every other: Vector {
        if solves(after, form) and spans(before, one) and spans(before, other) {
          is_multiple(form, sum, one, other)
        }
      }
    }
  }
}

proof fn elimination_adds_only(before: [Vector], at: Int, after: [Vector], sum: Sum) {
  require is_eliminated(before, at, after, sum)
  claim adds_only(before, after, sum)

  prove every form: Form {
    every one: Vector {
      every other: Vector {
        if solves(after, form) and spans(before, one) and spans(before, other) {
          is_multiple(form, sum, one, other)
        }
      }
    }
  } by {
    follows_pivot(before, at, after, sum, form, one)
    follows_pivot(before, at, after, sum, form, other)
  }
}

proof fn opposite_is_spanned(basis: [Vector], vector: Vector, opposite: Vector, sum: Sum) {
  require spans(basis, vector), opposite.size == vector.size
  require every i in 0..vector.size { opposite[i].value() == -vector[i].value() }
  claim spans(basis, opposite) and total(sum, opposite) == -total(sum, vector)

  prove every form: Form { apply(form, opposite) == -apply(form, vector) }
}
