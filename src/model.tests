// A plain model of a gear train, which shares no code with the solver. It answers most questions by
// counting independent equations, in numbers small enough for an Int.
import ./fraction { Fraction }
import ./train { Link, Train }

// The coefficients of an equation whose right side is 0.
pub type Row = List<Int>

pub fn row(width: Size, terms: [(Int, Int)]) -> Row {
  var coefficients = List.filled(width, 0)
  for (unknown, coefficient) in terms { coefficients[unknown] += coefficient }
  coefficients
}

// Willis's equation for a mesh, or equal speeds for a tie.
pub fn link_row(width: Size, link: Link) -> Row {
  match link {
    :tie(tie) => row(width, [(tie.first, 1), (tie.second, -1)])
    :mesh(mesh) => {
      planet_teeth = if mesh.kind == :ring { -mesh.planet_teeth } else { mesh.planet_teeth }
      row(width, [
        (mesh.member, mesh.teeth),
        (mesh.carrier, -mesh.teeth),
        (mesh.planet, planet_teeth),
        (mesh.carrier, -planet_teeth),
      ])
    }
  }
}

pub fn speed_rows(train: Train) -> List<Row> {
  train.links.map(link => link_row(train.member_count, link)) + [row(train.member_count, [(0, 1)])]
}

// Each of these sums is 0 or more.
pub fn freewheel_rows(train: Train) -> List<Row> {
  train.freewheels.map(tie => row(train.member_count, [(tie.first, 1), (tie.second, -1)]))
}

// The unknowns are the load on each link, then the engine's torque and then the load's.
pub fn torque_rows(train: Train) -> List<Row> {
  var rows = List<Row>()
  for member in 1..train.member_count {
    outside = [train.input, train.output].map(shaft => if shaft == member { 1 } else { 0 })
    rows.push(train.links.map(link => link_row(train.member_count, link)[member]) + outside)
  }

  rows
}

// Whether every solution of `rows` makes the sum of `terms` 0.
pub fn implies(rows: [Row], terms: [(Int, Int)]) -> Bool {
  rank(copy rows + [row(rows[0].size, terms)]) == rank(rows)
}

// Returns the sum of `terms` when the unknown `unit` is 1, as a numerator and a denominator, or
// none if `rows` leave it open. They have to allow `unit` to be 1.
pub fn value(rows: [Row], terms: [(Int, Int)], unit: Int) -> (Int, Int)? {
  // The sum becomes one more unknown, and all but it and `unit` are eliminated.
  sum = rows[0].size
  var left = rows.map(given => given + [0]) + [row(sum, terms) + [-1]]
  for column in 0..sum {
    if column != unit and left.find_where(other => other[column] != 0) is some(at) {
      pivot = left.remove(at)
      eliminate(edit left, pivot, column)
    }
  }

  found = try left.first_where(other => other[sum] != 0)
  factor = found[unit].gcd(found[sum]) * found[sum].sign()
  (-found[unit] / factor, found[sum] / factor)
}

// The ends are a numerator and a denominator, or none where there's no limit.
pub data Span { low: (Int, Int)? = none, high: (Int, Int)? = none }

pub fn Span.only_value(self) -> (Int, Int)? {
  if @low == @high { @low } else { none }
}

pub fn Span.is_endless(self) -> Bool { @low is none or @high is none }

pub fn Span.nearest_zero(self) -> (Int, Int) {
  if @low is some(low) and low.0 > 0 { return low }
  if @high is some(high) and high.0 < 0 { high } else { (0, 1) }
}

// Returns the values that `unknown` can have when `unit` is `speed` and no sum in `limits` is
// negative, or none if it can have none. This is Fourier and Motzkin's elimination.
pub fn span(rows: [Row], limits: [Row], unknown: Int, unit: Int, speed: Int = 1) -> Span? {
  // A copy of the unknown is added, and all but that and `unit` are eliminated.
  last = rows[0].size
  var equations = rows.map(given => given + [0]) + [row(last + 1, [(unknown, 1), (last, -1)])]
  var left = limits.map(given => given + [0])
  for column in 0..last {
    if column != unit and equations.find_where(other => other[column] != 0) is some(at) {
      pivot = equations.remove(at)
      eliminate(edit equations, pivot, column)
      eliminate(edit left, pivot.map(number => number * pivot[column].sign()), column)
    }
  }

  for column in 0..last {
    if column != unit { left = without_unknown(left, column) }
  }

  left += equations + equations.map(equation => equation.map(number => -number))
  span_of_lines(left.map(limit => (limit[last], limit[unit] * speed)))
}

fn without_unknown(limits: [Row], column: Int) -> List<Row> {
  var left = Set.of(limits.filter(limit => limit[column] == 0))
  for floor in limits.filter(limit => limit[column] > 0) {
    var ceilings = limits.filter(limit => limit[column] < 0)
    eliminate(edit ceilings, floor, column)
    left.extend(ceilings)
  }

  left.keys()
}

// Returns the values of x for which no `slope * x + offset` is negative.
fn span_of_lines(lines: [(Int, Int)]) -> Span? {
  var found = Span {}
  for (slope, offset) in lines {
    if slope == 0 and offset < 0 { return none }
    if slope == 0 { continue }

    factor = offset.gcd(slope) * slope.sign()
    end = (-offset / factor, slope / factor)
    if slope > 0 and not is_below(end, found.low else end) { found.low = end }
    if slope < 0 and not is_below(found.high else end, end) { found.high = end }
  }

  if found.low is some(low) and found.high is some(high) and is_below(high, low) { return none }
  found
}

pub fn is_below(one: (Int, Int), other: (Int, Int)) -> Bool { one.0 * other.1 < other.0 * one.1 }

fn rank(take rows: List<Row>) -> Int {
  var left = rows, count = 0
  while left.pop() is some(pivot) {
    column = pivot.find_where(number => number != 0) else continue
    count += 1
    eliminate(edit left, pivot, column)
  }

  count
}

fn eliminate(edit rows: List<Row>, pivot: Row, column: Int) {
  for edit other in rows {
    factor = other[column]
    var common = 0
    for i, edit number in other {
      number = number * pivot[column] - pivot[i] * factor
      common = common.gcd(number)
    }

    if common > 1 {
      for edit number in other { number /= common }
    }
  }
}

// Returns the numerator and the denominator.
pub fn parts(fraction: Fraction) -> (Int, Int) {
  top = fraction.numerator.to_int() else panic("the model's numbers are small")
  bottom = fraction.denominator.to_int() else panic("the model's numbers are small")
  (top, bottom)
}

pub fn add_up(fractions: [Fraction]) -> (Int, Int) {
  var top = 0, bottom = 1
  for fraction in fractions {
    (next_top, next_bottom) = parts(fraction)
    top = top * next_bottom + next_top * bottom
    bottom *= next_bottom
    common = top.gcd(bottom)
    top /= common
    bottom /= common
  }

  (top, bottom)
}
