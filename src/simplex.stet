// Solves a small linear program that has several goals, in order of importance.

// The sum of each unknown times its weight may be at most this much.
pub data Constraint { weights: List<F64>, most: F64 } where most >= 0.0

// Anything smaller is taken to be rounding, so weights should be scaled to about 1.
const tolerance = 1e-11

// Returns unknowns, none of them negative, that meet the constraints. They make the weighted sum
// for the first goal as small as it can be, then that for the second without spoiling the first,
// and so on. No goal may be able to fall forever.
pub fn minimize(count: Size, goals: [List<F64>], constraints: [Constraint]) -> List<F64> {
  var tableau = Tableau(count, goals, constraints)
  for goal in 0..goals.size { tableau.pursue(goal) }

  var unknowns = List.filled(count, 0.0)
  for row, column in tableau.basis {
    if column < count { unknowns[column] = tableau.rows[row][tableau.width] }
  }

  unknowns
}

// There's a column for each unknown, one for each constraint's slack, and a last one for the
// bounds.
type Tableau {
  width: Size,            // Not counting the last column.
  rows: List<List<F64>>,  // The constraints, and then the goals.
  basis: List<Size>,      // The column that each constraint's row is solved for.
  is_barred: List<Bool>,  // Bringing in these columns would spoil an earlier goal.
}

// No bound is negative, so it can start with every unknown at 0.
fn Tableau.new(count: Size, goals: [List<F64>], constraints: [Constraint]) -> Tableau {
  width = count + constraints.size
  var rows = List<List<F64>>()
  for i, constraint in constraints {
    slacks = List.filled_by(constraints.size, j => if j == i { 1.0 } else { 0.0 })
    rows.push(constraint.weights + slacks + [constraint.most])
  }

  for goal in goals { rows.push(goal + List.filled(constraints.size + 1, 0.0)) }

  basis = List<Size>.filled_by(constraints.size, i => count + i)
  Tableau { width, rows, basis, is_barred: List.filled(width, false) }
}

fn Tableau.pursue(edit self, goal: Size) {
  costs = @basis.size + goal

  // Bland's rule can't go round in circles, but rounding could make it. The point that it has
  // reached always meets the constraints, so it's safe to stop at a number of pivots that's far
  // more than usual.
  for _ in 0..50 * @width {
    column = @entering_column(costs) else break
    row = @leaving_row(column) else break
    @pivot(row, column)
  }

  for column in 0..@width {
    if @rows[costs][column] > tolerance { @is_barred[column] = true }
  }
}

fn Tableau.entering_column(self, costs: Size) -> Size? {
  for column in 0..@width {
    if not @is_barred[column] and @rows[costs][column] < -tolerance { return column }
  }

  none
}

// Returns the constraint that's reached first as the column's unknown grows.
fn Tableau.leaving_row(self, column: Size) -> Size? {
  rows = List.filled_by(@basis.size, row => row).filter(row => @rows[row][column] > tolerance)
  try rows.min_by(row => (max(@rows[row][@width], 0.0) / @rows[row][column], @basis[row]))
}

fn Tableau.pivot(edit self, row: Size, column: Size) {
  divisor = @rows[row][column]
  solved = @rows[row].map(weight => weight / divisor)
  for edit other in @rows {
    factor = other[column]
    if factor == 0.0 { continue }
    for j, weight in solved { other[j] = difference(other[j], factor * weight) }
  }

  @rows[row] = solved
  @basis[row] = column
}

// When two numbers all but cancel, what's left is only their rounding. It mustn't be taken for a
// weight, since a pivot on it would ruin the whole tableau.
fn difference(a: F64, b: F64) -> F64 {
  if (a - b).abs() < a.abs() * 1e-10 { 0.0 } else { a - b }
}
