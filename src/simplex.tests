fn at_most(most: F64, weights: List<F64>) -> Constraint { Constraint { weights, most } }

fn solved(goals: [List<F64>], constraints: [Constraint]) -> List<F64> {
  minimize(goals[0].size, goals, constraints).map(unknown => (unknown * 1e6).round() / 1e6)
}

test "it finds the best corner" {
  constraints = [at_most(4.0, [1.0, 0.0]), at_most(12.0, [0.0, 2.0]), at_most(18.0, [3.0, 2.0])]
  expect solved([[-3.0, -5.0]], constraints) == [2.0, 6.0]
}

test "a later goal breaks a tie, but never spoils an earlier one" {
  constraints = [at_most(10.0, [1.0, 1.0]), at_most(7.0, [1.0, 0.0])]
  expect solved([[-1.0, -1.0], [1.0, 2.0]], constraints) == [7.0, 3.0]
  expect solved([[-1.0, -1.0], [2.0, 1.0]], constraints) == [0.0, 10.0]
}

test "it doesn't go round in circles on Beale's example" {
  constraints = [
    at_most(0.0, [0.25, -60.0, -0.04, 9.0]),
    at_most(0.0, [0.5, -90.0, -0.02, 3.0]),
    at_most(1.0, [0.0, 0.0, 1.0, 0.0]),
  ]
  expect solved([[-0.75, 150.0, -0.02, 6.0]], constraints) == [0.04, 0.0, 1.0, 0.0]
}
