// The row `weights[0] + weights[1] * x = y`.
fn point(x: F64, y: F64) -> Row {
  Row { factors: [1.0, x, 0.0, 0.0, 0.0, 0.0, 0.0, 0.0, 0.0], target: y }
}

fn is_line(solution: Solution, intercept: F64, slope: F64) -> Bool {
  (solution.weights[0] - intercept).abs() < 1e-9 and (solution.weights[1] - slope).abs() < 1e-9
}

test "it finds a line through points" {
  expect is_line(solve([point(1.0, 5.0), point(2.0, 7.0), point(4.0, 11.0)], []), 3.0, 2.0)
}

test "a weight that would be negative is 0" {
  expect is_line(solve([point(1.0, 6.0), point(2.0, 4.0)], []), 5.0, 0.0)
}

test "a floor pulls the line up, and never down" {
  rows = [point(1.0, 1.0), point(2.0, 2.0)]
  expect is_line(solve(rows, [point(3.0, 1.0)]), 0.0, 1.0)
  expect is_line(solve(rows, [point(3.0, 17.0)]), 0.0, 4.0)
}

test "a floor lets go once another has lifted the line over it" {
  rows = [point(1.0, 1.0), point(2.0, 2.0)]
  expect is_line(solve(rows, [point(3.0, 17.0), point(4.0, 5.0)]), 0.0, 4.0)
}

test "the walk drops an unknown once a later one has made it negative" {
  // The line through (1, 1) and (2, 4) would start at -2.
  var normal: Matrix = [[0.0; unknowns + 1]; unknowns]
  for i, (intercept, slope, target) in [(2.0, 3.0, 5.0), (3.0, 5.0, 9.0)] {
    normal[i][0] = intercept
    normal[i][1] = slope
    normal[i][unknowns] = target
  }

  expect walk_subsets(normal) is some(weights) and weights[0] == 0.0 and weights[1] == 1.8
}

test "unknowns that can stand in for each other still get an exact fit" {
  rows = [
    Row { factors: [0.0, 1.0, 0.0, 8.0, 0.0, 2.0, 0.0, 0.0, 0.0], target: 1.0 },
    Row { factors: [0.0, 0.0, 1.0, 1.0, 0.0, 0.0, 0.0, 0.0, 0.0], target: 0.0 },
    Row { factors: [0.0, 9.0, 0.0, 9.0, 1.0, 2.0, 0.0, 0.0, 0.0], target: 2.0 },
  ]

  expect solve(rows, []).loss < 1e-12
}

expect solve([], []).loss == 0.0

type Digit = Int where 0 <= it <= 9
data Sample { factors: [Digit; unknowns], target: Digit, is_floor: Bool }

fn Sample.row(self) -> Row {
  var factors = [0.0; unknowns]
  for i, digit in @factors { factors[i] = F64(digit) }
  Row { factors, target: F64(@target) }
}

// The loss is convex, so weights are the best if its slope is 0 along each one that's positive, and
// doesn't go down along the others.
test "no other weights do better" (samples: List<Sample>) {
  rows = samples.filter(sample => not sample.is_floor).map(sample => sample.row())
  floors = samples.filter(sample => sample.is_floor).map(sample => sample.row())
  weights = solve(rows, floors).weights

  for i in 0..unknowns {
    var slope = 0.0
    for sample in samples {
      var miss = -F64(sample.target)
      for j in 0..unknowns { miss += F64(sample.factors[j]) * weights[j] }
      if miss < 0.0 or not sample.is_floor { slope += miss * F64(sample.factors[i]) }
    }

    expect weights[i] >= 0.0 and slope > -1e-4
    expect slope * weights[i] < 1e-4
  }
}
