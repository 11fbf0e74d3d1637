// Least squares in nine unknowns, none of which may be negative, where some rows are only lower
// bounds.

pub const unknowns = 9

pub type Vector = [F64; unknowns]

// The equation `factors · weights = target`.
pub data Row { factors: Vector, target: F64 }

pub data Solution { weights: Vector, loss: F64 }

// Returns the weights with the least sum of squared misses. A row in `floors` only counts as
// missed while the weights fall short of its target.
pub fn solve(rows: [Row], floors: [Row]) -> Solution {
  weights = solve_equations(rows)
  var best = Solution { weights, loss: loss(rows, floors, weights) }

  // This is Newton's method: treat the floors that are missed now as equations, and move toward
  // their solution. It ends in a few rounds, once those floors stay the same.
  for _ in 0..50 {
    missed = floors.filter(floor => floor.miss(best.weights) < 0.0)
    if missed.is_empty() and best.weights == weights { break }
    best = step_toward(rows, floors, best, solve_equations(rows + missed)) else break
  }

  best
}

// Returns a better solution on the way to `goal`. The whole way may cross another floor.
fn step_toward(rows: [Row], floors: [Row], from: Solution, goal: Vector) -> Solution? {
  var share = 1.0
  for _ in 0..30 {
    var weights = from.weights
    for i in 0..unknowns { weights[i] = (1.0 - share) * weights[i] + share * goal[i] }
    next = Solution { weights, loss: loss(rows, floors, weights) }
    if next.loss < from.loss { return next }
    if share == 1.0 and weights == from.weights { break }
    share /= 2.0
  }

  none
}

fn Row.miss(self, weights: Vector) -> F64 { dot(@factors, weights) - @target }

pub fn dot(a: Vector, b: Vector) -> F64 {
  var total = 0.0
  for i in 0..unknowns { total += a[i] * b[i] }
  total
}

fn loss(rows: [Row], floors: [Row], weights: Vector) -> F64 {
  var total = 0.0
  for row in rows { total += row.miss(weights).powi(2) }
  for floor in floors { total += min(floor.miss(weights), 0.0).powi(2) }
  total
}

// The normal equations, each with its right-hand side last.
type Matrix = [[F64; unknowns + 1]; unknowns]

// Trying each subset is the surest way, but takes twice as long with every unknown past these.
const few_unknowns = 4

// The best weights are the plain least-squares solution for those of them that aren't 0, so this
// looks for that subset of the unknowns.
fn solve_equations(rows: [Row]) -> Vector {
  var normal: Matrix = [[0.0; unknowns + 1]; unknowns]
  for row in rows {
    for i in 0..unknowns {
      for j in 0..unknowns { normal[i][j] += row.factors[i] * row.factors[j] }
      normal[i][unknowns] += row.factors[i] * row.target
    }
  }

  // An unknown that's in no row has no single solution, so there's no need to try it.
  var absent = 0
  for i in 0..unknowns {
    if normal[i][i] == 0.0 { absent |= 1 << i }
  }

  if unknowns - absent.count_ones() > few_unknowns and walk_subsets(normal) is some(weights) {
    return weights
  }

  var best: Vector = [0.0; unknowns], least = loss(rows, [], best)
  for subset in 1..(1 << unknowns) {
    if (subset & absent) != 0 { continue }
    weights = solve_subset(normal, subset) else continue
    if not weights.all(weight => weight >= 0.0) { continue }
    missed = loss(rows, [], weights)
    if missed < least {
      best = weights
      least = missed
    }
  }

  best
}

// This is Murty's method: move the first misplaced unknown into or out of the subset, until there's
// none. Returns none if rounding keeps it from getting there.
fn walk_subsets(normal: Matrix) -> Vector? {
  var subset = 0
  for _ in 0..(1 << unknowns) {
    weights = try solve_subset(normal, subset)
    misplaced = first_misplaced(normal, subset, weights) else return weights
    subset ^= 1 << misplaced
  }

  none
}

// An unknown belongs outside the subset if raising it from 0 would gain nothing. It belongs inside
// if it isn't negative and meets its equation, which rounding can spoil if others can replace it.
fn first_misplaced(normal: Matrix, subset: Int, weights: Vector) -> Int? {
  for i, equation in normal {
    var slope = -equation[unknowns]
    for j in 0..unknowns { slope += equation[j] * weights[j] }

    rounding = 1e-9 * equation[unknowns].abs()
    belongs = if (subset & (1 << i)) != 0 {
      weights[i] >= 0.0 and slope.abs() <= rounding
    } else {
      slope >= -rounding
    }

    if not belongs { return i }
  }

  none
}

// Solves for the unknowns whose bits are in `subset`, by Gauss-Jordan elimination. Returns none if
// they have no single solution.
fn solve_subset(normal: Matrix, subset: Int) -> Vector? {
  var matrix = normal
  for i in 0..unknowns {
    if (subset & (1 << i)) == 0 { continue }
    pivot = matrix[i]
    if not (pivot[i] > 0.0) { return none }
    for other in 0..unknowns {
      if other == i { continue }
      ratio = matrix[other][i] / pivot[i]
      for j in 0..=unknowns { matrix[other][j] -= ratio * pivot[j] }
    }
  }

  var weights: Vector = [0.0; unknowns]
  for i in 0..unknowns {
    if (subset & (1 << i)) == 0 { continue }
    weights[i] = matrix[i][unknowns] / matrix[i][i]
  }

  weights
}
