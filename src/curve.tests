import ./cluster { Machines }
import ./trial { ProblemSize }

fn point(machines: Machines, size: ProblemSize, value: Amount) -> Point {
  Point { setup: Setup { machines, size }, value }
}

fn Curve.is_near(self, machines: Machines, size: ProblemSize, value: F64, share: F64) -> Bool {
  (@at(Setup { machines, size }) / value - 1.0).abs() <= share
}

// A program whose work grows as size^1.5, with all four terms.
fn exact(machines: Machines, size: ProblemSize) -> F64 {
  work = F64(size).pow(1.5)
  work / F64(machines) + 0.02 * work + 200.0 + 100.0 * F64(machines).log2()
}

fn measurements() -> List<Point> {
  var points = List<Point>()
  for machines in [1, 4, 32] {
    for size in [20, 300, 2000] {
      points.push(
        point(machines, size, exact(machines, size).round().to_int() else panic("it's small"))
      )
    }
  }

  points
}

test "it recovers a known curve, and predicts beyond it" {
  curve = fit(measurements(), [])
  expect (curve.exponent - 1.5).abs() < 0.01
  expect curve.is_near(128, 50_000, exact(128, 50_000), 0.03)
}

test "from one run, it assumes that the work is linear and shared" {
  curve = fit([point(2, 100, 600)], [])
  expect curve.exponent == 1.0 and curve.is_near(4, 400, 1200.0, 0.01)
}

test "an amount that doesn't grow is fixed" {
  curve = fit([point(1, 10, 5000), point(1, 100, 5000), point(4, 100, 5000)], [])
  expect curve.is_near(8, 200, 5000.0, 0.02)
}

test "runs that give each machine the same share may be all shared or all fixed" {
  measured = [point(1, 100, 5000), point(4, 400, 5000)]
  expect fit(measured, []).is_near(4, 4000, 50_000.0, 0.01)
  expect fit(measured, [], flat).is_near(4, 4000, 5000.0, 0.01)
}

test "a slow run on more machines may be fast growth or poor scaling" {
  measured = [point(2, 500, 1250), point(8, 1000, 2500)]
  expect fit(measured, [], steep).is_near(4, 1000, 5000.0, 0.01)
  expect fit(measured, [], flat).at(Setup { machines: 4, size: 1000 }) < 2500.0
}

test "a curve that's all messages is still positive on one machine" {
  expect fit([point(3, 1, 4), point(2, 1, 1)], []).at(Setup { machines: 1, size: 1 }) == 1.0
}

test "a floor under the curve changes nothing" {
  with_floor = fit(measurements(), [point(8, 4000, 60)])
  expect with_floor == fit(measurements(), [])
}

test "a floor over the curve lifts it" {
  measured = [point(1, 100, 100)]
  expect fit(measured, []).is_near(1, 400, 400.0, 0.01)
  expect fit(measured, [point(1, 400, 1600)]).is_near(1, 400, 1600.0, 0.01)
}

test "a low floor doesn't hold down a curve that a high one lifts" {
  curve = fit([point(1, 100, 100)], [point(1, 400, 1600), point(1, 800, 900)])
  expect curve.at(Setup { machines: 1, size: 800 }) > 6000.0
}

fn after(steps: trial.Steps, size: ProblemSize, value: Amount) -> Point {
  Point { setup: Setup { machines: 1, size, steps }, value }
}

test "runs with different steps tell a start-up that grows with the size from the steps" {
  // It starts in 20 seconds, and 6 for each unit of size. A step takes a tenth for each unit.
  curve =
    fit([after(1, 10, 81), after(1, 100, 630), after(500, 10, 580), after(200, 100, 2620)], [])
  expect (curve.at(Setup { machines: 1, size: 200, steps: 50_000 }) / 1_001_220.0 - 1.0).abs()
    < 0.03
  expect curve.is_near(1, 200, 1240.0, 0.03)
}

test "runs with the same steps have no start-up, even if a floor suggests one" {
  measured = [after(10, 10, 90), after(10, 100, 720)]
  curve = fit(measured, [after(1, 100, each(1, 600))])
  expect Term.all.all(term => not term.is_startup or curve.weights[Int(term)] == 0.0)

  short = measured[1].setup
  expect (curve.at(Setup { ..short, steps: 1000 }) / curve.at(short) - 100.0).abs() < 1e-9
}

test "any points give a positive, finite curve" (
  first: Point,
  more: List<Point>,
  floors: List<Point>,
  setup: Setup,
) {
  value = fit([first] + more, floors).at(setup)
  expect value > 0.0 and value.is_finite()
}
