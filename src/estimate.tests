import ./cluster { Machines }
import ./trial { ProblemSize }

fn setup(machines: Machines, size: ProblemSize) -> Setup { Setup { machines, size } }

// Runs of a program that takes 10 seconds to start, and shares a second for each unit of size.
fn runs(setups: [Setup]) -> List<Point> {
  setups.map(each => Point { setup: each, value: 10 + each.size / each.machines })
}

fn small_runs() -> List<Point> { runs([setup(1, 100), setup(1, 400), setup(4, 400)]) }

test "doubt grows with the distance from the measurements" {
  estimate = Estimate(small_runs(), [])
  expect estimate.doubt(setup(1, 400)) < 0.06
  expect estimate.doubt(setup(1, 400)) < estimate.doubt(setup(1, 4000))
  expect estimate.doubt(setup(1, 4000)) < estimate.doubt(setup(64, 4000))
}

test "a trial near the target teaches more than one that repeats a small run" {
  (estimate, target) = (Estimate(small_runs(), []), setup(16, 6400))
  expect estimate.after(setup(16, 1600)).doubt(target) < estimate.after(setup(1, 100)).doubt(target)
  expect estimate.after(setup(1, 100)).doubt(target) <= estimate.doubt(target)
}

test "a trial teaches what it was expected to" {
  (estimate, target) = (Estimate(small_runs(), []), setup(16, 6400))
  (repeat, larger) = (setup(4, 400), setup(16, 1600))
  after_repeat = Estimate(small_runs() + runs([repeat]), []).doubt(target)
  expect (after_repeat - estimate.after(repeat).doubt(target)).abs() < 0.02

  // A new setup can teach more than that, since it also lowers the terms' ceilings.
  after_larger = Estimate(small_runs() + runs([larger]), []).doubt(target)
  expect after_larger <= estimate.after(larger).doubt(target)
}

test "a floor that's cleared doesn't make it surer" {
  target = setup(16, 6400)
  expect Estimate(small_runs(), [Point { setup: target, value: 60 }]) == Estimate(small_runs(), [])
}

test "measurements that disagree leave scatter and doubt" {
  steady = Estimate(small_runs(), [])
  erratic = Estimate(small_runs() + [Point { setup: setup(1, 400), value: 1000 }], [])
  expect steady.scatter < 0.01 and erratic.scatter > 0.2
  expect erratic.doubt(setup(1, 400)) > 2.0 * steady.doubt(setup(1, 400))
}

test "runs with the same steps leave other steps in doubt, until one of those is tried" {
  (estimate, run) = (Estimate(small_runs(), []), setup(4, 400))
  target = Setup { ..run, steps: 1000 }
  expect estimate.doubt(run) < 0.06 and estimate.doubt(target) > 0.35
  expect estimate.after(setup(8, 400)).doubt(target) > 0.35
  expect estimate.after(Setup { ..run, steps: 10 }).doubt(target) < 0.06
}
