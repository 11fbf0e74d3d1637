import ./samples { crashed, finished, out_of_memory, ran, timed_out, with_steps }

test "each machine pays for each minute that it began" {
  expect ran(4, 100, 10, :finished(Usage { seconds: 1, memory_mb: 1 })).cost() == 4
  expect ran(4, 100, 10, :finished(Usage { seconds: 60, memory_mb: 1 })).cost() == 4
  expect ran(4, 100, 10, :finished(Usage { seconds: 61, memory_mb: 1 })).cost() == 8
  expect ran(4, 100, 10, :out_of_memory(Stop { seconds: 600 })).cost() == 40
  expect ran(4, 100, 10, :crashed(Stop { seconds: 0 })).cost() == 0
}

test "a run of unknown length pays for its whole limit" {
  expect ran(4, 100, 10, :timed_out).cost() == 40
  expect ran(4, 100, 10, :crashed(Stop { seconds: none })).cost() == 40
  expect ran(1_000_000, 100, 525_600, :timed_out).cost() == 525_600_000_000
}

test "running out of memory rules out larger problems and fewer machines" {
  trials = [finished(1, 10, 60), out_of_memory(4, 100)]
  expect is_ruled_out_by_memory(trials, Setup { machines: 4, size: 100 })
  expect is_ruled_out_by_memory(trials, Setup { machines: 2, size: 500 })
  expect not is_ruled_out_by_memory(trials, Setup { machines: 4, size: 99 })
  expect not is_ruled_out_by_memory(trials, Setup { machines: 5, size: 100 })
}

test "if fewer machines finished the same problem, it rules out more machines instead" {
  trials = [finished(1, 100, 60), out_of_memory(4, 100)]
  expect is_ruled_out_by_memory(trials, Setup { machines: 4, size: 100 })
  expect is_ruled_out_by_memory(trials, Setup { machines: 8, size: 100 })
  expect not is_ruled_out_by_memory(trials, Setup { machines: 2, size: 100 })
}

test "a setup that ran out of memory stays ruled out, even if it has also finished" {
  expect is_ruled_out_by_memory([out_of_memory(4, 100), finished(4, 100, 60)], Setup {
    machines: 4,
    size: 100,
  })
}

test "a failure on other machines doesn't rule out those that finished as large a problem" {
  trials = [finished(1, 100, 60), out_of_memory(4, 100), finished(8, 500, 60)]
  expect not is_ruled_out_by_memory(trials, Setup { machines: 8, size: 500 })
  expect is_ruled_out_by_memory(trials, Setup { machines: 8, size: 501 })
  expect is_ruled_out_by_memory(trials, Setup { machines: 16, size: 500 })
}

test "other failures say nothing about memory" {
  trials = [timed_out(4, 100, 10), ran(4, 100, 10, :crashed(Stop { seconds: 1 }))]
  expect not is_ruled_out_by_memory(trials, Setup { machines: 4, size: 100 })
}

test "a timeout is a lower bound for as many machines on as large a problem" {
  trials = [timed_out(4, 100, 30), timed_out(4, 50, 10), finished(4, 10, 60)]
  expect minutes_too_few(trials, Setup { machines: 4, size: 200 }) == 30
  expect minutes_too_few(trials, Setup { machines: 4, size: 50 }) == 10
  expect minutes_too_few(trials, Setup { machines: 4, size: 49 }) == 0
  expect minutes_too_few(trials, Setup { machines: 8, size: 200 }) == 0
}

test "so is the time of a run that finished" {
  setup = Setup { machines: 4, size: 100 }
  expect minutes_too_few([finished(4, 100, 600)], setup) == 9
  expect minutes_too_few([finished(4, 50, 601)], setup) == 10
  expect minutes_too_few([finished(4, 101, 600), finished(2, 100, 600)], setup) == 0
}

test "an outcome is read from JSON" {
  expect json.decode_strict<Outcome>(`{"outcome":"timed_out"}`) == :timed_out
  expect json.decode_strict<Outcome>(`{"outcome":"crashed"}`) == :crashed(Stop { seconds: none })
  expect json.decode_strict<Outcome>(`{"outcome":"finished","seconds":9,"memory_mb":7}`)
    == :finished(Usage { seconds: 9, memory_mb: 7 })
  expect json.try_decode<Outcome>(`{"outcome":"finished","seconds":9}`) is none
}

test "finished runs on as many machines bound what a setup uses, from both sides" {
  trials = [
    finished(4, 10, 70, 300),
    finished(4, 50, 65, 400),
    finished(4, 800, 900, 2000),
    finished(4, 200, 250, 700),
    finished(2, 100, 5000, 9000),
  ]

  setup = Setup { machines: 4, size: 100 }
  expect most_used(trials, setup) == Usage { seconds: 70, memory_mb: 400 }
  expect enough_time_for(trials, setup) == 250 and enough_memory_for(trials, setup) == 700
  expect enough_time_for(trials, Setup { machines: 4, size: 801 }) is none
  expect enough_memory_for(trials, Setup { machines: 4, size: 801 }) is none
}

fn on_four(size: ProblemSize, steps: Steps) -> Setup { Setup { machines: 4, size, steps } }

test "a run bounds another's time only if both its size and its steps do" {
  trials = [with_steps(50, finished(4, 100, 900)), with_steps(10, finished(4, 100, 200))]
  expect enough_time_for(trials, on_four(100, 10)) == 200
  expect enough_time_for(trials, on_four(1, 11)) == 900
  expect enough_time_for(trials, on_four(1, 51)) is none
  expect enough_time_for(trials, on_four(101, 1)) is none
  expect most_used(trials, on_four(500, 9)).seconds == 1
  expect most_used(trials, on_four(500, 49)).seconds == 200
  expect most_used(trials, on_four(99, 50)).seconds == 1
}

test "a timeout says nothing of fewer steps, and only as many steps answer it" {
  late = with_steps(10, timed_out(4, 100, 30))
  expect minutes_too_few([late], on_four(100, 10)) == 30
  expect minutes_too_few([late], on_four(500, 9)) == 0
  expect minutes_after_timeouts([late, with_steps(9, finished(4, 500, 60))], 4) == 60
  expect minutes_after_timeouts([late, with_steps(10, finished(4, 100, 2000))], 4) == 0
}

test "memory ignores steps" {
  steps = each(1, 10, 100)
  trials = [with_steps(10, finished(4, 100, 60, 700)), with_steps(10, out_of_memory(8, 100))]
  expect enough_memory_for(trials, on_four(100, steps)) == 700
  expect most_used(trials, on_four(100, steps)).memory_mb == 700
  expect not is_ruled_out_by_memory(trials, on_four(100, steps))
  expect is_ruled_out_by_memory(trials, Setup { machines: 8, size: 100, steps })
}

test "crashes are only answered by a run with as many steps" {
  crashes = List.filled(2, with_steps(10, crashed(4, 100)))
  short = crashes + [with_steps(9, finished(4, 500, 60))]
  expect is_suspect(short, 4) and has_crashes_past_finished_runs(short)

  as_long = crashes + [with_steps(10, finished(4, 100, 60))]
  expect not is_suspect(as_long, 4) and not has_crashes_past_finished_runs(as_long)
}

test "a setup that crashed twice may only be tried with fewer steps" {
  crashes = [with_steps(50, crashed(4, 100)), with_steps(10, crashed(4, 100))]
  expect repeats_crashes(crashes, on_four(100, each(10, 50, 51)))
  expect not repeats_crashes(crashes, on_four(100, 9))
  expect not repeats_crashes(crashes, on_four(101, 50))
  expect not repeats_crashes(crashes[1..], on_four(100, 50))
}
