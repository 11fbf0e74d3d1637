import ./samples { finished, out_of_memory, ran, timed_out }

test "each machine pays for each minute that it began" {
  expect ran(4, 100, 10, :finished(Usage { seconds: 1, memory_mb: 1 })).cost() == 4
  expect ran(4, 100, 10, :finished(Usage { seconds: 60, memory_mb: 1 })).cost() == 4
  expect ran(4, 100, 10, :finished(Usage { seconds: 61, memory_mb: 1 })).cost() == 8
  expect ran(4, 100, 10, :out_of_memory(Stop { seconds: 600 })).cost() == 40
  expect ran(4, 100, 10, :crashed(Stop { seconds: 0 })).cost() == 0
}

test "a run of unknown length pays for its whole limit" {
  expect ran(4, 100, 10, :timed_out).cost() == 40
  expect ran(4, 100, 10, :crashed(Stop { seconds: none })).cost() == 40
  expect ran(1_000_000, 100, 525_600, :timed_out).cost() == 525_600_000_000
}

test "running out of memory rules out larger problems and fewer machines" {
  trials = [finished(1, 10, 60), out_of_memory(4, 100)]
  expect lacks_memory(trials, Setup { machines: 4, size: 100 })
  expect lacks_memory(trials, Setup { machines: 2, size: 500 })
  expect not lacks_memory(trials, Setup { machines: 4, size: 99 })
  expect not lacks_memory(trials, Setup { machines: 5, size: 100 })
}

test "if fewer machines finished the same problem, it rules out more machines instead" {
  trials = [finished(1, 100, 60), out_of_memory(4, 100)]
  expect lacks_memory(trials, Setup { machines: 4, size: 100 })
  expect lacks_memory(trials, Setup { machines: 8, size: 100 })
  expect not lacks_memory(trials, Setup { machines: 2, size: 100 })
}

test "a setup that ran out of memory stays ruled out, even if it has also finished" {
  expect lacks_memory([out_of_memory(4, 100), finished(4, 100, 60)], Setup {
    machines: 4,
    size: 100,
  })
}

test "a failure on other machines doesn't rule out those that finished as large a problem" {
  trials = [finished(1, 100, 60), out_of_memory(4, 100), finished(8, 500, 60)]
  expect not lacks_memory(trials, Setup { machines: 8, size: 500 })
  expect lacks_memory(trials, Setup { machines: 8, size: 501 })
  expect lacks_memory(trials, Setup { machines: 16, size: 500 })
}

test "other failures say nothing about memory" {
  trials = [timed_out(4, 100, 10), ran(4, 100, 10, :crashed(Stop { seconds: 1 }))]
  expect not lacks_memory(trials, Setup { machines: 4, size: 100 })
}

test "a timeout is a lower bound for as many machines on as large a problem" {
  trials = [timed_out(4, 100, 30), timed_out(4, 50, 10), finished(4, 10, 60)]
  expect minutes_too_few(trials, Setup { machines: 4, size: 200 }) == 30
  expect minutes_too_few(trials, Setup { machines: 4, size: 50 }) == 10
  expect minutes_too_few(trials, Setup { machines: 4, size: 49 }) == 0
  expect minutes_too_few(trials, Setup { machines: 8, size: 200 }) == 0
}

test "so is the time of a run that finished" {
  setup = Setup { machines: 4, size: 100 }
  expect minutes_too_few([finished(4, 100, 600)], setup) == 9
  expect minutes_too_few([finished(4, 50, 601)], setup) == 10
  expect minutes_too_few([finished(4, 101, 600), finished(2, 100, 600)], setup) == 0
}

test "an outcome is read from JSON" {
  expect json.decode_strict<Outcome>(`{"outcome":"timed_out"}`) == :timed_out
  expect json.decode_strict<Outcome>(`{"outcome":"crashed"}`) == :crashed(Stop { seconds: none })
  expect json.decode_strict<Outcome>(`{"outcome":"finished","seconds":9,"memory_mb":7}`)
    == :finished(Usage { seconds: 9, memory_mb: 7 })
  expect json.try_decode<Outcome>(`{"outcome":"finished","seconds":9}`) is none
}

test "finished runs on as many machines bound what a setup uses, from both sides" {
  trials = [
    finished(4, 10, 70, 300),
    finished(4, 50, 65, 400),
    finished(4, 800, 900, 2000),
    finished(4, 200, 250, 700),
    finished(2, 100, 5000, 9000),
  ]

  setup = Setup { machines: 4, size: 100 }
  expect most_used(trials, setup) == Usage { seconds: 70, memory_mb: 400 }
  expect enough_for(trials, setup) == Usage { seconds: 250, memory_mb: 700 }
  expect enough_for(trials, Setup { machines: 4, size: 801 }) is none
}
