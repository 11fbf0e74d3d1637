import ./samples { finished, on_four, timed_out, with_steps }

test "a timeout is a lower bound for as many machines on as large a problem" {
  trials = [timed_out(4, 100, 30), timed_out(4, 50, 10), finished(4, 10, 60)]
  expect minutes_too_few(trials, Setup { machines: 4, size: 200 }) == 30
  expect minutes_too_few(trials, Setup { machines: 4, size: 50 }) == 10
  expect minutes_too_few(trials, Setup { machines: 4, size: 49 }) == 0
  expect minutes_too_few(trials, Setup { machines: 8, size: 200 }) == 0
}

test "so is the time of a run that finished" {
  setup = Setup { machines: 4, size: 100 }
  expect minutes_too_few([finished(4, 100, 600)], setup) == 9
  expect minutes_too_few([finished(4, 50, 601)], setup) == 10
  expect minutes_too_few([finished(4, 101, 600), finished(2, 100, 600)], setup) == 0
}

test "finished runs on as many machines bound a setup's time, from both sides" {
  trials = [
    finished(4, 10, 70, 300),
    finished(4, 50, 65, 400),
    finished(4, 800, 900, 2000),
    finished(4, 200, 250, 700),
    finished(2, 100, 5000, 9000),
  ]

  setup = Setup { machines: 4, size: 100 }
  expect most_seconds_used(trials, setup) == 70 and enough_time_for(trials, setup) == 250
  expect enough_time_for(trials, Setup { machines: 4, size: 801 }) is none
}

test "a run bounds another's time only if both its size and its steps do" {
  trials = [with_steps(50, finished(4, 100, 900)), with_steps(10, finished(4, 100, 200))]
  expect enough_time_for(trials, on_four(100, 10)) == 200
  expect enough_time_for(trials, on_four(1, 11)) == 900
  expect enough_time_for(trials, on_four(1, 51)) is none
  expect enough_time_for(trials, on_four(101, 1)) is none
  expect most_seconds_used(trials, on_four(500, 9)) == 1
  expect most_seconds_used(trials, on_four(500, 49)) == 200
  expect most_seconds_used(trials, on_four(99, 50)) == 1
}

test "a timeout says nothing of fewer steps, and only as many steps answer it" {
  late = with_steps(10, timed_out(4, 100, 30))
  expect minutes_too_few([late], on_four(100, 10)) == 30
  expect minutes_too_few([late], on_four(500, 9)) == 0
  expect minutes_after_timeouts([late, with_steps(9, finished(4, 500, 60))], 4) == 60
  expect minutes_after_timeouts([late, with_steps(10, finished(4, 100, 2000))], 4) == 0
}
