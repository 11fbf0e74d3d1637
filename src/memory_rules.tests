import ./samples { finished, on_four, out_of_memory, ran, timed_out, with_steps }
import ./trial { Stop }

test "running out of memory rules out larger problems and fewer machines" {
  trials = [finished(1, 10, 60), out_of_memory(4, 100)]
  expect is_ruled_out_by_memory(trials, Setup { machines: 4, size: 100 })
  expect is_ruled_out_by_memory(trials, Setup { machines: 2, size: 500 })
  expect not is_ruled_out_by_memory(trials, Setup { machines: 4, size: 99 })
  expect not is_ruled_out_by_memory(trials, Setup { machines: 5, size: 100 })
}

test "if fewer machines finished the same problem, it rules out more machines instead" {
  trials = [finished(1, 100, 60), out_of_memory(4, 100)]
  expect is_ruled_out_by_memory(trials, Setup { machines: 4, size: 100 })
  expect is_ruled_out_by_memory(trials, Setup { machines: 8, size: 100 })
  expect not is_ruled_out_by_memory(trials, Setup { machines: 2, size: 100 })
}

test "a setup that ran out of memory stays ruled out, even if it has also finished" {
  expect is_ruled_out_by_memory([out_of_memory(4, 100), finished(4, 100, 60)], Setup {
    machines: 4,
    size: 100,
  })
}

test "a failure on other machines doesn't rule out those that finished as large a problem" {
  trials = [finished(1, 100, 60), out_of_memory(4, 100), finished(8, 500, 60)]
  expect not is_ruled_out_by_memory(trials, Setup { machines: 8, size: 500 })
  expect is_ruled_out_by_memory(trials, Setup { machines: 8, size: 501 })
  expect is_ruled_out_by_memory(trials, Setup { machines: 16, size: 500 })
}

test "other failures say nothing about memory" {
  trials = [timed_out(4, 100, 10), ran(4, 100, 10, :crashed(Stop { seconds: 1 }))]
  expect not is_ruled_out_by_memory(trials, Setup { machines: 4, size: 100 })
}

test "finished runs on as many machines bound a setup's memory, from both sides" {
  trials = [
    finished(4, 10, 70, 300),
    finished(4, 50, 65, 400),
    finished(4, 800, 900, 2000),
    finished(4, 200, 250, 700),
    finished(2, 100, 5000, 9000),
  ]

  setup = Setup { machines: 4, size: 100 }
  expect most_memory_used(trials, setup) == 400 and enough_memory_for(trials, setup) == 700
  expect enough_memory_for(trials, Setup { machines: 4, size: 801 }) is none
}

test "memory ignores steps" {
  steps = each(1, 10, 100)
  trials = [with_steps(10, finished(4, 100, 60, 700)), with_steps(10, out_of_memory(8, 100))]
  expect enough_memory_for(trials, on_four(100, steps)) == 700
  expect most_memory_used(trials, on_four(100, steps)) == 700
  expect not is_ruled_out_by_memory(trials, on_four(100, steps))
  expect is_ruled_out_by_memory(trials, Setup { machines: 8, size: 100, steps })
}
