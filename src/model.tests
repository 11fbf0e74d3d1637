import ./samples { finished, out_of_memory, ran, sample_cluster, timed_out, with_steps }
import ./trial { Stop }

fn forecast(trials: [Trial], setup: Setup) -> Forecast {
  model = fit(sample_cluster(), trials) else panic("a trial has finished")
  model.forecast(trials, setup) else panic("the setup is small")
}

// A tenth of this program is serial, and its memory is all shared. A curve has five parameters, so
// it takes more runs than that to pin one down.
fn runs() -> List<Trial> {
  [
    finished(1, 10, 100, 200),
    finished(16, 64, 100, 80),
    finished(1, 100, 1000, 2000),
    finished(1, 400, 4000, 8000),
    finished(4, 400, 1300, 2000),
    finished(16, 800, 1250, 1000),
  ]
}

const target = Setup { machines: 8, size: 1600 }

test "there's no model until a trial finishes" {
  expect fit(sample_cluster(), []) is none
  expect fit(sample_cluster(), [timed_out(1, 100, 10), out_of_memory(1, 100)]) is none
}

test "it forecasts time and memory, with room to spare" {
  it = forecast(runs(), target)
  expect (it.seconds - 3400).abs() < 100 and (it.memory_mb - 4000).abs() < 100
  expect it.seconds * 11 / 10 < it.safe_seconds <= it.seconds * 2
  expect it.memory_mb < it.safe_memory_mb <= it.memory_mb * 2
}

test "efficiency follows Amdahl's law" {
  model = fit(sample_cluster(), runs()) else panic("a trial has finished")
  expect (model.efficiency(runs(), target, baseline: 1) - 59).abs() <= 1
  expect model.efficiency(runs(), target, baseline: 8) == 100
}

test "a timeout that was to be expected changes nothing" {
  trials = runs() + [timed_out(8, 1600, 5)]
  expect forecast(trials, target) == forecast(runs(), target)
  expect fit(sample_cluster(), trials)?.rests_on_timeout == false
}

test "a timeout that wasn't expected raises the forecast past its limit, and those near it" {
  trials = runs() + [timed_out(8, 1600, 120)]
  near = Setup { machines: 4, size: 1600 }
  expect forecast(trials, target).seconds > 120 * 60
  expect forecast(trials, near).seconds > forecast(runs(), near).seconds * 5 / 4
  expect fit(sample_cluster(), trials)?.rests_on_timeout == true
}

test "how long a failed run lasted isn't taken as the job's time" {
  stop = Stop { seconds: 3 }
  trials = runs() + [ran(8, 1600, 60, :crashed(stop)), ran(8, 1600, 60, :out_of_memory(stop))]
  expect forecast(trials, target).seconds == forecast(runs(), target).seconds
}

test "running out of memory raises the forecast of memory" {
  trials = runs() + [out_of_memory(1, 1600)]
  expect forecast(trials, target).memory_mb > forecast(runs(), target).memory_mb * 5 / 4
}

test "a setup that would take ages has no forecast" {
  model = fit(sample_cluster(), runs()) else panic("a trial has finished")
  expect model.forecast(runs(), Setup { machines: 1, size: 1_000_000_000_000_000 }) is none
}

test "a timeout says nothing about memory" {
  trials = runs() + [timed_out(8, 1600, 120)]
  expect forecast(trials, target).memory_mb == forecast(runs(), target).memory_mb
}

test "a longer timeout never lowers the forecast of its own setup" {
  setup = Setup { machines: each(1, 8, 64), size: each(20, 400, 1600) }
  var earlier = forecast(runs(), setup).seconds
  for minutes in [1, 2, 10, 60, 300, 2880] {
    seconds = forecast(runs() + [timed_out(setup.machines, setup.size, minutes)], setup).seconds
    expect seconds >= earlier and seconds > minutes * 60
    earlier = seconds
  }
}

test "the least margin is rounded up, and the most is double" {
  expect with_margin(12_522, 0.0, 15) == 14_401  // Four hours would be just under 15% more.
  expect with_margin(9, 0.0, 5) == 10
  expect with_margin(1000, 0.1, 15) == 1221
  expect with_margin(1000, 5.0, 15) == 2000
}

test "a setup isn't expected to need more than it took, nor is the baseline" {
  // The timeout lifts the curve over both runs of the full problem.
  trials = [finished(1, 100, 4000), finished(4, 100, 1250), timed_out(2, 100, 120)]
  setup = Setup { machines: 4, size: 100 }
  model = fit(sample_cluster(), trials) else panic("a trial has finished")
  expect model.time.at(setup) > 1250.0 and model.time.at(Setup { ..setup, machines: 1 }) > 4000.0
  expect forecast(trials, setup).seconds == 1250
  expect model.efficiency(trials, setup, baseline: 1) == 80
}

test "the forecast of memory ignores everyone's steps" (steps: [trial.Steps; 8]) {
  plain = runs() + [out_of_memory(1, 1600)]
  stepped = List.filled_by(plain.size, at => with_steps(steps[at], plain[at]))

  // With more steps than the runs had, the time could be too long for any forecast.
  it = forecast(stepped, Setup { ..target, steps: steps.min() else panic("there are eight") })
  expect it.memory_mb == forecast(plain, target).memory_mb
  expect it.safe_memory_mb == forecast(plain, target).safe_memory_mb
}
