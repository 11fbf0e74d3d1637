import ./cluster { Machines }
import ./samples {
  crashed, finished, sample_cluster, sample_problem, stepped_problem, timed_out, with_steps,
}
import ./trial { ProblemSize }

// Runs of a program that shares a second for each unit of size.
pub fn runs() -> List<Trial> {
  [
    finished(1, 100, 100),
    finished(1, 800, 800),
    finished(4, 3200, 800),
    finished(16, 3200, 200),
    finished(16, 160, 10),
  ]
}

pub fn runs_with_baseline() -> List<Trial> { runs() + [finished(1, 3200, 3200)] }

pub fn roomy(machines: Machines) -> Request {
  forecast = Forecast { seconds: 800, safe_seconds: 1000, memory_mb: 1000, safe_memory_mb: 1100 }
  Request { machines, hours: 1, queue: "normal", forecast, efficiency_percent: 90 }
}

fn warned(trials: [Trial], size: ProblemSize, request: Request) -> List<Warning> {
  fitted = model.fit(sample_cluster(), trials) else panic("a trial has finished")
  warnings(sample_cluster(), sample_problem(size), trials, fitted, request)
}

test "a request between finished runs of the full problem has no warning" {
  expect warned(runs_with_baseline(), 3200, roomy(each(4, 8, 16))) == []
}

test "each way of going beyond the finished runs has its own warning" {
  expect warned(runs(), 3201, roomy(8)) == [:larger_problem]
  expect warned(runs_with_baseline(), 3200, roomy(17)) == [:more_machines]
  expect warned(runs(), 3200, roomy(2)) == [:fewer_machines, :untried_baseline]
  expect warned(runs(), 3201, roomy(17)) == [:larger_problem, :more_machines]
  expect warned(runs()[2..], 3200, roomy(8)) == [:untried_baseline]
}

test "only going beyond the finished runs counts as extrapolation" {
  expect Warning.all.filter(code => code.is_extrapolation())
    == [:larger_problem, :more_machines, :fewer_machines, :untried_baseline, :more_steps]
}

test "once the full problem has finished, smaller runs don't vouch for other machines" {
  trials = runs() + [finished(64, 3199, 50)]
  expect warned(trials, 3200, roomy(64)) == [:more_machines, :untried_baseline]
  expect warned(trials, 3200, roomy(1)) == [:fewer_machines]
}

// The work is cubic and well shared. The model blames the second machine, and expects 49% for 96%.
test "an efficiency that's scaled up from a smaller run on the baseline is an extrapolation" {
  trials = [finished(1, 500, 1348), finished(2, 1000, 5809)]
  expect warned(trials, 1000, roomy(2)) == [:untried_baseline]
}

test "a run that timed out doesn't vouch for its setup" {
  trials = runs() + [timed_out(17, 3201, 1)]
  expect warned(trials, 3201, roomy(17)) == [:larger_problem, :more_machines]
}

test "it says when the model is weak" {
  expect warned(runs() + [timed_out(8, 3200, 8)], 3200, roomy(8)).has(:rests_on_timeout)
  expect warned(runs() + [finished(1, 800, 3000)], 3200, roomy(8)).has(:poor_fit)
  expect warned(runs()[..1], 3200, roomy(1)) == [:larger_problem, :uncertain_time]
}

test "it says when the request is inefficient or has little to spare" {
  var request = roomy(8)
  request.efficiency_percent = 69
  request.forecast.safe_seconds = 3601
  request.forecast.safe_memory_mb = 64_001
  expect warned(runs_with_baseline(), 3200, request)
    == [:low_efficiency, :tight_time, :tight_memory]
}

fn doubts_memory(trials: [Trial], memory_mb: Int) -> Bool {
  var request = roomy(1)
  request.forecast.memory_mb = memory_mb
  warned(trials, 3200, request).has(:uncertain_memory)
}

test "it doubts the memory, unless there's clearly room or the full size has finished there" {
  small: List<Trial> = [finished(1, 1, 1, 10)]
  expect doubts_memory(small, 3201) and not doubts_memory(small, 3200)
  expect doubts_memory([finished(1, 3199, 800, 63_000)], 63_020)
  expect not doubts_memory([finished(1, 3200, 800, 63_000)], 63_000)
}

test "it doesn't doubt memory that the trials have shown to grow in proportion" {
  trials = [100, 400, 1600].map(size => finished(1, size, size, 10 * size))
  expect not doubts_memory(trials, 32_000)
}

test "it says when the request has under twice the limit of a timeout on its machines" {
  expect not warned(runs() + [timed_out(8, 3200, 30)], 3200, roomy(8)).has(:tight_time)

  trials = runs() + [timed_out(8, 3200, 31)]
  expect not warned(trials, 3200, roomy(4)).has(:tight_time)
  expect warned(trials, 3200, roomy(8)).has(:tight_time)
}

test "it says when trials on those machines have only crashed" {
  trials = runs_with_baseline() + [crashed(8, 100), crashed(8, 100)]
  expect warned(trials, 3200, roomy(8)) == [:crashed_in_trials]
}

test "it says when the job itself crashed twice, though a smaller one finished there" {
  trials = runs() + [crashed(4, 6400), crashed(4, 6400)]
  expect warned(trials, 6400, roomy(4)) == [:larger_problem, :crashed_in_trials]
}

test "a crash doesn't count once as large a run has finished on those machines" {
  trials = runs() + [crashed(4, 3200), crashed(4, 100), crashed(4, 6400)]
  expect warned(trials, 6400, roomy(4)) == [:larger_problem]
}

test "it says when fewer machines crashed, until a run has finished on as many or more" {
  trials = runs() + [crashed(8, 100), crashed(8, 100)]
  expect warned(trials, 6400, roomy(each(4, 9, 16))) == [:larger_problem]
  expect warned(trials, 6400, roomy(17)) == [:larger_problem, :more_machines, :crashed_in_trials]
}

test "it says when two runs on any machines crashed at sizes past all that finished" {
  trials = runs() + [crashed(16, 3201)]
  expect warned(trials + [crashed(8, 3200)], 6400, roomy(4)) == [:larger_problem]
  expect warned(trials + [crashed(8, 3201)], 6400, roomy(4))
    == [:larger_problem, :crashed_in_trials]
}

fn warned_of_50_steps(trials: [Trial], size: ProblemSize) -> List<Warning> {
  fitted = model.fit(sample_cluster(), trials) else panic("a trial has finished")
  found = warnings(sample_cluster(), stepped_problem(size, 50), trials, fitted, roomy(8))
  found.filter(code => code.is_extrapolation())
}

test "it says when no run finished all the steps, and the other warnings ignore steps" {
  trials = runs_with_baseline()
  expect warned_of_50_steps(trials + [with_steps(49, finished(64, 3200, 2450))], 3200)
    == [:more_steps]
  expect warned_of_50_steps(trials + [with_steps(50, timed_out(64, 3200, 5))], 3200)
    == [:more_steps]
  expect warned_of_50_steps(trials + [with_steps(50, finished(64, 3200, 2500))], 3200) == []
}

test "a smaller run's steps only count until the full size has finished" {
  trials = runs_with_baseline()
    + [with_steps(50, finished(1, 10, 500)), with_steps(7, finished(16, 3200, 1400))]
  expect warned_of_50_steps(trials, 3201) == [:larger_problem]
  expect warned_of_50_steps(trials, 3200) == [:more_steps]
}

test "it says that the time is uncertain while the steps are lost in the start-up" {
  trials = [finished(1, 100, 61), with_steps(8, finished(1, 100, each(50, 61)))]
  fitted = model.fit(sample_cluster(), trials) else panic("a trial has finished")
  found = warnings(sample_cluster(), stepped_problem(100, 1_000_000), trials, fitted, roomy(1))
  expect found.has(:uncertain_time)
}
