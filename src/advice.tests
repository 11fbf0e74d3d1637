import ./cluster { Queue }
import ./problem { RestartSeconds, Stepping }
import ./samples {
  crashed, finished, out_of_memory, sample_cluster, sample_problem, timed_out, with_steps,
}

// Trials of a program that takes 100 seconds for each unit of size, 2% of it serial, and shares 20
// MB for each. It's 77% efficient on 16 machines, and 62% on 32.
fn runs_on(counts: [Machines]) -> List<Trial> {
  var trials = List<Trial>()
  for machines in counts {
    for size in [16, 160, 800] {
      seconds = 2 * size + 98 * size / machines
      trials.push(finished(machines, size, seconds, 20 * size / machines))
    }
  }

  trials
}

fn chosen(problem: Problem, trials: [Trial], cluster: Cluster = sample_cluster()) -> Request? {
  choose(cluster, problem, trials, model.fit(cluster, trials) else panic("a trial has finished"))
}

test "it asks for the most machines that are used well, and hours to spare" {
  request = chosen(sample_problem(2000), runs_on([1, 8, 64])) else panic("it fits")
  expect request.machines == 16 and request.queue == "normal"
  expect (request.efficiency_percent - 77).abs() <= 1
  expect (request.forecast.seconds - 16_250).abs() < 300 and request.hours == 6
}

test "a researcher who accepts less efficiency gets more machines" {
  problem = Problem { ..sample_problem(2000), min_efficiency_percent: 55 }
  expect chosen(problem, runs_on([1, 8, 64]))?.machines == 32
}

test "it doesn't ask for machines that wouldn't save an hour" {
  request = chosen(sample_problem(50), runs_on([1, 8, 64])) else panic("it fits")
  expect request.machines == 2 and request.hours == 1
}

test "it stays near the numbers of machines that were tried" {
  trials = runs_on([1, 2])
  fitted = model.fit(sample_cluster(), trials) else panic("a trial has finished")
  expect chosen(sample_problem(2000), trials)?.machines == 4
  expect ideal_machines(sample_cluster(), sample_problem(2000), trials, fitted) is some(n) and n > 4
}

test "memory can force more machines than are used well" {
  small = Cluster { ..sample_cluster(), memory_mb: 2000 }
  expect chosen(sample_problem(2000), runs_on([8, 16, 64]), small)?.machines == 32
}

test "so can a queue's time limit" {
  queues = [Queue { name: "short", max_machines: 256, max_minutes: 240 }]
  short = Cluster { ..sample_cluster(), queues }
  expect chosen(sample_problem(2000), runs_on([1, 8, 64]), short)?.machines == 32
}

test "it takes the queue's whole time if there's no more to spare" {
  queues = [Queue { name: "short", max_machines: 16, max_minutes: 330 }]
  short = Cluster { ..sample_cluster(), machine_counts: [1, 16], queues }
  trials = runs_on([1, 16])
  request = chosen(sample_problem(2000), trials, short) else panic("it fits")
  expect request.machines == 16 and request.hours == 5 and not request.has_spare_time(trials)
}

test "it never repeats a setup that ran out of memory, whatever the model expects" {
  for size in [1000, 2000] {
    trials = runs_on([1, 8, 64]) + [out_of_memory(16, size)]
    expect chosen(sample_problem(2000), trials) is some(request) and request.machines > 16
  }
}

test "nor more machines, if it was adding them that took the memory" {
  eager = Problem { ..sample_problem(2000), min_efficiency_percent: 40 }
  trials = runs_on([1, 8, 64])
  expect chosen(eager, trials) is some(request) and request.machines > 16
  expect chosen(eager, trials + [out_of_memory(16, 16)])?.machines == 8
}

test "it asks for more hours than a run that timed out" {
  cluster = Cluster { ..sample_cluster(), machine_counts: [16] }
  trials = runs_on([16]) + [timed_out(16, 2000, 1200)]
  expect chosen(sample_problem(2000), trials, cluster) is some(request) and request.hours > 20
}

test "it asks for as long as a slow run took, even if the others outvote it" {
  cluster = Cluster { ..sample_cluster(), machine_counts: [16] }
  trials = runs_on([16]) + [finished(16, 1000, 20 * 3600)]
  expect chosen(sample_problem(2000), trials, cluster) is some(request) and request.hours >= 20
}

test "it avoids a number of machines that has only crashed" {
  (problem, crash) = (sample_problem(2000), crashed(16, 100))
  expect chosen(problem, runs_on([1, 8, 64]) + [crash])?.machines == 16
  expect chosen(problem, runs_on([1, 8, 64]) + [crash, crash])?.machines == 8
  expect chosen(problem, runs_on([1, 16, 64]) + [crash, crash])?.machines == 16
}

test "of requests with as many hours, it takes the fewest machines, in any order of the counts" {
  cluster = Cluster { ..sample_cluster(), machine_counts: [8, 2, 16, 1, 4] }
  expect chosen(sample_problem(50), runs_on([1, 8, 16]), cluster)?.machines == 2
}

test "a number of machines that has only crashed is still given if nothing else fits" {
  cluster = Cluster { ..sample_cluster(), machine_counts: [1, 16] }
  trials = runs_on([1]) + [crashed(16, 100), crashed(16, 100)]
  expect chosen(sample_problem(2000), trials, cluster)?.machines == 16
}

test "a request can be inefficient when the efficient ones are far past the trials" {
  queues = [Queue { name: "long", max_machines: 8, max_minutes: 6000 }]
  cluster = Cluster { ..sample_cluster(), machine_counts: [1, 2, 8], queues }
  trials = runs_on([1, 2]) + [finished(2, 160, 47 * 3600), out_of_memory(1, 2000)]
  fitted = model.fit(cluster, trials) else panic("a trial has finished")
  wide = request_on(cluster, sample_problem(2000), trials, fitted, 8) else panic("it fits")
  expect wide.efficiency_percent >= 70
    and wide.has_spare_time(trials)
    and wide.has_spare_memory(cluster)

  request = chosen(sample_problem(2000), trials, cluster) else panic("it fits")
  expect request.machines == 2 and request.efficiency_percent < 70
}

test "a problem that fits nowhere gets no request" {
  expect chosen(sample_problem(1_000_000), runs_on([1, 8, 64])) is none
  expect chosen(sample_problem(2000), runs_on([1, 8]) + [out_of_memory(256, 2000)]) is none
}

test "machines that finished the full problem are given, though fewer ran out of memory" {
  trials = [
    out_of_memory(1, 500),
    finished(2, 500, 237, 37_486),
    finished(8, 1000, 171, 18_893),
    out_of_memory(4, 1000),
    out_of_memory(4, 500),
  ]

  expect chosen(sample_problem(1000), trials)?.machines == 8
}

test "machines that finished the full problem are given, though the curve says they lack memory" {
  trials = [finished(1, 1000, 1500, 63_990), out_of_memory(2, 1000)]
  expect chosen(sample_problem(1000), trials)?.machines == 1
}

test "it doesn't expect less memory than the same job has used" {
  trials = [
    finished(4, 1000, 123_192, 2331),
    finished(16, 1000, 33_059, 1884),
    finished(64, 1000, 9084, 4698),
  ]

  cluster = Cluster { ..sample_cluster(), machine_counts: [4, 16, 64] }
  request = chosen(sample_problem(1000), trials, cluster) else panic("it fits")
  expect request.machines == 64
  expect request.forecast.memory_mb == 4698
}

test "it avoids a job that crashed twice, though a smaller one finished on those machines" {
  trials = [finished(1, 500, 500), crashed(1, 1000), crashed(1, 1000)]
  expect chosen(sample_problem(1000), trials)?.machines == 2
}

test "machines with little time and memory to spare still come before suspect ones" {
  queues = [Queue { name: "short", max_machines: 64, max_minutes: 300 }]
  cluster = Cluster { ..sample_cluster(), memory_mb: 2600, machine_counts: [16, 32, 64], queues }
  trials = runs_on([8, 16]) + [crashed(32, 100), crashed(32, 100)]
  request = chosen(sample_problem(2000), trials, cluster) else panic("it fits")
  expect request.machines == 16
  expect not request.has_spare_time(trials) and not request.has_spare_memory(cluster)
}

test "of suspect machines, those that haven't crashed themselves come first" {
  cluster = Cluster { ..sample_cluster(), machine_counts: [1, 16, 32] }
  trials = runs_on([1]) + [crashed(16, 100), crashed(16, 100)]
  expect chosen(sample_problem(2000), trials, cluster)?.machines == 32
}

test "it gives twice a timeout's limit, until as large a trial has finished on those machines" {
  cluster = Cluster { ..sample_cluster(), machine_counts: [2] }
  trials = [finished(2, 900, 6600), timed_out(2, 990, 121)]
  expect chosen(sample_problem(1000), trials, cluster)?.hours == 5
  expect chosen(sample_problem(1000), trials + [finished(2, 989, 7250)], cluster)?.hours == 5
  expect chosen(sample_problem(1000), trials + [finished(4, 990, 3650)], cluster)?.hours == 5
  expect chosen(sample_problem(1000), trials + [finished(2, 990, 7300)], cluster)?.hours == 3
}

test "machines whose queue can't double a timeout get all its time, and come after the others" {
  queues = [Queue { name: "short", max_machines: 4, max_minutes: 239 }]
  cluster = Cluster { ..sample_cluster(), machine_counts: [2], queues }
  trials = [finished(2, 900, 5500), finished(4, 900, 5400), timed_out(2, 1000, 100)]
  request = chosen(sample_problem(1000), trials, cluster) else panic("it fits")
  expect request.hours == 3 and request.forecast.safe_seconds < 3 * 3600
  expect not request.has_spare_time(trials)

  wider = Cluster { ..cluster, machine_counts: [2, 4] }
  expect chosen(sample_problem(1000), trials, wider)?.machines == 4
}

// Runs of a program that starts in 600 seconds, and shares 100 for each step.
fn stepped_runs(counts: [Machines] = [1]) -> List<Trial> {
  counts.flat_map(machines => [4, 40, 400].map(steps => {
    with_steps(steps, finished(machines, 1, 600 + 100 * steps / machines))
  }))
}

fn long_run(steps: trial.Steps, max_jobs: Jobs, restart_seconds: RestartSeconds = 0) -> Problem {
  stepping = Stepping { steps, fewest_steps: 1, max_jobs, restart_seconds }
  Problem { ..sample_problem(1), stepping }
}

fn with_hours(hours: Hours, machine_counts: cluster.MachineCounts = [1]) -> Cluster {
  queues = [Queue { name: "short", max_machines: 4, max_minutes: hours * 60 }]
  Cluster { ..sample_cluster(), machine_counts, queues }
}

test "a run gets the fewest jobs that leave time to spare, and each pays to start and restart" {
  // Three jobs would fit in the ten hours, but only just.
  request = chosen(long_run(1000, 100, 900), stepped_runs(), with_hours(10)) else panic("it fits")
  expect request.jobs == 4 and request.hours == 9 and request.has_spare_time(stepped_runs())
  expect (request.forecast.seconds - 26_500).abs() < 100
}

test "if no split leaves time to spare, a run gets the shortest jobs, provided that they fit" {
  request = chosen(long_run(1000, 3), stepped_runs(), with_hours(10)) else panic("it fits")
  expect request.jobs == 3 and request.hours == 10 and not request.has_spare_time(stepped_runs())
  expect chosen(long_run(10_000, 31), stepped_runs(), with_hours(10))?.jobs == 31
  expect chosen(long_run(1000, 2), stepped_runs(), with_hours(10)) is none
}

test "one job is the shortest if a restart costs more than splitting saves" {
  problem = long_run(330, 2, restart_seconds: each(17_000, 86_400))
  expect chosen(problem, stepped_runs(), with_hours(10))?.jobs == 1
}

test "a split that would leave the last job empty isn't allowed" {
  // Only two steps fit in the hour, and five such jobs run all nine.
  trials = [with_steps(2, finished(1, 1, 3500))]
  expect chosen(long_run(9, each(5, 6, 8)), trials, with_hours(1))?.jobs == 5
  expect chosen(long_run(9, each(9, 100)), trials, with_hours(1))?.jobs == 9
}

test "requests are ordered by the hours of all their jobs, and efficiency ignores the split" {
  // One machine takes two jobs of 7 hours, and two machines take one job of as many.
  (trials, cluster) = (stepped_runs([1, 2]), with_hours(10, [1, 2]))
  expect chosen(long_run(400, 10), trials, with_hours(10))
    is some(Request { jobs: 2, hours: 7, .. })
  expect chosen(long_run(400, 10), trials, cluster)
    is some(Request { machines: 2, jobs: 1, hours: 7, .. })

  request = chosen(long_run(1000, 10, 20_000), trials, cluster) else panic("it fits")
  expect request.machines == 2 and request.jobs > 1 and request.efficiency_percent == 99
}

test "each job doubles the limit of a timeout on its machines" {
  trials = stepped_runs() + [with_steps(500, timed_out(1, 1, 300))]
  expect chosen(long_run(1000, 100), trials, with_hours(10))
    is some(Request { jobs: 4, hours: 10, .. })
}

fn other_counts(
  recommended: Machines,
  trials: [Trial],
  cluster: Cluster = sample_cluster(),
) -> List<Machines> {
  fitted = model.fit(cluster, trials) else panic("a trial has finished")
  alternatives(cluster, sample_problem(2000), trials, fitted, recommended).map(it => it.machines)
}

test "the alternatives are the other counts that fit, fewest first, in any order of the counts" {
  // One machine would take 56 hours.
  cluster = Cluster { ..sample_cluster(), machine_counts: [64, 2, 16, 256, 1, 4] }
  expect other_counts(16, runs_on([1, 8, 64]), cluster) == [2, 4, 64, 256]
  expect other_counts(16, runs_on([1, 8, 64]), Cluster { ..cluster, machine_counts: [16] }) == []
}

test "no alternative is expected to lack memory, or is ruled out by a run that did" {
  small = Cluster { ..sample_cluster(), memory_mb: 2000 }
  expect other_counts(32, runs_on([8, 16, 64]), small) == [64, 128, 256]
  expect other_counts(8, runs_on([1, 8, 64]) + [out_of_memory(16, 16)]) == [2, 4]
}

test "suspect machines aren't alternatives while others fit" {
  crashes = [crashed(16, 100), crashed(16, 100)]
  expect other_counts(8, runs_on([1, 8]) + crashes) == [2, 4]
  expect other_counts(8, runs_on([1, 8, 64]) + crashes) == [2, 4, 32, 64]

  // A saved recommendation counts as fitting, and an older one may itself be suspect.
  expect other_counts(16, runs_on([1, 8]) + crashes) == [2, 4, 8]
  cluster = Cluster { ..sample_cluster(), machine_counts: [1, 16, 32] }
  expect other_counts(1, runs_on([1]) + crashes, cluster) == []
}

test "suspect machines are alternatives if only such machines fit" {
  cluster = Cluster { ..sample_cluster(), machine_counts: [1, 16, 32, 64] }
  trials = runs_on([1]) + [crashed(16, 100), crashed(16, 100)]
  expect other_counts(32, trials, cluster) == [16, 64]
}
