import ./cluster { Budget, Machines, Megabytes, Minutes, Queue }
import ./problem { Stepping }
import ./samples { sample_cluster, sample_problem }
import ./trial { ProblemSize, RunTime, Stop, Usage }

fn new_study() -> Study { Study(sample_cluster(), sample_problem(1_024_000)) }

fn took(seconds: RunTime, memory_mb: Megabytes = 10) -> Outcome {
  :finished(Usage { seconds, memory_mb })
}

test "a report is charged once, however often it's sent" {
  var study = new_study()
  study.report(1, took(61))
  after_one = copy study
  study.report(1, took(61))
  expect study == after_one and study.spent() == 2 and study.stage is :waiting(_)
  expect study.report(1, took(62)) fails :already_reported
}

test "only the trial that's waiting can be reported" {
  var study = new_study()
  expect study.report(each(Int.min_value(), 0, 2), took(1)) fails :no_such_trial
  study.finish()
  expect study.report(1, took(1)) fails :no_such_trial
}

test "a report has to be possible under the trial's limits" {
  var study = new_study()
  expect study.report(1, took(1801)) fails :over_time_limit
  expect study.report(1, :crashed(Stop { seconds: 1801 })) fails :over_time_limit
  expect study.report(1, took(1, memory_mb: 64_001)) fails :over_memory
  study.report(1, took(1800, memory_mb: 64_000))
  expect study.spent() == 30
}

test "finishing early concludes from the trials so far" {
  var study = new_study()
  study.report(1, took(10))
  study.finish()
  :ended(:stopped_early, :recommended(it)) = study.stage else panic("it should recommend")
  expect it.request.machines == 2
    and it.warnings.has(:larger_problem)
    and it.warnings.has(:more_machines)
}

test "a study can end without a recommendation" {
  var unrun = new_study(), too_big = new_study()
  unrun.report(1, :timed_out)
  unrun.finish()
  expect unrun.stage == :ended(:stopped_early, :nothing_finished)

  too_big.report(1, took(10, memory_mb: 60_000))
  too_big.finish()
  expect too_big.stage == :ended(:stopped_early, :nothing_fits)
}

// The model has changed since some studies ended, and may again.
test "alternatives go by the conclusion that was saved, and not by what would be chosen today" {
  var study = new_study()
  study.report(1, took(10))
  study.finish()
  others = study.alternatives() else panic("it has ended")
  expect others.map(it => it.request.machines) == [1, 4, 8, 16, 32, 64, 128, 256]

  older = Study { ..study, stage: :ended(:stopped_early, :recommended(others[1])) }
  expect older.alternatives().map(all => all.map(it => it.request.machines))
    == [1, 2, 8, 16, 32, 64, 128, 256]
  expect Study { ..study, stage: :ended(:stopped_early, :nothing_fits) }.alternatives() == []
}

// A report, with its amounts as thousandths of the limits, so that it suits any trial.
type Share = Int where 0 <= it <= 1000
type Answer = done(time: Share, memory: Share) | late | no_memory(Share) | crash

fn Answer.outcome(self, minutes: Int, memory_mb: Int) -> Outcome {
  match self {
    :done(time, memory) =>
      took(max(minutes * 60 * time / 1000, 1), max(memory_mb * memory / 1000, 1))
    :late => :timed_out
    :no_memory(time) => :out_of_memory(Stop { seconds: minutes * 60 * time / 1000 })
    :crash => :crashed(Stop { seconds: none })
  }
}

// This keeps its own books, from the spec's words.
test "whatever is reported, the spec's rules hold" (
  counts: [Machines; 4],
  max_minutes: Minutes,
  memory_mb: Megabytes,
  trial_budget: Budget,
  sizes: (ProblemSize, ProblemSize),
  stepping: Stepping?,
  answers: [Answer; planner.max_trials],
) {
  queues = [Queue { name: "only", max_machines: 1_000_000, max_minutes }]
  cluster = Cluster { memory_mb, machine_counts: Set.of(counts).keys(), queues, trial_budget }
  (smallest_size, size) = (min(sizes.0, sizes.1), max(sizes.0, sizes.1))
  steps = stepping?.steps else 1
  var study = Study(cluster, Problem { size, smallest_size, min_efficiency_percent: 70, stepping })
  var left = Int(trial_budget), lacked_memory = List<trial.Setup>(), timeouts = List<Proposal>()

  for at, answer in answers {
    :waiting(proposal) = copy study.stage else break
    machines = proposal.setup.machines
    expect machines * proposal.minutes <= left and proposal.minutes <= max_minutes
    expect (stepping?.fewest_steps else 1) <= proposal.setup.steps <= steps
    expect not lacked_memory.any(it => it.machines == machines and it.size <= proposal.setup.size)

    outcome = answer.outcome(proposal.minutes, memory_mb)
    study.report(at + 1, outcome)
    left -= machines * match outcome {
      :finished(usage) => (usage.seconds + 59) / 60
      :out_of_memory(Stop { seconds: some(seconds) }) => (seconds + 59) / 60
      else => proposal.minutes
    }

    expect study.spent() == trial_budget - left
    if answer is :no_memory(_) { lacked_memory.push(proposal.setup) }
    if answer is :late { timeouts.push(proposal) }
  }

  :ended(_, conclusion) = study.stage else panic("a study has to end")
  others = study.alternatives() else panic("the study has ended")
  :recommended(chosen) = conclusion else {
    expect others.is_empty()
    return
  }

  listed = others.map(it => it.request.machines)
  expect listed.is_sorted() and Set.of(listed).size == listed.size
  expect not listed.has(chosen.request.machines)

  for Recommendation { request, .. } in [chosen] + others {
    expect not lacked_memory.any(it => it.machines == request.machines)
    expect request.hours * 60 <= max_minutes and request.jobs <= (stepping?.max_jobs else 1)

    per_job = (steps + request.jobs - 1) / request.jobs
    expect 1 <= steps - (request.jobs - 1) * per_job <= per_job
    for late in timeouts {
      if late.setup.machines == request.machines and late.setup.steps <= per_job {
        expect request.forecast.seconds > late.minutes * 60
      }
    }
  }
}
