// Whole studies of made-up programs, and what the researcher is told when they end.
import random
import ./advice
import ./cluster { Cluster, Machines, Queue }
import ./model
import ./programs { any_program, between, full_size, parallel_mesh, Program, run_study, sharing }
import ./samples { aspen, ran, sample_problem }
import ./trial { Setup, Stop, Trial }
import ./whole_studies/misses { Miss }

pub fn view_of(study: Study) -> StudyView {
  of("id", SavedStudy { title: "Ocean", cluster_name: "aspen", opened_at: Moment.epoch(), study })
}

fn StudyView.request(self) -> RecommendationView {
  @recommendation else panic("the study should end with a request")
}

test "a program that never fails gets a request with no word of failures" {
  view = view_of(sharing(400_000.0, 200_000.0).study(smallest_size: 500))
  expect view.trials.size == 7 and view.budget.spent == 1048
  expect view.request().machines == 64 and view.request().hours == 3
  expect view.request().expected_seconds == 6321
  expect view.request().warnings.map(warning => warning.code) == [:larger_problem]
  expect view.request().jobs == 1 and view.request().steps_per_job is none
  expect view.max_jobs is none and view.restart_seconds is none
  expect view.steps is none and view.fewest_steps is none
  expect view.trials.all(trial => trial.proposal.value.steps is none)
}

const crash = Outcome.crashed(Stop { seconds: 20 })

// Every trial on `too_many` machines or more crashes.
fn crashing_from(too_many: Machines, program: Program, smallest_size: trial.ProblemSize) -> Study {
  run_study(aspen(), program.problem(smallest_size), (_, trial) => {
    if trial.setup.machines >= too_many { crash } else { program.answer(trial) }
  })
}

fn StudyView.message_of(self, code: Warning) -> Text? {
  @request().warnings.first_where(warning => warning.code == code)?.message
}

test "she isn't sent to the machines that crashed, if fewer fit" {
  program = sharing(280_000.0, 240_000.0)
  view = view_of(crashing_from(32, program, smallest_size: 500))
  expect view.request().machines <= 16
}

test "nor is she sent to more machines than those that crashed" {
  program = sharing(70_000.0, 460_000.0)
  view = view_of(crashing_from(16, program, smallest_size: 500))
  expect view.request().machines == 8 and view.request().hours >= 3
}

test "trials leave suspect machines, and find those that work" {
  program = sharing(20_000.0, 20_000.0)
  view = view_of(crashing_from(8, program, smallest_size: 500))
  expect view.trials[4].proposal.value.machines <= 4 and view.request().machines <= 4
}

test "after four crashes in a row, the study goes back to machines that worked" {
  program = sharing(78_933.0, 21_149.0)
  study = crashing_from(8, program, smallest_size: 500)
  request = view_of(study).request()
  expect request.machines == 4 and 6 <= request.hours <= 12
  expect listed_for(study).all(it => it.machines < 8)
}

test "if that trial crashes too, the study ends" {
  program = sharing(78_933.0, 21_149.0)
  view = view_of(run_study(aspen(), program.problem(smallest_size: 500), (number, trial) => {
    if number == 1 { program.answer(trial) } else { crash }
  }))

  expect view.trials.map(trial => trial.proposal.value.machines) == [1, 4, 4, 2, 2, 1]
  expect view.ending?.reason == :keeps_crashing
}

test "if no trial has finished, four crashes end the study" {
  problem = Problem { ..sample_problem(full_size), smallest_size: 500 }
  view = view_of(run_study(aspen(), problem, (_, _) => crash))
  expect view.trials.size == 4 and view.ending?.reason == :keeps_crashing
  expect view.recommendation is none
}

// Each of these programs fits on one machine, and its trials are short.
test "wherever a program starts to crash, she's sent to machines that work" {
  too_many = each(2, 4, 8, 16)
  for seed in 0..40 {
    var rng = random.new(u64(seed))
    program = Program {
      ..sharing(between(edit rng, 20_000.0, 100_000.0), between(edit rng, 1000.0, 15_000.0)),
      steps: [1, 1000][rng.below(2)],
      fixed_mb: between(edit rng, 100.0, 30_000.0),
    }

    view = view_of(crashing_from(too_many, program, smallest_size: 500))
    expect view.request().machines < too_many
  }
}

test "she's warned if the program crashed at every large size" {
  program = sharing(400_000.0, 20_000.0)
  view = view_of(run_study(aspen(), program.problem(smallest_size: 500), (_, trial) => {
    if trial.setup.size > 50_000 { crash } else { program.answer(trial) }
  }))

  expect view.message_of(:larger_problem) is not none
  expect view.message_of(:crashed_in_trials)
    == "Trials crashed at sizes larger than any that finished, so the full size may too."
}

test "after her full problem times out, she isn't told to request little more than that" {
  small = Program { work: 2200.0, startup: 10.0, shared_mb: 30_000.0, fixed_mb: 100.0 }
  large = Program { ..small, work: 22_000.0 }
  view = view_of(run_study(aspen(), small.problem(smallest_size: 500), (_, trial) => {
    if trial.setup.size > 600_000 { large.answer(trial) } else { small.answer(trial) }
  }))

  late = view.trials[4].proposal.value
  expect view.trials[4].result == :timed_out
  expect late.machines == 2 and late.size == full_size and late.minutes == 102
  expect view.request().machines != 2 or view.request().hours >= 4
  expect view.request().hours * 3600 >= 10 + 22_000 / view.request().machines
  expect view.message_of(:rests_on_timeout) is some(message)
    and message.contains("may take much longer than expected")
}

const no_memory = Outcome.out_of_memory(Stop { seconds: 20 })

fn with_only(machines: Machines) -> Cluster {
  queues = [Queue { name: "normal", max_machines: machines, max_minutes: 2880 }]
  Cluster { ..aspen(), machine_counts: [machines], queues }
}

fn mostly_fixed() -> Program {
  Program { ..sharing(20_000.0, 10_000.0), fixed_mb: 40_000.0 }
}

test "a larger trial is risked before she's told that nothing fits" {
  view = view_of(mostly_fixed().study(smallest_size: 1000, cluster: with_only(1)))
  expect view.trials.size > 1 and 1000 < view.trials[1].proposal.value.size <= 2000
  expect view.request().machines == 1 and view.request().hours >= 6
}

test "if the risked trial runs out of memory, none as large is tried again" {
  view = view_of(
    run_study(with_only(1), mostly_fixed().problem(smallest_size: 1000), (_, trial) => {
      if trial.setup.size > 1000 { no_memory } else { mostly_fixed().answer(trial) }
    })
  )

  sizes = view.trials.map(trial => trial.proposal.value.size)
  expect sizes.size > 1 and 1000 < sizes[1] <= 2000
  expect sizes[2..].all(size => size < sizes[1])
  expect view.recommendation is none
}

type FewMachines = Int where 1 <= it <= 8
type FixedMegabytes = Int where 1 <= it <= 63_000
type SmallerSize = Int where 1 <= it < full_size

// Each of these programs fits at its full size, and any trial of it is short and cheap.
test "whatever memory is fixed, runs of one size never show that a problem fits nowhere" (
  machines: FewMachines,
  fixed_mb: FixedMegabytes,
  smallest_size: SmallerSize,
) {
  program = Program { ..sharing(1500.0, 1000.0), fixed_mb: F64(fixed_mb) }
  view = view_of(program.study(smallest_size, cluster: with_only(machines)))
  runs = view.trials.filter(trial => trial.result is :finished(_))
  sizes = Set.of(runs.map(trial => trial.proposal.value.size))
  expect view.recommendation is not none or sizes.size > 1
}

// Its first four trials each give a machine the same share of the problem.
test "memory is tested before she's told that nothing fits, though trials had several sizes" {
  program = Program {
    ..sharing(1_000_000.0, 20_000.0),
    steps: 1000,
    serial_share: 0.05,
    fixed_mb: 40_000.0,
  }

  expect program.seconds(16, full_size, 1000).round() == 112_530.0

  request = view_of(program.study(smallest_size: 1)).request()
  expect request.machines is 16 | 32 | 64
  expect Miss(program, request).has_enough_hours()
}

// Each of these programs fits on 64 machines, and its first trials are short.
test "however much memory is fixed, a problem that fits gets a request that holds it" {
  smallest_size = each(1, 976)
  for seed in 0..150 {
    var rng = random.new(u64(seed))
    program = Program {
      ..sharing(between(edit rng, 200_000.0, 2_000_000.0), between(edit rng, 2000.0, 100_000.0)),
      steps: [1, 100, 1000, 10_000][rng.below(4)],
      serial_share: between(edit rng, 0.005, 0.05),
      fixed_mb: between(edit rng, 20_000.0, 60_000.0),
    }

    view = view_of(program.study(smallest_size))
    expect view.recommendation is some(request)
      and program.memory_mb(request.machines, full_size) <= 64_000.0
  }
}

fn StudyView.last_words(self) -> Text { @ending?.message else panic("the study has ended") }

test "she's told of the one memory failure that cost her the request" {
  program = sharing(846_000.0, 1_391_000.0)
  view = view_of(run_study(aspen(), program.problem(smallest_size: 500), (number, trial) => {
    if number == 7 { no_memory } else { program.answer(trial) }
  }))

  expect view.recommendation is none
  expect view.last_words().ends_with(
    "Trial 7 (8 machines, size 62500) ran out of memory, and this result alone rules out a request. "
      + "If it was a fluke, you can open a new study."
  )
}

fn with_hung_trial(hung: Int) -> StudyView {
  program = sharing(400_000.0, 200_000.0)
  view_of(run_study(aspen(), program.problem(smallest_size: 500), (number, trial) => {
    if number == hung { :timed_out } else { program.answer(trial) }
  }))
}

test "she's told of the one timeout that cost her the request" {
  view = with_hung_trial(3)
  expect view.recommendation is none
  expect view.last_words().ends_with(
    "Trial 3 (16 machines, size 15625) timed out, and this result alone rules out a request. "
      + "If it hung, you can open a new study."
  )
}

test "she's told which timeout her request rests on" {
  expect with_hung_trial(6).message_of(:rests_on_timeout)
    == "Trial 6 (16 machines, size 62500) timed out. That's slower than the finished trials predict, "
      + "by an unknown amount, so the job may take much longer than expected. "
      + "If it hung, you can open a new study."
}

fn StudyView.trials_where(self, keeps: fn(TrialView) -> Bool) -> List<Trial> {
  @trials.filter(keeps).map(shown => {
    it = shown.proposal.value
    ran(it.machines, it.size, it.minutes, shown.result)
  })
}

fn StudyView.has_request_without(self, number: Int) -> Bool {
  others = @trials_where(trial => trial.proposal.value.number != number)
  fitted = model.fit(aspen(), others) else return false
  advice.choose(aspen(), sample_problem(full_size), others, fitted) is not none
}

// Up to three trials of a drawn program fail for no reason of its own.
fn with_flukes(seed: Int, failures: [Outcome]) -> StudyView {
  var rng = random.new(u64(seed))
  program = any_program(edit rng)
  flukes = List.filled_by(3, _ => 1 + rng.below(12))
  view_of(run_study(aspen(), program.problem(smallest_size: 500), (number, trial) => {
    if flukes.has(number) { failures[number % failures.size] } else { program.answer(trial) }
  }))
}

fn TrialView.is_named_in(self, message: Str) -> Bool {
  it = @proposal.value
  noun = if it.machines == 1 { "machine" } else { "machines" }
  message.contains("Trial {it.number} ({it.machines} {noun}, size {it.size})")
}

test "whichever trials fail, the first that alone costs the request is named, and no other" {
  set_time_limit(120s)
  mixtures: List<List<Outcome>> = [[no_memory], [:timed_out], [no_memory, :timed_out]]
  var kinds = Set<(Int, Int)>()
  for seed in 0..450 {
    view = with_flukes(seed % 150, mixtures[seed / 150])
    if view.recommendation is not none {
      expect view.last_words().ends_with("A request is recommended.")
      continue
    }

    causes = view.trials.filter(trial => view.has_request_without(trial.proposal.value.number))
    lacked_memory = causes.filter(trial => trial.result is :out_of_memory(_))
    timeouts = causes.filter(trial => trial.result is :timed_out)
    kinds.add((lacked_memory.size, timeouts.size))
    if (lacked_memory + timeouts).first() is some(cause) {
      expect view.last_words().count("Trial ") == 1 and cause.is_named_in(view.last_words())
      expect view.last_words().contains("If it hung") == lacked_memory.is_empty()
    } else {
      expect view.last_words().ends_with("than any queue gives in whole hours.")
    }
  }

  // The studies that were drawn include each kind.
  expect [(0, 0), (1, 0), (2, 0), (0, 1)].all(kind => kinds.has(kind))
}

test "whichever trials hang, a request names just those that outlasted the finished runs' curve" {
  var counts = Set<(Int, Int)>()
  for seed in 0..150 {
    view = with_flukes(seed, [:timed_out])
    if view.recommendation is none { continue }

    plain = model.fit(aspen(), view.trials_where(trial => trial.result is :finished(_)))
      else panic("a request needs a finished trial")
    timeouts = view.trials.filter(trial => trial.result is :timed_out)
    outlasting = timeouts.filter(trial => {
      it = trial.proposal.value
      plain.time.at(Setup { machines: it.machines, size: it.size }) < F64(it.minutes * 60)
    })

    counts.add((outlasting.size, timeouts.size))
    message = view.message_of(:rests_on_timeout) else {
      expect outlasting.is_empty()
      continue
    }

    expect message.count("Trial ") == outlasting.size
    expect outlasting.all(trial => trial.is_named_in(message))
    expect message.ends_with("hung, you can open a new study.")
  }

  // The studies that were drawn include each kind.
  expect [(0, 1), (1, 1), (1, 2), (2, 2)].all(kind => counts.has(kind))
}

// It takes 60 seconds to start, and 0.1 + 40 / machines for each step.
fn mesh(steps: trial.Steps) -> Program {
  Program { ..sharing(40.0 * F64(steps), 30_000.0), steps, serial_share: 0.0025, startup: 60.0 }
}

fn RecommendationView.is_near(self, seconds: F64, share: F64) -> Bool {
  (F64(@expected_seconds) / seconds - 1.0).abs() <= share and F64(@hours * 3600) >= seconds
}

test "a few steps of a mesh that can't be made smaller are scaled up to all of them" {
  view = view_of(mesh(100_000).study(smallest_size: full_size))
  expect view.request().machines == 64 and view.request().is_near(72_560.0, 0.1)
  expect view.request().jobs == 1 and view.request().steps_per_job == 100_000
  expect Miss(mesh(100_000), view.request()).is_slight()
  expect view.message_of(:more_steps) is not none and view.message_of(:larger_problem) is none
}

test "a start-up that's most of a short trial isn't scaled up with the steps" {
  program = Program { ..sharing(400_000.0, 30_000.0), steps: 50_000, startup: 20.0, loading: 600.0 }
  expect program.seconds(64, full_size, 50_000) == 6870.0

  request = view_of(program.study(smallest_size: 10_000)).request()
  expect Miss(program, request).is_slight()
}

test "machines that ran out of memory aren't tried again with other steps" {
  program = Program { ..mesh(100_000), shared_mb: 600_000.0 }
  view = view_of(program.study(smallest_size: full_size))
  counts = view.trials.map(trial => trial.proposal.value.machines)
  expect counts.filter(machines => machines < 16) == [1, 2, 4, 8]
  expect view.request().machines >= 32
  expect view.request().is_near(program.seconds(view.request().machines, full_size, 100_000), 0.1)
}

test "if every trial has to run all the steps, none are scaled up" {
  view = view_of(mesh(50).study(smallest_size: full_size, fewest_steps: 50))
  expect view.trials.all(trial => trial.proposal.value.steps == 50)
  expect view.message_of(:more_steps) is none and view.request().jobs == 1

  splittable = mesh(50)
    .study(smallest_size: full_size, fewest_steps: 50, max_jobs: 10, restart_seconds: 86_400)
  expect view_of(splittable).request() == view.request()
}

test "trials grow until steps that are lost in the start-up can be measured" {
  program = Program { ..sharing(400_000.0, 30_000.0), steps: 1_000_000_000, startup: 60.0 }
  request = view_of(program.study(smallest_size: full_size)).request()
  expect request.machines == 64 and request.is_near(6310.0, 0.1)
}

test "a run that outlasts every queue is split, if she allows enough jobs" {
  program = mesh(1_000_000)
  study = program.study(smallest_size: full_size, max_jobs: 10, restart_seconds: 300)
  request = view_of(study).request()
  expect request.machines == 64 and request.jobs == 5 and request.steps_per_job == 200_000
  expect request.is_near(145_360.0, 0.1)

  too_few = program.study(smallest_size: full_size, max_jobs: each(1, 3), restart_seconds: 300)
  expect view_of(too_few).recommendation is none
}

test "an hour of start-up that the machines share doesn't cost her the request" {
  program = parallel_mesh(100_000, startup: 3600.0, step: 4.0)
  expect program.seconds(64, full_size, 100_000).ceil() == 6317.0
  expect Miss(program, view_of(program.study(smallest_size: full_size)).request()).is_slight()
}

test "nor does it turn a run of 54 minutes into one of two days" {
  program = parallel_mesh(10_000, startup: 3600.0, step: 20.0)
  expect program.seconds(64, full_size, 10_000).ceil() == 3192.0
  expect Miss(program, view_of(program.study(smallest_size: full_size)).request()).is_slight()
}

test "a start-up that the machines share doesn't make her steps look efficient" {
  program = Program { ..parallel_mesh(100_000, startup: 600.0, step: 4.0), serial_share: 0.025 }
  expect program.seconds(16, full_size, 100_000).ceil() == 35_048.0

  request = view_of(program.study(smallest_size: full_size)).request()
  expect request.machines is 8 | 16 and Miss(program, request).is_slight()
}

test "a start-up that the machines share may grow with the size" {
  program = Program { ..parallel_mesh(2000, startup: 0.0, step: 100.0), shared_loading: 2400.0 }
  expect program.seconds(64, full_size, 2000).ceil() == 3173.0
  expect Miss(program, view_of(program.study(smallest_size: 10_000)).request()).is_slight()
}

test "a run whose machines share its start-up is split like any other" {
  program = parallel_mesh(1_000_000, startup: 2400.0, step: 40.0)
  expect program.seconds(64, full_size, 200_000).ceil() + 300.0 == 125_348.0

  study = program.study(smallest_size: full_size, max_jobs: 10, restart_seconds: 300)
  request = view_of(study).request()
  expect request.machines == 64 and 5 <= request.jobs <= 8
  expect Miss(program, request, restart_seconds: 300).is_slight()
}

// These runs have no noise, and their steps have no cost that the curve lacks. So the start-up is
// all that could mislead it, and every one has to come out right.
test "whatever a start-up is made of, each job pays for it once" {
  (smallest_size, max_jobs) = (each(10_000, full_size), each(1, 10))
  for seed in 0..128 {
    var rng = random.new(u64(seed))
    steps = between(edit rng, 1000.0, 1e6).round().to_int(1, 1_000_000) else panic("it's in range")
    work = between(edit rng, 1e5, 2e6) * F64(max_jobs)

    // The seed's low bits say which parts the start-up has, so every mixture is tried.
    most_seconds = [600.0, 600.0, 3600.0, 3600.0, 5.0]
    parts = List.filled_by(most_seconds.size, at => {
      F64((seed >> at) & 1) * most_seconds[at] * between(edit rng, 0.1, 1.0)
    })

    program = Program {
      ..sharing(work, 30_000.0),
      steps,
      serial_share: between(edit rng, 0.0003, 0.02),
      startup: parts[0],
      loading: parts[1],
      shared_startup: parts[2],
      shared_loading: parts[3],
      per_machine: parts[4],
    }

    study = program.study(smallest_size, max_jobs: max_jobs, restart_seconds: 300)
    request = view_of(study).request()
    expect Miss(program, request, restart_seconds: 300).is_slight()
  }
}

test "smaller and smaller trials that all wait on one start-up don't cost her the request" {
  program = parallel_mesh(100_000, startup: 14_400.0, step: 4.0)
  expect Miss(program, view_of(program.study(smallest_size: 1)).request()).is_slight()
}

// While they're all the same, the whole start-up is scaled up with them.
test "however long the start-up is, trials vary the steps, and the request is enough" {
  smallest_size = each(1, 10_000, full_size)
  for seed in 0..100 {
    var rng = random.new(u64(seed))
    steps = between(edit rng, 1000.0, 1e7).round().to_int(1, 10_000_000) else panic("it's in range")
    program = parallel_mesh(
      steps,
      startup: between(edit rng, 3600.0, 15_000.0),
      step: between(edit rng, 5e4, 4e6) / F64(steps),
    )

    view = view_of(program.study(smallest_size))
    finished = view.trials.filter(trial => trial.result is :finished(_))
    expect Set.of(finished.map(trial => trial.proposal.value.steps)).size > 1

    expect Miss(program, view.request()).has_enough_hours()
  }
}

pub fn listed_for(study: Study) -> List<RecommendationView> {
  alternatives(study)?.alternatives else panic("the study has ended")
}

fn RecommendationView.warns_of(self, code: Warning) -> Bool {
  @warnings.any(warning => warning.code == code)
}

test "alternatives under her efficiency are listed, and each gives its own" {
  program = Program { ..parallel_mesh(100_000, startup: 600.0, step: 4.0), serial_share: 0.025 }
  study = program.study(smallest_size: full_size)
  expect view_of(study).request().machines == 16

  listed = listed_for(study)
  expect listed.map(it => it.machines) == [4, 8, 32, 64]
  for at, seconds in [110_160.0, 60_085.0, 22_529.0, 16_269.0] {
    expect listed[at].is_near(seconds, 0.1)
  }

  expect listed.filter(it => it.warns_of(:low_efficiency)).map(it => it.machines) == [32, 64]
  for it in listed[2..] {
    own = "expected to reach {it.expected_efficiency_percent}% efficiency"
    expect it.warnings.any(warning => warning.message.contains(own))
  }
}

fn long_mesh() -> Program { parallel_mesh(1_000_000, startup: 2400.0, step: 40.0) }

test "an alternative is split into the jobs that its own machines need" {
  study = long_mesh().study(smallest_size: full_size, max_jobs: 10, restart_seconds: 300)
  expect view_of(study).request().machines == 64 and view_of(study).request().jobs == 5

  [only] = listed_for(study) else panic("there should be one alternative")
  (steps, seconds) = if only.jobs == 9 { (111_112, 139_275.0) } else { (100_000, 125_385.0) }
  expect only.machines == 32 and only.jobs is 9 | 10
  expect only.steps_per_job == steps and only.is_near(seconds, 0.1)
}

test "a study with no recommendation has no alternatives" {
  study = long_mesh().study(smallest_size: full_size, max_jobs: 3, restart_seconds: 300)
  expect view_of(study).recommendation is none and listed_for(study) == []
}

test "she isn't offered the machines that crashed as an alternative, if fewer fit" {
  program = sharing(280_000.0, 240_000.0)
  study = crashing_from(32, program, smallest_size: 500)
  expect view_of(study).request().machines == 16
  expect listed_for(study).map(it => it.machines) == [4, 8]
}

test "she's warned of alternatives that would lack memory, if it grows as the square of the size" {
  program = Program { ..sharing(100_000.0, 200_000.0), fixed_mb: 2000.0, memory_exponent: 2.0 }
  expect program.memory_mb(2, full_size) == 102_000.0

  study = program.study(smallest_size: 1)
  expect listed_for(study).all(it => it.machines > 2 or it.warns_of(:uncertain_memory))

  request = view_of(study).request()
  expect request.machines >= 4
  expect Miss(program, request).has_enough_hours()
}

test "she isn't warned about memory where there's clearly room" {
  study = sharing(400_000.0, 200_000.0).study(smallest_size: 500)
  all = listed_for(study) + [view_of(study).request()]
  expect all.map(it => it.machines) == [4, 8, 16, 32, 64]
  expect all[3..].all(it => not it.warns_of(:uncertain_memory) and not it.warns_of(:tight_memory))
}

test "over many programs, she's warned wherever memory would run out, and seldom if there's room" {
  var lacking = 0, roomy = 0, false_alarms = 0
  for seed in 0..200 {
    var rng = random.new(u64(seed))
    program = Program {
      ..sharing(between(edit rng, 20_000.0, 1e6), between(edit rng, 5000.0, 1e6)),
      exponent: [1.0, 1.0, 1.5, 2.0][rng.below(4)],
      fixed_mb: between(edit rng, 100.0, 20_000.0),
      memory_exponent: [1.0, 1.5, 2.0, 2.0][rng.below(4)],
    }

    study = program.study(smallest_size: 1)
    for it in listed_for(study) + [view_of(study).request()] {
      memory_mb = program.memory_mb(it.machines, full_size)
      if memory_mb > 64_000.0 {
        lacking += 1
        expect it.warns_of(:uncertain_memory)
      } else if memory_mb < 16_000.0 {
        roomy += 1
        if it.warns_of(:uncertain_memory) { false_alarms += 1 }
      }
    }
  }

  expect lacking >= 20 and roomy >= 500 and false_alarms <= roomy / 20
}

fn Miss.is_right_about_scaling(self) -> Bool {
  @has_enough_hours() and @has_efficiency_within(20.0)
}

// Its first two runs have 2 machines and half the size, and 8 machines and all of it.
test "work that grows as the cube of the size isn't taken for poor scaling" {
  program = Program { ..sharing(20_000.0, 200_000.0), exponent: 3.0 }
  expect program.seconds(4, full_size) == 5030.0

  study = program.study(smallest_size: 500_000)
  all = listed_for(study) + [view_of(study).request()]
  expect all.map(it => it.machines).sorted() == [4, 8, 16, 32, 64]
  expect all.all(it => Miss(program, it).is_right_about_scaling())
}

// Each of these programs takes little of the budget, even at its full size.
test "whatever its growth and scaling, a program with few sizes gets right advice, or a warning" {
  smallest_size = each(100_000, 250_000, 500_000, 700_000)
  for seed in 0..100 {
    var rng = random.new(u64(seed))
    program = Program {
      ..sharing(between(edit rng, 5000.0, 20_000.0), between(edit rng, 20_000.0, 400_000.0)),
      exponent: [1.0, 1.5, 2.0, 3.0][rng.below(4)],
      serial_share: [0.0, 0.01, 0.05, 0.2][rng.below(4)],
    }

    study = program.study(smallest_size)
    for it in listed_for(study) + [view_of(study).request()] {
      expect it.warns_of(:uncertain_time) or Miss(program, it).is_right_about_scaling()
    }
  }
}
