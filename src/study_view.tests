// Whole studies of made-up programs, and what the researcher is told when they end.
import random
import ./programs { between, full_size, parallel_mesh, Program, sharing }
import ./whole_studies/misses { Miss }
import ./whole_studies/replies {
  is_near, listed_for, message_of, request_in, request_of, view_of, warns_of,
}

test "a program that never fails gets a request with no word of failures" {
  view = view_of(sharing(400_000.0, 200_000.0).study(smallest_size: 500))
  expect view.trials.size == 7 and view.budget.spent == 1048
  expect request_in(view).machines == 64 and request_in(view).hours == 3
  expect request_in(view).expected_seconds == 6321
  expect request_in(view).warnings.map(warning => warning.code) == [:larger_problem]
  expect request_in(view).jobs == 1 and request_in(view).steps_per_job is none
  expect view.max_jobs is none and view.restart_seconds is none
  expect view.steps is none and view.fewest_steps is none
  expect view.trials.all(trial => trial.proposal.value.steps is none)
}

// It takes 60 seconds to start, and 0.1 + 40 / machines for each step.
fn mesh(steps: trial.Steps) -> Program {
  Program { ..sharing(40.0 * F64(steps), 30_000.0), steps, serial_share: 0.0025, startup: 60.0 }
}

test "a few steps of a mesh that can't be made smaller are scaled up to all of them" {
  view = view_of(mesh(100_000).study(smallest_size: full_size))
  expect request_in(view).machines == 64 and is_near(request_in(view), 72_560.0, 0.1)
  expect request_in(view).jobs == 1 and request_in(view).steps_per_job == 100_000
  expect Miss(mesh(100_000), request_in(view)).is_slight()
  expect message_of(view, :more_steps) is not none and message_of(view, :larger_problem) is none
}

test "a start-up that's most of a short trial isn't scaled up with the steps" {
  program = Program { ..sharing(400_000.0, 30_000.0), steps: 50_000, startup: 20.0, loading: 600.0 }
  expect program.seconds(64, full_size, 50_000) == 6870.0

  request = request_of(program.study(smallest_size: 10_000))
  expect Miss(program, request).is_slight()
}

test "machines that ran out of memory aren't tried again with other steps" {
  program = Program { ..mesh(100_000), shared_mb: 600_000.0 }
  view = view_of(program.study(smallest_size: full_size))
  counts = view.trials.map(trial => trial.proposal.value.machines)
  expect counts.filter(machines => machines < 16) == [1, 2, 4, 8]
  expect request_in(view).machines >= 32
  expect is_near(
    request_in(view),
    program.seconds(request_in(view).machines, full_size, 100_000),
    0.1,
  )
}

test "if every trial has to run all the steps, none are scaled up" {
  view = view_of(mesh(50).study(smallest_size: full_size, fewest_steps: 50))
  expect view.trials.all(trial => trial.proposal.value.steps == 50)
  expect message_of(view, :more_steps) is none and request_in(view).jobs == 1

  splittable = mesh(50)
    .study(smallest_size: full_size, fewest_steps: 50, max_jobs: 10, restart_seconds: 86_400)
  expect request_of(splittable) == request_in(view)
}

test "trials grow until steps that are lost in the start-up can be measured" {
  program = Program { ..sharing(400_000.0, 30_000.0), steps: 1_000_000_000, startup: 60.0 }
  request = request_of(program.study(smallest_size: full_size))
  expect request.machines == 64 and is_near(request, 6310.0, 0.1)
}

test "a run that outlasts every queue is split, if she allows enough jobs" {
  program = mesh(1_000_000)
  study = program.study(smallest_size: full_size, max_jobs: 10, restart_seconds: 300)
  request = request_of(study)
  expect request.machines == 64 and request.jobs == 5 and request.steps_per_job == 200_000
  expect is_near(request, 145_360.0, 0.1)

  too_few = program.study(smallest_size: full_size, max_jobs: each(1, 3), restart_seconds: 300)
  expect view_of(too_few).recommendation is none
}

test "an hour of start-up that the machines share doesn't cost her the request" {
  program = parallel_mesh(100_000, startup: 3600.0, step: 4.0)
  expect program.seconds(64, full_size, 100_000).ceil() == 6317.0
  expect Miss(program, request_of(program.study(smallest_size: full_size))).is_slight()
}

test "nor does it turn a run of 54 minutes into one of two days" {
  program = parallel_mesh(10_000, startup: 3600.0, step: 20.0)
  expect program.seconds(64, full_size, 10_000).ceil() == 3192.0
  expect Miss(program, request_of(program.study(smallest_size: full_size))).is_slight()
}

test "a start-up that the machines share doesn't make her steps look efficient" {
  program = Program { ..parallel_mesh(100_000, startup: 600.0, step: 4.0), serial_share: 0.025 }
  expect program.seconds(16, full_size, 100_000).ceil() == 35_048.0

  request = request_of(program.study(smallest_size: full_size))
  expect request.machines is 8 | 16 and Miss(program, request).is_slight()
}

test "a start-up that the machines share may grow with the size" {
  program = Program { ..parallel_mesh(2000, startup: 0.0, step: 100.0), shared_loading: 2400.0 }
  expect program.seconds(64, full_size, 2000).ceil() == 3173.0
  expect Miss(program, request_of(program.study(smallest_size: 10_000))).is_slight()
}

test "a run whose machines share its start-up is split like any other" {
  program = parallel_mesh(1_000_000, startup: 2400.0, step: 40.0)
  expect program.seconds(64, full_size, 200_000).ceil() + 300.0 == 125_348.0

  study = program.study(smallest_size: full_size, max_jobs: 10, restart_seconds: 300)
  request = request_of(study)
  expect request.machines == 64 and 5 <= request.jobs <= 8
  expect Miss(program, request, restart_seconds: 300).is_slight()
}

// These runs have no noise, and their steps have no cost that the curve lacks. So the start-up is
// all that could mislead it, and every one has to come out right.
test "whatever a start-up is made of, each job pays for it once" {
  (smallest_size, max_jobs) = (each(10_000, full_size), each(1, 10))
  for seed in 0..128 {
    var rng = random.new(u64(seed))
    steps = between(edit rng, 1000.0, 1e6).round().to_int(1, 1_000_000) else panic("it's in range")
    work = between(edit rng, 1e5, 2e6) * F64(max_jobs)

    // The seed's low bits say which parts the start-up has, so every mixture is tried.
    most_seconds = [600.0, 600.0, 3600.0, 3600.0, 5.0]
    parts = List.filled_by(most_seconds.size, at => {
      F64((seed >> at) & 1) * most_seconds[at] * between(edit rng, 0.1, 1.0)
    })

    program = Program {
      ..sharing(work, 30_000.0),
      steps,
      serial_share: between(edit rng, 0.0003, 0.02),
      startup: parts[0],
      loading: parts[1],
      shared_startup: parts[2],
      shared_loading: parts[3],
      per_machine: parts[4],
    }

    study = program.study(smallest_size, max_jobs: max_jobs, restart_seconds: 300)
    request = request_of(study)
    expect Miss(program, request, restart_seconds: 300).is_slight()
  }
}

test "smaller and smaller trials that all wait on one start-up don't cost her the request" {
  program = parallel_mesh(100_000, startup: 14_400.0, step: 4.0)
  expect Miss(program, request_of(program.study(smallest_size: 1))).is_slight()
}

// While they're all the same, the whole start-up is scaled up with them.
test "however long the start-up is, trials vary the steps, and the request is enough" {
  smallest_size = each(1, 10_000, full_size)
  for seed in 0..100 {
    var rng = random.new(u64(seed))
    steps = between(edit rng, 1000.0, 1e7).round().to_int(1, 10_000_000) else panic("it's in range")
    program = parallel_mesh(
      steps,
      startup: between(edit rng, 3600.0, 15_000.0),
      step: between(edit rng, 5e4, 4e6) / F64(steps),
    )

    view = view_of(program.study(smallest_size))
    finished = view.trials.filter(trial => trial.result is :finished(_))
    expect Set.of(finished.map(trial => trial.proposal.value.steps)).size > 1

    expect Miss(program, request_in(view)).has_enough_hours()
  }
}

test "alternatives under her efficiency are listed, and each gives its own" {
  program = Program { ..parallel_mesh(100_000, startup: 600.0, step: 4.0), serial_share: 0.025 }
  study = program.study(smallest_size: full_size)
  expect request_of(study).machines == 16

  listed = listed_for(study)
  expect listed.map(it => it.machines) == [4, 8, 32, 64]
  for at, seconds in [110_160.0, 60_085.0, 22_529.0, 16_269.0] {
    expect is_near(listed[at], seconds, 0.1)
  }

  expect listed.filter(it => warns_of(it, :low_efficiency)).map(it => it.machines) == [32, 64]
  for it in listed[2..] {
    own = "expected to reach {it.expected_efficiency_percent}% efficiency"
    expect it.warnings.any(warning => warning.message.contains(own))
  }
}

fn long_mesh() -> Program { parallel_mesh(1_000_000, startup: 2400.0, step: 40.0) }

test "an alternative is split into the jobs that its own machines need" {
  study = long_mesh().study(smallest_size: full_size, max_jobs: 10, restart_seconds: 300)
  expect request_of(study).machines == 64 and request_of(study).jobs == 5

  [only] = listed_for(study) else panic("there should be one alternative")
  (steps, seconds) = if only.jobs == 9 { (111_112, 139_275.0) } else { (100_000, 125_385.0) }
  expect only.machines == 32 and only.jobs is 9 | 10
  expect only.steps_per_job == steps and is_near(only, seconds, 0.1)
}

test "a study with no recommendation has no alternatives" {
  study = long_mesh().study(smallest_size: full_size, max_jobs: 3, restart_seconds: 300)
  expect view_of(study).recommendation is none and listed_for(study) == []
}

fn Miss.is_right_about_scaling(self) -> Bool {
  @has_enough_hours() and @has_efficiency_within(20.0)
}

// Its first two runs have 2 machines and half the size, and 8 machines and all of it.
test "work that grows as the cube of the size isn't taken for poor scaling" {
  program = Program { ..sharing(20_000.0, 200_000.0), exponent: 3.0 }
  expect program.seconds(4, full_size) == 5030.0

  study = program.study(smallest_size: 500_000)
  all = listed_for(study) + [request_of(study)]
  expect all.map(it => it.machines).sorted() == [4, 8, 16, 32, 64]
  expect all.all(it => Miss(program, it).is_right_about_scaling())
}

// Each of these programs takes little of the budget, even at its full size.
test "whatever its growth and scaling, a program with few sizes gets right advice, or a warning" {
  smallest_size = each(100_000, 250_000, 500_000, 700_000)
  for seed in 0..100 {
    var rng = random.new(u64(seed))
    program = Program {
      ..sharing(between(edit rng, 5000.0, 20_000.0), between(edit rng, 20_000.0, 400_000.0)),
      exponent: [1.0, 1.5, 2.0, 3.0][rng.below(4)],
      serial_share: [0.0, 0.01, 0.05, 0.2][rng.below(4)],
    }

    study = program.study(smallest_size)
    for it in listed_for(study) + [request_of(study)] {
      expect warns_of(it, :uncertain_time) or Miss(program, it).is_right_about_scaling()
    }
  }
}
