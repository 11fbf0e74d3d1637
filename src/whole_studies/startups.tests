// Studies of programs with steps, whose start-up mustn't be scaled up with them.
import random
import ../programs { between, full_size, parallel_mesh, Program, sharing }
import ./misses { Miss }
import ./replies { request_in, request_of, view_of }

test "a start-up that's most of a short trial isn't scaled up with the steps" {
  program = Program { ..sharing(400_000.0, 30_000.0), steps: 50_000, startup: 20.0, loading: 600.0 }
  expect program.seconds(64, full_size, 50_000) == 6870.0

  request = request_of(program.study(smallest_size: 10_000))
  expect Miss(program, request).is_slight()
}

test "an hour of start-up that the machines share doesn't cost her the request" {
  program = parallel_mesh(100_000, startup: 3600.0, step: 4.0)
  expect program.seconds(64, full_size, 100_000).ceil() == 6317.0
  expect Miss(program, request_of(program.study(smallest_size: full_size))).is_slight()
}

test "nor does it turn a run of 54 minutes into one of two days" {
  program = parallel_mesh(10_000, startup: 3600.0, step: 20.0)
  expect program.seconds(64, full_size, 10_000).ceil() == 3192.0
  expect Miss(program, request_of(program.study(smallest_size: full_size))).is_slight()
}

test "a start-up that the machines share doesn't make her steps look efficient" {
  program = Program { ..parallel_mesh(100_000, startup: 600.0, step: 4.0), serial_share: 0.025 }
  expect program.seconds(16, full_size, 100_000).ceil() == 35_048.0

  request = request_of(program.study(smallest_size: full_size))
  expect request.machines is 8 | 16 and Miss(program, request).is_slight()
}

test "a start-up that the machines share may grow with the size" {
  program = Program { ..parallel_mesh(2000, startup: 0.0, step: 100.0), shared_loading: 2400.0 }
  expect program.seconds(64, full_size, 2000).ceil() == 3173.0
  expect Miss(program, request_of(program.study(smallest_size: 10_000))).is_slight()
}

test "a run whose machines share its start-up is split like any other" {
  program = parallel_mesh(1_000_000, startup: 2400.0, step: 40.0)
  expect program.seconds(64, full_size, 200_000).ceil() + 300.0 == 125_348.0

  study = program.study(smallest_size: full_size, max_jobs: 10, restart_seconds: 300)
  request = request_of(study)
  expect request.machines == 64 and 5 <= request.jobs <= 8
  expect Miss(program, request, restart_seconds: 300).is_slight()
}

// These runs have no noise, and their steps have no cost that the curve lacks. So the start-up is
// all that could mislead it, and every one has to come out right.
test "whatever a start-up is made of, each job pays for it once" {
  (smallest_size, max_jobs) = (each(10_000, full_size), each(1, 10))
  for seed in 0..128 {
    var rng = random.new(u64(seed))
    steps = between(edit rng, 1000.0, 1e6).round().to_int(1, 1_000_000) else panic("it's in range")
    work = between(edit rng, 1e5, 2e6) * F64(max_jobs)

    // The seed's low bits say which parts the start-up has, so every mixture is tried.
    most_seconds = [600.0, 600.0, 3600.0, 3600.0, 5.0]
    parts = List.filled_by(most_seconds.size, at => {
      F64((seed >> at) & 1) * most_seconds[at] * between(edit rng, 0.1, 1.0)
    })

    program = Program {
      ..sharing(work, 30_000.0),
      steps,
      serial_share: between(edit rng, 0.0003, 0.02),
      startup: parts[0],
      loading: parts[1],
      shared_startup: parts[2],
      shared_loading: parts[3],
      per_machine: parts[4],
    }

    study = program.study(smallest_size, max_jobs: max_jobs, restart_seconds: 300)
    request = request_of(study)
    expect Miss(program, request, restart_seconds: 300).is_slight()
  }
}

test "smaller and smaller trials that all wait on one start-up don't cost her the request" {
  program = parallel_mesh(100_000, startup: 14_400.0, step: 4.0)
  expect Miss(program, request_of(program.study(smallest_size: 1))).is_slight()
}

// While they're all the same, the whole start-up is scaled up with them.
test "however long the start-up is, trials vary the steps, and the request is enough" {
  smallest_size = each(1, 10_000, full_size)
  for seed in 0..100 {
    var rng = random.new(u64(seed))
    steps = between(edit rng, 1000.0, 1e7).round().to_int(1, 10_000_000) else panic("it's in range")
    program = parallel_mesh(
      steps,
      startup: between(edit rng, 3600.0, 15_000.0),
      step: between(edit rng, 5e4, 4e6) / F64(steps),
    )

    view = view_of(program.study(smallest_size))
    finished = view.trials.filter(trial => trial.result is :finished(_))
    expect Set.of(finished.map(trial => trial.proposal.value.steps)).size > 1

    expect Miss(program, request_in(view)).has_enough_hours()
  }
}
