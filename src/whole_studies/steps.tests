// Studies whose trials run a few of many steps, and whose full run may be split into jobs.
import ../programs { full_size, parallel_mesh, Program, sharing }
import ../trial { Steps }
import ./misses { Miss }
import ./replies { is_near, listed_for, message_of, request_in, request_of, view_of }

// It takes 60 seconds to start, and 0.1 + 40 / machines for each step.
fn mesh(steps: Steps) -> Program {
  Program { ..sharing(40.0 * F64(steps), 30_000.0), steps, serial_share: 0.0025, startup: 60.0 }
}

test "a few steps of a mesh that can't be made smaller are scaled up to all of them" {
  view = view_of(mesh(100_000).study(smallest_size: full_size))
  expect request_in(view).machines == 64 and is_near(request_in(view), 72_560.0, 0.1)
  expect request_in(view).jobs == 1 and request_in(view).steps_per_job == 100_000
  expect Miss(mesh(100_000), request_in(view)).is_slight()
  expect message_of(view, :more_steps) is not none and message_of(view, :larger_problem) is none
}

test "machines that ran out of memory aren't tried again with other steps" {
  program = Program { ..mesh(100_000), shared_mb: 600_000.0 }
  view = view_of(program.study(smallest_size: full_size))
  counts = view.trials.map(trial => trial.proposal.value.machines)
  expect counts.filter(machines => machines < 16) == [1, 2, 4, 8]
  expect request_in(view).machines >= 32
  expect is_near(
    request_in(view),
    program.seconds(request_in(view).machines, full_size, 100_000),
    0.1,
  )
}

test "if every trial has to run all the steps, none are scaled up" {
  view = view_of(mesh(50).study(smallest_size: full_size, fewest_steps: 50))
  expect view.trials.all(trial => trial.proposal.value.steps == 50)
  expect message_of(view, :more_steps) is none and request_in(view).jobs == 1

  splittable = mesh(50)
    .study(smallest_size: full_size, fewest_steps: 50, max_jobs: 10, restart_seconds: 86_400)
  expect request_of(splittable) == request_in(view)
}

test "trials grow until steps that are lost in the start-up can be measured" {
  program = Program { ..sharing(400_000.0, 30_000.0), steps: 1_000_000_000, startup: 60.0 }
  request = request_of(program.study(smallest_size: full_size))
  expect request.machines == 64 and is_near(request, 6310.0, 0.1)
}

test "a run that outlasts every queue is split, if she allows enough jobs" {
  program = mesh(1_000_000)
  study = program.study(smallest_size: full_size, max_jobs: 10, restart_seconds: 300)
  request = request_of(study)
  expect request.machines == 64 and request.jobs == 5 and request.steps_per_job == 200_000
  expect is_near(request, 145_360.0, 0.1)

  too_few = program.study(smallest_size: full_size, max_jobs: each(1, 3), restart_seconds: 300)
  expect view_of(too_few).recommendation is none
}

fn long_mesh() -> Program { parallel_mesh(1_000_000, startup: 2400.0, step: 40.0) }

test "an alternative is split into the jobs that its own machines need" {
  study = long_mesh().study(smallest_size: full_size, max_jobs: 10, restart_seconds: 300)
  expect request_of(study).machines == 64 and request_of(study).jobs == 5

  [only] = listed_for(study) else panic("there should be one alternative")
  (steps, seconds) = if only.jobs == 9 { (111_112, 139_275.0) } else { (100_000, 125_385.0) }
  expect only.machines == 32 and only.jobs is 9 | 10
  expect only.steps_per_job == steps and is_near(only, seconds, 0.1)
}

test "a study with no recommendation has no alternatives" {
  study = long_mesh().study(smallest_size: full_size, max_jobs: 3, restart_seconds: 300)
  expect view_of(study).recommendation is none and listed_for(study) == []
}
