// What the replies show of a study that has ended. whole_studies/ tests the advice itself.
import ./programs { full_size, parallel_mesh, Program, sharing }
import ./whole_studies/replies {
  codes_of, is_near, listed_for, request_in, request_of, view_of, warns_of,
}

test "a program that never fails gets a request with no word of failures" {
  view = view_of(sharing(400_000.0, 200_000.0).study(smallest_size: 500))
  expect view.trials.size == 7 and view.budget.spent == 1048
  expect request_in(view).machines == 64 and request_in(view).hours == 3
  expect request_in(view).expected_seconds == 6321
  expect codes_of(request_in(view)) == [:larger_problem]
  expect request_in(view).jobs == 1 and request_in(view).steps_per_job is none
  expect view.max_jobs is none and view.restart_seconds is none
  expect view.steps is none and view.fewest_steps is none
  expect view.trials.all(trial => trial.proposal.value.steps is none)
}

test "alternatives under her efficiency are listed, and each gives its own" {
  program = Program { ..parallel_mesh(100_000, startup: 600.0, step: 4.0), serial_share: 0.025 }
  study = program.study(smallest_size: full_size)
  expect request_of(study).machines == 16

  listed = listed_for(study)
  expect listed.map(it => it.machines) == [4, 8, 32, 64]
  for at, seconds in [110_160.0, 60_085.0, 22_529.0, 16_269.0] {
    expect is_near(listed[at], seconds, 0.1)
  }

  expect listed.filter(it => warns_of(it, :low_efficiency)).map(it => it.machines) == [32, 64]
  for it in listed[2..] {
    own = "expected to reach {it.expected_efficiency_percent}% efficiency"
    expect it.warnings.any(warning => warning.message.contains(own))
  }
}
