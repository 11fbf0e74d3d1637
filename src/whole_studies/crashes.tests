// Studies of programs that crash on many machines, or at large sizes.
import random
import ../cluster { Machines }
import ../problem { Problem }
import ../programs { between, full_size, Program, run_study, sharing }
import ../samples { aspen, no_memory, sample_problem }
import ../study { Study }
import ../trial { Outcome, ProblemSize, Stop }
import ./replies { codes_of, listed_for, message_of, request_in, request_of, trials_in, view_of }

const crash = Outcome.crashed(Stop { seconds: 20 })

// Every trial on `too_many` machines or more crashes.
fn crashing_from(too_many: Machines, program: Program, smallest_size: ProblemSize) -> Study {
  run_study(aspen(), program.problem(smallest_size), (_, trial) => {
    if trial.setup.machines >= too_many { crash } else { program.answer(trial) }
  })
}

test "she isn't sent to the machines that crashed, if fewer fit" {
  program = sharing(280_000.0, 240_000.0)
  view = view_of(crashing_from(32, program, smallest_size: 500))
  expect request_in(view).machines <= 16
}

test "nor is she sent to more machines than those that crashed" {
  program = sharing(70_000.0, 460_000.0)
  view = view_of(crashing_from(16, program, smallest_size: 500))
  expect request_in(view).machines == 8 and request_in(view).hours >= 3
}

test "she isn't offered the machines that crashed as an alternative, if fewer fit" {
  program = sharing(280_000.0, 240_000.0)
  study = crashing_from(32, program, smallest_size: 500)
  expect request_of(study).machines == 16
  expect listed_for(study).map(it => it.machines) == [4, 8]
}

test "trials leave suspect machines, and find those that work" {
  program = sharing(20_000.0, 20_000.0)
  view = view_of(crashing_from(8, program, smallest_size: 500))
  expect view.trials[4].proposal.value.machines <= 4 and request_in(view).machines <= 4
}

test "after four crashes in a row, the study goes back to machines that worked" {
  program = sharing(78_933.0, 21_149.0)
  study = crashing_from(8, program, smallest_size: 500)
  request = request_of(study)
  expect request.machines == 4 and 6 <= request.hours <= 12
  expect listed_for(study).all(it => it.machines < 8)
}

test "if that trial crashes too, the study ends" {
  program = sharing(78_933.0, 21_149.0)
  view = view_of(run_study(aspen(), program.problem(smallest_size: 500), (number, trial) => {
    if number == 1 { program.answer(trial) } else { crash }
  }))

  expect view.trials.map(trial => trial.proposal.value.machines) == [1, 4, 4, 2, 2, 1]
  expect view.ending?.reason == :keeps_crashing
}

test "if that trial fails without crashing, the study goes on" {
  program = sharing(78_933.0, 21_149.0)
  study = run_study(aspen(), program.problem(smallest_size: 500), (number, trial) => {
    if number == 7 { return no_memory }
    if trial.setup.machines >= 8 { crash } else { program.answer(trial) }
  })

  view = view_of(study)
  expect trials_in(view)
    == "1x976 4x3906 16x15625 16x15625 8x7812 8x7812 1x15625 2x15625 2x125000 4x125000 2x500"
  expect view.budget.spent == 417

  request = request_in(view)
  expect request.machines == 4 and request.hours == 7 and codes_of(request) == [:larger_problem]
  expect listed_for(study).map(it => (it.machines, it.hours)) == [(2, 13)]
}

test "memory is tested when only suspect machines would fit" {
  program = Program { ..sharing(100_000.0, 2000.0), fixed_mb: 60_000.0 }
  study = crashing_from(16, program, smallest_size: 100_000)
  view = view_of(study)
  expect trials_in(view)
    == "1x100000 1x100000 1x100000 4x250000 16x500000 16x500000 8x250000 8x100000 2x100000"
  expect view.trials[..3].count(trial => trial.result is :timed_out) == 2
  expect view.budget.spent == 1538

  expect request_in(view).machines == 8 and request_in(view).hours == 5
  expect program.seconds(8, full_size) == 12_530.0 and program.memory_mb(8, full_size) == 60_250.0
  expect listed_for(study).map(it => (it.machines, it.hours)) == [(4, 10)]
}

test "if no trial has finished, four crashes end the study" {
  problem = Problem { ..sample_problem(full_size), smallest_size: 500 }
  view = view_of(run_study(aspen(), problem, (_, _) => crash))
  expect view.trials.size == 4 and view.ending?.reason == :keeps_crashing
  expect view.recommendation is none
}

// Each of these programs fits on one machine, and its trials are short.
test "wherever a program starts to crash, she's sent to machines that work" {
  too_many = each(2, 4, 8, 16)
  for seed in 0..40 {
    var rng = random.new(u64(seed))
    program = Program {
      ..sharing(between(edit rng, 20_000.0, 100_000.0), between(edit rng, 1000.0, 15_000.0)),
      steps: [1, 1000][rng.below(2)],
      fixed_mb: between(edit rng, 100.0, 30_000.0),
    }

    view = view_of(crashing_from(too_many, program, smallest_size: 500))
    expect request_in(view).machines < too_many
  }
}

test "she's warned if the program crashed at every large size" {
  program = sharing(400_000.0, 20_000.0)
  view = view_of(run_study(aspen(), program.problem(smallest_size: 500), (_, trial) => {
    if trial.setup.size > 50_000 { crash } else { program.answer(trial) }
  }))

  expect message_of(view, :larger_problem) is not none
  expect message_of(view, :crashed_in_trials)
    == "Trials crashed at sizes larger than any that finished, so the full size may too."
}
