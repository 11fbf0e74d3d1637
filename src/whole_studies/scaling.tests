// Studies of programs that scale well or badly, and whose work grows fast or slowly with the size.
import random
import ../cluster { Cluster }
import ../programs { between, full_size, Program, sharing }
import ../samples { sample_cluster }
import ./misses { Miss }
import ./replies {
  codes_of, last_words, listed_for, request_in, request_of, trials_in, view_of, warns_of,
}

test "a program that scales badly gets few machines, and one that scales well gets many" {
  poor = Program { work: 150_000.0, serial_share: 0.1 }
  expect request_of(poor.study(smallest_size: 1, cluster: sample_cluster())).machines == 4

  good = Program { work: 1_500_000.0, serial_share: 0.0005 }
  expect request_of(good.study(smallest_size: 1, cluster: sample_cluster())).machines >= 128
}

test "a program that needs much memory gets the machines that hold it" {
  program = Program { work: 100_000.0, serial_share: 0.1, shared_mb: 1_500_000.0 }
  expect request_of(program.study(smallest_size: 1, cluster: sample_cluster())).machines == 32
}

test "a problem that can't be made smaller is tried on more machines" {
  cluster = Cluster { ..sample_cluster(), trial_budget: 20_000 }
  program = Program { work: 20_000.0, serial_share: 0.02 }
  study = program.study(smallest_size: full_size, cluster: cluster)
  expect request_of(study).machines == 8 and request_of(study).hours == 1
}

test "it crosses a wide gap between machine counts" {
  cluster = Cluster { ..sample_cluster(), machine_counts: [1, 64] }
  study = Program { work: 150_000.0 }.study(smallest_size: 1, cluster: cluster)
  expect request_of(study).machines == 64
}

test "it stops when there's little left to learn, however large the budget is" {
  cluster = Cluster { ..sample_cluster(), trial_budget: 1_000_000_000 }
  study = Program { work: 600_000.0, serial_share: 0.01 }.study(smallest_size: 1, cluster: cluster)
  expect study.stage is :ended(:no_useful_trial, _) and study.trials.size <= 12
  expect study.trials.sum(trial => trial.cost()) < 5000  // Half of what the job takes.
}

fn Miss.is_right_about_scaling(self) -> Bool {
  @has_enough_hours() and @has_efficiency_within(20.0)
}

// Its first two runs have 2 machines and half the size, and 8 machines and all of it.
test "work that grows as the cube of the size isn't taken for poor scaling" {
  program = Program { ..sharing(20_000.0, 200_000.0), exponent: 3.0 }
  expect program.seconds(4, full_size) == 5030.0

  study = program.study(smallest_size: 500_000)
  all = listed_for(study) + [request_of(study)]
  expect all.map(it => it.machines).sorted() == [4, 8, 16, 32, 64]
  expect all.all(it => Miss(program, it).is_right_about_scaling())
}

test "nor is it in a study with steps" {
  program = Program { ..sharing(200_000.0, 200_000.0), steps: 1000, exponent: 3.0 }
  expect program.seconds(32, full_size, 1000) == 6280.0

  view = view_of(program.study(smallest_size: 500_000, max_jobs: 3))
  expect trials_in(view)
    == "1x500000x1 2x500000x1 8x500000x8 32x1000000x128 4x1000000x32 32x1000000x1 64x1000000x128"
  expect view.trials[0].result is :out_of_memory(_) and view.budget.spent == 1115

  request = request_in(view)
  expect request.machines == 32 and request.jobs == 1 and request.hours == 2
  expect request.expected_seconds == 6219 and codes_of(request) == [:untried_baseline, :more_steps]
}

// Each of these programs takes little of the budget, even at its full size.
test "whatever its growth and scaling, a program with few sizes gets right advice, or a warning" {
  smallest_size = each(100_000, 250_000, 500_000, 700_000)
  for seed in 0..100 {
    var rng = random.new(u64(seed))
    program = Program {
      ..sharing(between(edit rng, 5000.0, 20_000.0), between(edit rng, 20_000.0, 400_000.0)),
      exponent: [1.0, 1.5, 2.0, 3.0][rng.below(4)],
      serial_share: [0.0, 0.01, 0.05, 0.2][rng.below(4)],
    }

    study = program.study(smallest_size)
    for it in listed_for(study) + [request_of(study)] {
      expect warns_of(it, :uncertain_time) or Miss(program, it).is_right_about_scaling()
    }
  }
}

// This records a limit that README.md gives. The job takes under 2 hours on 64 machines.
test "work that grows as the square root of the size is overestimated" {
  program = Program { ..sharing(400_000.0, 30_000.0), startup: 10.0, exponent: 0.5 }
  view = view_of(program.study(smallest_size: 500))
  request = request_in(view)
  expect view.trials.size == 9 and request.machines == 64 and request.hours == 48
  expect warns_of(request, each(:rests_on_timeout, :uncertain_time, :tight_time))

  from_tiny = view_of(program.study(smallest_size: 1))
  expect from_tiny.trials.size == 11 and from_tiny.recommendation is none
  expect last_words(from_tiny).contains("Trial 2 (1 machine, size 122)")
}
