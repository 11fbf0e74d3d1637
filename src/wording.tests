import ./samples { crashed, finished, sample_problem, stepped_problem, timed_out, with_steps }
import ./warning { roomy, runs, runs_with_baseline }

test "the warning about timeouts names each that wasn't to be expected" {
  trials = runs() + [timed_out(8, 3200, 8), timed_out(8, 3200, 2), timed_out(1, 1600, 60)]
  message = of_warning(:rests_on_timeout, sample_problem(3200), trials, roomy(8))
  expect message.starts_with("Trial 6 (8 machines, size 3200) and Trial 8 (1 machine, size 1600) ")
  expect message.ends_with("If one of them hung, you can open a new study.")
  expect of_warning(
    :rests_on_timeout,
    sample_problem(3200),
    runs() + [timed_out(8, 3200, 2)],
    roomy(8),
  ).starts_with("A trial timed out.")
}

test "the warning about time says whether a timeout or the doubt calls for more" {
  trials = runs() + [timed_out(8, 3200, 31)]
  expect of_warning(:tight_time, sample_problem(3200), trials, roomy(8)).contains("timed out")
  expect of_warning(:tight_time, sample_problem(3200), runs(), roomy(8)).contains("doubt")
}

fn about_crashes(crash: Trial, machines: Machines) -> Text {
  of_warning(:crashed_in_trials, sample_problem(6400), runs() + [crash, crash], roomy(machines))
}

test "the warning about crashes gives each reason that holds, and no other" {
  here = "Trials on this number of machines crashed, and none as large finished on them."
  below = "Trials on fewer machines crashed, and none finished on this many or more."
  size = "Trials crashed at sizes larger than any that finished, so the full size may too."
  expect about_crashes(crashed(32, 100), 32) == here
  expect about_crashes(crashed(32, 100), 64) == below
  expect about_crashes(crashed(32, 6400), 16) == size
  expect about_crashes(crashed(32, 6400), 32) == "{here} {size}"
  expect about_crashes(crashed(32, 6400), 64) == "{below} {size}"
}

test "in a study with steps, the warning about crashes doesn't blame the size alone" {
  trials = runs() + List.filled(2, with_steps(9, crashed(32, 100)))
  expect of_warning(:crashed_in_trials, stepped_problem(3200, 50), trials, roomy(8))
    .contains("or more steps")
}

test "the warning about size says how far it reaches" {
  expect of_warning(:larger_problem, sample_problem(8000), runs(), roomy(8))
    == "The full problem is 2.5 times the largest that finished in a trial, whose size was 3200."
}

test "the warning about efficiency doesn't speak for machines far past the trials" {
  expect of_warning(:low_efficiency, sample_problem(8000), runs(), roomy(8))
    == "No setup that safely fits, and is near the machines that were tried, reaches 70% efficiency."
}

test "an alternative's warning about efficiency doesn't speak for other machines at all" {
  request = Request { ..roomy(8), efficiency_percent: 62 }
  expect of_warning(:low_efficiency, sample_problem(8000), runs(), request, is_alternative: true)
    == "This many machines are expected to reach 62% efficiency, which is under the 70% that you asked for."
}

test "the warning about steps gives the most that a comparable trial finished" {
  trials = runs_with_baseline()
    + [with_steps(50, finished(1, 10, 500)), with_steps(7, finished(16, 3200, 1400))]
  expect of_warning(:more_steps, stepped_problem(3200, 50), trials, roomy(8))
    == "The full run has 50 steps, and the most that a comparable trial finished is 7."
  expect of_warning(:more_steps, stepped_problem(3201, 60), trials, roomy(8)).ends_with("is 50.")
}
