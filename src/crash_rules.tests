import ./samples { crashed, finished, on_four, with_steps }

test "crashes are only answered by a run with as many steps" {
  crashes = List.filled(2, with_steps(10, crashed(4, 100)))
  short = crashes + [with_steps(9, finished(4, 500, 60))]
  expect is_suspect(short, 4) and has_crashes_past_finished_runs(short)

  as_long = crashes + [with_steps(10, finished(4, 100, 60))]
  expect not is_suspect(as_long, 4) and not has_crashes_past_finished_runs(as_long)
}

test "a setup that crashed twice may only be tried with fewer steps" {
  crashes = [with_steps(50, crashed(4, 100)), with_steps(10, crashed(4, 100))]
  expect repeats_crashes(crashes, on_four(100, each(10, 50, 51)))
  expect not repeats_crashes(crashes, on_four(100, 9))
  expect not repeats_crashes(crashes, on_four(101, 50))
  expect not repeats_crashes(crashes[1..], on_four(100, 50))
}
