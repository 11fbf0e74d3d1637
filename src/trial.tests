import ./samples { ran }

test "each machine pays for each minute that it began" {
  expect ran(4, 100, 10, :finished(Usage { seconds: 1, memory_mb: 1 })).cost() == 4
  expect ran(4, 100, 10, :finished(Usage { seconds: 60, memory_mb: 1 })).cost() == 4
  expect ran(4, 100, 10, :finished(Usage { seconds: 61, memory_mb: 1 })).cost() == 8
  expect ran(4, 100, 10, :out_of_memory(Stop { seconds: 600 })).cost() == 40
  expect ran(4, 100, 10, :crashed(Stop { seconds: 0 })).cost() == 0
}

test "a run of unknown length pays for its whole limit" {
  expect ran(4, 100, 10, :timed_out).cost() == 40
  expect ran(4, 100, 10, :crashed(Stop { seconds: none })).cost() == 40
  expect ran(1_000_000, 100, 525_600, :timed_out).cost() == 525_600_000_000
}

test "an outcome is read from JSON" {
  expect json.decode_strict<Outcome>(`{"outcome":"timed_out"}`) == :timed_out
  expect json.decode_strict<Outcome>(`{"outcome":"crashed"}`) == :crashed(Stop { seconds: none })
  expect json.decode_strict<Outcome>(`{"outcome":"finished","seconds":9,"memory_mb":7}`)
    == :finished(Usage { seconds: 9, memory_mb: 7 })
  expect json.try_decode<Outcome>(`{"outcome":"finished","seconds":9}`) is none
}
