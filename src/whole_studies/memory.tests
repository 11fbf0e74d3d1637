// Studies of programs whose memory is mostly fixed, or grows faster than the size.
import random
import ../cluster { Cluster, Machines, Queue }
import ../programs { between, full_size, Program, run_study, sharing }
import ../samples { aspen, no_memory }
import ./misses { Miss }
import ./replies { codes_of, listed_for, message_of, request_in, request_of, view_of, warns_of }

fn with_only(machines: Machines) -> Cluster {
  queues = [Queue { name: "normal", max_machines: machines, max_minutes: 2880 }]
  Cluster { ..aspen(), machine_counts: [machines], queues }
}

fn mostly_fixed() -> Program {
  Program { ..sharing(20_000.0, 10_000.0), fixed_mb: 40_000.0 }
}

test "a larger trial is risked before she's told that nothing fits" {
  view = view_of(mostly_fixed().study(smallest_size: 1000, cluster: with_only(1)))
  expect view.trials.size > 1 and 1000 < view.trials[1].proposal.value.size <= 2000
  expect request_in(view).machines == 1 and request_in(view).hours >= 6
}

test "if the risked trial runs out of memory, none as large is tried again" {
  view = view_of(
    run_study(with_only(1), mostly_fixed().problem(smallest_size: 1000), (_, trial) => {
      if trial.setup.size > 1000 { no_memory } else { mostly_fixed().answer(trial) }
    })
  )

  sizes = view.trials.map(trial => trial.proposal.value.size)
  expect sizes.size > 1 and 1000 < sizes[1] <= 2000
  expect sizes[2..].all(size => size < sizes[1])
  expect view.recommendation is none
}

type FewMachines = Int where 1 <= it <= 8
type FixedMegabytes = Int where 1 <= it <= 63_000
type SmallerSize = Int where 1 <= it < full_size

// Each of these programs fits at its full size, and any trial of it is short and cheap.
test "whatever memory is fixed, runs of one size never show that a problem fits nowhere" (
  machines: FewMachines,
  fixed_mb: FixedMegabytes,
  smallest_size: SmallerSize,
) {
  program = Program { ..sharing(1500.0, 1000.0), fixed_mb: F64(fixed_mb) }
  view = view_of(program.study(smallest_size, cluster: with_only(machines)))
  runs = view.trials.filter(trial => trial.result is :finished(_))
  sizes = Set.of(runs.map(trial => trial.proposal.value.size))
  expect view.recommendation is not none or sizes.size > 1
}

// Its first four trials each give a machine the same share of the problem.
test "memory is tested before she's told that nothing fits, though trials had several sizes" {
  program = Program {
    ..sharing(1_000_000.0, 20_000.0),
    steps: 1000,
    serial_share: 0.05,
    fixed_mb: 40_000.0,
  }

  expect program.seconds(16, full_size, 1000).round() == 112_530.0

  request = request_of(program.study(smallest_size: 1))
  expect request.machines is 16 | 32 | 64
  expect Miss(program, request).has_enough_hours()
}

// Each of these programs fits on 64 machines, and its first trials are short.
test "however much memory is fixed, a problem that fits gets a request that holds it" {
  smallest_size = each(1, 976)
  for seed in 0..150 {
    var rng = random.new(u64(seed))
    program = Program {
      ..sharing(between(edit rng, 200_000.0, 2_000_000.0), between(edit rng, 2000.0, 100_000.0)),
      steps: [1, 100, 1000, 10_000][rng.below(4)],
      serial_share: between(edit rng, 0.005, 0.05),
      fixed_mb: between(edit rng, 20_000.0, 60_000.0),
    }

    view = view_of(program.study(smallest_size))
    expect view.recommendation is some(request)
      and program.memory_mb(request.machines, full_size) <= 64_000.0
  }
}

test "she's warned of alternatives that would lack memory, if it grows as the square of the size" {
  program = Program { ..sharing(100_000.0, 200_000.0), fixed_mb: 2000.0, memory_exponent: 2.0 }
  expect program.memory_mb(2, full_size) == 102_000.0

  study = program.study(smallest_size: 1)
  expect listed_for(study).all(it => it.machines > 2 or warns_of(it, :uncertain_memory))

  request = request_of(study)
  expect request.machines >= 4
  expect Miss(program, request).has_enough_hours()
}

test "her recommendation can have that warning too" {
  program = Program {
    ..sharing(100_000.0, 200_000.0),
    serial_share: 0.1,
    fixed_mb: 2000.0,
    memory_exponent: 2.0,
  }

  expect program.memory_mb(4, full_size) == 52_000.0

  study = program.study(smallest_size: 1)
  request = request_of(study)
  expect study.trials.size == 6 and request.machines == 4 and request.hours == 12
  expect request.expected_memory_mb == 7582
  expect codes_of(request) == [:larger_problem, :uncertain_memory]
  expect message_of(view_of(study), :uncertain_memory)
    == "The trials can't show that the full problem fits in the memory of this many machines."

  listed = listed_for(study)
  expect listed.size == 6
  expect listed.filter(it => warns_of(it, :uncertain_memory)).map(it => it.machines) == [1, 2]
}

test "she isn't warned about memory where there's clearly room" {
  study = sharing(400_000.0, 200_000.0).study(smallest_size: 500)
  all = listed_for(study) + [request_of(study)]
  expect all.map(it => it.machines) == [4, 8, 16, 32, 64]
  expect all[3..].all(it => not warns_of(it, :uncertain_memory) and not warns_of(it, :tight_memory))
}

test "over many programs, she's warned wherever memory would run out, and seldom if there's room" {
  var lacking = 0, roomy = 0, false_alarms = 0
  for seed in 0..200 {
    var rng = random.new(u64(seed))
    program = Program {
      ..sharing(between(edit rng, 20_000.0, 1e6), between(edit rng, 5000.0, 1e6)),
      exponent: [1.0, 1.0, 1.5, 2.0][rng.below(4)],
      fixed_mb: between(edit rng, 100.0, 20_000.0),
      memory_exponent: [1.0, 1.5, 2.0, 2.0][rng.below(4)],
    }

    study = program.study(smallest_size: 1)
    for it in listed_for(study) + [request_of(study)] {
      memory_mb = program.memory_mb(it.machines, full_size)
      if memory_mb > 64_000.0 {
        lacking += 1
        expect warns_of(it, :uncertain_memory)
      } else if memory_mb < 16_000.0 {
        roomy += 1
        if warns_of(it, :uncertain_memory) { false_alarms += 1 }
      }
    }
  }

  expect lacking >= 20 and roomy >= 500 and false_alarms <= roomy / 20
}
