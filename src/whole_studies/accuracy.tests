// How near the advice comes to the truth, over hundreds of drawn programs. README.md quotes some of
// these thresholds.
import random
import ../cluster { Cluster, Machines }
import ../programs {
  any_program, any_program_with_buffers, any_program_with_shared_startup, any_program_with_steps,
  full_size, Program,
}
import ../samples { sample_cluster }
import ../trial { ProblemSize }
import ./misses { Miss }
import ./replies { listed_for, view_of }

fn Program.fits(self, cluster: Cluster, machines: Machines, minutes: Int) -> Bool {
  @seconds(machines, full_size) <= F64(minutes * 60)
    and @memory_mb(machines, full_size) <= F64(cluster.memory_mb)
}

test "over many programs, requests are enough, and not much more" {
  (cluster, programs) = (sample_cluster(), 200)
  var requests = 0, too_small = 0, too_long = 0, wasteful = 0, missed = 0
  for seed in 0..programs {
    var rng = random.new(u64(seed))
    program = any_program(edit rng)
    study = program.study(smallest_size: 1, cluster: cluster, rng: rng)
    expect study.trials.size <= 15

    possible = cluster.machine_counts.filter(machines => {
      program.fits(cluster, machines, cluster.longest_job(machines) else panic("each has a queue"))
    })

    request = view_of(study).recommendation else {
      if not possible.is_empty() { missed += 1 }
      continue
    }

    requests += 1
    miss = Miss(program, request)
    if miss.is_too_small() { too_small += 1 }
    if miss.is_too_long() { too_long += 1 }
    if program.efficiency(request.machines) < 0.5
        and possible.any(machines => program.efficiency(machines) >= 0.7) {
      wasteful += 1
    }
  }

  expect requests >= programs * 8 / 10
  expect too_small <= programs / 50 and wasteful <= programs / 50
  expect too_long <= programs / 20 and missed <= programs / 20
}

// Returns one for each of 200 programs that gets a request.
fn misses(draw: fn(edit random.Rng) -> Program, smallest_size: ProblemSize) -> List<Miss> {
  var found = List<Miss>()
  for seed in 0..200 {
    var rng = random.new(u64(seed))
    program = draw(edit rng)
    study = program.study(smallest_size, cluster: sample_cluster(), rng: rng)
    if view_of(study).recommendation is some(request) { found.push(Miss(program, request)) }
  }

  found
}

// Returns the share of the requests that `applies` to, from 0 to 100.
fn percent(all: [Miss], applies: fn(Miss) -> Bool) -> F64 {
  100.0 * F64(all.count(applies)) / F64(all.size)
}

test "over many programs, the expected efficiency, time and memory are near the truth" {
  all = misses((edit rng) => any_program(edit rng), smallest_size: 1)
  expect all.size >= 180
  expect percent(all, miss => miss.has_efficiency_within(5.0)) >= 50.0
  expect percent(all, miss => miss.has_efficiency_within(10.0)) >= 70.0
  expect percent(all, miss => miss.has_efficiency_within(20.0)) >= 95.0

  // Promising too much is what wastes machines.
  expect percent(all, miss => miss.efficiency > 10.0) <= 5.0
  expect percent(all, miss => 0.9 <= miss.time <= 1.4) >= 90.0
  expect all.all(miss => 0.98 <= miss.memory <= 1.05)
}

// Trials are chosen for what they teach about time, and often add machines and size together. So
// the curve can take buffers for a part that grows with the size, and be far off.
test "memory that the curve has no term for is forecast roughly, but a request still holds it" {
  all = misses((edit rng) => any_program_with_buffers(edit rng), smallest_size: 1)
  expect all.size >= 170
  expect percent(all, miss => 0.5 <= miss.memory <= 2.0) >= 80.0
  expect percent(all, miss => miss.memory < 0.75) <= 5.0
  expect not all.any(miss => miss.runs_out_of_memory)
}

test "over many programs with steps, requests are enough, whether or not the size can be cut" {
  expect_accuracy_with_steps((edit rng) => any_program_with_steps(edit rng))
}

test "they're as good if the machines share part of the start-up" {
  expect_accuracy_with_steps((edit rng) => any_program_with_shared_startup(edit rng))
}

test "they're as good if the machines share all the loading" {
  expect_accuracy_with_steps((edit rng) => Program {
    ..any_program_with_shared_startup(edit rng),
    loading: 0.0,
  })
}

fn expect_accuracy_with_steps(draw: fn(edit random.Rng) -> Program) {
  all = misses(draw, smallest_size: each(1, full_size))
  expect all.size >= 180
  expect percent(all, miss => miss.is_too_small()) <= 2.0
  expect percent(all, miss => miss.is_too_long()) <= 5.0
  expect percent(all, miss => 0.9 <= miss.time <= 1.4) >= 90.0
  expect percent(all, miss => miss.has_efficiency_within(10.0)) >= 70.0
  expect percent(all, miss => miss.has_efficiency_within(20.0)) >= 90.0
}

// Trials are chosen for what they teach about the likely recommendation, and not about these.
test "over many programs, alternatives are enough, and their times are near the truth" {
  expect_accurate_alternatives((edit rng) => any_program_with_buffers(edit rng))
}

test "so are those of programs with steps, which may be split" {
  expect_accurate_alternatives((edit rng) => any_program_with_shared_startup(edit rng))
}

fn expect_accurate_alternatives(draw: fn(edit random.Rng) -> Program) {
  var all = List<Miss>()
  for seed in 0..200 {
    var rng = random.new(u64(seed))
    program = draw(edit rng)
    study = program.study(smallest_size: 1, max_jobs: 10, rng: rng)
    all += listed_for(study).map(other => Miss(program, other))
  }

  expect all.size >= 500
  expect all.count(miss => miss.is_too_small()) <= all.size / 50
  expect all.count(miss => 0.9 <= miss.time <= 1.4) >= all.size * 9 / 10
}
