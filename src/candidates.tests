// Whole experiments on made-up programs, whose true times are known.
import codec
import random
import sha256
import ./advice { Request }
import ./programs {
  any_program, any_program_with_buffers, any_program_with_shared_startup, any_program_with_steps,
  full_size, Program,
}
import ./samples { sample_cluster }
import ./study { Study }

fn Study.request(self) -> Request? {
  if @stage is :ended(_, :recommended(it)) { it.request } else { none }
}

fn Program.fits(self, cluster: Cluster, machines: Machines, minutes: Int) -> Bool {
  @seconds(machines, full_size) <= F64(minutes * 60)
    and @memory_mb(machines, full_size) <= F64(cluster.memory_mb)
}

test "a program that scales badly gets few machines, and one that scales well gets many" {
  poor = Program { work: 150_000.0, serial_share: 0.1 }.study(
    smallest_size: 1,
    cluster: sample_cluster(),
  )
  expect poor.request()?.machines == 4

  good = Program { work: 1_500_000.0, serial_share: 0.0005 }.study(
    smallest_size: 1,
    cluster: sample_cluster(),
  )
  expect good.request() is some(request) and request.machines >= 128
}

test "a program that needs much memory gets the machines that hold it" {
  program = Program { work: 100_000.0, serial_share: 0.1, shared_mb: 1_500_000.0 }
  expect program.study(smallest_size: 1, cluster: sample_cluster()).request()?.machines == 32
}

test "a problem that can't be made smaller is tried on more machines" {
  cluster = Cluster { ..sample_cluster(), trial_budget: 20_000 }
  program = Program { work: 20_000.0, serial_share: 0.02 }
  run = program.study(smallest_size: full_size, cluster: cluster)
  expect run.request() is some(request) and request.machines == 8 and request.hours == 1
}

test "it crosses a wide gap between machine counts" {
  cluster = Cluster { ..sample_cluster(), machine_counts: [1, 64] }
  run = Program { work: 150_000.0 }.study(smallest_size: 1, cluster: cluster)
  expect run.request()?.machines == 64
}

test "it stops when there's little left to learn, however large the budget is" {
  cluster = Cluster { ..sample_cluster(), trial_budget: 1_000_000_000 }
  run = Program { work: 600_000.0, serial_share: 0.01 }.study(smallest_size: 1, cluster: cluster)
  expect run.stage is :ended(:no_useful_trial, _) and run.trials.size <= 12
  expect run.trials.sum(trial => trial.cost()) < 5000  // Half of what the job takes.
}

test "over many programs, requests are enough, and not much more" {
  (cluster, programs) = (sample_cluster(), 200)
  var requests = 0, too_small = 0, too_long = 0, wasteful = 0, missed = 0
  for seed in 0..programs {
    var rng = random.new(u64(seed))
    program = any_program(edit rng)
    run = program.study(smallest_size: 1, cluster: cluster, rng: rng)
    expect run.trials.size <= 15

    possible = cluster.machine_counts.filter(machines => {
      program.fits(cluster, machines, cluster.longest_job(machines) else panic("each has a queue"))
    })

    request = run.request() else {
      if not possible.is_empty() { missed += 1 }
      continue
    }

    requests += 1
    if not program.fits(cluster, request.machines, request.hours * 60) { too_small += 1 }
    if F64(request.hours) > 2.0 * (program.seconds(request.machines, full_size) / 3600.0).ceil() {
      too_long += 1
    }

    if program.efficiency(request.machines) < 0.5
        and possible.any(machines => program.efficiency(machines) >= 0.7) {
      wasteful += 1
    }
  }

  expect requests >= programs * 8 / 10
  expect too_small <= programs / 50 and wasteful <= programs / 50
  expect too_long <= programs / 20 and missed <= programs / 20
}

// The fit and the search also serve studies with steps, and work on those mustn't show here.
test "studies without steps keep their trials and requests" {
  var answers = ""
  for seed in 0..200 {
    var rng = random.new(u64(seed))
    program = any_program_with_buffers(edit rng)
    run = program.study(smallest_size: 1, cluster: sample_cluster(), rng: rng)
    for tried in run.trials {
      answers.add("{tried.setup().machines} {tried.setup().size} {tried.proposal.minutes}, ")
    }

    if run.request() is some(it) {
      answers.add("{it.machines} {it.hours} {it.efficiency_percent} {it.forecast}\n")
    }
  }

  expect codec.hex(sha256.sha256(answers))
    == "7381016c70d8dfc9b92f115302dc8b393e0821b2378760979dc2d69feb4f56ad"
}

// How far a request's forecasts are from the truth: in points of efficiency, and as multiples of
// the true time, the true memory and the whole hours that are needed.
data Miss { efficiency: F64, time: F64, memory: F64, runs_out_of_memory: Bool, hours: F64 }

// Returns one for each of 200 programs that gets a request.
fn misses(draw: fn(edit random.Rng) -> Program, smallest_size: ProblemSize) -> List<Miss> {
  var found = List<Miss>()
  for seed in 0..200 {
    var rng = random.new(u64(seed))
    program = draw(edit rng)
    run = program.study(smallest_size, cluster: sample_cluster(), rng: rng)
    request = run.request() else continue
    seconds = program.seconds(request.machines, full_size, program.steps)
    memory_mb = program.memory_mb(request.machines, full_size)
    found.push(Miss {
      efficiency: F64(request.efficiency_percent) - 100.0 * program.efficiency(request.machines),
      time: F64(request.forecast.seconds) / seconds,
      memory: F64(request.forecast.memory_mb) / memory_mb,
      runs_out_of_memory: memory_mb > F64(sample_cluster().memory_mb),
      hours: F64(request.hours) / (seconds / 3600.0).ceil(),
    })
  }

  found
}

// Returns the share of the requests that `applies` to, from 0 to 100.
fn percent(all: [Miss], applies: fn(Miss) -> Bool) -> F64 {
  100.0 * F64(all.count(applies)) / F64(all.size)
}

test "over many programs, the expected efficiency, time and memory are near the truth" {
  all = misses((edit rng) => any_program(edit rng), smallest_size: 1)
  expect all.size >= 180
  expect percent(all, miss => miss.efficiency.abs() <= 5.0) >= 50.0
  expect percent(all, miss => miss.efficiency.abs() <= 10.0) >= 70.0
  expect percent(all, miss => miss.efficiency.abs() <= 20.0) >= 95.0

  // Promising too much is what wastes machines.
  expect percent(all, miss => miss.efficiency > 10.0) <= 5.0
  expect percent(all, miss => 0.9 <= miss.time <= 1.4) >= 90.0
  expect all.all(miss => 0.98 <= miss.memory <= 1.05)
}

// Trials are chosen for what they teach about time, and often add machines and size together. So
// the curve can take buffers for a part that grows with the size, and be far off.
test "memory that the curve has no term for is forecast roughly, but a request still holds it" {
  all = misses((edit rng) => any_program_with_buffers(edit rng), smallest_size: 1)
  expect all.size >= 170
  expect percent(all, miss => 0.5 <= miss.memory <= 2.0) >= 80.0
  expect percent(all, miss => miss.memory < 0.75) <= 5.0
  expect not all.any(miss => miss.runs_out_of_memory)
}

test "over many programs with steps, requests are enough, whether or not the size can be cut" {
  expect_accuracy_with_steps((edit rng) => any_program_with_steps(edit rng))
}

test "they're as good if the machines share part of the start-up" {
  expect_accuracy_with_steps((edit rng) => any_program_with_shared_startup(edit rng))
}

test "they're as good if the machines share all the loading" {
  expect_accuracy_with_steps((edit rng) => Program {
    ..any_program_with_shared_startup(edit rng),
    loading: 0.0,
  })
}

fn expect_accuracy_with_steps(draw: fn(edit random.Rng) -> Program) {
  all = misses(draw, smallest_size: each(1, full_size))
  expect all.size >= 180
  expect percent(all, miss => miss.hours < 1.0 or miss.runs_out_of_memory) <= 2.0
  expect percent(all, miss => miss.hours > 2.0) <= 5.0
  expect percent(all, miss => 0.9 <= miss.time <= 1.4) >= 90.0
  expect percent(all, miss => miss.efficiency.abs() <= 10.0) >= 70.0
  expect percent(all, miss => miss.efficiency.abs() <= 20.0) >= 90.0
}
