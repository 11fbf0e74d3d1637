// Made-up programs that answer trials, and whole studies of them. They can have costs that the
// service's curve has no term for.
import random
import ./cluster { Cluster }
import ./problem { Jobs, Problem, RestartSeconds, Stepping }
import ./samples { aspen, sample_problem }
import ./study { Study }
import ./trial { Outcome, ProblemSize, Proposal, Steps, Stop, Usage }

pub const full_size = 1_000_000

// Times are in seconds, and all amounts are for the full problem.
pub data Program {
  work: F64,
  steps: Steps = 1,  // They divide the work evenly.
  exponent: F64 = 1.0,
  serial_share: F64 = 0.0,
  halo_share: F64 = 0.0,  // Work at the edge of each machine's part of a 3D grid.
  startup: F64 = 5.0,
  loading: F64 = 0.0,         // More start-up, which grows with the size.
  shared_startup: F64 = 0.0,  // More of each, which the machines divide between them.
  shared_loading: F64 = 0.0,
  per_machine: F64 = 0.0,  // As when one machine talks to each of the others in turn.
  shared_mb: F64 = 20_000.0,
  memory_exponent: F64 = 1.0,
  fixed_mb: F64 = 300.0,
  halo_mb: F64 = 0.0,  // For a copy of the edge of each machine's part.
  peer_mb: F64 = 0.0,  // A buffer for each other machine.
  noise: F64 = 0.0,    // A run's time is off by up to this share.
}

pub fn Program.seconds(self, machines: Int, size: Int, steps: Int = 1) -> F64 {
  (count, share) = (F64(machines), (F64(size) / F64(full_size)).pow(@exponent))
  each = share / count
  edge = if machines == 1 { 0.0 } else { @halo_share * each.pow(2.0 / 3.0) }
  @work * (each + @serial_share * share + edge) * (F64(steps) / F64(@steps))
    + @startup
    + @per_machine * count
    + @loading * F64(size) / F64(full_size)
    + (@shared_startup + @shared_loading * F64(size) / F64(full_size)) / count
}

pub fn Program.memory_mb(self, machines: Int, size: Int) -> F64 {
  each = (F64(size) / F64(full_size)).pow(@memory_exponent) / F64(machines)
  edge = if machines == 1 { 0.0 } else { @halo_mb * each.pow(2.0 / 3.0) }
  @fixed_mb + @shared_mb * each + edge + @peer_mb * F64(machines - 1)
}

pub fn Program.efficiency(self, machines: Int) -> F64 {
  @seconds(1, full_size, @steps) / (F64(machines) * @seconds(machines, full_size, @steps))
}

pub fn Program.run(self, cluster: Cluster, proposal: Proposal, edit rng: random.Rng) -> Outcome {
  (machines, size) = (proposal.setup.machines, proposal.setup.size)
  memory_mb = @memory_mb(machines, size).ceil().to_int(1, cluster.memory_mb)
    else return :out_of_memory(Stop { seconds: 20 })

  took = @seconds(machines, size, proposal.setup.steps) * (1.0 + @noise * (2.0 * rng.float() - 1.0))
  seconds = took.ceil().to_int(1, proposal.minutes * 60) else return :timed_out
  :finished(Usage { seconds, memory_mb })
}

// What a trial on `aspen` gives, for a test that changes some of the results.
pub fn Program.answer(self, proposal: Proposal) -> Outcome {
  var rng = random.new(1)
  @run(aspen(), proposal, edit rng)
}

// A program of one step gets a study without `steps`.
pub fn Program.problem(
  self,
  smallest_size: ProblemSize,
  fewest_steps: Steps = 1,
  max_jobs: Jobs = 1,
  restart_seconds: RestartSeconds = 0,
) -> Problem {
  plain = Problem { ..sample_problem(full_size), smallest_size }
  if @steps == 1 { return plain }
  Problem { ..plain, stepping: Stepping { steps: @steps, fewest_steps, max_jobs, restart_seconds } }
}

// Runs a study until it ends by itself. `answer` is given each trial's number too.
pub fn run_study(
  cluster: Cluster,
  problem: Problem,
  answer: fn(Int, Proposal) -> Outcome,
) -> Study {
  var running = Study(cluster, problem)
  while copy running.stage is :waiting(proposal) {
    number = running.trials.size + 1
    running.report(number, answer(number, proposal))
  }

  running
}

// Runs a study in which this program answers every trial, with its noise drawn from `rng`.
pub fn Program.study(
  self,
  smallest_size: ProblemSize,
  fewest_steps: Steps = 1,
  max_jobs: Jobs = 1,
  restart_seconds: RestartSeconds = 0,
  cluster: Cluster = aspen(),
  rng: random.Rng = random.new(1),
) -> Study {
  var noise = copy rng
  problem = @problem(smallest_size, fewest_steps, max_jobs, restart_seconds)
  run_study(cluster, problem, (_, trial) => @run(cluster, trial, edit noise))
}

// It takes 30 seconds and 500 MB, and its machines share the rest evenly.
pub fn sharing(work: F64, shared_mb: F64) -> Program {
  Program { work, shared_mb, startup: 30.0, fixed_mb: 500.0 }
}

// It takes 10 + (startup + step * steps) / machines seconds.
pub fn parallel_mesh(steps: Steps, startup: F64, step: F64) -> Program {
  Program { ..sharing(step * F64(steps), 30_000.0), steps, startup: 10.0, shared_startup: startup }
}

// Returns a program whose full problem takes 20 to 2,000 machine hours.
pub fn any_program(edit rng: random.Rng) -> Program {
  Program {
    work: between(edit rng, 72_000.0, 7_200_000.0),
    exponent: [1.0, 1.0, 1.1, 1.5, 2.0][rng.below(5)],
    serial_share: between(edit rng, 0.0003, 0.03),
    halo_share: between(edit rng, 0.001, 0.05),
    startup: between(edit rng, 1.0, 100.0),
    per_machine: between(edit rng, 0.01, 2.0),
    shared_mb: between(edit rng, 5000.0, 1_000_000.0),
    fixed_mb: between(edit rng, 100.0, 4000.0),
    noise: 0.05,
  }
}

// Returns such a program whose memory also has parts that the curve has no term for.
pub fn any_program_with_buffers(edit rng: random.Rng) -> Program {
  plain = any_program(edit rng)
  Program {
    ..plain,
    halo_mb: plain.shared_mb * between(edit rng, 0.005, 0.2),
    peer_mb: between(edit rng, 0.5, 30.0),
  }
}

// Returns such a program with 100 to 10,000,000 steps, and up to 20 minutes of loading.
pub fn any_program_with_steps(edit rng: random.Rng) -> Program {
  plain = any_program(edit rng)
  steps = between(edit rng, 100.0, 1e7).round().to_int(1, 10_000_000) else panic("it's in range")
  Program { ..plain, steps, loading: between(edit rng, 1.0, 1200.0) }
}

// Returns such a program whose machines also share up to an hour of start-up. None, half or all of
// that grows with the size.
pub fn any_program_with_shared_startup(edit rng: random.Rng) -> Program {
  plain = any_program_with_steps(edit rng)
  (seconds, growing) = (between(edit rng, 60.0, 3600.0), [0.0, 0.5, 1.0][rng.below(3)])
  Program { ..plain, shared_startup: (1.0 - growing) * seconds, shared_loading: growing * seconds }
}

pub fn between(edit rng: random.Rng, low: F64, high: F64) -> F64 {
  low * (high / low).pow(rng.float())
}
