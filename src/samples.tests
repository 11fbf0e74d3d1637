// Values that several modules' tests start from.
import ./cluster { Cluster, Machines, Megabytes, Minutes, Queue }
import ./problem { Problem, Stepping }
import ./trial { Outcome, ProblemSize, Proposal, RunTime, Setup, Steps, Stop, Trial, Usage }

pub fn sample_cluster() -> Cluster {
  Cluster {
    memory_mb: 64_000,
    machine_counts: [1, 2, 4, 8, 16, 32, 64, 128, 256],
    queues: [
      Queue { name: "debug", max_machines: 8, max_minutes: 30 },
      Queue { name: "normal", max_machines: 64, max_minutes: 2880 },
      Queue { name: "wide", min_machines: 64, max_machines: 256, max_minutes: 720 },
    ],
    trial_budget: 5000,
  }
}

// The cluster in README.md.
pub fn aspen() -> Cluster {
  Cluster {
    memory_mb: 64_000,
    machine_counts: [1, 2, 4, 8, 16, 32, 64],
    queues: [
      Queue { name: "debug", max_machines: 8, max_minutes: 30 },
      Queue { name: "normal", max_machines: 64, max_minutes: 2880 },
    ],
    trial_budget: 5000,
  }
}

pub fn sample_problem(size: ProblemSize) -> Problem {
  Problem { size, smallest_size: 1, min_efficiency_percent: 70 }
}

pub fn stepped_problem(size: ProblemSize, steps: Steps, fewest_steps: Steps = 1) -> Problem {
  Problem { ..sample_problem(size), stepping: Stepping { steps, fewest_steps } }
}

pub const no_memory = Outcome.out_of_memory(Stop { seconds: 20 })

pub fn ran(machines: Machines, size: ProblemSize, minutes: Minutes, outcome: Outcome) -> Trial {
  Trial {
    proposal: Proposal { setup: Setup { machines, size }, minutes, queue: "normal" },
    outcome,
  }
}

pub fn finished(
  machines: Machines,
  size: ProblemSize,
  seconds: RunTime,
  memory_mb: Megabytes = 1000,
) -> Trial {
  ran(machines, size, seconds.ceil_div(60), :finished(Usage { seconds, memory_mb }))
}

pub fn timed_out(machines: Machines, size: ProblemSize, minutes: Minutes) -> Trial {
  ran(machines, size, minutes, :timed_out)
}

pub fn crashed(machines: Machines, size: ProblemSize) -> Trial {
  ran(machines, size, 10, :crashed(Stop { seconds: 0 }))
}

pub fn out_of_memory(machines: Machines, size: ProblemSize) -> Trial {
  ran(machines, size, 10, :out_of_memory(Stop { seconds: 5 }))
}

pub fn with_steps(steps: Steps, take run: Trial) -> Trial {
  Trial { ..run, proposal: Proposal { ..run.proposal, setup: Setup { ..run.setup(), steps } } }
}

pub fn on_four(size: ProblemSize, steps: Steps) -> Setup { Setup { machines: 4, size, steps } }
