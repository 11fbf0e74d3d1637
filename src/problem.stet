import ./cluster { Machines }
import ./trial { ProblemSize, Setup, Steps }

pub type TargetEfficiency = Int where 1 <= it <= 100
pub type Jobs = Int where 1 <= it <= 100
pub type RestartSeconds = Int where 0 <= it <= 86_400

// A run of many time steps, which a trial may cut short, and a request may split into jobs.
pub data Stepping {
  steps: Steps,
  fewest_steps: Steps,
  max_jobs: Jobs = 1,
  restart_seconds: RestartSeconds = 0,  // What checkpoints add to each job of a split run.
} where fewest_steps <= steps

// What a researcher says about her full problem.
pub data Problem {
  size: ProblemSize,
  smallest_size: ProblemSize,  // The smallest version of it that she can run as a trial.
  min_efficiency_percent: TargetEfficiency,
  stepping: Stepping? = none,  // Without this, a run is one step.
} where smallest_size <= size

pub fn Problem.steps(self) -> Steps { @stepping?.steps else 1 }
pub fn Problem.fewest_steps(self) -> Steps { @stepping?.fewest_steps else 1 }
pub fn Problem.max_jobs(self) -> Jobs { @stepping?.max_jobs else 1 }

pub fn Problem.full_run(self, machines: Machines) -> Setup {
  Setup { machines, size: @size, steps: @steps() }
}

// The last job runs the rest, which may be fewer.
pub fn Problem.steps_per_job(self, jobs: Jobs) -> Steps {
  claim (result - 1) * jobs < @steps() <= result * jobs

  @steps().ceil_div(jobs)
}

// Returns whether she allows this many jobs, and the last of them would have a step to run.
pub fn Problem.splits_into(self, jobs: Jobs) -> Bool {
  jobs <= @max_jobs() and (jobs - 1) * @steps_per_job(jobs) < @steps()
}

pub fn Problem.job(self, machines: Machines, jobs: Jobs) -> Setup {
  Setup { machines, size: @size, steps: @steps_per_job(jobs) }
}

pub fn Problem.restart_seconds(self, jobs: Jobs) -> RestartSeconds {
  if jobs > 1 and @stepping is some(stepping) { stepping.restart_seconds } else { 0 }
}
