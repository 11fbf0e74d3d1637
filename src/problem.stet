import ./cluster { Machines }
import ./trial { ProblemSize, Setup, Steps }

pub type TargetEfficiency = Int where 1 <= it <= 100

// A run of many time steps, which a trial may cut short.
pub data Stepping { steps: Steps, fewest_steps: Steps } where fewest_steps <= steps

// What a researcher says about her full problem.
pub data Problem {
  size: ProblemSize,
  smallest_size: ProblemSize,  // The smallest version of it that she can run as a trial.
  min_efficiency_percent: TargetEfficiency,
  stepping: Stepping? = none,  // Without this, a run is one step.
} where smallest_size <= size

pub fn Problem.steps(self) -> Steps { @stepping?.steps else 1 }
pub fn Problem.fewest_steps(self) -> Steps { @stepping?.fewest_steps else 1 }

pub fn Problem.full_run(self, machines: Machines) -> Setup {
  Setup { machines, size: @size, steps: @steps() }
}
