import ./trial { ProblemSize }

pub type TargetEfficiency = Int where 1 <= it <= 100

// What a researcher says about her full problem.
pub data Problem {
  size: ProblemSize,
  smallest_size: ProblemSize,  // The smallest version of it that she can run as a trial.
  min_efficiency_percent: TargetEfficiency,
} where smallest_size <= size
