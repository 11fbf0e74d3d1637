// Which trials would be useful. The planner decides whether each is allowed.
import ./cluster { Cluster }
import ./problem { Problem }
import ./trial { ProblemSize, Setup, Trial }

// A trial isn't worth running with a limit under `least_minutes`.
pub data Candidate { setup: Setup, least_minutes: Int, wanted_minutes: Int }

pub fn best_first(cluster: Cluster, problem: Problem, trials: [Trial], _remaining: Int) -> List<Candidate> {
  if trials.any(trial => trial.is_finished()) { return [] }
  first_runs(cluster, problem, trials)
}

// A failure divides the size by this.
const size_step = 8

// Until a trial finishes there's no model, so this looks for any run that works: a small problem on
// few machines, then a smaller one, and then more time or more machines.
fn first_runs(cluster: Cluster, problem: Problem, trials: [Trial]) -> List<Candidate> {
  size = first_size(problem, trials)

  // What timeouts have used, in machine minutes, and the most machines that lacked memory.
  var used = 0, used_on_size = 0, too_few_machines = 0
  for trial in trials {
    if trial.outcome is :timed_out { used = max(used, trial.cost()) }
    if trial.setup().size > size { continue }
    if trial.outcome is :timed_out { used_on_size = max(used_on_size, trial.cost()) }
    if trial.outcome is :out_of_memory(_) { too_few_machines = max(too_few_machines, trial.setup().machines) }
  }

  // Doubling the machines finds enough memory in a few trials. If that's too many, come down.
  counts = cluster.machine_counts.sorted_by(machines => {
    if machines >= 2 * too_few_machines { (0, Int(machines)) } else { (1, -machines) }
  })

  counts.map(machines => {
    opening = min(cluster.trial_budget / 20 / machines, 30)
    Candidate {
      setup: Setup { machines, size },
      least_minutes: (2 * used_on_size).ceil_div(machines),
      wanted_minutes: max(opening, max(2 * used, 4 * used_on_size).ceil_div(machines)),
    }
  })
}

fn first_size(problem: Problem, trials: [Trial]) -> ProblemSize {
  last = trials.last() else return max(problem.size / 1024, problem.smallest_size)

  // A crash says nothing about the size.
  if last.outcome is :crashed(_) { return last.setup().size }
  max(last.setup().size / size_step, problem.smallest_size)
}
