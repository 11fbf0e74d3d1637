// The trials before any has finished.
part of candidates

// The very first trial has a small share of the size, and may use a small share of the budget.
const opening_size_divisor = 1024
const opening_budget_divisor = 20
const opening_minutes = 30

// Until a trial finishes there's no model, so this looks for any run that works: a small problem on
// few machines, then a smaller one, and then more time or more machines.
fn first_runs(cluster: Cluster, problem: Problem, trials: [Trial]) -> List<Candidate> {
  claim if trials.is_empty() { can_start_anywhere(result, cluster, problem) }

  size = first_size(problem, trials)

  // What timeouts have used, in machine minutes, and the most machines that lacked memory.
  var used = 0, used_on_size = 0, too_few_machines = 0
  for trial in trials {
    if trial.outcome is :timed_out { used = max(used, trial.cost()) }
    if trial.setup().size > size { continue }
    if trial.outcome is :timed_out { used_on_size = max(used_on_size, trial.cost()) }
    if trial.outcome is :out_of_memory(_) {
      too_few_machines = max(too_few_machines, trial.setup().machines)
    }
  }

  // Doubling the machines finds enough memory in a few trials. If that's too many, come down.
  counts = cluster.machine_counts.sorted_by(machines => {
    if machines >= 2 * too_few_machines { (0, Int(machines)) } else { (1, -machines) }
  })

  counts.map(machines => {
    opening = min(cluster.trial_budget / opening_budget_divisor / machines, opening_minutes)
    Candidate {
      setup: Setup { machines, size, steps: problem.fewest_steps() },
      least_minutes: (2 * used_on_size).ceil_div(machines),
      wanted_minutes: max(opening, max(2 * used, 4 * used_on_size).ceil_div(machines)),
    }
  })
}

fn first_size(problem: Problem, trials: [Trial]) -> ProblemSize {
  last = trials.last() else return max(problem.size / opening_size_divisor, problem.smallest_size)

  // A crash says nothing about the size.
  if last.outcome is :crashed(_) { return last.setup().size }
  max(last.setup().size / size_step, problem.smallest_size)
}
