// Choosing the next trial. `candidates` says which trials would be useful, and `propose` alone
// decides what's allowed, so the search can change without touching a proof.
import ./candidates { Candidate }
import ./cluster { Cluster }
import ./problem { Problem }
import ./trial {
  is_ruled_out_by_memory, lacks_memory, minutes_too_few, outlasts_earlier_runs, Proposal,
  ran_out_of_memory, Trial,
}

// Each trial takes a researcher's attention, however little it costs.
pub const max_trials = 20
const max_crashes_in_a_row = 4

pub type Ending = no_useful_trial | budget_spent | trial_limit | keeps_crashing | stopped_early
pub type Step = run(Proposal) | end(Ending)

// The rules that every proposal has to follow.
pub spec fn is_sound(
  proposal: Proposal,
  cluster: Cluster,
  problem: Problem,
  trials: [Trial],
) -> Bool {
  setup = proposal.setup
  trials.sum(trial => trial.cost()) + setup.machines * proposal.minutes <= cluster.trial_budget
    and cluster.allows(proposal.queue, setup.machines, proposal.minutes)
    and problem.smallest_size <= setup.size <= problem.size
    and not ran_out_of_memory(trials, setup)
    and outlasts_earlier_runs(trials, setup, proposal.minutes)
}

pub fn next_step(cluster: Cluster, problem: Problem, trials: [Trial]) -> Step {
  claim if result is :run(proposal) {
    is_sound(proposal, cluster, problem, trials) and trials.size < max_trials
  }

  claim if result is :run(proposal) { not is_ruled_out_by_memory(trials, proposal.setup) }

  if trials.size >= max_trials { return :end(:trial_limit) }
  if trials.last_items(max_crashes_in_a_row).count(trial => trial.outcome is :crashed(_))
      == max_crashes_in_a_row {
    return :end(:keeps_crashing)
  }

  remaining = cluster.trial_budget - trials.sum(trial => trial.cost())
  var ending = Ending.no_useful_trial
  for candidate in candidates.best_first(cluster, problem, trials, remaining) {
    match propose(cluster, problem, trials, remaining, candidate) {
      :accepted(proposal) => return :run(proposal)
      :too_costly => ending = :budget_spent
      :ruled_out => {}
    }
  }

  :end(ending)
}

type Verdict = accepted(Proposal) | too_costly | ruled_out

fn propose(
  cluster: Cluster,
  problem: Problem,
  trials: [Trial],
  remaining: Int,
  candidate: Candidate,
) -> Verdict {
  proved require remaining == cluster.trial_budget - trials.sum(trial => trial.cost())
  claim if result is :accepted(proposal) { is_sound(proposal, cluster, problem, trials) }

  setup = candidate.setup
  crashes = trials.count(trial => trial.outcome is :crashed(_) and trial.setup() == setup)
  if not cluster.machine_counts.has(setup.machines)
      or not (problem.smallest_size <= setup.size <= problem.size)
      or lacks_memory(trials, setup)
      or crashes >= 2
      or trial.keeps_crashing_on(trials, setup.machines) {
    return :ruled_out
  }

  least = max(candidate.least_minutes, minutes_too_few(trials, setup) + 1)
  longest = cluster.longest_job(setup.machines) else return :ruled_out
  if least > longest { return :ruled_out }

  affordable = remaining / setup.machines
  if least > affordable { return :too_costly }

  // Spare minutes cost nothing unless they're used, but a timeout should leave some of the budget.
  minutes = max(least, min(min(candidate.wanted_minutes, longest), affordable / 2))
  queue = cluster.queue_for(setup.machines, minutes) else panic("the longest queue takes this job")
  :accepted(Proposal { setup, minutes, queue: queue.name })
}
