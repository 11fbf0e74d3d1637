// Choosing the next trial. `candidates` says which trials would be useful, and `propose` alone
// decides what's allowed, so the search can change without touching a proof.
import ./advice
import ./candidates { Candidate }
import ./cluster { Cluster, Machines }
import ./crash_rules {
  ends_in_crashes, ends_in_crashes_spec, has_only_crashed_on, has_only_crashed_on_spec, is_suspect,
  is_suspect_spec, repeats_crashes, repeats_crashes_spec,
}
import ./memory_rules { is_ruled_out_by_memory, is_ruled_out_by_memory_spec, ran_out_of_memory }
import ./model
import ./problem { Problem }
import ./time_rules { minutes_too_few, outlasts_earlier_runs }
import ./trial { Proposal, Setup, Trial }

// Each trial takes a researcher's attention, however little it costs.
pub const max_trials = 20
const max_crashes_in_a_row = 4

pub type Ending = no_useful_trial | budget_spent | trial_limit | keeps_crashing | stopped_early
pub type Step = run(Proposal) | end(Ending)

// The rules that every proposal has to follow.
pub spec fn is_sound(
  proposal: Proposal,
  cluster: Cluster,
  problem: Problem,
  trials: [Trial],
) -> Bool {
  setup = proposal.setup
  trials.sum(trial => trial.cost()) + setup.machines * proposal.minutes <= cluster.trial_budget
    and cluster.allows(proposal.queue, setup.machines, proposal.minutes)
    and problem.smallest_size <= setup.size <= problem.size
    and not ran_out_of_memory(trials, setup)
    and outlasts_earlier_runs(trials, setup, proposal.minutes)
}

// Which setups may be proposed, by "Crashes" and "Memory" in NOTES.md.
spec fn may_be_tried(cluster: Cluster, problem: Problem, trials: [Trial], setup: Setup) -> Bool {
  cluster.machine_counts.has(setup.machines)
    and problem.smallest_size <= setup.size <= problem.size
    and problem.fewest_steps() <= setup.steps <= problem.steps()
    and not is_ruled_out_by_memory_spec(trials, setup)
    and not repeats_crashes_spec(trials, setup)
    and not has_only_crashed_on_spec(trials, setup.machines)
}

// The shortest limit that's worth giving a candidate.
spec fn least_limit(trials: [Trial], candidate: Candidate) -> Int {
  max(candidate.least_minutes, minutes_too_few(trials, candidate.setup) + 1)
}

spec fn is_allowed(
  cluster: Cluster,
  problem: Problem,
  trials: [Trial],
  candidate: Candidate,
) -> Bool {
  may_be_tried(cluster, problem, trials, candidate.setup)
    and cluster.takes(candidate.setup.machines, least_limit(trials, candidate))
}

spec fn can_run(cluster: Cluster, problem: Problem, trials: [Trial], candidate: Candidate) -> Bool {
  cost = candidate.setup.machines * least_limit(trials, candidate)
  is_allowed(cluster, problem, trials, candidate)
    and trials.sum(trial => trial.cost()) + cost <= cluster.trial_budget
}

// The machine counts that one search of the useful trials looks at.
type Counts = not_suspect | suspect | known_to_work

fn Counts.include(self, trials: [Trial], machines: Machines) -> Bool {
  claim result == @include_spec(trials, machines)

  match self {
    :not_suspect => not is_suspect(trials, machines)
    :suspect => is_suspect(trials, machines)
    :known_to_work => trials.any(
      trial => trial.is_finished() and trial.setup().machines == machines
    ) and not is_suspect(trials, machines)
  }
}

spec fn Counts.include_spec(self, trials: [Trial], machines: Int) -> Bool {
  match self {
    :not_suspect => not is_suspect_spec(trials, machines)
    :suspect => is_suspect_spec(trials, machines)
    :known_to_work => not is_suspect_spec(trials, machines) and any trial in trials {
      trial.outcome is :finished(_) and trial.proposal.setup.machines == machines
    }
  }
}

// `proposal` is for the first of the `useful` trials that can run on these counts.
spec fn Counts.lead_to(
  self,
  proposal: Proposal,
  cluster: Cluster,
  problem: Problem,
  trials: [Trial],
  useful: [Candidate],
) -> Bool {
  @include_spec(trials, proposal.setup.machines) and any at, candidate in useful {
    candidate.setup == proposal.setup
      and proposal.minutes >= candidate.least_minutes
      and @can_run_none(cluster, problem, trials, useful[..at])
  }
}

spec fn Counts.can_run_none(
  self,
  cluster: Cluster,
  problem: Problem,
  trials: [Trial],
  useful: [Candidate],
) -> Bool {
  every candidate in useful {
    if @include_spec(trials, candidate.setup.machines) {
      not can_run(cluster, problem, trials, candidate)
    }
  }
}

// A trial is the most useful one that's allowed and can be paid for, and goes to suspect machines
// only if none can run on others. After four crashes, it goes to machines that are known to work.
spec fn Step.is_due(
  self,
  cluster: Cluster,
  problem: Problem,
  trials: [Trial],
  useful: [Candidate],
) -> Bool {
  if trials.size >= 20 { return self is :end(:trial_limit) }

  has_crashed = ends_in_crashes_spec(trials, 4)
  any_is_allowed = useful.any(candidate => is_allowed(cluster, problem, trials, candidate))
  any_can_run = useful.any(candidate => can_run(cluster, problem, trials, candidate))
  match self {
    :run(proposal) if has_crashed =>
      Counts.known_to_work.lead_to(proposal, cluster, problem, trials, useful)
    :run(proposal) => Counts.not_suspect.lead_to(proposal, cluster, problem, trials, useful)
      or (Counts.not_suspect.can_run_none(cluster, problem, trials, useful)
        and Counts.suspect.lead_to(proposal, cluster, problem, trials, useful))
    :end(:keeps_crashing) => has_crashed
    :end(:budget_spent) => not has_crashed and any_is_allowed and not any_can_run
    :end(:no_useful_trial) => not has_crashed and not any_is_allowed
    :end(:trial_limit | :stopped_early) => false
  }
}

// Returns the next trial, or why the study ends.
pub fn next_step(cluster: Cluster, problem: Problem, trials: [Trial]) -> Step {
  claim if result is :run(proposal) {
    is_sound(proposal, cluster, problem, trials)
      and may_be_tried(cluster, problem, trials, proposal.setup)
      and cluster.is_shortest_for(proposal.queue, proposal.setup.machines, proposal.minutes)
  }

  // A study always gets a first trial, on any cluster that staff can enter.
  claim if trials.is_empty() and cluster.can_start_a_study() { result is :run(_) }

  // It goes on whenever it can, and otherwise gives the true reason.
  spec listed = candidates.best_first(cluster, problem, trials, budget_left(cluster, trials))
  claim result.is_due(cluster, problem, trials, listed)

  // Rule 9 in NOTES.md: after four crashes, it goes back exactly when she'd be stranded and it can.
  spec is_stranded = model.fit(cluster, trials) is not some(fitted)
    or advice.is_stranded_spec(trials, advice.choose(cluster, problem, trials, fitted))
  claim if trials.size < 20 and ends_in_crashes_spec(trials, 4) {
    (result is :run(_))
      == (is_stranded
        and not ends_in_crashes_spec(trials, 5)
        and not Counts.known_to_work.can_run_none(cluster, problem, trials, listed))
  }

  if trials.size >= max_trials { return :end(:trial_limit) }
  has_crashed = ends_in_crashes(trials, max_crashes_in_a_row)
  if has_crashed and not may_go_back(cluster, problem, trials) { return :end(:keeps_crashing) }

  remaining = budget_left(cluster, trials)
  useful = candidates.best_first(cluster, problem, trials, remaining)
  if has_crashed {
    back = search(:known_to_work, useful, cluster, problem, trials, remaining)
    return if back is :accepted(proposal) { :run(proposal) } else { :end(:keeps_crashing) }
  }

  usual = search(:not_suspect, useful, cluster, problem, trials, remaining)
  if usual is :accepted(proposal) { return :run(proposal) }

  last_resort = search(:suspect, useful, cluster, problem, trials, remaining)
  if last_resort is :accepted(proposal) { return :run(proposal) }
  if usual is :too_costly or last_resort is :too_costly { return :end(:budget_spent) }
  :end(:no_useful_trial)
}

// In machine minutes.
fn budget_left(cluster: Cluster, trials: [Trial]) -> Int {
  cluster.trial_budget - trials.sum(trial => trial.cost())
}

// The trials that crashed may have been the ones that would show that fewer machines will do. So
// before crashes cost her a request on machines that work, those get one more trial.
fn may_go_back(cluster: Cluster, problem: Problem, trials: [Trial]) -> Bool {
  if ends_in_crashes(trials, max_crashes_in_a_row + 1) { return false }

  fitted = model.fit(cluster, trials) else return false
  advice.is_stranded(trials, advice.choose(cluster, problem, trials, fitted))
}

type Verdict = accepted(Proposal) | too_costly | ruled_out

// Accepts the first of the `useful` trials that can run on `counts`. Otherwise they're too costly
// if any of them is allowed.
fn search(
  counts: Counts,
  useful: [Candidate],
  cluster: Cluster,
  problem: Problem,
  trials: [Trial],
  remaining: Int,
) -> Verdict {
  proved require remaining == cluster.trial_budget - trials.sum(trial => trial.cost())
  claim if result is :accepted(proposal) {
    counts.lead_to(proposal, cluster, problem, trials, useful)
      and is_sound(proposal, cluster, problem, trials)
      and may_be_tried(cluster, problem, trials, proposal.setup)
      and cluster.is_shortest_for(proposal.queue, proposal.setup.machines, proposal.minutes)
  }

  claim (result is not :accepted(_)) == counts.can_run_none(cluster, problem, trials, useful)
  claim if result is not :accepted(_) {
    (result is :too_costly) == any candidate in useful {
      counts.include_spec(trials, candidate.setup.machines)
        and is_allowed(cluster, problem, trials, candidate)
    }
  }

  var verdict = Verdict.ruled_out
  for at, candidate in useful {
    invariant counts.can_run_none(cluster, problem, trials, useful[..at])

    if not counts.include(trials, candidate.setup.machines) { continue }
    match propose(cluster, problem, trials, remaining, candidate) {
      :accepted(proposal) => return :accepted(proposal)
      :too_costly => verdict = :too_costly
      :ruled_out => {}
    }
  }

  verdict
}

fn propose(
  cluster: Cluster,
  problem: Problem,
  trials: [Trial],
  remaining: Int,
  candidate: Candidate,
) -> Verdict {
  proved require remaining == cluster.trial_budget - trials.sum(trial => trial.cost())
  claim if result is :accepted(proposal) { is_sound(proposal, cluster, problem, trials) }
  claim (result is :accepted(_)) == can_run(cluster, problem, trials, candidate)
  claim (result is :ruled_out) == not is_allowed(cluster, problem, trials, candidate)
  claim if result is :accepted(proposal) {
    proposal.setup == candidate.setup
      and proposal.minutes >= candidate.least_minutes
      and cluster.is_shortest_for(proposal.queue, proposal.setup.machines, proposal.minutes)
  }

  setup = candidate.setup
  if not cluster.machine_counts.has(setup.machines)
      or not (problem.smallest_size <= setup.size <= problem.size)
      or not (problem.fewest_steps() <= setup.steps <= problem.steps())
      or is_ruled_out_by_memory(trials, setup)
      or repeats_crashes(trials, setup)
      or has_only_crashed_on(trials, setup.machines) {
    return :ruled_out
  }

  least = max(candidate.least_minutes, minutes_too_few(trials, setup) + 1)
  longest = cluster.longest_job(setup.machines) else return :ruled_out
  if least > longest { return :ruled_out }

  affordable = remaining / setup.machines
  if least > affordable { return :too_costly }

  // Spare minutes cost nothing unless they're used, but a timeout should leave some of the budget.
  minutes = max(least, min(min(candidate.wanted_minutes, longest), affordable / 2))
  queue = cluster.queue_for(setup.machines, minutes) else panic("the longest queue takes this job")
  :accepted(Proposal { setup, minutes, queue: queue.name })
}
