// Choosing the next trial. `candidates` says which trials would be useful, and `propose` alone
// decides what's allowed, so the search can change without touching a proof.
import ./advice
import ./candidates { Candidate }
import ./cluster { Cluster }
import ./crash_rules {
  ends_in_crashes, ends_in_crashes_spec, has_only_crashed_on, has_only_crashed_on_spec, is_suspect,
  is_suspect_spec, repeats_crashes, repeats_crashes_spec,
}
import ./memory_rules { is_ruled_out_by_memory, is_ruled_out_by_memory_spec, ran_out_of_memory }
import ./model
import ./problem { Problem }
import ./time_rules { minutes_too_few, outlasts_earlier_runs }
import ./trial { Proposal, Setup, Trial }

// Each trial takes a researcher's attention, however little it costs.
pub const max_trials = 20
const max_crashes_in_a_row = 4

pub type Ending = no_useful_trial | budget_spent | trial_limit | keeps_crashing | stopped_early
pub type Step = run(Proposal) | end(Ending)

// The rules that every proposal has to follow.
pub spec fn is_sound(
  proposal: Proposal,
  cluster: Cluster,
  problem: Problem,
  trials: [Trial],
) -> Bool {
  setup = proposal.setup
  trials.sum(trial => trial.cost()) + setup.machines * proposal.minutes <= cluster.trial_budget
    and cluster.allows(proposal.queue, setup.machines, proposal.minutes)
    and problem.smallest_size <= setup.size <= problem.size
    and not ran_out_of_memory(trials, setup)
    and outlasts_earlier_runs(trials, setup, proposal.minutes)
}

// The rules in NOTES.md about which setups may be proposed.
spec fn may_be_tried(cluster: Cluster, problem: Problem, trials: [Trial], setup: Setup) -> Bool {
  cluster.machine_counts.has(setup.machines)
    and problem.smallest_size <= setup.size <= problem.size
    and problem.fewest_steps() <= setup.steps <= problem.steps()
    and not is_ruled_out_by_memory_spec(trials, setup)
    and not repeats_crashes_spec(trials, setup)
    and not has_only_crashed_on_spec(trials, setup.machines)
}

// The shortest limit that's worth giving a candidate.
spec fn least_limit(trials: [Trial], candidate: Candidate) -> Int {
  max(candidate.least_minutes, minutes_too_few(trials, candidate.setup) + 1)
}

spec fn is_allowed(
  cluster: Cluster,
  problem: Problem,
  trials: [Trial],
  candidate: Candidate,
) -> Bool {
  may_be_tried(cluster, problem, trials, candidate.setup)
    and cluster.takes(candidate.setup.machines, least_limit(trials, candidate))
}

spec fn can_run(cluster: Cluster, problem: Problem, trials: [Trial], candidate: Candidate) -> Bool {
  cost = candidate.setup.machines * least_limit(trials, candidate)
  is_allowed(cluster, problem, trials, candidate)
    and trials.sum(trial => trial.cost()) + cost <= cluster.trial_budget
}

// A trial has finished on these machines, and they aren't suspect.
spec fn has_worked(trials: [Trial], machines: Int) -> Bool {
  not is_suspect_spec(trials, machines) and any trial in trials {
    trial.outcome is :finished(_) and trial.proposal.setup.machines == machines
  }
}

pub fn next_step(cluster: Cluster, problem: Problem, trials: [Trial]) -> Step {
  claim if result is :run(proposal) {
    is_sound(proposal, cluster, problem, trials) and trials.size < max_trials
  }

  claim if result is :run(proposal) {
    may_be_tried(cluster, problem, trials, proposal.setup)
      and cluster.is_shortest_for(proposal.queue, proposal.setup.machines, proposal.minutes)
  }

  // A study always gets a first trial, on any cluster that staff can enter.
  claim if trials.is_empty() and cluster.can_start_a_study() { result is :run(_) }

  // It goes on whenever it can, with the most useful trial that's allowed and can be paid for,
  // passing over only those on suspect machines, or after four crashes on any that haven't worked.
  // Otherwise it gives the true reason.
  claim (result is :end(:trial_limit)) == (trials.size >= 20)
  claim (result is :end(:keeps_crashing))
    == (trials.size < 20 and ends_in_crashes_spec(trials, 4) and result is not :run(_))
  claim result is not :end(:stopped_early)
  claim if result is :run(proposal) {
    useful = useful_trials(cluster, problem, trials)
    any at, candidate in useful {
      candidate.setup == proposal.setup
        and proposal.minutes >= candidate.least_minutes
        and every better in useful[..at] {
          if can_run(cluster, problem, trials, better) {
            if ends_in_crashes_spec(trials, 4) {
              not has_worked(trials, better.setup.machines)
            } else {
              is_suspect_spec(trials, better.setup.machines)
                and not is_suspect_spec(trials, proposal.setup.machines)
            }
          }
        }
    }
  }

  // A trial goes to suspect machines only if no useful one can run on others.
  claim if result is :run(proposal) and is_suspect_spec(trials, proposal.setup.machines) {
    every candidate in useful_trials(cluster, problem, trials) {
      if can_run(cluster, problem, trials, candidate) {
        is_suspect_spec(trials, candidate.setup.machines)
      }
    }
  }

  // Crashes never leave her with suspect machines or no request before the study has gone back to
  // machines that worked, if a useful trial can run there. A fifth crash is one on such machines.
  spec is_stranded = model.fit(cluster, trials) is not some(fitted)
    or advice.choose(cluster, problem, trials, fitted) is not some(request)
    or is_suspect_spec(trials, request.machines)
  claim if result is :end(:keeps_crashing) and is_stranded and not ends_in_crashes_spec(trials, 5) {
    every candidate in useful_trials(cluster, problem, trials) {
      if has_worked(trials, candidate.setup.machines) {
        not can_run(cluster, problem, trials, candidate)
      }
    }
  }

  claim if result is :run(proposal) and ends_in_crashes_spec(trials, 4) {
    has_worked(trials, proposal.setup.machines)
      and is_stranded
      and not ends_in_crashes_spec(trials, 5)
  }

  claim if result is :end(:budget_spent) {
    useful = useful_trials(cluster, problem, trials)
    useful.any(candidate => is_allowed(cluster, problem, trials, candidate))
      and not useful.any(candidate => can_run(cluster, problem, trials, candidate))
  }

  claim if result is :end(:no_useful_trial) {
    useful = useful_trials(cluster, problem, trials)
    not useful.any(candidate => is_allowed(cluster, problem, trials, candidate))
  }

  if trials.size >= max_trials { return :end(:trial_limit) }
  if ends_in_crashes(trials, max_crashes_in_a_row) {
    proposal = going_back(cluster, problem, trials) else return :end(:keeps_crashing)
    return :run(proposal)
  }

  remaining = cluster.trial_budget - trials.sum(trial => trial.cost())
  var ending = Ending.no_useful_trial
  var last_resort: Proposal? = none
  spec var found_at = 0
  ranked = useful_trials(cluster, problem, trials)
  for at, candidate in ranked {
    invariant every passed in ranked[..at] {
      if can_run(cluster, problem, trials, passed) {
        last_resort is not none and is_suspect_spec(trials, passed.setup.machines)
      }
    }

    invariant if last_resort is none {
      (ending is :budget_spent)
        == ranked[..at].any(passed => is_allowed(cluster, problem, trials, passed))
    }

    invariant if last_resort is some(proposal) {
      0 <= found_at < at
        and propose(cluster, problem, trials, remaining, ranked[found_at]) == :accepted(proposal)
        and every better in ranked[..found_at] { not can_run(cluster, problem, trials, better) }
    }

    is_last_resort = is_suspect(trials, candidate.setup.machines)
    if is_last_resort and last_resort is not none { continue }
    match propose(cluster, problem, trials, remaining, candidate) {
      :accepted(proposal) if is_last_resort => {
        last_resort = proposal
        spec found_at = at
      }
      :accepted(proposal) => return :run(proposal)
      :too_costly => ending = :budget_spent
      :ruled_out => {}
    }
  }

  if last_resort is some(proposal) { :run(proposal) } else { :end(ending) }
}

// The trials that crashed may have been the ones that would show that fewer machines will do. So
// before crashes cost her a request on machines that work, those get one more trial.
fn going_back(cluster: Cluster, problem: Problem, trials: [Trial]) -> Proposal? {
  if ends_in_crashes(trials, max_crashes_in_a_row + 1) { return none }

  fitted = try model.fit(cluster, trials)
  if advice.choose(cluster, problem, trials, fitted) is some(request)
      and not is_suspect(trials, request.machines) {
    return none
  }

  remaining = cluster.trial_budget - trials.sum(trial => trial.cost())
  ranked = useful_trials(cluster, problem, trials)
  for at, candidate in ranked {
    invariant every passed in ranked[..at] {
      not has_worked(trials, passed.setup.machines) or not can_run(cluster, problem, trials, passed)
    }

    machines = candidate.setup.machines
    if trials.any(trial => trial.is_finished() and trial.setup().machines == machines)
        and not is_suspect(trials, machines)
        and propose(cluster, problem, trials, remaining, candidate) is :accepted(proposal) {
      return proposal
    }
  }

  none
}

fn useful_trials(cluster: Cluster, problem: Problem, trials: [Trial]) -> List<Candidate> {
  remaining = cluster.trial_budget - trials.sum(trial => trial.cost())
  candidates.best_first(cluster, problem, trials, remaining)
}

type Verdict = accepted(Proposal) | too_costly | ruled_out

fn propose(
  cluster: Cluster,
  problem: Problem,
  trials: [Trial],
  remaining: Int,
  candidate: Candidate,
) -> Verdict {
  proved require remaining == cluster.trial_budget - trials.sum(trial => trial.cost())
  claim if result is :accepted(proposal) { is_sound(proposal, cluster, problem, trials) }
  claim (result is :accepted(_)) == can_run(cluster, problem, trials, candidate)
  claim (result is :ruled_out) == not is_allowed(cluster, problem, trials, candidate)
  claim if result is :accepted(proposal) {
    proposal.setup == candidate.setup
      and proposal.minutes >= candidate.least_minutes
      and cluster.is_shortest_for(proposal.queue, proposal.setup.machines, proposal.minutes)
  }

  setup = candidate.setup
  if not cluster.machine_counts.has(setup.machines)
      or not (problem.smallest_size <= setup.size <= problem.size)
      or not (problem.fewest_steps() <= setup.steps <= problem.steps())
      or is_ruled_out_by_memory(trials, setup)
      or repeats_crashes(trials, setup)
      or has_only_crashed_on(trials, setup.machines) {
    return :ruled_out
  }

  least = max(candidate.least_minutes, minutes_too_few(trials, setup) + 1)
  longest = cluster.longest_job(setup.machines) else return :ruled_out
  if least > longest { return :ruled_out }

  affordable = remaining / setup.machines
  if least > affordable { return :too_costly }

  // Spare minutes cost nothing unless they're used, but a timeout should leave some of the budget.
  minutes = max(least, min(min(candidate.wanted_minutes, longest), affordable / 2))
  queue = cluster.queue_for(setup.machines, minutes) else panic("the longest queue takes this job")
  :accepted(Proposal { setup, minutes, queue: queue.name })
}
