// What a researcher should know before she relies on a request. wording.stet has the messages.
import ./advice { Request }
import ./cluster { Cluster }
import ./crash_rules {
  has_crashes_past_finished_runs, has_crashes_past_finished_runs_spec, is_suspect, is_suspect_spec,
}
import ./model { Forecast, Model }
import ./problem { Problem }
import ./time_rules { doubles_timeouts }
import ./trial { Setup, Trial }

pub type Warning =
  | larger_problem
  | more_machines
  | fewer_machines
  | untried_baseline
  | rests_on_timeout
  | poor_fit
  | uncertain_time
  | low_efficiency
  | tight_time
  | tight_memory
  | crashed_in_trials
  | more_steps
  | uncertain_memory

pub fn Warning.is_extrapolation(self) -> Bool {
  self is :larger_problem | :more_machines | :fewer_machines | :untried_baseline | :more_steps
}

// A curve fits poorly if it typically misses the trials by more than this share. The message of
// `poor_fit` gives the same number.
const most_scatter = 0.15

// At two standard deviations, this much doubt is a factor of two, as `uncertain_time` says.
const most_time_doubt = 0.35

pub fn warnings(
  cluster: Cluster,
  problem: Problem,
  trials: [Trial],
  model: Model,
  request: Request,
) -> List<Warning> {
  claim admits_extrapolation(result, trials, problem.full_run(request.machines))

  // A request is called extrapolated exactly when the finished trials don't cover it.
  claim result.any(code => code.is_extrapolation())
    == not is_covered(cluster, problem, trials, request.machines)

  // She's warned if she has under twice a limit that was too short.
  claim doubles_timeouts(trials, request.machines, request.hours * 60) or result.has(:tight_time)

  // Each warning is given when it applies, and only then.
  claim every code: Warning {
    result.has(code) == code.applies(cluster, problem, trials, model, request)
  }

  setup = problem.full_run(request.machines)
  var found = extrapolations(trials, setup, baseline: cluster.fewest_machines())
  if model.rests_on_timeout { found.push(:rests_on_timeout) }
  if max(model.time.scatter, model.memory.scatter) > most_scatter { found.push(:poor_fit) }
  if model.time.doubt(problem.job(request.machines, request.jobs)) > most_time_doubt {
    found.push(:uncertain_time)
  }

  if request.efficiency_percent < problem.min_efficiency_percent { found.push(:low_efficiency) }
  if not request.has_spare_time(trials) { found.push(:tight_time) }
  if not request.has_spare_memory(cluster) { found.push(:tight_memory) }
  if not has_clear_room(cluster, trials, setup, request.forecast)
      and model.could_lack_memory(cluster, trials, setup) {
    found.push(:uncertain_memory)
  }

  if is_suspect(trials, setup.machines) or has_crashes_past_finished_runs(trials) {
    found.push(:crashed_in_trials)
  }

  found
}

// Small trials can seldom rule out the very fastest growth, so a job that's expected to need this
// little of a machine isn't doubted.
const clear_room_factor = 20

fn has_clear_room(cluster: Cluster, trials: [Trial], setup: Setup, forecast: Forecast) -> Bool {
  forecast.memory_mb <= cluster.memory_mb / clear_room_factor
    or trial.has_finished_size(trials, setup)
}

fn extrapolations(trials: [Trial], setup: Setup, baseline: Int) -> List<Warning> {
  runs = comparable_runs(trials, setup.size)
  var found = List<Warning>()
  if runs.all(run => run.size < setup.size) { found.push(:larger_problem) }
  if runs.all(run => run.machines < setup.machines) { found.push(:more_machines) }
  if runs.all(run => run.machines > setup.machines) { found.push(:fewer_machines) }
  if setup.machines != baseline and runs.all(run => run.machines != baseline) {
    found.push(:untried_baseline)
  }

  if runs.all(run => run.steps < setup.steps) { found.push(:more_steps) }
  found
}

// Returns the finished runs that a request is compared with. Once the full size has finished,
// smaller runs no longer vouch for anything.
fn comparable_runs(trials: [Trial], full_size: Int) -> List<Setup> {
  claim every trial in trials {
    if is_comparable(trial, trials, full_size) { result.has(trial.proposal.setup) }
  }

  claim every run in result {
    any trial in trials {
      is_comparable(trial, trials, full_size) and trial.proposal.setup == run
    }
  }

  finished = trial.finished_setups(trials)
  in_full = finished.filter(run => run.size >= full_size)
  if in_full.is_empty() { finished } else { in_full }
}

spec fn is_comparable(trial: Trial, trials: [Trial], full_size: Int) -> Bool {
  if trials.any(other => vouches_for(other, full_size)) {
    vouches_for(trial, full_size)
  } else {
    trial.outcome is :finished(_)
  }
}

// Returns the most steps of a comparable run, or 0 if no trial has finished.
pub fn most_steps_finished(trials: [Trial], full_size: Int) -> Int {
  claim every trial in trials {
    if is_comparable(trial, trials, full_size) { trial.proposal.setup.steps <= result }
  }

  claim result == 0 or any trial in trials {
    is_comparable(trial, trials, full_size) and trial.proposal.setup.steps == result
  }

  comparable_runs(trials, full_size).map(run => run.steps).max() else 0
}

// The spec's rule: each way in which `setup` goes beyond the finished trials has its warning.
pub spec fn admits_extrapolation(given: [Warning], trials: [Trial], setup: Setup) -> Bool {
  has_size = any trial in trials {
    trial.outcome is :finished(_) and trial.proposal.setup.size >= setup.size
  }

  has_as_many = any trial in trials {
    trial.outcome is :finished(_) and trial.proposal.setup.machines >= setup.machines
  }

  has_as_few = any trial in trials {
    trial.outcome is :finished(_) and trial.proposal.setup.machines <= setup.machines
  }

  (has_size or given.has(:larger_problem))
    and (has_as_many or given.has(:more_machines))
    and (has_as_few or given.has(:fewer_machines))
}

spec fn vouches_for(trial: Trial, size: Int) -> Bool {
  trial.outcome is :finished(_) and trial.proposal.setup.size >= size
}

// The full size has finished on these machines, or on both fewer and more. Unless they're the
// cluster's smallest job, which efficiency is relative to, it has finished on that too. And it has
// finished all its steps, on any machines.
spec fn is_covered(cluster: Cluster, problem: Problem, trials: [Trial], machines: Int) -> Bool {
  baseline = cluster.fewest_machines()
  trials.any(
    trial => vouches_for(trial, problem.size) and trial.proposal.setup.machines <= machines
  )
    and trials.any(
      trial => vouches_for(trial, problem.size) and trial.proposal.setup.machines >= machines
    )
    and (machines == baseline
      or trials.any(
        trial => vouches_for(trial, problem.size) and trial.proposal.setup.machines == baseline
      ))
    and trials.any(
      trial => vouches_for(trial, problem.size) and trial.proposal.setup.steps >= problem.steps()
    )
}

spec fn Warning.applies(
  self,
  cluster: Cluster,
  problem: Problem,
  trials: [Trial],
  model: Model,
  request: Request,
) -> Bool {
  (machines, baseline) = (request.machines, cluster.fewest_machines())
  match self {
    :larger_problem => not trials.any(trial => vouches_for(trial, problem.size))
    :more_machines => every trial in trials {
      if is_comparable(trial, trials, problem.size) { trial.proposal.setup.machines < machines }
    }
    :fewer_machines => every trial in trials {
      if is_comparable(trial, trials, problem.size) { trial.proposal.setup.machines > machines }
    }
    :untried_baseline => machines != baseline and every trial in trials {
      if is_comparable(trial, trials, problem.size) { trial.proposal.setup.machines != baseline }
    }
    :more_steps => every trial in trials {
      if is_comparable(trial, trials, problem.size) { trial.proposal.setup.steps < problem.steps() }
    }
    :rests_on_timeout => model.rests_on_timeout
    :poor_fit => max(model.time.scatter, model.memory.scatter) > 0.15
    :uncertain_time => model.time.doubt(problem.job(machines, request.jobs)) > 0.35
    :low_efficiency => request.efficiency_percent < problem.min_efficiency_percent
    :tight_time => not request.leaves_margin_in(request.hours, trials)
    :tight_memory => request.forecast.safe_memory_mb > cluster.memory_mb
    :uncertain_memory => 20 * request.forecast.memory_mb > cluster.memory_mb
      and not trial.has_finished_size_spec(trials, problem.full_run(machines))
      and model.could_lack_memory(cluster, trials, problem.full_run(machines))
    :crashed_in_trials =>
      is_suspect_spec(trials, machines) or has_crashes_past_finished_runs_spec(trials)
  }
}
