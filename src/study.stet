// One researcher's experiment on one problem, from its first trial to its recommendation.
import server/store
import ./advice { Request }
import ./cluster { Cluster }
import ./planner { Ending }
import ./problem { Problem }
import ./trial { Outcome, Proposal, Setup, Trial }
import ./warning { Warning }
import ./model

pub data Recommendation { request: Request, warnings: List<Warning> }

pub type Conclusion = recommended(Recommendation) | nothing_finished | nothing_fits
pub type Stage = waiting(Proposal) | ended(ending: Ending, conclusion: Conclusion)

pub type Study {
  pub readonly cluster: Cluster,  // As it was when the study began.
  pub readonly problem: Problem,
  pub readonly trials: List<Trial>,
  pub readonly stage: Stage,
}
  // The budget is never overspent.
  claim @trials.sum(trial => trial.cost()) <= @cluster.trial_budget
  claim if @stage is :waiting(proposal) { planner.is_sound(proposal, @cluster, @problem, @trials) }
  claim if @stage is :ended(_, conclusion) { conclusion.is_sound(@cluster, @problem, @trials) }

pub Study is store.Row

spec fn Conclusion.is_sound(self, cluster: Cluster, problem: Problem, trials: [Trial]) -> Bool {
  :recommended(it) = self else return true
  setup = problem.full_run(it.request.machines)
  it.request.is_sound(cluster, problem, trials)
    and warning.admits_extrapolation(it.warnings, trials, setup)
}

pub fn Study.new(take cluster: Cluster, problem: Problem) -> Study {
  claim result.trials.is_empty() and result.cluster == cluster and result.problem == problem
  claim result.stage == next_stage(cluster, problem, [])
  claim if cluster.can_start_a_study() { result.stage is :waiting(_) }

  stage = next_stage(cluster, problem, [])
  Study { cluster, problem, trials: [], stage }
}

// In machine minutes.
pub fn Study.spent(self) -> Int { @trials.sum(trial => trial.cost()) }

// Returns whether this is `earlier`, with nothing taken back: not a result, not its ending, and not
// a trial that may be running, unless the study has ended.
pub fn Study.continues(self, earlier: Study) -> Bool {
  @cluster == earlier.cluster
    and @problem == earlier.problem
    and @trials.first_items(earlier.trials.size) == earlier.trials
    and match (earlier.stage, @trials.get(earlier.trials.size)) {
      (:waiting(proposal), some(next)) => next.proposal == proposal
      (:waiting(_), none) => @stage == earlier.stage or @stage is :ended(_, _)
      (:ended(_, _), next) => @stage == earlier.stage and next is none
    }
}

pub type Refusal = no_such_trial | already_reported | over_time_limit | over_memory

spec fn Study.accepts(self, number: Int, outcome: Outcome) -> Bool {
  if 1 <= number <= @trials.size { return @trials[number - 1].outcome == outcome }

  :waiting(proposal) = @stage else return false
  number == @trials.size + 1 and match outcome {
    :finished(usage) =>
      usage.seconds <= proposal.minutes * 60 and usage.memory_mb <= @cluster.memory_mb
    :out_of_memory(stop) | :crashed(stop) => (stop.seconds else 0) <= proposal.minutes * 60
    :timed_out => true
  }
}

// Records the outcome of the trial with this number, counting from 1, and chooses what comes next.
// The same report may be sent again, and then changes nothing.
pub fn Study.report(edit self, number: Int, outcome: Outcome) {
  claim @cluster == old @cluster and @problem == old @problem
  claim @continues(old self)
  claim if fails or number <= (old @trials).size { identical(self, old self) }
  claim if succeeds {
    1 <= number <= @trials.size and @trials[number - 1].outcome == outcome
  }

  claim if succeeds and number > (old @trials).size {
    old @stage is :waiting(proposal) and @trials == old @trials + [Trial { proposal, outcome }]
  }

  // A repeat is accepted, and so is any result that the waiting trial could have had.
  claim succeeds == (old self).accepts(number, outcome)
  claim if succeeds and number > (old @trials).size {
    @stage == next_stage(@cluster, @problem, @trials)
  }

  if 1 <= number <= @trials.size {
    if @trials[number - 1].outcome != outcome { fail Refusal.already_reported }
    return
  }

  :waiting(proposal) = @stage else fail Refusal.no_such_trial
  if number != @trials.size + 1 { fail Refusal.no_such_trial }
  if not proposal.has_time_for(outcome) { fail Refusal.over_time_limit }
  if outcome is :finished(usage) and usage.memory_mb > @cluster.memory_mb {
    fail Refusal.over_memory
  }

  @trials.push(Trial { proposal, outcome })
  @stage = next_stage(@cluster, @problem, @trials)
}

// Withdraws the trial that's waiting, if there is one, and concludes from the others.
pub fn Study.finish(edit self) {
  claim identical(self, Study { ..old self, stage: @stage })
  claim @stage is :ended(_, _)
  claim @continues(old self)
  claim if old @stage is :waiting(_) {
    @stage == :ended(:stopped_early, conclude(@cluster, @problem, @trials))
  } else {
    @stage == old @stage
  }

  if @stage is :waiting(_) {
    @stage = :ended(:stopped_early, conclude(@cluster, @problem, @trials))
  }
}

// Returns what she could request on other machine counts, or none if the study hasn't ended.
pub fn Study.alternatives(self) -> List<Recommendation>? {
  claim (result is none) == (@stage is :waiting(_))
  claim if @stage is :ended(_, :nothing_finished | :nothing_fits) {
    result is some(others) and others.is_empty()
  }

  claim if result is some(others) {
    every other in others { other.request.is_sound(@cluster, @problem, @trials) }
  }

  // They're the requests that `advice` gives, each with all of its own warnings.
  claim if @stage is :ended(_, :recommended(saved)) and model.fit(@cluster, @trials) is some(fit) {
    given = advice.alternatives(@cluster, @problem, @trials, fit, saved.request.machines)
    result is some(others) and others.size == given.size and every at, other in others {
      other.request == given[at]
        and other.warnings == warning.warnings(@cluster, @problem, @trials, fit, given[at])
    }
  }

  :ended(_, conclusion) = @stage else return none
  :recommended(chosen) = conclusion else return []

  fitted = model.fit(@cluster, @trials) else panic("a recommendation needs a finished trial")
  requests = advice.alternatives(@cluster, @problem, @trials, fitted, chosen.request.machines)
  requests.map(request => Recommendation {
    request,
    warnings: warning.warnings(@cluster, @problem, @trials, fitted, request),
  })
}

// Returns the position of the first trial that ran out of memory, and without which the others
// would give a request, or else of the first such timeout. It's none unless the study has ended
// with nothing fitting.
pub fn Study.find_deciding_failure(self) -> Int? {
  claim if result is some(at) {
    0 <= at < @trials.size
      and @trials[at].outcome is :out_of_memory(_) | :timed_out
      and @has_request_without(at)
  }

  // If one timeout or memory failure alone costs her the request, she's told which.
  claim if @stage is :ended(_, :nothing_fits) {
    every at, trial in @trials {
      if trial.outcome is :out_of_memory(_) and @has_request_without(at) {
        result is some(named) and named <= at and @trials[named].outcome is :out_of_memory(_)
      }
    }
  }

  claim if @stage is :ended(_, :nothing_fits) {
    every at, trial in @trials {
      if trial.outcome is :timed_out and @has_request_without(at) {
        result is some(named) and (named <= at or @trials[named].outcome is :out_of_memory(_))
      }
    }
  }

  if @stage is not :ended(_, :nothing_fits) { return none }
  for at, trial in @trials {
    if trial.outcome is :out_of_memory(_) and @has_request_without(at) { return at }
  }

  for at, trial in @trials {
    if trial.outcome is :timed_out and @has_request_without(at) { return at }
  }

  none
}

fn Study.has_request_without(self, at: Int) -> Bool {
  conclude(@cluster, @problem, @trials[..at] + @trials[at + 1..]) is :recommended(_)
}

fn next_stage(cluster: Cluster, problem: Problem, trials: [Trial]) -> Stage {
  claim if result is :waiting(proposal) { planner.is_sound(proposal, cluster, problem, trials) }
  claim if result is :ended(_, conclusion) { conclusion.is_sound(cluster, problem, trials) }
  claim match planner.next_step(cluster, problem, trials) {
    :run(proposal) => result == :waiting(proposal)
    :end(ending) => result == :ended(ending, conclude(cluster, problem, trials))
  }

  match planner.next_step(cluster, problem, trials) {
    :run(proposal) => :waiting(proposal)
    :end(ending) => :ended(ending, conclude(cluster, problem, trials))
  }
}

fn conclude(cluster: Cluster, problem: Problem, trials: [Trial]) -> Conclusion {
  claim result.is_sound(cluster, problem, trials)

  // It has the request that `advice` chose, with all of its warnings, or else the true reason why
  // not.
  claim (result is :nothing_finished) == every trial in trials { trial.outcome is not :finished(_) }
  claim if model.fit(cluster, trials) is some(fitted) {
    match advice.choose(cluster, problem, trials, fitted) {
      some(request) => result is :recommended(it)
        and it.request == request
        and it.warnings == warning.warnings(cluster, problem, trials, fitted, request)
      none => result is :nothing_fits
    }
  }

  fitted = model.fit(cluster, trials) else return :nothing_finished
  request = advice.choose(cluster, problem, trials, fitted) else return :nothing_fits
  warnings = warning.warnings(cluster, problem, trials, fitted, request)
  :recommended(Recommendation { request, warnings })
}
