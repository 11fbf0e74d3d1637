// What the trials show for certain about a setup's time, whatever a model says.
import ./cluster { Machines }
import ./trial { has_finished_as_large, has_finished_as_large_spec, RunTime, Setup, Trial }

// Returns a time that's known to be enough for `setup`: that of the nearest run at least as large
// that finished on as many machines.
pub fn enough_time_for(trials: [Trial], setup: Setup) -> RunTime? {
  claim (result is not none) == has_finished_as_large_spec(trials, setup)
  claim if result is some(seconds) {
    any trial in trials {
      tried = trial.proposal.setup
      trial.outcome is :finished(usage)
        and usage.seconds == seconds
        and tried.covers(setup)
        and every other in trials {
          if other.outcome is :finished(_) and other.proposal.setup == setup { tried == setup }
        }
    }
  }

  runs = trials.filter(trial => {
    trial.is_finished()
      and trial.setup().machines == setup.machines
      and trial.setup().is_as_large_as(setup)
  })

  nearest = try runs.min_by(trial => (trial.setup().size, trial.setup().steps))
  :finished(usage) = nearest.outcome else panic("these runs all finished")
  usage.seconds
}

// Returns the most time that a run no larger has used, among those that finished on as many
// machines. It's 1 if there are none.
pub fn most_seconds_used(trials: [Trial], setup: Setup) -> RunTime {
  claim every trial in trials {
    if seconds_within(trial, setup) is some(seconds) { seconds <= result }
  }

  claim result == 1 or any trial in trials { seconds_within(trial, setup) == result }

  var most: RunTime = 1
  for trial in trials {
    if trial.setup().machines != setup.machines or not setup.is_as_large_as(trial.setup()) {
      continue
    }

    if trial.outcome is :finished(usage) { most = max(most, usage.seconds) }
  }

  most
}

spec fn seconds_within(trial: Trial, setup: Setup) -> RunTime? {
  :finished(usage) = trial.outcome else return none
  if setup.covers(trial.proposal.setup) { usage.seconds } else { none }
}

// Returns a number of minutes that `setup` is known to need more than, from the runs no larger on
// as many machines. It's 0 if there are none.
pub fn minutes_too_few(trials: [Trial], setup: Setup) -> Int {
  claim result >= 0
  claim outlasts_earlier_runs(trials, setup, result + 1)
  claim result == 0 or not outlasts_earlier_runs(trials, setup, result)

  var most = 0
  for trial in trials {
    if trial.setup().machines != setup.machines or not setup.is_as_large_as(trial.setup()) {
      continue
    }

    match trial.outcome {
      :timed_out => most = max(most, trial.proposal.minutes)
      :finished(usage) => most = max(most, (usage.seconds - 1) / 60)
      :out_of_memory(_) | :crashed(_) => {}
    }
  }

  most
}

// For claims: `minutes` is over every limit that was too short for `setup`, and is enough for every
// run that was no harder.
pub spec fn outlasts_earlier_runs(trials: [Trial], setup: Setup, minutes: Int) -> Bool {
  every trial in trials {
    tried = trial.proposal
    if setup.covers(tried.setup) {
      (trial.outcome is not :timed_out or minutes > tried.minutes)
        and (trial.outcome is not :finished(usage) or minutes * 60 >= usage.seconds)
    }
  }
}

// Returns the fewest minutes that a request should give after the timeouts on its machines, or 0.
// A timeout doesn't say how much more time the job needed, so twice its limit is only a guess.
pub fn minutes_after_timeouts(trials: [Trial], machines: Machines) -> Int {
  claim result >= 0
  claim doubles_timeouts(trials, machines, result)
  claim result == 0 or not doubles_timeouts(trials, machines, result - 1)

  var least = 0
  for trial in trials {
    if trial.outcome is not :timed_out or trial.setup().machines != machines { continue }
    if not has_finished_as_large(trials, trial.setup()) {
      least = max(least, 2 * trial.proposal.minutes)
    }
  }

  least
}

// For claims: `minutes` is at least twice the limit of each trial that timed out on these machines,
// unless one at least as large has finished on them.
pub spec fn doubles_timeouts(trials: [Trial], machines: Int, minutes: Int) -> Bool {
  every trial in trials {
    tried = trial.proposal
    if trial.outcome is :timed_out and tried.setup.machines == machines {
      minutes >= 2 * tried.minutes or has_finished_as_large_spec(trials, tried.setup)
    }
  }
}
