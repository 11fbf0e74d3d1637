// What the trials that crashed say about other runs, whatever a model says.
import ./cluster { Machines }
import ./trial {
  has_finished_as_large, has_finished_as_large_spec, most_machines_finished, Setup, Trial,
}

// One crash may be a bad machine. Two, with no run that finished, suggest that the program can't
// use this number of machines.
pub fn has_only_crashed_on(trials: [Trial], machines: Machines) -> Bool {
  claim result == has_only_crashed_on_spec(trials, machines)

  trials.count(trial => trial.setup().machines == machines and trial.outcome is :crashed(_)) >= 2
    and not trials.any(trial => trial.setup().machines == machines and trial.is_finished())
}

// For claims: at least two runs on this many machines crashed, and none finished.
pub spec fn has_only_crashed_on_spec(trials: [Trial], machines: Int) -> Bool {
  trials.count(trial => trial.proposal.setup.machines == machines and trial.outcome is :crashed(_))
      > 1
    and every trial in trials {
      trial.proposal.setup.machines != machines or trial.outcome is not :finished(_)
    }
}

// Returns whether these machines crashed twice on this size, at least once with no more steps.
pub fn repeats_crashes(trials: [Trial], setup: Setup) -> Bool {
  claim result == repeats_crashes_spec(trials, setup)

  crashes = trials.filter(trial => {
    trial.outcome is :crashed(_)
      and trial.setup().machines == setup.machines
      and trial.setup().size == setup.size
  })

  crashes.size >= 2 and crashes.any(crash => crash.setup().steps <= setup.steps)
}

// For claims: `setup` has as many steps as one of two or more crashes of its machines and size.
pub spec fn repeats_crashes_spec(trials: [Trial], setup: Setup) -> Bool {
  trials.count(trial => is_crash_of(trial, setup)) > 1 and any trial in trials {
    is_crash_of(trial, setup) and trial.proposal.setup.steps <= setup.steps
  }
}

spec fn is_crash_of(trial: Trial, setup: Setup) -> Bool {
  trial.outcome is :crashed(_)
    and trial.proposal.setup.machines == setup.machines
    and trial.proposal.setup.size == setup.size
}

// A small run that finished doesn't answer for larger ones that crashed, so the full problem is at
// risk on these machines after two crashes that nothing as large has got past.
pub fn has_unanswered_crashes_on(trials: [Trial], machines: Machines) -> Bool {
  claim result == has_unanswered_crashes_on_spec(trials, machines)

  crashes = trials.count(trial => {
    trial.setup().machines == machines
      and trial.outcome is :crashed(_)
      and not has_finished_as_large(trials, trial.setup())
  })

  crashes >= 2
}

// For claims: at least two runs on this many machines crashed, and none as large finished there.
pub spec fn has_unanswered_crashes_on_spec(trials: [Trial], machines: Int) -> Bool {
  1 < trials.count(trial => {
    tried = trial.proposal.setup
    tried.machines == machines
      and trial.outcome is :crashed(_)
      and not has_finished_as_large_spec(trials, tried)
  })
}

// A program that crashes on some machines is likely to crash on more, until a trial shows
// otherwise.
pub fn is_suspect(trials: [Trial], machines: Machines) -> Bool {
  claim result == is_suspect_spec(trials, machines)

  has_unanswered_crashes_on(trials, machines)
    or (machines > most_machines_finished(trials) and trials.any(trial => {
      trial.setup().machines < machines
        and has_unanswered_crashes_on(trials, trial.setup().machines)
    }))
}

// For claims, from "Crashes" in NOTES.md: this count has such crashes, or a lower one has and
// nothing has finished on this many machines or more.
pub spec fn is_suspect_spec(trials: [Trial], machines: Int) -> Bool {
  is_above_crashes = any trial in trials {
    fewer = trial.proposal.setup.machines
    fewer < machines and has_unanswered_crashes_on_spec(trials, fewer)
  }

  is_vouched_for = any trial in trials {
    trial.outcome is :finished(_) and trial.proposal.setup.machines >= machines
  }

  has_unanswered_crashes_on_spec(trials, machines) or (is_above_crashes and not is_vouched_for)
}

// Returns whether it may be the size or the steps that make the program crash, on any machines.
pub fn has_crashes_past_finished_runs(trials: [Trial]) -> Bool {
  claim result == has_crashes_past_finished_runs_spec(trials)

  crashes = trials.count(trial => {
    trial.outcome is :crashed(_)
      and not trials.any(
        other => other.is_finished() and other.setup().is_as_large_as(trial.setup())
      )
  })

  crashes >= 2
}

// For claims: at least two runs, on any machines, crashed, and none as large finished on any.
pub spec fn has_crashes_past_finished_runs_spec(trials: [Trial]) -> Bool {
  1 < trials.count(trial => {
    trial.outcome is :crashed(_) and every other in trials {
      if other.outcome is :finished(_) {
        other.proposal.setup.size < trial.proposal.setup.size
          or other.proposal.setup.steps < trial.proposal.setup.steps
      }
    }
  })
}

// Returns whether the last `crashes` trials all crashed.
pub fn ends_in_crashes(trials: [Trial], crashes: Size) -> Bool {
  claim result == ends_in_crashes_spec(trials, crashes)

  trials.size >= crashes and trials.last_items(crashes).all(trial => trial.outcome is :crashed(_))
}

pub spec fn ends_in_crashes_spec(trials: [Trial], crashes: Size) -> Bool {
  trials.size >= crashes
    and every at in trials.size - crashes..trials.size { trials[at].outcome is :crashed(_) }
}
