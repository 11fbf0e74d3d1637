// What the trials show for certain about a setup's memory, whatever a model says. Steps make no
// difference here.
import ./cluster { Megabytes }
import ./trial { has_finished_size, has_finished_size_spec, Setup, Trial }

// Returns whether a trial has shown that `setup` lacks memory.
//
// Fewer machines usually each hold more of the problem, so a failure rules them out too. But if
// fewer machines have finished as large a problem, then it's adding machines that took the memory,
// as with a buffer for each peer, and the failure rules out more machines instead. Both are
// guesses, so neither overrules a run that finished on those other machines.
pub fn is_ruled_out_by_memory(trials: [Trial], setup: Setup) -> Bool {
  claim if ran_out_of_memory(trials, setup) { result }
  claim result == is_ruled_out_by_memory_spec(trials, setup)

  has_finished = has_finished_size(trials, setup)
  trials.any(trial => {
    failed = trial.setup()
    if trial.outcome is not :out_of_memory(_) or setup.size < failed.size { return false }
    if has_finished { return setup.machines == failed.machines }

    fewer_finished = trials.any(other => {
      other.is_finished()
        and other.setup().machines < failed.machines
        and other.setup().size >= failed.size
    })

    if fewer_finished {
      setup.machines >= failed.machines
    } else {
      setup.machines <= failed.machines
    }
  })
}

// For claims, from "Memory" in NOTES.md: on its size or more, a run that lacked memory rules out
// its own machines, and either fewer or more, apart from those that have finished as large a
// problem.
pub spec fn is_ruled_out_by_memory_spec(trials: [Trial], setup: Setup) -> Bool {
  any trial in trials {
    failed = trial.proposal.setup
    trial.outcome is :out_of_memory(_)
      and failed.size <= setup.size
      and (setup.machines == failed.machines
        or (not has_finished_size_spec(trials, setup)
          and (setup.machines > failed.machines) == has_finished_on_fewer(trials, failed)))
  }
}

spec fn has_finished_on_fewer(trials: [Trial], setup: Setup) -> Bool {
  any trial in trials {
    tried = trial.proposal.setup
    trial.outcome is :finished(_) and tried.machines < setup.machines and tried.size >= setup.size
  }
}

// For claims, the narrower rule in SPEC.md: as many machines ran out of memory on this problem or a
// smaller one.
pub fn ran_out_of_memory(trials: [Trial], setup: Setup) -> Bool {
  trials.any(trial => {
    trial.outcome is :out_of_memory(_)
      and trial.proposal.setup.machines == setup.machines
      and trial.proposal.setup.size <= setup.size
  })
}

// Returns a memory that's known to be enough for `setup`: that of the nearest run of its size or
// more that finished on as many machines, with any steps.
pub fn enough_memory_for(trials: [Trial], setup: Setup) -> Megabytes? {
  claim (result is not none) == has_finished_size_spec(trials, setup)
  claim if result is some(memory_mb) {
    any trial in trials {
      tried = trial.proposal.setup
      trial.outcome is :finished(usage)
        and usage.memory_mb == memory_mb
        and tried.machines == setup.machines
        and tried.size >= setup.size
        and every other in trials {
          if other.outcome is :finished(_)
              and other.proposal.setup.machines == setup.machines
              and other.proposal.setup.size == setup.size {
            tried.size == setup.size
          }
        }
    }
  }

  runs = trials.filter(trial => {
    trial.is_finished()
      and trial.setup().machines == setup.machines
      and trial.setup().size >= setup.size
  })

  nearest = try runs.min_by(trial => trial.setup().size)
  :finished(usage) = nearest.outcome else panic("these runs all finished")
  usage.memory_mb
}

// Returns the most memory that a run of no greater size has used, among those that finished on as
// many machines. It's 1 if there are none.
pub fn most_memory_used(trials: [Trial], setup: Setup) -> Megabytes {
  claim every trial in trials {
    if memory_within(trial, setup) is some(memory_mb) { memory_mb <= result }
  }

  claim result == 1 or any trial in trials { memory_within(trial, setup) == result }

  var most: Megabytes = 1
  for trial in trials {
    if trial.setup().machines != setup.machines or trial.setup().size > setup.size { continue }
    if trial.outcome is :finished(usage) { most = max(most, usage.memory_mb) }
  }

  most
}

spec fn memory_within(trial: Trial, setup: Setup) -> Megabytes? {
  :finished(usage) = trial.outcome else return none
  tried = trial.proposal.setup
  if tried.machines == setup.machines and tried.size <= setup.size { usage.memory_mb } else { none }
}
