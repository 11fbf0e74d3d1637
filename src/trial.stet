// A trial run, what it costs, and what its outcome shows for certain, whatever a model says.
import json { Json }
import ./cluster { Machines, Megabytes, Minutes, Name }

// In the researcher's own unit, such as cells or particles.
pub type ProblemSize = Int where 1 <= it <= 1_000_000_000_000_000

pub type Seconds = Int where 0 <= it <= 31_536_000
pub type RunTime = Int where 1 <= it <= 31_536_000

pub type Steps = Int where 1 <= it <= 1_000_000_000

// In a study without steps, every run counts as one step.
pub data Setup { machines: Machines, size: ProblemSize, steps: Steps = 1 }

// This is how the rules about time and crashes compare runs. Those about memory ignore steps.
fn Setup.is_as_large_as(self, other: Setup) -> Bool {
  @size >= other.size and @steps >= other.steps
}

// For claims: it has the same machines as `other`, and at least its size and its steps.
pub spec fn Setup.covers(self, other: Setup) -> Bool {
  @machines == other.machines and @size >= other.size and @steps >= other.steps
}

// A trial that the researcher is asked to run, with a time limit of `minutes`.
pub data Proposal { setup: Setup, minutes: Minutes, queue: Name }

// In machine minutes.
pub fn Proposal.max_cost(self) -> Int { @setup.machines * @minutes }

// `memory_mb` is the peak on the fullest machine.
pub data Usage { seconds: RunTime, memory_mb: Megabytes }

// `seconds` is how long the run lasted, if that's known.
pub data Stop { seconds: Seconds? }

// A run that timed out has no time to report, so nothing can mistake its limit for one.
pub type Outcome = finished(Usage) | timed_out | out_of_memory(Stop) | crashed(Stop)
pub Outcome is Json { tag = :member("outcome") }

pub fn Outcome.seconds(self) -> Seconds? {
  match self {
    :finished(usage) => usage.seconds
    :out_of_memory(stop) | :crashed(stop) => stop.seconds
    :timed_out => none
  }
}

pub fn Proposal.has_time_for(self, outcome: Outcome) -> Bool {
  outcome.seconds() is not some(seconds) or seconds <= @minutes * 60
}

pub data Trial { proposal: Proposal, outcome: Outcome } where proposal.has_time_for(outcome)

// In machine minutes.
pub fn Trial.cost(self) -> Int {
  claim 0 <= result <= @proposal.max_cost()

  // Each machine pays for every minute that it began, and for no other.
  claim result
    == @proposal.setup.machines * match @outcome {
      :finished(usage) => (usage.seconds + 59) / 60
      :out_of_memory(Stop { seconds: some(lasted) }) | :crashed(Stop { seconds: some(lasted) }) =>
        (lasted + 59) / 60
      else => @proposal.minutes
    }

  seconds = @outcome.seconds() else return @proposal.max_cost()
  @proposal.setup.machines * seconds.ceil_div(60)
}

pub fn Trial.setup(self) -> Setup { @proposal.setup }
pub fn Trial.is_finished(self) -> Bool { @outcome is :finished(_) }

// How a message names a trial.
pub fn Trial.label(self, number: Int) -> Text {
  Setup { machines, size, steps: _ } = @setup()
  noun = if machines == 1 { "machine" } else { "machines" }
  "Trial {number} ({machines} {noun}, size {size})"
}

pub fn finished_setups(trials: [Trial]) -> List<Setup> {
  claim every trial in trials {
    if trial.outcome is :finished(_) { result.has(trial.proposal.setup) }
  }

  trials.filter(trial => trial.is_finished()).map(trial => trial.setup())
}

// Returns 0 if no trial has finished.
pub fn most_machines_finished(trials: [Trial]) -> Int {
  claim every trial in trials {
    if trial.outcome is :finished(_) { trial.proposal.setup.machines <= result }
  }

  claim result == 0 or any trial in trials {
    trial.outcome is :finished(_) and trial.proposal.setup.machines == result
  }

  finished_setups(trials).map(setup => setup.machines).max() else 0
}

// Returns whether a run with at least this size and these steps has finished on as many machines.
pub fn has_finished_as_large(trials: [Trial], setup: Setup) -> Bool {
  claim result == has_finished_as_large_spec(trials, setup)

  trials.any(trial => {
    trial.is_finished()
      and trial.setup().machines == setup.machines
      and trial.setup().is_as_large_as(setup)
  })
}

pub spec fn has_finished_as_large_spec(trials: [Trial], setup: Setup) -> Bool {
  any trial in trials {
    trial.outcome is :finished(_) and trial.proposal.setup.covers(setup)
  }
}

// Returns whether a run of at least this size has finished on as many machines, with any steps.
pub fn has_finished_size(trials: [Trial], setup: Setup) -> Bool {
  claim result == has_finished_size_spec(trials, setup)

  trials.any(trial => {
    trial.is_finished()
      and trial.setup().machines == setup.machines
      and trial.setup().size >= setup.size
  })
}

pub spec fn has_finished_size_spec(trials: [Trial], setup: Setup) -> Bool {
  any trial in trials {
    tried = trial.proposal.setup
    trial.outcome is :finished(_) and tried.machines == setup.machines and tried.size >= setup.size
  }
}

// One crash may be a bad machine. Two, with no run that finished, suggest that the program can't
// use this number of machines.
pub fn has_only_crashed_on(trials: [Trial], machines: Machines) -> Bool {
  claim result == has_only_crashed_on_spec(trials, machines)

  trials.count(trial => trial.setup().machines == machines and trial.outcome is :crashed(_)) >= 2
    and not trials.any(trial => trial.setup().machines == machines and trial.is_finished())
}

// For claims: at least two runs on this many machines crashed, and none finished.
pub spec fn has_only_crashed_on_spec(trials: [Trial], machines: Int) -> Bool {
  trials.count(trial => trial.proposal.setup.machines == machines and trial.outcome is :crashed(_))
      > 1
    and every trial in trials {
      trial.proposal.setup.machines != machines or trial.outcome is not :finished(_)
    }
}

// Returns whether these machines crashed twice on this size, at least once with no more steps.
pub fn repeats_crashes(trials: [Trial], setup: Setup) -> Bool {
  claim result == repeats_crashes_spec(trials, setup)

  crashes = trials.filter(trial => {
    trial.outcome is :crashed(_)
      and trial.setup().machines == setup.machines
      and trial.setup().size == setup.size
  })

  crashes.size >= 2 and crashes.any(crash => crash.setup().steps <= setup.steps)
}

// For claims: `setup` has as many steps as one of two or more crashes of its machines and size.
pub spec fn repeats_crashes_spec(trials: [Trial], setup: Setup) -> Bool {
  trials.count(trial => trial.is_crash_of(setup)) > 1 and any trial in trials {
    trial.is_crash_of(setup) and trial.proposal.setup.steps <= setup.steps
  }
}

spec fn Trial.is_crash_of(self, setup: Setup) -> Bool {
  @outcome is :crashed(_)
    and @proposal.setup.machines == setup.machines
    and @proposal.setup.size == setup.size
}

// A small run that finished doesn't answer for larger ones that crashed, so the full problem is at
// risk on these machines after two crashes that nothing as large has got past.
pub fn has_unanswered_crashes_on(trials: [Trial], machines: Machines) -> Bool {
  claim result == has_unanswered_crashes_on_spec(trials, machines)

  crashes = trials.count(trial => {
    trial.setup().machines == machines
      and trial.outcome is :crashed(_)
      and not has_finished_as_large(trials, trial.setup())
  })

  crashes >= 2
}

// For claims: at least two runs on this many machines crashed, and none as large finished there.
pub spec fn has_unanswered_crashes_on_spec(trials: [Trial], machines: Int) -> Bool {
  1 < trials.count(trial => {
    tried = trial.proposal.setup
    tried.machines == machines
      and trial.outcome is :crashed(_)
      and not has_finished_as_large_spec(trials, tried)
  })
}

// A program that crashes on some machines is likely to crash on more, until a trial shows
// otherwise.
pub fn is_suspect(trials: [Trial], machines: Machines) -> Bool {
  claim result == is_suspect_spec(trials, machines)

  has_unanswered_crashes_on(trials, machines)
    or (machines > most_machines_finished(trials) and trials.any(trial => {
      trial.setup().machines < machines
        and has_unanswered_crashes_on(trials, trial.setup().machines)
    }))
}

// The rule in NOTES.md, for claims: this count has such crashes, or a lower one has and nothing has
// finished on this many machines or more.
pub spec fn is_suspect_spec(trials: [Trial], machines: Int) -> Bool {
  is_above_crashes = any trial in trials {
    fewer = trial.proposal.setup.machines
    fewer < machines and has_unanswered_crashes_on_spec(trials, fewer)
  }

  is_vouched_for = any trial in trials {
    trial.outcome is :finished(_) and trial.proposal.setup.machines >= machines
  }

  has_unanswered_crashes_on_spec(trials, machines) or (is_above_crashes and not is_vouched_for)
}

// Returns whether it may be the size or the steps that make the program crash, on any machines.
pub fn has_crashes_past_finished_runs(trials: [Trial]) -> Bool {
  claim result == has_crashes_past_finished_runs_spec(trials)

  crashes = trials.count(trial => {
    trial.outcome is :crashed(_)
      and not trials.any(
        other => other.is_finished() and other.setup().is_as_large_as(trial.setup())
      )
  })

  crashes >= 2
}

// For claims: at least two runs, on any machines, crashed, and none as large finished on any.
pub spec fn has_crashes_past_finished_runs_spec(trials: [Trial]) -> Bool {
  1 < trials.count(trial => {
    trial.outcome is :crashed(_) and every other in trials {
      if other.outcome is :finished(_) {
        other.proposal.setup.size < trial.proposal.setup.size
          or other.proposal.setup.steps < trial.proposal.setup.steps
      }
    }
  })
}

// Returns whether a trial has shown that `setup` lacks memory.
//
// Fewer machines usually each hold more of the problem, so a failure rules them out too. But if
// fewer machines have finished as large a problem, then it's adding machines that took the memory,
// as with a buffer for each peer, and the failure rules out more machines instead. Both are
// guesses, so neither overrules a run that finished on those other machines.
pub fn is_ruled_out_by_memory(trials: [Trial], setup: Setup) -> Bool {
  claim if ran_out_of_memory(trials, setup) { result }
  claim result == is_ruled_out_by_memory_spec(trials, setup)

  has_finished = has_finished_size(trials, setup)
  trials.any(trial => {
    failed = trial.setup()
    if trial.outcome is not :out_of_memory(_) or setup.size < failed.size { return false }
    if has_finished { return setup.machines == failed.machines }

    fewer_finished = trials.any(other => {
      other.is_finished()
        and other.setup().machines < failed.machines
        and other.setup().size >= failed.size
    })

    if fewer_finished {
      setup.machines >= failed.machines
    } else {
      setup.machines <= failed.machines
    }
  })
}

// The spec's rule, for claims: as many machines ran out of memory on this problem or a smaller one.
pub fn ran_out_of_memory(trials: [Trial], setup: Setup) -> Bool {
  trials.any(trial => {
    trial.outcome is :out_of_memory(_)
      and trial.proposal.setup.machines == setup.machines
      and trial.proposal.setup.size <= setup.size
  })
}

// The wider rule in NOTES.md, for claims. On its size or more, a run that lacked memory rules out
// its own machines, and either fewer or more, apart from those that have finished as large a
// problem.
pub spec fn is_ruled_out_by_memory_spec(trials: [Trial], setup: Setup) -> Bool {
  any trial in trials {
    failed = trial.proposal.setup
    trial.outcome is :out_of_memory(_)
      and failed.size <= setup.size
      and (setup.machines == failed.machines
        or (not has_finished_size_spec(trials, setup)
          and (setup.machines > failed.machines) == has_finished_on_fewer(trials, failed)))
  }
}

spec fn has_finished_on_fewer(trials: [Trial], setup: Setup) -> Bool {
  any trial in trials {
    tried = trial.proposal.setup
    trial.outcome is :finished(_) and tried.machines < setup.machines and tried.size >= setup.size
  }
}

// Returns a time that's known to be enough for `setup`: that of the nearest run at least as large
// that finished on as many machines.
pub fn enough_time_for(trials: [Trial], setup: Setup) -> RunTime? {
  claim (result is not none) == has_finished_as_large_spec(trials, setup)
  claim if result is some(seconds) {
    any trial in trials {
      tried = trial.proposal.setup
      trial.outcome is :finished(usage)
        and usage.seconds == seconds
        and tried.covers(setup)
        and every other in trials {
          if other.outcome is :finished(_) and other.proposal.setup == setup { tried == setup }
        }
    }
  }

  runs = trials.filter(trial => {
    trial.is_finished()
      and trial.setup().machines == setup.machines
      and trial.setup().is_as_large_as(setup)
  })

  nearest = try runs.min_by(trial => (trial.setup().size, trial.setup().steps))
  :finished(usage) = nearest.outcome else panic("these runs all finished")
  usage.seconds
}

// Returns a memory that's known to be enough for `setup`: that of the nearest run of its size or
// more that finished on as many machines, with any steps.
pub fn enough_memory_for(trials: [Trial], setup: Setup) -> Megabytes? {
  claim (result is not none) == has_finished_size_spec(trials, setup)
  claim if result is some(memory_mb) {
    any trial in trials {
      tried = trial.proposal.setup
      trial.outcome is :finished(usage)
        and usage.memory_mb == memory_mb
        and tried.machines == setup.machines
        and tried.size >= setup.size
        and every other in trials {
          if other.outcome is :finished(_)
              and other.proposal.setup.machines == setup.machines
              and other.proposal.setup.size == setup.size {
            tried.size == setup.size
          }
        }
    }
  }

  runs = trials.filter(trial => {
    trial.is_finished()
      and trial.setup().machines == setup.machines
      and trial.setup().size >= setup.size
  })

  nearest = try runs.min_by(trial => trial.setup().size)
  :finished(usage) = nearest.outcome else panic("these runs all finished")
  usage.memory_mb
}

// Returns the most time that a run no larger has used, and the most memory that one of no greater
// size has, among those that finished on as many machines. Each is 1 if there are none.
pub fn most_used(trials: [Trial], setup: Setup) -> Usage {
  claim every trial in trials {
    if usage_within(trial, setup) is some(usage) {
      (usage.seconds <= result.seconds or trial.proposal.setup.steps > setup.steps)
        and usage.memory_mb <= result.memory_mb
    }
  }

  claim result.seconds == 1 or any trial in trials {
    usage_within(trial, setup)?.seconds == result.seconds
      and trial.proposal.setup.steps <= setup.steps
  }

  claim result.memory_mb == 1
    or any trial in trials { usage_within(trial, setup)?.memory_mb == result.memory_mb }

  var most = Usage { seconds: 1, memory_mb: 1 }
  for trial in trials {
    if trial.setup().machines != setup.machines or trial.setup().size > setup.size { continue }
    :finished(usage) = trial.outcome else continue
    if trial.setup().steps <= setup.steps { most.seconds = max(most.seconds, usage.seconds) }
    most.memory_mb = max(most.memory_mb, usage.memory_mb)
  }

  most
}

spec fn usage_within(trial: Trial, setup: Setup) -> Usage? {
  :finished(usage) = trial.outcome else return none
  tried = trial.proposal.setup
  if tried.machines == setup.machines and tried.size <= setup.size { usage } else { none }
}

// Returns a number of minutes that `setup` is known to need more than, from the runs no larger on
// as many machines. It's 0 if there are none.
pub fn minutes_too_few(trials: [Trial], setup: Setup) -> Int {
  claim result >= 0
  claim outlasts_earlier_runs(trials, setup, result + 1)
  claim result == 0 or not outlasts_earlier_runs(trials, setup, result)

  var most = 0
  for trial in trials {
    if trial.setup().machines != setup.machines or not setup.is_as_large_as(trial.setup()) {
      continue
    }

    match trial.outcome {
      :timed_out => most = max(most, trial.proposal.minutes)
      :finished(usage) => most = max(most, (usage.seconds - 1) / 60)
      :out_of_memory(_) | :crashed(_) => {}
    }
  }

  most
}

// Returns the fewest minutes that a request should give after the timeouts on its machines, or 0.
// A timeout doesn't say how much more time the job needed, so twice its limit is only a guess.
pub fn minutes_after_timeouts(trials: [Trial], machines: Machines) -> Int {
  claim result >= 0
  claim doubles_timeouts(trials, machines, result)
  claim result == 0 or not doubles_timeouts(trials, machines, result - 1)

  var least = 0
  for trial in trials {
    if trial.outcome is not :timed_out or trial.setup().machines != machines { continue }
    if not has_finished_as_large(trials, trial.setup()) {
      least = max(least, 2 * trial.proposal.minutes)
    }
  }

  least
}

// For claims: `minutes` is at least twice the limit of each trial that timed out on these machines,
// unless one at least as large has finished on them.
pub spec fn doubles_timeouts(trials: [Trial], machines: Int, minutes: Int) -> Bool {
  every trial in trials {
    tried = trial.proposal
    if trial.outcome is :timed_out and tried.setup.machines == machines {
      minutes >= 2 * tried.minutes or has_finished_as_large_spec(trials, tried.setup)
    }
  }
}

// For claims: `minutes` is over every limit that was too short for `setup`, and is enough for every
// run that was no harder.
pub spec fn outlasts_earlier_runs(trials: [Trial], setup: Setup, minutes: Int) -> Bool {
  every trial in trials {
    tried = trial.proposal
    if setup.covers(tried.setup) {
      (trial.outcome is not :timed_out or minutes > tried.minutes)
        and (trial.outcome is not :finished(usage) or minutes * 60 >= usage.seconds)
    }
  }
}
