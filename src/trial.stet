// A trial run, what it costs, and which runs have finished.
import json { Json }
import ./cluster { Machines, Megabytes, Minutes, Name }

// In the researcher's own unit, such as cells or particles.
pub type ProblemSize = Int where 1 <= it <= 1_000_000_000_000_000

pub type Seconds = Int where 0 <= it <= 31_536_000
pub type RunTime = Int where 1 <= it <= 31_536_000

pub type Steps = Int where 1 <= it <= 1_000_000_000

// In a study without steps, every run counts as one step.
pub data Setup { machines: Machines, size: ProblemSize, steps: Steps = 1 }

// This is how the rules about time and crashes compare runs. Those about memory ignore steps.
pub fn Setup.is_as_large_as(self, other: Setup) -> Bool {
  @size >= other.size and @steps >= other.steps
}

// For claims: it has the same machines as `other`, and at least its size and its steps.
pub spec fn Setup.covers(self, other: Setup) -> Bool {
  @machines == other.machines and @size >= other.size and @steps >= other.steps
}

// A trial that the researcher is asked to run, with a time limit of `minutes`.
pub data Proposal { setup: Setup, minutes: Minutes, queue: Name }

// In machine minutes.
pub fn Proposal.max_cost(self) -> Int { @setup.machines * @minutes }

// `memory_mb` is the peak on the fullest machine.
pub data Usage { seconds: RunTime, memory_mb: Megabytes }

// `seconds` is how long the run lasted, if that's known.
pub data Stop { seconds: Seconds? }

// A run that timed out has no time to report, so nothing can mistake its limit for one.
pub type Outcome = finished(Usage) | timed_out | out_of_memory(Stop) | crashed(Stop)
pub Outcome is Json { tag = :member("outcome") }

pub fn Outcome.seconds(self) -> Seconds? {
  match self {
    :finished(usage) => usage.seconds
    :out_of_memory(stop) | :crashed(stop) => stop.seconds
    :timed_out => none
  }
}

pub fn Proposal.has_time_for(self, outcome: Outcome) -> Bool {
  outcome.seconds() is not some(seconds) or seconds <= @minutes * 60
}

pub data Trial { proposal: Proposal, outcome: Outcome } where proposal.has_time_for(outcome)

// In machine minutes.
pub fn Trial.cost(self) -> Int {
  claim 0 <= result <= @proposal.max_cost()

  // Each machine pays for every minute that it began, and for no other.
  claim result
    == @proposal.setup.machines * match @outcome {
      :finished(usage) => (usage.seconds + 59) / 60
      :out_of_memory(Stop { seconds: some(lasted) }) | :crashed(Stop { seconds: some(lasted) }) =>
        (lasted + 59) / 60
      else => @proposal.minutes
    }

  seconds = @outcome.seconds() else return @proposal.max_cost()
  @proposal.setup.machines * seconds.ceil_div(60)
}

pub fn Trial.setup(self) -> Setup { @proposal.setup }
pub fn Trial.is_finished(self) -> Bool { @outcome is :finished(_) }

pub fn finished_setups(trials: [Trial]) -> List<Setup> {
  claim every trial in trials {
    if trial.outcome is :finished(_) { result.has(trial.proposal.setup) }
  }

  trials.filter(trial => trial.is_finished()).map(trial => trial.setup())
}

// Returns 0 if no trial has finished.
pub fn most_machines_finished(trials: [Trial]) -> Int {
  claim every trial in trials {
    if trial.outcome is :finished(_) { trial.proposal.setup.machines <= result }
  }

  claim result == 0 or any trial in trials {
    trial.outcome is :finished(_) and trial.proposal.setup.machines == result
  }

  finished_setups(trials).map(setup => setup.machines).max() else 0
}

// Returns whether a run with at least this size and these steps has finished on as many machines.
pub fn has_finished_as_large(trials: [Trial], setup: Setup) -> Bool {
  claim result == has_finished_as_large_spec(trials, setup)

  trials.any(trial => {
    trial.is_finished()
      and trial.setup().machines == setup.machines
      and trial.setup().is_as_large_as(setup)
  })
}

pub spec fn has_finished_as_large_spec(trials: [Trial], setup: Setup) -> Bool {
  any trial in trials {
    trial.outcome is :finished(_) and trial.proposal.setup.covers(setup)
  }
}

// Returns whether a run of at least this size has finished on as many machines, with any steps.
pub fn has_finished_size(trials: [Trial], setup: Setup) -> Bool {
  claim result == has_finished_size_spec(trials, setup)

  trials.any(trial => {
    trial.is_finished()
      and trial.setup().machines == setup.machines
      and trial.setup().size >= setup.size
  })
}

pub spec fn has_finished_size_spec(trials: [Trial], setup: Setup) -> Bool {
  any trial in trials {
    tried = trial.proposal.setup
    trial.outcome is :finished(_) and tried.machines == setup.machines and tried.size >= setup.size
  }
}
