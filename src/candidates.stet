// Which trials would be useful, best first. The planner decides whether each is allowed. Each kind
// of trial has its own file in candidates/, and `later_runs` puts them in order.
part candidates/first_runs
part candidates/untried
part candidates/informative_runs
part candidates/growth_tests
part candidates/memory_tests

import ./advice
import ./cluster { Cluster, Machines }
import ./crash_rules { is_suspect }
import ./curve
import ./estimate { Estimate }
import ./memory_rules { is_ruled_out_by_memory }
import ./model { Forecast, Model }
import ./problem { Problem }
import ./trial { ProblemSize, Setup, Steps, Trial }

// A trial isn't worth running with a limit under `least_minutes`.
pub data Candidate { setup: Setup, least_minutes: Int, wanted_minutes: Int }

// A trial's limit is at least this much of its safe time. It wants several times that, since a
// timeout teaches little, and spare minutes cost nothing unless they're used.
const least_limit_percent = 125
const wanted_limit_factor = 3

fn Candidate.new(setup: Setup, forecast: Forecast) -> Candidate {
  least_minutes = (forecast.safe_seconds * least_limit_percent / 100).ceil_div(60)
  Candidate { setup, least_minutes, wanted_minutes: wanted_limit_factor * least_minutes }
}

// It's expected to fit in its limit, and to take at most two hours or twice the quickest run. And
// it hasn't finished already.
spec fn Candidate.is_short_and_new(self, trials: [Trial], model: Model) -> Bool {
  model.forecast(trials, @setup) is some(forecast)
    and forecast.safe_seconds <= @least_minutes * 60
    and every trial in trials {
      if trial.outcome is :finished(usage) {
        forecast.seconds <= max(2 * 3600, 2 * usage.seconds) and trial.proposal.setup != @setup
      }
    }
}

spec fn Candidate.fits_in_memory(self, cluster: Cluster, trials: [Trial], model: Model) -> Bool {
  model.forecast(trials, @setup) is some(forecast) and forecast.memory_mb <= cluster.memory_mb
}

spec fn Candidate.at_most_doubles_a_size(self, trials: [Trial]) -> Bool {
  any trial in trials {
    trial.outcome is :finished(_) and @setup.size <= 2 * trial.proposal.setup.size
  }
}

// Any number of machines will do, for as little as a minute.
spec fn can_start_anywhere(candidates: [Candidate], cluster: Cluster, problem: Problem) -> Bool {
  every machines in cluster.machine_counts {
    any candidate in candidates {
      candidate.setup.machines == machines
        and problem.smallest_size <= candidate.setup.size <= problem.size
        and candidate.setup.steps == problem.fewest_steps()
        and candidate.least_minutes <= 1
    }
  }
}

pub fn best_first(
  cluster: Cluster,
  problem: Problem,
  trials: [Trial],
  remaining: Int,
) -> List<Candidate> {
  claim if trials.is_empty() { can_start_anywhere(result, cluster, problem) }
  claim if model.fit(cluster, trials) is some(fitted) {
    every candidate in result { candidate.is_short_and_new(trials, fitted) }
  }

  // Memory is only risked near a size that finished, and only when there would be no request.
  claim if model.fit(cluster, trials) is some(fitted) {
    every candidate in result {
      candidate.fits_in_memory(cluster, trials, fitted)
        or (candidate.at_most_doubles_a_size(trials)
          and advice.choose(cluster, problem, trials, fitted) is none)
    }
  }

  fitted = model.fit(cluster, trials) else return first_runs(cluster, problem, trials)
  later_runs(cluster, problem, trials, fitted, remaining)
}

// The planner takes the first trial that can run, so each kind waits for those before it.
// 1. Informative runs do the study's main job, and are only listed while they're worth their cost.
// 2. Growth tests look for an error in the time that the model's doubt can't see. They come
//    next, since they aren't weighed against the job's cost, and an informative run may settle it.
// 3. Memory tests come last, since any earlier trial measures memory too, and only these may be
//    expected to run out of it.
fn later_runs(
  cluster: Cluster,
  problem: Problem,
  trials: [Trial],
  model: Model,
  remaining: Int,
) -> List<Candidate> {
  claim every candidate in result { candidate.is_short_and_new(trials, model) }
  claim every candidate in result {
    candidate.fits_in_memory(cluster, trials, model)
      or (candidate.at_most_doubles_a_size(trials)
        and advice.choose(cluster, problem, trials, model) is none)
  }

  in_reach = within_reach(cluster, problem, trial.finished_setups(trials))
  untried = untried_runs(in_reach, trials, model)
  safe = untried.filter(run => run.forecast.memory_mb <= cluster.memory_mb)
  informative_runs(safe, goal_of(cluster, problem, trials, model), model, remaining)
    + growth_tests(safe, cluster, problem, trials, remaining)
    + memory_tests(untried, cluster, problem, trials, model, remaining)
}
