// The trials that ask whether memory really rules out a request. The curve takes memory to grow
// with the size unless the trials show that it's fixed, and they often can't.
part of candidates

// Memory is only tested if she'd be stranded, and only risked if she'd get no request at all.
fn memory_tests(
  runs: [Untried],
  cluster: Cluster,
  problem: Problem,
  trials: [Trial],
  model: Model,
  remaining: Int,
) -> List<Candidate> {
  proved require every run in runs {
    run.candidate.is_short_and_new(trials, model)
      and model.forecast(trials, run.candidate.setup) == run.forecast
  }

  claim every candidate in result { candidate.is_short_and_new(trials, model) }
  claim every candidate in result {
    candidate.fits_in_memory(cluster, trials, model)
      or (candidate.at_most_doubles_a_size(trials)
        and advice.choose(cluster, problem, trials, model) is none)
  }

  request = advice.choose(cluster, problem, trials, model)
  if not advice.is_stranded(trials, request) { return [] }

  has_no_request = request is none
  fixed = fixed_memory_tests(runs, cluster, problem, trials, model, remaining, has_no_request)
  if not has_no_request { return fixed }

  // A second size comes first, since runs of one size say nothing of how memory grows.
  second_size_tests(cluster, problem, trials, model) + fixed
}

// If the finished runs all have one size, a larger one is worth a try, even if it's expected to
// lack memory or to teach little about time. The fewest machines come first, since adding machines
// along with the size would hide the difference again.
fn second_size_tests(
  cluster: Cluster,
  problem: Problem,
  trials: [Trial],
  model: Model,
) -> List<Candidate> {
  proved require advice.choose(cluster, problem, trials, model) is none
  claim every candidate in result {
    candidate.is_short_and_new(trials, model) and candidate.is_second_size(trials)
  }

  claim every candidate in result { candidate.at_most_doubles_a_size(trials) }

  size = only_finished_size(trials) else return []
  if size >= problem.size { return [] }

  // Twice the size shows the most. A usual size under that may be all that the rules allow.
  doubled = min(2 * size, problem.size)
  sizes = [doubled] + usual_sizes(problem).filter(usual => size < usual < doubled)
  finished = trial.finished_setups(trials)
  setups = setups_of(sizes, counts_in_reach(cluster, finished).sorted(), problem.fewest_steps())

  // If time rules out whatever memory does, there's nothing to gain.
  larger = setups
    + within_reach(cluster, problem, finished).filter(setup => setup.size > size)
    + setups_of([problem.size], cluster.machine_counts, problem.steps_per_job(problem.max_jobs()))
  if not larger.any(setup => lacks_only_memory(cluster, trials, model, setup)) { return [] }

  untried_runs(setups, trials, model).map(run => run.candidate)
}

// The runs that finished all have one size, and this is larger, by at most as much again.
spec fn Candidate.is_second_size(self, trials: [Trial]) -> Bool {
  every trial in trials {
    size = trial.proposal.setup.size
    if trial.outcome is :finished(_) {
      size < @setup.size <= 2 * size and every other in trials {
        if other.outcome is :finished(_) { other.proposal.setup.size == size }
      }
    }
  }
}

fn only_finished_size(trials: [Trial]) -> ProblemSize? {
  claim if result is some(size) {
    trials.any(trial => trial.outcome is :finished(_)) and every trial in trials {
      if trial.outcome is :finished(_) { trial.proposal.setup.size == size }
    }
  }

  finished = trial.finished_setups(trials)
  size = (try finished.first()).size
  if finished.all(run => run.size == size) { size } else { none }
}

// Returns whether `setup` is expected to fit in a queue's time, but not in a machine's memory.
fn lacks_only_memory(cluster: Cluster, trials: [Trial], model: Model, setup: Setup) -> Bool {
  model.forecast(trials, setup) is some(forecast)
    and forecast.memory_mb > cluster.memory_mb
    and cluster.queues.any(queue => queue.accepts(setup.machines, forecast.seconds.ceil_div(60)))
}

// Near a machine's limit, even this share of the memory can decide whether the full problem fits.
const least_memory_gap = 0.01

// Trials that add machines along with the size can't tell fixed memory from shared either. If a
// count that she could use is only expected to lack memory because the curve takes it to grow,
// these runs would show whether it does. Those that are expected to fit come first.
fn fixed_memory_tests(
  runs: [Untried],
  cluster: Cluster,
  problem: Problem,
  trials: [Trial],
  model: Model,
  remaining: Int,
  has_no_request: Bool,
) -> List<Candidate> {
  claim every candidate in result {
    any run in runs {
      run.candidate == candidate
        and (run.forecast.memory_mb <= cluster.memory_mb
          or (has_no_request and candidate.at_most_doubles_a_size(trials)))
    }
  }

  // Time is left out of this, since the trials that would show it may be expected to lack memory.
  flat = model.with_flat_memory(cluster, trials)
  is_in_doubt = cluster.machine_counts.any(machines => {
    full = problem.full_run(machines)
    flat.memory_at(full) <= F64(cluster.memory_mb) < model.memory_at(full)
      and not is_ruled_out_by_memory(trials, full)
      and (has_no_request or not is_suspect(trials, machines))
  })

  if not is_in_doubt { return [] }

  // Memory ignores steps, so the fewest will do.
  short = runs.filter(run => run.candidate.setup.steps == problem.fewest_steps())
  safe = short.filter(run => run.forecast.memory_mb <= cluster.memory_mb)
  tests = ranked(safe, remaining, least_memory_gap, run => memory_gap(model, flat, run))
  if not has_no_request { return tests }

  risky = short.filter(run => {
    setup = run.candidate.setup
    flat.memory_at(setup) <= F64(cluster.memory_mb)
      and run.forecast.memory_mb > cluster.memory_mb
      and trials.any(trial => trial.is_finished() and setup.size <= 2 * trial.setup().size)
  })

  tests + ranked(risky, remaining, 0.0, run => memory_gap(model, flat, run))
}

fn memory_gap(model: Model, flat: Model, run: Untried) -> F64 {
  gap(model.memory_at(run.candidate.setup), flat.memory_at(run.candidate.setup))
}
