// The runs that later trials are chosen from, and how they're ranked.
part of candidates

// A trial that could be run next, and what's expected of it.
data Untried { candidate: Candidate, forecast: Forecast }

// In machine minutes.
fn Untried.cost(self) -> F64 {
  F64(@candidate.setup.machines) * F64(@forecast.seconds.ceil_div(60))
}

// Returns the runs of `setups` that haven't finished, and are expected to be short.
fn untried_runs(setups: [Setup], trials: [Trial], model: Model) -> List<Untried> {
  claim every run in result {
    setups.has(run.candidate.setup)
      and run.candidate.is_short_and_new(trials, model)
      and model.forecast(trials, run.candidate.setup) == run.forecast
  }

  finished = trial.finished_setups(trials)
  longest = longest_trial_seconds(trials)
  setups.filter_map(setup => {
    if finished.has(setup) { return none }
    forecast = try model.forecast(trials, setup)
    if forecast.seconds > longest { return none }
    Untried { candidate: Candidate(setup, forecast), forecast }
  })
}

// A day on one machine is cheap, but it isn't a small trial. Two hours is, unless even the quickest
// run was about that long.
fn longest_trial_seconds(trials: [Trial]) -> Int {
  claim every trial in trials {
    if trial.outcome is :finished(usage) { result <= max(2 * 3600, 2 * usage.seconds) }
  }

  times = trials.filter(trial => trial.is_finished()).filter_map(trial => trial.outcome.seconds())
  max(7200, 2 * (times.min() else panic("a model needs a finished trial")))
}

// A trial goes at most this many times past the largest size, the most machines and the most steps
// that have finished, so that the model can still guess its time.
const size_step = 8
const machine_step = 4
const steps_reach = 32

// Only the smallest size and the largest few are tried with more steps, to keep the search quick.
const sizes_for_longer_runs = 6

fn within_reach(cluster: Cluster, problem: Problem, finished: [Setup]) -> List<Setup> {
  sizes = usual_sizes(problem).filter(size => finished.any(run => size <= size_step * run.size))
  counts = counts_in_reach(cluster, finished)
  var setups = setups_of(sizes, counts, problem.fewest_steps())
  for steps in longer_runs(problem) {
    if finished.any(run => steps <= steps_reach * run.steps) {
      setups += setups_of(sizes.first_items(sizes_for_longer_runs), counts, steps)
    }
  }

  setups
}

// Returns twice the fewest steps, four times that again and again, and then all of them.
fn longer_runs(problem: Problem) -> List<Steps> {
  var runs = List<Steps>(), steps = problem.fewest_steps()
  while steps < problem.steps() {
    steps = min(steps * if runs.is_empty() { 2 } else { 4 }, problem.steps())
    runs.push(steps)
  }

  runs
}

// Sizes are the smallest one, and then the full problem halved any number of times.
fn usual_sizes(problem: Problem) -> List<ProblemSize> {
  var sizes: List<ProblemSize> = [problem.smallest_size], halved = problem.size
  while halved > problem.smallest_size {
    sizes.push(halved)
    halved = max(halved / 2, problem.smallest_size)
  }

  sizes
}

// The next count up is always in reach, however wide the gap is.
fn counts_in_reach(cluster: Cluster, finished: [Setup]) -> List<Machines> {
  most = finished.map(run => run.machines).max() else panic("a model needs a finished trial")
  next = cluster.machine_counts.filter(machines => machines > most).min()
  cluster.machine_counts.filter(machines => machines <= machine_step * most or machines == next)
}

fn setups_of(sizes: [ProblemSize], counts: [Machines], steps: Steps) -> List<Setup> {
  claim every setup in result { sizes.has(setup.size) }

  sizes.flat_map(size => counts.map(machines => Setup { machines, size, steps }))
}

// However cheap a trial is, it takes her attention. That counts as this share of the budget that's
// left.
const trial_overhead = 0.2

// Returns the runs that are worth at least `least`, with those first that are worth the most for
// the share of the budget that they'd use.
fn ranked(
  runs: [Untried],
  remaining: Int,
  least: F64,
  worth_of: fn(Untried) -> F64,
) -> List<Candidate> {
  claim every candidate in result { runs.any(run => run.candidate == candidate) }

  var scored = List<(F64, Candidate)>()
  for run in runs {
    worth = worth_of(run)
    if worth < least { continue }
    scored.push((worth / (trial_overhead + run.cost() / F64(remaining + 1)), run.candidate))
  }

  scored.sort_by(((score, _)) => -score)
  scored.map(((_, candidate)) => candidate)
}

// Returns roughly the share by which two amounts differ.
fn gap(a: F64, b: F64) -> F64 { (a / b).ln().abs() }
