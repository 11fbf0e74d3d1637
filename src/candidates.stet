// Which trials would be useful. The planner decides whether each is allowed.
import ./advice
import ./cluster { Cluster, Machines }
import ./crash_rules { is_suspect }
import ./curve
import ./estimate { Estimate }
import ./memory_rules { is_ruled_out_by_memory }
import ./model { Forecast, Model }
import ./problem { Problem }
import ./trial { ProblemSize, Setup, Steps, Trial }

// A trial isn't worth running with a limit under `least_minutes`.
pub data Candidate { setup: Setup, least_minutes: Int, wanted_minutes: Int }

fn Candidate.new(setup: Setup, forecast: Forecast) -> Candidate {
  least_minutes = (forecast.safe_seconds * 5 / 4).ceil_div(60)
  Candidate { setup, least_minutes, wanted_minutes: 3 * least_minutes }
}

// It's expected to fit in its limit, and to take at most two hours or twice the quickest run. And
// it hasn't finished already.
spec fn Candidate.is_short_and_new(self, trials: [Trial], model: Model) -> Bool {
  model.forecast(trials, @setup) is some(forecast)
    and forecast.safe_seconds <= @least_minutes * 60
    and every trial in trials {
      if trial.outcome is :finished(usage) {
        forecast.seconds <= max(2 * 3600, 2 * usage.seconds) and trial.proposal.setup != @setup
      }
    }
}

spec fn Candidate.fits_in_memory(self, cluster: Cluster, trials: [Trial], model: Model) -> Bool {
  model.forecast(trials, @setup) is some(forecast) and forecast.memory_mb <= cluster.memory_mb
}

// The runs that finished all have one size, and this is larger, by at most as much again.
spec fn Candidate.is_second_size(self, trials: [Trial]) -> Bool {
  every trial in trials {
    size = trial.proposal.setup.size
    if trial.outcome is :finished(_) {
      size < @setup.size <= 2 * size and every other in trials {
        if other.outcome is :finished(_) { other.proposal.setup.size == size }
      }
    }
  }
}

spec fn Candidate.at_most_doubles_a_size(self, trials: [Trial]) -> Bool {
  any trial in trials {
    trial.outcome is :finished(_) and @setup.size <= 2 * trial.proposal.setup.size
  }
}

// Any number of machines will do, for as little as a minute.
spec fn can_start_anywhere(candidates: [Candidate], cluster: Cluster, problem: Problem) -> Bool {
  every machines in cluster.machine_counts {
    any candidate in candidates {
      candidate.setup.machines == machines
        and problem.smallest_size <= candidate.setup.size <= problem.size
        and candidate.setup.steps == problem.fewest_steps()
        and candidate.least_minutes <= 1
    }
  }
}

pub fn best_first(
  cluster: Cluster,
  problem: Problem,
  trials: [Trial],
  remaining: Int,
) -> List<Candidate> {
  claim if trials.is_empty() { can_start_anywhere(result, cluster, problem) }
  claim if model.fit(cluster, trials) is some(fitted) {
    every candidate in result { candidate.is_short_and_new(trials, fitted) }
  }

  // Memory is only risked near a size that finished, and only when there would be no request.
  claim if model.fit(cluster, trials) is some(fitted) {
    every candidate in result {
      candidate.fits_in_memory(cluster, trials, fitted)
        or (candidate.at_most_doubles_a_size(trials)
          and advice.choose(cluster, problem, trials, fitted) is none)
    }
  }

  fitted = model.fit(cluster, trials) else return first_runs(cluster, problem, trials)
  later_runs(cluster, problem, trials, fitted, remaining)
}

fn later_runs(
  cluster: Cluster,
  problem: Problem,
  trials: [Trial],
  model: Model,
  remaining: Int,
) -> List<Candidate> {
  claim every candidate in result { candidate.is_short_and_new(trials, model) }
  claim every candidate in result {
    candidate.fits_in_memory(cluster, trials, model)
      or (candidate.at_most_doubles_a_size(trials)
        and advice.choose(cluster, problem, trials, model) is none)
  }

  untried = untried_runs(cluster, problem, trials, model)
  safe = untried.filter(run => run.forecast.memory_mb <= cluster.memory_mb)
  informative_runs(safe, goal_of(cluster, problem, trials, model), model, remaining)
    + growth_tests(safe, cluster, problem, trials, remaining)
    + risky_runs(cluster, problem, trials, model)
    + memory_tests(untried, cluster, problem, trials, model, remaining)
}

// A trial goes at most this many times past the largest size, the most machines and the most steps
// that have finished, so that the model can still guess its time.
const size_step = 8
const machine_step = 4
const steps_reach = 32

// Until a trial finishes there's no model, so this looks for any run that works: a small problem on
// few machines, then a smaller one, and then more time or more machines.
fn first_runs(cluster: Cluster, problem: Problem, trials: [Trial]) -> List<Candidate> {
  claim if trials.is_empty() { can_start_anywhere(result, cluster, problem) }

  size = first_size(problem, trials)

  // What timeouts have used, in machine minutes, and the most machines that lacked memory.
  var used = 0, used_on_size = 0, too_few_machines = 0
  for trial in trials {
    if trial.outcome is :timed_out { used = max(used, trial.cost()) }
    if trial.setup().size > size { continue }
    if trial.outcome is :timed_out { used_on_size = max(used_on_size, trial.cost()) }
    if trial.outcome is :out_of_memory(_) {
      too_few_machines = max(too_few_machines, trial.setup().machines)
    }
  }

  // Doubling the machines finds enough memory in a few trials. If that's too many, come down.
  counts = cluster.machine_counts.sorted_by(machines => {
    if machines >= 2 * too_few_machines { (0, Int(machines)) } else { (1, -machines) }
  })

  counts.map(machines => {
    opening = min(cluster.trial_budget / 20 / machines, 30)
    Candidate {
      setup: Setup { machines, size, steps: problem.fewest_steps() },
      least_minutes: (2 * used_on_size).ceil_div(machines),
      wanted_minutes: max(opening, max(2 * used, 4 * used_on_size).ceil_div(machines)),
    }
  })
}

fn first_size(problem: Problem, trials: [Trial]) -> ProblemSize {
  last = trials.last() else return max(problem.size / 1024, problem.smallest_size)

  // A crash says nothing about the size.
  if last.outcome is :crashed(_) { return last.setup().size }
  max(last.setup().size / size_step, problem.smallest_size)
}

// A trial that could be run next, and what's expected of it.
data Untried { candidate: Candidate, forecast: Forecast }

// In machine minutes.
fn Untried.cost(self) -> F64 {
  F64(@candidate.setup.machines) * F64(@forecast.seconds.ceil_div(60))
}

// Returns the setups in reach that haven't finished, and are expected to be short.
fn untried_runs(
  cluster: Cluster,
  problem: Problem,
  trials: [Trial],
  model: Model,
) -> List<Untried> {
  claim every run in result {
    run.candidate.is_short_and_new(trials, model)
      and model.forecast(trials, run.candidate.setup) == run.forecast
  }

  finished = trial.finished_setups(trials)
  longest = longest_trial_seconds(trials)
  within_reach(cluster, problem, finished).filter_map(setup => {
    if finished.has(setup) { return none }
    forecast = try model.forecast(trials, setup)
    if forecast.seconds > longest { return none }
    Untried { candidate: Candidate(setup, forecast), forecast }
  })
}

// Returns the runs that are worth at least `least`, with those first that are worth the most for
// the share of the budget that they'd use.
fn ranked(
  runs: [Untried],
  remaining: Int,
  least: F64,
  worth_of: fn(Untried) -> F64,
) -> List<Candidate> {
  claim every candidate in result { runs.any(run => run.candidate == candidate) }

  var scored = List<(F64, Candidate)>()
  for run in runs {
    worth = worth_of(run)
    if worth < least { continue }
    scored.push((worth / (0.2 + run.cost() / F64(remaining + 1)), run.candidate))
  }

  scored.sort_by(((score, _)) => -score)
  scored.map(((_, candidate)) => candidate)
}

// Ranks `runs` by how much each would teach about the likely request.
fn informative_runs(runs: [Untried], goal: Goal, model: Model, remaining: Int) -> List<Candidate> {
  claim every candidate in result { runs.any(run => run.candidate == candidate) }

  // A trial isn't worth much of what the full job costs, however large the budget is.
  ranked(runs, remaining, least_worth, run => {
    goal.lesson(model, run.candidate.setup) - run.cost() / goal.cost
  })
}

// A larger run on more machines may be slow because the work grew fast, or because the machines
// were used poorly. The curve picks one, and its doubt doesn't reach as far as the other. So while
// the two give the full problem different times, a run that would tell them apart is worth its
// cost.
fn growth_tests(
  runs: [Untried],
  cluster: Cluster,
  problem: Problem,
  trials: [Trial],
  remaining: Int,
) -> List<Candidate> {
  claim every candidate in result { runs.any(run => run.candidate == candidate) }

  (steep, flat) = (model.time_curve(trials, curve.steep), model.time_curve(trials, curve.flat))
  full_runs = cluster.machine_counts.map(machines => problem.full_run(machines))
  if full_runs.all(full => gap(steep.at(full), flat.at(full)) < least_time_gap) { return [] }

  ranked(runs, remaining, least_time_gap, run => {
    gap(steep.at(run.candidate.setup), flat.at(run.candidate.setup))
  })
}

// This is well over the noise of a single run.
const least_time_gap = 0.2

// Runs of one size can't tell fixed memory from memory that grows, and the curve takes it to grow.
// So before that costs a researcher her request, a larger size is worth a try, even if it's
// expected to lack memory or to teach little about time. The fewest machines come first, since
// adding machines along with the size would hide the difference again.
fn risky_runs(
  cluster: Cluster,
  problem: Problem,
  trials: [Trial],
  model: Model,
) -> List<Candidate> {
  claim every candidate in result {
    candidate.is_short_and_new(trials, model) and candidate.is_second_size(trials)
  }

  claim every candidate in result { candidate.at_most_doubles_a_size(trials) }
  claim result.is_empty() or advice.choose(cluster, problem, trials, model) is none

  size = only_finished_size(trials) else return []
  if size >= problem.size or advice.choose(cluster, problem, trials, model) is not none {
    return []
  }

  // Twice the size shows the most. A usual size under that may be all that the rules allow.
  doubled = min(2 * size, problem.size)
  sizes = [doubled] + usual_sizes(problem).filter(usual => size < usual < doubled)
  finished = trial.finished_setups(trials)
  setups = setups_of(sizes, counts_in_reach(cluster, finished).sorted(), problem.fewest_steps())

  // If time rules out whatever memory does, there's nothing to gain.
  larger = setups
    + within_reach(cluster, problem, finished).filter(setup => setup.size > size)
    + setups_of([problem.size], cluster.machine_counts, problem.steps_per_job(problem.max_jobs()))
  if not larger.any(setup => lacks_only_memory(cluster, trials, model, setup)) { return [] }

  longest = longest_trial_seconds(trials)
  setups.filter_map(setup => {
    forecast = try model.forecast(trials, setup)
    if forecast.seconds <= longest { Candidate(setup, forecast) } else { none }
  })
}

// Trials that add machines along with the size can't tell fixed memory from shared either. If she'd
// get suspect machines or none, and a count is only expected to lack memory because the curve takes
// it to grow, these runs would show whether it does. Those that are expected to fit come first.
fn memory_tests(
  runs: [Untried],
  cluster: Cluster,
  problem: Problem,
  trials: [Trial],
  model: Model,
  remaining: Int,
) -> List<Candidate> {
  proved require every run in runs { model.forecast(trials, run.candidate.setup) == run.forecast }
  claim every candidate in result { runs.any(run => run.candidate == candidate) }
  claim every candidate in result {
    candidate.fits_in_memory(cluster, trials, model)
      or (candidate.at_most_doubles_a_size(trials)
        and advice.choose(cluster, problem, trials, model) is none)
  }

  request = advice.choose(cluster, problem, trials, model)
  if not advice.is_stranded(trials, request) { return [] }

  // Time is left out of this, since the trials that would show it may be expected to lack memory.
  flat = model.with_flat_memory(cluster, trials)
  is_in_doubt = cluster.machine_counts.any(machines => {
    full = problem.full_run(machines)
    flat.memory_at(full) <= F64(cluster.memory_mb) < model.memory_at(full)
      and not is_ruled_out_by_memory(trials, full)
      and (request is none or not is_suspect(trials, machines))
  })

  if not is_in_doubt { return [] }

  // Memory ignores steps, so the fewest will do.
  short = runs.filter(run => run.candidate.setup.steps == problem.fewest_steps())
  safe = short.filter(run => run.forecast.memory_mb <= cluster.memory_mb)
  tests = ranked(safe, remaining, least_memory_gap, run => memory_gap(model, flat, run))
  if request is not none { return tests }

  risky = short.filter(run => {
    setup = run.candidate.setup
    flat.memory_at(setup) <= F64(cluster.memory_mb)
      and run.forecast.memory_mb > cluster.memory_mb
      and trials.any(trial => trial.is_finished() and setup.size <= 2 * trial.setup().size)
  })

  tests + ranked(risky, remaining, 0.0, run => memory_gap(model, flat, run))
}

// Near a machine's limit, even this share of the memory can decide whether the full problem fits.
const least_memory_gap = 0.01

fn memory_gap(model: Model, flat: Model, run: Untried) -> F64 {
  gap(model.memory_at(run.candidate.setup), flat.memory_at(run.candidate.setup))
}

// Returns roughly the share by which two amounts differ.
fn gap(a: F64, b: F64) -> F64 { (a / b).ln().abs() }

fn only_finished_size(trials: [Trial]) -> ProblemSize? {
  claim if result is some(size) {
    trials.any(trial => trial.outcome is :finished(_)) and every trial in trials {
      if trial.outcome is :finished(_) { trial.proposal.setup.size == size }
    }
  }

  finished = trial.finished_setups(trials)
  size = (try finished.first()).size
  if finished.all(run => run.size == size) { size } else { none }
}

// Returns whether `setup` is expected to fit in a queue's time, but not in a machine's memory.
fn lacks_only_memory(cluster: Cluster, trials: [Trial], model: Model, setup: Setup) -> Bool {
  model.forecast(trials, setup) is some(forecast)
    and forecast.memory_mb > cluster.memory_mb
    and cluster.queues.any(queue => queue.accepts(setup.machines, forecast.seconds.ceil_div(60)))
}

// A day on one machine is cheap, but it isn't a small trial. Two hours is, unless even the quickest
// run was about that long.
fn longest_trial_seconds(trials: [Trial]) -> Int {
  claim every trial in trials {
    if trial.outcome is :finished(usage) { result <= max(2 * 3600, 2 * usage.seconds) }
  }

  times = trials.filter(trial => trial.is_finished()).filter_map(trial => trial.outcome.seconds())
  max(7200, 2 * (times.min() else panic("a model needs a finished trial")))
}

// A trial has to remove about this share of the doubt.
const least_worth = 0.1

fn within_reach(cluster: Cluster, problem: Problem, finished: [Setup]) -> List<Setup> {
  sizes = usual_sizes(problem).filter(size => finished.any(run => size <= size_step * run.size))
  counts = counts_in_reach(cluster, finished)
  var setups = setups_of(sizes, counts, problem.fewest_steps())
  for steps in longer_runs(problem) {
    if finished.any(run => steps <= steps_reach * run.steps) {
      setups += setups_of(sizes.first_items(sizes_for_longer_runs), counts, steps)
    }
  }

  setups
}

// Only the smallest size and the largest few are tried with more steps, to keep the search quick.
const sizes_for_longer_runs = 6

// Returns twice the fewest steps, four times that again and again, and then all of them.
fn longer_runs(problem: Problem) -> List<Steps> {
  var runs = List<Steps>(), steps = problem.fewest_steps()
  while steps < problem.steps() {
    steps = min(steps * if runs.is_empty() { 2 } else { 4 }, problem.steps())
    runs.push(steps)
  }

  runs
}

// Sizes are the smallest one, and then the full problem halved any number of times.
fn usual_sizes(problem: Problem) -> List<ProblemSize> {
  var sizes: List<ProblemSize> = [problem.smallest_size], halved = problem.size
  while halved > problem.smallest_size {
    sizes.push(halved)
    halved = max(halved / 2, problem.smallest_size)
  }

  sizes
}

// The next count up is always in reach, however wide the gap is.
fn counts_in_reach(cluster: Cluster, finished: [Setup]) -> List<Machines> {
  most = finished.map(run => run.machines).max() else panic("a model needs a finished trial")
  next = cluster.machine_counts.filter(machines => machines > most).min()
  cluster.machine_counts.filter(machines => machines <= machine_step * most or machines == next)
}

fn setups_of(sizes: [ProblemSize], counts: [Machines], steps: Steps) -> List<Setup> {
  claim every setup in result { sizes.has(setup.size) }

  sizes.flat_map(size => counts.map(machines => Setup { machines, size, steps }))
}

// What the trials are meant to find out.
data Goal {
  request: Target,
  baseline: Target,  // Its time is the other half of the efficiency.
  cost: F64,         // Of the request, in machine minutes.
  most_tried: Int,
  steps_tried: Set<Steps>,
}

// A run whose time is wanted, and the doubt about it so far.
data Target { setup: Setup, doubt: F64 }

fn Target.new(model: Model, setup: Setup) -> Target {
  Target { setup, doubt: model.time.doubt(setup) }
}

fn goal_of(cluster: Cluster, problem: Problem, trials: [Trial], model: Model) -> Goal {
  // If nothing is expected to fit, the most machines have the best chance.
  machines = advice.ideal_machines(cluster, problem, trials, model) else cluster.most_machines()
  request = problem.full_run(machines)
  Goal {
    request: Target(model, request),
    baseline: Target(model, problem.full_run(cluster.fewest_machines())),
    cost: F64(machines) * max(model.time.at(request) / 60.0, 60.0),
    most_tried: trial.most_machines_finished(trials),
    steps_tried: Set.of(trial.finished_setups(trials).map(run => run.steps)),
  }
}

// Returns roughly the share of the doubt that a trial would remove.
fn Goal.lesson(self, model: Model, trial: Setup) -> F64 {
  // A request is held back to the machines that trials have come near, so nearing it counts too.
  needed = F64(@request.setup.machines) / F64(advice.machine_reach)
  doublings = max((min(F64(trial.machines), needed) / F64(@most_tried)).log2(), 0.0)

  // Until the steps differ, the curve has no start-up, and may fit too badly to tell what it lacks.
  shows_startup = @steps_tried.size == 1 and not @steps_tried.has(trial.steps)

  after = model.time.after(trial)
  narrowing(after, @request)
    + 0.5 * narrowing(after, @baseline)
    + 0.2 * doublings
    + if shows_startup { 1.0 } else { 0.0 }
}

// Doubt that's under the noise of a single run hardly matters.
fn narrowing(after: Estimate, target: Target) -> F64 {
  before = target.doubt + curve.usual_noise
  (before / (after.doubt(target.setup) + curve.usual_noise)).ln()
}
