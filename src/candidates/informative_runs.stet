// The usual trials, which remove doubt about the time of the likely request.
part of candidates

// A trial has to remove about this share of the doubt.
const least_worth = 0.1

// Ranks `runs` by how much each would teach about the likely request.
fn informative_runs(runs: [Untried], goal: Goal, model: Model, remaining: Int) -> List<Candidate> {
  claim every candidate in result { runs.any(run => run.candidate == candidate) }

  // A trial isn't worth much of what the full job costs, however large the budget is.
  ranked(runs, remaining, least_worth, run => {
    goal.lesson(model, run.candidate.setup) - run.cost() / goal.cost
  })
}

// What the trials are meant to find out.
data Goal {
  request: Target,
  baseline: Target,  // Its time is the other half of the efficiency.
  cost: F64,         // Of the request, in machine minutes.
  most_tried: Int,
  steps_tried: Set<Steps>,
}

// A run whose time is wanted, and the doubt about it so far.
data Target { setup: Setup, doubt: F64 }

fn Target.new(model: Model, setup: Setup) -> Target {
  Target { setup, doubt: model.time.doubt(setup) }
}

fn goal_of(cluster: Cluster, problem: Problem, trials: [Trial], model: Model) -> Goal {
  // If nothing is expected to fit, the most machines have the best chance.
  machines = advice.ideal_machines(cluster, problem, trials, model) else cluster.most_machines()
  request = problem.full_run(machines)
  Goal {
    request: Target(model, request),
    baseline: Target(model, problem.full_run(cluster.fewest_machines())),
    cost: F64(machines) * max(model.time.at(request) / 60.0, 60.0),
    most_tried: trial.most_machines_finished(trials),
    steps_tried: Set.of(trial.finished_setups(trials).map(run => run.steps)),
  }
}

// What else a trial may teach, where 1 is narrowing the doubt about the request by a factor of e.
const baseline_weight = 0.5  // The same narrowing, of the doubt about the baseline.
const doubling_worth = 0.2   // Each doubling of the machines toward those that the request needs.
const startup_worth = 1.0    // The first run with other steps.

// Returns roughly the share of the doubt that a trial would remove.
fn Goal.lesson(self, model: Model, trial: Setup) -> F64 {
  // A request is held back to the machines that trials have come near, so nearing it counts too.
  needed = F64(@request.setup.machines) / F64(advice.machine_reach)
  doublings = max((min(F64(trial.machines), needed) / F64(@most_tried)).log2(), 0.0)

  // Until the steps differ, the curve has no start-up, and may fit too badly to tell what it lacks.
  shows_startup = @steps_tried.size == 1 and not @steps_tried.has(trial.steps)

  after = model.time.after(trial)
  narrowing(after, @request)
    + baseline_weight * narrowing(after, @baseline)
    + doubling_worth * doublings
    + if shows_startup { startup_worth } else { 0.0 }
}

// Doubt that's under the noise of a single run hardly matters.
fn narrowing(after: Estimate, target: Target) -> F64 {
  before = target.doubt + curve.usual_noise
  (before / (after.doubt(target.setup) + curve.usual_noise)).ln()
}
