// Choosing what to request for the full problem.
import ./cluster { Cluster, Machines, Name }
import ./crash_rules {
  has_unanswered_crashes_on, has_unanswered_crashes_on_spec, is_suspect, is_suspect_spec,
}
import ./memory_rules { is_ruled_out_by_memory, is_ruled_out_by_memory_spec, ran_out_of_memory }
import ./model { Forecast, Model, Percent }
import ./problem { Jobs, Problem }
import ./time_rules { doubles_timeouts, minutes_after_timeouts, outlasts_earlier_runs }
import ./trial { Setup, Trial }

pub type Hours = Int where 1 <= it <= 8760

// One way to run the full problem. The hours and the forecast are for each of its jobs.
pub data Request {
  machines: Machines,
  jobs: Jobs = 1,
  hours: Hours,
  queue: Name,
  forecast: Forecast,
  efficiency_percent: Percent,
}

pub fn Request.has_spare_time(self, trials: [Trial]) -> Bool {
  claim result == @leaves_margin_in(@hours, trials)

  wanted_seconds(trials, @machines, @forecast) <= @hours * 3600
}

fn wanted_seconds(trials: [Trial], machines: Machines, forecast: Forecast) -> Int {
  max(forecast.safe_seconds, minutes_after_timeouts(trials, machines) * 60)
}

// For claims: `hours` allows for the model's doubt, and for the timeouts on these machines.
pub spec fn Request.leaves_margin_in(self, hours: Int, trials: [Trial]) -> Bool {
  @forecast.safe_seconds <= hours * 3600 and doubles_timeouts(trials, @machines, hours * 60)
}

pub fn Request.has_spare_memory(self, cluster: Cluster) -> Bool {
  @forecast.safe_memory_mb <= cluster.memory_mb
}

// The rules that every request has to follow.
pub spec fn Request.is_sound(self, cluster: Cluster, problem: Problem, trials: [Trial]) -> Bool {
  setup = problem.job(@machines, @jobs)
  cluster.allows(@queue, @machines, @hours * 60)
    and problem.splits_into(@jobs)
    and not ran_out_of_memory(trials, setup)
    and outlasts_earlier_runs(trials, setup, @hours * 60)
    and @forecast.seconds <= @hours * 3600
    and @forecast.memory_mb <= cluster.memory_mb
}

// Memory hasn't ruled out these machines, and the full problem is expected to fit in theirs, and
// some split of it in whole hours that a queue gives.
spec fn fits(
  cluster: Cluster,
  problem: Problem,
  trials: [Trial],
  model: Model,
  machines: Machines,
) -> Bool {
  not is_ruled_out_by_memory_spec(trials, problem.full_run(machines))
    and any jobs in 1..problem.max_jobs() + 1 {
      job_forecast(problem, trials, model, machines, jobs) is some(forecast)
        and forecast.memory_mb <= cluster.memory_mb
        and cluster.takes(machines, (forecast.seconds + 3599) / 3600 * 60)
    }
}

// Whatever a model says, the trials have shown that the full problem runs on these machines: it
// finished there, they never lacked memory, and a queue gives the whole hours that their runs took.
spec fn has_run_on(
  cluster: Cluster,
  problem: Problem,
  trials: [Trial],
  machines: Machines,
) -> Bool {
  setup = problem.full_run(machines)
  trials.any(trial => trial.outcome is :finished(_) and trial.proposal.setup == setup)
    and trials.all(trial => {
      trial.outcome is not :finished(usage) or usage.memory_mb <= cluster.memory_mb
    })
    and not ran_out_of_memory(trials, setup)
    and cluster.longest_job(machines) is some(longest)
    and outlasts_earlier_runs(trials, setup, longest / 60 * 60)
}

// It has the forecast for one of its jobs, the fewest hours that leave the margin or else all that
// a queue gives, the shortest queue, and the model's efficiency for the unsplit run.
spec fn Request.follows_forecast(
  self,
  cluster: Cluster,
  problem: Problem,
  trials: [Trial],
  model: Model,
) -> Bool {
  job_forecast(problem, trials, model, @machines, @jobs) == @forecast
    and model.efficiency(trials, problem.full_run(@machines), cluster.fewest_machines())
      == @efficiency_percent
    and not @leaves_margin_in(@hours - 1, trials)
    and (@leaves_margin_in(@hours, trials) or not cluster.takes(@machines, (@hours + 1) * 60))
    and cluster.is_shortest_for(@queue, @machines, @hours * 60)
}

// A queue gives whole hours that allow for the model's doubt, and for the timeouts on `machines`.
spec fn can_leave_margin(
  cluster: Cluster,
  trials: [Trial],
  machines: Machines,
  forecast: Forecast,
) -> Bool {
  cluster.longest_job(machines) is some(longest)
    and forecast.safe_seconds <= longest / 60 * 3600
    and doubles_timeouts(trials, machines, longest / 60 * 60)
}

// No fewer jobs could leave the margin. If these don't, then no split could, and none is shorter.
spec fn Request.has_best_split(
  self,
  cluster: Cluster,
  problem: Problem,
  trials: [Trial],
  model: Model,
) -> Bool {
  every jobs in 1..problem.max_jobs() + 1 {
    if job_forecast(problem, trials, model, @machines, jobs) is some(other) {
      if @leaves_margin_in(@hours, trials) {
        jobs >= @jobs or not can_leave_margin(cluster, trials, @machines, other)
      } else {
        @forecast.seconds <= other.seconds
          and not can_leave_margin(cluster, trials, @machines, other)
      }
    }
  }
}

spec fn Request.risks(self, cluster: Cluster, trials: [Trial]) -> Int {
  (if not @leaves_margin_in(@hours, trials) { 1 } else { 0 })
    + (if @forecast.safe_memory_mb > cluster.memory_mb { 1 } else { 0 })
    + (if has_unanswered_crashes_on_spec(trials, @machines) { 1 } else { 0 })
}

// It reaches the researcher's efficiency, and has at most twice the machines of a finished trial.
spec fn Request.is_justified(self, problem: Problem, trials: [Trial]) -> Bool {
  @efficiency_percent >= problem.min_efficiency_percent and any trial in trials {
    trial.outcome is :finished(_) and @machines <= 2 * trial.proposal.setup.machines
  }
}

// The order under "The request" in NOTES.md.
spec fn Request.is_as_good_as(
  self,
  other: Request,
  cluster: Cluster,
  problem: Problem,
  trials: [Trial],
) -> Bool {
  if is_suspect_spec(trials, @machines) != is_suspect_spec(trials, other.machines) {
    return is_suspect_spec(trials, other.machines)
  }

  if @risks(cluster, trials) != other.risks(cluster, trials) {
    return @risks(cluster, trials) < other.risks(cluster, trials)
  }

  match (@is_justified(problem, trials), other.is_justified(problem, trials)) {
    (true, true) => @jobs * @hours < other.jobs * other.hours
      or (@jobs * @hours == other.jobs * other.hours and @machines <= other.machines)
    (true, false) => true
    (false, true) => false
    (false, false) => @machines <= other.machines
  }
}

// Returns none if the full problem isn't expected to fit on any number of machines.
pub fn choose(cluster: Cluster, problem: Problem, trials: [Trial], model: Model) -> Request? {
  claim if result is some(request) { request.is_sound(cluster, problem, trials) }
  claim if result is some(request) {
    not is_ruled_out_by_memory_spec(trials, problem.full_run(request.machines))
  }

  // There's a request whenever the problem fits, and no other that fits is better.
  claim (result is not none)
    == cluster.machine_counts.any(machines => fits(cluster, problem, trials, model, machines))
  claim if result is some(request) { request.follows_forecast(cluster, problem, trials, model) }
  claim if result is some(request) { request.has_best_split(cluster, problem, trials, model) }
  claim if result is some(request) {
    every machines in cluster.machine_counts {
      if request_on(cluster, problem, trials, model, machines) is some(other) {
        request.is_as_good_as(other, cluster, problem, trials)
      }
    }
  }

  // A researcher who has run her full problem is never told that it fits nowhere.
  claim if cluster.machine_counts.any(machines => has_run_on(cluster, problem, trials, machines)) {
    result is not none
  }

  // A timeout is never taken as nearly enough. She gets twice its limit, or all that a queue gives.
  claim if result is some(request) {
    doubles_timeouts(trials, request.machines, request.hours * 60)
      or not cluster.takes(request.machines, (request.hours + 1) * 60)
  }

  // She's never sent to suspect machines while others fit.
  claim if result is some(request) and is_suspect_spec(trials, request.machines) {
    every machines in cluster.machine_counts {
      if fits(cluster, problem, trials, model, machines) { is_suspect_spec(trials, machines) }
    }
  }

  // A request only takes a risk of dying if every other takes one too, or is suspect.
  claim if result is some(request) and request.risks(cluster, trials) > 0 {
    every machines in cluster.machine_counts {
      request_on(cluster, problem, trials, model, machines) is not some(other)
        or other.risks(cluster, trials) > 0
        or is_suspect_spec(trials, machines)
    }
  }

  most_tried = trial.most_machines_finished(trials)
  all = requests(cluster, problem, trials, model)
  best = try all.min_by(request => rank(cluster, problem, trials, request, most_tried))

  // `is_justified` takes any finished trial with half the machines, and the code takes the widest.
  prove every request in all {
    request.is_justified(problem, trials)
      == (request.efficiency_percent >= problem.min_efficiency_percent
        and request.machines <= 2 * most_tried)
  }

  prove every other in all { best.is_as_good_as(other, cluster, problem, trials) }
  best
}

// Returns whether `chosen`, which `choose` gave, leaves her with no request or with suspect
// machines. A study tries more before it ends like that.
pub fn is_stranded(trials: [Trial], chosen: Request?) -> Bool {
  claim result == is_stranded_spec(trials, chosen)

  chosen is not some(request) or is_suspect(trials, request.machines)
}

pub spec fn is_stranded_spec(trials: [Trial], chosen: Request?) -> Bool {
  match chosen {
    some(request) => is_suspect_spec(trials, request.machines)
    none => true
  }
}

// Returns the requests on the counts other than `recommended`, with the fewest machines first.
// Suspect counts are left out, unless she has no others to go to.
pub fn alternatives(
  cluster: Cluster,
  problem: Problem,
  trials: [Trial],
  model: Model,
  recommended: Machines,
) -> List<Request> {
  // Each is worked out as the request that `choose` gives is.
  claim every request in result { request.is_sound(cluster, problem, trials) }
  claim every request in result {
    not is_ruled_out_by_memory_spec(trials, problem.full_run(request.machines))
  }

  claim every request in result { request.follows_forecast(cluster, problem, trials, model) }
  claim every request in result { request.has_best_split(cluster, problem, trials, model) }

  // She's never offered suspect machines while others fit. Every other count that fits is there.
  spec may_be_suspect =
    is_suspect_spec(trials, recommended) and only_suspects_fit(cluster, problem, trials, model)
  claim every request in result {
    request.machines != recommended
      and (may_be_suspect or not is_suspect_spec(trials, request.machines))
  }

  claim every machines in cluster.machine_counts {
    if machines != recommended
        and fits(cluster, problem, trials, model, machines)
        and (may_be_suspect or not is_suspect_spec(trials, machines)) {
      result.any(request => request.machines == machines)
    }
  }

  claim every at in 1..result.size { result[at - 1].machines <= result[at].machines }

  all = requests(cluster, problem, trials, model)
  has_only_suspects =
    is_suspect(trials, recommended) and all.all(request => is_suspect(trials, request.machines))

  prove every request in all { fits(cluster, problem, trials, model, request.machines) }
  prove every machines in cluster.machine_counts {
    if fits(cluster, problem, trials, model, machines) {
      all.any(request => request.machines == machines)
    }
  }

  prove has_only_suspects == may_be_suspect

  others = all.filter(request => {
    request.machines != recommended
      and (has_only_suspects or not is_suspect(trials, request.machines))
  })

  others.sorted_by(request => request.machines)
}

spec fn only_suspects_fit(
  cluster: Cluster,
  problem: Problem,
  trials: [Trial],
  model: Model,
) -> Bool {
  every machines in cluster.machine_counts {
    if fits(cluster, problem, trials, model, machines) { is_suspect_spec(trials, machines) }
  }
}

// Returns the number of machines that `choose` would give, if every number had been tried.
pub fn ideal_machines(
  cluster: Cluster,
  problem: Problem,
  trials: [Trial],
  model: Model,
) -> Machines? {
  all = requests(cluster, problem, trials, model)
  all.min_by(
    request => rank(cluster, problem, trials, request, most_tried: request.machines)
  )?.machines
}

// A request may have this many times the machines of any finished trial, before it's a last resort.
pub const machine_reach = 2

// The lowest rank is the best. A job that dies wastes all that it used, so the risks of that come
// first, and suspect machines before all others. Then more machines are only worth asking for if
// they're used well, a trial has come near that many, and they save an hour.
fn rank(
  cluster: Cluster,
  problem: Problem,
  trials: [Trial],
  request: Request,
  most_tried: Int,
) -> (Bool, Int, Bool, Int, Int) {
  claim result.0 == is_suspect_spec(trials, request.machines)
  claim result.1 == request.risks(cluster, trials)

  risks = [
    not request.has_spare_time(trials),
    not request.has_spare_memory(cluster),
    has_unanswered_crashes_on(trials, request.machines),
  ]

  is_justified = request.efficiency_percent >= problem.min_efficiency_percent
    and request.machines <= machine_reach * most_tried

  (
    is_suspect(trials, request.machines),
    risks.count(applies => applies),
    not is_justified,
    if is_justified { request.jobs * request.hours } else { 0 },
    request.machines,
  )
}

fn requests(cluster: Cluster, problem: Problem, trials: [Trial], model: Model) -> List<Request> {
  claim every request in result { request.is_sound(cluster, problem, trials) }
  claim every request in result { request.has_best_split(cluster, problem, trials, model) }
  claim every machines in cluster.machine_counts {
    if request_on(cluster, problem, trials, model, machines) is some(request) {
      result.has(request)
    }
  }

  cluster.machine_counts.filter_map(
    machines => request_on(cluster, problem, trials, model, machines)
  )
}

fn request_on(
  cluster: Cluster,
  problem: Problem,
  trials: [Trial],
  model: Model,
  machines: Machines,
) -> Request? {
  claim if result is some(request) {
    request.machines == machines
      and (if cluster.machine_counts.has(machines) { request.is_sound(cluster, problem, trials) })
  }

  claim (result is not none) == fits(cluster, problem, trials, model, machines)
  claim if result is some(request) { request.follows_forecast(cluster, problem, trials, model) }
  claim if result is some(request) { request.has_best_split(cluster, problem, trials, model) }
  claim if has_run_on(cluster, problem, trials, machines) { result is not none }

  setup = problem.full_run(machines)
  if is_ruled_out_by_memory(trials, setup) { return none }

  prove problem.job(machines, 1) == setup
  prove if has_run_on(cluster, problem, trials, machines) {
    job_forecast(problem, trials, model, machines, 1) is some(unsplit)
      and unsplit.memory_mb <= cluster.memory_mb
      and cluster.takes(machines, (unsplit.seconds + 59) / 60)
  }

  most_hours = (try cluster.longest_job(machines)) / 60
  Split { jobs, forecast } = try best_split(problem, trials, model, machines, most_hours)
  if forecast.memory_mb > cluster.memory_mb or forecast.seconds > most_hours * 3600 { return none }

  hours = min(wanted_seconds(trials, machines, forecast).ceil_div(3600), most_hours)
  Request {
    machines,
    jobs,
    hours,
    queue: (try cluster.queue_for(machines, hours * 60)).name,
    forecast,
    efficiency_percent: model.efficiency(trials, setup, cluster.fewest_machines()),
  }
}

data Split { jobs: Jobs, forecast: Forecast }

// Returns the fewest jobs that leave time to spare in `most_hours`, or else the shortest. Those
// needn't be the most jobs, since a restart may cost more than splitting saves.
fn best_split(
  problem: Problem,
  trials: [Trial],
  model: Model,
  machines: Machines,
  most_hours: Int,
) -> Split? {
  claim if result is some(it) {
    job_forecast(problem, trials, model, machines, it.jobs) == it.forecast
  }

  claim every jobs in 1..problem.max_jobs() + 1 {
    if job_forecast(problem, trials, model, machines, jobs) is some(other) {
      is_tight = wanted_seconds(trials, machines, other) > most_hours * 3600
      result is some(it)
        and if wanted_seconds(trials, machines, it.forecast) <= most_hours * 3600 {
          jobs >= it.jobs or is_tight
        } else {
          it.forecast.seconds <= other.seconds and is_tight
        }
    }
  }

  var shortest: Split? = none
  for jobs in 1..problem.max_jobs() + 1 {
    invariant every fewer in 1..jobs {
      if job_forecast(problem, trials, model, machines, fewer) is some(other) {
        wanted_seconds(trials, machines, other) > most_hours * 3600
          and shortest is some(it)
          and it.forecast.seconds <= other.seconds
      }
    }

    forecast = job_forecast(problem, trials, model, machines, jobs) else continue
    split = Split { jobs, forecast }
    if wanted_seconds(trials, machines, forecast) <= most_hours * 3600 { return split }
    if shortest is not some(best) or forecast.seconds <= best.forecast.seconds { shortest = split }
  }

  shortest
}

// Returns the forecast for each of this many jobs, or none if the run can't be split that way.
fn job_forecast(
  problem: Problem,
  trials: [Trial],
  model: Model,
  machines: Machines,
  jobs: Jobs,
) -> Forecast? {
  spec steps = problem.steps_per_job(jobs)
  claim if jobs <= (problem.stepping?.max_jobs else 1)
      and problem.steps() - (jobs - 1) * steps >= 1 {
    restart_seconds = if jobs == 1 { 0 } else { problem.stepping?.restart_seconds else 0 }
    result == model.forecast(trials, Setup { machines, size: problem.size, steps }, restart_seconds)
  } else {
    result is none
  }

  if not problem.splits_into(jobs) { return none }
  model.forecast(trials, problem.job(machines, jobs), problem.restart_seconds(jobs))
}
