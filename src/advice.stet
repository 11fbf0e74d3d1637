// Choosing what to request for the full problem.
import ./cluster { Cluster, Machines, Name }
import ./model { Forecast, Model, Percent }
import ./problem { Problem }
import ./trial {
  is_ruled_out_by_memory, lacks_memory, outlasts_earlier_runs, ran_out_of_memory, Setup, Trial,
}

pub type Hours = Int where 1 <= it <= 8760

// One way to run the full problem.
pub data Request {
  machines: Machines,
  hours: Hours,
  queue: Name,
  forecast: Forecast,
  efficiency_percent: Percent,
}

pub fn Request.has_spare_time(self) -> Bool { @forecast.safe_seconds <= @hours * 3600 }

pub fn Request.has_spare_memory(self, cluster: Cluster) -> Bool {
  @forecast.safe_memory_mb <= cluster.memory_mb
}

// The rules that every request has to follow.
pub spec fn Request.is_sound(self, cluster: Cluster, problem: Problem, trials: [Trial]) -> Bool {
  setup = Setup { machines: @machines, size: problem.size }
  cluster.allows(@queue, @machines, @hours * 60)
    and not ran_out_of_memory(trials, setup)
    and outlasts_earlier_runs(trials, setup, @hours * 60)
    and @forecast.seconds <= @hours * 3600
    and @forecast.memory_mb <= cluster.memory_mb
}

// Returns none if the full problem isn't expected to fit on any number of machines.
pub fn choose(cluster: Cluster, problem: Problem, trials: [Trial], model: Model) -> Request? {
  claim if result is some(request) { request.is_sound(cluster, problem, trials) }
  claim if result is some(request) {
    not is_ruled_out_by_memory(trials, Setup { machines: request.machines, size: problem.size })
  }

  most_tried = trial.most_machines_finished(trials)
  requests(cluster, problem, trials, model)
    .min_by(request => rank(cluster, problem, trials, request, most_tried))
}

// Returns the number of machines that `choose` would give, if every number had been tried.
pub fn ideal_machines(
  cluster: Cluster,
  problem: Problem,
  trials: [Trial],
  model: Model,
) -> Machines? {
  all = requests(cluster, problem, trials, model)
  all.min_by(
    request => rank(cluster, problem, trials, request, most_tried: request.machines)
  )?.machines
}

// A request may have this many times the machines of any finished trial, before it's a last resort.
pub const machine_reach = 2

// The lowest rank is the best. A job that dies wastes all that it used, so the risks of that come
// first. Then more machines are only worth asking for if they're used well, a trial has come near
// that many, and they save an hour.
fn rank(
  cluster: Cluster,
  problem: Problem,
  trials: [Trial],
  request: Request,
  most_tried: Int,
) -> (Int, Bool, Int, Int) {
  risks = [
    not request.has_spare_time(),
    not request.has_spare_memory(cluster),
    trial.keeps_crashing_on(trials, request.machines),
  ]

  is_justified = request.efficiency_percent >= problem.min_efficiency_percent
    and request.machines <= machine_reach * most_tried

  (
    risks.count(applies => applies),
    not is_justified,
    if is_justified { request.hours } else { 0 },
    request.machines,
  )
}

fn requests(cluster: Cluster, problem: Problem, trials: [Trial], model: Model) -> List<Request> {
  claim every request in result { request.is_sound(cluster, problem, trials) }

  cluster.machine_counts.filter_map(
    machines => request_on(cluster, problem, trials, model, machines)
  )
}

fn request_on(
  cluster: Cluster,
  problem: Problem,
  trials: [Trial],
  model: Model,
  machines: Machines,
) -> Request? {
  claim if result is some(request) {
    request.machines == machines
      and (if cluster.machine_counts.has(machines) { request.is_sound(cluster, problem, trials) })
  }

  setup = Setup { machines, size: problem.size }
  if lacks_memory(trials, setup) { return none }

  forecast = try model.forecast(trials, setup)
  most_hours = (try cluster.longest_job(machines)) / 60
  if forecast.memory_mb > cluster.memory_mb or forecast.seconds > most_hours * 3600 { return none }

  hours = min(forecast.safe_seconds.ceil_div(3600), most_hours)
  Request {
    machines,
    hours,
    queue: (try cluster.queue_for(machines, hours * 60)).name,
    forecast,
    efficiency_percent: model.efficiency(
      trials,
      setup,
      forecast.seconds,
      cluster.fewest_machines(),
    ),
  }
}
