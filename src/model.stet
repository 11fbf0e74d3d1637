// What a study's trials say about the time and memory of any setup.
import ./cluster { Cluster, Machines }
import ./curve { Curve, Leaning, Point }
import ./estimate { Estimate }
import ./memory_rules { enough_memory_for, most_memory_used }
import ./problem { RestartSeconds }
import ./time_rules { enough_time_for, minutes_too_few, most_seconds_used }
import ./trial { Setup, Trial }

pub type Model {
  pub readonly time: Estimate,          // in seconds
  pub readonly memory: Estimate,        // in megabytes on each machine
  pub readonly rests_on_timeout: Bool,  // A timeout lasted longer than the finished runs predict.
}

// What the trials have shown about one quantity: the values that were measured, and those that it's
// only known to exceed.
data Evidence { measured: List<Point> = [], floors: List<Point> = [] }

// Returns none until a trial has finished.
pub fn fit(cluster: Cluster, trials: [Trial]) -> Model? {
  claim (result is not none) == trials.any(trial => trial.is_finished())

  // Each curve is given its own measurements as measurements, and its own floors as floors.
  claim if result is some(model) {
    time = evidence_of_time(trials)
    identical(model.time, Estimate(time.measured, time.floors))
      and model.rests_on_timeout == not curve.fit(time.measured, []).clears(time.floors)
  }

  // So unless a timeout outlasted the finished runs' curve, it's as if there had been none.
  claim if result is some(model) and not model.rests_on_timeout {
    identical(model.time, Estimate(evidence_of_time(trials).measured, []))
  }

  claim if result is some(model) {
    memory = evidence_of_memory(cluster, trials)
    identical(model.memory, Estimate(memory.measured, memory.floors))
  }

  times = evidence_of_time(trials)
  if times.measured.is_empty() { return none }

  memories = evidence_of_memory(cluster, trials)
  Model {
    time: Estimate(times.measured, times.floors),
    memory: Estimate(memories.measured, memories.floors),
    rests_on_timeout: not find_outlasting_timeouts(trials).is_empty(),
  }
}

// Returns the positions of the timeouts that lasted longer than the finished runs predict.
pub fn find_outlasting_timeouts(trials: [Trial]) -> List<Int> {
  require trials.any(trial => trial.is_finished())
  spec time = evidence_of_time(trials)
  claim result.is_empty() == curve.fit(time.measured, []).clears(time.floors)

  var found = List<Int>()
  if not trials.any(trial => trial.outcome is :timed_out) { return found }

  plain = curve.fit(evidence_of_time(trials).measured, [])
  for at, trial in trials {
    invariant found.is_empty() == every earlier in trials[..at] {
      if floor_of_time(earlier) is some(floor) { plain.at(floor.setup) >= F64(floor.value) }
    }

    if trial.outcome is :timed_out and not plain.clears([time_limit_of(trial)]) { found.push(at) }
  }

  found
}

fn time_limit_of(trial: Trial) -> Point {
  Point { setup: trial.setup(), value: trial.proposal.minutes * 60 }
}

// Returns another curve that could explain the trials' times.
pub fn time_curve(trials: [Trial], leaning: Leaning) -> Curve {
  times = evidence_of_time(trials)
  curve.fit(times.measured, times.floors, leaning)
}

// Returns this model, but taking as much of the memory to be fixed as the trials allow.
pub fn Model.with_flat_memory(self, cluster: Cluster, trials: [Trial]) -> Model {
  memories = evidence_of_memory(cluster, trials)
  Model { ..self, memory: Estimate(memories.measured, memories.floors, curve.flat) }
}

// Returns whether a curve on which `setup` fills a machine would explain the trials about as well.
// Unlike the doubt, this sees memory that may grow much faster than it seems to.
pub fn Model.could_lack_memory(self, cluster: Cluster, trials: [Trial], setup: Setup) -> Bool {
  memories = evidence_of_memory(cluster, trials)
  full = Point { setup: without_steps(setup), value: cluster.memory_mb }
  @memory.curve.could_reach(full, memories.measured, memories.floors)
}

fn evidence_of_time(trials: [Trial]) -> Evidence {
  // Only a run that finished is a measurement.
  claim result.measured.size == trials.count(trial => trial.is_finished())
  claim every point in result.measured {
    any trial in trials {
      trial.outcome is :finished(usage)
        and point.setup == trial.setup()
        and point.value == usage.seconds
    }
  }

  // Every run that finished is one, and every timeout is a floor at its own limit. Nothing else is.
  claim result.measured == trials.filter_map(trial => measured_time(trial))
  claim result.floors == trials.filter_map(trial => floor_of_time(trial))

  var evidence = Evidence {}
  for trial in trials {
    setup = trial.setup()
    match trial.outcome {
      :finished(usage) => evidence.measured.push(Point { setup, value: usage.seconds })
      :timed_out => evidence.floors.push(time_limit_of(trial))
      :out_of_memory(_) | :crashed(_) => {}
    }
  }

  evidence
}

fn evidence_of_memory(cluster: Cluster, trials: [Trial]) -> Evidence {
  // Every run that finished is a measurement, and every one that ran out of memory is a floor at a
  // whole machine's. Nothing else is.
  claim result.measured == trials.filter_map(trial => measured_memory(trial))
  claim result.floors == trials.filter_map(trial => floor_of_memory(cluster, trial))

  var evidence = Evidence {}
  for trial in trials {
    setup = without_steps(trial.setup())
    match trial.outcome {
      :finished(usage) => evidence.measured.push(Point { setup, value: usage.memory_mb })
      :out_of_memory(_) => evidence.floors.push(Point { setup, value: cluster.memory_mb })
      :timed_out | :crashed(_) => {}
    }
  }

  evidence
}

pub fn Model.memory_at(self, setup: Setup) -> F64 { @memory.at(without_steps(setup)) }

// Memory ignores steps, so its curve is only ever given one.
fn without_steps(setup: Setup) -> Setup { Setup { ..setup, steps: 1 } }

spec fn measured_time(trial: Trial) -> Point? {
  :finished(usage) = trial.outcome else return none
  Point { setup: trial.proposal.setup, value: usage.seconds }
}

spec fn floor_of_time(trial: Trial) -> Point? {
  if trial.outcome is not :timed_out { return none }
  Point { setup: trial.proposal.setup, value: 60 * trial.proposal.minutes }
}

spec fn measured_memory(trial: Trial) -> Point? {
  :finished(usage) = trial.outcome else return none
  Point { setup: Setup { ..trial.proposal.setup, steps: 1 }, value: usage.memory_mb }
}

spec fn floor_of_memory(cluster: Cluster, trial: Trial) -> Point? {
  if trial.outcome is not :out_of_memory(_) { return none }
  Point { setup: Setup { ..trial.proposal.setup, steps: 1 }, value: cluster.memory_mb }
}

// A run takes whole seconds and megabytes. The `safe` values leave room for the model's doubt.
pub data Forecast { seconds: Int, safe_seconds: Int, memory_mb: Int, safe_memory_mb: Int }

// Returns none if a value is so large that no cluster could run the setup.
pub fn Model.forecast(
  self,
  trials: [Trial],
  setup: Setup,
  restart_seconds: RestartSeconds = 0,
) -> Forecast? {
  claim if result is some(it) {
    minutes_too_few(trials, setup) * 60 < it.seconds <= it.safe_seconds <= beyond_any_cluster
  }

  // Each value is read off its own curve, unless the runs on as many machines show otherwise.
  claim if result is some(it) {
    whole_up_to(@time.at(setup), enough_time_for(trials, setup)) is some(seconds)
      and it.seconds - restart_seconds == max(
        max(seconds, most_seconds_used(trials, setup)),
        minutes_too_few(trials, setup) * 60 + 1,
      )
      and whole_up_to(@memory.at(Setup { ..setup, steps: 1 }), enough_memory_for(trials, setup))
        is some(memory_mb)
      and it.memory_mb == max(memory_mb, most_memory_used(trials, setup))
  }

  // Nobody is told to expect less than the same machines have used on a problem no larger.
  claim if result is some(it) {
    every trial in trials {
      tried = trial.proposal.setup
      if trial.outcome is :finished(usage)
          and tried.machines == setup.machines
          and tried.size <= setup.size {
        it.memory_mb >= usage.memory_mb
          and (it.seconds >= usage.seconds or tried.steps > setup.steps)
      }
    }
  }

  // The margins under "The request" in NOTES.md.
  claim if result is some(it) {
    115 * it.seconds <= 100 * it.safe_seconds <= 200 * it.seconds
      and 105 * it.memory_mb <= 100 * it.safe_memory_mb <= 200 * it.memory_mb
  }

  // The curve is a compromise between the runs, so it can contradict what one of them has shown.
  seconds = (try @whole_seconds(trials, setup)) + restart_seconds
  memory_mb = max(
    try whole_up_to(@memory.at(without_steps(setup)), enough_memory_for(trials, setup)),
    most_memory_used(trials, setup),
  )
  Forecast {
    seconds,
    safe_seconds: try with_margin(seconds, @time.doubt(setup), 15),
    memory_mb,
    safe_memory_mb: try with_margin(memory_mb, @memory.doubt(without_steps(setup)), 5),
  }
}

// The curve's time, kept within what the runs on as many machines have shown. A forecast needs it
// in whole seconds, which claims can reason about, and has none if no cluster could run the setup.
fn Model.whole_seconds(self, trials: [Trial], setup: Setup) -> Int? {
  seconds = try whole_up_to(@time.at(setup), enough_time_for(trials, setup))
  max(seconds, least_seconds(trials, setup))
}

// The same time, but unrounded and with no limit. An efficiency needs this, since it compares with
// an unsplit run on the fewest machines, which may be far too long to have a forecast.
fn Model.bounded_seconds(self, trials: [Trial], setup: Setup) -> F64 {
  var seconds = @time.at(setup)
  if enough_time_for(trials, setup) is some(enough) { seconds = min(seconds, F64(enough)) }
  max(seconds, F64(least_seconds(trials, setup)))
}

fn least_seconds(trials: [Trial], setup: Setup) -> Int {
  max(most_seconds_used(trials, setup), minutes_too_few(trials, setup) * 60 + 1)
}

const beyond_any_cluster = 1_000_000_000_000

fn whole(amount: F64) -> Int? {
  claim if result is some(number) { 1 <= number <= beyond_any_cluster }

  amount.round().to_int(1, beyond_any_cluster)
}

fn whole_up_to(amount: F64, limit: Int?) -> Int? {
  most = limit else return whole(amount)
  min(whole(amount) else most, most)
}

// Allows for two standard deviations. The margin stops at double, since past that a warning serves
// the researcher better than a request that's mostly waste.
fn with_margin(amount: Int, doubt: F64, least_percent: Percent) -> Int? {
  require amount >= 1
  claim if result is some(safe) { amount <= safe <= max(amount, beyond_any_cluster) }
  claim if result is some(safe) { (100 + least_percent) * amount <= 100 * safe <= 200 * amount }

  factor = (2.0 * doubt).exp().clamp(1.0, 2.0)
  wanted = try whole_up_to(F64(amount) * factor, 2 * amount)
  safe = max(wanted, (amount * (100 + least_percent)).ceil_div(100))
  if safe <= beyond_any_cluster { safe } else { none }
}

pub type Percent = Int where 0 <= it <= 100

// Returns the machine time that the problem would take on `baseline` machines, as a share of what
// it takes on `setup`'s.
pub fn Model.efficiency(self, trials: [Trial], setup: Setup, baseline: Machines) -> Percent {
  if setup.machines == baseline { return 100 }

  base_seconds = @bounded_seconds(trials, Setup { ..setup, machines: baseline })
  seconds = @bounded_seconds(trials, setup).round()
  share = base_seconds * F64(baseline) / (seconds * F64(setup.machines))

  // Rounding, or a slow run on the baseline, can put the share over 1.
  (share * 100.0).round().to_int_clamped(0, 100)
}
