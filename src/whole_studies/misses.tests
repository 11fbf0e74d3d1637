// How far what a researcher is told is from the truth about a made-up program.
import ../programs { full_size, Program }
import ../study_view { RecommendationView }

pub data Miss {
  efficiency: F64,  // In points over the truth.
  time: F64,        // As a multiple of a job's true time.
  hours: F64,       // As a multiple of the whole hours that a job needs.
  memory: F64,      // As a multiple of the true memory.
  runs_out_of_memory: Bool,
}

// The machines of `aspen` and of `sample_cluster` both have this much.
const machine_mb = 64_000.0

pub fn Miss.new(program: Program, request: RecommendationView, restart_seconds: Int = 0) -> Miss {
  seconds = program.seconds(request.machines, full_size, request.steps_per_job else 1)
    + if request.jobs > 1 { F64(restart_seconds) } else { 0.0 }
  memory_mb = program.memory_mb(request.machines, full_size)
  Miss {
    efficiency: F64(request.expected_efficiency_percent)
      - 100.0 * program.efficiency(request.machines),
    time: F64(request.expected_seconds) / seconds,
    hours: F64(request.hours) / (seconds / 3600.0).ceil(),
    memory: F64(request.expected_memory_mb) / memory_mb,
    runs_out_of_memory: memory_mb > machine_mb,
  }
}

pub fn Miss.has_enough_hours(self) -> Bool { @hours >= 1.0 }
pub fn Miss.is_too_small(self) -> Bool { not @has_enough_hours() or @runs_out_of_memory }
pub fn Miss.is_too_long(self) -> Bool { @hours > 2.0 }
pub fn Miss.has_efficiency_within(self, points: F64) -> Bool { @efficiency.abs() <= points }

// The hours are enough and not too many, the time is within 25% of the truth, and the efficiency is
// within 15 points.
pub fn Miss.is_slight(self) -> Bool {
  @has_enough_hours()
    and not @is_too_long()
    and (@time - 1.0).abs() <= 0.25
    and @has_efficiency_within(15.0)
}
