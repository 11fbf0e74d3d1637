// What support staff say about a supercomputer. The upper bounds here are far past any real one,
// and keep every cost well inside an Int.
import error
import json { Json }

pub type Name = Text
  where 1 <= it.size <= 64 and it.bytes.all(is_name_byte),
    "must be 1 to 64 lower-case letters, digits, hyphens or underscores"

fn is_name_byte(byte: u8) -> Bool { byte is 'a'..='z' | '0'..='9' | '-' | '_' }

pub type Machines = Int where 1 <= it <= 1_000_000
pub type Minutes = Int where 1 <= it <= 525_600
pub type Megabytes = Int where 1 <= it <= 1_000_000_000

// In machine minutes.
pub type Budget = Int where 1 <= it <= 1_000_000_000_000

pub data Queue {
  name: Name,
  min_machines: Machines = 1,
  max_machines: Machines,
  max_minutes: Minutes,
} where min_machines <= max_machines, "min_machines can't be over max_machines"

pub fn Queue.accepts(self, machines: Int, minutes: Int) -> Bool {
  @min_machines <= machines <= @max_machines and minutes <= @max_minutes
}

pub type MachineCounts = List<Machines> where 1 <= it.size <= 200, "must have 1 to 200 numbers"
pub type Queues = List<Queue> where 1 <= it.size <= 50, "must have 1 to 50 queues"

// A set of alike machines.
pub data Cluster {
  memory_mb: Megabytes,           // What a job can use on each machine.
  machine_counts: MachineCounts,  // The numbers of machines that a job may ask for.
  queues: Queues,
  trial_budget: Budget,  // What each study may spend.
}

pub Cluster is Json

// Returns what staff have to correct before the cluster can be used.
pub fn Cluster.mistake(self) -> error.Sentence? {
  claim if result is none { @can_start_a_study() }

  for at, machines in @machine_counts {
    if @machine_counts[..at].has(machines) { return "{machines} is in machine_counts twice" }
    if @longest_job(machines) is none { return "no queue takes a job on {machines} machines" }
  }

  for at, queue in @queues {
    if @queues[..at].any(other => other.name == queue.name) { return "two queues have one name" }
  }

  if not @machine_counts.any(machines => @queue_for(machines, 60) is not none) {
    return "no queue takes a job of an hour, which is the least that is recommended"
  }

  if @trial_budget < @fewest_machines() { return "trial_budget can't pay for a one-minute trial" }
  none
}

pub fn Cluster.fewest_machines(self) -> Machines {
  claim @machine_counts.has(result) and every machines in @machine_counts { result <= machines }

  @machine_counts.min() else panic("a cluster has at least one machine count")
}

pub fn Cluster.most_machines(self) -> Machines {
  @machine_counts.max() else panic("a cluster has at least one machine count")
}

// Returns the most minutes that any queue gives a job on this many machines.
pub fn Cluster.longest_job(self, machines: Int) -> Minutes? {
  claim (result is not none) == @takes(machines, 1)
  claim if result is some(longest) {
    @takes(machines, longest) and not @takes(machines, longest + 1)
  }

  @queues
    .filter(queue => queue.accepts(machines, 1))
    .max_by(queue => queue.max_minutes)?.max_minutes
}

// Of the queues that accept a job, returns the one with the shortest time limit, since it usually
// has the shortest wait.
pub fn Cluster.queue_for(self, machines: Int, minutes: Int) -> Queue? {
  claim (result is not none) == @queues.any(queue => queue.accepts(machines, minutes))
  claim if result is some(queue) { @queues.has(queue) and queue.accepts(machines, minutes) }
  claim if result is some(queue) { @is_shortest_for(queue.name, machines, minutes) }

  @queues.filter(queue => queue.accepts(machines, minutes)).min_by(queue => queue.max_minutes)
}

// For claims: the budget and a queue allow a one-minute trial.
pub spec fn Cluster.can_start_a_study(self) -> Bool {
  any machines in @machine_counts { machines <= @trial_budget and @takes(machines, 1) }
}

// For claims, so that they don't share a slip with `accepts`.
spec fn Queue.has_room_for(self, machines: Int, minutes: Int) -> Bool {
  @min_machines <= machines <= @max_machines and minutes <= @max_minutes
}

// For claims: some queue takes this job.
pub spec fn Cluster.takes(self, machines: Int, minutes: Int) -> Bool {
  any queue in @queues { queue.has_room_for(machines, minutes) }
}

// For claims: a queue of this name takes the job, and none with a shorter time limit does.
pub spec fn Cluster.is_shortest_for(self, queue_name: Str, machines: Int, minutes: Int) -> Bool {
  any queue in @queues {
    queue.name == queue_name and queue.has_room_for(machines, minutes) and every other in @queues {
      if other.has_room_for(machines, minutes) { queue.max_minutes <= other.max_minutes }
    }
  }
}

// The rule for every job that's proposed or recommended.
pub fn Cluster.allows(self, queue_name: Str, machines: Machines, minutes: Int) -> Bool {
  @machine_counts.has(machines) and @queues.any(queue => {
    queue.name == queue_name
      and queue.min_machines <= machines <= queue.max_machines
      and minutes <= queue.max_minutes
  })
}
