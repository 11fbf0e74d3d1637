// Values that several modules' tests start from.
import ./cluster { Cluster, Queue }

pub fn sample_cluster() -> Cluster {
  Cluster {
    memory_mb: 64_000,
    machine_counts: [1, 2, 4, 8, 16, 32, 64, 128, 256],
    queues: [
      Queue { name: "debug", max_machines: 8, max_minutes: 30 },
      Queue { name: "normal", max_machines: 64, max_minutes: 2880 },
      Queue { name: "wide", min_machines: 64, max_machines: 256, max_minutes: 720 },
    ],
    trial_budget: 5000,
  }
}
