import ./samples { sample_cluster }

test "a job goes to the shortest queue that accepts it" {
  cluster = sample_cluster()
  expect cluster.queue_for(8, 30)?.name == "debug"
  expect cluster.queue_for(8, 31)?.name == "normal"
  expect cluster.queue_for(64, 720)?.name == "wide"
  expect cluster.queue_for(64, 721)?.name == "normal"
  expect cluster.queue_for(65, 721) is none
  expect cluster.queue_for(257, 1) is none
}

test "the longest job depends on the number of machines" {
  cluster = sample_cluster()
  expect cluster.longest_job(64) == 2880
  expect cluster.longest_job(128) == 720
  expect cluster.longest_job(512) is none
}

test "a cluster that can't be used has a mistake" {
  good = sample_cluster()
  expect good.mistake() is none
  expect Cluster { ..good, machine_counts: [4, 1, 2] }.mistake() is none
  expect Cluster { ..good, machine_counts: [4, 1, 4] }.mistake() is not none
  expect Cluster { ..good, machine_counts: [1, 512] }.mistake() is not none
  expect Cluster { ..good, queues: good.queues + [good.queues[0]] }.mistake() is not none
  expect Cluster { ..good, machine_counts: [1], queues: [good.queues[0]] }.mistake() is not none
  expect Cluster { ..good, machine_counts: [4], trial_budget: 3 }.mistake() is not none
  expect Cluster { ..good, machine_counts: [4], trial_budget: 4 }.mistake() is none
}
