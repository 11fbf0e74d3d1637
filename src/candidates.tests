// Whole experiments on made-up programs, whose true times are known.
import codec
import random
import sha256
import ./advice { Request }
import ./programs { any_program_with_buffers, full_size, Program }
import ./samples { sample_cluster }
import ./study { Study }

fn Study.request(self) -> Request? {
  if @stage is :ended(_, :recommended(it)) { it.request } else { none }
}

test "a program that scales badly gets few machines, and one that scales well gets many" {
  poor = Program { work: 150_000.0, serial_share: 0.1 }.study(
    smallest_size: 1,
    cluster: sample_cluster(),
  )
  expect poor.request()?.machines == 4

  good = Program { work: 1_500_000.0, serial_share: 0.0005 }.study(
    smallest_size: 1,
    cluster: sample_cluster(),
  )
  expect good.request() is some(request) and request.machines >= 128
}

test "a program that needs much memory gets the machines that hold it" {
  program = Program { work: 100_000.0, serial_share: 0.1, shared_mb: 1_500_000.0 }
  expect program.study(smallest_size: 1, cluster: sample_cluster()).request()?.machines == 32
}

test "a problem that can't be made smaller is tried on more machines" {
  cluster = Cluster { ..sample_cluster(), trial_budget: 20_000 }
  program = Program { work: 20_000.0, serial_share: 0.02 }
  run = program.study(smallest_size: full_size, cluster: cluster)
  expect run.request() is some(request) and request.machines == 8 and request.hours == 1
}

test "it crosses a wide gap between machine counts" {
  cluster = Cluster { ..sample_cluster(), machine_counts: [1, 64] }
  run = Program { work: 150_000.0 }.study(smallest_size: 1, cluster: cluster)
  expect run.request()?.machines == 64
}

test "it stops when there's little left to learn, however large the budget is" {
  cluster = Cluster { ..sample_cluster(), trial_budget: 1_000_000_000 }
  run = Program { work: 600_000.0, serial_share: 0.01 }.study(smallest_size: 1, cluster: cluster)
  expect run.stage is :ended(:no_useful_trial, _) and run.trials.size <= 12
  expect run.trials.sum(trial => trial.cost()) < 5000  // Half of what the job takes.
}

// The fit and the search also serve studies with steps, and work on those mustn't show here.
test "studies without steps keep their trials and requests" {
  var answers = ""
  for seed in 0..200 {
    var rng = random.new(u64(seed))
    program = any_program_with_buffers(edit rng)
    run = program.study(smallest_size: 1, cluster: sample_cluster(), rng: rng)
    for tried in run.trials {
      answers.add("{tried.setup().machines} {tried.setup().size} {tried.proposal.minutes}, ")
    }

    if run.request() is some(it) {
      answers.add("{it.machines} {it.hours} {it.efficiency_percent} {it.forecast}\n")
    }
  }

  expect codec.hex(sha256.sha256(answers))
    == "7381016c70d8dfc9b92f115302dc8b393e0821b2378760979dc2d69feb4f56ad"
}
