import ./cluster { Queue }
import ./samples { crashed, finished, out_of_memory, sample_cluster, sample_problem, timed_out }

// Returns the next trial's machines, size and minutes.
fn next(trials: [Trial], cluster: Cluster = sample_cluster()) -> (Int, Int, Int)? {
  :run(proposal) = next_step(cluster, problem(), trials) else return none
  (proposal.setup.machines, proposal.setup.size, proposal.minutes)
}

fn problem() -> Problem { Problem { ..sample_problem(1_024_000), smallest_size: 100 } }

fn with_budget(trial_budget: cluster.Budget) -> Cluster {
  Cluster { ..sample_cluster(), trial_budget }
}

test "the first trial is a small problem on the fewest machines" {
  expect next_step(sample_cluster(), problem(), [])
    == :run(Proposal { setup: Setup { machines: 1, size: 1000 }, minutes: 30, queue: "debug" })
}

test "a small budget shortens the first trial" {
  expect next([], with_budget(200)) == (1, 1000, 10)
  expect next([], with_budget(1)) == (1, 1000, 1)
}

test "after a timeout, it tries a smaller problem for longer" {
  expect next([timed_out(1, 1000, 30)]) == (1, 125, 60)
  expect next([timed_out(1, 1000, 30), timed_out(1, 125, 60)]) == (1, 100, 120)
  expect next([timed_out(1, 100, 120)]) == (1, 100, 480)
}

test "once the queue has no more time, it adds machines" {
  queues = [Queue { name: "short", max_machines: 256, max_minutes: 60 }]
  expect next([timed_out(1, 100, 60)], Cluster { ..sample_cluster(), queues }) == (2, 100, 60)
}

test "after running out of memory, it tries a smaller problem, and then twice the machines" {
  expect next([out_of_memory(1, 1000)]) == (1, 125, 30)

  dense = Cluster { ..sample_cluster(), machine_counts: [7, 6, 5, 4, 3, 2, 1] }
  expect next([out_of_memory(2, 100)], dense) == (4, 100, 30)
  expect next([out_of_memory(4, 100)], dense) == (7, 100, 30)
  expect next_step(dense, problem(), [out_of_memory(7, 100)]) == :end(:no_useful_trial)
}

test "a setup that crashes is tried once more, and four crashes in a row end the study" {
  (one, two) = (crashed(1, 1000), crashed(2, 1000))
  expect next([one]) == (1, 1000, 30)
  expect next([one, one]) == (2, 1000, 30)
  expect next([crashed(1, 500), one]) == (2, 1000, 30)
  expect next_step(sample_cluster(), problem(), [one, one, two, two]) == :end(:keeps_crashing)
}

// At this rate, the full problem would lack memory on under 16 machines.
fn small_run() -> Trial { finished(1, 1000, 100, 500) }

fn four_crashes() -> List<Trial> {
  [crashed(4, 4000), crashed(4, 4000), crashed(2, 4000), crashed(2, 4000)]
}

test "after four crashes, it only goes back if she'd have suspect machines or no request" {
  expect next([small_run()] + four_crashes())?.0 == 1
  expect next([finished(1, 1000, 100, 20_000)] + four_crashes())?.0 == 1
  expect next_step(sample_cluster(), problem(), [finished(1, 1000, 100, 5)] + four_crashes())
    == :end(:keeps_crashing)
}

test "it doesn't go back twice in a row, to suspect machines, or past the budget" {
  (trials, crash) = ([small_run()] + four_crashes(), crashed(1, 4000))
  expect next_step(sample_cluster(), problem(), trials + [crash]) == :end(:keeps_crashing)
  expect next_step(sample_cluster(), problem(), trials[..3] + [crash, crash])
    == :end(:keeps_crashing)
  expect next_step(with_budget(2), problem(), trials) == :end(:keeps_crashing)
}

test "a trial goes to suspect machines only if no others will do" {
  trials = [out_of_memory(2, 100), crashed(4, 100), crashed(4, 100)]
  expect next(trials, Cluster { ..sample_cluster(), machine_counts: [2, 3, 4, 8] })?.0 == 3
  expect next(trials, Cluster { ..sample_cluster(), machine_counts: [2, 4, 8, 16] })?.0 == 8
}

test "a trial may take the last machine minute, and no more" {
  trials = [timed_out(1, 100, 10)]
  expect next(trials, with_budget(30)) == (1, 100, 20)
  expect next_step(with_budget(29), problem(), trials) == :end(:budget_spent)
}

test "there's a limit on the number of trials" {
  trials = List.filled(max_trials, timed_out(1, 100, 1))
  expect next(trials[1..]) is not none
  expect next_step(sample_cluster(), problem(), trials) == :end(:trial_limit)
}

fn one_machine(trial_budget: cluster.Budget = 5000) -> Cluster {
  Cluster { ..with_budget(trial_budget), machine_counts: [1] }
}

// Twice this size is expected to lack memory.
fn heavy_run() -> Trial { finished(1, 100, 50, 60_000) }

test "a trial that's risked has to fit the budget and a queue" {
  expect next([heavy_run()], one_machine()) == (1, 200, 15)
  expect next([heavy_run()], one_machine(6)) == (1, 200, 5)
  expect next([heavy_run()], one_machine(5)) == (1, 125, 2)
  expect next_step(one_machine(2), problem(), [heavy_run()]) == :end(:budget_spent)

  queues = [Queue { name: "short", max_machines: 1, max_minutes: 60 }]
  expect next([finished(1, 100, 2400, 60_000)], Cluster { ..one_machine(), queues }) is none
}

test "a trial that's risked doesn't repeat a lack of memory, two crashes or a timeout's limit" {
  expect next([heavy_run(), out_of_memory(1, 200)], one_machine())?.1 == 125
  expect next([heavy_run(), out_of_memory(1, 125)], one_machine()) is none
  expect next([heavy_run(), crashed(1, 200)], one_machine())?.1 == 200
  expect next([heavy_run(), crashed(1, 200), crashed(1, 200)], one_machine())?.1 == 125
  expect next([heavy_run(), timed_out(1, 200, 15)], one_machine()) is some((1, 200, minutes))
    and minutes > 15
}

// Of the usual sizes, 125 would teach too little, and 250 would take too long.
test "no trial is risked for a problem that only time rules out" {
  small = Problem { ..problem(), smallest_size: 124 }
  expect next_step(one_machine(), small, [finished(1, 124, 5000, 500)]) == :end(:no_useful_trial)
  expect next_step(one_machine(), small, [finished(1, 124, 5000, 40_000)]) is :run(proposal)
    and proposal.setup.size == 248
}

// Memory that's all shared and memory that's all fixed would both give these.
fn alike_runs() -> List<Trial> { [finished(1, 100, 5, 40_000), finished(2, 200, 5, 40_000)] }

fn two_machines() -> Cluster { Cluster { ..sample_cluster(), machine_counts: [1, 2] } }

test "memory is tested by a trial that's expected to fit, if one is allowed" {
  expect next(alike_runs(), two_machines()) is some((2, 100 | 125 | 250, _))
}

test "otherwise a trial is risked, though the finished ones have several sizes" {
  trials: List<Trial> = [finished(1, 100, 5, 60_000), finished(1, 125, 6, 60_000)]
  expect next(trials, one_machine())?.1 == 250
  expect next(trials + [out_of_memory(1, 250)], one_machine()) is none
}

test "memory isn't tested once the trials show that it grows too much" {
  trials = alike_runs() + [finished(2, 100, 3, 20_000), finished(2, 250, 6, 50_000)]
  expect next_step(two_machines(), problem(), trials) == :end(:no_useful_trial)
}
