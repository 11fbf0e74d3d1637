# Notes

## Rules that must always hold
1. A trial that I'm asked to run can't cost more than I have left, even if it runs to its limit.
2. I'm charged once for a trial, in whole machine minutes, and a result that I reported is never
   lost or changed.
3. A run that timed out only says that the job needs longer. It's never taken as the job's time.
4. I'm never told to try or to request a setup that already ran out of memory, whatever its steps.
5. Whatever I'm told to request, and whichever alternative I pick, the queue allows each job. The jobs
   together run every step exactly once, and none is empty.
6. If my recommendation or an alternative goes beyond the trials that finished, it says so.
7. Only I can see or change my studies, and only support staff can change a cluster.
8. Suspect machines are a last resort. A trial goes to them only if no useful one on others is allowed
   and can be paid for. I'm never told to request them while others fit, however tight or inefficient,
   even as an alternative, and never without a warning.
9. If 4 crashes in a row would leave me with suspect machines or no request, my study first goes back to
   a count that has finished a trial and isn't suspect, if a useful trial there is allowed and can be
   paid for. It ends if that one crashes too, and after any other outcome it goes on as usual.
10. My start-up is paid once for each job, and isn't scaled up with my steps, whether or not the
    machines share it. The limit is that if all my finished trials have the same steps, all their time
    is scaled up.
11. Looking at the alternatives changes nothing in my study, and costs none of my budget.
12. If one timeout alone costs me my request, I'm told which.

## Other rules that a user would notice
A *setup* is a number of machines and a size. In the rules about time and crashes, a run is *as large* as
another only if it has at least its size and at least its steps. The rules about memory ignore steps.

### Clusters, members and studies
- A cluster has one kind of machine, and at most 200 machine counts and 50 queues. A queue has to take
  each count. A job goes to the queue with the shortest time limit that takes it.
- A cluster's or a queue's name is 1 to 64 lower-case letters, digits, hyphens or underscores. Any
  other name in a path gets 404.
- A member whose name has an @ after its first character may run studies, but can't be staff, since the
  service can't confirm an e-mail address. Appointing or dismissing them gets 422, with
  `unconfirmed_address`. No route changes a name, so they need a second account.
- The last admin can delete their own account. Starting with a new `ADMIN_NAME` adds another.
- Anyone who can reach the service may sign up. Each study gets the whole of its cluster's trial budget,
  however many others its researcher has.
- A study keeps the cluster's limits and budget from when it was opened, even if staff change or
  remove the cluster.
- A title has 1 to 200 characters, and isn't blank. A study's field that's out of its range gets 400,
  naming the field. For the four fields about steps, a null is the same as leaving the field out. In a
  study without `steps`, `jobs` is 1, and all the other fields about steps are null.
- A result is final. Another one for the same trial gets 409. One that's over the trial's time limit
  or a machine's memory gets 422. Seconds and megabytes are whole numbers, and a finished run has at
  least 1 of each.
- Ending a study early withdraws its waiting trial, which isn't charged and can't be reported.
- If nothing fits, `ending.message` names the first memory failure without which the other trials would
  give a request, or else the first such timeout.

### Trials
- A study ends after 20 trials, after 4 crashes in a row (but see rule 9), or when no useful trial is
  allowed or can be paid for. It needn't spend its budget.
- Trials have the fewest steps until one has finished. Then other steps are favored, until one of those
  has finished too. A finished setup may be tried again with other steps.
- Once a trial has finished, later ones are expected to take at most two hours, or twice the quickest
  so far if that's more. A trial may be the full problem, if that's cheap enough.
- A trial counts as useful, whatever the full job costs, if it would tell fast growth from poor scaling.
  That's when a curve that favors each differs by about a fifth, both on it and on the full problem.

### Crashes
- A setup that crashed twice isn't proposed again with as many steps as either crash, or more. A number
  of machines that crashed twice and never finished isn't proposed at all.
- A machine count is *suspect* if it has two crashes, and no run as large as either finished on it. So is
  each count above such a one, unless a trial has finished on at least as many machines as that higher
  count.

### Memory
- Running out of memory reaches over one study, since the service can't tell that two are about the
  same program and input.
- Running out of memory also rules out fewer machines on that size or more. But if fewer machines
  have finished as large a problem, it rules out more machines instead. Neither rules out other
  machines for a size that they have finished.
- Memory is tested before it leaves a study with no request, or with suspect machines. A test has the
  fewest steps, and comes after every useful trial about time. Only a test may be *risked*, which means
  that it's expected to lack memory, and then only if there's no request, and at up to twice the size of
  a finished trial. Every other rule for trials applies to it. The tests come in this order:
  1. A second size, if there's no request, all the finished trials have one size under the full size,
     and a larger trial or the full problem is expected to lack only memory. It has twice that size, or
     less if the full size or another rule calls for it, and the fewest machines that are allowed.
  2. A trial that would show how much memory is fixed, if a count is expected to lack memory, but
     wouldn't if as much were fixed as the trials allow. If there's a request, that count mustn't be
     suspect. Such a trial is risked only if no safer one can run.

### Forecasts
- A job is expected to need at least what each run on its machines used, if that run was no larger.
  Otherwise it needs no more than the nearest run at least as large that finished there. For
  time, that's the nearest in size, and then in steps.
- If the finished runs already predict every timeout, the model of time is what it would be without them.
- Efficiency is relative to the cluster's smallest machine count, and compares unsplit runs of the full
  problem.

### The request
- A request is in whole hours. So a queue of under an hour is only used for trials, and a 70-minute
  job gets no request if the longest queue gives 90 minutes.
- Whatever the model says, a count fits if the full problem finished all its steps there, it never ran
  out of memory, and a queue gives whole hours that are enough for every run there.
- A request's margins are 15% to 100% more time than expected, and 5% to 100% more memory, by the model's doubt.
  Time to spare also means twice the limit of each trial that timed out on its machines, unless one as
  large has finished on them. That holds even if the trial had more steps than the job, so a short job may
  get more hours than it needs. If no queue gives time to spare, the job gets all that a queue gives.
- A request's jobs share its machines, hours and queue. Each has `steps` / `jobs` steps, rounded up, and
  the last has the rest. `fewest_steps` doesn't limit a job. Every rule for a request applies to each
  job, and its margin is a share of all its time, including the start-up and any `restart_seconds`.
- Each machine count gets the fewest jobs that leave time to spare. If no allowed split does, it gets the
  jobs that are expected to be quickest, or of those the ones with the fewest steps, provided that they're
  expected to fit. So she gets one unsplit job if a restart costs more than splitting saves, and allowing
  more jobs never costs her a request.
- The order of the counts begins with rule 8. Next come those with the fewest of three risks: too little
  spare time, too little spare memory, and two crashes of their own that make them suspect. Of those that
  reach the researcher's efficiency, and have at most twice the machines of a finished trial, she gets the
  one with the least jobs times hours, and then the fewest machines. If there are none, she gets the one
  with the fewest machines.
- Alternatives are worked out when they're asked for, from the study's own cluster and trials, and every
  rule for a request applies to them. A saved recommendation never changes, so one from an older model may
  not be in line with them. Its count is still the one that's left out, and still counts as fitting.
- Alternatives are listed with the fewest machines first, however tight or inefficient. There are none if
  there's no recommendation, and asking before the study has ended gets 409, with `not_ended`.

### Warnings
- A request is extrapolated unless the full size has finished in all three of these ways: on its machines,
  or on both fewer and more; on the cluster's smallest count; and with all its steps, on any count.
- A request with less than its margins has `tight_time` or `tight_memory`, and one that's under her
  efficiency has `low_efficiency`.
- The message of `rests_on_timeout` names each timeout that outlasted what the finished runs predict.
- `more_steps` is given exactly when no finished trial ran all the steps, however short the jobs are. If
  any trial of the full size finished, only those count. Its message gives the most steps that such a
  trial ran, and it makes the request extrapolated. The other four such warnings ignore steps.
- `crashed_in_trials` is given exactly when the request's count is suspect, or two trials on any
  machines crashed, and no run as large as either finished on any. Its message says which, or both.
- `uncertain_memory` is given if a curve on which the job fills a machine would explain the trials about as
  well as the best one. It's never given if the full size finished on those machines, or if the job is
  expected to need at most a twentieth of their memory. It doesn't affect which request is chosen.
- An alternative's `low_efficiency` message is about its own count. A recommendation's says that no
  safe setup near the trials reaches the efficiency.
