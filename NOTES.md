# Notes

## Open questions
None.

## Rules that must always hold
1. A trial that I'm asked to run can't cost more than I have left, even if it runs to its limit.
2. I'm charged once for a trial, in whole machine minutes, and a result that I reported is never
   lost or changed.
3. A run that timed out only says that the job needs longer. It's never taken as the job's time.
4. I'm never told to try or to request a setup that already ran out of memory, whatever its steps.
5. Whatever I'm told to request, and whichever alternative I pick, the queue allows each job of it.
6. If my recommendation or an alternative goes beyond the trials that finished, it says so.
7. Only I can see or change my studies, and only support staff can change a cluster.
8. I'm never told to request suspect machines while others fit, even as an alternative, and never
   without a warning.
9. My jobs together run every step exactly once, and none is empty, whichever alternative I pick.
10. My start-up is paid once for each job, and isn't scaled up with my steps, whether or not the
    machines share it. The limit is that if all my finished trials have the same steps, all their time
    is scaled up.
11. If my study has no `steps`, nothing about steps or start-ups changes my trials or my request.
12. Looking at the alternatives changes nothing in my study, and costs none of my budget.
13. Crashes never end my study on suspect machines before it has gone back to ones that worked, if a
    useful trial can run there.
14. If one timeout alone costs me my request, I'm told which.

## Other rules that a user would notice
- Each study gets the whole of its cluster's trial budget, however many others its researcher has.
- Each machine pays for each minute that it began, so 61 seconds on 4 machines cost 8 machine minutes.
- A cluster has one kind of machine. Machines of another kind are entered as another cluster.
- A study keeps the cluster's limits and budget from when it was opened, even if staff change or
  remove the cluster. Staff can't see studies.
- A study may have `steps` (1 to 1,000,000,000), and only then `fewest_steps` (1 to `steps`), `max_jobs`
  (1 to 100) and `restart_seconds` (0 to 86,400). Anything else gets 400, naming the field. A null is
  the same as leaving the field out.
- A setup is a number of machines and a size. A trial has from `fewest_steps` to all the steps, and has
  the fewest until one has finished. Then other steps are favored, until one of those has finished too.
  A finished setup may be tried again with other steps.
- A run's time is a start-up plus the same time for each step. The machines may share any part of the
  start-up, and it may grow with the size or with the machines. While all finished trials have the
  same steps, none of their time counts as start-up.
- In the rules about time and crashes, a run is as large as another only if it has at least its size
  and at least its steps. Memory, and every rule about it, ignores steps.
- A result is final. Another one for the same trial gets 409. One that's over the trial's time limit
  or a machine's memory gets 422. Seconds and megabytes are whole numbers, and a finished run has at
  least 1 of each.
- Ending a study early withdraws its waiting trial, which isn't charged and can't be reported.
- A study ends after 20 trials, after 4 crashes in a row, or when no useful trial is allowed or can
  be paid for. It needn't spend its budget.
- But if 4 crashes in a row would leave suspect machines or no request, the study goes back to a count
  that has finished a trial and isn't suspect, if a useful trial there is allowed and can be paid for.
  It ends if that one crashes too, and after any other outcome it goes on as usual.
- A trial counts as useful, whatever the full job costs, if it would tell fast growth from poor scaling.
  That's when a curve that favors each differs by about a fifth, both on it and on the full problem.
- A trial goes to suspect machines only if no useful trial on others is allowed and can be paid for.
- Once a trial has finished, later ones are expected to take at most two hours, or twice the quickest
  so far if that's more, and to fit in memory. A trial may be the full problem, if that's cheap enough.
- But a trial is risked if nothing fits, no useful trial about time can run on machines that aren't
  suspect, all the finished trials have one size under the full size, and a larger trial or the full
  problem is expected to lack only memory. It has twice that size, or less if the full size or another
  rule for trials calls for it, and the fewest machines and steps that are allowed. Every rule but the
  one on expected memory applies to it.
- Memory is also tested before a study ends with no request, if a count is expected to lack memory, but
  wouldn't if as much were fixed as the trials allow. The same goes for a count that isn't suspect, if the
  request would be. The trial has the fewest steps, and is one whose memory would show which is right.
  It's risked only if there's no request and no safer one can run, and then has at most twice the size
  of a finished trial.
- Running out of memory reaches over one study, since the service can't tell that two are about the
  same program and input.
- Running out of memory also rules out fewer machines on that size or more. But if fewer machines
  have finished as large a problem, it rules out more machines instead. Neither rules out other
  machines for a size that they have finished.
- A job is expected to need at least what each run on its machines used, if that run was no larger.
  Otherwise it needs no more than the nearest run at least as large that finished there. For
  time, that's the nearest in size, and then in steps.
- A setup that crashed twice isn't proposed again with as many steps as either crash, or more. A number
  of machines that crashed twice and never finished isn't proposed at all.
- A machine count is suspect if it has two crashes, and no run as large as either finished on it. So is
  each count above such a one, unless a trial has finished on at least as many machines as that higher
  count.
- `crashed_in_trials` is given exactly when the request's count is suspect, or two trials on any
  machines crashed, and no run as large as either finished on any. Its message says which, or both.
- `more_steps` is given exactly when no finished trial ran all the steps, however short the jobs are. If
  any trial of the full size finished, only those count. Its message gives the most steps that such a
  trial ran, and it makes the request extrapolated. The other four such warnings ignore steps.
- Efficiency is relative to the cluster's smallest machine count, and compares unsplit runs of the full
  problem. So a request for more machines is extrapolated until the full size has finished on that
  count too.
- A request has at most `max_jobs` jobs, which share its machines, hours and queue. Each has `steps` /
  `jobs` steps, rounded up, and the last has the rest. `fewest_steps` doesn't limit a job.
- Every rule for a request applies to each job. A job's expected time has the start-up, and
  `restart_seconds` if there are several, and its spare time is a share of all that.
- Each machine count gets the fewest jobs that leave the usual spare time. If no allowed split does, it
  gets the jobs that are expected to be quickest, or of those the ones with the fewest steps, and
  `tight_time`, provided that they're expected to fit. So she gets one unsplit job if a restart costs
  more than splitting saves, and allowing more jobs never costs her a request.
- A request is in whole hours. So a queue of under an hour is only used for trials, and a 70-minute
  job gets no request if the longest queue gives 90 minutes.
- A request has 15% to 100% more time than expected, and 5% to 100% more memory, by the model's doubt.
  If it has less room than that, it's given with a warning.
- A request or an alternative has `uncertain_memory` if a curve on which it fills a machine would explain
  the trials about as well as the best one. It never has it if the full size finished on its machines,
  or if it's expected to need at most a twentieth of their memory. The warning doesn't affect which
  request is chosen.
- A request gives at least twice the limit of each trial that timed out on its machines, unless a trial
  at least as large has finished on them. If no queue gives that much in whole hours, it gets all that
  a queue gives, counts as having too little spare time, and has `tight_time`. That goes for each job,
  even if the trial had more steps than the job, so a short job may get more hours than it needs.
- A suspect count is recommended only if no other fits, however tight or inefficient. Within each of
  those two groups, a request is chosen among the setups with the fewest of three risks: too little
  spare time, too little spare memory, and two such crashes of their own. Of those that reach the
  researcher's efficiency, and have at most twice the machines of a finished trial, it's the one with
  the least jobs times hours, and then the fewest machines. If there are none, it's the one with the
  fewest machines.
- A study with a recommendation has an alternative on each of its other machine counts that has a
  request to give, however tight or inefficient. Every rule for a request applies to it, so suspect
  counts are listed only if the recommended count and all the others that fit are suspect too.
- Alternatives are worked out when they're asked for, from the study's own cluster and trials. A saved
  recommendation never changes, so one from an older model may not be in line with them. Its count
  is still the one that's left out, and a study that ended with none has no alternatives.
- An alternative's `low_efficiency` message is about its own count. A recommendation's says that no
  safe setup near the trials reaches the efficiency.
- A job goes to the queue with the shortest time limit that takes it.
- A cluster's or a queue's name is 1 to 64 lower-case letters, digits, hyphens or underscores. Any
  other name in a path gets 404.
- A cluster has at most 200 machine counts and 50 queues, and a queue has to take each count. A member
  has at most 1,000 studies. Anyone who can reach the service may sign up.
- A member may sign up with an e-mail address as their name, and run studies. But appointing or dismissing
  them gets 422, with `unconfirmed_address`. Any name with an @ after its first character is an address.
- The last admin can delete their own account. Starting with a new `ADMIN_NAME` adds another.
