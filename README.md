# Sizing a computing job

An HTTP service that tells a researcher how many machines and hours to request on a supercomputer.
It proposes one small trial at a time. She runs it and reports what happened, and the service refits
a scaling model before it chooses the next. It ends with a request, its expected efficiency, and a
warning wherever it had to extrapolate. It never runs a job itself.

## Running it

    stet build
    ADMIN_NAME=admin ADMIN_PASSWORD='a long password' tmp/main

It listens on `HOST`:`PORT` (127.0.0.1:8080), and keeps its data in the folder `DATA` (data/). If
it's reached by a domain name, list that in `HOSTS`.

## A walk through

Support staff enter a cluster. `memory_mb` is for each machine, and `trial_budget` is the machine
minutes that each study may spend.

    URL=127.0.0.1:8080
    field() { sed -E "s/.*\"$1\":\"([^\"]*)\".*/\1/"; }

    STAFF=$(curl -s $URL/login --json '{"name": "admin", "password": "a long password"}' | field token)
    curl -X PUT $URL/clusters/aspen --oauth2-bearer $STAFF --json '{
      "memory_mb": 64000, "machine_counts": [1, 2, 4, 8, 16, 32, 64], "trial_budget": 5000,
      "queues": [{"name": "debug", "max_machines": 8, "max_minutes": 30},
                 {"name": "normal", "min_machines": 1, "max_machines": 64, "max_minutes": 2880}]}'

A researcher signs up and describes her problem. `size` is in any unit that she can turn down for a
trial, such as cells or particles. `smallest_size` (1) and `min_efficiency_percent` (70) are optional.

    ANN=$(curl -s $URL/join --json '{"name": "ann", "password": "another long one"}' | field token)
    ID=$(curl -s $URL/studies --oauth2-bearer $ANN \
      --json '{"title": "Ocean", "cluster": "aspen", "size": 1000000, "smallest_size": 500}' | field id)
    curl $URL/studies/$ID --oauth2-bearer $ANN

The study has `"next_trial": {"number": 1, "machines": 1, "size": 976, "steps": null, "minutes": 30,
"queue": "debug", "max_cost": 30}`. She runs that, and reports it. The reply is the study, with its
next trial.

    curl -X PUT $URL/studies/$ID/trials/1/result --oauth2-bearer $ANN \
      --json '{"outcome": "finished", "seconds": 95, "memory_mb": 120}'

| `outcome` | Other fields | Minutes charged for each machine |
|-|-|-|
| `finished` | `seconds`, and `memory_mb`, the peak on the fullest machine | `seconds`, rounded up |
| `timed_out` | None | The trial's whole limit |
| `out_of_memory`, `crashed` | `seconds`, if it's known | `seconds` rounded up, or else the whole limit |

She goes on until `next_trial` is null, which takes about ten trials, or ends the study sooner:

    curl -X POST $URL/studies/$ID/finish --oauth2-bearer $ANN

`ending` then says why it ended. `recommendation` has the `machines`, `hours` and `queue` to request,
`expected_seconds`, `expected_memory_mb`, `expected_efficiency_percent`, `is_extrapolated`, and
`warnings`, each with a `code` and a `message`. It's null if no trial finished or nothing would fit.

If that many machines would be slow to come free, she can ask what to request on the other counts:

    curl $URL/studies/$ID/alternatives --oauth2-bearer $ANN

The reply is `{"alternatives": [...]}`, with the fewest machines first. Each entry has the fields of
`recommendation`, worked out for its own count, and one that's under her efficiency has `low_efficiency`.
A count is left out if the full problem isn't expected to fit on it, or if crashes have made it suspect
and other counts fit. One that's expected to fit has `uncertain_memory` if the trials can't show that it
does, and so may the recommendation. The list is empty if there's no recommendation, and a study that hasn't ended gets
409, with the code `not_ended`. Asking changes nothing, and costs none of her budget.

| Route | Who | What |
|-|-|-|
| `POST /join`, `POST /login` | Anyone | Get a token |
| `POST /logout`, `DELETE /me` | A member | End the session, or delete the account and its studies |
| `PUT`, `DELETE /staff/:name` | An admin | Appoint or dismiss support staff |
| `PUT`, `DELETE /clusters/:name` | Staff | Enter, replace or remove a cluster |
| `GET /clusters`, `GET /clusters/:name` | A member | Look clusters up |
| `POST /studies`, `GET /studies` | A member | Open a study, or list her own |
| `GET`, `DELETE /studies/:id` | Its owner | Show or delete it |
| `PUT /studies/:id/trials/:number/result` | Its owner | Report a trial. Sending it again is safe |
| `POST /studies/:id/finish` | Its owner | End it now |
| `GET /studies/:id/alternatives` | Its owner | Once it has ended, list the requests on other machine counts |
| `GET /healthz` | Anyone | See that the server is up |

Staff need a name that isn't an e-mail address, since the service can't confirm one. Appointing such a
member gets 422, with the code `unconfirmed_address`. No route changes a name, so they need a second account.

Lists take `?limit=` and `?from=`, which is the `next` of the page before.

## A run of many steps

If she has one mesh that can't be made smaller, she can give its `steps`, and trials run only a few.

| Optional field | Range | Default | What it is |
|-|-|-|-|
| `steps` | 1 to 1,000,000,000 | None | The steps of the full run. The other three need it |
| `fewest_steps` | 1 to `steps` | 1 | The least that a trial may have |
| `max_jobs` | 1 to 100 | 1 | How many jobs she'd run, each restarting from a checkpoint |
| `restart_seconds` | 0 to 86,400 | 0 | What checkpoints add to each job of a split run |

    curl $URL/studies --oauth2-bearer $ANN --json '{
      "title": "Mesh", "cluster": "aspen", "size": 1000000, "smallest_size": 1000000,
      "steps": 1000000, "max_jobs": 10, "restart_seconds": 300}'

Each trial now says how many `steps` to run, and she reports it as before. Say her program starts in 60
seconds, and a step takes 0.1 + 40 / machines. The first trial is 1 step on 1 machine, and the seventh
of eight is 2,048 steps on 64. The whole run would take 201 hours there, and no queue gives over 48. So
she gets:

    "machines": 64, "jobs": 5, "steps_per_job": 200000, "hours": 47, "queue": "normal",
    "expected_seconds": 145395

`hours` and `expected_seconds` are for one job, which truly takes 145,360 seconds. The last job runs
whatever steps are left. The warning `more_steps` says that no trial ran them all, and that the most
was 2,048. In a study without `steps`, `jobs` is 1, and all the other fields about steps are null.

**A program whose steps slow down, or use ever more memory, will fool the service.** It takes every
step to be like the first few, and memory to be the same for any number of them.

## How it decides

Time and memory are each fitted as work that's shared, work that isn't, a fixed part and a part that
grows with the machines (src/curve.stet). A timeout, or running out of memory, is a floor under the
curve, and runs on the same machines overrule it (src/model.stet). The next trial is the one that
would remove the most doubt about the likely request for its cost (src/candidates.stet), among those
that the rules allow (src/planner.stet). src/advice.stet chooses the request, and src/study.stet holds
it all together.

Few trials can leave very different curves that fit alike. So before a study ends, it also fits the time
leaning to fast growth and to poor scaling, and goes on while a trial would tell them apart. If she'd get
no request, or suspect machines, it does the same with memory that's as fixed as the trials allow.

With steps, that curve is the time of one step, and each job also has a start-up. That's fitted as a
part that the machines share evenly and a part that they don't, each of which may grow in proportion to
the size, and a part in proportion to the machines. While all finished trials have the same steps, none
of their time counts as start-up, so the search favors a trial with other steps. Each machine count
gets the fewest jobs that leave time to spare.

A timeout doesn't say how long the job needed. So a request gives twice the limit of a trial that timed
out on its machines, until one as large has finished there. Twice is still a guess. `expected_seconds`
can be just over the limit that was too short, and the job may take much longer.

The service can't tell a bad machine from a real lack of memory, and never retries a setup that ran
out. So one fluke can cost the whole request. If the other trials would give a request once one
`out_of_memory` result is left out, `ending.message` names that trial, with its machines and size, or
the first if several qualify. If it was a fluke, she can open a new study.

Nor can it tell a hang from a slow run, so one hung trial can cost the request, or make it many times too
long. If no memory failure qualifies, `ending.message` names a timeout in the same way. The message of
`rests_on_timeout` names each timeout that outlasted what the finished runs predict. If it hung, she can
open a new study.

## What's checked

### Proved
These rules are about what the service does with its forecasts. **That a forecast is right isn't proved,**
so a request can follow them all and still lack time or memory. Each rule is about one study's trials.

The budget and the results:
- A proposed trial fits what's left of the budget even if it runs to its limit, and the budget is never
  overspent. Each trial is charged as in the table of outcomes above.
- A report is accepted exactly when it repeats an earlier one, or is for the waiting trial and within
  its time limit and a machine's memory. One that's refused or repeated changes nothing.
- No route changes a stored study's limits, problem, results or ending, short of deleting the study.

Timeouts:
- Only runs that finished count as measurements. The model is given a timeout only as "at least its
  limit", and a run that lacked memory only as "at least a machine's memory".
- If the finished runs already predict every timeout, the model of time is what it would be without them.
- A trial or a job gets more time than any run that timed out, and at least the time of any that
  finished. Nor is it expected to take less than they used. This only counts runs on the same number of
  machines, with no greater size and no more steps.

Memory, whatever the steps:
- Once a number of machines has run out of memory, it's never proposed or requested for that size or more.
- That failure rules out fewer machines too, or more machines instead if fewer have finished as large a
  size. But those other counts are never ruled out for a size that they have finished.
- A job is never expected to need less memory than a run of no greater size used on the same number of
  machines.

The next trial, which is picked from a list that the search makes:
- A study gets a first trial on any cluster that staff can enter.
- The trial is the first in the list that's allowed and can be paid for. But machines that crashes have
  made suspect (see NOTES.md) are used only if nothing in the list can run on others.
- It has from `fewest_steps` to all the steps, and follows NOTES.md's rules about repeated crashes.
- Once a trial has finished, later ones never repeat a finished run. They're expected to take at most two
  hours, or twice the quickest run if that's more.
- They're expected to fit in memory too, with one exception. If there would be no request, a trial of up
  to twice the size of a finished one may be risked.
- A study ends by itself only after 20 trials, after 4 crashes in a row, or when nothing in the list can
  be run. `ending.reason` says which.
- If 4 crashes in a row would leave suspect machines or no request, it first goes back to a count that has
  finished a trial and isn't suspect, whenever a trial in the list can be run on one. It takes the first
  such trial, and a fifth crash ends the study.

The request. A machine count *fits* if no memory failure has ruled it out, and the forecast is within a
machine's memory and a queue's whole hours, in some split that she allows:
- A study ends with a request exactly when a trial has finished and some count fits. It's the best of
  those by the order in NOTES.md, and is on suspect machines only if every count that fits is suspect.
- Whatever the model says, a count fits if the full problem finished all its steps there, it never ran
  out of memory, and a queue gives whole hours that are enough for every run there.
- Like a trial, it has one of the cluster's machine counts, and the shortest queue that takes it.
- Its jobs together run every step exactly once. There are at most `max_jobs`, and none is empty. The
  forecast is for one job, with `restart_seconds` added exactly when there are several.
- A job gets the fewest hours that leave time to spare, or else all that a queue gives, and `tight_time`.
  Time to spare means 15% to 100% over the forecast. It also means at least twice the limit of each
  timeout on its machines, unless as large a trial has finished there.
- It has the fewest jobs that leave time to spare. If no split does, it has those expected to be quickest.
- It's marked `is_extrapolated` unless the full size has finished in all three of these ways: on its
  machines, or on both fewer and more; on the cluster's smallest count; and with all its steps, on any count.
- She's warned if its machines are suspect, or if two trials crashed and nothing as large finished.
- Each other warning is given exactly when its condition holds. For `uncertain_time`, `poor_fit`,
  `low_efficiency`, `tight_time`, `tight_memory` and `uncertain_memory`, that's by the model's own numbers,
  so their absence is no promise.

If a study ends with nothing fitting:
- A trial is picked for `ending.message` whenever leaving out one memory failure or one timeout would give
  a request, and only then. It's the first such memory failure, or else the first such timeout.

The alternatives:
- There's a list exactly when the study has ended, and it's empty if there's no recommendation.
- Otherwise it has each other count that fits, fewest machines first. But it has suspect counts only if
  the recommended one and all that fit are suspect.
- Whichever she picks, its queue allows each job, and the jobs together run every step exactly once. The
  rules above about a request's memory, split, hours, queue and warnings hold for it too.
- Looking at them saves nothing, which the compiler checks of the route.

What she's sent, and who else sees it:
- The reply that's built for a study has its trial or its request, and every result and charge,
  unchanged. So does the one for its alternatives.
- A study can only be read or changed for the member who owns it, and only staff can change a cluster.
- Looking a study up by its id gives the same answer or refusal whatever studies others have.

These proofs trust the library's sign-in and store, and say nothing of a call that panics. The rules for
choosing a trial or a request cover what this version chooses when a study is opened, reported on or
finished. One that an older version saved stays as it is, and may not follow the rules added since.

### Checked as it runs
Before it saves a change, the store checks that the member has at most 1,000 studies. It also checks the
proved rules about who may change what, and that no result is taken back.

### Only tested
- **The arithmetic of the model:** that it finds the best curve, that a timeout or a lack of memory
  lifts the curve and never pulls it down, that a setup which hasn't finished has a forecast, the doubt,
  the efficiency, how the start-up is told from the steps, and whether the trials show that memory fits.
- **The search:** which trials are useful after the first, with what steps, in what order, and how many
  spare minutes each gets. That includes testing memory before it ends a study with no request, telling
  fast growth from poor scaling, and having a trial to go back to after crashes. A search that gave up
  after one trial would pass every proof.
- **The routes:** that each checks and passes on its inputs and sends the saved study, its status, the JSON's
  spelling, some of the messages, and that the list of studies reveals nothing of anyone else's.
- **That only an admin can appoint or dismiss staff,** and never a member with an unconfirmed address.
- **The explanations:** which reasons the message of `crashed_in_trials` gives, which timeouts that of
  `rests_on_timeout` names, and that `ending.message` names the trial that was picked for it.
- **That no count is among the alternatives twice.**
- **That a study without `steps` keeps its answers,** on 200 made-up programs whose trials and requests
  are recorded.
- **That results survive** races, crashes and disk faults.
- **Accuracy,** and only on made-up programs:

| Over 200 programs | The tests require |
|-|-|
| A request that's too small | At most 2% |
| Over twice the hours that are needed | At most 5% |
| `expected_seconds` | 0.9 to 1.4 times the truth, for 90% of the requests |
| `expected_efficiency_percent` | Within 10 points for 70%, within 20 for 95%, and over 10 too high for at most 5% |
| `expected_memory_mb`, if memory is just a fixed part, and a shared one in proportion to the size | 0.98 to 1.05 times the truth, for all |
| The same, with halos and a buffer for each peer | Half to twice the truth for 80%, and no request runs out of memory |

So take the expected efficiency as a rough guide, and the expected memory too if the program has such
buffers: the worst of those 200 was 24 times too high, and another got 36% of the truth. A real
program that changes its behavior past the sizes that were tried, as when it falls out of cache, can
also fool the model. See also the limits below.

Studies with steps were measured on three more sets of 200 programs, with 100 to 10,000,000 steps, times
that vary by 5%, and a budget of 5,000 machine minutes. All take up to 100 seconds to launch, and up to 2
more for each machine. The first set also has up to 20 minutes of loading that isn't shared, and the
third has up to an hour of start-up that is, of which none, half or all grows with the size. The second
has both. In each cell, trials may have any size / only the full size:

| | Not shared | Partly shared | Shared | The tests require |
|-|-|-|-|-|
| Got a request, for one job | 194 / 193 | 194 / 193 | 194 / 195 | At least 180 |
| Too small | 1 / 1 | 1 / 0 | 1 / 1 | At most 2% |
| Over twice the hours that are needed | 0 / 1 | 1 / 2 | 0 / 1 | At most 5% |
| `expected_seconds` 0.9 to 1.4 times the truth | 99% / 99% | 99% / 98% | 99% / 99% | 90% |
| Efficiency within 10 points | 94% / 94% | 94% / 90% | 95% / 96% | 70% |
| Efficiency within 20 points | 99% / 98% | 100% / 97% | 100% / 99% | 90% |

Alternatives were measured on the cluster in the walk through, for the 200 programs with halos and
buffers, and for the 200 whose start-up is partly shared, with up to 10 jobs. Of 541 and 868
alternatives, under 2% and none were too small, and 94% and 99% had `expected_seconds` of 0.9 to 1.4
times the truth. The tests require at most 2%, and 90%. Their efficiency wasn't measured.

**Some start-ups will still fool the service,** which may scale part of them up with the steps:
- One that grows faster than the size, as when each cell is compared with all the others.
- One that's shared unevenly, as when four times the machines only halve it, or that stops getting
  faster once the disks are saturated.
- One that grows with the machines other than in proportion, as when the mesh is passed down a tree.
- One that differs from run to run, as when only the first finds the file cache empty.
- Any start-up, if the study ends while all its finished trials have the same steps.

In one measurement of such programs, which isn't among the tests, the first three kinds left as few as
83% of the times in that range, and 71% of the efficiencies within 10 points.

Every trial pays for the start-up. If that's half an hour on many machines, or hours on one, the study
can end before the steps have been measured, with a rough request or with none.

## Limits
- **Time that grows more slowly than the size is overestimated,** since the curve has no such shape. With
  10 + 400000√x/m seconds on m machines, where x is the share of the full size, and a `smallest_size` of
  500, she's told to request 48 hours for a job of under 2. With smaller trials, she gets no request.
- **Crashes can still leave her with suspect machines,** and `crashed_in_trials`. That happens if the trial
  that goes back crashes too, if no useful one can run there, or if the full problem still isn't expected
  to fit on the machines that worked.
- **She can still be told that nothing fits when it does,** if the trial that would test the memory is too
  long or too costly. A setup that ran out of memory is never tested again.
- **A hung trial is named, but still counts.** Only a new study gets rid of it. If it takes two timeouts to
  cost the request, neither is named. And the timeout that's named may have been a slow run.
- **Memory that grows faster than the size is usually underestimated,** and `uncertain_memory` doesn't catch
  every case. Over 200 made-up programs, whose memory grows up to the square of the size, the tests require
  it wherever a job would run out, and on at most 5% of those that need under a quarter of a machine. It
  misses more if memory grows as the cube or has a buffer for each peer. It's never given for a job that's
  expected to need at most a twentieth of a machine, or whose full size finished on those machines.
- **Fast growth and poor scaling stay mixed up** if she ends the study early, or the trial that would tell
  them apart is too long or too costly. That's likeliest if `smallest_size` is near the full size and takes
  hours. The hours can then be too few and the efficiency far off, and `uncertain_time` may be missing.
  Counts far past those that were tried can be as far off, but usually have that warning.
