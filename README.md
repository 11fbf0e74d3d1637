# Sizing a computing job

This is an HTTP service that tells a researcher how many machines and hours to request on a
supercomputer. It proposes one small trial at a time. She runs it and reports what happened, and the
service refits a model of her program's time and memory before it chooses the next. A study ends with a
request, its expected efficiency, and a warning wherever it had to extrapolate. The service never runs a
job itself. Read [the limits](#limits) before you rely on a request.

## Running a study

These commands run in one shell, and need `curl` and `jq`. First build the server and start it. It
listens on `HOST`:`PORT` (127.0.0.1:8080), and keeps its data in the folder `DATA` (data/). If it's reached
by a domain name, list that in `HOSTS`.

```sh
stet build
DATA=$(mktemp -d) ADMIN_NAME=admin ADMIN_PASSWORD='a long password' tmp/main &
URL=127.0.0.1:8080
curl -s --retry 10 --retry-connrefused $URL/healthz
```

Support staff enter a cluster. `memory_mb` is for each machine, and `trial_budget` is the machine minutes
that each study may spend.

```sh
STAFF=$(curl -s $URL/login --json '{"name": "admin", "password": "a long password"}' | jq -r .token)
curl -s -X PUT $URL/clusters/aspen --oauth2-bearer $STAFF --json '{
  "memory_mb": 64000, "machine_counts": [1, 2, 4, 8, 16, 32, 64], "trial_budget": 5000,
  "queues": [{"name": "debug", "max_machines": 8, "max_minutes": 30},
             {"name": "normal", "min_machines": 1, "max_machines": 64, "max_minutes": 2880}]}'
```

A researcher signs up and describes her problem. `size` is in any unit that she can turn down for a
trial, such as cells or particles. She may leave out `smallest_size` (1) and `min_efficiency_percent` (70).

```sh
ANN=$(curl -s $URL/join --json '{"name": "ann", "password": "another long one"}' | jq -r .token)
STUDY=$(curl -s $URL/studies --oauth2-bearer $ANN \
  --json '{"title": "Ocean", "cluster": "aspen", "size": 1000000, "smallest_size": 500}')
ID=$(echo "$STUDY" | jq -r .id)
echo "$STUDY" | jq -c .next_trial
```
```json
{"number":1,"machines":1,"size":976,"steps":null,"minutes":30,"queue":"debug","max_cost":30}
```

She runs each trial and reports it, and the reply is the study with its next trial. Here a formula stands
in for her program, whose full problem takes 400,000 machine seconds and 200,000 MB.

```sh
while TRIAL=$(echo "$STUDY" | jq -e .next_trial); do
  RESULT=$(echo "$TRIAL" | jq '{outcome: "finished",
    seconds: (30 + .size * 2 / 5 / .machines | ceil), memory_mb: (500 + .size / 5 / .machines | ceil)}')
  STUDY=$(curl -s -X PUT $URL/studies/$ID/trials/$(echo "$TRIAL" | jq .number)/result \
    --oauth2-bearer $ANN --json "$RESULT")
done
echo "$STUDY" | jq .recommendation
```

After seven trials the study ends, and she's told to request 64 machines for 3 hours. The job truly takes
6,280 seconds there.

```json
{
  "machines": 64,
  "jobs": 1,
  "steps_per_job": null,
  "hours": 3,
  "queue": "normal",
  "expected_seconds": 6321,
  "expected_memory_mb": 3640,
  "expected_efficiency_percent": 100,
  "is_extrapolated": true,
  "warnings": [
    {
      "code": "larger_problem",
      "message": "The full problem is 16.0 times the largest that finished in a trial, whose size was 62500."
    }
  ]
}
```

The study's `ending` says why it ended. The recommendation is null if no trial finished, or if nothing is
expected to fit. If 64 machines would be slow to come free, she can ask what to request on the other
counts that fit. Each alternative has the same fields as the recommendation. The last line stops the server.

```sh
curl -s $URL/studies/$ID/alternatives --oauth2-bearer $ANN | jq -c '.alternatives[] | {machines, hours}'
kill $!
```
```json
{"machines":4,"hours":35}
{"machines":8,"hours":17}
{"machines":16,"hours":9}
{"machines":32,"hours":5}
```

### Reporting a trial

| `outcome` | Other fields | Minutes charged for each machine |
|-|-|-|
| `finished` | `seconds`, and `memory_mb`, the peak on the fullest machine | `seconds`, rounded up |
| `timed_out` | None | The trial's whole limit |
| `out_of_memory`, `crashed` | `seconds`, if it's known | `seconds` rounded up, or else the whole limit |

### A run of many steps

If her problem runs for many time steps, she can give these fields when she opens the study. Each trial
then says how many `steps` to run, and a run that outlasts every queue can be split into `jobs` of
`steps_per_job` each. The recommendation's `hours` and `expected_seconds` are for one job.

| Optional field | Range | Default | What it is |
|-|-|-|-|
| `steps` | 1 to 1,000,000,000 | None | The steps of the full run. The other three need it |
| `fewest_steps` | 1 to `steps` | 1 | The least that a trial may have |
| `max_jobs` | 1 to 100 | 1 | How many jobs she'd run, each restarting from a checkpoint |
| `restart_seconds` | 0 to 86,400 | 0 | What checkpoints add to each job of a split run |

### Routes

| Route | Who | What |
|-|-|-|
| `POST /join`, `POST /login` | Anyone | Get a token |
| `POST /logout`, `DELETE /me` | A member | End the session, or delete the account and its studies |
| `PUT`, `DELETE /staff/:name` | An admin | Appoint or dismiss support staff |
| `PUT`, `DELETE /clusters/:name` | Staff | Enter, replace or remove a cluster |
| `GET /clusters`, `GET /clusters/:name` | A member | Look clusters up |
| `POST /studies`, `GET /studies` | A member | Open a study, or list her own |
| `GET`, `DELETE /studies/:id` | Its owner | Show or delete it |
| `PUT /studies/:id/trials/:number/result` | Its owner | Report a trial. Sending it again is safe |
| `POST /studies/:id/finish` | Its owner | End it now, with the trials so far |
| `GET /studies/:id/alternatives` | Its owner | Once it has ended, list the requests on other counts |
| `GET /healthz` | Anyone | See that the server is up |

Lists take `?limit=` (1 to 200) and `?from=`, which is the `next` of the page before. NOTES.md has the
detailed rules, such as how a request is chosen, and when crashes make a machine count *suspect*.

## What is proved, and what is only tested

`stet prove --thorough` checks the proofs, and `stet test --thorough --scripts` runs the tests.

### Proved

The proofs are about what the service does with its forecasts. **That a forecast is right isn't proved,**
so a request can follow every rule and still lack time or memory.

- A proposed trial fits what's left of the budget even if it runs to its limit. Each trial is charged as in
  the table above, and the budget is never overspent.
- A report is accepted exactly when it repeats an earlier one, or is a possible result of the waiting
  trial. No route changes a study's limits, problem, results or ending, short of deleting the study.
- The model is given a timeout only as a lower bound. A trial or a job gets more time than any run that
  timed out on as many machines, with no greater size and no more steps.
- Once a number of machines has run out of memory, that study never proposes or requests it for that size
  or more.
- Every study gets a first trial. The next is always the first in the search's list that's allowed and can
  be paid for, apart from NOTES.md's rules 8 and 9 about crashes. A study gives the true reason for ending.
- Once a trial has finished, later ones never repeat a finished run, and are expected to be short. They're
  expected to fit in memory too, unless there would be no request.
- A study ends with a request exactly when a trial has finished and some machine count is expected to fit.
  It's the best of those by the order in NOTES.md, and is on suspect machines only if all of them are.
- A queue allows each job of a request, and the jobs together run every step exactly once. The split and
  the hours are the least that leave time to spare, if any do.
- Each warning is given exactly when its condition holds, and a request that goes beyond the finished
  trials is marked `is_extrapolated`. Some conditions use the model's own numbers, so the lack of a
  warning is no promise.
- If one memory failure or one timeout alone costs the request, such a trial is picked for `ending.message`.
- The alternatives are the other counts that fit, apart from suspect ones while others fit. The rules about
  a request's memory, split, hours, queue and warnings hold for each, and looking at them saves nothing.
- The reply that's built for a study has its trial or its request, and every result and charge, unchanged.
- A study can only be read or changed for the member who owns it, and only staff can change a cluster.
  Looking a study up gives the same answer whatever studies others have.

These proofs trust the library's sign-in and store, and say nothing of a call that panics. A trial or a
request that an older version saved stays as it is, and may not follow the rules that were added since.
The limit of 1,000 studies for each member is checked each time that a change is saved.

### Only tested

- The model's arithmetic is only tested. That covers the fit, the doubt, the efficiency, and how a start-up
  is told from the steps.
- So is the search's list of useful trials. A search that gave up after one trial would pass every proof.
- So are the routes' inputs, statuses and messages, who may appoint staff, that the list of studies
  reveals nothing of anyone else's, and that no count is among the alternatives twice.
- Simulations test that results survive races, crashes and disk faults.
- Accuracy is tested only on made-up programs, in sets of 200, with and without steps. At most 2% of the
  requests may be too small, and at most 5% may have over twice the hours that are needed. For 90%, the
  expected time has to be 0.9 to 1.4 times the truth, and for 70% the efficiency has to be within 10 points.
  Memory that's just a fixed part and a shared one has to be 0.98 to 1.05 times the truth. Alternatives
  are held to the same limits on being too small and on the expected time.

## Limits

Some programs fool the model:
- **It can't see a change past the sizes that were tried,** as when a program falls out of cache. Counts
  far past those that were tried can be far off too, but usually have `uncertain_time`.
- **It takes every step to be like the first few.** If steps slow down or use ever more memory, the request
  can be too small, with only `more_steps` as a warning.
- **It overestimates time that grows more slowly than the size.** One job of under 2 hours, whose time
  grows as the square root, gets 48 hours. With smaller trials it gets no request.
- **It can mix up fast growth and poor scaling,** if the study ends early, or the trial that would tell
  them apart is too long or too costly. That's likeliest if `smallest_size` is near the full size. The hours
  can then be too few and the efficiency far off, without `uncertain_time`.
- **It may scale part of a start-up up with the steps.** That happens if the start-up grows faster than the
  size, is shared unevenly, grows with the machines other than in proportion, or differs from run to run.
  It happens to any start-up if all the finished trials have the same steps.
- **Its memory is only a rough guide for a program with halos, or a buffer for each peer.** Made-up ones
  have been given from 36% of the truth to 24 times it. Take the efficiency as a rough guide for any program.
- **It usually underestimates memory that grows faster than the size.** `uncertain_memory` catches growth
  up to the square in the tests, but misses some cubes and some buffers.

A failed trial can mislead it:
- **It can't tell a bad machine from a lack of memory, or a hang from a slow run.** So one fluke can cost the
  request, or make it many times too long. `ending.message` or `rests_on_timeout` names that trial, but only
  a new study gets rid of it. If it takes several to cost the request, none is named, as when a program
  always hangs on many machines.
- **A timeout doesn't say how long the job needed.** A request gives twice its limit, which is a guess, and
  the job may take much longer. If no queue gives that much, a run may be split into all of `max_jobs`, each
  with far more hours than it needs.
- **Crashes can still leave her with suspect machines,** and `crashed_in_trials`, if the trial that goes back
  crashes too or can't run, or if the problem isn't expected to fit on the machines that worked.
- **A program that crashes on too few machines can lose the large counts.** They stay suspect until a trial
  finishes on as many, so one that only crashes on 1 machine may be offered no more than 8.

The budget can run out first:
- **If even the smallest trial is long, the trials can take days,** since they start on the fewest machines.
  Every trial also pays for the start-up. The study can then end with a rough request, or with none.
- **She can be told that nothing fits when it does,** if the trial that would test the memory is too long or
  too costly.

Whoever runs the service should know two more:
- **An admin can't be dismissed, and no route changes a password.** An admin keeps the role until someone
  logs in as them and deletes the account.
- **A data file that's cut short is taken for an unfinished write.** The server then starts without the
  studies that were lost, so check that any copy of `DATA` is whole.

## The source

| In src/ | What it's for |
|-|-|
| main.stet | Starts the server |
| accounts.stet, cluster_routes.stet, study_routes.stet | Handle the routes |
| paging.stet | Reads a list's query |
| state.stet | Has the stored tables, and the rules for changing them |
| access.stet, privacy.stet | Keep a study to its owner, and prove that a lookup reveals no other |
| cluster.stet, problem.stet, trial.stet | Describe a cluster, a full problem and a trial |
| study.stet | Takes a study from its first trial to its end |
| crash_rules.stet, memory_rules.stet, time_rules.stet | Say what the trials show for certain |
| curve.stet, least_squares.stet | Fit a curve of time or memory |
| estimate.stet | Says how far a curve can be trusted |
| model.stet | Turns the trials into forecasts |
| candidates.stet, candidates/ | List the useful trials, with a file for each kind |
| planner.stet | Picks the next trial from that list, or ends the study |
| advice.stet | Chooses the request and its alternatives |
| warning.stet | Decides which warnings a request has |
| wording.stet | Words the warnings and the endings |
| study_view.stet | Builds the replies about a study |

Each x.tests tests x.stet, except that samples.tests and programs.tests hold shared values and made-up
programs. src/whole_studies/ runs studies of those programs, by subject, and test/largest.stet runs the
built server on the largest input. saved/ and proofs/ are written by `stet`.
