# Sizing a computing job

An HTTP service that tells a researcher how many machines and hours to request on a supercomputer.
It proposes one small trial at a time. She runs it and reports what happened, and the service refits
a scaling model before it chooses the next. It ends with a request, its expected efficiency, and a
warning wherever it had to extrapolate. It never runs a job itself.

## Running it

    stet build
    ADMIN_NAME=admin ADMIN_PASSWORD='a long password' tmp/main

It listens on `HOST`:`PORT` (127.0.0.1:8080), and keeps its data in the folder `DATA` (data/). If
it's reached by a domain name, list that in `HOSTS`.

## A walk through

Support staff enter a cluster. `memory_mb` is for each machine, and `trial_budget` is the machine
minutes that each study may spend.

    URL=127.0.0.1:8080
    field() { sed -E "s/.*\"$1\":\"([^\"]*)\".*/\1/"; }

    STAFF=$(curl -s $URL/login --json '{"name": "admin", "password": "a long password"}' | field token)
    curl -X PUT $URL/clusters/aspen --oauth2-bearer $STAFF --json '{
      "memory_mb": 64000, "machine_counts": [1, 2, 4, 8, 16, 32, 64], "trial_budget": 5000,
      "queues": [{"name": "debug", "max_machines": 8, "max_minutes": 30},
                 {"name": "normal", "min_machines": 1, "max_machines": 64, "max_minutes": 2880}]}'

A researcher signs up and describes her problem. `size` is in any unit that she can turn down for a
trial, such as cells or particles. `smallest_size` (1) and `min_efficiency_percent` (70) are optional.

    ANN=$(curl -s $URL/join --json '{"name": "ann", "password": "another long one"}' | field token)
    ID=$(curl -s $URL/studies --oauth2-bearer $ANN \
      --json '{"title": "Ocean", "cluster": "aspen", "size": 1000000, "smallest_size": 500}' | field id)
    curl $URL/studies/$ID --oauth2-bearer $ANN

The study has `"next_trial": {"number": 1, "machines": 1, "size": 976, "minutes": 30, "queue":
"debug", "max_cost": 30}`. She runs that, and reports it. The reply is the study, with its next trial.

    curl -X PUT $URL/studies/$ID/trials/1/result --oauth2-bearer $ANN \
      --json '{"outcome": "finished", "seconds": 95, "memory_mb": 120}'

| `outcome` | Other fields | Minutes charged for each machine |
|-|-|-|
| `finished` | `seconds`, and `memory_mb`, the peak on the fullest machine | `seconds`, rounded up |
| `timed_out` | None | The trial's whole limit |
| `out_of_memory`, `crashed` | `seconds`, if it's known | `seconds` rounded up, or else the whole limit |

She goes on until `next_trial` is null, which takes about ten trials, or ends the study sooner:

    curl -X POST $URL/studies/$ID/finish --oauth2-bearer $ANN

`ending` then says why it ended. `recommendation` has the `machines`, `hours` and `queue` to request,
`expected_seconds`, `expected_memory_mb`, `expected_efficiency_percent`, `is_extrapolated`, and
`warnings`, each with a `code` and a `message`. It's null if no trial finished or nothing would fit.

| Route | Who | What |
|-|-|-|
| `POST /join`, `POST /login` | Anyone | Get a token |
| `POST /logout`, `DELETE /me` | A member | End the session, or delete the account and its studies |
| `PUT`, `DELETE /staff/:name` | An admin | Appoint or dismiss support staff |
| `PUT`, `DELETE /clusters/:name` | Staff | Enter, replace or remove a cluster |
| `GET /clusters`, `GET /clusters/:name` | A member | Look clusters up |
| `POST /studies`, `GET /studies` | A member | Open a study, or list her own |
| `GET`, `DELETE /studies/:id` | Its owner | Show or delete it |
| `PUT /studies/:id/trials/:number/result` | Its owner | Report a trial. Sending it again is safe |
| `POST /studies/:id/finish` | Its owner | End it now |
| `GET /healthz` | Anyone | See that the server is up |

Lists take `?limit=` and `?from=`, which is the `next` of the page before.

## How it decides

Time and memory are each fitted as work that's shared, work that isn't, a fixed part and a part that
grows with the machines (src/curve.stet). A timeout, or running out of memory, is a floor under the
curve. The next trial is the one that would remove the most doubt about the likely request for its
cost (src/candidates.stet), among those that the rules allow (src/planner.stet). src/advice.stet
chooses the request, and src/study.stet holds it all together.

## What's checked

**Proved,** for every study:
- A proposed trial's machines times its minutes fit what's left of the budget, and the budget is never
  overspent. Each trial is charged as in the table above.
- A report that's refused or repeated changes nothing, and a new one leaves earlier results alone.
- Only runs that finished count as measured times, and a floor that a curve already clears leaves it
  exactly as it was. That timeouts reach the curve as floors is only tested.
- A proposal or a recommendation gives more time than any run that timed out on as many machines at
  that size or less, and at least the time of any such run that finished.
- It never has the number of machines of a run that ran out of memory at that size or less.
- It has one of the cluster's machine counts, and a queue that takes it.
- A recommendation has a warning if its size or its machines are beyond every finished trial's.
- A study can only be read or changed for the member who owns it. That trusts the library's sign-in.

**Checked on every change:** only staff change a cluster, and a stored study keeps its limits and
its results.

**Only tested:** that a useful trial or a recommendation is found at all, the other warnings, the
JSON that's sent, and that results survive races, crashes and disk faults. So is the model's accuracy,
and only on 200 made-up programs: at most 2% may get too small a request, and at most 5% over twice
the hours that they need. A real program that changes its behavior past the sizes that were tried,
as when it falls out of cache, can fool it.
