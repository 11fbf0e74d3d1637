# Reviews

## 2027-01-07, at 07b8994

Two bugs, both in the forecasts. I found none in the budget, the stored results, the splits or who can
see what.

All of it was tried on the built server, over HTTP:
- 6,000 made-up programs on varied clusters, and about 7,000 more on README.md's, with their requests
  and alternatives compared to the truth.
- 2,169 studies with arbitrary reports, on limits up to the largest. None panicked, overspent, broke a
  queue's limits, repeated a setup that lacked memory or lost a step. The slowest whole study took 0.1 s.
- Strangers and staff on each study route, repeats, odd JSON and titles, 1,000 studies and their pages,
  a name that's used again after its account is deleted, 100 races of four reports and a finish, and a
  kill and a restart.

Unless a case says otherwise, it's on README.md's cluster, has `size` 1,000,000, and runs until it ends
by itself. For a trial, m is its machines, s its steps, and x its size / 1,000,000. Seconds and MB are
rounded up. A trial over 64,000 MB is reported as `out_of_memory` after 5 seconds, and one over its
limit as `timed_out`.

### Bug 1: a program that scales well is called 10% efficient, and an alternative has too few hours
**Input.** `smallest_size` is 500,000. Seconds are 30 + 20000x³/m, and MB are 500 + 200000x/m.

**Right answer.** 8 machines are 99% efficient. 4 machines take 5,030 seconds, so they need at least 2
hours, and 64 take 343. If the trials can't show that yet, the study should go on, or warn that the time
is uncertain. The program has no noise, and is of just the kind that README.md says is fitted. The
ticket asks for alternatives that are "ready to submit just as it stands".

**What it did.** Trial 1 lacks memory. Trial 2 (2 machines, size 500,000) takes 1,280 seconds, and trial
3 (8 machines, full size) takes 2,530. The study then ends with `no_useful_trial`, and 4,611 of its
5,000 machine minutes unspent.

| Machines | Hours | `expected_seconds` | True seconds | Efficiency given | True |
|-|-|-|-|-|-|
| 4 | **1** | 2,237 | **5,030** | 23% | 100% |
| 8 (recommended) | 1 | 2,530 | 2,530 | **10%** | 99% |
| 16 | 1 | 2,867 | 1,280 | 5% | 98% |
| 32 | 2 | 3,234 | 655 | 2% | 96% |
| 64 | 2 | 3,614 | 343 | 1% | 91% |

The job on 4 machines would be killed. It's expected to be quicker than the same job was on 8. All five
are marked as extrapolated and have `low_efficiency`, but none has `uncertain_time`, `poor_fit` or
`tight_time`.

It happens with squares too. With 30 + 40000x²/m seconds and 500 + 400000x/m MB, the recommended 16
machines are called 34% efficient, and are 99%. In a grid of 400 such programs, 20 got an efficiency
that was over 25 points out, without `uncertain_time`. All 20 had a `smallest_size` of a tenth or more.

### Bug 2: alternatives run out of memory if it grows faster than the size, with no warning about memory
**Input.** No `smallest_size`. Seconds are 30 + 100000x/m, and MB are 2000 + 200000x²/m.

**Right answer.** The full problem needs 202,000 MB on 1 machine and 102,000 on 2, and a machine has
64,000. So those counts should be left out, or at least have a warning about memory. The program behaves
the same at every size, and its trials show the growth: 2,004 MB at size 15,625 on 16 machines, and 2,196
at 250,000 on 64. Its memory is "just a shared part and a fixed one", for which README.md reports 0.98 to
1.05 times the truth on its made-up programs.

**What it did.** It ends after 7 trials with `no_useful_trial`, and 4,191 machine minutes unspent. It
lists 1 machine with `expected_memory_mb` 18,636, and 2 machines with 10,652, about a tenth of the truth.
Their only warning is `larger_problem`, which the good requests have too. The recommendation does fit,
but expects 2,917 MB and needs 5,125.

It's rarer if the time grows as fast as the memory, at 1 in 2,000 programs. With 30 + 1000000x²(1/m +
0.01) seconds and 16000 + 500000x²/m MB, it lists 8 machines with 30,603 MB, and they need 78,500.

### For the owner to decide
The first isn't mentioned anywhere. README.md or NOTES.md allows each of the others, but they can hurt.

1. **One hung trial can cost the request, and she isn't told so.** `smallest_size` is 500, seconds are
   30 + 400000x/m, and MB are 500 + 200000x/m, but trial 3 is reported as `timed_out`. The other seven
   finish, and the study ends with 3,782 machine minutes left, saying that the problem needs more than
   any queue gives. It takes under 2 hours on 64 machines. The message names such a memory failure, but
   not such a timeout. If trial 6 hangs instead, she's told to request 64 machines for 48 hours, with
   warnings. A program that always hangs on 16 or more machines, and otherwise takes 30 + 100000x/m
   seconds and 400 + 30000x/m MB, gets no request either, though it takes 3.5 hours on 8.
2. **A program that needs at least 2 machines loses the large counts.** Say it crashes on 1, and otherwise
   takes 30 + 400000x/m seconds and 500 + 30000x/m MB. Trials finish on 2, 4 and 8, but 16, 32 and 64 stay
   suspect. She gets 8 machines for 17 hours, and the only alternative is 4. This bears on NOTES.md's
   open question.
3. **A program that only runs on 1 machine is sent to 16.** Say it takes 30 + 40000x seconds and 400 +
   30000x MB there, and crashes on more. After four crashes she gets 16 machines, with
   `crashed_in_trials`. The 1 machine that works isn't offered, as it's expected to lack memory.
4. **A timeout can turn a split into 100 jobs with far too many hours.** Take a budget of 50,000, and
   queues of 30 minutes for 1 machine and 720 for 2 to 64. `size` is 1,000, `smallest_size` 100, `steps`
   8,000,000, `fewest_steps` 80,000, `max_jobs` 100 and `restart_seconds` 600. Seconds are 50 +
   0.23s(size / 1000)³/m, and MB are 3,000. The alternative on 2 machines is 100 jobs of 12 hours, each
   expected to take 2.7. About 25 would do.
5. **Steps that slow down get too few hours, with only `more_steps` as a warning.** With the full size
   only, 100,000 steps, 60 + 4s(1 + s/100000)/m seconds and 500 + 30000/m MB, the recommendation and all
   four alternatives are too short. On 4 machines it gives 33 hours, and needs 56.
6. **A start-up can be scaled up many times over,** with `uncertain_time`. In that same study, with
   1200/√m + 0.2s/m seconds, 4 machines get 48 hours and need 2. With 60 + s(0.01 + 0.1/m) seconds, and
   the study ended after one trial, 64 machines get 48 hours for a run of 20 minutes.
7. **A job that has run can get no request.** If the only queue gives 90 minutes, a full problem that
   finished in 70 is said not to fit "in whole hours".
8. **The budget doesn't limit a researcher.** Anyone may sign up, and each of her 1,000 studies gets the
   whole budget. A new study also forgets which setups ran out of memory.
9. **The last admin can delete their own account,** and then nobody can appoint staff until the service
   is restarted with a new `ADMIN_NAME`.

## 2027-01-07, at 438e5cc

A second review of the same code, which looked where the first didn't. It found two more bugs. All of it
was tried on built servers, over HTTP:
- **Older builds' data.** 2,700 studies were saved by 53e9737, 2ebb402 and 6ebe074. All opened with their
  results, budgets, requests and warning codes. The ended ones answered for their alternatives, and the
  1,036 that were waiting ran to an end. 2ebb402 refuses to start on today's data, and leaves it whole.
- **The disk.** Writes that fail, each data file cut short, changed or removed, a linked folder, and two
  servers on one folder. Only gap 4 below lost anything.
- **Accounts.** Appointing and dismissing members with odd names, a second admin, an `ADMIN_NAME` that's
  taken, reused idempotency keys, and deleting an account with 500 studies.
- **Forecasts.** 22,000 made-up programs on seven clusters, and a grid of 12,960 on README.md's. They had
  no noise, and up to 50,000 MB of fixed memory, where the tests' drawn programs have at most 4,000.
- **Speed.** 500 studies with 200 counts, 50 queues, 100 jobs and many memory failures. No reply took 0.2 s.

The cases follow the conventions of the review above, and have no `smallest_size` unless they give one.

### Bug 1: she's told that nothing fits, with 96% of her budget left, though three counts do
**Input.** `steps` is 1,000. Seconds are 30 + 1000sx(1/m + 0.05), and MB are 40000 + 20000x/m.

**Right answer.** A request. The full problem takes 31.3 hours on 16 machines, 22.6 on 32 and 18.2 on 64,
and needs at most 41,250 of their 64,000 MB. If the trials can't show that yet, the study should go on.
The program is of just the kind that README.md says is fitted. Its memory is "a fixed part, and a shared
one in proportion to the size", for which README.md reports 0.98 to 1.05 times the truth. The ticket in
fc7eeb1 called it a fault to be told that nothing fits with the budget unspent. NOTES.md's rule about
risking a trial only covers trials of one size, and these have four.

**What it did.** Four trials finished, and none failed:

| Trial | Machines | Size | Steps | Seconds | MB |
|-|-|-|-|-|-|
| 1 | 1 | 976 | 1 | 32 | 40,020 |
| 2 | 4 | 3,906 | 2 | 33 | 40,020 |
| 3 | 16 | 15,625 | 8 | 45 | 40,020 |
| 4 | 64 | 62,500 | 32 | 162 | 40,020 |

It then ended with `no_useful_trial`, no recommendation, no alternatives, and 4,787 of 5,000 machine
minutes left. The message says that "the full problem needs more memory or time than any queue gives".
It's the same with `max_jobs` 10, or with 33,000 MB in place of 40,000. With 30,000, or if the same run is
entered without `steps`, she gets 16 machines.

In the grid, this happened to 26 of the 8,064 programs with steps that fit with room to spare. All 26 had
40,000 MB of fixed memory.

### Bug 2: a member who signed up with an e-mail address can never be made staff
**Input.** `POST /join` with the name `sam@uni.example`, which gets 200. Then, as the admin,
`PUT /staff/sam@uni.example`.

**Right answer.** 204, and Sam can then enter a cluster, as `Bob`, `jo smith` and `zoë` could. README.md
says that this route appoints staff, and no page limits a member's name. If such a name can't be staff,
either the sign-up or the appointment should say so.

**What it did.** 404, "it wasn't found", as if there were no such member, though Sam can log in and a
second sign-up gets 409 `taken`. It's the same with `%40` for the `@`, or with Sam's id, and Sam's
`PUT /clusters/b` still gets 403. The sign-up's reply has `"unconfirmed": true`, and no route confirms an
address or changes a name. So Sam has to open another account.

### For the owner to decide
1. **A job that wastes three quarters of its machines can be called 100% efficient.** `steps` is
   10,000,000, seconds are 30 + 0.1sx(1/m + 0.05), and MB are 40000 + 1000000x/m. She gets 64 machines at
   "100%", and the truth is 25%. There only 64 fit, but it can also change the request. With 1,000 steps,
   30 + sx(100/m + 1) seconds and 500 + 20000x/m MB, she's sent to 64 at "91%". That's really 61%, she
   asked for 70%, and 32 would give 76%. Both have `untried_baseline`, and README.md calls the efficiency
   a rough guide. 165 of the grid's 9,720 programs with steps were over 25 points too high.
2. **If the smallest trial is long, the trials take days, and may end with no request.** With
   `smallest_size` 10,000, 60 + 4000000x/m seconds and 40000 + 20000x/m MB, the first four trials are all on
   1 machine, with limits of 0.5, 2, 8 and 32 hours. On 64 machines that size takes 12 minutes. It ends with
   `budget_spent`, and says that nothing fits, though the full problem takes 17.4 hours on 64.
3. **An admin can't be dismissed.** A second admin gets 403 `outranked` from `DELETE /staff/admin`, and no
   route changes a password. So one who has left, or whose password has leaked, keeps the role unless
   someone logs in as them and deletes the account.
4. **A data file that's cut short is taken for an unfinished write.** After a kill, I cut state.1 in half,
   as a partial copy might. The server started with 29 of its 60 studies, and logged only that it was
   removing 119 bytes. That's the library's way. It refused to start if the file was missing or had a
   changed byte. README.md says nothing about backups.
