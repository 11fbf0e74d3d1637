// Runs the built server on the largest cluster and problem that it accepts: several whole studies
// at once, with and without steps, then their alternatives, and then a kill and a restart.
import exec
import json { Json }
import settings
import tasks
import unix
import web

data Login is Json { name: Text, password: Text }
data Session is Json { token: Text }
data Queue is Json { name: Text, max_machines: Int, max_minutes: Int }

data Cluster is Json {
  memory_mb: Int,
  machine_counts: List<Int>,
  queues: List<Queue>,
  trial_budget: Int,
}

data NewStudy is Json { title: Text, cluster: Text, size: Int, steps: Int?, max_jobs: Int? }
data Finished is Json { outcome: Text, seconds: Int, memory_mb: Int }
data Proposal is Json { number: Int, machines: Int, size: Int, steps: Int?, minutes: Int }
data Budget is Json { remaining: Int }
data Recommendation is Json { machines: Int, steps_per_job: Int?, hours: Int }

data Alternatives is Json { alternatives: List<Recommendation> }

data Study is Json {
  id: Text,
  budget: Budget,
  next_trial: Proposal?,
  recommendation: Recommendation?,
}

const full_size = 1_000_000_000_000_000
const all_steps = 1_000_000_000
const password = "a long password"

fn start() -> exec.Child {
  program = settings.program("PROGRAM") else panic("PROGRAM isn't set")
  options = exec.Start {
    output: :pipe,
    error: :inherit,
    overrides: exec.any_environment(),
    settings: [
      exec.EnvVar { name: "ADMIN_NAME", value: "admin" },
      exec.EnvVar { name: "ADMIN_PASSWORD", value: password },
    ],
  }

  :started(server) = exec.start(program, options) else panic("the server didn't start")
  if Exec.stream(server, :output)?.next() is none { panic("the server didn't start") }
  server
}

fn signed_in(url: Url, path: Url, name: Str) -> web.Client {
  var api = web.Client { site: web.site(url) }
  token = api.post_json<Session>(path, json.encode(Login { name, password })).token
  api.auth = web.bearer_from_secret(copy token, url)
  api
}

fn put(api: web.Client, path: Url, body: Str) -> web.Response {
  api.request(path, web.Request { method: "PUT", body: :bytes("application/json", body) })
}

fn largest_cluster() -> Cluster {
  Cluster {
    memory_mb: 1_000_000_000,
    machine_counts: List.filled_by(200, i => if i < 110 { i + 1 } else { (i - 99).pow(3) }),
    queues: List.filled_by(50, i => Queue {
      name: "{i}".pad_start(64, 'q'),
      max_machines: 1_000_000 - i,
      max_minutes: 525_600 - i,
    }),
    trial_budget: 1_000_000_000_000,
  }
}

// The program takes `work` machine seconds at its full size, with all its steps.
fn seconds_of(work: Int, machines: Int, size: Int, steps: Int?) -> Int {
  whole = work.mul_div(size / machines, full_size, :half_even) else panic("it's at most work")
  30 + (whole.mul_div(steps else all_steps, all_steps, :half_even) else panic("it's at most work"))
}

fn run_study(api: web.Client, work: Int, steps: Int?) -> Study {
  new = NewStudy {
    title: "é".repeat(200),
    cluster: "largest",
    size: full_size,
    steps,
    max_jobs: steps.map(_ => 100),
  }

  var study = api.post_json<Study>("/studies", json.encode(new))
  while study.next_trial is some(next) {
    if next.machines * next.minutes > study.budget.remaining { panic("a trial is over the budget") }

    seconds = seconds_of(work, next.machines, next.size, next.steps)
    outcome = if seconds > next.minutes * 60 {
      `{"outcome":"timed_out"}`
    } else {
      json.encode(Finished {
        outcome: "finished",
        seconds,
        memory_mb: 500 + next.size / next.machines / 10_000_000,
      })
    }

    reply = put(api, "/studies/{study.id}/trials/{next.number}/result", outcome)
    study = json.decode<Study>(reply.full_body())
  }

  request = study.recommendation else panic("there's no recommendation")
  if seconds_of(work, request.machines, full_size, request.steps_per_job) > request.hours * 3600 {
    panic("the request is too short")
  }

  study
}

fn alternatives_of(api: web.Client, study: Study) -> List<Recommendation> {
  listed = api.get_json<Alternatives>("/studies/{study.id}/alternatives").alternatives
  if listed.is_empty() { panic("there are no alternatives") }
  listed
}

fn main() {
  url = settings.url("URL") else panic("URL isn't set")
  var server = start()
  _ = put(signed_in(url, "/login", "admin"), "/clusters/largest", json.encode(largest_cluster()))

  ann = signed_in(url, "/join", "ann")
  studies = tasks.map_index(16, i => {
    run_study(ann, work: 10.pow(i / 2 + 4), steps: if i % 2 == 0 { none } else { all_steps })
  })

  listed = tasks.map_index(studies.size, i => alternatives_of(ann, studies[i]))

  _ = exec.stop(server, :kill, 0s)
  server = start()
  for i, study in studies {
    if alternatives_of(ann, study) != listed[i] { panic("a study's alternatives changed") }
    if ann.get_json<Study>("/studies/{study.id}") != study { panic("a study changed") }
  }

  // On Windows, :term is a kill.
  stopped = exec.stop(server, :term, 10s)
  if stopped is not :exited(0) and Process.system() is not :windows {
    panic("the server didn't stop cleanly")
  }
}
