// These tests run the real server on a simulated network, disk and clock.
import json
import tasks
import server/access_test { Customer }
import server/request_search
import server/scenarios { Reply, TestClient, anonymous, as_user, day, kill, start, wait }
import server/two_worlds
import ./samples { sample_cluster }

fn with_server(scenario: fn()) {
  scenarios.run(main, settings: ["ADMIN_NAME=admin", "ADMIN_PASSWORD=admin password"], scenario)
}

fn sign_up(name: Str) -> TestClient {
  as_user(name).with_login(anonymous().post("/join", "name={name}&password={name}+password", :form))
}

fn log_in(name: Str) -> TestClient {
  as_user(name)
    .with_login(anonymous().post("/login", "name={name}&password={name}+password", :form))
}

test "only staff can enter a cluster, and it survives a crash" with scenarios {
  with_server(() => {
    (ann, body) = (sign_up("ann"), json.encode(sample_cluster()))
    expect anonymous().put("/clusters/aspen", body).status() == 401
    expect ann.put("/clusters/aspen", body).status() == 403
    expect ann.get("/clusters/aspen").status() == 404

    saved = log_in("admin").put("/clusters/aspen", body)
    expect saved.status() == 200
    expect saved.text_at("name") == "aspen" and saved.int_at("trial_budget") == 5000

    kill()
    start([])
    expect ann.get("/clusters/aspen").body == saved.body
    expect anonymous().get("/clusters/aspen").status() == 401
  })
}

test "a cluster that can't be used is refused, with the reason" with scenarios {
  with_server(() => {
    (admin, body) = (log_in("admin"), json.encode(sample_cluster()))
    too_wide = admin.put("/clusters/aspen", body.replace("128,", "512,"))
    expect too_wide.status() == 400
    expect too_wide.text_at("message") == "no queue takes a job on 512 machines"

    no_budget = admin.put("/clusters/aspen", body.replace("5000", "0"))
    expect no_budget.status() == 400 and no_budget.text_at("field") == "trial_budget"
    expect admin.put("/clusters/Aspen", body).status() == 404
  })
}

test "clusters are listed in pages, until they're removed" with scenarios {
  with_server(() => {
    (admin, ann) = (log_in("admin"), sign_up("ann"))
    for name in ["birch", "aspen"] {
      expect admin.put("/clusters/{name}", json.encode(sample_cluster())).status() == 200
    }

    first = ann.get("/clusters?limit=1")
    expect first.int_at("clusters.size") == 1 and first.text_at("clusters.0.name") == "aspen"
    expect ann.get("/clusters?from={first.text_at("next")}").text_at("clusters.0.name") == "birch"

    expect ann.delete("/clusters/aspen").status() == 403
    expect admin.delete("/clusters/aspen").status() == 204
    expect admin.delete("/clusters/aspen").status() == 404
    expect ann.get("/clusters").int_at("clusters.size") == 1
  })
}

test "only an admin appoints and dismisses staff" with scenarios {
  with_server(() => {
    (admin, sam, ann) = (log_in("admin"), sign_up("sam"), sign_up("ann"))
    body = json.encode(sample_cluster())
    expect sam.put("/staff/sam", "").status() == 403
    expect admin.put("/staff/nobody", "").status() == 404
    expect admin.put("/staff/sam", "").status() == 204
    expect sam.put("/clusters/aspen", body).status() == 200

    expect sam.put("/staff/ann", "").status() == 403
    expect ann.put("/clusters/aspen", body).status() == 403
    expect admin.delete("/staff/admin").status() == 403

    expect admin.delete("/staff/sam").status() == 204
    expect sam.put("/clusters/aspen", body).status() == 403
  })
}

test "an admin is told why a member whose name is an address can't be staff" with scenarios {
  with_server(() => {
    add_cluster()
    (admin, sam, _) = (log_in("admin"), sign_up("sam@uni.example"), sign_up("bob"))
    refused = admin.put("/staff/sam@uni.example", "")
    expect refused.status() == 422 and refused.text_at("error") == "unconfirmed_address"
    expect refused.text_at("message").contains("staff need a name that isn't an address")

    expect open_study(sam).status() == 201
    expect sam.put("/clusters/aspen", json.encode(sample_cluster())).status() == 403
    expect admin.put("/staff/bob", "").status() == 204
    expect admin.put("/staff/nobody", "").status() == 404
  })
}

test "whatever a member's name is, an admin is only told that it wasn't found if it's nobody's"
    with scenarios {
  with_server(() => {
    (name, status) = each(
      ("Bob", 204),
      ("jo smith", 204),
      ("zoë", 204),
      ("@sam", 204),
      ("sam@", 422),
      ("Sam@Uni.Example", 422),
      ("a@b@c", 422),
    )

    (admin, body) = (log_in("admin"), json.encode(sample_cluster()))
    path = "/staff/{name.percent_encode()}"
    expect admin.put(path, "").status() == 404 and admin.delete(path).status() == 404

    member = sign_up(name.percent_encode())
    expect member.put(path, "").status() == 403
    expect admin.put(path, "").status() == status
    expect member.put("/clusters/aspen", body).status() == if status == 204 { 200 } else { 403 }
    expect admin.delete(path).status() == status
    expect member.put("/clusters/aspen", body).status() == 403
  })
}

fn add_cluster() {
  expect log_in("admin").put("/clusters/aspen", json.encode(sample_cluster())).status() == 200
}

fn open_study(client: TestClient) -> Reply {
  client.post("/studies", `{"title":"Ocean","cluster":"aspen","size":1000000}`)
}

test "a new study proposes its first trial, and is kept until it's deleted" with scenarios {
  with_server(() => {
    add_cluster()
    ann = sign_up("ann")
    opened = open_study(ann)
    expect opened.status() == 201
    expect opened.json_at("budget") == `{"total":5000,"spent":0,"remaining":5000}`
    expect opened.contains(
      `"steps":null,"fewest_steps":null,"max_jobs":null,"restart_seconds":null`
    )
    expect opened.json_at("next_trial")
      == `{"number":1,"machines":1,"size":976,"steps":null,"minutes":30,"queue":"debug","max_cost":30}`

    kill()
    start([])
    path = "/studies/{opened.text_at("id")}"
    expect ann.get(path).body == opened.body
    expect ann.get("/studies").text_at("studies.0.title") == "Ocean"
    expect sign_up("bo").get(path).status() == 404 and log_in("admin").get(path).status() == 404

    expect ann.delete(path).status() == 204
    expect ann.get(path).status() == 404 and ann.get("/studies").int_at("studies.size") == 0
  })
}

test "a study needs a cluster and a sensible problem" with scenarios {
  with_server(() => {
    ann = sign_up("ann")
    expect open_study(ann).text_at("error") == "no_such_cluster"

    add_cluster()
    for (fields, bad) in [
      (`"size":0`, "size"),
      (`"size":5,"smallest_size":6`, "smallest_size"),
      (`"size":5,"min_efficiency_percent":101`, "min_efficiency_percent"),
      (`"size":5,"steps":0`, "steps"),
      (`"size":5,"steps":1000000001`, "steps"),
      (`"size":5,"steps":2.5`, "steps"),
      (`"size":5,"steps":10,"fewest_steps":0`, "fewest_steps"),
      (`"size":5,"steps":10,"fewest_steps":11`, "fewest_steps"),
      (`"size":5,"steps":10,"max_jobs":0`, "max_jobs"),
      (`"size":5,"steps":10,"max_jobs":101`, "max_jobs"),
      (`"size":5,"steps":10,"restart_seconds":-1`, "restart_seconds"),
      (`"size":5,"steps":10,"restart_seconds":86401`, "restart_seconds"),
      (`"size":5,"fewest_steps":1`, "fewest_steps"),
      (`"size":5,"max_jobs":2`, "max_jobs"),
      (`"size":5,"restart_seconds":0`, "restart_seconds"),
    ] {
      refused = ann.post("/studies", `{"title":"Ocean","cluster":"aspen",` + fields + "}")
      expect refused.status() == 400 and refused.text_at("field") == bad
    }

    expect ann.get("/studies").int_at("studies.size") == 0
  })
}

test "her studies are listed in pages" with scenarios {
  with_server(() => {
    add_cluster()
    ann = sign_up("ann")
    ids = List.filled_by(3, _ => open_study(ann).text_at("id"))
    first = ann.get("/studies?limit=2")
    second = ann.get("/studies?limit=2&from={first.text_at("next").percent_encode()}")
    expect first.int_at("studies.size") == 2 and second.int_at("studies.size") == 1
    expect second.json_at("next") == "null"
    expect ids.all(id => first.contains(id) != second.contains(id))

    for limit in [0, 201] {
      refused = ann.get("/studies?limit={limit}")
      expect refused.status() == 400 and refused.text_at("field") == "limit"
    }
  })
}

fn open_titled(client: TestClient, title: Str) -> Reply {
  new = json.object().put("title", title).put("cluster", "aspen").put("size", 5)
  client.post("/studies", new.finish())
}

test "a title has up to 200 characters, and isn't blank" with scenarios {
  with_server(() => {
    add_cluster()
    ann = sign_up("ann")
    expect open_titled(ann, "é".repeat(200)).status() == 201
    for title in ["é".repeat(201), " ".repeat(3)] {
      refused = open_titled(ann, title)
      expect refused.status() == 400 and refused.text_at("field") == "title"
    }
  })
}

test "a study whose fields about steps are all null has no steps" with scenarios {
  with_server(() => {
    add_cluster()
    nulls = `"steps":null,"fewest_steps":null,"max_jobs":null,"restart_seconds":null`
    opened =
      sign_up("ann").post("/studies", `{"title":"Ocean","cluster":"aspen","size":5,` + nulls + "}")
    expect opened.status() == 201 and opened.contains(nulls)
    expect opened.json_at("next_trial.steps") == "null"
  })
}

test "a study with steps shows them, and scales a short trial up to all of them" with scenarios {
  with_server(() => {
    add_cluster()
    ann = sign_up("ann")
    mesh =
      `{"title":"Mesh","cluster":"aspen","size":50,"smallest_size":50,"steps":40,"fewest_steps":4}`
    opened = ann.post("/studies", mesh)
    expect opened.int_at("steps") == 40 and opened.int_at("fewest_steps") == 4
    expect opened.int_at("max_jobs") == 1 and opened.int_at("restart_seconds") == 0
    expect opened.int_at("next_trial.steps") == 4

    id = opened.text_at("id")
    expect report(ann, id, 1, finished_in(100)).int_at("trials.0.steps") == 4

    ended = ann.post("/studies/{id}/finish", "")
    expect ended.int_at("recommendation.expected_seconds") == 1000
    expect ended.text_at("recommendation.warnings.0.code") == "more_steps"
    expect ended.json_at("recommendation.is_extrapolated") == "true"

    kill()
    start([])
    expect ann.get("/studies/{id}").body == ended.body
  })
}

test "a study is opened once for each idempotency key" with scenarios {
  with_server(() => {
    add_cluster()
    ann = sign_up("ann")
    for _ in 0..2 {
      expect open_study(ann.with_header("idempotency-key", "k")).status() == 201
    }

    expect ann.get("/studies").int_at("studies.size") == 1
  })
}

fn report(client: TestClient, id: Str, number: Int, outcome: Str) -> Reply {
  client.put("/studies/{id}/trials/{number}/result", outcome)
}

fn finished_in(seconds: Int) -> Text {
  json.object().put("outcome", "finished").put("seconds", seconds).put("memory_mb", 500).finish()
}

// Reports every trial of a study until it ends, and returns the last reply. `outcome_of` is given
// the reply that proposes each.
fn report_to_end(client: TestClient, take opened: Reply, outcome_of: fn(Reply) -> Text) -> Reply {
  var study = opened
  while study.json_at("next_trial") != "null" {
    expect study.json_at("recommendation") == "null"
    expect study.int_at("next_trial.max_cost") <= study.int_at("budget.remaining")
    study =
      report(client, study.text_at("id"), study.int_at("next_trial.number"), outcome_of(study))
    expect study.status() == 200
  }

  study
}

test "a study goes from its first trial to a recommendation" with scenarios {
  with_server(() => {
    add_cluster()
    ann = sign_up("ann")
    opened = open_study(ann)
    id = opened.text_at("id")

    // This program is 77% efficient on 16 machines, where it takes 6.8 hours, and 62% on 32.
    study = report_to_end(ann, opened, waiting => {
      work = waiting.int_at("next_trial.size") * 3 / 10
      finished_in(5 + work / 50 + work * 49 / 50 / waiting.int_at("next_trial.machines"))
    })

    expect study.json_at("trials.0")
      == `{"number":1,"machines":1,"size":976,"steps":null,"minutes":30,"queue":"debug","max_cost":30,`
        + `"result":{"outcome":"finished","seconds":296,"memory_mb":500},"cost":5}`
    expect study.int_at("recommendation.machines") == 16
    expect 7 <= study.int_at("recommendation.hours") <= 10
    expect (study.int_at("recommendation.expected_efficiency_percent") - 77).abs() <= 3

    // The fit prefers simple curves, within the 5% by which it assumes that runs differ.
    expect (study.int_at("recommendation.expected_seconds") - 24_380).abs() <= 24_380 / 20
    expect (study.int_at("recommendation.expected_memory_mb") - 500).abs() <= 25
    expect study.json_at("recommendation.is_extrapolated") == "true"
    expect study.text_at("recommendation.warnings.0.code") == "larger_problem"

    kill()
    start([])
    expect ann.get("/studies/{id}").body == study.body
    expect ann.post("/studies/{id}/finish", "").body == study.body
    expect ann.get("/studies").json_at("studies.0.has_ended") == "true"
  })
}

test "a run that outlasts every queue is split into jobs, which are kept" with scenarios {
  with_server(() => {
    cluster = `{"memory_mb":64000,"machine_counts":[1],"trial_budget":5000,`
      + `"queues":[{"name":"short","max_machines":1,"max_minutes":60}]}`
    expect log_in("admin").put("/clusters/aspen", cluster).status() == 200

    ann = sign_up("ann")
    mesh =
      `{"title":"Mesh","cluster":"aspen","size":1,"steps":1001,"max_jobs":10,"restart_seconds":100}`
    opened = ann.post("/studies", mesh)
    expect opened.contains(`"steps":1001,"fewest_steps":1,"max_jobs":10,"restart_seconds":100`)

    id = opened.text_at("id")
    study = report_to_end(ann, opened, waiting => {
      finished_in(20 + 10 * waiting.int_at("next_trial.steps"))
    })

    expect study.contains(`"jobs":4,"steps_per_job":251,"hours":1,"queue":"short"`)
    expect (study.int_at("recommendation.expected_seconds") - 2630).abs() <= 26

    kill()
    start([])
    expect ann.get("/studies/{id}").body == study.body
  })
}

test "a request isn't called extrapolated once its own setup has finished" with scenarios {
  with_server(() => {
    add_cluster()
    ann = sign_up("ann")
    whole = `{"title":"Pond","cluster":"aspen","size":50,"smallest_size":50}`
    id = ann.post("/studies", whole).text_at("id")
    expect report(ann, id, 1, finished_in(600)).status() == 200
    expect ann.post("/studies/{id}/finish", "").json_at("recommendation")
      == `{"machines":1,"jobs":1,"steps_per_job":null,"hours":1,"queue":"normal",`
        + `"expected_seconds":600,"expected_memory_mb":500,`
        + `"expected_efficiency_percent":100,"is_extrapolated":false,"warnings":[]}`
  })
}

test "a report that can't be right is refused, and costs nothing" with scenarios {
  with_server(() => {
    add_cluster()
    ann = sign_up("ann")
    opened = open_study(ann)
    id = opened.text_at("id")
    expect report(ann, id, 2, finished_in(5)).text_at("error") == "no_such_trial"
    expect report(ann, id, 1, finished_in(1801)).text_at("error") == "over_time_limit"
    expect report(ann, id, 1, finished_in(5).replace("500", "64001")).text_at("error")
      == "over_memory"
    expect report(ann, id, 1, finished_in(0)).status() == 400
    expect report(ann, id, 1, `{"outcome":"timed_out","seconds":5}`).status() == 400
    expect report(sign_up("bo"), id, 1, finished_in(5)).status() == 404
    expect ann.get("/studies/{id}").body == opened.body
  })
}

// A scheduler's clock often runs a few seconds past a job's limit.
test "a late run that lacked memory isn't to be reported as a timeout" with scenarios {
  with_server(() => {
    add_cluster()
    ann = sign_up("ann")
    id = open_study(ann).text_at("id")
    refused = report(ann, id, 1, `{"outcome":"out_of_memory","seconds":1805}`)
    expect refused.status() == 422 and refused.text_at("error") == "over_time_limit"
    expect not refused.text_at("message").contains("timed_out")
  })
}

test "doing what a late report's refusal says keeps any failure, and costs the whole limit"
    with scenarios {
  with_server(() => {
    add_cluster()
    ann = sign_up("ann")
    id = open_study(ann).text_at("id")
    (happened, seconds) = (each("finished", "out_of_memory", "crashed"), each(1801, 31_536_000))
    late = if happened == "finished" {
      finished_in(seconds)
    } else {
      json.object().put("outcome", happened).put("seconds", seconds).finish()
    }

    advice = report(ann, id, 1, late).text_at("message")
    as_timeout = advice.ends_with("report it as timed_out")
    expect as_timeout or advice.ends_with("report it without seconds")

    again = json.object().put("outcome", if as_timeout { "timed_out" } else { happened }).finish()
    study = report(ann, id, 1, again)
    expect study.text_at("trials.0.result.outcome")
      == if happened == "finished" { "timed_out" } else { happened }
    expect study.int_at("budget.spent") == 30
  })
}

test "a researcher can end a study early" with scenarios {
  with_server(() => {
    add_cluster()
    ann = sign_up("ann")
    id = open_study(ann).text_at("id")
    expect report(ann, id, 1, `{"outcome":"timed_out"}`).int_at("budget.remaining") == 4970

    ended = ann.post("/studies/{id}/finish", "")
    expect ended.json_at("next_trial") == "null" and ended.json_at("recommendation") == "null"
    expect ended.text_at("ending.reason") == "stopped_early"
    expect ended.text_at("ending.message").contains("No trial finished")
    expect report(ann, id, 2, finished_in(5)).status() == 404
  })
}

test "each ending is explained in its own words" with scenarios {
  with_server(() => {
    (admin, ann) = (log_in("admin"), sign_up("ann"))
    (budget, outcome, reason, message) = each(
      (
        1,
        `{"outcome":"timed_out"}`,
        "budget_spent",
        "can't pay for a useful trial. No trial finished",
      ),
      (5000, `{"outcome":"crashed"}`, "keeps_crashing", "keeps crashing. No trial finished"),
      (
        5000,
        `{"outcome":"out_of_memory","seconds":0}`,
        "no_useful_trial",
        "teach enough. No trial finished",
      ),
      (
        1,
        `{"outcome":"finished","seconds":9,"memory_mb":64000}`,
        "budget_spent",
        "more memory or time",
      ),
    )

    cluster = json.encode(sample_cluster()).replace("5000", "{budget}")
    expect admin.put("/clusters/aspen", cluster).status() == 200
    study = report_to_end(ann, open_study(ann), _ => outcome)
    expect study.text_at("ending.reason") == reason
    expect study.text_at("ending.message").contains(message)
    expect study.json_at("recommendation") == "null"
  })
}

test "a job that only fits in part of a queue's last hour is told why it gets no request"
    with scenarios {
  with_server(() => {
    cluster = `{"memory_mb":64000,"machine_counts":[1],"trial_budget":5000,`
      + `"queues":[{"name":"short","max_machines":1,"max_minutes":90}]}`
    expect log_in("admin").put("/clusters/aspen", cluster).status() == 200

    ann = sign_up("ann")
    whole = `{"title":"Pond","cluster":"aspen","size":50,"smallest_size":50}`
    id = ann.post("/studies", whole).text_at("id")
    expect report(ann, id, 1, `{"outcome":"timed_out"}`).int_at("next_trial.minutes") == 90

    ended = report(ann, id, 2, finished_in(70 * 60))
    expect ended.json_at("recommendation") == "null"
    expect ended.text_at("ending.message").contains("in whole hours")
  })
}

test "a study that's ended early names the memory failure that cost its request" with scenarios {
  with_server(() => {
    cluster = `{"memory_mb":64000,"machine_counts":[1],"trial_budget":5000,`
      + `"queues":[{"name":"normal","max_machines":1,"max_minutes":2880}]}`
    expect log_in("admin").put("/clusters/aspen", cluster).status() == 200

    ann = sign_up("ann")
    pond = `{"title":"Pond","cluster":"aspen","size":800,"smallest_size":50}`
    id = ann.post("/studies", pond).text_at("id")
    size = report(ann, id, 1, finished_in(60)).int_at("next_trial.size")
    expect report(ann, id, 2, `{"outcome":"out_of_memory"}`).json_at("ending") == "null"

    ended = ann.post("/studies/{id}/finish", "")
    expect ended.json_at("recommendation") == "null"
    expect ended.text_at("ending.message").contains("Trial 2 (1 machine, size {size})")

    kill()
    start([])
    expect ann.get("/studies/{id}").body == ended.body
  })
}

test "a study keeps the limits that it began with" with scenarios {
  with_server(() => {
    add_cluster()
    (ann, admin) = (sign_up("ann"), log_in("admin"))
    id = open_study(ann).text_at("id")
    expect admin.put("/clusters/aspen", json.encode(sample_cluster()).replace("5000", "7")).status()
      == 200
    expect open_study(ann).int_at("budget.total") == 7

    expect admin.delete("/clusters/aspen").status() == 204
    expect report(ann, id, 1, finished_in(600)).int_at("budget.remaining") == 4990
  })
}

test "alternatives need a study of her own that has ended" with scenarios {
  with_server(() => {
    add_cluster()
    ann = sign_up("ann")
    opened = open_study(ann)
    path = "/studies/{opened.text_at("id")}"
    early = ann.get("{path}/alternatives")
    expect early.status() == 409 and early.text_at("error") == "not_ended"
    expect ann.get(path).body == opened.body

    expect ann.get("/studies/unknown/alternatives").status() == 404
    expect sign_up("bo").get("{path}/alternatives").status() == 404
    expect anonymous().get("{path}/alternatives").status() == 401

    expect ann.post("{path}/finish", "").status() == 200
    ended = ann.get("{path}/alternatives")
    expect ended.status() == 200 and ended.body == `{"alternatives":[]}`
    expect log_in("admin").get("{path}/alternatives").status() == 404
  })
}

test "alternatives are for the study's own cluster, and looking at them changes nothing"
    with scenarios {
  with_server(() => {
    (admin, ann) = (log_in("admin"), sign_up("ann"))
    cluster = `{"memory_mb":64000,"machine_counts":[1,2,4,8,16,32,64],"trial_budget":5000,`
      + `"queues":[{"name":"debug","max_machines":8,"max_minutes":30},`
      + `{"name":"normal","max_machines":64,"max_minutes":2880}]}`
    expect admin.put("/clusters/aspen", cluster).status() == 200

    ocean = `{"title":"Ocean","cluster":"aspen","size":1000000,"smallest_size":500}`
    opened = ann.post("/studies", ocean)
    id = opened.text_at("id")
    study = report_to_end(ann, opened, waiting => {
      (size, machines) = (waiting.int_at("next_trial.size"), waiting.int_at("next_trial.machines"))
      json.object()
        .put("outcome", "finished")
        .put("seconds", 30 + (2 * size).ceil_div(5 * machines))
        .put("memory_mb", 500 + size.ceil_div(5 * machines))
        .finish()
    })

    expect study.int_at("recommendation.machines") == 64
    expect study.int_at("recommendation.hours") == 3

    listed = ann.get("/studies/{id}/alternatives")
    expect listed.status() == 200 and listed.int_at("alternatives.size") == 4
    for at, (machines, seconds) in [(4, 100_030), (8, 50_030), (16, 25_030), (32, 12_530)] {
      entry = "alternatives.{at}"
      expect listed.int_at("{entry}.machines") == machines
      expect listed.json_at(entry).contains(`"jobs":1,"steps_per_job":null`)
      expect listed.text_at("{entry}.queue") == "normal"
      expect listed.int_at("{entry}.hours") * 3600 >= seconds
      expect (listed.int_at("{entry}.expected_seconds") - seconds).abs() <= seconds / 10
      expect listed.text_at("{entry}.warnings.0.code") == "larger_problem"
    }

    expect admin.put("/clusters/aspen", cluster.replace("1,2,4,8,16,32,64", "1,2")).status() == 200
    kill()
    start([])
    expect ann.get("/studies/{id}/alternatives").body == listed.body
    expect ann.get("/studies/{id}").body == study.body
  })
}

// With `only: []` there are no faults, and just the order of the server's tasks changes.
test "of two results for one trial at once, one is kept and charged" with scenarios {
  with_server(() => {
    add_cluster()
    ann = sign_up("ann")
    id = open_study(ann).text_at("id")
    statuses = simulate(only: [], () => {
      tasks.map_index(2, i => report(ann, id, 1, finished_in(60 + 60 * i)).status())
    })

    study = ann.get("/studies/{id}")
    expect statuses.has(200) and statuses.has(409) and study.int_at("trials.size") == 1
    expect study.int_at("budget.spent") == if statuses[0] == 200 { 1 } else { 2 }
  })
}

test "a result that races with the study's end is counted or refused" with scenarios {
  with_server(() => {
    add_cluster()
    ann = sign_up("ann")
    id = open_study(ann).text_at("id")
    statuses = simulate(only: [], () => tasks.map_index(2, i => {
      reply = if i == 0 {
        report(ann, id, 1, finished_in(60))
      } else {
        ann.post("/studies/{id}/finish", "")
      }

      reply.status()
    }))

    study = ann.get("/studies/{id}")
    expect statuses[1] == 200 and study.text_at("ending.reason") == "stopped_early"
    expect statuses[0] == if study.int_at("trials.size") == 1 { 200 } else { 404 }
    expect (study.json_at("recommendation") != "null") == (statuses[0] == 200)
  })
}

test "alternatives that race with the study's end are refused or whole" with scenarios {
  with_server(() => {
    add_cluster()
    ann = sign_up("ann")
    id = open_study(ann).text_at("id")
    expect report(ann, id, 1, finished_in(10)).status() == 200
    replies = simulate(only: [], () => tasks.map_index(3, i => {
      if i == 0 {
        ann.post("/studies/{id}/finish", "")
      } else {
        ann.get("/studies/{id}/alternatives")
      }
    }))

    listed = ann.get("/studies/{id}/alternatives")
    expect listed.int_at("alternatives.size") > 0
    expect replies[1..].all(reply => reply.status() == 409 or reply.body == listed.body)
    expect ann.get("/studies/{id}").body == replies[0].body
  })
}

// This runs many times, each with another fault: a crash, a power loss, a full disk or a failed
// sync, at each write and sync in turn.
test "whatever fails, an acknowledged result is kept and a retry isn't charged twice"
    with scenarios {
  with_server(() => {
    add_cluster()
    ann = sign_up("ann")
    ids = List.filled_by(2, _ => open_study(ann).text_at("id"))
    replies = simulate(() => tasks.map_index(2, i => report(ann, ids[i], 1, finished_in(600))))

    for i, id in ids {
      if replies[i].end is :status(200) { expect ann.get("/studies/{id}").body == replies[i].body }

      retry = report(ann, id, 1, finished_in(600))
      expect retry.int_at("trials.size") == 1 and retry.int_at("budget.spent") == 10
    }
  })
}

// The tests that use this find each route by themselves.
fn set_up_customer(name: Str) -> Customer {
  (owner, spare, admin) = (sign_up(name), log_in(name), log_in("admin"))
  expect admin.put("/clusters/aspen", json.encode(sample_cluster())).status() == 200
  new = json.object().put("title", "{name}'s ocean").put("cluster", "aspen").put("size", 1000)
  id = owner.post("/studies", new.finish()).text_at("id")
  for at, failure in ["timed_out", "crashed", "out_of_memory"] {
    expect report(owner, id, at + 1, json.object().put("outcome", failure).finish()).status() == 200
  }

  expect report(owner, id, 4, finished_in(30)).status() == 200

  mesh = json.object().put("title", "{name}'s mesh").put("cluster", "aspen").put("size", 1000)
  stepped =
    mesh.put("steps", 500).put("fewest_steps", 2).put("max_jobs", 9).put("restart_seconds", 60)
  expect owner.post("/studies", stepped.finish()).status() == 201

  Customer {
    people: [owner],
    staff: [admin],
    staff_only: ["PUT DELETE /clusters/:name", "/staff/:name"],
    leavers: [(spare, spare.new_request("POST", "/logout", ""))],
  }
}

test "each route keeps researchers apart" with scenarios {
  set_time_limit(5m)
  access_test.run(with_server, set_up_customer, [
    :shared_reply("GET /clusters"),
    :shared_reply("GET /clusters/:name"),
  ])
}

// This sends thousands of generated requests, and fails if one breaks a rule in state.stet, causes
// a panic or gets a 500.
test "no sequence of requests breaks a rule" (seed: request_search.Seed) with scenarios {
  request_search.run(with_server, seed, set_up_customer)
}

// This runs in two worlds, and Ann opens her study in only one.
test "nobody else can tell that Ann has a study" with scenarios {
  two_worlds.run(with_server, worlds => {
    (ann, bo) = (set_up_customer("ann").people[0], set_up_customer("bo").people[0])
    _ = worlds.secretly(owner: ann, outsiders: [bo, anonymous()], () => open_study(ann))
  })
}

test "nobody else can tell that Ann has reported a trial or ended her study" with scenarios {
  set_time_limit(120s)
  two_worlds.run(with_server, worlds => {
    (ann, bo) = (set_up_customer("ann").people[0], set_up_customer("bo").people[0])
    id = open_study(ann).text_at("id")
    outsiders = [bo, log_in("admin"), anonymous()]
    _ = worlds.secretly(owner: ann, outsiders, () => {
      expect report(ann, id, 1, finished_in(60)).status() == 200
      ann.post("/studies/{id}/finish", "")
    })
  })
}

test "an old session needs the password to delete the account" with scenarios {
  with_server(() => {
    ann = sign_up("ann")
    wait(day)
    expect ann.delete("/me").status() == 403
    expect ann.call("DELETE", "/me", `{"password":"ann password"}`).status() == 204
  })
}

test "a deleted account's studies don't pass to the next member of that name" with scenarios {
  with_server(() => {
    add_cluster()
    ann = sign_up("ann")
    path = "/studies/{open_study(ann).text_at("id")}"
    expect ann.post("/logout", "").status() == 204
    expect ann.get(path).status() == 401

    again = log_in("ann")
    expect again.get(path).status() == 200
    expect again.delete("/me").status() == 204

    namesake = sign_up("ann")
    expect namesake.get("/studies").json_at("studies") == "[]"
    expect namesake.get(path).status() == 404
  })
}
