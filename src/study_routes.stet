// The routes by which a researcher runs her studies.
import error
import json { Json }
import server/http { Created, Reply, Request, Response, SignedIn }
import server/private_rows { Private }
import server/verbs { Verbs }
import ./access
import ./cluster { Name }
import ./paging { Paging }
import ./problem { Jobs, Problem, RestartSeconds, Stepping, TargetEfficiency }
import ./state { database, SavedStudy, Title }
import ./study { Refusal, Study }
import ./study_view { AlternativesView, StudyView, Summary }
import ./trial { Outcome, ProblemSize, Steps }

pub fn add_routes(edit router: http.Router<Text>) {
  router.read("GET /studies", list)
  router.write("POST /studies", open)
  router.read("GET /studies/:id", show)
  router.read("GET /studies/:id/alternatives", alternatives)
  router.write("DELETE /studies/:id", delete)

  // allow(mass-assignment): the researcher sets every field of an outcome
  router.write("PUT /studies/:id/trials/:number/result", report)
  router.write("POST /studies/:id/finish", finish)
}

data StudyPage { studies: List<Summary>, next: Text? }
StudyPage is Json { writes_null = true }

fn list(caller: SignedIn<Text>, request: Request, paging: Paging) -> StudyPage {
  database.read(request, state => {
    viewer = access.viewer_for(caller)
    rows = state.studies.all().under(viewer.id())
    page = rows.page(paging.from, paging.limit, ((_, id), stored) => {
      study_view.summary(id, try access.read_study(viewer, stored))
    })

    StudyPage { studies: page.items, next: page.next }
  })
}

data NewStudy is Json {
  title: Title,
  cluster: Name,
  size: ProblemSize,
  smallest_size: ProblemSize = 1,
  min_efficiency_percent: TargetEfficiency = 70,
  steps: Steps?,
  fewest_steps: Steps?,
  max_jobs: Jobs?,
  restart_seconds: RestartSeconds?,
}

fn NewStudy.problem(self) -> Problem {
  NewStudy { size, smallest_size, min_efficiency_percent, .. } = self
  if smallest_size > size {
    fail error.with_field(error.bad_request("smallest_size can't be over size"), "smallest_size")
  }

  Problem { size, smallest_size, min_efficiency_percent, stepping: @stepping() }
}

fn NewStudy.stepping(self) -> Stepping? {
  steps = @steps else {
    if @fewest_steps is not none { fail needs_steps("fewest_steps") }
    if @max_jobs is not none { fail needs_steps("max_jobs") }
    if @restart_seconds is not none { fail needs_steps("restart_seconds") }
    return none
  }

  fewest_steps = @fewest_steps else 1
  if fewest_steps > steps {
    fail error.with_field(error.bad_request("fewest_steps can't be over steps"), "fewest_steps")
  }

  Stepping {
    steps,
    fewest_steps,
    max_jobs: @max_jobs else 1,
    restart_seconds: @restart_seconds else 0,
  }
}

fn needs_steps(field: Literal) -> error.Error {
  error.with_field(error.bad_request("{field} can't be given without steps"), field)
}

fn open(caller: SignedIn<Text>, request: Request, new: NewStudy) -> Response {
  problem = new.problem()
  database.write(request, caller, (state, tx) => {
    cluster = state.clusters.get(new.cluster)
      else fail error.new(422, "there's no cluster of that name", code: "no_such_cluster")

    study = Study(cluster, problem)
    saved = SavedStudy { title: new.title, cluster_name: new.cluster, opened_at: tx.now, study }
    id = tx.new_id()
    state.studies.insert(access.writer_for(tx).key(id), Private(tx.user_id, saved))
    Created(study_view.of(id, saved)).respond()
  })
}

fn show(caller: SignedIn<Text>, request: Request, id: Str) -> StudyView {
  saved = access.study(database.state(), access.viewer_for(caller), id)
  if saved.study.problem.max_jobs() == 1 { return study_view.of(id, saved) }

  // If nothing fits, this tries every split on every count again, for each timeout and memory
  // failure.
  request.compute(() => study_view.of(id, saved))
}

fn alternatives(caller: SignedIn<Text>, request: Request, id: Str) -> AlternativesView {
  saved = access.study(database.state(), access.viewer_for(caller), id)

  // This may try every split on every count.
  request.compute(() => study_view.alternatives(saved.study))
    else fail error.conflict("the study hasn't ended", code: "not_ended")
}

fn delete(caller: SignedIn<Text>, request: Request, id: Str) -> Response {
  database.write(request, caller, (state, tx) => {
    viewer = access.writer_for(tx)
    _ = access.study(state, viewer, id)  // This fails unless she has such a study.
    state.studies.remove(viewer.key(id))
    http.empty(204)
  })
}

fn report(
  caller: SignedIn<Text>,
  request: Request,
  id: Str,
  number: Int,
  outcome: Outcome,
) -> Response {
  database.write(request, caller, (state, tx) => {
    viewer = access.writer_for(tx)
    var saved = access.study(state, viewer, id)
    saved.study.report(number, outcome) catch refusal { fail refusal_error(refusal, outcome) }
    state.studies.put(viewer.key(id), Private(tx.user_id, saved))
    http.json_of(200, study_view.of(id, saved))
  })
}

fn refusal_error(refusal: Refusal, outcome: Outcome) -> error.Error {
  match refusal {
    :no_such_trial => error.new(404, "that trial isn't waiting for a result", code: "no_such_trial")
    :already_reported =>
      error.conflict("that trial already has another result", code: "already_reported")
    :over_time_limit if outcome is :finished(_) => error.new(
      422,
      "seconds is over the trial's limit, so report it as timed_out",
      code: "over_time_limit",
    )
    // Calling this a timeout would lose the failure.
    :over_time_limit => error.new(
      422,
      "seconds is over the trial's limit, so report it without seconds",
      code: "over_time_limit",
    )
    :over_memory => error.new(422, "memory_mb is more than one machine has", code: "over_memory")
  }
}

fn finish(caller: SignedIn<Text>, request: Request, id: Str) -> Response {
  database.write(request, caller, (state, tx) => {
    viewer = access.writer_for(tx)
    var saved = access.study(state, viewer, id)
    saved.study.finish()
    state.studies.put(viewer.key(id), Private(tx.user_id, saved))
    http.json_of(200, study_view.of(id, saved))
  })
}
