// The routes by which staff describe clusters, and researchers look them up.
import error
import format
import json { Json }
import server/http { Request, Response, SignedIn, Staff }
import server/verbs { Verbs }
import ./cluster { Cluster, Name }
import ./paging { Paging }
import ./state { database }

pub fn add_routes(edit router: http.Router<Text>) {
  router.read("GET /clusters", list)
  router.read("GET /clusters/:name", show)
  router.write("DELETE /clusters/:name", delete)

  // allow(mass-assignment): staff set every field of a cluster
  router.write("PUT /clusters/:name", save)
}

data ClusterView is Json { name: Text, limits: format.Flat<Cluster> }

data ClusterPage { clusters: List<ClusterView>, next: Text? }
ClusterPage is Json { writes_null = true }

fn list(_: SignedIn<Text>, request: Request, paging: Paging) -> ClusterPage {
  database.read(request, state => {
    page = state.clusters.all().page(paging.from, paging.limit, (name, cluster) => {
      ClusterView { name, limits: format.Flat(cluster) }
    })

    ClusterPage { clusters: page.items, next: page.next }
  })
}

fn show(_: SignedIn<Text>, name: Name) -> ClusterView {
  ClusterView { name, limits: format.Flat(error.found(database.state().clusters.get(name))) }
}

fn save(caller: Staff<Text>, request: Request, name: Name, cluster: Cluster) -> Response {
  if cluster.mistake() is some(mistake) { fail error.bad_request(mistake, code: "bad_cluster") }

  database.write(request, caller, (state, _) => {
    state.clusters.put(name, cluster)
    http.json_of(200, ClusterView { name, limits: format.Flat(cluster) })
  })
}

fn delete(caller: Staff<Text>, request: Request, name: Name) -> Response {
  database.write(request, caller, (state, _) => {
    if not state.clusters.has(name) { fail error.not_found() }
    state.clusters.remove(name)
    http.empty(204)
  })
}
