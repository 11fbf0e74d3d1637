// The routes by which staff describe clusters, and researchers look them up.
import error
import format
import json { Json }
import server/http { Request, Response, SignedIn, Staff }
import server/verbs { Verbs }
import ./cluster { Cluster, Name }
import ./state { database }

pub fn add_routes(edit router: http.Router<Text>) {
  router.read("GET /clusters/:name", show)

  // allow(mass-assignment): staff set every field of a cluster
  router.write("PUT /clusters/:name", save)
}

data ClusterView is Json { name: Text, limits: format.Flat<Cluster> }

fn show(_: SignedIn<Text>, name: Name) -> ClusterView {
  ClusterView { name, limits: format.Flat(error.found(database.state().clusters.get(name))) }
}

fn save(caller: Staff<Text>, request: Request, name: Name, cluster: Cluster) -> Response {
  if cluster.mistake() is some(mistake) { fail error.bad_request(mistake, code: "bad_cluster") }

  database.write(request, caller, (state, _) => {
    state.clusters.put(name, cluster)
    http.json_of(200, ClusterView { name, limits: format.Flat(cluster) })
  })
}
