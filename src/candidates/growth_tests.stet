// The trials that tell fast growth from poor scaling.
part of candidates

// This is well over the noise of a single run.
const least_time_gap = 0.2

// A larger run on more machines may be slow because the work grew fast, or because the machines
// were used poorly. The curve picks one, and its doubt doesn't reach as far as the other. So while
// the two give the full problem different times, a run that would tell them apart is worth its
// cost.
fn growth_tests(
  runs: [Untried],
  cluster: Cluster,
  problem: Problem,
  trials: [Trial],
  remaining: Int,
) -> List<Candidate> {
  claim every candidate in result { runs.any(run => run.candidate == candidate) }

  (steep, flat) = (model.time_curve(trials, curve.steep), model.time_curve(trials, curve.flat))
  full_runs = cluster.machine_counts.map(machines => problem.full_run(machines))
  if full_runs.all(full => gap(steep.at(full), flat.at(full)) < least_time_gap) { return [] }

  ranked(runs, remaining, least_time_gap, run => {
    gap(steep.at(run.candidate.setup), flat.at(run.candidate.setup))
  })
}
