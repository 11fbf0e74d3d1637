// Answers that are recorded exactly, so that any change to the fit or the search shows.
import codec
import random
import sha256
import ../programs { any_program_with_buffers }
import ../samples { sample_cluster }

// The fit and the search also serve studies with steps, and work on those mustn't show here.
test "studies without steps keep their trials and requests" {
  var answers = ""
  for seed in 0..200 {
    var rng = random.new(u64(seed))
    program = any_program_with_buffers(edit rng)
    study = program.study(smallest_size: 1, cluster: sample_cluster(), rng: rng)
    for tried in study.trials {
      answers.add("{tried.setup().machines} {tried.setup().size} {tried.proposal.minutes}, ")
    }

    if study.stage is :ended(_, :recommended(chosen)) {
      it = chosen.request
      answers.add("{it.machines} {it.hours} {it.efficiency_percent} {it.forecast}\n")
    }
  }

  expect codec.hex(sha256.sha256(answers))
    == "7381016c70d8dfc9b92f115302dc8b393e0821b2378760979dc2d69feb4f56ad"
}
