// Studies in which a trial times out, or fails for no reason of the program's own.
import random
import ../advice
import ../model
import ../programs { any_program, full_size, Program, run_study, sharing }
import ../samples { aspen, no_memory, ran, sample_problem }
import ../study_view { StudyView, TrialView }
import ../trial { Outcome, Setup, Trial }
import ./replies { last_words, message_of, request_in, trials_in, view_of }

test "after her full problem times out, she isn't told to request little more than that" {
  small = Program { work: 2200.0, startup: 10.0, shared_mb: 30_000.0, fixed_mb: 100.0 }
  large = Program { ..small, work: 22_000.0 }
  view = view_of(run_study(aspen(), small.problem(smallest_size: 500), (_, trial) => {
    if trial.setup.size > 600_000 { large.answer(trial) } else { small.answer(trial) }
  }))

  late = view.trials[4].proposal.value
  expect view.trials[4].result == :timed_out
  expect late.machines == 2 and late.size == full_size and late.minutes == 102
  expect request_in(view).machines != 2 or request_in(view).hours >= 4
  expect request_in(view).hours * 3600 >= 10 + 22_000 / request_in(view).machines
  expect message_of(view, :rests_on_timeout) is some(message)
    and message.contains("may take much longer than expected")
}

test "she's told of the one memory failure that cost her the request" {
  program = sharing(846_000.0, 1_391_000.0)
  view = view_of(run_study(aspen(), program.problem(smallest_size: 500), (number, trial) => {
    if number == 7 { no_memory } else { program.answer(trial) }
  }))

  expect view.recommendation is none
  expect last_words(view).ends_with(
    "Trial 7 (8 machines, size 62500) ran out of memory, and this result alone rules out a request. "
      + "If it was a fluke, you can open a new study."
  )
}

fn with_hung_trials(hung: [Int]) -> StudyView {
  program = sharing(400_000.0, 200_000.0)
  view_of(run_study(aspen(), program.problem(smallest_size: 500), (number, trial) => {
    if hung.has(number) { :timed_out } else { program.answer(trial) }
  }))
}

test "she's told of the one timeout that cost her the request" {
  view = with_hung_trials([3])
  expect view.recommendation is none
  expect last_words(view).ends_with(
    "Trial 3 (16 machines, size 15625) timed out, and this result alone rules out a request. "
      + "If it hung, you can open a new study."
  )
}

test "if it takes two timeouts to cost her the request, neither is named" {
  view = with_hung_trials([2, 3])
  expect trials_in(view) == "1x976 4x3906 2x3906 2x1953 8x1953 32x1953 32x3906 1x500"
  expect view.budget.spent == 1282 and view.ending?.reason == :budget_spent
  expect view.recommendation is none
  expect last_words(view).ends_with("than any queue gives in whole hours.")
}

test "she's told which timeout her request rests on" {
  expect message_of(with_hung_trials([6]), :rests_on_timeout)
    == "Trial 6 (16 machines, size 62500) timed out. That's slower than the finished trials predict, "
      + "by an unknown amount, so the job may take much longer than expected. "
      + "If it hung, you can open a new study."
}

fn StudyView.trials_where(self, keeps: fn(TrialView) -> Bool) -> List<Trial> {
  @trials.filter(keeps).map(shown => {
    it = shown.proposal.value
    ran(it.machines, it.size, it.minutes, shown.result)
  })
}

fn StudyView.has_request_without(self, number: Int) -> Bool {
  others = @trials_where(trial => trial.proposal.value.number != number)
  fitted = model.fit(aspen(), others) else return false
  advice.choose(aspen(), sample_problem(full_size), others, fitted) is not none
}

// Up to three trials of a drawn program fail for no reason of its own.
fn with_flukes(seed: Int, failures: [Outcome]) -> StudyView {
  var rng = random.new(u64(seed))
  program = any_program(edit rng)
  flukes = List.filled_by(3, _ => 1 + rng.below(12))
  view_of(run_study(aspen(), program.problem(smallest_size: 500), (number, trial) => {
    if flukes.has(number) { failures[number % failures.size] } else { program.answer(trial) }
  }))
}

fn TrialView.is_named_in(self, message: Str) -> Bool {
  it = @proposal.value
  noun = if it.machines == 1 { "machine" } else { "machines" }
  message.contains("Trial {it.number} ({it.machines} {noun}, size {it.size})")
}

test "whichever trials fail, the first that alone costs the request is named, and no other" {
  set_time_limit(120s)
  mixtures: List<List<Outcome>> = [[no_memory], [:timed_out], [no_memory, :timed_out]]
  var kinds = Set<(Int, Int)>()
  for seed in 0..450 {
    view = with_flukes(seed % 150, mixtures[seed / 150])
    if view.recommendation is not none {
      expect last_words(view).ends_with("A request is recommended.")
      continue
    }

    causes = view.trials.filter(trial => view.has_request_without(trial.proposal.value.number))
    lacked_memory = causes.filter(trial => trial.result is :out_of_memory(_))
    timeouts = causes.filter(trial => trial.result is :timed_out)
    kinds.add((lacked_memory.size, timeouts.size))
    if (lacked_memory + timeouts).first() is some(cause) {
      expect last_words(view).count("Trial ") == 1 and cause.is_named_in(last_words(view))
      expect last_words(view).contains("If it hung") == lacked_memory.is_empty()
    } else {
      expect last_words(view).ends_with("than any queue gives in whole hours.")
    }
  }

  // The studies that were drawn include each kind.
  expect [(0, 0), (1, 0), (2, 0), (0, 1)].all(kind => kinds.has(kind))
}

test "whichever trials hang, a request names just those that outlasted the finished runs' curve" {
  var counts = Set<(Int, Int)>()
  for seed in 0..150 {
    view = with_flukes(seed, [:timed_out])
    if view.recommendation is none { continue }

    plain = model.fit(aspen(), view.trials_where(trial => trial.result is :finished(_)))
      else panic("a request needs a finished trial")
    timeouts = view.trials.filter(trial => trial.result is :timed_out)
    outlasting = timeouts.filter(trial => {
      it = trial.proposal.value
      plain.time.at(Setup { machines: it.machines, size: it.size }) < F64(it.minutes * 60)
    })

    counts.add((outlasting.size, timeouts.size))
    message = message_of(view, :rests_on_timeout) else {
      expect outlasting.is_empty()
      continue
    }

    expect message.count("Trial ") == outlasting.size
    expect outlasting.all(trial => trial.is_named_in(message))
    expect message.ends_with("hung, you can open a new study.")
  }

  // The studies that were drawn include each kind.
  expect [(0, 1), (1, 1), (1, 2), (2, 2)].all(kind => counts.has(kind))
}
