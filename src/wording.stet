// The words in which a researcher is told of a warning, or of how her study ended.
import ./advice { Request }
import ./cluster { Machines }
import ./crash_rules { has_crashes_past_finished_runs, has_unanswered_crashes_on, is_suspect }
import ./model
import ./planner { Ending }
import ./problem { Problem }
import ./study { Conclusion, Study }
import ./time_rules { minutes_after_timeouts }
import ./trial { Setup, Trial }
import ./warning { Warning }

pub fn of_warning(
  code: Warning,
  problem: Problem,
  trials: [Trial],
  request: Request,
  is_alternative: Bool = false,
) -> Text {
  match code {
    :larger_problem => {
      largest = trial.finished_setups(trials).map(setup => setup.size).max()
        else panic("a request needs a finished trial")
      times = (F64(problem.size) / F64(largest)).to_fixed(1)
      "The full problem is {times} times the largest that finished in a trial, whose size was {largest}."
    }
    :more_machines => "No comparable trial finished on this many machines."
    :fewer_machines => "No comparable trial finished on this few machines."
    :untried_baseline =>
      "Efficiency is relative to the cluster's smallest job, on which no comparable trial finished."
    :more_steps => {
      most = warning.most_steps_finished(trials, problem.size)
      "The full run has {problem.steps()} steps, and the most that a comparable trial finished is {most}."
    }
    :rests_on_timeout => timeout_message(trials)
    :poor_fit => "The scaling model typically misses the trials by over 15%."
    :uncertain_time => "The trials leave the time uncertain by more than a factor of two."
    :low_efficiency if is_alternative => "This many machines are expected to reach {request.efficiency_percent}% efficiency, which is under the {problem.min_efficiency_percent}% that you asked for."
    :low_efficiency => "No setup that safely fits, and is near the machines that were tried, reaches {problem.min_efficiency_percent}% efficiency."
    :tight_time if request.hours * 60 < minutes_after_timeouts(trials, request.machines) =>
      "No queue gives, in whole hours, twice the limit of a trial that timed out on these machines."
    :tight_time =>
      "The queue's time limit leaves less time to spare than the model's doubt calls for."
    :tight_memory => "The machines have less memory to spare than the model's doubt calls for."
    :uncertain_memory =>
      "The trials can't show that the full problem fits in the memory of this many machines."
    :crashed_in_trials => crash_message(problem, trials, request.machines)
  }
}

fn timeout_message(trials: [Trial]) -> Text {
  labels = model.find_outlasting_timeouts(trials).map(at => label(trials, at))

  // A request that an older model saved may rest on a timeout that today's would expect.
  who = if labels.is_empty() { "A trial" } else { labels.join(" and ") }
  which = if labels.size > 1 { "one of them" } else { "it" }
  "{who} timed out. That's slower than the finished trials predict, by an unknown amount, so the "
    + "job may take much longer than expected. If {which} hung, you can open a new study."
}

fn crash_message(problem: Problem, trials: [Trial], machines: Machines) -> Text {
  var reasons = List<Str>()
  if has_unanswered_crashes_on(trials, machines) {
    reasons.push("Trials on this number of machines crashed, and none as large finished on them.")
  } else if is_suspect(trials, machines) {
    reasons.push("Trials on fewer machines crashed, and none finished on this many or more.")
  }

  if has_crashes_past_finished_runs(trials) {
    reasons.push(
      if problem.stepping is none {
        "Trials crashed at sizes larger than any that finished, so the full size may too."
      } else {
        "Trials crashed with a larger size or more steps than each that finished, so the full run may too."
      }
    )
  }

  reasons.join(" ")
}

pub fn of_ending(study: Study, reason: Ending, conclusion: Conclusion) -> Text {
  var message = "{why_it_ended(reason)} {what_it_found(conclusion)}"
  if study.find_deciding_failure() is some(at) {
    (happened, doubt) = if study.trials[at].outcome is :timed_out {
      ("timed out", "hung")
    } else {
      ("ran out of memory", "was a fluke")
    }

    message.add(" {label(study.trials, at)} {happened}, and this result alone rules out a request.")
    message.add(" If it {doubt}, you can open a new study.")
  }

  message
}

table why_it_ended(reason: Ending) -> Str {
  :no_useful_trial => "No other trial that the cluster allows would teach enough."
  :budget_spent    => "What's left of the budget can't pay for a useful trial."
  :trial_limit     => "The study has reached its limit of trials."
  :keeps_crashing  => "The program keeps crashing."
  :stopped_early   => "You ended the study."
}

table what_it_found(conclusion: Conclusion) -> Str {
  :recommended(_)   => "A request is recommended."
  :nothing_finished => "No trial finished, so there's nothing to base a request on."
  :nothing_fits     => "Extrapolating from the trials, the full problem needs more memory or time than any queue gives in whole hours."
}

// How a message names the trial at this position.
fn label(trials: [Trial], at: Int) -> Text {
  Setup { machines, size, steps: _ } = trials[at].setup()
  noun = if machines == 1 { "machine" } else { "machines" }
  "Trial {at + 1} ({machines} {noun}, size {size})"
}
