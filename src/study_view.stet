// A study as the API shows it.
import format
import json { Json }
import ./planner { Ending }
import ./problem { Problem }
import ./state { SavedStudy }
import ./study { Recommendation, Study }
import ./trial { Outcome, Proposal }
import ./warning { Warning }
import ./wording

pub data StudyView {
  id: Text,
  title: Text,
  cluster: Text,
  opened_at: Moment,
  size: Int,
  smallest_size: Int,
  min_efficiency_percent: Int,
  steps: Int?,
  fewest_steps: Int?,
  max_jobs: Int?,
  restart_seconds: Int?,
  budget: BudgetView,
  trials: List<TrialView>,
  next_trial: ProposalView?,
  ending: EndingView?,
  recommendation: RecommendationView?,
}

pub StudyView is Json { writes_null = true }

// In machine minutes.
pub data BudgetView { total: Int, spent: Int, remaining: Int }

pub data ProposalView {
  number: Int,
  machines: Int,
  size: Int,
  steps: Int?,
  minutes: Int,
  queue: Text,
  max_cost: Int,
}

pub ProposalView is Json { writes_null = true }

pub data TrialView { proposal: format.Flat<ProposalView>, result: Outcome, cost: Int }
pub data EndingView { reason: Ending, message: Text }

pub data RecommendationView {
  machines: Int,
  jobs: Int,
  steps_per_job: Int?,
  hours: Int,
  queue: Text,
  expected_seconds: Int,
  expected_memory_mb: Int,
  expected_efficiency_percent: Int,
  is_extrapolated: Bool,
  warnings: List<WarningView>,
}

pub RecommendationView is Json { writes_null = true }

pub data WarningView { code: Warning, message: Text }

pub fn of(id: Str, saved: SavedStudy) -> StudyView {
  // The budget's rule holds of the numbers that the researcher is sent.
  claim result.budget.remaining
    == saved.study.cluster.trial_budget - saved.study.trials.sum(trial => trial.cost())
  claim if result.next_trial is some(next) {
    next.max_cost == next.machines * next.minutes and next.max_cost <= result.budget.remaining
  }

  // So does the rule about memory, whatever the steps are.
  claim if result.next_trial is some(next) {
    every trial in saved.study.trials {
      trial.outcome is not :out_of_memory(_)
        or trial.proposal.setup.machines != next.machines
        or trial.proposal.setup.size > next.size
    }
  }

  claim if result.recommendation is some(it) {
    every trial in saved.study.trials {
      trial.outcome is not :out_of_memory(_)
        or trial.proposal.setup.machines != it.machines
        or trial.proposal.setup.size > result.size
    }
  }

  // She's sent the trial that's waiting and the request that was chosen, so Study's claims hold of
  // them. Each is sent exactly when there is one.
  claim match saved.study.stage {
    :waiting(proposal) => result.next_trial is some(next)
      and next.shows(saved.study.problem, saved.study.trials.size + 1, proposal)
    :ended(_, _) => result.next_trial is none
  }

  claim match saved.study.stage {
    :ended(_, :recommended(chosen)) =>
      result.recommendation is some(it) and it.shows(saved.study.problem, chosen)
    else => result.recommendation is none
  }

  claim match saved.study.stage {
    :waiting(_) => result.ending is none
    :ended(reason, _) => result.ending is some(ending) and ending.reason == reason
  }

  // A queue takes whatever she's told to submit.
  claim if result.next_trial is some(next) {
    saved.study.cluster.allows(next.queue, next.machines, next.minutes)
  }

  claim if result.recommendation is some(it) {
    saved.study.cluster.allows(it.queue, it.machines, it.hours * 60)
  }

  // Her jobs together run every step exactly once. All but the last have `steps_per_job`, which
  // leaves the last at least one step, and no more than the others.
  claim if result.recommendation is some(it) {
    match result.steps {
      some(steps) => it.steps_per_job is some(per_job)
        and 1 <= steps - (it.jobs - 1) * per_job <= per_job
        and result.max_jobs is some(max_jobs)
        and 1 <= it.jobs <= max_jobs
      none => it.jobs == 1 and it.steps_per_job is none
    }
  }

  // Every result is shown as she reported it, with its charge.
  claim result.trials.size == saved.study.trials.size
  claim every at, trial in saved.study.trials {
    shown = result.trials[at]
    shown.proposal.value.shows(saved.study.problem, at + 1, trial.proposal)
      and shown.result == trial.outcome
      and shown.cost == trial.cost()
  }

  claim result.budget.total == saved.study.cluster.trial_budget
    and result.budget.spent + result.budget.remaining == result.budget.total

  study = saved.study
  (total, spent) = (study.cluster.trial_budget, study.spent())
  StudyView {
    id,
    title: saved.title,
    cluster: saved.cluster_name,
    opened_at: saved.opened_at,
    size: study.problem.size,
    smallest_size: study.problem.smallest_size,
    min_efficiency_percent: study.problem.min_efficiency_percent,
    steps: study.problem.stepping?.steps,
    fewest_steps: study.problem.stepping?.fewest_steps,
    max_jobs: study.problem.stepping?.max_jobs,
    restart_seconds: study.problem.stepping?.restart_seconds,
    budget: BudgetView { total, spent, remaining: total - spent },
    trials: List.filled_by(study.trials.size, at => {
      trial = study.trials[at]
      TrialView {
        proposal: format.Flat(proposal_view(study.problem, at + 1, trial.proposal)),
        result: trial.outcome,
        cost: trial.cost(),
      }
    }),
    next_trial: if study.stage is :waiting(proposal) {
      proposal_view(study.problem, study.trials.size + 1, proposal)
    } else {
      none
    },
    ending: if study.stage is :ended(reason, conclusion) {
      EndingView { reason, message: wording.of_ending(study, reason, conclusion) }
    } else {
      none
    },
    recommendation: if study.stage is :ended(_, :recommended(it)) {
      recommendation_view(study, it)
    } else {
      none
    },
  }
}

spec fn ProposalView.shows(self, problem: Problem, number: Int, proposal: Proposal) -> Bool {
  @number == number
    and @machines == proposal.setup.machines
    and @size == proposal.setup.size
    and (if problem.stepping is none { @steps is none } else { @steps == proposal.setup.steps })
    and @minutes == proposal.minutes
    and @queue == proposal.queue
    and @max_cost == @machines * @minutes
}

spec fn RecommendationView.shows(self, problem: Problem, chosen: Recommendation) -> Bool {
  request = chosen.request
  @machines == request.machines
    and @jobs == request.jobs
    and (if problem.stepping is none {
      @steps_per_job is none
    } else {
      @steps_per_job == problem.steps_per_job(request.jobs)
    })
    and @hours == request.hours
    and @queue == request.queue
    and @expected_seconds == request.forecast.seconds
    and @expected_memory_mb == request.forecast.memory_mb
    and @expected_efficiency_percent == request.efficiency_percent
    and @warnings.map(view => view.code) == chosen.warnings
    and @is_extrapolated == chosen.warnings.any(code => code.is_extrapolation())
}

fn proposal_view(problem: Problem, number: Int, proposal: Proposal) -> ProposalView {
  ProposalView {
    number,
    machines: proposal.setup.machines,
    size: proposal.setup.size,
    steps: problem.stepping.map(_ => proposal.setup.steps),
    minutes: proposal.minutes,
    queue: proposal.queue,
    max_cost: proposal.max_cost(),
  }
}

fn recommendation_view(
  study: Study,
  recommendation: Recommendation,
  is_alternative: Bool = false,
) -> RecommendationView {
  claim result.shows(study.problem, recommendation)

  Recommendation { request, warnings } = recommendation
  RecommendationView {
    machines: request.machines,
    jobs: request.jobs,
    steps_per_job: study.problem.stepping.map(_ => study.problem.steps_per_job(request.jobs)),
    hours: request.hours,
    queue: request.queue,
    expected_seconds: request.forecast.seconds,
    expected_memory_mb: request.forecast.memory_mb,
    expected_efficiency_percent: request.efficiency_percent,
    is_extrapolated: warnings.any(code => code.is_extrapolation()),
    warnings: warnings.map(code => WarningView {
      code,
      message: wording.of_warning(code, study.problem, study.trials, request, is_alternative),
    }),
  }
}

pub data AlternativesView { alternatives: List<RecommendationView> }
pub AlternativesView is Json

// Returns none if the study hasn't ended.
pub fn alternatives(study: Study) -> AlternativesView? {
  // She's sent the study's alternatives, in their order and field for field.
  claim match study.alternatives() {
    some(all) => result is some(view)
      and view.alternatives.size == all.size
      and every at, other in all { view.alternatives[at].shows(study.problem, other) }
    none => result is none
  }

  // Whichever she picks, its queue takes each job, and its machines never ran out of memory.
  claim if result is some(view) {
    every it in view.alternatives { study.cluster.allows(it.queue, it.machines, it.hours * 60) }
  }

  claim if result is some(view) {
    every it in view.alternatives {
      every trial in study.trials {
        trial.outcome is not :out_of_memory(_)
          or trial.proposal.setup.machines != it.machines
          or trial.proposal.setup.size > study.problem.size
      }
    }
  }

  // Its jobs together run every step exactly once.
  claim if result is some(view) {
    every it in view.alternatives {
      match study.problem.stepping {
        some(run) => it.steps_per_job is some(per_job)
          and 1 <= run.steps - (it.jobs - 1) * per_job <= per_job
          and 1 <= it.jobs <= run.max_jobs
        none => it.jobs == 1 and it.steps_per_job is none
      }
    }
  }

  others = try study.alternatives()
  AlternativesView {
    alternatives: others.map(other => recommendation_view(study, other, is_alternative: true)),
  }
}

// A study's line in a list.
pub data Summary { id: Text, title: Text, cluster: Text, opened_at: Moment, has_ended: Bool }
pub Summary is Json

pub fn summary(id: Str, saved: SavedStudy) -> Summary {
  Summary {
    id,
    title: saved.title,
    cluster: saved.cluster_name,
    opened_at: saved.opened_at,
    has_ended: saved.study.stage is :ended(_, _),
  }
}
