// A study as the API shows it.
import json { Json }
import ./state { SavedStudy }
import ./trial { Proposal }

pub data StudyView {
  id: Text,
  title: Text,
  cluster: Text,
  opened_at: Moment,
  size: Int,
  smallest_size: Int,
  min_efficiency_percent: Int,
  budget: BudgetView,
  next_trial: ProposalView?,
}

pub StudyView is Json { writes_null = true }

// In machine minutes.
pub data BudgetView { total: Int, spent: Int, remaining: Int }

pub data ProposalView {
  number: Int,
  machines: Int,
  size: Int,
  minutes: Int,
  queue: Text,
  max_cost: Int,
}

pub fn of(id: Str, saved: SavedStudy) -> StudyView {
  // The budget's rule holds of the numbers that the researcher is sent.
  claim result.budget.remaining
    == saved.study.cluster.trial_budget - saved.study.trials.sum(trial => trial.cost())
  claim if result.next_trial is some(next) {
    next.max_cost == next.machines * next.minutes and next.max_cost <= result.budget.remaining
  }

  study = saved.study
  (total, spent) = (study.cluster.trial_budget, study.spent())
  StudyView {
    id,
    title: saved.title,
    cluster: saved.cluster_name,
    opened_at: saved.opened_at,
    size: study.problem.size,
    smallest_size: study.problem.smallest_size,
    min_efficiency_percent: study.problem.min_efficiency_percent,
    budget: BudgetView { total, spent, remaining: total - spent },
    next_trial: if study.stage is :waiting(proposal) {
      proposal_view(study.trials.size + 1, proposal)
    } else {
      none
    },
  }
}

fn proposal_view(number: Int, proposal: Proposal) -> ProposalView {
  ProposalView {
    number,
    machines: proposal.setup.machines,
    size: proposal.setup.size,
    minutes: proposal.minutes,
    queue: proposal.queue,
    max_cost: proposal.max_cost(),
  }
}

// A study's line in a list.
pub data Summary { id: Text, title: Text, cluster: Text, opened_at: Moment, has_ended: Bool }
pub Summary is Json

pub fn summary(id: Str, saved: SavedStudy) -> Summary {
  Summary {
    id,
    title: saved.title,
    cluster: saved.cluster_name,
    opened_at: saved.opened_at,
    has_ended: saved.study.stage is :ended(_, _),
  }
}
