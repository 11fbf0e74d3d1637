// What the researcher is sent about a study that has ended.
import ../state { SavedStudy }
import ../study { Study }
import ../study_view { RecommendationView, StudyView }
import ../warning { Warning }

pub fn view_of(study: Study) -> StudyView {
  saved = SavedStudy { title: "Ocean", cluster_name: "aspen", opened_at: Moment.epoch(), study }
  study_view.of("id", saved)
}

pub fn request_of(study: Study) -> RecommendationView { request_in(view_of(study)) }

pub fn request_in(view: StudyView) -> RecommendationView {
  view.recommendation else panic("the study should end with a request")
}

pub fn listed_for(study: Study) -> List<RecommendationView> {
  study_view.alternatives(study)?.alternatives else panic("the study has ended")
}

// Each as machines x size, and then x steps if the study has them.
pub fn trials_in(view: StudyView) -> Text {
  setups = view.trials.map(trial => {
    it = trial.proposal.value
    if it.steps is some(steps) {
      "{it.machines}x{it.size}x{steps}"
    } else {
      "{it.machines}x{it.size}"
    }
  })

  setups.join(" ")
}

pub fn last_words(view: StudyView) -> Text {
  view.ending?.message else panic("the study has ended")
}

pub fn message_of(view: StudyView, code: Warning) -> Text? {
  request_in(view).warnings.first_where(warning => warning.code == code)?.message
}

pub fn codes_of(request: RecommendationView) -> List<Warning> {
  request.warnings.map(warning => warning.code)
}

pub fn warns_of(request: RecommendationView, code: Warning) -> Bool { codes_of(request).has(code) }

// Its hours are enough for `seconds`, and its expected time is within `share` of that.
pub fn is_near(request: RecommendationView, seconds: F64, share: F64) -> Bool {
  (F64(request.expected_seconds) / seconds - 1.0).abs() <= share
    and F64(request.hours * 3600) >= seconds
}
