// How each finding is put to a coordinator.
import icons
import ../../share/comparison { Comparison, Finding, least_interviews, wide_gap }
import ../../share/survey { Question }
import ./wording

// `has_gap` is whether every village that this is said of has a gap.
pub fn meaning(finding: Finding, has_gap: Bool) -> Text {
  match finding {
    :polite =>
      "Distributors hear yes at least {wide_gap} points more often than independent listeners do."
    :visit_needed =>
      "Fewer than {least_interviews} households have spoken to someone who didn't hand out aid."
    :unsatisfied =>
      "Fewer than four in five tell independent listeners yes, on one question or both."
    :conflicting if has_gap => "Independent listeners hear yes, but distributors hear it at least {wide_gap} points less often."
    :conflicting => "Independent listeners hear yes, but distributors hear complaints."
    :satisfied => "At least four in five tell independent listeners yes, on each question."
  }
}

pub table tone(finding: Finding) -> Literal {
  :polite       => "warning"
  :visit_needed => "primary"
  :unsatisfied  => "danger"
  :conflicting  => "muted"
  :satisfied    => "success"
}

pub table icon(finding: Finding) -> icons.Drawing {
  :polite       => icons.drama
  :visit_needed => icons.footprints
  :unsatisfied  => icons.frown
  :conflicting  => icons.split
  :satisfied    => icons.circle_check
}

// With no gap to draw, these counts are why a village's accounts conflict.
pub view ConflictInCounts(comparison: Comparison) {
  if comparison.finding is not :conflicting or comparison.gap is not none { return }
  for question in Question.all {
    if comparison.distributors.common_complaints(question) is some(complaints) {
      <p class="conflict">
        <b>"{wording.topic(question)}: "</b>
        "{complaints} of {comparison.distributors.interviews} households didn't tell distributors yes."
      </p>
    }
  }
}
