// How each finding is put to a coordinator.
import icons
import ../../share/comparison { Finding, least_interviews, wide_gap }

pub fn meaning(finding: Finding) -> Text {
  match finding {
    :polite =>
      "Distributors hear yes at least {wide_gap} points more often than independent listeners do."
    :visit_needed =>
      "Fewer than {least_interviews} households have spoken to someone who didn't hand out aid."
    :unsatisfied =>
      "Fewer than four in five tell independent listeners yes, on one question or both."
    :conflicting => "Independent listeners hear yes, but distributors hear it at least {wide_gap} points less often."
    :satisfied => "At least four in five tell independent listeners yes, on each question."
  }
}

pub table tone(finding: Finding) -> Literal {
  :polite       => "warning"
  :visit_needed => "primary"
  :unsatisfied  => "danger"
  :conflicting  => "muted"
  :satisfied    => "success"
}

pub table icon(finding: Finding) -> icons.Drawing {
  :polite       => icons.drama
  :visit_needed => icons.footprints
  :unsatisfied  => icons.frown
  :conflicting  => icons.split
  :satisfied    => icons.circle_check
}
