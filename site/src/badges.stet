// Small labels that look the same on every screen.
import locale
import time
import ../../share/survey { Answer, Asker }
import ./calendar
import ./wording

// The two kinds differ in shape as well as in color.
pub view AskerMark(asker: Asker, ...span) {
  <span class="mark {asker.name}" aria-hidden="true" ...></span>
}

pub view AskerLabel(asker: Asker) {
  <span class="asker"><AskerMark asker={asker}/>{wording.asker(asker)}</span>
}

pub view AnswerBadge(answer: Answer) {
  <span class="badge {answer_tone(answer)}">{wording.answer(answer).english}</span>
}

table answer_tone(answer: Answer) -> Literal {
  :yes    => "success"
  :partly => "warning"
  :no     => "danger"
}

pub view DueDate(due: time.Date) {
  live shown = if due.year == calendar.today.year {
    locale.date(due, :month_and_day)
  } else {
    locale.date(due)
  }

  if due < calendar.today {
    <span class="badge danger">"Was due {@shown}"</span>
  } else {
    <span class="badge">"By {@shown}"</span>
  }
}
