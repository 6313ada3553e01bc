// What goes beside the form: the visits that a worker has been asked to make, and their totals.
import ../../share/comparison { least_interviews }
import ../../share/survey { Asker }
import ../../src/fieldwork { Fieldwork, Place }
import ../../src/visits { OpenVisit }
import ./badges { DueDate }
import ./progress { Progress }

// `on.start` gets the id of the village that the worker has chosen to begin in.
pub view AskedVisits(visits: List<OpenVisit>, can_start: Bool, on.start: Text) {
  if visits.is_empty() { return }
  <div class="card stack asked">
    <h2>"Visits asked of you"</h2>
    for visit in visits key visit.village.id {
      <div class="visit">
        <p><b>{visit.village.name}</b><span class="muted">", {visit.village.district}"</span></p>
        <DueDate due={visit.due}/>
        <p class="heard muted">
          <Progress asker={:independent} count={visit.heard}/>
          "{visit.heard} of {least_interviews} households"
        </p>
        <button
          class="small"
          aria-label="Start in {visit.village.name}"
          disabled={not can_start}
          on.click={on.start(visit.village.id)}
        >
          "Start"
        </button>
      </div>
    }
  </div>
}

pub view Totals(work: Fieldwork) {
  <dl class="stats">
    <div><dt>"Households today"</dt><dd>{work.today}</dd></div>
    <div><dt>"In all"</dt><dd>{work.in_all}</dd></div>
  </dl>
}

// Warns a worker whose answer about handing out aid differs from what's already known there.
pub view ChangeOfKind(place: Place, said: Asker) {
  if said == place.counts_as { return }
  <p class="alert warning" role="status">
    match said {
      :independent => "You're on record as handing out aid here, so this will count as a distributor's interview. If that's wrong, correct any interview that says so, and tell your coordinator."
      :distributor => "Your {place.interviews.with_noun("earlier interview", "earlier interviews")} here will count as a distributor's too."
    }
  </p>
}
