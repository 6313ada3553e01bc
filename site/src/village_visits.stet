// The independent visits that have been asked for in a village, and a form to ask for another.
import ../../share/comparison { least_interviews }
import ../../src/people { Person }
import ../../src/villages { ListedVillage }
import ../../src/visits { OpenVisit }
import ./badges { DueDate }
import ./calendar
import ./worker_name { WorkerName }
import ./worker_select { WorkerSelect }

// `listeners` are the people who could go as independent.
pub view Visits(
  village: ListedVillage,
  visits: List<OpenVisit>,
  listeners: List<Person>,
  team: List<Person>,
) {
  <h2>"Independent visits"</h2>
  if visits.is_empty() { <p class="muted">"Nobody is due to visit."</p> }
  <ul class="list visits">
    for visit in visits key visit.worker_id {
      <li tabindex="-1">
        <div>
          <WorkerName id={visit.worker_id} name={visit.worker} team={team}/>
          <small>"{visit.heard} of {least_interviews} households heard"</small>
        </div>
        <DueDate due={visit.due}/>
        <button
          class="small"
          aria-label="Call off {visit.worker}'s visit"
          on.click={await Server.visits.call_off(village.id, visit.worker_id)}
        >
          "Call off"
        </button>
      </li>
    }
  </ul>
  if listeners.is_empty() {
    <p class="alert">"Everyone on the team has handed out aid here. Invite someone who hasn't."</p>
  } else {
    <AskForm village={village} listeners={listeners}/>
  }
}

view AskForm(village: ListedVillage, listeners: List<Person>) {
  // allow(unchecked-edit): The date is only a suggestion, and no field shows a saved value.
  <form
    class="inline"
    on.submit={
      await Server.visits.ask(village.id, form)
      form.reset()
    }
  >
    <div>
      <label>
        "Who should go?"
        <WorkerSelect people={listeners}/>
      </label>
    </div>
    <div class="short">
      <label>
        "By" <input name="due" type="date" value={calendar.today.plus_days(7)} required/>
      </label>
    </div>
    <button class="primary">"Ask to visit"</button>
  </form>
  <p class="muted">"Only people who haven't handed out aid here are offered."</p>
}
