// Who has asked households in a village, and whether they count as independent there.
import calls
import locale
import widgets/dialog
import ../../share/comparison { least_interviews }
import ../../share/grounds { Grounds }
import ../../share/survey { Question }
import ../../src/distributors
import ../../src/people { Person }
import ../../src/village_report { OwnGap, Worker }
import ../../src/villages { ListedVillage }
import ./badges { AskerLabel }
import ./gaps
import ./worker_name { WorkerName }
import ./worker_select { WorkerSelect }

// `others` are the people who aren't known to have handed out aid here.
pub view Workers(
  village: ListedVillage,
  workers: List<Worker>,
  others: List<Person>,
  team: List<Person>,
) {
  <hgroup>
    <h2>"Who asked"</h2>
    if workers.any(worker => worker.own_gap is not none) {
      <p class="about-gaps">
        "A distributor's gap compares their own interviews with all the independent ones, and takes {least_interviews} of each. Both are from the latest round, whichever round is chosen above. The counts cover all rounds."
      </p>
    }
  </hgroup>
  if workers.is_empty() { <p class="muted">"Nobody has entered an interview here."</p> }
  <ul class="list workers">
    for worker in workers {
      <WorkerRow village={village} worker={worker} team={team}/>
    }
  </ul>
  if not others.is_empty() {
    // allow(unchecked-edit): This only adds to the list.
    <form
      class="inline"
      on.submit={
        await Server.distributors.add(village.id, form)
        form.reset()
      }
    >
      <div>
        <label>
          "Who else handed out aid here?"
          <WorkerSelect people={others}/>
        </label>
      </div>
      <button>"List as a distributor"</button>
    </form>
    <p class="muted">"All of their interviews here will count as a distributor's."</p>
  }
}

view WorkerRow(village: ListedVillage, worker: Worker, team: List<Person>) {
  live decision = calls.deciding_on(worker.grounds)
  live can_be_cleared = worker.grounds.counts_as() is :distributor and not worker.grounds.says_so

  // This can make a village satisfied, so it asks first.
  fn unlist() {
    is_sure = await dialog.confirm(
      "Count {worker.name} as independent?",
      detail: "Only do this if they didn't hand out aid in {village.name}.",
      accept: "Count as independent",
    )
    if is_sure {
      await Server.distributors.remove(village.id, worker.id, @decision.seen)
    }
  }

  <li tabindex="-1">
    <div>
      <WorkerName id={worker.id} name={worker.name} team={team}/>
      <small>
        "{worker.interviews.with_noun("interview", "interviews")}{reasons(worker.grounds)}"
      </small>
      if worker.taken_back is some(taken_back) {
        <p class="taken-back warning">
          "Took back {taken_back.count.with_noun("complaint", "complaints")}, the last on {locale.date(taken_back.last_day)}"
        </p>
      }
      if @can_be_cleared and worker.is_me {
        <p class="muted">"Only another coordinator can take you off the list."</p>
      }
    </div>
    if @can_be_cleared and not worker.is_me {
      <button class="small" aria-label="Take {worker.name} off the list" on.click={await unlist()}>
        "Take off the list"
      </button>
    }
    <AskerLabel asker={worker.grounds.counts_as()}/>
    if worker.own_gap is some(gap) { <OwnGapLine gap={gap}/> }
  </li>
}

view OwnGapLine(gap: OwnGap) {
  <p class="own-gap">
    match gap {
      :too_few => "{gaps.too_few} in the latest round."
      :points(points) => for question in Question.all {
        <span class.stands-out={gaps.stands_out(points.on(question))}>
          {gaps.describe_on(points, question)}
        </span>
        " "
      }
    }
  </p>
}

fn reasons(grounds: Grounds) -> Text {
  Grounds { says_so, retracted_at, listed_at } = grounds
  var text = ""
  if listed_at is not none { text.add(", and listed by a coordinator") }
  if says_so { text.add(", and says they handed out aid") }
  if retracted_at is not none {
    text.add(", and said they handed out aid in one that they've since changed or deleted")
  }

  text
}
