// Where a worker enters one household after another.
import drafts
import editing { Draft }
import time
import widgets/toasts
import ../../share/survey { Asker }
import ../../src/interviews { Details }
import ../../src/villages { ListedVillage }
import ./calendar
import ./interview_fields { InterviewFields }
import ./layout { Shell }

view RecordScreen() at "/record" in Shell {
  live villages = await Server.villages.list()

  <title>"New interview"</title>
  <header>
    <hgroup>
      <h1>"New interview"</h1>
      <p>
        "Tell the household that no name is taken, and that their answers won't affect their aid."
      </p>
    </hgroup>
  </header>
  if @villages.is_empty() {
    <p class="empty">"There are no villages yet. A coordinator adds them under Villages."</p>
  } else {
    <RecordForm villages={@villages}/>
  }
}

// What stays the same from one household to the next. `date` is none for today, whenever that is.
data Round { village_id: Text? = none, asker: Asker? = none, date: time.Date? = none }

view RecordForm(villages: List<ListedVillage>) {
  var round = Round {}
  var draft = Draft<Details>.blank().preset((edit new) => {
    new.village_id.set(@round.village_id)
    new.date.set(@round.date else calendar.today)
    if @round.asker is some(asker) { new.asker.set(asker) }
  })

  fn carry_on() {
    Details { village_id, asker, date, .. } = @draft.value() else return
    @round = Round { village_id, asker, date: if date != calendar.today { date } else { none } }
  }

  <form
    class="interview"
    edits={edit @draft}
    key={1}
    on.submit={
      _ = await Server.interviews.add(form)
      carry_on()
      form.reset()
      Window.focus("question-enough")
      toasts.show("Saved. Ready for the next household.", kind: :success)
    }
  >
    <InterviewFields draft={edit @draft} villages={villages}/>
    <drafts.Autosave name="interview"/>
    <footer><button class="primary">"Save interview"</button></footer>
  </form>
}
