// Where a worker enters one household after another.
import drafts
import editing { Draft }
import locale
import time
import ../../share/survey { Asker }
import ../../src/fieldwork { Fieldwork }
import ../../src/interviews { Details }
import ../../src/villages { ListedVillage }
import ./calendar
import ./fieldwork_panel { AskedVisits, ChangeOfKind, Totals }
import ./interview_fields { InterviewFields }
import ./layout { Shell }

view RecordScreen() at "/record" in Shell {
  live villages = await Server.villages.list()
  live work = await Server.fieldwork.mine()

  <title>"New interview"</title>
  <header>
    <hgroup>
      <h1>"New interview"</h1>
      <p>
        "Tell the household that no name is taken, and that their answers won't affect their aid."
      </p>
    </hgroup>
  </header>
  if @villages.is_empty() {
    <p class="empty">"There are no villages yet. A coordinator adds them under Villages."</p>
  } else {
    <RecordForm villages={@villages} work={@work}/>
  }
}

// What stays the same from one household to the next. `date` is none for today, whenever that is.
data CarriedOver { village_id: Text? = none, asker: Asker? = none, date: time.Date? = none }

view RecordForm(villages: List<ListedVillage>, work: Fieldwork) {
  var carried = CarriedOver {}
  var chosen_date: time.Date? = none
  var has_just_saved = false
  var draft = Draft<Details>.blank().preset((edit new) => {
    new.village_id.set(@carried.village_id)
    new.date.set(@carried.date else calendar.today)
    if @carried.asker is some(asker) { new.asker.set(asker) }
  })

  live place = work.places.first_where(it => it.village_id == @draft.village_id.value())
  live is_saving = not Server.interviews.add.pending.is_empty()

  fn start_in(village_id: Text) {
    if @draft.village_id.value() != village_id { @draft.asker = Draft<Asker>.blank() }
    @draft.village_id.set(village_id)
    Window.focus("who-asks")
  }

  // A form that's begun before midnight also ends up with an earlier date, which nobody chose.
  fn note_chosen_date() {
    typed = @draft.date.value()
    @chosen_date = if typed != calendar.today { typed } else { none }
  }

  fn move_on_from(saved: Details) {
    Details { village_id, asker, date, .. } = saved
    @carried = CarriedOver {
      village_id,
      asker,
      date: if date == @chosen_date { date } else { none },
    }

    @has_just_saved = true
    Window.focus("question-enough")
  }

  <div class="record">
    <aside>
      <AskedVisits visits={work.visits} can_start={not @is_saving} on.start={start_in(value)}/>
      <Totals work={work}/>
    </aside>
    <form
      class="interview"
      edits={edit @draft}
      key={1}
      on.input={@has_just_saved = false}
      on.submit={
        shown = @draft.value()
        _ = await Server.interviews.add(form)
        move_on_from(shown else panic("only a complete form is sent"))
        form.reset()
      }
    >
      <InterviewFields
        draft={edit @draft}
        villages={villages}
        is_saving={@is_saving}
        on.redate={note_chosen_date()}
      >
        if (@place, @draft.asker.value()) is (some(known), some(said)) {
          <ChangeOfKind place={known} said={said}/>
        }
      </InterviewFields>
      <drafts.Autosave name="interview"/>
      <footer>
        if @draft.date.value() is some(date) and date < calendar.today {
          <p class="alert warning earlier-day" role="status">
            "This interview is dated {locale.date(date)}, not today."
          </p>
        }
        <button class="primary">"Save interview"</button>
      </footer>
    </form>

    // This isn't a toast, since it has to go once the next household is begun or brought back.
    <div class="saved" role="status">
      if @has_just_saved and @draft.enough.value() is none {
        <p class="alert success">"Saved. Ready for the next household."</p>
      }
    </div>
  </div>
}
