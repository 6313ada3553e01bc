// Where a worker enters one household after another.
import drafts
import editing { Draft }
import locale
import ../../src/fieldwork { Fieldwork }
import ../../src/interviews { Details }
import ../../src/villages { ListedVillage }
import ./calendar
import ./fieldwork_panel { AskedVisits, ChangeOfKind, Totals }
import ./interview_fields { InterviewFields }
import ./layout { Shell }
import ./next_household { NextHousehold }

view RecordScreen() at "/record" in Shell {
  live villages = await Server.villages.list()
  live work = await Server.fieldwork.mine()

  <title>"New interview"</title>
  <header>
    <hgroup>
      <h1>"New interview"</h1>
      <p>
        "Tell the household that no name is taken, and that their answers won't affect their aid."
      </p>
    </hgroup>
  </header>
  if @villages.is_empty() {
    <p class="empty">"There are no villages yet. A coordinator adds them under Villages."</p>
  } else {
    <RecordForm villages={@villages} work={@work}/>
  }
}

view RecordForm(villages: List<ListedVillage>, work: Fieldwork) {
  var next = NextHousehold()
  var draft = Draft<Details>.blank().preset((edit new) => @next.fill_in(edit new, calendar.today))
  var is_untouched_since_save = false

  live place = work.places.first_where(it => it.village_id == @draft.village_id.value())
  live is_saving = not Server.interviews.add.pending.is_empty()

  // "Saved" goes once the next household is begun. A draft that's brought back with "Continue here"
  // begins one with no input event, so that's known by its first answer.
  live shows_saved = @is_untouched_since_save and @draft.enough.value() is none

  fn start_in(village_id: Text) {
    interview_fields.go_to(edit @draft, village_id)
    Window.focus("who-asks")
  }

  fn move_on_from(saved: Details) {
    @next.follow(saved)
    @is_untouched_since_save = true
    Window.focus("question-enough")
  }

  <div class="record">
    <aside>
      <AskedVisits visits={work.visits} can_start={not @is_saving} on.start={start_in(value)}/>
      <Totals work={work}/>
    </aside>

    // A form that edits a draft needs a key, and starts afresh when that changes. This one's never
    // does, since `form.reset()` starts each household.
    <form
      class="interview"
      edits={edit @draft}
      key={1}
      on.input={@is_untouched_since_save = false}
      on.submit={
        // The next household follows from what's sent, whatever the draft holds after the wait.
        sent = @draft.value()
        _ = await Server.interviews.add(form)
        move_on_from(sent else panic("only a complete form is sent"))
        form.reset()
      }
    >
      <InterviewFields
        draft={edit @draft}
        villages={villages}
        is_saving={@is_saving}
        on.type_date={@next.remember_typed(value, calendar.today)}
      >
        if (@place, @draft.asker.value()) is (some(known), some(said)) {
          <ChangeOfKind place={known} said={said}/>
        }
      </InterviewFields>
      <drafts.Autosave name="interview"/>
      <footer>
        if @draft.date.value() is some(date) and date < calendar.today {
          <p class="alert warning earlier-day" role="status">
            "This interview is dated {locale.date(date)}, not today."
          </p>
        }
        <button class="primary">"Save interview"</button>
      </footer>
    </form>

    // This isn't a toast, since it has to go once the next household is begun or brought back.
    <div class="saved" role="status">
      if @shows_saved {
        <p class="alert success">"Saved. Ready for the next household."</p>
      }
    </div>
  </div>
}
