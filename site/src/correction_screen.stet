// Where a worker corrects or deletes one of their interviews.
import calls
import drafts
import editing { Draft }
import form_state
import locale
import router
import widgets/dialog
import widgets/toasts
import ../../src/interviews
import ../../src/villages
import ./interview_fields { InterviewFields }
import ./layout { Shell }

view CorrectionScreen(id: Text) at "/interviews/{id}" in Shell {
  live villages = await Server.villages.list()
  live interview = await Server.interviews.own(id)
  live decision = calls.deciding_on(@interview)
  live is_saving = not Server.interviews.correct.pending.is_empty()
  var begun_from = @interview.details
  var draft = Draft.of(@begun_from)

  // A correction from another device mustn't slip into one that has been begun here.
  task follow_until_begun {
    run while not form_state.is_dirty("correction")
    restart on @interview.details

    @begun_from = @interview.details
  }

  action delete() {
    skip if running

    is_sure = await dialog.confirm(
      "Delete this interview?",
      detail: "The household's answers will no longer count, and can't be brought back.",
      accept: "Delete it",
      is_destructive: true,
    )
    if not is_sure { return }
    await Server.interviews.delete(@decision.seen)
    for unsaved in drafts.all.filter(it => it.path == "/interviews/{id}") {
      drafts.discard(unsaved)
    }

    toasts.show("The interview has been deleted.")
    router.replace("/interviews")
  }

  <title>"Correct an interview"</title>
  <header>
    <hgroup>
      <h1>"Correct an interview"</h1>
      <p>"You entered this on {locale.date_time(@interview.entered_at)}."</p>
    </hgroup>
  </header>
  <form
    id="correction"
    class="interview"
    edits={edit @draft}
    key={id}
    on.submit={
      // If another device has saved since, the form now marks what changed, and stops this press.
      @begun_from = @interview.details
      await next_draw()
      await Server.interviews.correct(id, form)
      toasts.show("Your correction has been saved.", kind: :success)
      router.push("/interviews")
    }
  >
    <InterviewFields draft={edit @draft} villages={@villages} is_saving={@is_saving}>
      if @interview.details.asker is :distributor {
        <p class="muted">
          "You said that you handed out aid. Even if you change or delete this interview, you'll count as a distributor in its village. If that was a slip, tell your coordinator too."
        </p>
      }
    </InterviewFields>
    <p class="muted">
      "Coordinators see when a complaint is taken back. That's when you change a no or partly to yes, or when you delete an interview that has one, move it to another village, or change its date so that it's about another delivery."
    </p>
    <drafts.Autosave name="correction"/>
    <footer>
      <button class="primary">"Save correction"</button>
      <button
        type="button"
        on.click={
          form.reset()
          router.push("/interviews")
        }
      >
        "Cancel"
      </button>
      <button type="button" class="ghost danger" on.click={delete()}>"Delete"</button>
    </footer>
  </form>
}
