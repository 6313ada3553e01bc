// A dialog to rename a village, or to remove one that was added by mistake.
import calls
import editing { Draft }
import router
import widgets/dialog
import ../../src/villages { ListedVillage, VillageDetails }
import ./layout { Field }

// `has_own_count` is whether this coordinator has taken back a complaint there.
pub view VillageEditor(
  village: ListedVillage,
  has_interviews: Bool,
  has_own_count: Bool,
  on.close,
) {
  live decision = calls.deciding_on(village)
  var draft = Draft.of(VillageDetails { name: village.name, district: village.district })

  action remove() {
    skip if running

    is_sure = await dialog.confirm(
      "Remove {village.name}?",
      detail: "Its deliveries are removed too, any visit there is called off, and any count of complaints taken back is forgotten.",
      accept: "Remove it",
      is_destructive: true,
    )
    if not is_sure { return }
    await Server.villages.remove(@decision.seen)
    router.replace("/villages")
  }

  <dialog.Dialog aria-label="Edit this village" on.close={on.close()}>
    <form
      edits={edit @draft}
      key={village.id}
      on.submit={
        await Server.villages.rename(village.id, form)
        on.close()
      }
    >
      <h2>"Edit this village"</h2>
      <Field label="Village" value={edit @draft.name} required/>
      <Field label="District" value={edit @draft.district} required/>
      if has_own_count and not has_interviews {
        <p class="muted">
          "You took back a complaint here, so you can't remove this village. Another coordinator can."
        </p>
      }
      <footer>
        if not has_interviews and not has_own_count {
          <button type="button" class="ghost danger" on.click={remove()}>"Remove"</button>
        }
        <button type="button" on.click={on.close()}>"Cancel"</button>
        <button class="primary">"Save"</button>
      </footer>
    </form>
  </dialog.Dialog>
}
