// A dialog to rename a village, or to remove one that was added by mistake.
import calls
import editing { Draft }
import router
import widgets/dialog
import ../../src/villages { ListedVillage, VillageDetails }
import ./layout { Field }

pub view VillageEditor(village: ListedVillage, has_interviews: Bool, on.close) {
  live decision = calls.deciding_on(village)
  var draft = Draft.of(VillageDetails { name: village.name, district: village.district })

  action remove() {
    skip if running

    is_sure = await dialog.confirm(
      "Remove {village.name}?",
      detail: "Its deliveries are removed too, any visit there is called off, and any count of complaints taken back is forgotten.",
      accept: "Remove it",
      is_destructive: true,
    )
    if not is_sure { return }
    await Server.villages.remove(@decision.seen)
    router.replace("/villages")
  }

  <dialog.Dialog aria-label="Edit this village" on.close={on.close()}>
    <form
      edits={edit @draft}
      key={village.id}
      on.submit={
        await Server.villages.rename(village.id, form)
        on.close()
      }
    >
      <h2>"Edit this village"</h2>
      <Field label="Village" value={edit @draft.name} required/>
      <Field label="District" value={edit @draft.district} required/>
      <footer>
        if not has_interviews {
          <button type="button" class="ghost danger" on.click={remove()}>"Remove"</button>
        }
        <button type="button" on.click={on.close()}>"Cancel"</button>
        <button class="primary">"Save"</button>
      </footer>
    </form>
  </dialog.Dialog>
}
