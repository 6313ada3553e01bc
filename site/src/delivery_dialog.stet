// A dialog to record a delivery, to one village or to several.
import locale
import time
import widgets/dialog
import widgets/toasts
import ../../src/deliveries
import ./calendar
import ./layout { Field }

pub data Destination { id: Text, name: Text }

pub view DeliveryDialog(villages: List<Destination>, on.record, on.close) {
  fn record(date: time.Date) {
    await Server.deliveries.record(villages.map(it => copy it.id), date)
    toasts.show("The delivery on {locale.date(date)} has been recorded.", kind: :success)
    await on.record()
    await on.close()
  }

  <dialog.Dialog aria-label="Record a delivery" on.close={on.close()}>
    // allow(unchecked-edit): The date is only a suggestion, and this only adds a delivery.
    <form on.submit={await record(form)}>
      <h2>"Record a delivery"</h2>
      <p class="destinations">"To {villages.map(it => copy it.name).join("; ")}"</p>
      <Field label="Day of the delivery" name="date" type="date" value={calendar.today} required/>
      <p class="muted">"Interviews from that day on will be judged apart from earlier ones."</p>
      <footer>
        <button type="button" on.click={on.close()}>"Cancel"</button>
        <button class="primary">"Record it"</button>
      </footer>
    </form>
  </dialog.Dialog>
}
