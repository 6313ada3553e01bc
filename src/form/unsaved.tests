// What becomes of an interview or a correction that has been begun, and not yet saved.
import test_tabs { BrowserTab, css }
import server/scenarios { TestClient, wait }
import ../findings
import ../form_helpers {
  OnForm, Touch, bina_on_record, choose_answers, log_of, on_form, open_correction, praise_in_johi,
  touch,
}
import ../helpers { answers, coordinator, correct_to, rows_for }
import ../interviews { Details }
import ../main { play }

const unsaved_notice = "You typed this earlier, and it hasn't been saved."
const three_changes: List<Touch> = [:enough(:no), :fair(:no), :asker(:distributor)]

test "all of a correction comes back after a reload or Back" with scenarios, test_tabs {
  order = each([0, 1, 2], [0, 2, 1], [1, 0, 2], [1, 2, 0], [2, 0, 1], [2, 1, 0])
  is_reloaded = each(true, false)
  play(() => {
    (bina, tab) = bina_on_record(saved: praise_in_johi)
    open_correction(tab)
    for i in order { touch(tab, three_changes[i]) }
    if is_reloaded {
      tab.reload()
    } else {
      tab.click("Interviews")
      tab.back()
    }

    expect three_changes.all(it => tab.is_checked(it.control()))
    tab.click("Save correction")
    expect log_of(bina) == ["Johi 2027-03-01 distributor no/no"]
  })
}

test "Cancel drops a correction, even one that has come back" with scenarios, test_tabs {
  is_reloaded = each(false, true)
  play(() => {
    (bina, tab) = bina_on_record(saved: praise_in_johi)
    open_correction(tab)
    for change in three_changes { touch(tab, change) }
    if is_reloaded { tab.reload() }
    tab.click("Cancel")
    tab.click("Correct the interview in Johi")
    expect tab.is_checked("No, I only listen") and tab.count(css("input[value=yes]:checked")) == 2
    expect log_of(bina) == ["Johi 2027-03-01 independent yes/yes"]
  })
}

test "Discard drops a correction that has come back, for good" with scenarios, test_tabs {
  play(() => {
    (_, tab) = bina_on_record(saved: praise_in_johi)
    open_correction(tab)
    as_saved = on_form(tab)
    choose_answers(tab, :no, :no)
    tab.reload()
    expect tab.is_visible(unsaved_notice)
    tab.click("Discard")
    expect on_form(tab) == as_saved
    tab.reload()
    expect on_form(tab) == as_saved and not tab.is_visible(unsaved_notice)
  })
}

test "a correction stays on the device until it's saved, or its interview is deleted"
    with scenarios, test_tabs {
  buttons: List<Str> = each(["Save correction"], ["Delete", "Delete it"])
  play(() => {
    (_, tab) = bina_on_record(saved: praise_in_johi)
    open_correction(tab)
    touch(tab, :enough(:no))
    expect tab.stored_keys(:unsent).size == 1
    for button in buttons { tab.click(button) }
    expect tab.address() == "/interviews" and tab.stored_keys(:unsent).is_empty()
  })
}

// ## Any changes, and any interruption

// A touch that leaves one field with a whole value.
type Change = Touch where it is not :start_in_mehar | :type_village | :paste_village | :step_date

type Changes = List<Change> where it.size <= 4
type Interruption = reload | link_and_back | link_and_link | failed_save | next_day

fn interrupt(tab: BrowserTab, interruption: Interruption, is_correction: Bool) {
  match interruption {
    :reload => tab.reload()
    :link_and_back => {
      tab.click("Interviews")
      tab.back()
    }
    :link_and_link => if is_correction {
      open_correction(tab)
    } else {
      for link in ["Interviews", "Record"] { tab.click(link) }
    }
    :failed_save => {
      tab.set_network(:offline)
      tab.click(css("form.interview .primary"))
      wait(1m)
      tab.set_network(:ok)
      tab.reload()
    }
    :next_day => wait(11h)
  }

  // Record starts empty, and offers a draft that began with another village or day.
  if not is_correction and tab.count(css("button", text: "Continue here")) > 0 {
    expect tab.count(css("input:checked")) == 0
    tab.click("Continue here")
  }
}

// Her newest interview, as a form would show it.
fn last_entered(bina: TestClient) -> OnForm {
  row = copy (rows_for(bina).max_by(it => bina.send(Server.interviews.own(it.id)).entered_at)
    else panic("she has entered one"))
  saved = bina.send(Server.interviews.own(row.id)).details
  OnForm {
    village: "{row.village}, {row.district}",
    date: "{saved.date}",
    asker: saved.asker.name,
    enough: saved.enough.name,
    fair: saved.fair.name,
    needs: saved.needs.map(it => Text(it.name)),
  }
}

fn check_survives(changes: [Touch], interruption: Interruption, is_correction: Bool) {
  play(() => {
    (bina, tab) = bina_on_record(saved: praise_in_johi)
    wait(1m)
    if is_correction { open_correction(tab) }
    touch(tab, :enough(:no))
    for change in changes { touch(tab, change) }
    entered = on_form(tab)
    interrupt(tab, interruption, is_correction)
    expect on_form(tab) == entered

    if entered.asker.is_empty() { touch(tab, :asker(:independent)) }
    if entered.fair.is_empty() { touch(tab, :fair(:partly)) }
    finished = on_form(tab)
    tab.click(css("form.interview .primary"))
    expect last_entered(bina) == finished
  })
}

test "an unsaved form comes through any interruption whole, and is saved as it's shown" (
  changes: Changes,
  interruption: Interruption,
  is_correction: Bool,
) with scenarios, test_tabs {
  set_time_limit(5m)
  check_survives(changes, interruption, is_correction)
}

test "so does one that has a change to every field, or has moved and been left unanswered"
    with scenarios, test_tabs {
  set_time_limit(5m)
  every_field: List<Touch> = [:date_earlier, :asker(:distributor), :fair(:partly), :need(:water)]
  changes = each([Touch.go_to_warah] + every_field, every_field + [Touch.go_to_warah])
  check_survives(changes, each(Interruption.all), each(true, false))
}

// ## A correction from another device

test "a correction that's begun isn't changed by one from another device until Save is pressed"
    with scenarios, test_tabs {
  (is_begun, is_reloaded) = (each(true, false), each(false, true))
  play(() => {
    (bina, tab) = bina_on_record(saved: praise_in_johi)
    open_correction(tab)
    if is_begun { touch(tab, :enough(:no)) }
    if is_reloaded { tab.reload() }
    entered = on_form(tab)

    own = bina.send(Server.interviews.own(rows_for(bina)[0].id))
    correct_to(bina, own.id, Details { ..own.details, fair: :partly })
    wait(20s)
    if is_begun {
      expect on_form(tab) == entered
      tab.click("Save correction")
      expect tab.is_visible("This changed while you were editing.")
      expect log_of(bina) == ["Johi 2027-03-01 independent yes/partly"]
    }

    both = OnForm { ..entered, fair: "partly" }
    expect on_form(tab) == both
    wait(1s)
    tab.click("Save correction")
    expect last_entered(bina) == both
  })
}

test "a correction that comes back is laid over a newer one, and is saved as it's shown"
    with scenarios, test_tabs {
  play(() => {
    (bina, tab) = bina_on_record(saved: praise_in_johi)
    open_correction(tab)
    touch(tab, :enough(:no))
    tab.click("Interviews")
    row = copy rows_for(bina)[0]
    correct_to(bina, row.id, answers(row.village_id, :independent, :yes, :partly))

    tab.click("Correct the interview in Johi")
    expect (on_form(tab).enough, on_form(tab).fair) == ("no", "partly")
    expect tab.is_visible(unsaved_notice)
    tab.click("Save correction")
    expect log_of(bina) == ["Johi 2027-03-01 independent no/partly"]
    expect coordinator().send(Server.findings.all()).all(it => it.taken_back == 0)
  })
}
