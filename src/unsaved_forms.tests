// What becomes of an interview or a correction that has been begun, and not yet saved.
import test_tabs { BrowserTab, css }
import server/scenarios { TestClient, wait }
import ../share/survey { Answer, Asker, Need }
import ./helpers { correct_to, rows_for }
import ./interviews { Details, OnForm, choose_village, on_form }
import ./main { play }
import ./record_screen { bina_in_dadu, log_of, save_household }

// Returns Bina, and her page on Record once she has saved an independent yes/yes in Johi.
fn after_one_household() -> (TestClient, BrowserTab) {
  bina = bina_in_dadu()
  tab = bina.open_tab("/record")
  choose_village(tab, "Johi, Dadu")
  tab.click("No, I only listen")
  save_household(tab)
  (bina, tab)
}

fn open_correction(tab: BrowserTab) {
  tab.click("Interviews")
  tab.click("Correct the interview in Johi")
}

const three_changes: List<Str> = [
  "#question-enough input[value=no]",
  "#question-fair input[value=no]",
  "input[value=distributor]",
]

test "all of a correction comes back after a reload or Back" with scenarios, test_tabs {
  order = each([0, 1, 2], [0, 2, 1], [1, 0, 2], [1, 2, 0], [2, 0, 1], [2, 1, 0])
  is_reloaded = each(true, false)
  play(() => {
    (bina, tab) = after_one_household()
    open_correction(tab)
    for i in order { tab.click(css(three_changes[i])) }
    if is_reloaded {
      tab.reload()
    } else {
      tab.click("Interviews")
      tab.back()
    }

    expect three_changes.all(it => tab.is_checked(css(it)))
    tab.click("Save correction")
    expect log_of(bina) == ["Johi 2027-03-01 distributor no/no"]
  })
}

test "Cancel drops a correction, even one that has come back" with scenarios, test_tabs {
  is_reloaded = each(false, true)
  play(() => {
    (bina, tab) = after_one_household()
    open_correction(tab)
    for change in three_changes { tab.click(css(change)) }
    if is_reloaded { tab.reload() }
    tab.click("Cancel")
    tab.click("Correct the interview in Johi")
    expect tab.is_checked("No, I only listen") and tab.count(css("input[value=yes]:checked")) == 2
    expect log_of(bina) == ["Johi 2027-03-01 independent yes/yes"]
  })
}

test "a correction stays on the device until it's saved, or its interview is deleted"
    with scenarios, test_tabs {
  buttons: List<Str> = each(["Save correction"], ["Delete", "Delete it"])
  play(() => {
    (_, tab) = after_one_household()
    open_correction(tab)
    tab.click(css(three_changes[0]))
    expect tab.stored_keys(:unsent).size == 1
    for button in buttons { tab.click(button) }
    expect tab.address() == "/interviews" and tab.stored_keys(:unsent).is_empty()
  })
}

// ## Any changes, and any interruption

type Change = go_to_warah | date_earlier | asker(Asker) | enough(Answer) | fair(Answer) | need(Need)

type Changes = List<Change> where it.size <= 4
type Interruption = reload | link_and_back | link_and_link | failed_save | next_day

fn make(tab: BrowserTab, change: Change) {
  match change {
    :go_to_warah => choose_village(tab, "Warah, Dadu")
    :date_earlier => tab.type("Date", "2027-02-10")
    :asker(asker) => tab.click(css("input[value={asker.name}]"))
    :enough(answer) => tab.click(css("#question-enough input[value={answer.name}]"))
    :fair(answer) => tab.click(css("#question-fair input[value={answer.name}]"))
    :need(need) => tab.click(css("input[value={need.name}]"))
  }
}

fn interrupt(tab: BrowserTab, interruption: Interruption, is_correction: Bool) {
  match interruption {
    :reload => tab.reload()
    :link_and_back => {
      tab.click("Interviews")
      tab.back()
    }
    :link_and_link => if is_correction {
      open_correction(tab)
    } else {
      for link in ["Interviews", "Record"] { tab.click(link) }
    }
    :failed_save => {
      tab.set_network(:offline)
      tab.click(css("form.interview .primary"))
      wait(1m)
      tab.set_network(:ok)
      tab.reload()
    }
    :next_day => wait(11h)
  }

  // Record starts empty, and offers a draft that began with another village or day.
  if not is_correction and tab.count(css("button", text: "Continue here")) > 0 {
    expect tab.count(css("input:checked")) == 0
    tab.click("Continue here")
  }
}

// Her newest interview, as a form would show it.
fn last_entered(bina: TestClient) -> OnForm {
  row = copy (rows_for(bina).max_by(it => bina.send(Server.interviews.own(it.id)).entered_at)
    else panic("she has entered one"))
  saved = bina.send(Server.interviews.own(row.id)).details
  OnForm {
    village: "{row.village}, {row.district}",
    date: "{saved.date}",
    asker: saved.asker.name,
    enough: saved.enough.name,
    fair: saved.fair.name,
    needs: saved.needs.map(it => Text(it.name)),
  }
}

fn check_survives(changes: [Change], interruption: Interruption, is_correction: Bool) {
  play(() => {
    (bina, tab) = after_one_household()
    wait(1m)
    if is_correction { open_correction(tab) }
    make(tab, :enough(:no))
    for change in changes { make(tab, change) }
    entered = on_form(tab)
    interrupt(tab, interruption, is_correction)
    expect on_form(tab) == entered

    if entered.asker.is_empty() { make(tab, :asker(:independent)) }
    if entered.fair.is_empty() { make(tab, :fair(:partly)) }
    finished = on_form(tab)
    tab.click(css("form.interview .primary"))
    expect last_entered(bina) == finished
  })
}

test "an unsaved form comes through any interruption whole, and is saved as it's shown" (
  changes: Changes,
  interruption: Interruption,
  is_correction: Bool,
) with scenarios, test_tabs {
  set_time_limit(5m)
  check_survives(changes, interruption, is_correction)
}

test "so does one that has a change to every field, or has moved and been left unanswered"
    with scenarios, test_tabs {
  set_time_limit(5m)
  every_field: List<Change> = [:date_earlier, :asker(:distributor), :fair(:partly), :need(:water)]
  changes = each([Change.go_to_warah] + every_field, every_field + [Change.go_to_warah])
  check_survives(changes, each(Interruption.all), each(true, false))
}

test "a correction that's begun isn't changed by one from another device until Save is pressed"
    with scenarios, test_tabs {
  (is_begun, is_reloaded) = (each(true, false), each(false, true))
  play(() => {
    (bina, tab) = after_one_household()
    open_correction(tab)
    if is_begun { make(tab, :enough(:no)) }
    if is_reloaded { tab.reload() }
    entered = on_form(tab)

    own = bina.send(Server.interviews.own(rows_for(bina)[0].id))
    correct_to(bina, own.id, Details { ..own.details, fair: :partly })
    wait(20s)
    if is_begun {
      expect on_form(tab) == entered
      tab.click("Save correction")
      expect tab.is_visible("This changed while you were editing.")
      expect log_of(bina) == ["Johi 2027-03-01 independent yes/partly"]
    }

    both = OnForm { ..entered, fair: "partly" }
    expect on_form(tab) == both
    wait(1s)
    tab.click("Save correction")
    expect last_entered(bina) == both
  })
}
