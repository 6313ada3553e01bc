// Record, as a worker meets it in the field.
import test_tabs { BrowserTab, css }
import time
import server/scenarios { becomes_true, move_clock, wait }
import ./findings
import ./form_helpers {
  OnForm, Touch, bina_on_record, choose_answers, choose_village, field_touches, log_of, on_form,
  praise_in_warah, praise_to_distributor, save_household, saved_message, touch,
}
import ./helpers { add_village, coordinator, rows_for }
import ./main { play }

// ## During a save

const in_warah = "Warah 2027-03-01 independent yes/yes"
const in_johi = "Johi 2027-03-01 distributor yes/yes"

test "a visit that's started during a slow save gets its own interviews" with scenarios, test_tabs {
  is_signal_lost = each(false, true)
  play(() => {
    (bina, tab) = bina_on_record(saved: praise_in_warah, unsaved: praise_to_distributor)
    tab.set_network(if is_signal_lost { :offline } else { :late_request(3s) })
    tab.click("Save interview")
    wait(1s)
    could_start = tab.is_enabled("Start in Mehar")
    if could_start { tab.click("Start in Mehar") }
    if is_signal_lost {
      wait(16s)
      tab.set_network(:ok)
    }

    expect becomes_true(15s, () => tab.is_visible(saved_message))
    if not could_start { tab.click("Start in Mehar") }
    expect tab.is_visible(saved_message)
    expect tab.value("Village") == "Mehar, Dadu" and tab.count(css("input:checked")) == 0

    tab.click("No, I only listen")
    for _ in 0..5 { save_household(tab) }
    expect log_of(bina)
      == List.filled(5, Text("Mehar 2027-03-01 independent yes/yes")) + [in_johi, in_warah]
    found = coordinator().send(Server.findings.all())
    expect found.filter(it => it.comparison.finding is :satisfied).map(it => Text(it.village.name))
      == ["Mehar"]
    expect tab.count(css(".visit")) == 0
  })
}

test "a household that couldn't be saved stays in its village, though Start was tried meanwhile"
    with scenarios, test_tabs {
  play(() => {
    (bina, tab) = bina_on_record(saved: praise_in_warah, unsaved: praise_to_distributor)
    tab.set_network(:offline)
    tab.click("Save interview")
    wait(1s)
    if tab.is_enabled("Start in Mehar") { tab.click("Start in Mehar") }
    wait(2m)
    expect tab.value("Village") == "Johi, Dadu" and tab.is_checked("Yes, I handed out aid")
    expect tab.count(css("input[value=yes]:checked")) == 2 and not tab.is_visible(saved_message)

    tab.set_network(:ok)
    tab.click("Save interview")
    expect tab.is_visible(saved_message) and log_of(bina) == [in_johi, in_warah]
  })
}

type Connection = slow_request | slow_reply | lost_reply | gone

test "whatever is touched during a save, that household is saved as it was, and no change is lost"
    with scenarios, test_tabs {
  set_time_limit(5m)
  (connection, how) = (each(Connection.all), each([Touch.start_in_mehar] + field_touches))
  play(() => {
    (bina, tab) = bina_on_record(saved: praise_in_warah, unsaved: praise_to_distributor)
    sent = on_form(tab)
    tab.set_network(match connection {
      :slow_request => :late_request(3s)
      :slow_reply => :late_reply(3s)
      :lost_reply => :lost_reply(3)
      :gone => :offline
    })

    tab.click("Save interview")
    wait(1s)
    expect not tab.is_visible(saved_message)
    if tab.is_enabled(how.control()) { touch(tab, how) }
    touched = on_form(tab)
    if connection is :gone {
      wait(1m)
      expect on_form(tab) == sent
      tab.set_network(:ok)
      tab.click("Save interview")
    }

    expect becomes_true(15s, () => tab.is_visible(saved_message))
    expect log_of(bina) == [in_johi, in_warah]

    // The place and the day stay as she last saw them, and so does any answer that she changed.
    expect on_form(tab) == OnForm {
      ..touched,
      enough: if touched.enough == sent.enough { "" } else { touched.enough },
      fair: if touched.fair == sent.fair { "" } else { touched.fair },
    }
  })
}

test "a correction that's being saved takes no change that would then be lost"
    with scenarios, test_tabs {
  set_time_limit(5m)
  how = each(field_touches)
  play(() => {
    (bina, tab) = bina_on_record(saved: praise_in_warah, unsaved: praise_to_distributor)
    tab.click("Save interview")
    tab.visit("/interviews/{rows_for(bina)[0].id}")
    choose_answers(tab, :no, :yes)
    sent = on_form(tab)
    tab.set_network(:late_reply(3s))
    tab.click("Save correction")
    wait(1s)
    if tab.is_enabled(how.control()) { touch(tab, how) }
    expect on_form(tab) == sent
    wait(5s)
    expect log_of(bina) == ["Johi 2027-03-01 distributor no/yes", in_warah]
  })
}

// ## The date

// The first midnight in Pakistan after a scene starts, which begins 2 March.
fn midnight() -> Moment {
  time.parse("2027-03-02T00:00:00+05:00") else panic("that's a time")
}

fn wait_until(moment: Moment) { wait(moment - Clock.now()) }

// A sleeping phone's clock moves on, but its timers don't.
fn sleep_until(moment: Moment) { move_clock(moment - Clock.now()) }

fn date_warnings(tab: BrowserTab) -> List<Text> { tab.texts(css("form footer .warning")) }

test "the first interview after midnight, or after a night's sleep, is dated that day"
    with scenarios, test_tabs {
  has_slept = each(true, false)
  play(() => {
    (bina, tab) = bina_on_record()
    if has_slept {
      tab.hide()
      sleep_until(midnight() + 7h)
      tab.show()
      wait(10s)
    } else {
      wait_until(midnight() - 30s)
      wait(35s)
    }

    tab.click("Start in Mehar")
    tab.click("No, I only listen")
    choose_answers(tab, :yes, :yes)
    wait(2m)
    expect date_warnings(tab).is_empty()
    tab.click("Save interview")
    expect log_of(bina) == ["Mehar 2027-03-02 independent yes/yes"]
  })
}

test "an interview has the day of its first touch, however that comes and whenever it's finished"
    with scenarios, test_tabs {
  set_time_limit(5m)
  (begun, has_slept) = (each(midnight() - 300ms, midnight() + 1ms), each(false, true))
  how = each([Touch.start_in_mehar] + field_touches.filter(it => it is not :step_date))
  play(() => {
    (_, tab) = bina_on_record()
    if has_slept { sleep_until(begun) } else { wait_until(begun) }
    touch(tab, how)
    wait(2m)
    expect tab.value("Date") == if begun < midnight() { "2027-03-01" } else { "2027-03-02" }
  })
}

test "a delivery that's recorded as soon as a phone wakes is offered that day"
    with scenarios, test_tabs {
  play(() => {
    nadia = coordinator()
    tab = nadia.open_tab("/villages/{add_village(nadia, "Johi")}")
    sleep_until(midnight() + 7h)
    tab.click("Record a delivery")
    expect tab.value("Day of the delivery") == "2027-03-02"
  })
}

test "a date that was typed stays for days, with a warning beside Save until it's today's"
    with scenarios, test_tabs {
  play(() => {
    (bina, tab) = bina_on_record()
    warning = "This interview is dated Feb 10, 2027, not today."
    choose_village(tab, "Johi, Dadu")
    tab.type("Date", "2027-02-10")
    expect date_warnings(tab) == [warning]
    tab.click("No, I only listen")
    save_household(tab)
    expect log_of(bina) == ["Johi 2027-02-10 independent yes/yes"]

    wait_until(midnight() + 33h)
    tab.click("Start in Mehar")
    expect tab.value("Date") == "2027-02-10" and date_warnings(tab) == [warning]
    tab.type("Date", "2027-03-03")
    expect date_warnings(tab).is_empty()

    tab.visit("/interviews/{rows_for(bina)[0].id}")
    expect tab.value("Date") == "2027-02-10" and not tab.has_text(css("main"), "not today")
  })
}

test "a form that was begun before midnight keeps its day, and says so afterward"
    with scenarios, test_tabs {
  has_slept = each(false, true)
  play(() => {
    (bina, tab) = bina_on_record()
    wait_until(midnight() - 2m)
    tab.click("Start in Mehar")
    tab.click("No, I only listen")
    expect date_warnings(tab).is_empty()
    if has_slept {
      tab.hide()
      sleep_until(midnight() + 2m)
      tab.show()
    } else {
      wait_until(midnight() + 2m)
    }

    expect date_warnings(tab) == ["This interview is dated Mar 1, 2027, not today."]
    save_household(tab)
    expect log_of(bina) == ["Mehar 2027-03-01 independent yes/yes"]
    expect tab.value("Date") == "2027-03-02" and date_warnings(tab).is_empty()
  })
}

// ## After a save

test "\"Saved\" stays until the next household is begun, however that is"
    with scenarios, test_tabs {
  set_time_limit(2m)
  how = each(field_touches)
  play(() => {
    (_, tab) = bina_on_record(saved: praise_in_warah, unsaved: praise_to_distributor)
    tab.click("Save interview")
    wait(1m)
    expect tab.is_visible(saved_message)
    touch(tab, how)
    expect not tab.is_visible(saved_message)
  })
}

test "\"Saved\" isn't shown over a draft that's brought back" with scenarios, test_tabs {
  play(() => {
    (_, tab) = bina_on_record(saved: praise_in_warah, unsaved: praise_to_distributor)
    tab.reload()
    tab.click("Start in Mehar")
    tab.click("No, I only listen")
    save_household(tab)
    expect tab.is_visible(saved_message)
    tab.click("Continue here")
    expect tab.value("Village") == "Johi, Dadu" and not tab.is_visible(saved_message)
  })
}
