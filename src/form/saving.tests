// Saving on a poor connection, and what happens to the form meanwhile.
import test_tabs { css }
import server/scenarios { becomes_true, wait }
import ../findings
import ../form_helpers {
  Household, OnForm, Touch, bina_on_record, choose_answers, complaint_in_johi, field_touches,
  log_of, on_form, praise_in_warah, praise_to_distributor, save_household, saved_message, touch,
}
import ../helpers { coordinator, rows_for, table_rows }
import ../main { play }

test "what a worker ticks is saved once, whatever the network does" with scenarios, test_tabs {
  play(() => {
    (_, tab) = bina_on_record(unsaved: complaint_in_johi)
    tab.set_network(each(:ok, :lost_request(1), :lost_reply(1), :repeat(5s)))
    tab.click("Save interview")
    wait(45s)
    tab.visit("/interviews")
    expect table_rows(tab) == ["Johi, Dadu | Mar 1, 2027 | Independent | Partly | No | Clean water"]
  })
}

test "with no signal, the answers wait on the screen to be sent again" with scenarios, test_tabs {
  play(() => {
    (bina, tab) = bina_on_record(unsaved: complaint_in_johi)
    tab.set_network(:offline)
    tab.click("Save interview")
    wait(2m)
    expect not tab.is_visible(saved_message) and tab.count(css("input:checked")) == 4
    tab.set_network(:ok)
    tab.click("Save interview")
    wait(1m)
    expect rows_for(bina).size == 1
  })
}

test "once a save has failed, Start moves that household to the visit's village, and asks about aid"
    with scenarios, test_tabs {
  play(() => {
    household = Household { village: "Johi", asker: :distributor, enough: :no, fair: :partly }
    (bina, tab) = bina_on_record(unsaved: household)
    touch(tab, :date_earlier)
    tab.set_network(:offline)
    tab.click("Save interview")
    wait(2m)
    tab.click("Start in Mehar")
    in_mehar = OnForm {
      village: "Mehar, Dadu",
      date: "2027-02-10",
      asker: "",
      enough: "no",
      fair: "partly",
      needs: [],
    }

    expect on_form(tab) == in_mehar

    tab.click("No, I only listen")
    tab.click("Start in Mehar")
    expect on_form(tab) == OnForm { ..in_mehar, asker: "independent" }

    tab.set_network(:ok)
    tab.click("Save interview")
    expect log_of(bina) == ["Mehar 2027-02-10 independent no/partly"]
    expect tab.texts(css(".heard")) == ["0 of 5 households"]
  })
}

// ## During a save

const in_warah = "Warah 2027-03-01 independent yes/yes"
const in_johi = "Johi 2027-03-01 distributor yes/yes"

test "a visit that's started during a slow save gets its own interviews" with scenarios, test_tabs {
  is_signal_lost = each(false, true)
  play(() => {
    (bina, tab) = bina_on_record(saved: praise_in_warah, unsaved: praise_to_distributor)
    tab.set_network(if is_signal_lost { :offline } else { :late_request(3s) })
    tab.click("Save interview")
    wait(1s)
    could_start = tab.is_enabled("Start in Mehar")
    if could_start { tab.click("Start in Mehar") }
    if is_signal_lost {
      wait(16s)
      tab.set_network(:ok)
    }

    expect becomes_true(15s, () => tab.is_visible(saved_message))
    if not could_start { tab.click("Start in Mehar") }
    expect tab.is_visible(saved_message)
    expect tab.value("Village") == "Mehar, Dadu" and tab.count(css("input:checked")) == 0

    tab.click("No, I only listen")
    for _ in 0..5 { save_household(tab) }
    expect log_of(bina)
      == List.filled(5, Text("Mehar 2027-03-01 independent yes/yes")) + [in_johi, in_warah]
    found = coordinator().send(Server.findings.all())
    expect found.filter(it => it.comparison.finding is :satisfied).map(it => Text(it.village.name))
      == ["Mehar"]
    expect tab.count(css(".visit")) == 0
  })
}

test "a household that couldn't be saved stays in its village, though Start was tried meanwhile"
    with scenarios, test_tabs {
  play(() => {
    (bina, tab) = bina_on_record(saved: praise_in_warah, unsaved: praise_to_distributor)
    tab.set_network(:offline)
    tab.click("Save interview")
    wait(1s)
    if tab.is_enabled("Start in Mehar") { tab.click("Start in Mehar") }
    wait(2m)
    expect tab.value("Village") == "Johi, Dadu" and tab.is_checked("Yes, I handed out aid")
    expect tab.count(css("input[value=yes]:checked")) == 2 and not tab.is_visible(saved_message)

    tab.set_network(:ok)
    tab.click("Save interview")
    expect tab.is_visible(saved_message) and log_of(bina) == [in_johi, in_warah]
  })
}

type Connection = slow_request | slow_reply | lost_reply | gone

test "whatever is touched during a save, that household is saved as it was, and no change is lost"
    with scenarios, test_tabs {
  set_time_limit(5m)
  (connection, how) = (each(Connection.all), each([Touch.start_in_mehar] + field_touches))
  play(() => {
    (bina, tab) = bina_on_record(saved: praise_in_warah, unsaved: praise_to_distributor)
    sent = on_form(tab)
    tab.set_network(match connection {
      :slow_request => :late_request(3s)
      :slow_reply => :late_reply(3s)
      :lost_reply => :lost_reply(3)
      :gone => :offline
    })

    tab.click("Save interview")
    wait(1s)
    expect not tab.is_visible(saved_message)
    if tab.is_enabled(how.control()) { touch(tab, how) }
    touched = on_form(tab)
    if connection is :gone {
      wait(1m)
      expect on_form(tab) == sent
      tab.set_network(:ok)
      tab.click("Save interview")
    }

    expect becomes_true(15s, () => tab.is_visible(saved_message))
    expect log_of(bina) == [in_johi, in_warah]

    // The place and the day stay as she last saw them, and so does any answer that she changed.
    expect on_form(tab) == OnForm {
      ..touched,
      enough: if touched.enough == sent.enough { "" } else { touched.enough },
      fair: if touched.fair == sent.fair { "" } else { touched.fair },
    }
  })
}

test "a correction that's being saved takes no change that would then be lost"
    with scenarios, test_tabs {
  set_time_limit(5m)
  how = each(field_touches)
  play(() => {
    (bina, tab) = bina_on_record(saved: praise_in_warah, unsaved: praise_to_distributor)
    tab.click("Save interview")
    tab.visit("/interviews/{rows_for(bina)[0].id}")
    choose_answers(tab, :no, :yes)
    sent = on_form(tab)
    tab.set_network(:late_reply(3s))
    tab.click("Save correction")
    wait(1s)
    if tab.is_enabled(how.control()) { touch(tab, how) }
    expect on_form(tab) == sent
    wait(5s)
    expect log_of(bina) == ["Johi 2027-03-01 distributor no/yes", in_warah]
  })
}
