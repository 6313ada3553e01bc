// Which date an interview gets on the form, around midnight and when one is typed.
import test_tabs { BrowserTab, css }
import server/scenarios { wait }
import ../form_helpers {
  Touch, bina_on_record, choose_answers, choose_village, complaint_in_johi, field_touches, log_of,
  save_household, saved_message, touch,
}
import ../helpers { day, midnight, rows_for, sleep_until, wait_until }
import ../main { play }

fn date_warnings(tab: BrowserTab) -> List<Text> { tab.texts(css("form footer .warning")) }

// ## Midnight

test "a form that's left open overnight moves on to the new day" with scenarios, test_tabs {
  play(() => {
    (_, tab) = bina_on_record(unsaved: complaint_in_johi)
    tab.click("Save interview")
    wait(11h)
    expect tab.value("Date") == "2027-03-02"
  })
}

test "the first interview after midnight, or after a night's sleep, is dated that day"
    with scenarios, test_tabs {
  has_slept = each(true, false)
  play(() => {
    (bina, tab) = bina_on_record()
    if has_slept {
      tab.hide()
      sleep_until(midnight() + 7h)
      tab.show()
      wait(10s)
    } else {
      wait_until(midnight() - 30s)
      wait(35s)
    }

    tab.click("Start in Mehar")
    tab.click("No, I only listen")
    choose_answers(tab, :yes, :yes)
    wait(2m)
    expect date_warnings(tab).is_empty()
    tab.click("Save interview")
    expect log_of(bina) == ["Mehar 2027-03-02 independent yes/yes"]
  })
}

test "an interview has the day of its first touch, however that comes and whenever it's finished"
    with scenarios, test_tabs {
  set_time_limit(5m)
  (begun, has_slept) = (each(midnight() - 300ms, midnight() + 1ms), each(false, true))
  how = each([Touch.start_in_mehar] + field_touches.filter(it => it is not :step_date))
  play(() => {
    (_, tab) = bina_on_record()
    if has_slept { sleep_until(begun) } else { wait_until(begun) }
    touch(tab, how)
    wait(2m)
    expect tab.value("Date") == if begun < midnight() { "2027-03-01" } else { "2027-03-02" }
  })
}

test "a form that was begun before midnight keeps its day, and says so afterward"
    with scenarios, test_tabs {
  has_slept = each(false, true)
  play(() => {
    (bina, tab) = bina_on_record()
    wait_until(midnight() - 2m)
    tab.click("Start in Mehar")
    tab.click("No, I only listen")
    expect date_warnings(tab).is_empty()
    if has_slept {
      tab.hide()
      sleep_until(midnight() + 2m)
      tab.show()
    } else {
      wait_until(midnight() + 2m)
    }

    expect date_warnings(tab) == ["This interview is dated Mar 1, 2027, not today."]
    save_household(tab)
    expect log_of(bina) == ["Mehar 2027-03-01 independent yes/yes"]
    expect tab.value("Date") == "2027-03-02" and date_warnings(tab).is_empty()
  })
}

test "an interview that's saved after midnight doesn't hold back the next one's date"
    with scenarios, test_tabs {
  play(() => {
    (_, tab) = bina_on_record(unsaved: complaint_in_johi)
    wait(11h)
    tab.click("Save interview")
    expect tab.is_visible(saved_message)
    expect tab.value("Date") == "2027-03-02"
  })
}

// ## A date that is typed

test "only an earlier day that the worker typed is kept for the next households"
    with scenarios, test_tabs {
  set_time_limit(5m)
  (typed, is_overnight) = (each("", "2027-03-01", "2027-02-28"), each(true, false))
  play(() => {
    wait(9h + 50m)  // until just before midnight in Pakistan
    (bina, tab) = bina_on_record(unsaved: complaint_in_johi)
    if not typed.is_empty() {
      for date in ["2027-02-01", typed] { tab.type("Date", date) }
    }

    if is_overnight { wait(20m) }
    for _ in 0..3 {
      choose_answers(tab, :yes, :yes)
      tab.click("Save interview")
    }

    today = if is_overnight { "2027-03-02" } else { "2027-03-01" }
    wanted = if typed == "2027-02-28" {
      [typed, typed, typed]
    } else {
      [today, today, "2027-03-01"]
    }

    expect rows_for(bina).map(row => row.date) == wanted.map(day)
  })
}

test "a date that was typed stays for days, with a warning beside Save until it's today's"
    with scenarios, test_tabs {
  play(() => {
    (bina, tab) = bina_on_record()
    warning = "This interview is dated Feb 10, 2027, not today."
    choose_village(tab, "Johi, Dadu")
    tab.type("Date", "2027-02-10")
    expect date_warnings(tab) == [warning]
    tab.click("No, I only listen")
    save_household(tab)
    expect log_of(bina) == ["Johi 2027-02-10 independent yes/yes"]

    wait_until(midnight() + 33h)
    tab.click("Start in Mehar")
    expect tab.value("Date") == "2027-02-10" and date_warnings(tab) == [warning]
    tab.type("Date", "2027-03-03")
    expect date_warnings(tab).is_empty()

    tab.visit("/interviews/{rows_for(bina)[0].id}")
    expect tab.value("Date") == "2027-02-10" and not tab.has_text(css("main"), "not today")
  })
}

test "a refused date is explained, and the answers last through a reload"
    with scenarios, test_tabs {
  play(() => {
    (_, tab) = bina_on_record(unsaved: complaint_in_johi)
    tab.type("Date", "2027-03-09")
    tab.click("Save interview")
    expect tab.is_visible("That day hasn't come yet.")
    tab.reload()
    expect tab.value("Village") == "Johi, Dadu" and tab.count(css("input:checked")) == 4
  })
}
