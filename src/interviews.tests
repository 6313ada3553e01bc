import tasks
import test_tabs { css }
import server/scenarios { anonymous, kill, start, wait }
import ./form_helpers {
  bina_on_record, choose_answers, choose_village, complaint_in_johi, saved_message,
}
import ./helpers {
  add_village, answers, coordinator, correct_to, day, deliver, enter, invited, rows_for, table_rows,
}
import ./main { play }

test "an interview needs a worker who is signed in, and a village from the list" with scenarios {
  play(() => {
    ((asif, _), goth) = (invited("Asif"), add_village(coordinator(), "Goth Sono"))
    valid = answers(goth, :independent)
    _ = enter(asif, valid)
    expect enter(anonymous(), valid) fails e and e.kind is :signed_out
    expect enter(asif, Details { ..valid, village_id: none }) fails e
      and e.message == "Choose a village."
    expect enter(asif, answers("Mrs Bibi", :independent)) fails e
      and e.message == "That village is no longer on the list."
  })
}

test "an interview can't be dated after today, which begins at midnight in Pakistan"
    with scenarios {
  play(() => {
    ((asif, _), goth) = (invited("Asif"), add_village(coordinator(), "Goth Sono"))
    on_tuesday = answers(goth, :independent, on: "2027-03-02")

    // A scene starts just after 14:00 on Monday in Pakistan.
    wait(9h + 50m)
    expect enter(asif, on_tuesday) fails e and e.message == "That day hasn't come yet."
    wait(10m)
    _ = enter(asif, on_tuesday)

    _ = enter(asif, answers(goth, :independent, on: "2022-09-01"))
    expect enter(asif, answers(goth, :independent, on: "0027-03-01")) fails e
      and e.message == "Check the year."
  })
}

test "nobody else can open, correct or delete an interview, even a coordinator" with scenarios {
  play(() => {
    (nadia, (asif, _), (bina, _)) = (coordinator(), invited("Asif"), invited("Bina"))
    goth = add_village(nadia, "Goth Sono")
    id = enter(asif, answers(goth, :independent, :no, :no))
    seen = asif.send(Server.interviews.own(id))
    rosier = Edit.of(seen.details, answers(goth, :independent))
    for (other, refusal) in [
      (bina, calls.CallErrorKind.not_found),
      (nadia, calls.CallErrorKind.forbidden),
    ] {
      expect other.send(Server.interviews.own(id)) fails e and e.kind == refusal
      expect other.send(Server.interviews.correct(id, rosier)) fails e and e.kind == refusal
      expect other.send(Server.interviews.delete(Seen.of(seen))) fails e and e.kind == refusal
    }

    expect asif.send(Server.interviews.own(id)) == seen
  })
}

test "a screen that's out of date can't undo or delete a correction" with scenarios {
  play(() => {
    ((asif, _), goth) = (invited("Asif"), add_village(coordinator(), "Goth Sono"))
    id = enter(asif, answers(goth, :independent))
    seen = asif.send(Server.interviews.own(id))
    correct_to(asif, id, answers(goth, :distributor))

    late = Server.interviews.correct(id, Edit.of(seen.details, answers(goth, :independent, :no)))
    expect asif.send(late) fails e and e.code == "changed_elsewhere"
    expect asif.send(Server.interviews.delete(Seen.of(seen))) fails e
      and e.code == "changed_elsewhere"
  })
}

test "a correction is checked as a new interview is" with scenarios {
  play(() => {
    ((asif, _), goth) = (invited("Asif"), add_village(coordinator(), "Goth Sono"))
    valid = answers(goth, :independent)
    wrong = each(answers(goth, :independent, on: "2027-03-02"), answers("gone", :independent))
    expect correct_to(asif, enter(asif, valid), wrong) fails e and e.kind is :invalid
  })
}

test "interviews that are entered at the same moment are all kept, through a restart"
    with scenarios {
  play(() => {
    goth = add_village(coordinator(), "Goth Sono")
    workers = ["Asif", "Bina", "Dua"].map(name => invited(name).0)
    _ = tasks.map_index(9, i => enter(workers[i % 3], answers(goth, :independent)))
    kill()
    start([])
    expect rows_for(coordinator()).size == 9 and workers.all(worker => rows_for(worker).size == 3)
  })
}

test "an interview is saved once, even if the server crashes or its disk fails" with scenarios {
  play(() => {
    ((asif, _), goth) = (invited("Asif"), add_village(coordinator(), "Goth Sono"))
    same_call = asif.with_header("idempotency-key", "first-household")
    adding = Server.interviews.add(answers(goth, :independent))
    _ = simulate(() => same_call.post_call(adding))
    _ = same_call.send(adding)
    expect rows_for(asif).size == 1
  })
}

// ## Through the page

test "the next household starts with the same village and day, and no answers"
    with scenarios, test_tabs {
  play(() => {
    (_, tab) = bina_on_record(unsaved: complaint_in_johi)
    expect tab.value("Date") == "2027-03-01"
    tab.type("Date", "2027-02-27")
    tab.click("Save interview")
    expect tab.is_visible(saved_message)
    expect tab.value("Village") == "Johi, Dadu" and tab.value("Date") == "2027-02-27"
    expect tab.is_checked("No, I only listen") and tab.count(css("input:checked")) == 1
  })
}

test "a form that's left open overnight moves on to the new day" with scenarios, test_tabs {
  play(() => {
    (_, tab) = bina_on_record(unsaved: complaint_in_johi)
    tab.click("Save interview")
    wait(11h)
    expect tab.value("Date") == "2027-03-02"
  })
}

test "an interview that's saved after midnight doesn't hold back the next one's date"
    with scenarios, test_tabs {
  play(() => {
    (_, tab) = bina_on_record(unsaved: complaint_in_johi)
    wait(11h)
    tab.click("Save interview")
    expect tab.is_visible(saved_message)
    expect tab.value("Date") == "2027-03-02"
  })
}

test "only an earlier day that the worker typed is kept for the next households"
    with scenarios, test_tabs {
  set_time_limit(5m)
  (typed, is_overnight) = (each("", "2027-03-01", "2027-02-28"), each(true, false))
  play(() => {
    wait(9h + 50m)  // until just before midnight in Pakistan
    (bina, tab) = bina_on_record(unsaved: complaint_in_johi)
    if not typed.is_empty() {
      for date in ["2027-02-01", typed] { tab.type("Date", date) }
    }

    if is_overnight { wait(20m) }
    for _ in 0..3 {
      choose_answers(tab, :yes, :yes)
      tab.click("Save interview")
    }

    today = if is_overnight { "2027-03-02" } else { "2027-03-01" }
    wanted = if typed == "2027-02-28" {
      [typed, typed, typed]
    } else {
      [today, today, "2027-03-01"]
    }

    expect rows_for(bina).map(row => row.date) == wanted.map(day)
  })
}

test "in another village, a worker has to say again whether they handed out aid"
    with scenarios, test_tabs {
  play(() => {
    (_, tab) = bina_on_record(unsaved: complaint_in_johi)
    choose_village(tab, "Warah, Dadu")
    tab.click("Save interview")
    expect not tab.is_visible(saved_message) and tab.count(css(".field-error")) == 1
    tab.click("Yes, I handed out aid")
    tab.click("Save interview")
    expect tab.is_visible(saved_message)
  })
}

test "a refused date is explained, and the answers last through a reload"
    with scenarios, test_tabs {
  play(() => {
    (_, tab) = bina_on_record(unsaved: complaint_in_johi)
    tab.type("Date", "2027-03-09")
    tab.click("Save interview")
    expect tab.is_visible("That day hasn't come yet.")
    tab.reload()
    expect tab.value("Village") == "Johi, Dadu" and tab.count(css("input:checked")) == 4
  })
}

test "what a worker ticks is saved once, whatever the network does" with scenarios, test_tabs {
  play(() => {
    (_, tab) = bina_on_record(unsaved: complaint_in_johi)
    tab.set_network(each(:ok, :lost_request(1), :lost_reply(1), :repeat(5s)))
    tab.click("Save interview")
    wait(45s)
    tab.visit("/interviews")
    expect table_rows(tab) == ["Johi, Dadu | Mar 1, 2027 | Independent | Partly | No | Clean water"]
  })
}

test "with no signal, the answers wait on the screen to be sent again" with scenarios, test_tabs {
  play(() => {
    (bina, tab) = bina_on_record(unsaved: complaint_in_johi)
    tab.set_network(:offline)
    tab.click("Save interview")
    wait(2m)
    expect not tab.is_visible(saved_message) and tab.count(css("input:checked")) == 4
    tab.set_network(:ok)
    tab.click("Save interview")
    wait(1m)
    expect rows_for(bina).size == 1
  })
}

test "a worker corrects an interview, and then deletes it" with scenarios, test_tabs {
  play(() => {
    (_, tab) = bina_on_record(unsaved: complaint_in_johi)
    tab.click("Save interview")
    expect coordinator().open_tab("/interviews").count(css("tbody a")) == 0
    tab.click("Interviews")
    tab.click("Correct the interview in Johi")
    choose_village(tab, "Warah, Dadu")
    tab.click("Yes, I handed out aid")
    choose_answers(tab, :yes, :no)
    tab.click("Save correction")
    expect table_rows(tab) == ["Warah, Dadu | Mar 1, 2027 | Distributor | Yes | No | Clean water"]

    tab.click("Correct the interview in Warah")
    tab.click("Delete")
    tab.click("Delete it")
    expect tab.address() == "/interviews" and tab.is_visible("No interviews yet.")
  })
}

test "the form and the correction screen give the latest delivery, and save an earlier interview"
    with scenarios, test_tabs {
  is_correction = each(false, true)
  play(() => {
    (nadia, (bina, _)) = (coordinator(), invited("Bina"))
    (miro, warah) = (add_village(nadia, "Miro"), add_village(nadia, "Warah"))
    for date in ["2026-12-01", "2026-10-01"] { deliver(nadia, [warah], date) }
    tab = if is_correction {
      bina.open_tab("/interviews/{enter(bina, answers(miro, :independent))}")
    } else {
      bina.open_tab("/")
    }

    choose_village(tab, "Miro, Dadu")
    tab.type("Date", "2026-11-30")
    expect tab.count(css(".delivery")) == 0

    latest = "The latest delivery here was on Dec 1, 2026."
    choose_village(tab, "Warah, Dadu")
    tab.type("Date", "2026-12-01")
    expect tab.texts(css(".delivery p")) == [latest, "Ask about that one."]
    tab.type("Date", "2026-11-30")
    expect tab.texts(css(".delivery p"))
      == [latest, "This interview is dated before that, so it's about an earlier delivery."]

    tab.click("No, I only listen")
    choose_answers(tab, :yes, :no)
    tab.click(if is_correction { "Save correction" } else { "Save interview" })
    expect rows_for(bina).map(it => (copy it.village, it.date)) == [("Warah", day("2026-11-30"))]
  })
}
