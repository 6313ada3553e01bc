import tasks
import test_tabs { css }
import server/scenarios { TestClient, wait }
import ./distributors
import ./fieldwork
import ./findings
import ./helpers {
  add_village, answers, ask_to_visit, coordinator, correct_to, day, deliver, enter, five_yeses,
  hear, invited, remove_delivery, rows_for, sheet_row, signed_in,
}
import ./interviews
import ./main { play }
import ./people

fn progress(nadia: TestClient) -> List<Int> { nadia.send(Server.visits.all()).map(it => it.heard) }

test "a visit is done when its worker has heard five more households there" with scenarios {
  play(() => {
    (nadia, (asif, _), (bina, bina_id)) = (coordinator(), invited("Asif"), invited("Bina"))
    (goth, miro) = (add_village(nadia, "Goth Sono"), add_village(nadia, "Miro Khan"))
    hear(bina, goth, :independent, "yy")
    wait(1m)
    ask_to_visit(nadia, goth, bina_id)
    hear(asif, goth, :independent, "yy")
    hear(bina, miro, :independent, "yy")
    hear(bina, goth, :independent, "yy nn yy nn")
    expect progress(nadia) == [4]

    ask_to_visit(nadia, goth, bina_id, "2027-03-20")
    expect progress(nadia) == [4] and nadia.send(Server.visits.all())[0].due == day("2027-03-20")
    hear(bina, goth, :independent, "yy")
    expect progress(nadia) == []

    wait(1m)
    ask_to_visit(nadia, goth, bina_id)
    expect progress(nadia) == [0]
  })
}

test "a distributor isn't asked to visit, and their open visit ends" with scenarios {
  play(() => {
    (nadia, (asif, asif_id)) = (coordinator(), invited("Asif"))
    goth = add_village(nadia, "Goth Sono")
    ask_to_visit(nadia, goth, asif_id)
    if each(true, false) {
      hear(asif, goth, :distributor, "yy")
    } else {
      nadia.send(Server.distributors.add(goth, asif_id))
    }

    expect progress(nadia) == []
    expect ask_to_visit(nadia, goth, asif_id) fails e
      and e.message == "Asif handed out aid in Goth Sono, so ask someone else."
  })
}

test "if a worker reports handing out aid just as they're asked, no visit is left open"
    with scenarios {
  play(() => {
    simulate(only: [], () => {
      (nadia, (asif, asif_id)) = (coordinator(), invited("Asif"))
      goth = add_village(nadia, "Goth Sono")
      statuses = tasks.map_index(2, i => if i == 0 {
        nadia.post_call(Server.visits.ask(goth, asif_id, day("2027-03-05"))).status()
      } else {
        asif.post_call(Server.interviews.add(answers(goth, :distributor))).status()
      })

      expect statuses[0] < 500 and statuses[1] == 200 and progress(nadia) == []
    })
  })
}

test "a visit needs a coordinator, a day that hasn't passed, and someone who is still on the team"
    with scenarios {
  play(() => {
    (nadia, (asif, asif_id)) = (coordinator(), invited("Asif"))
    goth = add_village(nadia, "Goth Sono")
    expect ask_to_visit(nadia, goth, asif_id, "2027-02-28") fails e
      and e.message == "That day has passed."
    expect ask_to_visit(nadia, "gone", asif_id) fails e and e.kind is :not_found
    expect ask_to_visit(asif, goth, asif_id) fails e and e.kind is :forbidden
    ask_to_visit(nadia, goth, asif_id, "2027-03-01")
    expect asif.send(Server.visits.call_off(goth, asif_id)) fails e and e.kind is :forbidden

    nadia.send(Server.people.set_disabled(asif_id, true))
    expect progress(nadia) == []
    expect ask_to_visit(nadia, goth, each(asif_id, "nobody")) fails e
      and e.message == "They're no longer on the team."
  })
}

test "a coordinator asks for a visit, sees it fall overdue, and calls it off"
    with scenarios, test_tabs {
  play(() => {
    (nadia, (asif, _), _) = (coordinator(), invited("Asif"), invited("Bina"))
    (goth, _) = (add_village(nadia, "Goth Sono"), add_village(nadia, "Miro Khan"))
    hear(asif, goth, :distributor, "yy")
    tab = nadia.open_tab("/villages/{goth}")
    expect tab.texts(css("#visits option")) == ["Choose someone", "Bina", "Coordinator"]
    expect tab.value("By") == "2027-03-08"
    tab.type("Who should go?", "Bina")
    tab.type("By", "2027-03-01")
    tab.click("Ask to visit")
    expect tab.is_visible("0 of 5 households heard") and tab.is_visible("By Mar 1")

    tab.click("Findings")
    expect tab.texts(css(".planned p")) == ["Bina is to visit", "Nobody is due to visit"]
    wait(11h)
    expect tab.is_visible("Was due Mar 1")
    tab.click("Goth Sono")
    expect tab.count(css(".visits li")) == 1
    tab.click("Call off Bina's visit")
    expect tab.is_visible("Nobody is due to visit.")
  })
}

test "correcting an old interview doesn't count towards a new visit" with scenarios {
  play(() => {
    (nadia, (bina, bina_id)) = (coordinator(), invited("Bina"))
    goth = add_village(nadia, "Goth Sono")
    id = enter(bina, answers(goth, :independent))
    wait(1h)
    ask_to_visit(nadia, goth, bina_id)
    correct_to(bina, id, answers(goth, :independent, :no))
    expect progress(nadia) == [0]
  })
}

test "a village's page has only its own visits, and doesn't offer someone who has left"
    with scenarios, test_tabs {
  play(() => {
    (nadia, (_, asif_id), (_, bina_id)) = (coordinator(), invited("Asif"), invited("Bina"))
    (goth, miro) = (add_village(nadia, "Goth Sono"), add_village(nadia, "Miro Khan"))
    ask_to_visit(nadia, miro, bina_id)
    nadia.send(Server.people.set_disabled(asif_id, true))
    tab = nadia.open_tab("/villages/{goth}")
    expect tab.is_visible("Nobody is due to visit.")
    expect tab.texts(css("#visits option"))[1..] == ["Bina", "Coordinator"]
  })
}

test "a village's page offers nobody if the whole team has handed out aid there"
    with scenarios, test_tabs {
  play(() => {
    (nadia, (bina, _)) = (coordinator(), invited("Bina"))
    johi = add_village(nadia, "Johi")
    for worker in [copy nadia, bina] { hear(worker, johi, :distributor, "yy") }
    tab = nadia.open_tab("/villages/{johi}")
    expect not tab.is_visible("Who should go?")
    expect not tab.is_visible("Who else handed out aid here?")
    expect tab.is_visible(
      "Everyone on the team has handed out aid here. Invite someone who hasn't."
    )
  })
}

test "someone who is disabled and enabled again keeps their interviews, but not their visit"
    with scenarios, test_tabs {
  play(() => {
    (nadia, (first_session, bina_id)) = (coordinator(), invited("Bina"))
    mehar = add_village(nadia, "Mehar")
    ask_to_visit(nadia, mehar, bina_id)
    hear(first_session, mehar, :independent, "yy yy yy")
    expect progress(nadia) == [3]
    tab = nadia.open_tab("/people")
    tab.click("Disable bina@example.com")
    tab.click("Enable bina@example.com")

    bina = signed_in("Bina")
    expect rows_for(bina).size == 3
    expect sheet_row(nadia) == "Mehar,Dadu,Independent visit needed,0,3,,,,,,,"
    expect progress(nadia) == [] and bina.send(Server.fieldwork.mine()).visits.is_empty()
    wait(1m)
    ask_to_visit(nadia, mehar, bina_id)
    expect progress(nadia) == [0]
  })
}

test "a visit that's due in another year says which" with scenarios, test_tabs {
  (due, shown) = each(
    ("2072-03-08", "By Mar 8, 2072"),
    ("2028-01-01", "By Jan 1, 2028"),
    ("2027-12-31", "By Dec 31"),
  )
  play(() => {
    (nadia, (bina, bina_id)) = (coordinator(), invited("Bina"))
    goth = add_village(nadia, "Goth Sono")
    ask_to_visit(nadia, goth, bina_id, due)
    for tab in [bina.open_tab("/"), nadia.open_tab("/"), nadia.open_tab("/villages/{goth}")] {
      expect tab.is_visible(shown)
    }
  })
}

// ## Old interviews from paper

test "only interviews from the day of the asking in Pakistan, or later, count towards a visit"
    with scenarios {
  play(() => {
    (nadia, (bina, bina_id)) = (coordinator(), invited("Bina"))
    miro = add_village(nadia, "Miro")
    wait(8 * 24h + 11h)  // until 01:00 on 10 March in Pakistan, which is 9 March in UTC
    ask_to_visit(nadia, miro, bina_id, "2027-03-15")
    wait(48h)
    ids = List.filled_by(5, _ => enter(bina, answers(miro, :independent, on: "2027-03-09")))
    expect nadia.send(Server.findings.all())[0].comparison.finding is :satisfied
    expect progress(nadia) == [0]
    expect bina.send(Server.fieldwork.mine()).visits.map(it => it.heard) == [0]

    hear(bina, miro, :independent, "yy yy yy yy", on: "2027-03-10")
    expect progress(nadia) == [4]
    ask_to_visit(nadia, miro, bina_id, "2027-03-20")
    expect progress(nadia) == [4] and nadia.send(Server.visits.all())[0].due == day("2027-03-20")

    correct_to(bina, ids[0], answers(miro, :independent, on: "2027-03-11"))
    expect progress(nadia) == [] and bina.send(Server.fieldwork.mine()).visits.is_empty()
    correct_to(bina, ids[0], answers(miro, :independent, on: "2027-03-09"))
    expect progress(nadia) == [4]
  })
}

test "a visit that never happened stays in sight, whatever the village's finding"
    with scenarios, test_tabs {
  play(() => {
    (nadia, (bina, bina_id)) = (coordinator(), invited("Bina"))
    (miro, warah) = (add_village(nadia, "Miro"), add_village(nadia, "Warah"))
    hear(nadia, warah, :independent, five_yeses)
    ask_to_visit(nadia, miro, bina_id)
    from_paper = answers(miro, :independent, fair: each(:yes, :no), on: "2022-09-01")
    for _ in 0..5 { _ = enter(bina, from_paper) }
    expect bina.open_tab("/").texts(css(".heard")) == ["0 of 5 households"]

    tab = nadia.open_tab("/")
    expect tab.count(css("#visit_needed")) == 0
    expect tab.texts(css(".planned p")) == ["Bina is to visit"]
    expect tab.is_visible("0 of 5 households heard") and tab.is_visible("By Mar 5")
    tab.click("Miro")
    expect tab.texts(css(".visits small")) == ["0 of 5 households heard"]
  })
}

// ## Deliveries

test "a later delivery starts an unfinished visit again, and leaves a finished one finished"
    with scenarios, test_tabs {
  play(() => {
    (nadia, (bina, bina_id)) = (coordinator(), invited("Bina"))
    (miro, dera) = (add_village(nadia, "Miro"), add_village(nadia, "Dera"))
    wait(9 * 24h)  // until 10 March
    for id in [miro, dera] { ask_to_visit(nadia, id, bina_id, "2027-03-20") }
    hear(bina, miro, :independent, "yy yy yy", on: "2027-03-10")
    hear(bina, dera, :independent, five_yeses, on: "2027-03-10")
    wait(5 * 24h)
    deliver(nadia, [miro, dera], "2027-03-12")

    hers = bina.open_tab("/")
    expect hers.texts(css(".visit b")) == ["Miro"] and hers.is_visible("By Mar 20")
    expect hers.texts(css(".heard")) == ["0 of 5 households"]
    tab = nadia.open_tab("/")
    expect tab.texts(css("#visit_needed h3")) == ["Dera", "Miro"]
    expect tab.texts(css(".planned p")) == ["Nobody is due to visit", "Bina is to visit"]
    expect tab.is_visible("0 of 5 households heard") and tab.is_visible("By Mar 20")

    hear(bina, miro, :independent, "yy yy", on: "2027-03-15")
    expect progress(nadia) == [2]
    remove_delivery(nadia, miro, "2027-03-12", :satisfied)
    expect progress(nadia) == []
    deliver(nadia, [miro], "2027-03-12")
    expect progress(nadia) == [2] and nadia.send(Server.visits.all())[0].due == day("2027-03-20")
  })
}

test "five from a round that has ended finish a visit, even if they're entered after the delivery"
    with scenarios {
  play(() => {
    (nadia, (bina, bina_id)) = (coordinator(), invited("Bina"))
    miro = add_village(nadia, "Miro")
    ask_to_visit(nadia, miro, bina_id)
    wait(48h)
    for date in ["2027-03-02", "2027-03-03"] { deliver(nadia, [miro], date) }
    for date in ["2027-03-01", "2027-03-02"] {
      hear(bina, miro, :independent, "yy yy yy yy", on: date)
    }

    hear(bina, miro, :independent, "yy", on: "2027-03-03")
    expect progress(nadia) == [1]
    hear(bina, miro, :independent, "yy", on: "2027-03-02")
    expect progress(nadia) == []
  })
}
