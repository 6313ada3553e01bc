// Complaints that are taken back, and what coordinators see of that.
import calls { Edit, Seen }
import tasks
import test_tabs { css, role }
import server/scenarios { TestClient, kill, start, wait }
import ../share/comparison { Finding }
import ../share/survey { Asker }
import ./distributors
import ./fieldwork
import ./findings
import ./form_helpers { choose_answers }
import ./helpers {
  add_village, answers, coordinator, correct_to, day, delete_interview, deliver, enter, five_yeses,
  hear, invited, remove_delivery, remove_village, unlist,
}
import ./interviews { Details }
import ./main { play }
import ./people
import ./village_report

// Each village's total, in order of name.
fn totals(nadia: TestClient) -> List<Int> {
  nadia.send(Server.findings.all()).map(it => it.taken_back)
}

// The first village's total and its finding.
fn standing(nadia: TestClient) -> (Int, Finding) {
  found = copy nadia.send(Server.findings.all())[0]
  (found.taken_back, found.comparison.finding)
}

test "a coordinator sees that a village was satisfied by taking its complaints back"
    with scenarios, test_tabs {
  play(() => {
    (nadia, (asif, asif_id)) = (coordinator(), invited("Asif"))
    (warah, _) = (add_village(nadia, "Warah"), add_village(nadia, "Miro"))
    hear(asif, warah, :independent, five_yeses)
    ids = List.filled_by(3, _ => enter(asif, answers(warah, :independent, :no, :no)))
    for id in ids[..2] { delete_interview(asif, id) }
    correct_to(asif, ids[2], answers(warah, :independent))

    for step in 0..5 {
      match step {
        1 => nadia.send(Server.distributors.add(warah, asif_id))
        2 => unlist(nadia, warah, asif_id)
        3 => nadia.send(Server.people.set_disabled(asif_id, true))
        4 => {
          kill()
          start([])
        }
        else => {}
      }

      tab = nadia.open_tab("/")
      expect tab.is_visible("6 interviews in 2 villages")
      expect tab.texts(css("#satisfied h3")) == if step == 1 { [] } else { ["Warah"] }
      expect tab.texts(css(".taken-back")) == ["3 complaints were taken back"]
      tab.click("Warah")
      expect tab.has_text(css(".workers li"), "Asif")
      expect tab.texts(css(".workers .taken-back"))
        == ["Took back 3 complaints, the last on Mar 1, 2027"]
      tab.close()
    }
  })
}

test "only taking a complaint back is counted, and once for each correction" with scenarios {
  asker = each(Asker.all)
  play(() => {
    (nadia, (bina, _)) = (coordinator(), invited("Bina"))
    (kakar, mehar) = (add_village(nadia, "Kakar"), add_village(nadia, "Mehar"))
    (id, other_id) = (enter(bina, answers(mehar, asker)), enter(bina, answers(mehar, asker)))
    complaint = answers(mehar, asker, :no, :no)
    correct_to(bina, id, complaint)
    correct_to(bina, id, Details {
      ..answers(mehar, asker, :no, :no, on: "2027-02-20"),
      needs: [:cash],
    })

    correct_to(bina, id, Details { ..complaint, enough: :partly })
    delete_interview(bina, other_id)
    expect totals(nadia) == [0, 0]

    correct_to(bina, id, Details { ..complaint, enough: :yes })
    expect totals(nadia) == [0, 1]
    correct_to(bina, id, complaint)
    expect totals(nadia) == [0, 1]

    wait(11h)  // until 2 March in Pakistan, while it's still 1 March in UTC
    correct_to(bina, id, answers(kakar, asker))
    expect totals(nadia) == [0, 2]
    expect nadia.send(Server.village_report.get(mehar)).workers
        .map(it => (copy it.name, it.interviews, it.taken_back?.count, it.taken_back?.last_day))
      == [("Bina", 0, 2, day("2027-03-02"))]
  })
}

test "a complaint that's dated into another round, earlier or later, is taken back once"
    with scenarios {
  play(() => {
    (nadia, (bina, _)) = (coordinator(), invited("Bina"))
    kakar = add_village(nadia, "Kakar")
    deliver(nadia, [kakar], "2026-12-01")
    yes = answers(kakar, :independent, on: "2026-12-05")
    no = answers(kakar, :independent, :no, :no, on: "2026-12-05")
    yeses = List.filled_by(5, _ => enter(bina, yes))
    noes = List.filled_by(2, _ => enter(bina, no))
    expect standing(nadia) == (0, :unsatisfied)

    correct_to(bina, noes[0], answers(kakar, :independent, :no, :no, on: "2026-12-01"))
    expect standing(nadia) == (0, :unsatisfied)
    correct_to(bina, noes[0], answers(kakar, :independent, :no, :no, on: "2026-11-30"))
    expect standing(nadia) == (1, :satisfied)
    correct_to(bina, noes[0], no)
    expect standing(nadia) == (2, :unsatisfied)
    correct_to(bina, yeses[0], answers(kakar, :independent, on: "2026-11-30"))
    expect standing(nadia) == (2, :unsatisfied)
    correct_to(bina, noes[1], answers(kakar, :independent, on: "2026-11-30"))
    expect standing(nadia) == (3, :satisfied)
    expect nadia.send(Server.findings.all())[0].comparison.independent.interviews == 5

    remove_delivery(nadia, kakar, "2026-12-01", :satisfied)
    expect standing(nadia) == (3, :satisfied)
  })
}

test "a new date is judged by that village's deliveries, as they're recorded at that moment"
    with scenarios {
  play(() => {
    (nadia, (bina, _)) = (coordinator(), invited("Bina"))
    (kakar, mehar) = (add_village(nadia, "Kakar"), add_village(nadia, "Mehar"))
    deliver(nadia, [mehar], "2026-10-01")
    id = enter(bina, answers(kakar, :independent, :partly, :partly, on: "2026-10-01"))
    correct_to(bina, id, answers(kakar, :independent, :partly, :partly, on: "2026-09-30"))
    for date in ["2026-10-01", "2026-12-01"] { deliver(nadia, [kakar], date) }
    expect totals(nadia) == [0, 0]

    // Neither of these rounds is the latest.
    correct_to(bina, id, answers(kakar, :independent, :partly, :partly, on: "2026-10-01"))
    expect totals(nadia) == [1, 0]
  })
}

test "a correction that's refused adds nothing" with scenarios {
  play(() => {
    (nadia, (asif, _)) = (coordinator(), invited("Asif"))
    warah = add_village(nadia, "Warah")
    id = enter(asif, answers(warah, :independent, :no, :no))
    tomorrow = answers(warah, :independent, on: "2027-03-02")
    expect correct_to(asif, id, tomorrow) fails e and e.message == "That day hasn't come yet."
    expect totals(nadia) == [0]
  })
}

test "a complaint is counted once, however often the page sends its deletion or correction"
    with scenarios, test_tabs {
  play(() => {
    (nadia, (asif, _)) = (coordinator(), invited("Asif"))
    warah = add_village(nadia, "Warah")
    tab = asif.open_tab("/interviews/{enter(asif, answers(warah, :independent, :no, :no))}")
    is_deleted = each(true, false)
    if is_deleted { tab.click("Delete") } else { choose_answers(tab, :yes, :yes) }
    tab.set_network(each(:lost_request(1), :lost_reply(1), :repeat(5s)))
    tab.click(if is_deleted { "Delete it" } else { "Save correction" })
    wait(45s)
    expect tab.address() == "/interviews" and totals(nadia) == [1]
  })
}

test "a complaint is counted once, even if the server crashes or its disk fails" with scenarios {
  play(() => {
    (nadia, (asif, _)) = (coordinator(), invited("Asif"))
    id = enter(asif, answers(add_village(nadia, "Warah"), :independent, :no))
    deleting = Server.interviews.delete(Seen.of(asif.send(Server.interviews.own(id))))
    same_call = asif.with_header("idempotency-key", "first-deletion")
    _ = simulate(() => same_call.post_call(deleting))
    expect totals(nadia) == [1 - asif.send(Server.fieldwork.mine()).in_all]
    same_call.send(deleting)
    expect totals(nadia) == [1]
  })
}

test "complaints that are taken back at the same moment are each counted once" with scenarios {
  play(() => {
    simulate(only: [], () => {
      (nadia, (asif, _)) = (coordinator(), invited("Asif"))
      complaint = answers(add_village(nadia, "Warah"), :independent, :no)
      seen = List.filled_by(2, _ => asif.send(Server.interviews.own(enter(asif, complaint))))

      // The first is deleted from two screens.
      statuses = tasks.map_index(
        3,
        i => asif.post_call(Server.interviews.delete(Seen.of(seen[i % 2]))).status(),
      )
      expect statuses.count(it => it < 300) == 2 and statuses.count(it => it == 404) == 1
      expect totals(nadia) == [2]
    })
  })
}

test "removing a village forgets its counts, and no other village's" with scenarios {
  play(() => {
    (nadia, (asif, _)) = (coordinator(), invited("Asif"))
    for name in ["Kakar", "Mehar"] {
      delete_interview(asif, enter(asif, answers(add_village(nadia, name), :independent, :no)))
    }

    remove_village(nadia, "Kakar")
    _ = add_village(nadia, "Kakar")
    expect totals(nadia) == [0, 1]
  })
}

test "it takes another coordinator to remove a village where one took back a complaint"
    with scenarios, test_tabs {
  play(() => {
    (nadia, (omar, _)) = (coordinator(), invited("Omar", :coordinator))
    gaji = add_village(nadia, "Gaji")
    deliver(nadia, [gaji], "2026-12-01")
    delete_interview(nadia, enter(nadia, answers(gaji, :independent, :no, :no)))
    expect remove_village(nadia, "Gaji") fails e
      and e.message
        == "You took back a complaint in Gaji, so you can't remove it. Another coordinator can."
    hers = nadia.open_tab("/villages/{gaji}")
    hers.click("Edit")
    expect hers.has_text(css("dialog"), "Another coordinator can.")
      and not hers.is_visible(role(:button, "Remove"))
    expect totals(nadia) == [1]

    his = omar.open_tab("/villages/{gaji}")
    for button in ["Edit", "Remove", "Remove it"] { his.click(button) }
    _ = add_village(nadia, "Gaji")
    expect nadia.send(Server.findings.all()).map(it => (it.village.latest_delivery, it.taken_back))
      == [(none, 0)]
  })
}

test "each worker's count and day are on the village's page, even with no interviews left"
    with scenarios, test_tabs {
  play(() => {
    (nadia, (asif, _), (bina, _)) = (coordinator(), invited("Asif"), invited("Bina"))
    mehar = add_village(nadia, "Mehar")
    complaint = answers(mehar, :independent, :partly)
    hear(nadia, mehar, :independent, "nn")
    delete_interview(bina, enter(bina, complaint))
    expect nadia.open_tab("/").texts(css(".taken-back")) == ["1 complaint was taken back"]

    correct_to(asif, enter(asif, complaint), answers(mehar, :independent))
    wait(11h)
    delete_interview(bina, enter(bina, complaint))
    tab = nadia.open_tab("/")
    expect tab.texts(css(".taken-back")) == ["3 complaints were taken back"]
    tab.click("Mehar")
    expect tab.texts(css(".workers b")) == ["Asif", "Bina", "Coordinator"]
    expect tab.texts(css(".workers small")) == ["1 interview", "0 interviews", "1 interview"]
    expect tab.texts(css(".taken-back")) == [
      "Took back 1 complaint, the last on Mar 1, 2027",
      "Took back 2 complaints, the last on Mar 2, 2027",
    ]
  })
}

test "the correction screen says that coordinators see a complaint being taken back"
    with scenarios, test_tabs {
  play(() => {
    ((asif, _), warah) = (invited("Asif"), add_village(coordinator(), "Warah"))
    tab = asif.open_tab("/interviews/{enter(asif, answers(warah, :independent, :no))}")
    expect tab.has_text(css("form"), "Coordinators see when a complaint is taken back.")
    expect tab.has_text(css("form"), "change its date so that it's about another delivery")
  })
}
