import calls { Seen }
import tasks
import test_tabs { BrowserTab, css, in_row }
import server/scenarios { TestClient, becomes_true, kill, start, wait }
import ./helpers {
  add_village, coordinator, day, deliver, five_yeses, hear, invited, midnight, remove_delivery,
  remove_village, sleep_until, village_named,
}
import ./main { play }

// Each village's latest delivery, in order of name.
fn latest(reader: TestClient) -> List<time.Date?> {
  reader.send(Server.villages.list()).map(it => it.latest_delivery)
}

test "a delivery is dated from 2000 to today in Pakistan, and lasts through a restart"
    with scenarios {
  play(() => {
    nadia = coordinator()
    mehar = add_village(nadia, "Mehar")
    wait(8 * 24h + 11h)  // until 01:00 on 10 March in Pakistan, which is 9 March in UTC
    expect deliver(nadia, [mehar], "2027-03-11") fails e
      and e.message == "That day hasn't come yet."
    expect deliver(nadia, [mehar], "1999-12-31") fails e and e.message == "Check the year."
    expect latest(nadia) == [none]

    for date in ["2027-03-10", "2000-01-01"] { deliver(nadia, [mehar], date) }
    kill()
    start([])
    expect latest(nadia) == [day("2027-03-10")]
  })
}

test "a delivery is recorded for all of the chosen villages, or for none" with scenarios {
  play(() => {
    nadia = coordinator()
    [dera, gaji, _, mehar] =
      ["Dera", "Gaji", "Johi", "Mehar"].map(it => add_village(nadia, it)) else never
    first = day("2026-12-01")
    deliver(nadia, [mehar], "2026-12-01")
    remove_village(nadia, "Gaji")
    expect deliver(nadia, [mehar, dera, gaji], "2026-12-01") fails e
      and e.message == "A village that you chose has been removed, so nothing was recorded."
    expect latest(nadia) == [none, none, first]

    deliver(nadia, [mehar, dera, dera], "2026-12-01")
    expect latest(nadia) == [first, none, first]

    // Each has that day once, and loses it alone.
    remove_delivery(nadia, mehar, "2026-12-01", :visit_needed)
    expect latest(nadia) == [first, none, none]
    remove_delivery(nadia, dera, "2026-12-01", :visit_needed)
    expect latest(nadia) == [none, none, none]
    expect remove_delivery(nadia, dera, "2026-12-01", :visit_needed) fails e
      and e.message == "That delivery has already been removed."
  })
}

test "a field worker is sent the latest delivery, but can't record or remove one" with scenarios {
  play(() => {
    (nadia, (bina, _)) = (coordinator(), invited("Bina"))
    warah = add_village(nadia, "Warah")
    deliver(nadia, [warah], "2026-10-01")
    expect deliver(bina, [warah], "2026-12-01") fails e and e.kind is :forbidden
    expect remove_delivery(bina, warah, "2026-10-01", :visit_needed) fails e
      and e.kind is :forbidden
    expect latest(bina) == [day("2026-10-01")]
  })
}

test "if a village is removed just as a delivery is recorded, exactly one of them succeeds"
    with scenarios {
  play(() => {
    simulate(only: [], () => {
      nadia = coordinator()
      ids = ["Dera", "Gaji"].map(name => add_village(nadia, name))
      seen = Seen.of(village_named(nadia, "Gaji"))
      statuses = tasks.map_index(2, i => if i == 0 {
        nadia.post_call(Server.villages.remove(seen)).status()
      } else {
        nadia.post_call(Server.deliveries.record(ids, day("2026-12-01"))).status()
      })

      if statuses[0] == 200 {
        expect statuses[1] == 404 and latest(nadia) == [none]
      } else {
        expect statuses == [400, 200] and latest(nadia) == [day("2026-12-01"), day("2026-12-01")]
      }
    })
  })
}

test "a crash never leaves a delivery recorded for only some of its villages" with scenarios {
  play(() => {
    nadia = coordinator()
    ids = ["Dera", "Miro"].map(name => add_village(nadia, name))
    _ = simulate(() => nadia.post_call(Server.deliveries.record(ids, day("2026-12-01"))))
    days = latest(nadia)
    expect days[0] == days[1]
  })
}

// ## Through the page

fn record_on(tab: BrowserTab, date: Str) {
  tab.type("Day of the delivery", date)
  tab.click("Record it")
}

fn tick(tab: BrowserTab, names: [Str]) {
  for name in names { tab.click(in_row(name, css("input[type=checkbox]"))) }
}

test "a coordinator records a delivery on a village's page, and a refused day is explained"
    with scenarios, test_tabs {
  play(() => {
    nadia = coordinator()
    (_, miro) = (add_village(nadia, "Dera"), add_village(nadia, "Miro"))
    tab = nadia.open_tab("/villages/{miro}")
    tab.click("Record a delivery")
    expect tab.value("Day of the delivery") == "2027-03-01"
    record_on(tab, "2027-03-02")
    expect tab.texts(css(".field-error")) == ["That day hasn't come yet."]

    record_on(tab, "2026-12-01")
    expect tab.is_visible("This is about the latest delivery, on Dec 1, 2026.")
    expect not tab.is_visible("Record it") and latest(nadia) == [none, day("2026-12-01")]
  })
}

test "a delivery goes to the ticked villages, unless one has just been removed"
    with scenarios, test_tabs {
  play(() => {
    nadia = coordinator()
    for name in ["Dera", "Gaji", "Johi", "Mehar"] { _ = add_village(nadia, name) }
    tab = nadia.open_tab("/villages")
    expect tab.is_disabled("Record a delivery")
    tick(tab, ["Dera", "Gaji", "Mehar"])
    tab.click("Record a delivery")
    expect tab.is_visible("To Dera, Dadu; Gaji, Dadu; Mehar, Dadu")

    remove_village(nadia, "Gaji")
    expect becomes_true(15s, () => tab.count(css("tbody tr")) == 3)
    record_on(tab, "2026-12-01")
    expect tab.is_visible("A village that you chose has been removed, so nothing was recorded.")
    expect latest(nadia) == [none, none, none]

    tab.click("Cancel")
    tab.click("Record a delivery")
    expect tab.is_visible("To Dera, Dadu; Mehar, Dadu")
    record_on(tab, "2026-12-01")
    expect tab.is_visible("The delivery on Dec 1, 2026 has been recorded.")
    expect latest(nadia) == [day("2026-12-01"), none, day("2026-12-01")]
    expect tab.count(css("tbody input:checked")) == 0 and tab.is_disabled("Record a delivery")
  })
}

test "removing a delivery is stopped if the finding that was shown is out of date"
    with scenarios, test_tabs {
  play(() => {
    (nadia, (bina, _)) = (coordinator(), invited("Bina"))
    johi = add_village(nadia, "Johi")
    deliver(nadia, [johi], "2026-12-01")
    hear(bina, johi, :independent, "yy yy yy yy", on: "2026-09-01")
    tab = nadia.open_tab("/villages/{johi}")
    tab.click("Remove the delivery on Dec 1, 2026")
    expect tab.has_text(css("dialog.confirm"), "would then be “Independent visit needed”")

    hear(bina, johi, :independent, "yy")
    wait(each(0s, 15s))  // so that the page has, or hasn't, heard of it
    tab.click("Remove it")
    expect tab.screen().contains("Nothing was removed, since the finding would now be “Satisfied”.")
    expect latest(nadia) == [day("2026-12-01")]

    tab.click("Remove the delivery on Dec 1, 2026")
    expect tab.has_text(css("dialog.confirm"), "would then be “Satisfied”")
    tab.click("Remove it")
    expect latest(nadia) == [none]
  })
}

test "removing the latest delivery joins just two rounds, and another leaves the finding alone"
    with scenarios, test_tabs {
  (date, shown) =
    each(("Dec 1, 2026", "Not satisfied"), ("Oct 1, 2026", "Independent visit needed"))
  play(() => {
    nadia = coordinator()
    warah = add_village(nadia, "Warah")
    for delivered in ["2026-10-01", "2026-12-01"] { deliver(nadia, [warah], delivered) }
    hear(nadia, warah, :independent, five_yeses, on: "2026-09-30")
    hear(nadia, warah, :independent, "nn nn yy yy", on: "2026-10-01")
    hear(nadia, warah, :independent, "yy", on: "2026-12-01")
    tab = nadia.open_tab("/villages/{warah}")
    expect tab.count(css("tbody tr")) == 3 and tab.count(css("tbody button")) == 2
    tab.click("Remove the delivery on {date}")
    expect tab.has_text(css("dialog.confirm"), "Warah's finding would then be “{shown}”.")
    tab.click("Remove it")
    expect tab.count(css("tbody tr")) == 2 and tab.texts(css(".verdict h2")) == [shown]
  })
}

test "a delivery that's recorded as soon as a phone wakes is offered that day"
    with scenarios, test_tabs {
  play(() => {
    nadia = coordinator()
    tab = nadia.open_tab("/villages/{add_village(nadia, "Johi")}")
    sleep_until(midnight() + 7h)
    tab.click("Record a delivery")
    expect tab.value("Day of the delivery") == "2027-03-02"
  })
}
