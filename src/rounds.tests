import test_tabs { BrowserTab, css }
import extra/data_table
import server/scenarios { TestClient }
import ./findings
import ./helpers {
  add_village, answers, ask_to_visit, coordinator, deliver, enter, five_noes, five_yeses, hear,
  invited, sheet_row, table_rows,
}
import ./interview_log
import ./interviews { Details }
import ./main { play }
import ./village_report

test "September's praise doesn't keep a village satisfied after December's delivery"
    with scenarios, test_tabs {
  play(() => {
    (nadia, (asif, _), (bina, _)) = (coordinator(), invited("Asif"), invited("Bina"))
    johi = add_village(nadia, "Johi")
    for _ in 0..4 { hear(bina, johi, :independent, five_yeses, on: "2026-09-01") }
    hear(asif, johi, :distributor, five_yeses, on: "2026-09-01")
    expect sheet_row(nadia) == "Johi,Dadu,Satisfied,5,20,100,100,0,100,100,0,"

    deliver(nadia, [johi], "2026-12-01")
    expect sheet_row(nadia) == "Johi,Dadu,Independent visit needed,0,0,,,,,,,2026-12-01"
    tab = nadia.open_tab("/")
    expect tab.texts(css(".total b")) == ["0", "1", "0", "0", "0"]
    expect tab.is_visible("0 interviews in 1 village, counting from each village's latest delivery")
    tab.click("Johi")
    expect tab.is_visible("Last heard independently on Sep 1, 2026.")

    hear(asif, johi, :distributor, five_yeses, on: "2026-12-01")
    hear(bina, johi, :independent, five_noes, on: "2026-12-02")
    expect sheet_row(nadia)
      == "Johi,Dadu,Praise may be politeness,5,5,100,0,100,100,0,100,2026-12-01"
    expect nadia.send(Server.interview_log.page(data_table.Query {})).total == 35
    expect nadia.send(Server.village_report.get(johi)).workers.map(it => it.interviews) == [10, 25]

    tab.reload()
    tab.click("Remove the delivery on Dec 1, 2026")
    expect tab.has_text(css("dialog.confirm"), "Johi's finding would then be “Satisfied”.")
    tab.click("Remove it")
    expect sheet_row(nadia) == "Johi,Dadu,Satisfied,10,25,100,80,20,100,80,20,"
  })
}

test "no gap spans two rounds, but a distributor in one is a distributor in all" with scenarios {
  play(() => {
    (nadia, (asif, asif_id), (bina, _)) = (coordinator(), invited("Asif"), invited("Bina"))
    mehar = add_village(nadia, "Mehar")
    deliver(nadia, [mehar], "2026-12-01")
    hear(asif, mehar, :distributor, five_yeses, on: "2026-11-20")
    hear(bina, mehar, :independent, five_noes, on: "2026-12-05")
    expect sheet_row(nadia) == "Mehar,Dadu,Not satisfied,0,5,,0,,,0,,2026-12-01"
    earlier = copy nadia.send(Server.findings.all())[0].earlier else never
    expect earlier.comparison.finding is :visit_needed and earlier.comparison.gap is none

    hear(asif, mehar, :independent, five_yeses, on: "2026-12-06")
    expect sheet_row(nadia)
      == "Mehar,Dadu,Praise may be politeness,5,5,100,0,100,100,0,100,2026-12-01"
    expect ask_to_visit(nadia, mehar, asif_id) fails e
      and e.message == "Asif handed out aid in Mehar, so ask someone else."
  })
}

// ## The card

// Returns Bina and the village, which has five complaints from the day before its latest delivery,
// and four yeses from that day.
fn warah_after_two_deliveries(nadia: TestClient) -> (TestClient, Text) {
  ((bina, _), warah) = (invited("Bina"), add_village(nadia, "Warah"))
  for date in ["2026-12-01", "2026-10-01"] { deliver(nadia, [warah], date) }
  complaint = Details {
    ..answers(warah, :independent, :no, :no, on: "2026-11-30"),
    needs: [:water],
  }

  for _ in 0..5 { _ = enter(bina, complaint) }
  hear(bina, warah, :independent, "yy yy yy yy", on: "2026-12-01")
  (bina, warah)
}

fn earlier_on_cards(tab: BrowserTab) -> List<Text> { tab.texts(css(".earlier > *")) }

test "five yeses after a delivery are enough, and the card keeps the earlier complaints in sight"
    with scenarios, test_tabs {
  play(() => {
    nadia = coordinator()
    (bina, warah) = warah_after_two_deliveries(nadia)
    expect nadia.open_tab("/").has_text(css("#visit_needed li"), "4 of 5 independent interviews")

    for date in ["2026-12-01", "2026-09-30"] {
      hear(bina, warah, :independent, "yy", on: date)
      tab = nadia.open_tab("/")
      expect tab.texts(css("#satisfied h3")) == ["Warah"]
      expect tab.texts(css(".delivery")) == ["Latest delivery on Dec 1, 2026"]
      expect earlier_on_cards(tab)
        == ["Earlier round: Not satisfied, with 5 complaints", "Oct 1, 2026 to Nov 30, 2026"]
      tab.click("Warah")
      expect tab.is_visible("No household has named anything.")
    }
  })
}

test "the card passes over empty rounds, and counts each complaint once, whoever heard it"
    with scenarios, test_tabs {
  play(() => {
    (nadia, (asif, _), (bina, _)) = (coordinator(), invited("Asif"), invited("Bina"))
    (dera, miro) = (add_village(nadia, "Dera"), add_village(nadia, "Miro"))
    hear(asif, dera, :distributor, "nn yp yy", on: "2026-09-01")
    hear(bina, dera, :independent, "py yy", on: "2026-09-30")
    hear(bina, miro, :independent, "nn", on: "2026-12-01")
    expect nadia.open_tab("/").count(css(".delivery, .earlier")) == 0

    for date in ["2026-10-01", "2026-11-01", "2026-12-01"] { deliver(nadia, [dera, miro], date) }
    expect earlier_on_cards(nadia.open_tab("/"))
      == ["Earlier round: Independent visit needed, with 3 complaints", "Up to Sep 30, 2026"]
  })
}

// ## The village's page

test "a village's page lists its rounds, and shows the answers and needs of the chosen one"
    with scenarios, test_tabs {
  play(() => {
    nadia = coordinator()
    (bina, warah) = warah_after_two_deliveries(nadia)
    hear(bina, warah, :independent, "yy", on: "2026-12-01")
    tab = nadia.open_tab("/villages/{warah}")
    two_rounds: List<Text> = [
      "From Dec 1, 2026 | Satisfied | 0 | 5 | Too few to compare",
      "Oct 1, 2026 to Nov 30, 2026 | Not satisfied | 0 | 5 | Too few to compare",
    ]
    expect table_rows(tab) == two_rounds
    expect tab.texts(css(".bar span")) == ["5 yes", "5 yes"] and tab.count(css(".needs li")) == 0
    expect tab.texts(css(".which-round"))[0] == "Latest round: From Dec 1, 2026"

    tab.click("Oct 1, 2026 to Nov 30, 2026")
    expect tab.texts(css(".bar span")) == ["5 no", "5 no"]
    expect tab.texts(css(".needs li div")) == ["Clean water"]
      and tab.texts(css(".out-of")) == ["5 of 5"]
    expect tab.texts(css(".which-round"))[0] == "Earlier round: Oct 1, 2026 to Nov 30, 2026"
    expect tab.texts(css(".verdict h2")) == ["Satisfied"]

    hear(bina, warah, :independent, "py", on: "2026-09-30")
    tab.reload()
    expect table_rows(tab)
      == two_rounds + ["Up to Sep 30, 2026 | Independent visit needed | 0 | 1 | Too few to compare"]
    tab.click("Up to Sep 30, 2026")
    expect tab.has_text(css(".enough"), "So far 1 partly")
  })
}

test "if the chosen round's delivery is removed, the latest round is shown"
    with scenarios, test_tabs {
  play(() => {
    (nadia, (bina, _)) = (coordinator(), invited("Bina"))
    johi = add_village(nadia, "Johi")
    for date in ["2026-10-01", "2026-12-01"] { deliver(nadia, [johi], date) }
    hear(bina, johi, :independent, "nn", on: "2026-10-05")
    hear(bina, johi, :independent, "yy", on: "2026-12-05")
    tab = nadia.open_tab("/villages/{johi}")
    tab.click("Oct 1, 2026 to Nov 30, 2026")
    tab.click("Remove the delivery on Oct 1, 2026")
    tab.click("Remove it")

    expect tab.texts(css(".which-round"))[0] == "Latest round: From Dec 1, 2026"
    expect tab.has_text(css(".enough"), "So far 1 yes")
    expect table_rows(tab) == [
      "From Dec 1, 2026 | Independent visit needed | 0 | 1 | Too few to compare",
      "Up to Nov 30, 2026 | Independent visit needed | 0 | 1 | Too few to compare",
    ]
  })
}

test "each round has its own gap, and only an empty one before the first delivery is left out"
    with scenarios, test_tabs {
  play(() => {
    (nadia, (asif, _), (bina, _)) = (coordinator(), invited("Asif"), invited("Bina"))
    johi = add_village(nadia, "Johi")
    expect table_rows(nadia.open_tab("/villages/{johi}"))
      == ["No delivery recorded | Independent visit needed | 0 | 0 | Too few to compare"]

    for date in ["2026-09-01", "2026-12-01", "2026-12-02"] { deliver(nadia, [johi], date) }
    hear(asif, johi, :distributor, "yy yy yy yy yy yy", on: "2026-09-01")
    hear(bina, johi, :independent, "ny ny yy yy yy", on: "2026-11-30")
    expect table_rows(nadia.open_tab("/villages/{johi}")) == [
      "From Dec 2, 2026 | Independent visit needed | 0 | 0 | Too few to compare",
      "Dec 1, 2026 | Independent visit needed | 0 | 0 | Too few to compare",
      "Sep 1, 2026 to Nov 30, 2026 | Praise may be politeness | 6 | 5 | Enough: 40 points rosier. Fair: No gap.",
    ]
  })
}

test "the oldest of many rounds can be reached and chosen" with scenarios, test_tabs {
  play(() => {
    nadia = coordinator()
    johi = add_village(nadia, "Johi")
    for number in 1..=30 { deliver(nadia, [johi], "2026-12-{number.zero_pad(2)}") }
    hear(nadia, johi, :independent, five_noes, on: "2026-12-01")
    tab = nadia.open_tab("/villages/{johi}")
    tab.click("Next page")
    tab.click("Dec 1, 2026")
    expect tab.count(css("tbody tr")) == 5 and tab.texts(css(".bar span")) == ["5 no", "5 no"]
  })
}

test "on a phone, a chosen round and a ticked village have room inside their highlights"
    with scenarios, test_tabs {
  play(() => {
    nadia = coordinator()
    tab = nadia.open_tab("/villages/{add_village(nadia, "Johi")}")
    tab.resize(390, 800)
    expect_room_beside(tab, css("tbody [aria-current]"))

    tab.visit("/villages")
    tab.click("Select Johi")
    expect_room_beside(tab, "Select Johi")
  })
}

fn expect_room_beside(tab: BrowserTab, first_in_row: Str) {
  row = tab.bounding_box(css("tbody tr"))
  expect row.x >= 0.0 and tab.bounding_box(first_in_row).x - row.x >= 8.0
  expect not tab.overflows_horizontally(css("html"))
  expect not tab.overflows_horizontally(css(".highlights-rows"))
}
