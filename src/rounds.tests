import test_tabs { css }
import extra/data_table
import server/scenarios { TestClient }
import ./account { coordinator }
import ./deliveries { deliver }
import ./findings { hear }
import ./interview_log
import ./main { play }
import ./people { invited }
import ./villages { add_village }
import ./visits { ask_to_visit }
import ./village_report

const five_yeses = "yy yy yy yy yy"
const five_noes = "nn nn nn nn nn"

// The first village's row in the spreadsheet.
fn sheet_row(nadia: TestClient) -> Text {
  copy nadia.get("/findings.csv").body.replace(`"`, "").lines()[1]
}

test "September's praise doesn't keep a village satisfied after December's delivery"
    with scenarios, test_tabs {
  play(() => {
    (nadia, (asif, _), (bina, _)) = (coordinator(), invited("Asif"), invited("Bina"))
    johi = add_village(nadia, "Johi")
    for _ in 0..4 { hear(bina, johi, :independent, five_yeses, on: "2026-09-01") }
    hear(asif, johi, :distributor, five_yeses, on: "2026-09-01")
    expect sheet_row(nadia) == "Johi,Dadu,Satisfied,5,20,100,100,0,100,100,0,"

    deliver(nadia, [johi], "2026-12-01")
    expect sheet_row(nadia) == "Johi,Dadu,Independent visit needed,0,0,,,,,,,2026-12-01"
    tab = nadia.open_tab("/")
    expect tab.texts(css(".total b")) == ["0", "1", "0", "0", "0"]
    expect tab.is_visible("0 interviews in 1 village, counting from each village's latest delivery")
    tab.click("Johi")
    expect tab.is_visible("Last heard independently on Sep 1, 2026.")

    hear(asif, johi, :distributor, five_yeses, on: "2026-12-01")
    hear(bina, johi, :independent, five_noes, on: "2026-12-02")
    expect sheet_row(nadia)
      == "Johi,Dadu,Praise may be politeness,5,5,100,0,100,100,0,100,2026-12-01"
    expect nadia.send(Server.interview_log.page(data_table.Query {})).total == 35
    expect nadia.send(Server.village_report.get(johi)).workers.map(it => it.interviews) == [10, 25]
  })
}

test "no gap spans two rounds, but a distributor in one is a distributor in all" with scenarios {
  play(() => {
    (nadia, (asif, asif_id), (bina, _)) = (coordinator(), invited("Asif"), invited("Bina"))
    mehar = add_village(nadia, "Mehar")
    deliver(nadia, [mehar], "2026-12-01")
    hear(asif, mehar, :distributor, five_yeses, on: "2026-11-20")
    hear(bina, mehar, :independent, five_noes, on: "2026-12-05")
    expect sheet_row(nadia) == "Mehar,Dadu,Not satisfied,0,5,,0,,,0,,2026-12-01"

    hear(asif, mehar, :independent, five_yeses, on: "2026-12-06")
    expect sheet_row(nadia)
      == "Mehar,Dadu,Praise may be politeness,5,5,100,0,100,100,0,100,2026-12-01"
    expect ask_to_visit(nadia, mehar, asif_id) fails e
      and e.message == "Asif handed out aid in Mehar, so ask someone else."
  })
}
