// Record, as a worker meets it in the field.
import test_tabs { BrowserTab, css }
import server/scenarios { TestClient, becomes_true, wait }
import ../share/survey { Answer }
import ./account { coordinator }
import ./interview_log { rows_for }
import ./interviews { choose_answers, choose_village }
import ./main { play }
import ./people { invited }
import ./villages { add_village }
import ./visits { ask_to_visit }
import ./findings

const saved = "Saved. Ready for the next household."

// Returns Bina, who has been asked to visit Mehar.
fn bina_in_dadu() -> TestClient {
  (nadia, (bina, bina_id)) = (coordinator(), invited("Bina"))
  for name in ["Johi", "Warah"] { _ = add_village(nadia, name) }
  ask_to_visit(nadia, add_village(nadia, "Mehar"), bina_id)
  bina
}

fn save_household(tab: BrowserTab, enough: Answer = :yes, fair: Answer = :yes) {
  choose_answers(tab, enough, fair)
  tab.click("Save interview")
}

// A worker's interviews, newest first.
fn log_of(worker: TestClient) -> List<Text> {
  rows_for(worker).map(it => {
    "{it.village} {it.date} {it.counts_as.name} {it.enough.name}/{it.fair.name}"
  })
}

// ## During a save

const in_warah = "Warah 2027-03-01 independent yes/yes"
const in_johi = "Johi 2027-03-01 distributor yes/yes"

// Returns her page once she has saved a household in Warah, and filled in another in Johi.
fn ready_to_save_johi(bina: TestClient) -> BrowserTab {
  tab = bina.open_tab("/record")
  choose_village(tab, "Warah, Dadu")
  tab.click("No, I only listen")
  save_household(tab)
  wait(1m)
  choose_village(tab, "Johi, Dadu")
  tab.click("Yes, I handed out aid")
  choose_answers(tab, :yes, :yes)
  tab
}

test "a visit that's started during a slow save gets its own interviews" with scenarios, test_tabs {
  is_signal_lost = each(false, true)
  play(() => {
    bina = bina_in_dadu()
    tab = ready_to_save_johi(bina)
    tab.set_network(if is_signal_lost { :offline } else { :late_request(3s) })
    tab.click("Save interview")
    wait(1s)
    could_start = tab.is_enabled("Start in Mehar")
    if could_start { tab.click("Start in Mehar") }
    if is_signal_lost {
      wait(16s)
      tab.set_network(:ok)
    }

    expect becomes_true(15s, () => tab.is_visible(saved))
    if not could_start { tab.click("Start in Mehar") }
    expect tab.is_visible(saved)
    expect tab.value("Village") == "Mehar, Dadu" and tab.count(css("input:checked")) == 0

    tab.click("No, I only listen")
    for _ in 0..5 { save_household(tab) }
    expect log_of(bina)
      == List.filled(5, Text("Mehar 2027-03-01 independent yes/yes")) + [in_johi, in_warah]
    found = coordinator().send(Server.findings.all())
    expect found.filter(it => it.comparison.finding is :satisfied).map(it => Text(it.village.name))
      == ["Mehar"]
    expect tab.count(css(".visit")) == 0
  })
}

test "a household that couldn't be saved stays in its village, though Start was tried meanwhile"
    with scenarios, test_tabs {
  play(() => {
    bina = bina_in_dadu()
    tab = ready_to_save_johi(bina)
    tab.set_network(:offline)
    tab.click("Save interview")
    wait(1s)
    if tab.is_enabled("Start in Mehar") { tab.click("Start in Mehar") }
    wait(2m)
    expect tab.value("Village") == "Johi, Dadu" and tab.is_checked("Yes, I handed out aid")
    expect tab.count(css("input[value=yes]:checked")) == 2 and not tab.is_visible(saved)

    tab.set_network(:ok)
    tab.click("Save interview")
    expect tab.is_visible(saved) and log_of(bina) == [in_johi, in_warah]
  })
}
