// What becomes of an interview or a correction that has been begun, and not yet saved.
import test_tabs { BrowserTab, css }
import server/scenarios { TestClient }
import ./interview_log { rows_for }
import ./interviews { choose_answers, choose_village }
import ./main { play }
import ./record_screen { bina_in_dadu, log_of, save_household }

// Returns Bina, and her page on Record once she has saved an independent yes/yes in Johi.
fn after_one_household() -> (TestClient, BrowserTab) {
  bina = bina_in_dadu()
  tab = bina.open_tab("/record")
  choose_village(tab, "Johi, Dadu")
  tab.click("No, I only listen")
  save_household(tab)
  (bina, tab)
}

fn open_correction(tab: BrowserTab) {
  tab.click("Interviews")
  tab.click("Correct the interview in Johi")
}

const three_changes: List<Str> = [
  "#question-enough input[value=no]",
  "#question-fair input[value=no]",
  "input[value=distributor]",
]

test "all of a correction comes back after a reload or Back" with scenarios, test_tabs {
  order = each([0, 1, 2], [0, 2, 1], [1, 0, 2], [1, 2, 0], [2, 0, 1], [2, 1, 0])
  is_reloaded = each(true, false)
  play(() => {
    (bina, tab) = after_one_household()
    open_correction(tab)
    for i in order { tab.click(css(three_changes[i])) }
    if is_reloaded {
      tab.reload()
    } else {
      tab.click("Interviews")
      tab.back()
    }

    expect three_changes.all(it => tab.is_checked(css(it)))
    tab.click("Save correction")
    expect log_of(bina) == ["Johi 2027-03-01 distributor no/no"]
  })
}

test "Cancel drops a correction, even one that has come back" with scenarios, test_tabs {
  is_reloaded = each(false, true)
  play(() => {
    (bina, tab) = after_one_household()
    open_correction(tab)
    for change in three_changes { tab.click(css(change)) }
    if is_reloaded { tab.reload() }
    tab.click("Cancel")
    tab.click("Correct the interview in Johi")
    expect tab.is_checked("No, I only listen") and tab.count(css("input[value=yes]:checked")) == 2
    expect log_of(bina) == ["Johi 2027-03-01 independent yes/yes"]
  })
}
