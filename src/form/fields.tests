// What the form asks and shows, and what it keeps for the next household.
import test_tabs { css }
import server/scenarios
import ../form_helpers {
  bina_on_record, choose_answers, choose_village, complaint_in_johi, saved_message,
}
import ../helpers {
  add_village, answers, coordinator, day, deliver, enter, invited, rows_for, table_rows,
}
import ../main { play }

test "with no villages, Record has no form, and says who adds them" with scenarios, test_tabs {
  play(() => {
    tab = invited("Bina").0.open_tab("/record")
    expect tab.count(css("form")) == 0
    expect tab.is_visible("There are no villages yet. A coordinator adds them under Villages.")
  })
}

test "the next household starts with the same village and day, and no answers"
    with scenarios, test_tabs {
  play(() => {
    (_, tab) = bina_on_record(unsaved: complaint_in_johi)
    expect tab.value("Date") == "2027-03-01"
    tab.type("Date", "2027-02-27")
    tab.click("Save interview")
    expect tab.is_visible(saved_message)
    expect tab.value("Village") == "Johi, Dadu" and tab.value("Date") == "2027-02-27"
    expect tab.is_checked("No, I only listen") and tab.count(css("input:checked")) == 1
  })
}

test "in another village, a worker has to say again whether they handed out aid"
    with scenarios, test_tabs {
  play(() => {
    (_, tab) = bina_on_record(unsaved: complaint_in_johi)
    choose_village(tab, "Warah, Dadu")
    tab.click("Save interview")
    expect not tab.is_visible(saved_message) and tab.count(css(".field-error")) == 1
    tab.click("Yes, I handed out aid")
    tab.click("Save interview")
    expect tab.is_visible(saved_message)
  })
}

test "a worker corrects an interview, and then deletes it" with scenarios, test_tabs {
  play(() => {
    (_, tab) = bina_on_record(unsaved: complaint_in_johi)
    tab.click("Save interview")
    expect coordinator().open_tab("/interviews").count(css("tbody a")) == 0
    tab.click("Interviews")
    tab.click("Correct the interview in Johi")
    choose_village(tab, "Warah, Dadu")
    tab.click("Yes, I handed out aid")
    choose_answers(tab, :yes, :no)
    tab.click("Save correction")
    expect table_rows(tab) == ["Warah, Dadu | Mar 1, 2027 | Distributor | Yes | No | Clean water"]

    tab.click("Correct the interview in Warah")
    tab.click("Delete")
    tab.click("Delete it")
    expect tab.address() == "/interviews" and tab.is_visible("No interviews yet.")
  })
}

test "the form and the correction screen give the latest delivery, and save an earlier interview"
    with scenarios, test_tabs {
  is_correction = each(false, true)
  play(() => {
    (nadia, (bina, _)) = (coordinator(), invited("Bina"))
    (miro, warah) = (add_village(nadia, "Miro"), add_village(nadia, "Warah"))
    for date in ["2026-12-01", "2026-10-01"] { deliver(nadia, [warah], date) }
    tab = if is_correction {
      bina.open_tab("/interviews/{enter(bina, answers(miro, :independent))}")
    } else {
      bina.open_tab("/")
    }

    choose_village(tab, "Miro, Dadu")
    tab.type("Date", "2026-11-30")
    expect tab.count(css(".delivery")) == 0

    latest = "The latest delivery here was on Dec 1, 2026."
    choose_village(tab, "Warah, Dadu")
    tab.type("Date", "2026-12-01")
    expect tab.texts(css(".delivery p")) == [latest, "Ask about that one."]
    tab.type("Date", "2026-11-30")
    expect tab.texts(css(".delivery p"))
      == [latest, "This interview is dated before that, so it's about an earlier delivery."]

    tab.click("No, I only listen")
    choose_answers(tab, :yes, :no)
    tab.click(if is_correction { "Save correction" } else { "Save interview" })
    expect rows_for(bina).map(it => (copy it.village, it.date)) == [("Warah", day("2026-11-30"))]
  })
}
