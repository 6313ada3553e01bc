import test_tabs { css }
import server/scenarios { becomes_true }
import ./distributors
import ./form_helpers { choose_answers, choose_village }
import ./helpers { add_village, answers, ask_to_visit, coordinator, enter, hear, invited }
import ./main { play }

test "a worker is shown their own visits, and works through one" with scenarios, test_tabs {
  play(() => {
    (nadia, (_, asif_id), (bina, bina_id)) = (coordinator(), invited("Asif"), invited("Bina"))
    (goth, miro) = (add_village(nadia, "Goth Sono"), add_village(nadia, "Miro Khan"))
    tab = bina.open_tab("/")
    ask_to_visit(nadia, goth, bina_id, "2027-03-09")
    ask_to_visit(nadia, miro, bina_id, "2027-03-04")
    ask_to_visit(nadia, goth, asif_id)
    expect becomes_true(15s, () => tab.texts(css(".visit b")) == ["Miro Khan", "Goth Sono"])
    expect nadia.send(Server.fieldwork.mine()).visits.is_empty()

    tab.click("Start in Goth Sono")
    expect tab.value("Village") == "Goth Sono, Dadu"
    tab.click("No, I only listen")
    for heard in 0..5 {
      expect tab.texts(css(".heard")) == ["0 of 5 households", "{heard} of 5 households"]
      choose_answers(tab, :yes, :no)
      tab.click("Save interview")
    }

    expect tab.texts(css(".visit b")) == ["Miro Khan"]
  })
}

test "the totals count only one's own interviews, even for a coordinator"
    with scenarios, test_tabs {
  play(() => {
    (nadia, (asif, _)) = (coordinator(), invited("Asif"))
    goth = add_village(nadia, "Goth Sono")
    hear(asif, goth, :independent, "yy yy")
    _ = enter(asif, answers(goth, :independent, on: "2027-02-28"))
    hear(nadia, goth, :independent, "yy")
    expect asif.open_tab("/record").texts(css("dd")) == ["2", "3"]
    expect nadia.open_tab("/record").texts(css("dd")) == ["1", "1"]
  })
}

test "a worker is told when their answer won't count as they expect" with scenarios, test_tabs {
  play(() => {
    (nadia, (asif, asif_id)) = (coordinator(), invited("Asif"))
    (goth, miro) = (add_village(nadia, "Goth Sono"), add_village(nadia, "Miro Khan"))
    hear(asif, goth, :independent, "yy yy")
    nadia.send(Server.distributors.add(miro, asif_id))
    tab = asif.open_tab("/")

    choose_village(tab, "Goth Sono, Dadu")
    tab.click("No, I only listen")
    expect tab.count(css(".alert")) == 0
    tab.click("Yes, I handed out aid")
    expect tab.is_visible("Your 2 earlier interviews here will count as a distributor's too.")

    choose_village(tab, "Miro Khan, Dadu")
    tab.click("No, I only listen")
    expect tab.has_text(css(".alert"), "You're on record as handing out aid here")
  })
}
