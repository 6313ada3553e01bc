import test_tabs { BrowserTab, css }
import server/scenarios { becomes_true }
import ./helpers {
  add_village, answers, coordinator, correct_to, deliver, enter, five_noes, five_yeses, hear,
  invited, sheet_row, style_of,
}
import ./interviews { Details }
import ./main { play }

test "a village's page counts each answer, and draws no bar for too few" with scenarios, test_tabs {
  play(() => {
    (nadia, (asif, _), (bina, _)) = (coordinator(), invited("Asif"), invited("Bina"))
    (goth, miro) = (add_village(nadia, "Goth Sono"), add_village(nadia, "Miro Khan"))
    hear(asif, goth, :distributor, "yy yy yp yn")
    hear(bina, goth, :independent, "yn pn pn nn np ny")
    hear(bina, miro, :independent, "yy")
    tab = nadia.open_tab("/")
    tab.click("Goth Sono")

    expect tab.texts(css(".verdict h2")) == ["Not satisfied"]
    expect tab.texts(css(".shortfall p"))[1..] == ["4 by distributors", "6 independent"]
    expect tab.count(css(".missing.distributor")) == 1 and tab.count(css(".missing")) == 1
    expect tab.texts(css(".answers p")) == ["So far 4 yes", "So far 2 yes, 1 partly, 1 no"]
    expect tab.texts(css(".enough .bar span")) == ["1 yes", "2 partly", "3 no"]
    expect tab.texts(css(".fair .bar span")) == ["1 yes", "1 partly", "4 no"]
    expect style_of(tab, ".fair .said-no") == "width:66%"

    tab.click("Read the interviews")
    expect tab.count(css("tbody tr")) == 10
  })
}

test "needs and the last visit go by what independent listeners heard" with scenarios, test_tabs {
  play(() => {
    (nadia, (asif, _), (bina, _)) = (coordinator(), invited("Asif"), invited("Bina"))
    goth = add_village(nadia, "Goth Sono")
    for _ in 0..3 {
      _ = enter(asif, Details { ..answers(goth, :distributor), needs: [:food] })
    }

    _ = enter(bina, Details {
      ..answers(goth, :independent, on: "2027-02-20"),
      needs: [:food, :cash],
    })

    _ = enter(bina, Details { ..answers(goth, :independent, on: "2027-02-11"), needs: [:cash] })

    tab = nadia.open_tab("/villages/{goth}")
    expect tab.texts(css(".needs li div")) == ["Cash", "Food"]
    expect tab.texts(css(".out-of")) == ["0 of 3", "2 of 2", "3 of 3", "1 of 2"]
    expect tab.is_visible("Last heard independently on Feb 20, 2027.")
  })
}

test "a village stops being satisfied when its listener is listed as a distributor"
    with scenarios, test_tabs {
  play(() => {
    (nadia, (asif, _), (bina, _)) = (coordinator(), invited("Asif"), invited("Bina"))
    goth = add_village(nadia, "Goth Sono")
    hear(bina, goth, :independent, five_yeses)
    hear(asif, goth, :independent, "yy")
    hear(asif, goth, :distributor, "yy")
    tab = nadia.open_tab("/villages/{goth}")
    expect tab.texts(css(".verdict h2")) == ["Satisfied"]
    expect tab.texts(css(".workers .asker")) == ["Distributor", "Independent"]

    tab.type("Who else handed out aid here?", "Bina")
    tab.click("List as a distributor")
    expect tab.texts(css(".verdict h2")) == ["Independent visit needed"]
    expect tab.texts(css(".workers small"))
      == ["2 interviews, and says they handed out aid", "5 interviews, and listed by a coordinator"]

    expect not tab.is_visible("Take Asif off the list")
    tab.click("Take Bina off the list")
    tab.click("Count as independent")
    expect tab.texts(css(".verdict h2")) == ["Satisfied"]
  })
}

test "a village with no interviews says so, but only to a coordinator" with scenarios, test_tabs {
  play(() => {
    nadia = coordinator()
    goth = add_village(nadia, "Goth Sono")
    tab = nadia.open_tab("/villages/{goth}")
    expect tab.texts(css(".verdict h2")) == ["Independent visit needed"]
    expect tab.is_visible("Nobody has entered an interview here.")
    expect invited("Asif").0.send(Server.village_report.get(goth)) fails e and e.kind is :forbidden
  })
}

// ## A distributor's own gap

fn worker_rows(tab: BrowserTab) -> List<Text> { tab.texts(css(".workers li")) }
fn own_gaps(tab: BrowserTab) -> List<Text> { tab.texts(css(".own-gap")) }
fn standing_out(tab: BrowserTab) -> List<Text> { tab.texts(css(".own-gap .stands-out")) }

test "Johi's families are only polite to Asif, and a correction moves just his gap"
    with scenarios, test_tabs {
  play(() => {
    (nadia, (asif, _), (bina, _)) = (coordinator(), invited("Asif"), invited("Bina"))
    (johi, (dawood, _)) = (add_village(nadia, "Johi"), invited("Dawood"))
    hear(bina, johi, :independent, "yy yy nn nn nn", on: "2026-12-02")
    praise = answers(johi, :distributor, on: "2026-12-02")
    ids = List.filled_by(5, _ => enter(asif, praise))
    hear(dawood, johi, :distributor, "yy yy yy yy nn nn nn nn nn nn", on: "2026-12-02")
    tab = nadia.open_tab("/villages/{johi}")
    rows = worker_rows(tab)
    expect rows == [
      "Asif asif@example.com 5 interviews, and says they handed out aid Distributor Enough: 60 points rosier. Fair: 60 points rosier.",
      "Bina bina@example.com 5 interviews Independent",
      "Dawood dawood@example.com 10 interviews, and says they handed out aid Distributor Enough: No gap. Fair: No gap.",
    ]
    expect standing_out(tab) == ["Enough: 60 points rosier.", "Fair: 60 points rosier."]
    expect sheet_row(nadia) == "Johi,Dadu,Not satisfied,15,5,60,40,20,60,40,20,"

    correct_to(asif, ids[0], Details { ..praise, enough: :no })
    expect becomes_true(
      15s,
      () => own_gaps(tab)[0] == "Enough: 40 points rosier. Fair: 60 points rosier.",
    )
    expect worker_rows(tab)[1..] == rows[1..]

    tab.resize(390, 800)
    expect not tab.overflows_horizontally(css("html"))
    expect not tab.overflows_horizontally(css(".workers"))
    expect not tab.overflows_horizontally(css(".workers li:first-child .own-gap"))
  })
}

test "all the listeners count together, and each question stands out by itself"
    with scenarios, test_tabs {
  play(() => {
    (nadia, (asif, _), (bina, _)) = (coordinator(), invited("Asif"), invited("Bina"))
    warah = add_village(nadia, "Warah")
    hear(bina, warah, :independent, "yy yy yy yy ny", on: "2026-12-02")
    hear(invited("Chandni").0, warah, :independent, "yy yy yy yy py py py", on: "2026-12-02")
    hear(asif, warah, :distributor, "yy yy yy yy yy yp yp pn", on: "2026-12-02")
    tab = nadia.open_tab("/villages/{warah}")
    expect own_gaps(tab) == ["Enough: 21 points rosier. Fair: 37 points worse."]
    expect standing_out(tab) == ["Fair: 37 points worse."]
  })
}

test "25 points stands out either way, and 24 doesn't" with scenarios, test_tabs {
  play(() => {
    (nadia, (asif, _), (bina, _)) = (coordinator(), invited("Asif"), invited("Bina"))
    (dera, miro) = (add_village(nadia, "Dera"), add_village(nadia, "Miro"))
    hear(asif, dera, :distributor, "yy yy yy yy yy yy yn yn")
    hear(bina, dera, :independent, "yy yy yy yy yy yy ny ny")
    tab = nadia.open_tab("/villages/{dera}")
    expect standing_out(tab) == ["Enough: 25 points rosier.", "Fair: 25 points worse."]

    hear(asif, miro, :distributor, "yy yy yn yn nn nn")     // 67% and 33%
    hear(bina, miro, :independent, "yy yy yy ny nn nn nn")  // 43% and 57%
    tab.visit("/villages/{miro}")
    expect own_gaps(tab) == ["Enough: 24 points rosier. Fair: 24 points worse."]
    expect standing_out(tab).is_empty()
  })
}

test "a distributor's gap is the latest round's, whichever is chosen" with scenarios, test_tabs {
  play(() => {
    (nadia, (asif, _), (bina, _)) = (coordinator(), invited("Asif"), invited("Bina"))
    mehar = add_village(nadia, "Mehar")
    deliver(nadia, [mehar], "2026-12-01")
    hear(asif, mehar, :distributor, five_noes, on: "2026-11-20")
    hear(bina, mehar, :independent, five_yeses, on: "2026-11-20")
    hear(asif, mehar, :distributor, five_yeses, on: "2026-12-02")
    hear(bina, mehar, :independent, "yy yy yy yy nn", on: "2026-12-02")
    tab = nadia.open_tab("/villages/{mehar}")
    for round in ["From Dec 1, 2026", "Up to Nov 30, 2026"] {
      tab.click(round)
      expect tab.texts(css(".which-round"))[0].ends_with(round)
      expect tab.texts(css(".workers small"))[0] == "10 interviews, and says they handed out aid"
      expect own_gaps(tab) == ["Enough: 20 points rosier. Fair: 20 points rosier."]
      expect tab.has_text(css(".about-gaps"), "from the latest round, whichever round is chosen")
    }

    tab.click("Remove the delivery on Dec 1, 2026")
    tab.click("Remove it")
    expect own_gaps(tab) == ["Enough: 40 points worse. Fair: 40 points worse."]
  })
}

test "a listed distributor has a gap like any other, unless they've no interviews"
    with scenarios, test_tabs {
  play(() => {
    (nadia, (asif, _), (bina, _)) = (coordinator(), invited("Asif"), invited("Bina"))
    (kakar, (chandni, _), _) = (add_village(nadia, "Kakar"), invited("Chandni"), invited("Dawood"))
    hear(asif, kakar, :distributor, five_yeses, on: "2026-12-02")
    hear(bina, kakar, :independent, five_noes, on: "2026-12-02")
    hear(chandni, kakar, :independent, five_yeses, on: "2026-12-02")
    tab = nadia.open_tab("/villages/{kakar}")
    rows = worker_rows(tab)
    expect own_gaps(tab) == ["Enough: 50 points rosier. Fair: 50 points rosier."]
    expect rows[2] == "Chandni chandni@example.com 5 interviews Independent"

    tab.type("Who else handed out aid here?", "Chandni")
    tab.click("List as a distributor")
    expect own_gaps(tab) == List.filled(2, "Enough: 100 points rosier. Fair: 100 points rosier.")

    tab.click("Take Chandni off the list")
    tab.click("Count as independent")
    expect worker_rows(tab) == rows

    tab.type("Who else handed out aid here?", "Dawood")
    tab.click("List as a distributor")
    expect worker_rows(tab)
      == rows + [
        "Dawood dawood@example.com 0 interviews, and listed by a coordinator Take off the list Distributor",
      ]
  })
}

test "a distributor's gap takes five of their own and five independent, all in the latest round"
    with scenarios, test_tabs {
  play(() => {
    (nadia, (asif, _), (bina, _)) = (coordinator(), invited("Asif"), invited("Bina"))
    (johi, (dawood, _)) = (add_village(nadia, "Johi"), invited("Dawood"))
    deliver(nadia, [johi], "2026-12-01")
    hear(asif, johi, :distributor, five_yeses, on: "2026-11-30")
    hear(bina, johi, :independent, five_yeses, on: "2026-11-30")
    tab = nadia.open_tab("/villages/{johi}")
    expect worker_rows(tab)[0]
      == "Asif asif@example.com 5 interviews, and says they handed out aid Distributor"
    expect tab.count(css(".about-gaps")) == 0

    too_few = "Too few to compare in the latest round."
    hear(asif, johi, :distributor, "yy yy yy yy", on: "2026-12-01")
    hear(dawood, johi, :distributor, five_noes, on: "2026-12-01")
    hear(bina, johi, :independent, "nn nn nn nn", on: "2026-12-01")
    tab.reload()
    expect own_gaps(tab) == [too_few, too_few]

    // The village now has a gap, but Dawood's interviews don't make up Asif's five.
    hear(bina, johi, :independent, "nn", on: "2026-12-01")
    tab.reload()
    expect tab.texts(css(".gap")) == ["44 points rosier", "44 points rosier"]
    expect own_gaps(tab) == [too_few, "Enough: No gap. Fair: No gap."]

    hear(asif, johi, :distributor, "yn", on: "2026-12-01")
    tab.reload()
    expect own_gaps(tab)[0] == "Enough: 100 points rosier. Fair: 80 points rosier."
  })
}
