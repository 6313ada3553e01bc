import test_tabs { BrowserTab, css }
import server/scenarios { becomes_true }
import ./distributors
import ./helpers {
  add_village, coordinator, five_yeses, hear, invited, sheet_row, style_of, surveyed, unlist,
  village_named,
}
import ./main { play }

fn names_under(tab: BrowserTab, finding: Str) -> List<Text> { tab.texts(css("#{finding} h3")) }

test "each village is under its finding, with the most pressing first" with scenarios, test_tabs {
  play(() => {
    tab = surveyed([
      ("Goth Ali", five_yeses, "yy yy yy ny py"),
      ("Goth Sono", five_yeses, "yn yn yp yp yy"),
      ("Arija", "", ""),
      ("Miro Khan", "yy yy yy yy yy yy", "yy yy yy yy"),
      ("Warah", "yy", "nn nn yy yy yy"),
      ("Dera", "nn nn nn yy yy", five_yeses),
      ("Goth Qasim", "", "yy yy yy yy pn"),
    ]).open_tab("/")
    expect tab.is_visible("51 interviews in 7 villages")
    expect tab.texts(css(".total b")) == ["2", "2", "1", "1", "1"]
    expect names_under(tab, "polite") == ["Goth Sono", "Goth Ali"]
    expect names_under(tab, "visit_needed") == ["Miro Khan", "Arija"]
    expect names_under(tab, "unsatisfied") == ["Warah"]
    expect names_under(tab, "conflicting") == ["Dera"]
    expect names_under(tab, "satisfied") == ["Goth Qasim"]

    tab.type("District", "Dadu")
    expect tab.is_visible("25 interviews in 3 villages")
    expect tab.texts(css(".total b")) == ["2", "0", "0", "0", "1"]
  })
}

test "the chart draws each kind's share of yes, and the gap between them"
    with scenarios, test_tabs {
  play(() => {
    tab = surveyed([("Goth Sono", "yy yy yy yn yn pn", "yy ny py ny yp")]).open_tab("/")
    expect tab.texts(css(".point.distributor b")) == ["83%", "50%"]
    expect tab.texts(css(".point.independent b")) == ["40%", "80%"]
    expect tab.texts(css(".gap")) == ["43 points rosier", "30 points worse"]
    expect tab.count(css(".gap.wide")) == 2 and tab.count(css(".between.wide")) == 1
    expect tab.texts(css(".counts .asker")) == ["6 by distributors", "5 independent"]

    expect style_of(tab, ".gap-line:first-child .point.distributor") == "left:83%"
    expect style_of(tab, ".gap-line:first-child .point.independent") == "left:40%"
    expect style_of(tab, ".gap-line:last-child .between") == "left:50%width:30%"
  })
}

test "with four distributors' interviews, neither a gap nor their share is drawn"
    with scenarios, test_tabs {
  play(() => {
    tab = surveyed([("Goth Sono", "yy yy yy yy", "nn nn nn nn ny")]).open_tab("/")
    expect tab.texts(css(".point b")) == ["0%", "20%"] and tab.count(css(".between")) == 0
    expect tab.texts(css(".gap")) == ["Too few to compare", "Too few to compare"]
  })
}

test "a praised village waits for its fifth independent interview, and then moves by itself"
    with scenarios, test_tabs {
  play(() => {
    nadia = surveyed([("Goth Sono", "yy yy yy yy yy yy yy yn", "yy yy yy yy")])
    tab = nadia.open_tab("/")
    expect tab.count(css("#satisfied")) == 0 and tab.count(css(".gap")) == 0
    expect tab.is_visible(
      "Of 8 households, 100% told distributors that it was enough, and 88% that it was fair. That's unchecked."
    )
    expect tab.is_visible("4 of 5 independent interviews") and tab.count(css(".missing")) == 1

    hear(invited("Dua").0, village_named(nadia, "Goth Sono").id, :independent, "yy")
    expect becomes_true(15s, () => names_under(tab, "satisfied") == ["Goth Sono"])
  })
}

test "a field worker is refused the findings, and a new coordinator is told how to begin"
    with scenarios, test_tabs {
  play(() => {
    (asif, _) = invited("Asif")
    expect asif.send(Server.findings.all()) fails e and e.kind is :forbidden
    expect asif.open_tab("/findings").is_visible("Back to the start")
    expect coordinator().open_tab("/").is_visible("Add villages")
  })
}

// ## Complaints to a few distributors

test "complaints stay in sight when their listener is listed as a distributor"
    with scenarios, test_tabs {
  play(() => {
    (nadia, (asif, _), (chandni, chandni_id)) = (coordinator(), invited("Asif"), invited("Chandni"))
    johi = add_village(nadia, "Johi")
    hear(chandni, johi, :independent, "nn nn nn nn")
    hear(asif, johi, :independent, five_yeses)
    expect names_under(nadia.open_tab("/"), "unsatisfied") == ["Johi"]

    nadia.send(Server.distributors.add(johi, chandni_id))
    expect names_under(nadia.open_tab("/"), "conflicting") == ["Johi"]
    expect sheet_row(nadia) == "Johi,Dadu,Accounts conflict,4,5,,100,,,100,,"

    unlist(nadia, johi, chandni_id)
    expect names_under(nadia.open_tab("/"), "unsatisfied") == ["Johi"]
  })
}

test "with no gap, the card and the page give the reason in counts, and never in points"
    with scenarios, test_tabs {
  play(() => {
    tab = surveyed([("Johi", "nn nn nn nn", five_yeses), ("Kakar", "yp nn yy", five_yeses)])
      .open_tab("/")
    in_johi: List<Text> = [
      "Enough: 4 of 4 households didn't tell distributors yes.",
      "Fair: 4 of 4 households didn't tell distributors yes.",
    ]
    expect tab.texts(css("#conflicting li:first-child .conflict")) == in_johi
    expect tab.texts(css("#conflicting li:last-child .conflict"))
      == ["Fair: 2 of 3 households didn't tell distributors yes."]
    expect not tab.screen().contains("point") and tab.count(css(".point.distributor")) == 0

    tab.click("Johi")
    expect tab.texts(css(".verdict h2")) == ["Accounts conflict"]
    expect tab.texts(css(".conflict")) == in_johi
    expect not tab.screen().contains("point") and tab.count(css(".point.distributor")) == 0
    expect tab.count(css(".bar")) == 2
      and tab.texts(css(".answers p")) == ["So far 4 no", "So far 4 no"]
  })
}

test "points are only spoken of where there's a gap, and counts only where they're the reason"
    with scenarios, test_tabs {
  play(() => {
    tab = surveyed([
      ("Dera", "nn nn nn yy yy", five_yeses),
      ("Johi", "ny ny", five_yeses),
      ("Warah", "nn nn nn nn", "yy yy yy ny ny"),
    ]).open_tab("/")
    expect tab.texts(css("#conflicting hgroup p"))
      == ["Independent listeners hear yes, but distributors hear complaints."]
    expect tab.texts(css(".conflict"))
      == ["Enough: 2 of 2 households didn't tell distributors yes."]
    tab.click("Dera")
    expect tab.has_text(css(".verdict"), "distributors hear it at least 25 points less often")
  })
}

test "it takes two households, and half of the distributors', on the same question" with scenarios {
  play(() => {
    found = surveyed([
      ("A", "nn", five_yeses),
      ("B", "ny yn", five_yeses),
      ("C", "yp yn", five_yeses),
      ("D", "ny ny yy yy", five_yeses),
      ("E", "ny ny yy yy yy yy yy yy yy", five_yeses),
      ("F", "nn nn nn nn", "yy yy yy yy"),
      ("G", "nn nn nn nn", "yy yy yy ny ny"),
    ]).send(Server.findings.all())
    expect found.map(it => it.comparison.finding) == [
      :satisfied, :satisfied, :conflicting, :conflicting, :satisfied, :visit_needed, :unsatisfied,
    ]
    expect found.filter_map(it => it.comparison.gap) == [comparison.Gap { enough: -22, fair: 0 }]
  })
}
