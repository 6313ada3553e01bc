import calls
import test_tabs { css, in_row }
import server/scenarios
import ./account { UserName, coordinator }
import ./findings { hear, style_of }
import ./interviews { Details, answers, day, enter }
import ./main { play }
import ./people { invited }
import ./villages { add_village }
import ./visits { ask_to_visit }

test "a village's page counts each answer, and draws no bar for too few" with scenarios, test_tabs {
  play(() => {
    (nadia, (asif, _), (bina, _)) = (coordinator(), invited("Asif"), invited("Bina"))
    (goth, miro) = (add_village(nadia, "Goth Sono"), add_village(nadia, "Miro Khan"))
    hear(asif, goth, :distributor, "yy yy yp yn")
    hear(bina, goth, :independent, "yn pn pn nn np ny")
    hear(bina, miro, :independent, "yy")
    tab = nadia.open_tab("/")
    tab.click("Goth Sono")

    expect tab.texts(css(".verdict h2")) == ["Not satisfied"]
    expect tab.texts(css(".shortfall p"))[1..] == ["4 by distributors", "6 independent"]
    expect tab.count(css(".missing.distributor")) == 1 and tab.count(css(".missing")) == 1
    expect tab.texts(css(".answers p")) == ["So far 4 yes", "So far 2 yes, 1 partly, 1 no"]
    expect tab.texts(css(".enough .bar span")) == ["1 yes", "2 partly", "3 no"]
    expect tab.texts(css(".fair .bar span")) == ["1 yes", "1 partly", "4 no"]
    expect style_of(tab, ".fair .said-no") == "width:66%"

    tab.click("Read the interviews")
    expect tab.count(css("tbody tr")) == 10
  })
}

test "needs and the last visit go by what independent listeners heard" with scenarios, test_tabs {
  play(() => {
    (nadia, (asif, _), (bina, _)) = (coordinator(), invited("Asif"), invited("Bina"))
    goth = add_village(nadia, "Goth Sono")
    listening = answers(goth, :independent)
    for _ in 0..3 {
      _ = enter(asif, Details { ..answers(goth, :distributor), needs: [:food] })
    }

    _ = enter(bina, Details { ..listening, date: day("2027-02-20"), needs: [:food, :cash] })
    _ = enter(bina, Details { ..listening, date: day("2027-02-11"), needs: [:cash] })

    tab = nadia.open_tab("/villages/{goth}")
    expect tab.texts(css(".needs li div")) == ["Cash", "Food"]
    expect tab.texts(css(".out-of")) == ["0 of 3", "2 of 2", "3 of 3", "1 of 2"]
    expect tab.is_visible("Last heard independently on Feb 20, 2027.")
  })
}

test "a village stops being satisfied when its listener is listed as a distributor"
    with scenarios, test_tabs {
  play(() => {
    (nadia, (asif, _), (bina, _)) = (coordinator(), invited("Asif"), invited("Bina"))
    goth = add_village(nadia, "Goth Sono")
    hear(bina, goth, :independent, "yy yy yy yy yy")
    hear(asif, goth, :independent, "yy")
    hear(asif, goth, :distributor, "yy")
    tab = nadia.open_tab("/villages/{goth}")
    expect tab.texts(css(".verdict h2")) == ["Satisfied"]
    expect tab.texts(css(".workers .asker")) == ["Distributor", "Independent"]

    tab.type("Who else handed out aid here?", "Bina")
    tab.click("List as a distributor")
    expect tab.texts(css(".verdict h2")) == ["Independent visit needed"]
    expect tab.texts(css(".workers small"))
      == ["2 interviews, and says they handed out aid", "5 interviews, and listed by a coordinator"]

    expect not tab.is_visible("Take Asif off the list")
    tab.click("Take Bina off the list")
    tab.click("Count as independent")
    expect tab.texts(css(".verdict h2")) == ["Satisfied"]
  })
}

test "a village with no interviews says so, but only to a coordinator" with scenarios, test_tabs {
  play(() => {
    nadia = coordinator()
    goth = add_village(nadia, "Goth Sono")
    tab = nadia.open_tab("/villages/{goth}")
    expect tab.texts(css(".verdict h2")) == ["Independent visit needed"]
    expect tab.is_visible("Nobody has entered an interview here.")
    expect invited("Asif").0.send(Server.village_report.get(goth)) fails e and e.kind is :forbidden
  })
}

test "a coordinator can tell which of two Alis entered the interviews" with scenarios, test_tabs {
  play(() => {
    (nadia, _, (khoso, _)) = (coordinator(), invited("Ali"), invited("Khoso"))
    goth = add_village(nadia, "Goth Sono")
    _ = khoso.send(Server.account.rename(calls.Edit.of("Khoso", "Ali")))
    hear(khoso, goth, :independent, "yy yy yy yy yy")
    expect nadia.open_tab("/villages/{goth}").has_text(css(".workers li"), "khoso@example.com")
  })
}

test "whatever a worker calls themselves, each row that can be decided on says who it is"
    with scenarios, test_tabs {
  play(() => {
    (nadia, (_, ali_id), (khoso, khoso_id)) = (coordinator(), invited("Ali"), invited("Khoso"))
    name: UserName = each("Ali", "Ali ", "A\u{200b}li", "Аli", "Zed")
    _ = khoso.send(Server.account.rename(calls.Edit.of("Khoso", name)))
    (goth, miro) = (add_village(nadia, "Goth Sono"), add_village(nadia, "Miro Khan"))
    for id in [ali_id, khoso_id] {
      nadia.send(Server.distributors.add(goth, id))
      ask_to_visit(nadia, miro, id)
    }

    tab = nadia.open_tab("/villages/{goth}")
    tab.click(in_row("khoso@example.com", css(".workers button")))
    tab.click("Count as independent")
    expect nadia.send(Server.village_report.get(goth)).workers.map(it => copy it.id) == [ali_id]

    tab.visit("/villages/{miro}")
    tab.click(in_row("khoso@example.com", css(".visits button")))
    expect nadia.send(Server.visits.all()).map(it => copy it.worker_id) == [ali_id]
  })
}
