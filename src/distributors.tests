import calls { Seen }
import tasks
import test_tabs { css }
import server/scenarios { TestClient, wait }
import ../share/comparison { Finding }
import ../share/survey { Asker }
import ./fieldwork
import ./helpers {
  add_village, answers, ask_to_visit, coordinator, correct_to, delete_interview, enter, five_yeses,
  hear, invited, remove_village, rows_for, unlist,
}
import ./interviews { Details }
import ./main { play }
import ./village_report

fn kinds(reader: TestClient) -> List<Asker> { rows_for(reader).map(row => row.counts_as) }

test "a worker can't overrule the coordinator's list" with scenarios {
  play(() => {
    (nadia, (asif, asif_id)) = (coordinator(), invited("Asif"))
    goth = add_village(nadia, "Goth Sono")
    _ = enter(asif, answers(goth, :independent))
    nadia.send(Server.distributors.add(goth, asif_id))
    _ = enter(asif, answers(goth, :independent))
    expect unlist(asif, goth, asif_id) fails e and e.kind is :forbidden
    expect kinds(asif) == [:distributor, :distributor] and kinds(nadia) == kinds(asif)

    unlist(nadia, goth, asif_id)
    expect kinds(nadia) == [:independent, :independent]
  })
}

test "a coordinator can't overrule a worker who says that they handed out aid" with scenarios {
  play(() => {
    (nadia, (asif, asif_id)) = (coordinator(), invited("Asif"))
    goth = add_village(nadia, "Goth Sono")
    _ = enter(asif, answers(goth, :distributor))
    nadia.send(Server.distributors.add(goth, asif_id))
    unlist(nadia, goth, asif_id)
    expect kinds(nadia) == [:distributor]
  })
}

test "only a real person is listed, in a real village" with scenarios {
  play(() => {
    (nadia, (_, asif_id)) = (coordinator(), invited("Asif"))
    goth = add_village(nadia, "Goth Sono")
    expect nadia.send(Server.distributors.add(goth, "nobody")) fails e and e.kind is :not_found
    expect nadia.send(Server.distributors.add("gone", asif_id)) fails e and e.kind is :not_found
  })
}

// ## Retracting that one handed out aid

fn finding(nadia: TestClient, village_id: Str) -> Finding {
  nadia.send(Server.village_report.get(village_id)).found.comparison.finding
}

type Retraction = delete | deny | move

// `id` is an interview of theirs that says that they handed out aid.
fn retract(worker: TestClient, id: Str, way: Retraction, other_village_id: Str) {
  saved = worker.send(Server.interviews.own(id)).details
  match way {
    :delete => delete_interview(worker, id)
    :deny => correct_to(worker, id, Details { ..saved, asker: :independent })
    :move => correct_to(worker, id, Details { ..saved, village_id: Text(other_village_id) })
  }
}

test "a distributor can't make a village satisfied by deleting or correcting what they said"
    with scenarios {
  play(() => {
    (nadia, (asif, asif_id)) = (coordinator(), invited("Asif"))
    (goth, miro) = (add_village(nadia, "Goth Sono"), add_village(nadia, "Miro Khan"))
    id = enter(asif, answers(goth, :distributor))
    hear(asif, goth, :independent, five_yeses)
    retract(asif, id, each(Retraction.all), miro)
    expect finding(nadia, goth) is :visit_needed
    expect kinds(asif).all(kind => kind is :distributor)
    expect ask_to_visit(nadia, goth, asif_id) fails e and e.kind is :invalid

    expect unlist(asif, goth, asif_id) fails e and e.kind is :forbidden
    unlist(nadia, goth, asif_id)
    expect finding(nadia, goth) is :satisfied
  })
}

test "two interviews that say so can't both be retracted unnoticed, by doing it at once"
    with scenarios {
  play(() => {
    simulate(only: [], () => {
      (nadia, (asif, _)) = (coordinator(), invited("Asif"))
      goth = add_village(nadia, "Goth Sono")
      ids = List.filled_by(2, _ => enter(asif, answers(goth, :distributor)))
      _ = tasks.map_index(2, i => retract(asif, ids[i], Retraction.all[i], ""))
      expect kinds(nadia) == [:distributor]
    })
  })
}

test "a crash can't delete what a distributor said and lose the record of it" with scenarios {
  play(() => {
    (nadia, (asif, _)) = (coordinator(), invited("Asif"))
    goth = add_village(nadia, "Goth Sono")
    seen = Seen.of(asif.send(Server.interviews.own(enter(asif, answers(goth, :distributor)))))
    _ = simulate(() => asif.post_call(Server.interviews.delete(seen)))
    expect asif.send(Server.fieldwork.mine()).places.map(it => it.counts_as) == [:distributor]
  })
}

test "a coordinator who has accepted a slip isn't overruled by a later correction" with scenarios {
  play(() => {
    (nadia, (asif, asif_id)) = (coordinator(), invited("Asif"))
    (goth, miro) = (add_village(nadia, "Goth Sono"), add_village(nadia, "Miro Khan"))
    id = enter(asif, answers(goth, :distributor))
    retract(asif, id, :deny, miro)
    unlist(nadia, goth, asif_id)
    retract(asif, id, :move, miro)
    hear(asif, goth, :independent, "yy")
    expect kinds(nadia) == [:independent, :independent]
  })
}

test "a village that has only a retraction left can still be removed" with scenarios {
  play(() => {
    (nadia, (asif, _)) = (coordinator(), invited("Asif"))
    goth = add_village(nadia, "Goth Sono")
    delete_interview(asif, enter(asif, answers(goth, :distributor)))
    remove_village(nadia, "Goth Sono")
    expect asif.send(Server.fieldwork.mine()).places.is_empty()
  })
}

test "a worker is told that a slip needs a coordinator, who sees it and clears it"
    with scenarios, test_tabs {
  play(() => {
    (nadia, (asif, _)) = (coordinator(), invited("Asif"))
    goth = add_village(nadia, "Goth Sono")
    form = asif.open_tab("/interviews/{enter(asif, answers(goth, :distributor))}")
    expect form.has_text(css("form"), "If that was a slip, tell your coordinator too.")
    form.click("No, I only listen")
    form.click("Save correction")

    tab = nadia.open_tab("/villages/{goth}")
    expect tab.texts(css(".workers small"))
      == ["1 interview, and said they handed out aid in one that they've since changed or deleted"]
    expect tab.texts(css(".workers .asker")) == ["Distributor"]
    tab.click("Take Asif off the list")
    tab.click("Count as independent")
    expect tab.texts(css(".workers .asker")) == ["Independent"]
  })
}

// ## Taking someone off the list

test "a worker can't pass a coordinator's listing off as a slip of their own"
    with scenarios, test_tabs {
  play(() => {
    (nadia, (asif, asif_id)) = (coordinator(), invited("Asif"))
    goth = add_village(nadia, "Goth Sono")
    hear(asif, goth, :independent, five_yeses)
    nadia.send(Server.distributors.add(goth, asif_id))
    delete_interview(asif, enter(asif, answers(goth, :distributor)))

    tab = invited("Omar", :coordinator).0.open_tab("/villages/{goth}")
    expect tab.has_text(css(".workers small"), "listed by a coordinator")
  })
}

test "a village's page gives every reason that someone counts as a distributor, and no other"
    with scenarios, test_tabs {
  (is_listed, has_retracted, says_so) = (each(true, false), each(true, false), each(true, false))
  play(() => {
    (nadia, (asif, asif_id)) = (coordinator(), invited("Asif"))
    goth = add_village(nadia, "Goth Sono")
    hear(asif, goth, :independent, "yy")
    if is_listed { nadia.send(Server.distributors.add(goth, asif_id)) }
    if has_retracted {
      delete_interview(asif, enter(asif, answers(goth, :distributor)))
    }

    if says_so { hear(asif, goth, :distributor, "yy") }

    tab = nadia.open_tab("/villages/{goth}")
    reasons = copy tab.texts(css(".workers small"))[0]
    expect reasons.contains("listed by a coordinator") == is_listed
    expect reasons.contains("since changed or deleted") == has_retracted
    expect reasons.contains("says they handed out aid") == says_so
    expect tab.is_visible("Take Asif off the list")
      == ((is_listed or has_retracted) and not says_so)
  })
}

test "taking someone off the list doesn't wipe what they've said since it was shown"
    with scenarios, test_tabs {
  play(() => {
    (nadia, (asif, asif_id)) = (coordinator(), invited("Asif"))
    goth = add_village(nadia, "Goth Sono")
    hear(asif, goth, :independent, five_yeses)
    nadia.send(Server.distributors.add(goth, asif_id))
    tab = nadia.open_tab("/villages/{goth}")
    tab.click("Take Asif off the list")
    delete_interview(asif, enter(asif, answers(goth, :distributor)))
    tab.click("Count as independent")
    expect finding(nadia, goth) == :visit_needed
  })
}

type News = listed | retracted | said_so

fn bring(news: News, asif: TestClient, asif_id: Str, goth: Str) {
  match news {
    :listed => coordinator().send(Server.distributors.add(goth, asif_id))
    :retracted => delete_interview(asif, enter(asif, answers(goth, :distributor)))
    :said_so => hear(asif, goth, :distributor, "yy")
  }
}

test "any news of a distributor stops a decision that was made without it"
    with scenarios, test_tabs {
  (known, news, is_late) = (each(News.listed, :retracted), each(News.all), each(true, false))
  play(() => {
    (nadia, (asif, asif_id)) = (coordinator(), invited("Asif"))
    goth = add_village(nadia, "Goth Sono")
    bring(known, asif, asif_id, goth)
    tab = nadia.open_tab("/villages/{goth}")
    tab.click("Take Asif off the list")
    if is_late {
      tab.set_network(:late_request(10s))
      tab.click("Count as independent")
    }

    wait(1s)
    bring(news, asif, asif_id, goth)
    with_news = nadia.send(Server.village_report.get(goth))
    wait(1s)
    if not is_late { tab.click("Count as independent") }
    wait(20s)
    expect nadia.send(Server.village_report.get(goth)) == with_news

    // Once they've been told, they can decide again.
    if news is not :said_so {
      tab.set_network(:ok)
      tab.click("Take Asif off the list")
      tab.click("Count as independent")
      expect nadia.send(Server.village_report.get(goth)).workers.is_empty()
    }
  })
}

test "a coordinator who handed out aid can't vouch for the village by clearing themselves"
    with scenarios, test_tabs {
  play(() => {
    (nadia, (omar, omar_id)) = (coordinator(), invited("Omar", :coordinator))
    goth = add_village(nadia, "Goth Sono")
    hear(omar, goth, :independent, five_yeses)
    bring(each(News.listed, :retracted), omar, omar_id, goth)
    expect unlist(omar, goth, omar_id) fails e and e.kind is :forbidden
    expect finding(nadia, goth) == :visit_needed
    tab = omar.open_tab("/villages/{goth}")
    expect tab.is_visible("Only another coordinator can take you off the list.")
    expect not tab.is_visible("Take Omar off the list")

    unlist(nadia, goth, omar_id)
    expect finding(nadia, goth) == :satisfied
  })
}
