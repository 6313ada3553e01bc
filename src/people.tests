import test_tabs { open_tab }
import server/scenarios { anonymous, checkpoint }
import ./distributors
import ./helpers {
  add_village, answers, ask_to_visit, coordinator, enter, id_of, invite, invited, mailed_code,
  rows_for, signed_in,
}
import ./main { play }
import ./people
import ./reset
import ./village_report
import ./visits

test "a coordinator invites another, demotes them, and disables them" with scenarios, test_tabs {
  play(() => {
    (office, since) = (coordinator().open_tab("/"), checkpoint())
    office.click("People")
    office.type("Their name", "ann")
    office.type("Their email", "ann@example.com")
    office.type("Their role", "coordinator")
    office.click("Invite")
    anonymous().send(Server.reset.set_password(mailed_code("ann", since), "a-password"))

    ann = signed_in("ann")
    expect ann.send(Server.people.list()).size == 2
    office.click("Make ann@example.com a field worker")
    expect ann.send(Server.people.list()) fails e and e.kind is :forbidden
    office.click("Disable ann@example.com")
    expect ann.send(Server.people.list()) fails e and e.kind is :signed_out
  })
}

test "a field worker can't invite anyone, or promote themselves" with scenarios {
  play(() => {
    (ann, id) = invited("ann")
    inviting = Server.people.invite("cy", "cy@example.com", :field_worker)
    expect ann.send(inviting) fails e and e.kind is :forbidden
    expect ann.send(Server.people.set_role(id, :coordinator)) fails e and e.kind is :forbidden
  })
}

test "a coordinator can disable another, even the first, but not themselves" with scenarios {
  play(() => {
    ((ann, ann_id), first) = (invited("ann", :coordinator), coordinator())
    ann.send(Server.people.set_disabled(id_of(ann, "nadia@example.com"), true))
    expect first.send(Server.people.list()) fails e and e.kind is :signed_out
    expect ann.send(Server.people.set_disabled(ann_id, true)) fails e and e.kind is :forbidden
  })
}

test "what someone may read follows their role, and their interviews outlast them"
    with scenarios, test_tabs {
  play(() => {
    (nadia, (asif, asif_id), (bina, bina_id)) = (coordinator(), invited("Asif"), invited("Bina"))
    _ = enter(asif, answers(add_village(nadia, "Goth Sono"), :independent))
    nadia.send(Server.people.set_disabled(asif_id, true))

    office = nadia.open_tab("/people")
    office.click("Make bina@example.com a coordinator")
    office.click("Make them one")
    expect rows_for(bina).map(row => copy row.worker) == ["Asif"]
    nadia.send(Server.people.set_role(bina_id, :field_worker))
    expect rows_for(bina).is_empty()
  })
}

test "a withdrawn invitation leaves no visit or listing behind" with scenarios, test_tabs {
  play(() => {
    nadia = coordinator()
    (goth, miro) = (add_village(nadia, "Goth Sono"), add_village(nadia, "Miro Khan"))
    dua_id = invite(nadia, "Dua", "dua@example.com")
    ask_to_visit(nadia, goth, dua_id)
    nadia.send(Server.distributors.add(miro, dua_id))

    tab = nadia.open_tab("/people")
    tab.click("Withdraw the invitation to dua@example.com")
    expect not tab.is_visible("Dua") and nadia.send(Server.visits.all()).is_empty()
    expect nadia.send(Server.village_report.get(miro)).workers.is_empty()
  })
}
