import server/access_test { Customer }
import server/scenarios { anonymous }
import server/two_worlds
import ../share/survey { Answer }
import ./distributors
import ./helpers {
  add_village, answers, ask_to_visit, coordinator, day, deliver, enter, invited, unlist,
}
import ./interviews
import ./main { play }
import ./people

// This fails if a field worker can see or change what's another's, or use what's only for
// coordinators. It finds each export by itself.
test "each route keeps users apart" with scenarios {
  set_time_limit(5m)
  access_test.run(play, set_up_users, [
    :shared("/_calls/reset/*"),
    :shared("/_calls/villages/list"),
    :shared_input("/_calls/interviews/*", "village_id"),
  ])
}

// This plays a scene twice, changing only a secret, and fails if any route then sends an outsider
// something different.
test "only a coordinator can tell what someone's email address is" with scenarios {
  set_time_limit(5m)
  two_worlds.run(play, worlds => {
    (nadia, (bina, bina_id)) = (coordinator(), invited("Bina"))
    goth = add_village(nadia, "Goth Sono")
    _ = worlds.secretly_either(
      owner: nadia,
      outsiders: [bina, anonymous()],
      () => nadia.post_call(Server.people.invite("Asif", "asif@example.com", :field_worker)),
      () => nadia.post_call(Server.people.invite("Asif", "ali@example.com", :field_worker)),
    )

    expect unlist(bina, goth, bina_id) fails e and e.kind is :forbidden
    expect unlist(anonymous(), goth, bina_id) fails e and e.kind is :signed_out
  })
}

test "a field worker can't tell what another has entered, or whether they have" with scenarios {
  set_time_limit(5m)
  two_worlds.run(play, worlds => {
    (nadia, (asif, _), (bina, bina_id)) = (coordinator(), invited("Asif"), invited("Bina"))
    goth = add_village(nadia, "Goth Sono")
    ask_to_visit(nadia, goth, bina_id)
    _ = enter(bina, answers(goth, :independent))
    _ = worlds.secretly(
      owner: asif,
      outsiders: [bina, anonymous()],
      () => asif.post_call(Server.interviews.add(answers(goth, :distributor, :no, :no))),
    )

    // These come afterward, so that their ids would show a counter.
    _ = enter(bina, answers(add_village(nadia, "Miro Khan"), :independent))
  })
}

test "a field worker can't tell what another has entered in any round" with scenarios {
  set_time_limit(5m)
  date = each("2026-09-30", "2026-11-30", "2026-12-01")
  two_worlds.run(play, worlds => {
    (nadia, (asif, _), (bina, bina_id)) = (coordinator(), invited("Asif"), invited("Bina"))
    warah = add_village(nadia, "Warah")
    for delivered in ["2026-12-01", "2026-10-01"] { deliver(nadia, [warah], delivered) }
    ask_to_visit(nadia, warah, bina_id)
    _ = enter(bina, answers(warah, :independent))
    complaint = answers(warah, :independent, :no, :no, on: date)
    _ = worlds.secretly(
      owner: asif,
      outsiders: [bina],
      () => asif.post_call(Server.interviews.add(complaint)),
    )
  })
}

test "a field worker can't tell who else is a distributor, or has been asked to visit"
    with scenarios {
  set_time_limit(5m)
  two_worlds.run(play, worlds => {
    (nadia, (_, asif_id), (bina, _)) = (coordinator(), invited("Asif"), invited("Bina"))
    (goth, miro) = (add_village(nadia, "Goth Sono"), add_village(nadia, "Miro Khan"))
    _ = enter(bina, answers(goth, :independent))
    _ = worlds.secretly(owner: nadia, outsiders: [bina], () => {
      ask_to_visit(nadia, miro, asif_id)
      nadia.post_call(Server.distributors.add(goth, asif_id))
    })

    expect bina.send(Server.people.withdraw(asif_id)) fails e and e.kind is :forbidden
    expect unlist(bina, goth, asif_id) fails e and e.kind is :forbidden
  })
}

test "a field worker can't tell that another has made a retraction" with scenarios {
  set_time_limit(5m)
  two_worlds.run(play, worlds => {
    (nadia, (asif, _), (bina, _)) = (coordinator(), invited("Asif"), invited("Bina"))
    goth = add_village(nadia, "Goth Sono")
    _ = enter(bina, answers(goth, :independent))
    seen = asif.send(Server.interviews.own(enter(asif, answers(goth, :distributor))))
    _ = worlds.secretly(
      owner: asif,
      outsiders: [bina],
      () => asif.post_call(Server.interviews.delete(calls.Seen.of(seen))),
    )
  })
}

test "a field worker can't tell that another has taken back a complaint" with scenarios {
  set_time_limit(5m)
  is_deleted = each(true, false)
  two_worlds.run(play, worlds => {
    (nadia, (asif, _), (bina, _)) = (coordinator(), invited("Asif"), invited("Bina"))
    goth = add_village(nadia, "Goth Sono")
    _ = enter(bina, answers(goth, :independent, :no))
    seen = asif.send(Server.interviews.own(enter(asif, answers(goth, :independent, :no))))
    rosier = calls.Edit.of(seen.details, answers(goth, :independent))
    _ = worlds.secretly(owner: asif, outsiders: [bina], () => if is_deleted {
      asif.post_call(Server.interviews.delete(calls.Seen.of(seen)))
    } else {
      asif.post_call(Server.interviews.correct(seen.id, rosier))
    })
  })
}

// This is called for each of two users, on one server.
fn set_up_users(name: Str) -> Customer {
  ((worker, _), (signed_out, _), nadia) = (invited(name), invited("old-{name}"), coordinator())
  expect signed_out.post("/_calls/sign_out", "").status() == 204
  (leaver, leaver_id) = invited("left-{name}", :coordinator)
  village = add_village(nadia, "Goth {name}")
  for author in [copy worker, copy leaver] { _ = enter(author, answers(village, :independent)) }
  for answer in Answer.all {
    _ = enter(worker, answers(village, :distributor, answer, answer))
  }

  Customer {
    people: [worker],
    staff: [copy nadia],
    staff_only: [
      "/findings.csv",
      "/_calls/deliveries/*",
      "/_calls/distributors/*",
      "/_calls/findings/*",
      "/_calls/people/*",
      "/_calls/village_report/*",
      "/_calls/visits/*",
      "/_calls/villages/* except /_calls/villages/list",
    ],
    refused: [(signed_out, "/_calls/account/me")],
    leavers: [(leaver, nadia.new_call(Server.people.set_disabled(leaver_id, true)))],
  }
}

test "a field worker is only handed the listings and visits that are about them" {
  var db = State {}
  for worker_id in ["asif", "bina"] {
    db.distributors.insert(("goth", worker_id), Moment.epoch())
    db.retractions.insert(("dera", worker_id), Moment.epoch())
    db.visits.insert(("miro", worker_id), state.Visit {
      due: day("2027-03-01"),
      asked_at: Moment.epoch(),
    })
  }

  asif = Viewer { id: "asif", is_coordinator: false }
  expect on_record(db, asif) == [("goth", "asif"), ("dera", "asif")]
  expect on_record_in(db, asif, "dera") == [("dera", "asif")]
  expect on_record_in(db, asif, "goth") == [("goth", "asif")]
  expect asked_visits(db, asif) == [("miro", "asif")]
}
