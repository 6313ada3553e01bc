// Entering, correcting and deleting on the server. The form has its tests in form/.
import tasks
import server/scenarios { anonymous, kill, start, wait }
import ./helpers { add_village, answers, coordinator, correct_to, enter, invited, rows_for }
import ./main { play }

test "an interview needs a worker who is signed in, and a village from the list" with scenarios {
  play(() => {
    ((asif, _), goth) = (invited("Asif"), add_village(coordinator(), "Goth Sono"))
    valid = answers(goth, :independent)
    _ = enter(asif, valid)
    expect enter(anonymous(), valid) fails e and e.kind is :signed_out
    expect enter(asif, Details { ..valid, village_id: none }) fails e
      and e.message == "Choose a village."
    expect enter(asif, answers("Mrs Bibi", :independent)) fails e
      and e.message == "That village is no longer on the list."
  })
}

test "an interview can't be dated after today, which begins at midnight in Pakistan"
    with scenarios {
  play(() => {
    ((asif, _), goth) = (invited("Asif"), add_village(coordinator(), "Goth Sono"))
    on_tuesday = answers(goth, :independent, on: "2027-03-02")

    // A scene starts just after 14:00 on Monday in Pakistan.
    wait(9h + 50m)
    expect enter(asif, on_tuesday) fails e and e.message == "That day hasn't come yet."
    wait(10m)
    _ = enter(asif, on_tuesday)

    _ = enter(asif, answers(goth, :independent, on: "2022-09-01"))
    expect enter(asif, answers(goth, :independent, on: "0027-03-01")) fails e
      and e.message == "Check the year."
  })
}

test "nobody else can open, correct or delete an interview, even a coordinator" with scenarios {
  play(() => {
    (nadia, (asif, _), (bina, _)) = (coordinator(), invited("Asif"), invited("Bina"))
    goth = add_village(nadia, "Goth Sono")
    id = enter(asif, answers(goth, :independent, :no, :no))
    seen = asif.send(Server.interviews.own(id))
    rosier = Edit.of(seen.details, answers(goth, :independent))
    for (other, refusal) in [
      (bina, calls.CallErrorKind.not_found),
      (nadia, calls.CallErrorKind.forbidden),
    ] {
      expect other.send(Server.interviews.own(id)) fails e and e.kind == refusal
      expect other.send(Server.interviews.correct(id, rosier)) fails e and e.kind == refusal
      expect other.send(Server.interviews.delete(Seen.of(seen))) fails e and e.kind == refusal
    }

    expect asif.send(Server.interviews.own(id)) == seen
  })
}

test "a screen that's out of date can't undo or delete a correction" with scenarios {
  play(() => {
    ((asif, _), goth) = (invited("Asif"), add_village(coordinator(), "Goth Sono"))
    id = enter(asif, answers(goth, :independent))
    seen = asif.send(Server.interviews.own(id))
    correct_to(asif, id, answers(goth, :distributor))

    late = Server.interviews.correct(id, Edit.of(seen.details, answers(goth, :independent, :no)))
    expect asif.send(late) fails e and e.code == "changed_elsewhere"
    expect asif.send(Server.interviews.delete(Seen.of(seen))) fails e
      and e.code == "changed_elsewhere"
  })
}

test "a correction is checked as a new interview is" with scenarios {
  play(() => {
    ((asif, _), goth) = (invited("Asif"), add_village(coordinator(), "Goth Sono"))
    valid = answers(goth, :independent)
    wrong = each(answers(goth, :independent, on: "2027-03-02"), answers("gone", :independent))
    expect correct_to(asif, enter(asif, valid), wrong) fails e and e.kind is :invalid
  })
}

test "interviews that are entered at the same moment are all kept, through a restart"
    with scenarios {
  play(() => {
    goth = add_village(coordinator(), "Goth Sono")
    workers = ["Asif", "Bina", "Dua"].map(name => invited(name).0)
    _ = tasks.map_index(9, i => enter(workers[i % 3], answers(goth, :independent)))
    kill()
    start([])
    expect rows_for(coordinator()).size == 9 and workers.all(worker => rows_for(worker).size == 3)
  })
}

test "an interview is saved once, even if the server crashes or its disk fails" with scenarios {
  play(() => {
    ((asif, _), goth) = (invited("Asif"), add_village(coordinator(), "Goth Sono"))
    same_call = asif.with_header("idempotency-key", "first-household")
    adding = Server.interviews.add(answers(goth, :independent))
    _ = simulate(() => same_call.post_call(adding))
    _ = same_call.send(adding)
    expect rows_for(asif).size == 1
  })
}
