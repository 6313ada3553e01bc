// Complaints that are taken back, and what coordinators see of that.
import calls { Edit, Seen }
import test_tabs { css }
import server/scenarios { TestClient, kill, start }
import ./account { coordinator }
import ./distributors { unlist }
import ./findings { hear }
import ./interviews { Details, answers, enter }
import ./main { play }
import ./people { invited }
import ./villages { add_village }

fn correct_to(worker: TestClient, id: Str, details: Details) {
  seen = worker.send(Server.interviews.own(id))
  _ = worker.send(Server.interviews.correct(id, Edit.of(seen.details, details)))
}

fn delete_interview(worker: TestClient, id: Str) {
  worker.send(Server.interviews.delete(Seen.of(worker.send(Server.interviews.own(id)))))
}

test "a coordinator sees that a village was satisfied by taking its complaints back"
    with scenarios, test_tabs {
  play(() => {
    (nadia, (asif, asif_id)) = (coordinator(), invited("Asif"))
    (warah, _) = (add_village(nadia, "Warah"), add_village(nadia, "Miro"))
    hear(asif, warah, :independent, "yy yy yy yy yy")
    ids = List.filled_by(3, _ => enter(asif, answers(warah, :independent, :no, :no)))
    for id in ids[..2] { delete_interview(asif, id) }
    correct_to(asif, ids[2], answers(warah, :independent))

    for step in 0..5 {
      match step {
        1 => nadia.send(Server.distributors.add(warah, asif_id))
        2 => unlist(nadia, warah, asif_id)
        3 => nadia.send(Server.people.set_disabled(asif_id, true))
        4 => {
          kill()
          start([])
        }
        else => {}
      }

      tab = nadia.open_tab("/")
      expect tab.is_visible("6 interviews in 2 villages")
      expect tab.texts(css("#satisfied h3")) == if step == 1 { [] } else { ["Warah"] }
      expect tab.texts(css(".taken-back")) == ["3 complaints were taken back"]
      tab.click("Warah")
      expect tab.has_text(css(".workers li"), "Asif")
      expect tab.texts(css(".workers .taken-back"))
        == ["Took back 3 complaints, the last on Mar 1, 2027"]
      tab.close()
    }
  })
}
