import server/scenarios { TestClient }
import ../share/survey { Asker }
import ./account { coordinator }
import ./interview_log { rows_for }
import ./interviews { answers, enter }
import ./main { play }
import ./people { invited }
import ./villages { add_village }

fn kinds(reader: TestClient) -> List<Asker> { rows_for(reader).map(row => row.counts_as) }

test "a worker can't overrule the coordinator's list" with scenarios {
  play(() => {
    (nadia, (asif, asif_id)) = (coordinator(), invited("Asif"))
    goth = add_village(nadia, "Goth Sono")
    _ = enter(asif, answers(goth, :independent))
    nadia.send(Server.distributors.add(goth, asif_id))
    _ = enter(asif, answers(goth, :independent))
    expect asif.send(Server.distributors.remove(goth, asif_id)) fails e and e.kind is :forbidden
    expect kinds(asif) == [:distributor, :distributor] and kinds(nadia) == kinds(asif)

    nadia.send(Server.distributors.remove(goth, asif_id))
    expect kinds(nadia) == [:independent, :independent]
  })
}

test "a coordinator can't overrule a worker who says that they handed out aid" with scenarios {
  play(() => {
    (nadia, (asif, asif_id)) = (coordinator(), invited("Asif"))
    goth = add_village(nadia, "Goth Sono")
    _ = enter(asif, answers(goth, :distributor))
    nadia.send(Server.distributors.add(goth, asif_id))
    nadia.send(Server.distributors.remove(goth, asif_id))
    expect kinds(nadia) == [:distributor]
  })
}

test "only a real person is listed, in a real village" with scenarios {
  play(() => {
    (nadia, (_, asif_id)) = (coordinator(), invited("Asif"))
    goth = add_village(nadia, "Goth Sono")
    expect nadia.send(Server.distributors.add(goth, "nobody")) fails e and e.kind is :not_found
    expect nadia.send(Server.distributors.add("gone", asif_id)) fails e and e.kind is :not_found
  })
}
