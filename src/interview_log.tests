import test_tabs
import server/scenarios { TestClient }
import ./helpers { add_village, answers, coordinator, enter, invited, rows_for, table_rows }
import ./interviews { Details }
import ./main { play }

// Returns the coordinator and Asif, after he has entered two interviews and Bina one.
fn three_interviews() -> (TestClient, TestClient) {
  (nadia, (asif, _), (bina, _)) = (coordinator(), invited("Asif"), invited("Bina"))
  (goth, miro) = (add_village(nadia, "Goth Sono"), add_village(nadia, "Miro Khan", "Qambar"))
  _ = enter(asif, answers(miro, :distributor, :yes, :partly))
  _ = enter(bina, Details {
    ..answers(goth, :independent, :no, :yes),
    needs: [:cash, :food, :cash],
  })

  _ = enter(asif, answers(goth, :independent, :partly, :no, on: "2027-02-20"))
  (nadia, asif)
}

test "a coordinator reads every interview, and a worker only their own" with scenarios, test_tabs {
  play(() => {
    (nadia, asif) = three_interviews()
    expect table_rows(nadia.open_tab("/interviews")) == [
      "Goth Sono, Dadu | Mar 1, 2027 | Bina | Independent | No | Yes | Food, Cash",
      "Miro Khan, Qambar | Mar 1, 2027 | Asif | Distributor | Yes | Partly",
      "Goth Sono, Dadu | Feb 20, 2027 | Asif | Independent | Partly | No",
    ]
    expect table_rows(asif.open_tab("/interviews")) == [
      "Miro Khan, Qambar | Mar 1, 2027 | Distributor | Yes | Partly",
      "Goth Sono, Dadu | Feb 20, 2027 | Independent | Partly | No",
    ]
    expect asif.send(Server.interview_log.page(Query { search: "bina" })).total == 0
  })
}

// The three interviews are told apart by their first answer.
fn found(reader: TestClient, query: Query) -> List<Answer> {
  reader.send(Server.interview_log.page(query)).rows.map(row => row.enough)
}

test "the log is searched, filtered, sorted and paged" with scenarios {
  play(() => {
    (nadia, _) = three_interviews()
    expect found(nadia, Query { search: "DADU asif" }) == [:partly]
    expect found(nadia, Query { filter: "village:{rows_for(nadia)[1].village_id}" }) == [:yes]
    expect found(nadia, Query { filter: "counts_as:independent" }) == [:no, :partly]
    expect found(nadia, Query { filter: "enough:yes,enough:no,fair:yes" }) == [:no]
    expect found(nadia, Query { sort: "village" }) == [:no, :partly, :yes]
    expect found(nadia, Query { sort: "-worker" }) == [:no, :partly, :yes]
    expect found(nadia, Query { sort: "counts_as" }) == [:yes, :no, :partly]
    expect found(nadia, Query { sort: "enough" }) == [:yes, :partly, :no]
    expect found(nadia, Query { sort: "-fair" }) == [:partly, :yes, :no]
    expect found(nadia, Query { page: 2, page_size: 2 }) == [:partly]
  })
}

test "a worker with no interviews is told so" with scenarios, test_tabs {
  play(() => {
    expect invited("Asif").0.open_tab("/interviews").is_visible("No interviews yet.")
  })
}
