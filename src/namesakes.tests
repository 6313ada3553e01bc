// Telling apart people whose names look the same, on a village's page.
import test_tabs { BrowserTab, css }
import server/scenarios { TestClient }
import ./account { coordinator }
import ./main { play }
import ./people
import ./villages { add_village }
import ./visits

// Returns their account's id.
fn invite(nadia: TestClient, name: Str, email: Str) -> Text {
  nadia.send(Server.people.invite(name, email, :field_worker))
  copy (nadia.send(Server.people.list()).first_where(it => it.email == email)
    else panic("not listed")).id
}

// Whom "Who should go?" offers, and then "Who else handed out aid here?".
fn offered(tab: BrowserTab) -> List<List<Text>> {
  ["#visits", "section:has(.workers)"].map(list => tab.texts(css("{list} option"))[1..].sorted())
}

test "names that differ only in their spaces are offered with their addresses"
    with scenarios, test_tabs {
  play(() => {
    nadia = coordinator()
    var ids = List<Text>()
    for i, name in ["Ali", "Ali ", "Ali Khan", "Ali  Khan"] {
      ids.push(invite(nadia, name, "ali{i + 1}@example.com"))
    }

    tab = nadia.open_tab("/villages/{add_village(nadia, "Johi")}")
    everyone: List<Text> = [
      "Ali (ali1@example.com)",
      "Ali (ali2@example.com)",
      "Ali Khan (ali3@example.com)",
      "Ali Khan (ali4@example.com)",
      "Coordinator",
    ]

    expect offered(tab) == [everyone, everyone]
    tab.type("Who should go?", "Ali (ali2@example.com)")
    tab.click("Ask to visit")
    expect nadia.send(Server.visits.all()).map(it => copy it.worker_id) == [ids[1]]
  })
}
