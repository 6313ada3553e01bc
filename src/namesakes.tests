// Telling apart people whose names look the same, on a village's page.
import calls
import test_tabs { BrowserTab, css, in_row }
import server/scenarios
import ./account { UserName }
import ./distributors
import ./helpers { add_village, ask_to_visit, coordinator, five_yeses, hear, invite, invited }
import ./main { play }
import ./village_report
import ./visits

// ## Choosing a worker

// Whom "Who should go?" offers, and then "Who else handed out aid here?".
fn offered(tab: BrowserTab) -> List<List<Text>> {
  ["#visits", "section:has(.workers)"].map(list => tab.texts(css("{list} option"))[1..].sorted())
}

test "two workers with one name are told apart" with scenarios, test_tabs {
  play(() => {
    (nadia, _) = (coordinator(), invited("Ali"))
    _ = invite(nadia, "Ali", "ali.khoso@example.com")
    tab = nadia.open_tab("/villages/{add_village(nadia, "Goth Sono")}")
    expect tab.texts(css("#visits option"))[1..]
      == ["Ali (ali@example.com)", "Ali (ali.khoso@example.com)", "Coordinator"]
  })
}

test "names that differ only in their spaces are offered with their addresses"
    with scenarios, test_tabs {
  play(() => {
    nadia = coordinator()
    var ids = List<Text>()
    for i, name in ["Ali", "Ali ", "Ali Khan", "Ali  Khan"] {
      ids.push(invite(nadia, name, "ali{i + 1}@example.com"))
    }

    tab = nadia.open_tab("/villages/{add_village(nadia, "Johi")}")
    everyone: List<Text> = [
      "Ali (ali1@example.com)",
      "Ali (ali2@example.com)",
      "Ali Khan (ali3@example.com)",
      "Ali Khan (ali4@example.com)",
      "Coordinator",
    ]

    expect offered(tab) == [everyone, everyone]
    tab.type("Who should go?", "Ali (ali2@example.com)")
    tab.click("Ask to visit")
    expect nadia.send(Server.visits.all()).map(it => copy it.worker_id) == [ids[1]]
  })
}

test "spaces don't tell people apart and capitals do, but with villages it's the other way around"
    with scenarios, test_tabs {
  play(() => {
    nadia = coordinator()
    for i, name in ["Ali Khan", "AliKhan", "Dua", "dua"] {
      _ = invite(nadia, name, "worker{i + 1}@example.com")
    }

    tab = nadia.open_tab("/villages/{add_village(nadia, "Goth Sono")}")
    expect offered(tab)[0] == [
      "Ali Khan (worker1@example.com)",
      "AliKhan (worker2@example.com)",
      "Coordinator",
      "Dua",
      "dua",
    ]

    _ = add_village(nadia, "GothSono")
    expect add_village(nadia, "goth sono") fails e
      and e.message.starts_with("Goth Sono is already listed in Dadu.")
  })
}

table Stray          | text: Str {
  space              | " "
  tab                | "\t"
  no_break_space     | "\u{a0}"
  wide_space         | "\u{3000}"
  zero_width_space   | "\u{200b}"
  non_joiner         | "\u{200c}"
  right_to_left_mark | "\u{200f}"
  word_joiner        | "\u{2060}"
  byte_order_mark    | "\u{feff}"
  soft_hyphen        | "\u{ad}"
  variation_selector | "\u{fe0f}"
  hangul_filler      | "\u{3164}"
  braille_blank      | "\u{2800}"
  annotation_anchor  | "\u{fff9}"
  control            | "\u{7f}"
}

type Position = Int where 0 <= it <= 8
type Strays = List<(Position, Stray)> where it.size <= 3

fn spelled_with(name: Str, strays: [(Position, Stray)]) -> Text {
  var spelled = ""
  for at, char in name.chars.list() {
    for (position, stray) in strays {
      if position == at { spelled.add(stray.text) }
    }

    spelled.push_char(char)
  }

  for (position, stray) in strays {
    if position >= name.char_count() { spelled.add(stray.text) }
  }

  spelled
}

// Someone who is listed as a distributor is left out of both lists, and their namesake isn't.
fn check_told_apart(first: Str, second: Str, is_first_listed: Bool) {
  play(() => {
    nadia = coordinator()
    johi = add_village(nadia, "Johi")
    first_id = invite(nadia, first, "first@example.com")
    _ = invite(nadia, second, "second@example.com")
    _ = invite(nadia, "Ali Khanum", "third@example.com")
    if is_first_listed { nadia.send(Server.distributors.add(johi, first_id)) }

    for list in offered(nadia.open_tab("/villages/{johi}")) {
      expect list.count(it => it.ends_with("(first@example.com)"))
        == if is_first_listed { 0 } else { 1 }
      expect list.count(it => it.ends_with("(second@example.com)")) == 1
      expect list.has("Ali Khanum") and list.has("Coordinator")
    }
  })
}

test "whoever has a namesake is offered with their address, and nobody else is" (
  first: Strays,
  second: Strays,
  is_urdu: Bool,
  is_first_listed: Bool,
) with scenarios, test_tabs {
  set_time_limit(2m)
  name: Str = if is_urdu { "علی خان" } else { "Ali Khan" }
  check_told_apart(spelled_with(name, first), spelled_with(name, second), is_first_listed)
}

test "no one stray character makes another name" with scenarios, test_tabs {
  set_time_limit(2m)
  check_told_apart("Ali Khan", spelled_with("Ali Khan", [(2, each(Stray.all))]), false)
}

test "a namesake who isn't offered still counts" with scenarios, test_tabs {
  check_told_apart("Ali", "Ali", true)
}

// ## The rows of workers and visits

test "a coordinator can tell which of two Alis entered the interviews" with scenarios, test_tabs {
  play(() => {
    (nadia, _, (khoso, _)) = (coordinator(), invited("Ali"), invited("Khoso"))
    goth = add_village(nadia, "Goth Sono")
    _ = khoso.send(Server.account.rename(calls.Edit.of("Khoso", "Ali")))
    hear(khoso, goth, :independent, five_yeses)
    expect nadia.open_tab("/villages/{goth}").has_text(css(".workers li"), "khoso@example.com")
  })
}

test "whatever a worker calls themselves, each row that can be decided on says who it is"
    with scenarios, test_tabs {
  play(() => {
    (nadia, (_, ali_id), (khoso, khoso_id)) = (coordinator(), invited("Ali"), invited("Khoso"))
    name: UserName = each("Ali", "Ali ", "A\u{200b}li", "Аli", "Zed")
    _ = khoso.send(Server.account.rename(calls.Edit.of("Khoso", name)))
    (goth, miro) = (add_village(nadia, "Goth Sono"), add_village(nadia, "Miro Khan"))
    for id in [ali_id, khoso_id] {
      nadia.send(Server.distributors.add(goth, id))
      ask_to_visit(nadia, miro, id)
    }

    tab = nadia.open_tab("/villages/{goth}")
    tab.click(in_row("khoso@example.com", css(".workers button")))
    tab.click("Count as independent")
    expect nadia.send(Server.village_report.get(goth)).workers.map(it => copy it.id) == [ali_id]

    tab.visit("/villages/{miro}")
    tab.click(in_row("khoso@example.com", css(".visits button")))
    expect nadia.send(Server.visits.all()).map(it => copy it.worker_id) == [ali_id]
  })
}
