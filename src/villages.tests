import tasks
import test_tabs { css, role }
import server/scenarios
import ./distributors
import ./fieldwork
import ./helpers {
  add_village, answers, ask_to_visit, coordinator, deliver, five_noes, hear, invited, table_rows,
  village_named,
}
import ./interviews
import ./main { play }

fn already_listed(name: Str) -> Text {
  "{name} is already listed in Dadu. If this is another village, add its union council to the name."
}

test "a coordinator adds villages, which are listed by name" with scenarios, test_tabs {
  play(() => {
    nadia = coordinator()
    tab = nadia.open_tab("/villages")
    expect tab.has_text(css("main"), "No villages yet")
    for (name, district) in [("Miro Khan", "Qambar"), ("  Goth   Sono ", "Dadu")] {
      tab.type(role(:field, "Village"), name)
      tab.type(role(:field, "District"), district)
      tab.click("Add village")
    }

    expect tab.value(role(:field, "Village")) == ""
      and tab.value(role(:field, "District")) == "Dadu"
    tab.type(role(:field, "Village"), "goth sono")
    tab.click("Add village")
    expect tab.texts(css(".field-error")) == [already_listed("Goth Sono")]

    miro = village_named(nadia, "Miro Khan").id
    hear(invited("Asif").0, miro, :distributor, "yy yy")
    hear(nadia, miro, :independent, five_noes)
    expect table_rows(nadia.open_tab("/villages")) == [
      "Goth Sono | Dadu | Independent visit needed | 0 | 0",
      "Miro Khan | Qambar | Not satisfied | 2 | 5",
    ]
  })
}

test "a village is listed once in its district, however it's typed" with scenarios {
  play(() => {
    nadia = coordinator()
    _ = add_village(nadia, "Goth Sono")
    expect add_village(nadia, " goth  SONO", "dadu ") fails e
      and e.message == already_listed("Goth Sono")
    _ = add_village(nadia, "Goth Sono", "Thatta")
    _ = add_village(nadia, "Wahi", "DADU")
    expect nadia.send(Server.villages.list()).map(it => copy it.district)
      == ["Dadu", "Thatta", "Dadu"]
  })
}

test "villages with one name are told apart by their districts, and go in that order"
    with scenarios, test_tabs {
  play(() => {
    (nadia, (bina, _)) = (coordinator(), invited("Bina"))
    (in_qambar, in_dadu) = (add_village(nadia, "Johi", "Qambar"), add_village(nadia, "Johi"))
    for id in [copy in_qambar, in_dadu] { hear(bina, id, :independent, "yy") }
    in_order: List<Text> = ["Johi, Dadu", "Johi, Qambar"]
    tab = bina.open_tab("/record")
    tab.type("Village", "Johi")
    expect tab.texts(css("[role=option]")) == in_order

    for (sort, wanted) in [("village", copy in_order), ("-village", in_order.reversed())] {
      tab.visit("/interviews?sort={sort}")
      expect tab.texts(css("tbody td:first-child")) == wanted
    }

    office = nadia.open_tab("/villages/{in_qambar}")
    office.click("Record a delivery")
    expect office.is_visible("To Johi, Qambar")
  })
}

test "a field worker reads the list, but can't add to it" with scenarios {
  play(() => {
    (asif, _) = invited("Asif")
    _ = add_village(coordinator(), "Goth Sono")
    expect add_village(asif, "Miro Khan") fails e and e.kind is :forbidden
    expect asif.send(Server.villages.list()).size == 1
  })
}

test "a village is renamed, but not to another's name" with scenarios, test_tabs {
  play(() => {
    nadia = coordinator()
    (goth, _) = (add_village(nadia, "goth sono"), add_village(nadia, "Miro Khan"))
    tab = nadia.open_tab("/villages/{goth}")
    tab.click("Edit")
    tab.type("Village", "Miro Khan")
    tab.click("Save")
    expect tab.is_visible(already_listed("Miro Khan"))
    tab.type("Village", "Goth Sono")
    tab.click("Save")
    expect tab.texts(css("h1")) == ["Goth Sono"]
  })
}

test "an unused village is removed, with its deliveries, visits and distributors"
    with scenarios, test_tabs {
  play(() => {
    (nadia, (asif, asif_id), (_, bina_id)) = (coordinator(), invited("Asif"), invited("Bina"))
    goth = add_village(nadia, "Goth Sono")
    ask_to_visit(nadia, goth, asif_id)
    nadia.send(Server.distributors.add(goth, bina_id))
    deliver(nadia, [goth], "2026-12-01")
    tab = nadia.open_tab("/villages/{goth}")
    tab.click("Edit")
    tab.click("Remove")
    expect tab.has_text(css("dialog.confirm"), "Its deliveries are removed too")
    tab.click("Remove it")
    expect tab.address() == "/villages" and tab.has_text(css("main"), "No villages yet")
    expect asif.send(Server.fieldwork.mine()).visits.is_empty()
  })
}

test "a village that has had an interview since it was shown isn't removed" with scenarios {
  play(() => {
    nadia = coordinator()
    goth = add_village(nadia, "Goth Sono")
    seen = Seen.of(village_named(nadia, "Goth Sono"))
    hear(invited("Asif").0, goth, :independent, "nn")
    expect nadia.send(Server.villages.remove(seen)) fails e
      and e.message == "Goth Sono has interviews now, so it stays on the list."
  })
}

test "if a village is removed just as an interview comes, exactly one of them succeeds"
    with scenarios {
  play(() => {
    simulate(only: [], () => {
      (nadia, (asif, _)) = (coordinator(), invited("Asif"))
      goth = add_village(nadia, "Goth Sono")
      seen = Seen.of(village_named(nadia, "Goth Sono"))
      statuses = tasks.map_index(2, i => if i == 0 {
        nadia.post_call(Server.villages.remove(seen)).status()
      } else {
        asif.post_call(Server.interviews.add(answers(goth, :independent))).status()
      })

      expect statuses.count(it => it == 200) == 1 and statuses.all(it => it < 500)
    })
  })
}

test "a name that's pasted from a message isn't a second village" with scenarios {
  play(() => {
    nadia = coordinator()
    _ = add_village(nadia, "Goth Sono")
    expect add_village(nadia, each("Goth\u{a0}Sono", "\u{200f}Goth Sono")) fails e
      and e.message == already_listed("Goth Sono")
  })
}

fn chars_where(is_wanted: fn(Char) -> Bool) -> List<Char> {
  var found = List<Char>()
  for code in 0..0x110000 {
    if Char.of(u32(code)) is some(char) and is_wanted(char) { found.push(char) }
  }

  found
}

fn is_saved_as(typed: PlaceName, wanted: PlaceName) -> Bool {
  checked_village(State {}, "new", VillageDetails { name: typed, district: typed })
    == Village { name: wanted, district: wanted }
}

test "no kind of space, and nothing that can't be seen, makes a place's name another" {
  set_time_limit(2m)
  for space in chars_where(char => char.is_space()) {
    expect is_saved_as("{space}Goth{space}{space}Sono{space}", "Goth Sono")
  }

  controls = chars_where(char => unicode.category(char) is :control and not char.is_space())
  for unseen in chars_where(unicode.is_default_ignorable) + controls {
    expect is_saved_as("{unseen}Go{unseen}th {unseen} Sono{unseen}", "Goth Sono")
    expect is_saved_as("{unseen}کوٹ{unseen} {unseen}علی{unseen}", "کوٹ علی")
  }
}

test "Urdu letters that were kept apart stay apart, and a name needs something to see" {
  expect is_saved_as("نصیر\u{200c}آباد", "نصیر\u{200c}آباد")
  expect is_saved_as("\u{200f}\u{ad}", "Goth") fails e and e.message == "Enter a name."
}
