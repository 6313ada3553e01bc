import test_tabs { css, role }
import server/scenarios { TestClient }
import ./account { coordinator }
import ./main { play }
import ./people { invited }

// Returns the new village's id.
pub fn add_village(by: TestClient, name: Str, district: Str = "Dadu") -> Text {
  by.send(Server.villages.add(VillageDetails { name, district }))
}

test "a coordinator adds villages, which are listed by name" with scenarios, test_tabs {
  play(() => {
    tab = coordinator().open_tab("/villages")
    expect tab.has_text(css("main"), "No villages yet")
    for (name, district) in [("Miro Khan", "Qambar"), ("  Goth   Sono ", "Dadu")] {
      tab.type(role(:field, "Village"), name)
      tab.type(role(:field, "District"), district)
      tab.click("Add village")
    }

    expect tab.texts(css("tbody td")) == ["Goth Sono", "Dadu", "Miro Khan", "Qambar"]
  })
}

test "a village is listed once in its district, however it's typed" with scenarios {
  play(() => {
    nadia = coordinator()
    _ = add_village(nadia, "Goth Sono")
    expect add_village(nadia, " goth  SONO", "dadu ") fails e
      and e.message == "Goth Sono is already listed in Dadu."
    _ = add_village(nadia, "Goth Sono", "Thatta")
    expect nadia.send(Server.villages.list()).map(it => copy it.district) == ["Dadu", "Thatta"]
  })
}

test "a field worker reads the list, but can't add to it" with scenarios {
  play(() => {
    (asif, _) = invited("Asif")
    _ = add_village(coordinator(), "Goth Sono")
    expect add_village(asif, "Miro Khan") fails e and e.kind is :forbidden
    expect asif.send(Server.villages.list()).size == 1
  })
}
