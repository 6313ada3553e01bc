// The list of villages, which coordinators keep and everyone reads.
import calls
import unicode
import extra/text_order
import server/backend { After, Staff, Tx, User }
import ./ids
import ./state { PlaceName, State, Village }

pub data VillageDetails { name: PlaceName, district: PlaceName }
pub data ListedVillage { key id: Text, name: Text, district: Text }

export query list(_: User, db: State) -> List<ListedVillage> { by_name(db) }

pub fn by_name(db: State) -> List<ListedVillage> {
  var villages = db.villages.all().map(row => listed(row.key(), row.value()))
  text_order.sort_by(edit villages, village => "{village.name}, {village.district}")
  villages
}

pub fn listed(id: Str, village: Village) -> ListedVillage {
  ListedVillage { id, name: village.name, district: village.district }
}

pub fn saved(db: State, id: Str) -> Village {
  db.villages.get(id) else fail calls.not_found("That village isn't on the list.")
}

// Returns the new village's id.
export mutation add(_: Staff, details: VillageDetails) -> After<NewVillage, Text> {
  After(NewVillage { id: ids.random_id(), details })
}

data NewVillage { id: Text, details: VillageDetails }

NewVillage is backend.Change {
  fn save(self, _: Staff, edit db: State, edit _tx: Tx) -> Text {
    db.villages.insert(@id, checked_village(db, @details))
    copy @id
  }
}

fn checked_village(db: State, details: VillageDetails) -> Village {
  village = Village {
    name: tidy(details.name, "name"),
    district: tidy(details.district, "district"),
  }

  if db.villages.find(it => it.place, village.place()) is some((_, other)) {
    fail calls.invalid("{other.name} is already listed in {other.district}.", field: "name")
  }

  village
}

// Stray spaces would make one place look like two.
fn tidy(typed: Str, field: Str) -> PlaceName {
  words = unicode.trim(typed).split(' ').list().filter(word => not word.is_empty())
  PlaceName.of(words.join(" ")) else fail calls.invalid("Enter a name.", field: field)
}
