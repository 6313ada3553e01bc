// The list of villages, which coordinators keep and everyone reads.
import calls { Edit, Seen }
import time
import unicode
import server/backend { After, Staff, Tx, User }
import ../share/places
import ./alphabetical
import ./ids
import ./plainly
import ./rounds
import ./spelling
import ./state { Delivery, PlaceName, Posting, State, Village }

pub data VillageDetails { name: PlaceName, district: PlaceName }

pub data ListedVillage {
  key id: Text,
  name: PlaceName,
  district: PlaceName,
  latest_delivery: time.Date?,
}

export query list(_: User, db: State) -> List<ListedVillage> { by_name(db) }

pub fn by_name(db: State) -> List<ListedVillage> {
  claim every id: Text {
    result.any(it => it.id == id) == (db.villages.row(id) is not none)
  }

  claim result.size == db.villages.size()
  claim every it in result { is_as_saved(db, it) }

  villages = db.villages.all().to_list().map(((id, village)) => listed(db, id, village))
  alphabetical.sorted(villages, village => places.full_name(village.name, village.district))
}

pub fn listed(db: State, id: Str, village: Village) -> ListedVillage {
  latest_delivery = rounds.latest_delivery(db, id)
  ListedVillage { id, name: village.name, district: village.district, latest_delivery }
}

pub spec fn is_as_saved(db: State, shown: ListedVillage) -> Bool {
  db.villages.row(shown.id) is some(village)
    and shown.name == village.name
    and shown.district == village.district
    and shown.latest_delivery == plainly.latest_delivery(db, shown.id)
}

pub fn saved(db: State, id: Str) -> Village {
  db.villages.get(id) else fail calls.not_found("That village isn't on the list.")
}

// Returns the new village's id.
export mutation add(_: Staff, details: VillageDetails) -> After<NewVillage, Text> {
  After(NewVillage { id: ids.random_id(), details })
}

data NewVillage { id: Text, details: VillageDetails }

NewVillage is backend.Change {
  fn save(self, _: Staff, edit db: State, edit _tx: Tx) -> Text {
    claim identical(db, State { ..old db, villages: db.villages })

    db.villages.insert(@id, checked_village(db, @id, @details))
    copy @id
  }
}

export mutation rename(
  _: Staff,
  edit db: State,
  id: Text,
  change: Edit<VillageDetails>,
) -> VillageDetails {
  claim identical(db, State { ..old db, villages: db.villages })
  claim db.villages.differs_only_at(old db.villages, id)

  village = checked_village(db, id, change.over(details_of(saved(db, id))))
  db.villages.put(id, village)
  details_of(village)
}

fn details_of(village: Village) -> VillageDetails {
  VillageDetails { name: village.name, district: village.district }
}

export mutation remove(_: Staff, edit db: State, edit tx: Tx, seen: Seen<ListedVillage>) {
  claim if (old db).taken_back.row((seen.value.id, old tx.user_id)) is not none { fails }
  claim every posting: Posting {
    posting.0 == seen.value.id or plainly.agree_on(old db, db, posting)
  }

  claim every delivery: Delivery {
    delivery.0 == seen.value.id or db.deliveries.row(delivery) == (old db).deliveries.row(delivery)
  }

  id = seen.value.id
  village = saved(db, id)
  seen.check_unchanged(listed(db, id, village))
  if db.interviews.count_by(it => it.village, id) > 0 {
    fail calls.invalid("{village.name} has interviews now, so it stays on the list.")
  }

  if db.taken_back.has((id, tx.user_id)) {
    fail calls.forbidden(
      "You took back a complaint in {village.name}, so you can't remove it. Another coordinator can."
    )
  }

  _ = db.distributors.remove_range(:under(id))
  _ = db.retractions.remove_range(:under(id))
  _ = db.visits.remove_range(:under(id))
  _ = db.taken_back.remove_range(:under(id))
  _ = db.deliveries.remove_range(:under(id))
  db.villages.remove(id)
}

fn checked_village(db: State, id: Str, details: VillageDetails) -> Village {
  village = Village {
    name: checked_name(details.name, "name"),
    district: known_spelling(db, id, checked_name(details.district, "district")),
  }

  if db.villages.find(it => it.place, village.place()) is some((other_id, other))
      and other_id != id {
    hint = "If this is another village, add its union council to the name."
    fail calls.invalid("{other.name} is already listed in {other.district}. {hint}", field: "name")
  }

  village
}

// Takes the district's spelling from its other villages, so that "dadu" isn't a second "Dadu".
fn known_spelling(db: State, village_id: Str, district: PlaceName) -> PlaceName {
  for row in db.villages.all_by(it => it.place).under(unicode.name_key(district)) {
    if row.key() != village_id { return row.value().district }
  }

  district
}

fn checked_name(typed: Str, field: Str) -> PlaceName {
  PlaceName.of(spelling.tidy(typed)) else fail calls.invalid("Enter a name.", field: field)
}
