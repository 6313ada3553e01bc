// What the interviews show about each village. It's only for coordinators, since a total would tell
// a field worker what the others have entered.
import server/backend { Staff }
import ../share/comparison { Comparison }
import ./access { Viewer }
import ./counting
import ./state { State }
import ./villages { ListedVillage }

pub data VillageFinding { village: ListedVillage, comparison: Comparison }

// Gives every village, in order of name.
export query all(staff: Staff, db: State) -> List<VillageFinding> {
  viewer = access.staff_viewer(staff)
  villages.by_name(db).map(village => finding_for(db, viewer, village))
}

pub fn finding_for(db: State, viewer: Viewer, village: ListedVillage) -> VillageFinding {
  entries = access.entries_in(db, viewer, village.id)
  on_record = access.on_record_in(db, viewer, village.id)
  VillageFinding { village, comparison: counting.compare_village(village.id, entries, on_record) }
}
