// What the interviews show about each village. It's only for coordinators, since a total would tell
// a field worker what the others have entered.
import server/backend { Staff }
import ../share/comparison { Comparison }
import ./access { Entry, Viewer }
import ./counting { Heard }
import ./plainly
import ./rounds { Round }
import ./state { State }
import ./villages { ListedVillage }

// `comparison` is of its latest round. `taken_back` is how many complaints its workers have taken
// back, in all rounds.
pub data VillageFinding {
  village: ListedVillage,
  comparison: Comparison,
  earlier: EarlierRound?,
  taken_back: Int,
}

// The most recent round before the latest that has interviews.
pub data EarlierRound { round: Round, comparison: Comparison, complaints: Int }

// Gives every village, in order of name.
export query all(staff: Staff, db: State) -> List<VillageFinding> {
  claim succeeds and are_right(db, result)

  for_every_village(db, access.staff_viewer(staff))
}

pub fn for_every_village(db: State, viewer: Viewer) -> List<VillageFinding> {
  proved require viewer.is_coordinator
  claim are_right(db, result)

  villages.by_name(db).map(village => finding_for(db, viewer, village))
}

pub fn finding_for(db: State, viewer: Viewer, village: ListedVillage) -> VillageFinding {
  // Anyone else is handed only their own interviews, which would give a wrong finding.
  proved require viewer.is_coordinator
  proved require villages.is_as_saved(db, village)
  claim result.village == village and is_right(db, result)

  entries = access.entries_in(db, viewer, village.id)
  heard = heard_in(db, viewer, village.id, entries)
  VillageFinding {
    village,
    comparison: in_latest_round(db, village, heard).compare(),
    earlier: earlier_round(db, village, entries, heard),
    taken_back: taken_back_in(db, village.id),
  }
}

pub fn in_latest_round(db: State, village: ListedVillage, heard: Heard) -> Heard {
  proved require villages.is_as_saved(db, village)
  proved require is_all_heard(db, village.id, heard)
  claim is_heard_lately(db, village.id, result)

  latest = Round { delivery: village.latest_delivery }
  heard.during(latest)
}

fn earlier_round(
  db: State,
  village: ListedVillage,
  entries: [Entry],
  heard: Heard,
) -> EarlierRound? {
  proved require villages.is_as_saved(db, village)
  proved require identical(entries, plainly.interviews_in(db, village.id))
  proved require is_all_heard(db, village.id, heard)
  claim is_last_heard_before(db, village.id, result)

  latest_delivery = try village.latest_delivery
  last_date = try entries.map(it => it.interview.date).filter(date => date < latest_delivery).max()
  round = rounds.around(db, village.id, last_date)
  heard_then = heard.during(round)

  // That round has the last of the earlier interviews, so no later one but the latest has any.
  prove identical(
    heard_then.to_distributors[..],
    plainly.heard_during(db, village.id, round, :distributor),
  )
  prove identical(
    heard_then.to_listeners[..],
    plainly.heard_during(db, village.id, round, :independent),
  )
  prove round.next_delivery is some(next) and last_date < next
  prove any it in entries { it.interview.date == last_date }
  prove every it in entries {
    it.interview.date <= last_date or it.interview.date >= latest_delivery
  }

  EarlierRound { round, comparison: heard_then.compare(), complaints: heard_then.complaints() }
}

// Sorts the village's interviews, from all of its rounds, into the two kinds.
pub fn heard_in(db: State, viewer: Viewer, village_id: Text, entries: [Entry]) -> Heard {
  proved require viewer.is_coordinator
  proved require identical(entries, plainly.interviews_in(db, village_id))
  claim is_all_heard(db, village_id, result)

  on_record = access.on_record_in(db, viewer, village_id)
  prove every worker_id: Text {
    counting.handed_out_aid((village_id, worker_id), entries, on_record)
      == plainly.is_distributor(db, (village_id, worker_id))
  }

  counting.heard_in(village_id, entries, on_record)
}

fn taken_back_in(db: State, village_id: Text) -> Int {
  claim result == plainly.taken_back_in(db, village_id)

  rows = db.taken_back.all().under(village_id).to_list()

  // The walk and the filter are both in order of key, and have the same rows.
  spec wanted = db.taken_back.entries().filter(row => row.0.0 == village_id)
  prove wanted.strictly_sorted((a, b) => a.0 < b.0)
  prove every row in rows { wanted.has(row) }
  prove every row in wanted { rows.has(row) }
  proof same_members_sorted(rows, wanted, (a, b) => a.0 < b.0)
  rows.sum(row => row.1.count)
}

// ## What the claims mean

// Each village is there once, and is right.
pub spec fn are_right(db: State, all_found: [VillageFinding]) -> Bool {
  all_found.size == db.villages.size()
    and (every id: Text {
      db.villages.row(id) is none or all_found.any(it => it.village.id == id)
    })
    and every found in all_found { is_right(db, found) }
}

pub spec fn is_right(db: State, found: VillageFinding) -> Bool {
  (id, shown) = (found.village.id, found.comparison)
  villages.is_as_saved(db, found.village)
    and counting.adds_up(shown.distributors, plainly.heard_lately(db, id, :distributor))
    and counting.adds_up(shown.independent, plainly.heard_lately(db, id, :independent))
    and shown == comparison.compare(shown.distributors, shown.independent)
    and (shown.finding is not :satisfied or plainly.is_vouched_for(db, id))
    and (shown.finding is not :satisfied or not plainly.complains_to_distributors(db, id))
    and (shown.gap is not none) == plainly.has_five_of_each(db, id)
    and is_last_heard_before(db, id, found.earlier)
    and found.taken_back == plainly.taken_back_in(db, id)
}

pub spec fn is_all_heard(db: State, id: Text, heard: Heard) -> Bool {
  identical(heard.to_distributors[..], plainly.heard(db, id, :distributor))
    and identical(heard.to_listeners[..], plainly.heard(db, id, :independent))
}

pub spec fn is_heard_lately(db: State, id: Text, heard: Heard) -> Bool {
  identical(heard.to_distributors[..], plainly.heard_lately(db, id, :distributor))
    and identical(heard.to_listeners[..], plainly.heard_lately(db, id, :independent))
}

// Whether that's one of the village's rounds, judged on all of its own interviews and no others.
pub spec fn is_judged_alone(db: State, id: Text, round: Round, shown: Comparison) -> Bool {
  plainly.is_round(db, id, round)
    and counting.adds_up(shown.distributors, plainly.heard_during(db, id, round, :distributor))
    and counting.adds_up(shown.independent, plainly.heard_during(db, id, round, :independent))
    and shown == comparison.compare(shown.distributors, shown.independent)
}

spec fn is_last_heard_before(db: State, id: Text, shown: EarlierRound?) -> Bool {
  saved = plainly.interviews_in(db, id)
  earlier = shown else return every it in saved { plainly.is_recent(db, id, it.interview.date) }
  end = earlier.round.next_delivery else return false
  is_judged_alone(db, id, earlier.round, earlier.comparison)
    and (any it in saved { plainly.is_during(earlier.round, it.interview.date) })
    and (every it in saved {
      it.interview.date < end or plainly.is_recent(db, id, it.interview.date)
    })
    and earlier.complaints
      == plainly.complaints(plainly.heard_during(db, id, earlier.round, :distributor))
        + plainly.complaints(plainly.heard_during(db, id, earlier.round, :independent))
}
