// Independent visits that a coordinator has asked for.
import calls
import time
import server/backend { Staff, Tx }
import ../share/comparison { least_interviews }
import ../share/survey
import ./access { Entry, Viewer }
import ./account
import ./counting
import ./plainly
import ./state { Posting, State, Visit }
import ./villages { ListedVillage }

// `heard` is how many households the worker has entered there since they were asked.
pub data OpenVisit {
  village: ListedVillage,
  worker_id: Text,
  worker: Text,
  due: time.Date,
  heard: Int,
}

export query all(staff: Staff, db: State) -> List<OpenVisit> {
  claim succeeds and every visit in result { is_independent(db, visit) }

  still_open(db, access.staff_viewer(staff))
}

// Gives the open visits that the viewer may see, with the soonest first.
pub fn still_open(db: State, viewer: Viewer) -> List<OpenVisit> {
  claim every visit in result {
    is_independent(db, visit) and access.is_for(viewer, visit.worker_id)
  }

  open = access.asked_visits(db, viewer).filter_map(posting => if_open(db, viewer, posting))
  open.sorted_by(visit => (visit.due.day_number(), visit.village.name[..]))
}

// A visit is over once its worker has heard five households, or turns out to be a distributor.
fn if_open(db: State, viewer: Viewer, posting: Posting) -> OpenVisit? {
  proved require access.is_for(viewer, posting.1)
  spec heard_since = plainly.interviews_in(db, posting.0).count(
    it => it.worker_id == posting.1
      and db.visits.row(posting) is some(asked)
      and it.interview.entered_at >= asked.asked_at
  )
  claim (result is not none)
    == (db.visits.row(posting) is not none
      and heard_since < 5
      and not plainly.is_distributor(db, posting))
  claim if result is some(open) {
    (open.village.id, open.worker_id) == posting and open.heard == heard_since
  }

  (village_id, worker_id) = posting
  visit = try db.visits.get(posting)
  entries = access.entries_in(db, viewer, village_id)
  heard =
    entries.count(it => it.worker_id == worker_id and it.interview.entered_at >= visit.asked_at)
  if heard >= least_interviews or is_distributor(db, viewer, posting, entries) { return none }

  village =
    villages.listed(village_id, db.villages.get(village_id) else panic("an invariant keeps it"))
  OpenVisit { village, worker_id, worker: account.name_of(db, worker_id), due: visit.due, heard }
}

fn is_distributor(db: State, viewer: Viewer, posting: Posting, entries: [Entry]) -> Bool {
  proved require identical(entries, access.readable(viewer, plainly.interviews_in(db, posting.0)))
  claim if access.is_for(viewer, posting.1) { result == plainly.is_distributor(db, posting) }

  on_record = access.on_record_in(db, viewer, posting.0)
  counting.find_distributors(entries, on_record).has(posting)
}

// Asking again for a visit that's still open only moves its date.
export mutation ask(
  staff: Staff,
  edit db: State,
  edit tx: Tx,
  village_id: Text,
  worker_id: Text,
  due: time.Date,
) {
  claim if plainly.is_distributor(old db, (village_id, worker_id)) { fails }

  (viewer, village) = (access.staff_viewer(staff), villages.saved(db, village_id))
  posting = (village_id, worker_id)
  if tx.members.get(worker_id)?.disabled != false {
    fail calls.invalid("They're no longer on the team.", field: "worker_id")
  }

  if is_distributor(db, viewer, posting, access.entries_in(db, viewer, village_id)) {
    reason =
      "{account.name_of(db, worker_id)} handed out aid in {village.name}, so ask someone else."
    fail calls.invalid(reason, field: "worker_id")
  }

  if due < survey.today(tx.now) { fail calls.invalid("That day has passed.", field: "due") }

  is_open = if_open(db, viewer, posting) is not none
  asked_at = if is_open and db.visits.get(posting) is some(earlier) {
    earlier.asked_at
  } else {
    tx.now
  }

  db.visits.put(posting, Visit { due, asked_at })
}

export mutation call_off(_: Staff, edit db: State, village_id: Text, worker_id: Text) {
  db.visits.remove((village_id, worker_id))
}

spec fn is_independent(db: State, visit: OpenVisit) -> Bool {
  not plainly.is_distributor(db, (visit.village.id, visit.worker_id))
}
