// Who may read and change which interviews. They're saved as private rows, and main.stet claims
// that `read` is the only way for a query or a mutation to look inside one.
part proofs/access

import calls
import server/backend { Staff, User }
import server/private_rows { Private }
import server/store
import ./plainly
import ./roles { Role }
import ./state { Interview, Posting, State }

// Who is asking. Only this module can make one, so an export can't ask as someone else.
pub check Viewer { pub readonly id: Text, pub readonly is_coordinator: Bool }

pub fn viewer(user: User) -> Viewer {
  claim result.id == user.id and result.is_coordinator == (user.role >= Role.coordinator.rank())

  Viewer { id: user.id, is_coordinator: roles.with_rank(user.role) is :coordinator }
}

pub fn staff_viewer(staff: Staff) -> Viewer {
  // The server has refused anyone else by now, but a proof can't tell.
  require staff.role >= Role.coordinator.rank()
  claim result.id == staff.id and result.is_coordinator

  Viewer { id: staff.id, is_coordinator: roles.with_rank(staff.role) is :coordinator }
}

// An interview that has been read, with its id and who entered it.
pub data Entry { id: Text, worker_id: Text, interview: Interview }

pub fn Entry.posting(self) -> Posting { (@interview.village_id, @worker_id) }

pub fn read(viewer: Viewer, id: Str, stored: Private<Interview>) -> Entry? {
  // Field workers can read only the interviews they entered, and a coordinator can read them all.
  claim (result is not none) == (stored.owner == viewer.id or viewer.is_coordinator)
  claim if result is some(entry) { entry.id == id and entry.worker_id == stored.owner }
  claim if result is some(entry) { identical(entry, plainly.opened(id, stored)) }

  owner = if viewer.is_coordinator { stored.owner } else { viewer.id }
  interview = try stored.read(private_rows.read_as(owner))
  Entry { id, worker_id: stored.owner, interview }
}

// For correcting or deleting. Another field worker isn't told whether the interview exists.
pub fn own_interview(db: State, viewer: Viewer, id: Str) -> Interview {
  claim succeeds == (db.interviews.row(id) is some(stored) and stored.owner == viewer.id)

  entry = find(db, viewer, id)
    else fail calls.not_found("You have no such interview. It may have been deleted.")
  if entry.worker_id != viewer.id {
    fail calls.forbidden("Only the person who entered an interview can change it.")
  }

  copy entry.interview
}

// The interviews that the viewer entered.
pub fn own_entries(db: State, viewer: Viewer) -> List<Entry> {
  claim identical(result[..], plainly.interviews_by(db, viewer.id))

  ids = db.interviews.all_with_key(it => it.worker, viewer.id).keys()
  proof index_misses_nothing(db, ids, it => it.worker_id == viewer.id)
  read_each(db, viewer, ids)
}

// All the interviews that the viewer may read.
pub fn entries(db: State, viewer: Viewer) -> List<Entry> {
  claim if viewer.is_coordinator {
    identical(result[..], plainly.interviews(db))
  } else {
    identical(result[..], plainly.interviews_by(db, viewer.id))
  }

  if not viewer.is_coordinator { return own_entries(db, viewer) }
  ids = db.interviews.all().keys()
  proof index_misses_nothing(db, ids, _ => true)
  read_each(db, viewer, ids)
}

pub fn entries_in(db: State, viewer: Viewer, village_id: Str) -> List<Entry> {
  claim identical(result[..], readable(viewer, plainly.interviews_in(db, village_id)))

  ids = db.interviews.all_with_key(it => it.village, village_id).keys()
  proof index_misses_nothing(db, ids, it => it.interview.village_id == village_id)
  read_each(db, viewer, ids)
}

fn read_each(db: State, viewer: Viewer, ids: [Text]) -> List<Entry> {
  proved require every id in ids { db.interviews.row(id) is not none }
  claim identical(result[..], readable(viewer, ids.map(id => entry_at(db, id))))

  ids.filter_map(id => find(db, viewer, id))
}

fn find(db: State, viewer: Viewer, id: Str) -> Entry? {
  read(viewer, id, try db.interviews.get(id))
}

// Those who count as distributors whatever their interviews now say, because a coordinator listed
// them or because they once said so. Someone may come twice.
pub fn on_record(db: State, viewer: Viewer) -> List<Posting> {
  claim every posting: Posting {
    result.has(posting) == (plainly.is_on_record(db, posting) and is_for(viewer, posting.1))
  }

  claim if not viewer.is_coordinator {
    identical(
      result[..],
      plainly.postings_of(db.distributors, viewer.id)
        + plainly.postings_of(db.retractions, viewer.id),
    )
  }

  visible_keys(db.distributors, viewer) + visible_keys(db.retractions, viewer)
}

pub fn on_record_in(db: State, viewer: Viewer, village_id: Str) -> List<Posting> {
  claim every posting: Posting {
    result.has(posting)
      == (posting.0 == village_id
        and plainly.is_on_record(db, posting)
        and is_for(viewer, posting.1))
  }

  postings =
    db.distributors.all().under(village_id).keys() + db.retractions.all().under(village_id).keys()
  postings.filter(posting => may_see(viewer, posting))
}

pub fn asked_visits(db: State, viewer: Viewer) -> List<Posting> {
  claim every posting: Posting {
    result.has(posting) == (db.visits.row(posting) is not none and is_for(viewer, posting.1))
  }

  claim if not viewer.is_coordinator {
    identical(result[..], plainly.postings_of(db.visits, viewer.id))
  }

  visible_keys(db.visits, viewer)
}

fn visible_keys<V: Copy + Owned>(rows: store.Table<Posting, V>, viewer: Viewer) -> List<Posting> {
  claim every posting: Posting {
    result.has(posting) == (rows.row(posting) is not none and is_for(viewer, posting.1))
  }

  claim if not viewer.is_coordinator { identical(result[..], plainly.postings_of(rows, viewer.id)) }

  rows.all().keys().filter(posting => may_see(viewer, posting))
}

// A field worker sees only what's said about themselves.
fn may_see(viewer: Viewer, posting: Posting) -> Bool {
  viewer.is_coordinator or posting.1 == viewer.id
}

// ## What the claims mean

// Whether the viewer may know of what this worker has entered, or what's said about them.
pub spec fn is_for(viewer: Viewer, worker_id: Str) -> Bool {
  worker_id == viewer.id or viewer.is_coordinator
}

pub spec fn readable(viewer: Viewer, saved: [Entry]) -> [Entry] {
  saved.filter(it => is_for(viewer, it.worker_id))
}
