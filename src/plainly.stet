// What the saved rows mean, for the claims in other files. These read whole tables, with no index
// and no viewer, and share nothing with the code that they judge. None of this is ever built.
import server/private_rows { Private }
import ./access { Entry }
import ./state { Interview, Posting, State }

pub spec fn opened(id: Text, stored: Private<Interview>) -> Entry {
  interview = stored.read(private_rows.read_as(stored.owner)) else never
  Entry { id, worker_id: stored.owner, interview }
}

// Every saved interview, in order of id.
pub spec fn interviews(db: State) -> [Entry] {
  db.interviews.entries().map(row => opened(row.0, row.1))
}

pub spec fn interviews_by(db: State, worker_id: Str) -> [Entry] {
  interviews(db).filter(it => it.worker_id == worker_id)
}

pub spec fn interviews_in(db: State, village_id: Str) -> [Entry] {
  interviews(db).filter(it => it.interview.village_id == village_id)
}

pub spec fn is_on_record(db: State, posting: Posting) -> Bool {
  db.distributors.row(posting) is not none or db.retractions.row(posting) is not none
}
