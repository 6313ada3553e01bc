// The coordinators' own list of who handed out aid where. It's for a worker who hasn't said so.
import calls { Seen }
import server/backend { Staff, Tx }
import ../share/grounds { Grounds }
import ./access { Entry }
import ./plainly
import ./state { Posting, State }
import ./villages

pub fn grounds_for(db: State, posting: Posting, entries: [Entry]) -> Grounds {
  proved require identical(entries, plainly.interviews_in(db, posting.0))
  claim result == plainly.grounds_for(db, posting)

  Grounds {
    says_so: entries.any(it => it.worker_id == posting.1 and it.interview.asker is :distributor),
    retracted_at: db.retractions.get(posting),
    listed_at: db.distributors.get(posting),
  }
}

export mutation add(_: Staff, edit db: State, edit tx: Tx, village_id: Text, worker_id: Text) {
  claim if succeeds { plainly.is_distributor(db, (village_id, worker_id)) }
  claim every posting: Posting {
    posting == (village_id, worker_id) or plainly.agree_on(old db, db, posting)
  }

  _ = villages.saved(db, village_id)
  if not db.names.has(worker_id) {
    fail calls.not_found("That person is no longer on the team.")
  }

  db.distributors.put((village_id, worker_id), tx.now)
}

// This also clears any retraction, accepting that what they first said was a slip. Someone whose
// interviews still say that they handed out aid goes on counting as a distributor.
export mutation remove(
  staff: Staff,
  edit db: State,
  edit tx: Tx,
  village_id: Text,
  worker_id: Text,
  seen: Seen<Grounds>,
) {
  // Nothing is cleared that the coordinator wasn't shown.
  spec is_as_shown = seen.value == plainly.grounds_for(old db, (village_id, worker_id))
  claim succeeds == (is_as_shown and worker_id != old tx.user_id)
  claim if succeeds { not plainly.is_on_record(db, (village_id, worker_id)) }
  claim every posting: Posting {
    posting == (village_id, worker_id) or plainly.agree_on(old db, db, posting)
  }

  if worker_id == tx.user_id {
    fail calls.forbidden("Only another coordinator can take you off the list.")
  }

  entries = access.entries_in(db, access.staff_viewer(staff), village_id)
  seen.check_unchanged(grounds_for(db, (village_id, worker_id), entries))
  db.distributors.remove((village_id, worker_id))
  db.retractions.remove((village_id, worker_id))
}
