// The coordinators' own list of who handed out aid where. It's for a worker who hasn't said so.
import calls
import server/backend { Staff, Tx }
import ./state { State }
import ./villages

export mutation add(_: Staff, edit db: State, edit tx: Tx, village_id: Text, worker_id: Text) {
  _ = villages.saved(db, village_id)
  if not db.names.has(worker_id) {
    fail calls.not_found("That person is no longer on the team.")
  }

  db.distributors.put((village_id, worker_id), tx.now)
}

// This also accepts that what they took back was a slip. Someone whose interviews still say that
// they handed out aid goes on counting as a distributor.
export mutation remove(_: Staff, edit db: State, village_id: Text, worker_id: Text) {
  db.distributors.remove((village_id, worker_id))
  db.retractions.remove((village_id, worker_id))
}
