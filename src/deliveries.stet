// The days on which aid reached each village, which coordinators record.
import calls { Seen }
import time
import server/backend { Staff, Tx }
import ../share/comparison { Finding }
import ./access
import ./findings
import ./interviews
import ./state { Delivery, State }
import ./villages

// A village that already has that day is left alone.
export mutation record(
  _: Staff,
  edit db: State,
  edit tx: Tx,
  village_ids: List<Text>,
  date: time.Date,
) {
  spec are_listed = every id in village_ids { (old db).villages.row(id) is not none }
  claim succeeds == (are_listed and date.year >= 2000 and date <= time.date(old tx.now + 5h))
  claim identical(db, State { ..old db, deliveries: db.deliveries })
  claim every delivery: Delivery {
    if succeeds and village_ids.has(delivery.0) and delivery.1 == date {
      db.deliveries.row(delivery) == some((old db).deliveries.row(delivery) else old tx.now)
    } else {
      db.deliveries.row(delivery) == (old db).deliveries.row(delivery)
    }
  }

  interviews.check_date(date, tx.now)
  if not village_ids.all(id => db.villages.has(id)) {
    fail calls.not_found("A village that you chose has been removed, so nothing was recorded.")
  }

  for id in village_ids {
    if not db.deliveries.has((id, date)) { db.deliveries.insert((id, date), tx.now) }
  }
}

// `seen` is the finding that the coordinator was told the village would then have.
export mutation remove(
  staff: Staff,
  edit db: State,
  village_id: Text,
  date: time.Date,
  seen: Seen<Finding>,
) {
  claim identical(db, State { ..old db, deliveries: db.deliveries })
  claim db.deliveries.differs_only_at(old db.deliveries, (village_id, date))
  claim if succeeds { db.deliveries.row((village_id, date)) is none }

  if not db.deliveries.has((village_id, date)) {
    fail calls.not_found("That delivery has already been removed.")
  }

  // Nothing is saved if the check below fails.
  db.deliveries.remove((village_id, date))
  village = villages.listed(db, village_id, villages.saved(db, village_id))
  finding = findings.finding_for(db, access.staff_viewer(staff), village).comparison.finding
  seen.check_unchanged(
    finding,
    message: "Nothing was removed, since the finding would now be “{finding.title()}”. Check it and try again.",
  )
}
