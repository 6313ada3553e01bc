// How a village's deliveries divide its time into rounds.
import time
import ./plainly
import ./state { State }

pub fn latest_delivery(db: State, village_id: Str) -> time.Date? {
  claim result == plainly.latest_delivery(db, village_id)

  db.deliveries.all().under(village_id).reversed().limit(1).keys().first().map(it => it.1)
}
