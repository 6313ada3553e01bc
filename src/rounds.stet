// How a village's deliveries divide its time into rounds.
import time
import ./plainly
import ./state { State }

// A round runs from its delivery's day to the day before the next. The first round has no delivery,
// and the latest has no next one.
pub data Round { delivery: time.Date?, next_delivery: time.Date? = none }

pub fn Round.has(self, date: time.Date) -> Bool {
  claim result == plainly.is_during(self, date)

  if @delivery is some(first) and date < first { return false }
  if @next_delivery is some(next) and date >= next { return false }
  true
}

pub fn latest_delivery(db: State, village_id: Str) -> time.Date? {
  claim result == plainly.latest_delivery(db, village_id)

  db.deliveries.all().under(village_id).reversed().limit(1).keys().first().map(it => it.1)
}

// Gives the village's rounds, newest first.
pub fn all_in(db: State, village_id: Str) -> List<Round> {
  claim every round: Round { result.has(round) == plainly.is_round(db, village_id, round) }
  claim every i in 1..result.size { result[i].next_delivery == result[i - 1].delivery }

  days = delivery_days(db, village_id)
  found = List.filled_by(days.size + 1, i => Round {
    delivery: days.get(i),
    next_delivery: if i > 0 { days[i - 1] } else { none },
  })

  // None is missing, since a round is known by how it begins.
  prove every round: Round {
    not plainly.is_round(db, village_id, round)
      or any i in 0..found.size { found[i].delivery == round.delivery }
  }

  found
}

// The round that this date is in.
pub fn around(db: State, village_id: Str, date: time.Date) -> Round {
  claim plainly.is_round(db, village_id, result) and plainly.is_during(result, date)

  days = delivery_days(db, village_id)
  Round {
    delivery: days.filter(day => day <= date).max(),
    next_delivery: days.filter(day => day > date).min(),
  }
}

// These are newest first.
fn delivery_days(db: State, village_id: Str) -> List<time.Date> {
  claim every day: time.Date {
    result.has(day) == (db.deliveries.row((village_id, day)) is not none)
  }

  claim result.strictly_sorted((a, b) => a > b)

  db.deliveries.all().under(village_id).reversed().keys().map(delivery => delivery.1)
}
