// What the saved rows mean, for the claims in other files. These read whole tables, with no index
// and no viewer, and share nothing with the code that they judge. None of this is ever built.
import time
import server/private_rows { Private }
import server/store
import ../share/grounds { Grounds }
import ../share/survey { Asker, Question }
import ./access { Entry }
import ./rounds { Round }
import ./state { Interview, Posting, State }

pub spec fn opened(id: Text, stored: Private<Interview>) -> Entry {
  interview = stored.read(private_rows.read_as(stored.owner)) else never
  Entry { id, worker_id: stored.owner, interview }
}

// Every saved interview, in order of id.
pub spec fn interviews(db: State) -> [Entry] {
  db.interviews.entries().map(row => opened(row.0, row.1))
}

pub spec fn interviews_by(db: State, worker_id: Str) -> [Entry] {
  interviews(db).filter(it => it.worker_id == worker_id)
}

pub spec fn interviews_in(db: State, village_id: Str) -> [Entry] {
  interviews(db).filter(it => it.interview.village_id == village_id)
}

pub spec fn is_on_record(db: State, posting: Posting) -> Bool {
  db.distributors.row(posting) is not none or db.retractions.row(posting) is not none
}

pub spec fn is_distributor(db: State, posting: Posting) -> Bool {
  is_on_record(db, posting) or any entry in interviews(db) {
    entry.interview.village_id == posting.0
      and entry.worker_id == posting.1
      and entry.interview.asker is :distributor
  }
}

pub spec fn grounds_for(db: State, posting: Posting) -> Grounds {
  Grounds {
    says_so: interviews_in(db, posting.0)
      .any(it => it.worker_id == posting.1 and it.interview.asker is :distributor),
    retracted_at: db.retractions.row(posting),
    listed_at: db.distributors.row(posting),
  }
}

pub spec fn latest_delivery(db: State, village_id: Text) -> time.Date? {
  claim is_round(db, village_id, Round { delivery: result })

  in_order = db.deliveries.entries().filter(row => row.0.0 == village_id)
  if in_order.size == 0 { none } else { in_order[in_order.size - 1].0.1 }
}

pub spec fn latest_round(db: State, village_id: Text) -> Round {
  Round { delivery: latest_delivery(db, village_id) }
}

// Whether each end that it has is a delivery to that village, with no other between them.
pub spec fn is_round(db: State, village_id: Text, round: Round) -> Bool {
  (if round.delivery is some(day) {
    db.deliveries.row((village_id, day)) is not none and is_during(round, day)
  })
    and (if round.next_delivery is some(day) { db.deliveries.row((village_id, day)) is not none })
    and every day: time.Date {
      db.deliveries.row((village_id, day)) is none
        or round.delivery == day
        or not is_during(round, day)
    }
}

pub spec fn is_recent(db: State, village_id: Text, date: time.Date) -> Bool {
  every day: time.Date { db.deliveries.row((village_id, day)) is none or day <= date }
}

pub spec fn is_during(round: Round, date: time.Date) -> Bool {
  (if round.delivery is some(day) { day <= date })
    and if round.next_delivery is some(day) { date < day }
}

// The village's interviews that count as this kind, in all of its rounds.
pub spec fn heard(db: State, village_id: Text, asker: Asker) -> [Entry] {
  interviews_in(db, village_id)
    .filter(it => is_distributor(db, (village_id, it.worker_id)) == (asker is :distributor))
}

pub spec fn heard_during(db: State, village_id: Text, round: Round, asker: Asker) -> [Entry] {
  heard(db, village_id, asker).filter(it => is_during(round, it.interview.date))
}

// Those that are dated on or after every delivery there.
pub spec fn heard_lately(db: State, village_id: Text, asker: Asker) -> [Entry] {
  heard(db, village_id, asker).filter(it => is_recent(db, village_id, it.interview.date))
}

// How many in a hundred said yes, to the nearest, with a half rounded up.
pub spec fn percent_yes(entries: [Entry], question: Question) -> Int {
  require entries.size > 0

  yeses = if question is :enough {
    entries.count(it => it.interview.enough == :yes)
  } else {
    entries.count(it => it.interview.fair == :yes)
  }

  (200 * yeses + entries.size) / (2 * entries.size)
}

// Whether, since the latest delivery, five or more households spoke to someone who didn't hand out
// aid there, and four in five of them said yes to each question.
pub spec fn is_vouched_for(db: State, village_id: Text) -> Bool {
  to_listeners = heard_lately(db, village_id, :independent)
  to_listeners.size >= 5
    and 5 * to_listeners.count(it => it.interview.enough == :yes) >= 4 * to_listeners.size
    and 5 * to_listeners.count(it => it.interview.fair == :yes) >= 4 * to_listeners.size
}

// Whether at least two households, and at least half of those that spoke to distributors since the
// latest delivery, didn't say yes to the same question.
pub spec fn complains_to_distributors(db: State, village_id: Text) -> Bool {
  to_distributors = heard_lately(db, village_id, :distributor)
  not_enough = to_distributors.size - to_distributors.count(it => it.interview.enough == :yes)
  not_fair = to_distributors.size - to_distributors.count(it => it.interview.fair == :yes)
  (not_enough >= 2 and 2 * not_enough >= to_distributors.size)
    or (not_fair >= 2 and 2 * not_fair >= to_distributors.size)
}

pub spec fn has_five_of_each(db: State, village_id: Text) -> Bool {
  heard_lately(db, village_id, :distributor).size >= 5
    and heard_lately(db, village_id, :independent).size >= 5
}

pub spec fn complaints(entries: [Entry]) -> Int {
  entries.count(it => it.interview.enough is :no | :partly or it.interview.fair is :no | :partly)
}

pub spec fn taken_back_in(db: State, village_id: Text) -> Int {
  db.taken_back.entries().filter(row => row.0.0 == village_id).sum(row => row.1.count)
}

// Whether all that's recorded about this worker in this village is the same in both.
pub spec fn agree_on(one: State, other: State, posting: Posting) -> Bool {
  agree_but_for_counts(one, other, posting)
    and identical(one.taken_back.row(posting), other.taken_back.row(posting))
}

// The same, leaving out how many complaints they've taken back.
pub spec fn agree_but_for_counts(one: State, other: State, posting: Posting) -> Bool {
  identical(one.distributors.row(posting), other.distributors.row(posting))
    and identical(one.retractions.row(posting), other.retractions.row(posting))
    and identical(one.visits.row(posting), other.visits.row(posting))
}

// The keys of a table's rows that are about this worker, in order.
pub spec fn postings_of<V: Copy + Owned>(
  rows: store.Table<Posting, V>,
  worker_id: Str,
) -> [Posting] {
  rows.entries().map(row => row.0).filter(posting => posting.1 == worker_id)
}
