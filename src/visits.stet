// Independent visits that a coordinator has asked for.
import calls
import time
import server/backend { Staff, Tx }
import ../share/comparison { least_interviews }
import ../share/survey
import ./access { Entry, Viewer }
import ./account
import ./counting
import ./plainly
import ./rounds { Round }
import ./state { Interview, Posting, State, Visit }
import ./villages { ListedVillage }

// `heard` is how many of the worker's interviews in the village's latest round count towards it.
pub data OpenVisit {
  village: ListedVillage,
  worker_id: Text,
  worker: Text,
  due: time.Date,
  heard: Int,
}

export query all(staff: Staff, db: State) -> List<OpenVisit> {
  claim succeeds and every visit in result { is_independent(db, visit) }
  claim succeeds and every visit in result { counts_nothing_older(db, visit) }
  claim succeeds
    and every posting: Posting { not is_still_owed(db, posting) or lists(result, posting) }

  still_open(db, access.staff_viewer(staff))
}

// Gives the open visits that the viewer may see, with the soonest first.
pub fn still_open(db: State, viewer: Viewer) -> List<OpenVisit> {
  claim are_right_for(db, viewer, result)

  soonest_first(open_in_any_order(db, viewer))
}

fn soonest_first(open: [OpenVisit]) -> List<OpenVisit> {
  open.sorted_by(visit => (visit.due.day_number(), visit.village.name[..]))
}

// This is apart from the sort so that it can claim its exact list, which privacy.stet relies on.
fn open_in_any_order(db: State, viewer: Viewer) -> List<OpenVisit> {
  claim are_right_for(db, viewer, result)
  claim if not viewer.is_coordinator { identical(result[..], open_visits(db, viewer.id)) }

  asked = access.asked_visits(db, viewer)
  open = asked.filter_map(posting => if_open(db, viewer, posting))

  // A visit that's still owed is open, so its row is among these.
  prove identical(open[..], asked.filter_map(posting => open_visit(db, posting))[..])
  prove every posting in asked {
    not is_still_owed(db, posting)
      or (open_visit(db, posting) is some(visit)
        and open.has(visit)
        and visit.village.id == posting.0
        and visit.worker_id == posting.1)
  }

  open
}

// A visit is over once its worker has heard five households in one round, or turns out to be a
// distributor.
fn if_open(db: State, viewer: Viewer, posting: Posting) -> OpenVisit? {
  proved require access.is_for(viewer, posting.1)
  claim identical(result, open_visit(db, posting))

  (village_id, worker_id) = posting
  visit = try db.visits.get(posting)
  entries = access.entries_in(db, viewer, village_id)
  counted = entries.filter(it => it.worker_id == worker_id and counts_towards(visit, it.interview))
  prove every round: Round {
    count_during(round, counted) == heard_since_asking(db, posting, visit, round)
  }

  is_done =
    rounds.all_in(db, village_id).any(round => count_during(round, counted) >= least_interviews)
  if is_done or is_distributor(db, viewer, posting, entries) { return none }

  village =
    villages.listed(db, village_id, db.villages.get(village_id) else panic("an invariant keeps it"))
  heard = count_during(Round { delivery: village.latest_delivery }, counted)
  OpenVisit {
    village,
    worker_id,
    worker: account.name_of(db.names, worker_id),
    due: visit.due,
    heard,
  }
}

fn count_during(round: Round, entries: [Entry]) -> Int {
  entries.count(it => round.has(it.interview.date))
}

// An old interview from paper is entered after the asking too, so its date has to agree.
fn counts_towards(visit: Visit, interview: Interview) -> Bool {
  interview.entered_at >= visit.asked_at and interview.date >= survey.today(visit.asked_at)
}

fn is_distributor(db: State, viewer: Viewer, posting: Posting, entries: [Entry]) -> Bool {
  proved require identical(entries, access.readable(viewer, plainly.interviews_in(db, posting.0)))
  claim if access.is_for(viewer, posting.1) { result == plainly.is_distributor(db, posting) }

  on_record = access.on_record_in(db, viewer, posting.0)
  counting.find_distributors(entries, on_record).has(posting)
}

// Asking again for a visit that's still open only moves its date.
export mutation ask(
  staff: Staff,
  edit db: State,
  edit tx: Tx,
  village_id: Text,
  worker_id: Text,
  due: time.Date,
) {
  claim if plainly.is_distributor(old db, (village_id, worker_id)) { fails }
  claim if succeeds { db.visits.row((village_id, worker_id))?.due == due }
  claim changes_one_visit(old db, db, (village_id, worker_id))
  claim if succeeds {
    db.visits.row((village_id, worker_id))?.asked_at
      == if open_visit(old db, (village_id, worker_id)) is none {
        some(old tx.now)
      } else {
        (old db).visits.row((village_id, worker_id))?.asked_at
      }
  }

  (viewer, village) = (access.staff_viewer(staff), villages.saved(db, village_id))
  posting = (village_id, worker_id)
  if tx.members.get(worker_id)?.disabled != false {
    fail calls.invalid("They're no longer on the team.", field: "worker_id")
  }

  if is_distributor(db, viewer, posting, access.entries_in(db, viewer, village_id)) {
    reason = "{account.name_of(db.names, worker_id)} handed out aid in {village.name}, so ask someone else."
    fail calls.invalid(reason, field: "worker_id")
  }

  if due < survey.today(tx.now) { fail calls.invalid("That day has passed.", field: "due") }

  is_open = if_open(db, viewer, posting) is not none
  asked_at = if is_open and db.visits.get(posting) is some(earlier) {
    earlier.asked_at
  } else {
    tx.now
  }

  db.visits.put(posting, Visit { due, asked_at })
}

export mutation call_off(_: Staff, edit db: State, village_id: Text, worker_id: Text) {
  claim succeeds and db.visits.row((village_id, worker_id)) is none
  claim changes_one_visit(old db, db, (village_id, worker_id))

  db.visits.remove((village_id, worker_id))
}

// ## What the claims mean

spec fn changes_one_visit(before: State, after: State, posting: Posting) -> Bool {
  identical(after, State { ..before, visits: after.visits })
    and after.visits.differs_only_at(before.visits, posting)
}

// ### The rule, exactly
// `heard_since_asking` restates which interviews count, to fix each visit's progress to the number.
// The proofs about privacy and about asking again need that.

pub spec fn open_visits(db: State, worker_id: Str) -> [OpenVisit] {
  plainly.postings_of(db.visits, worker_id).filter_map(posting => open_visit(db, posting))
}

pub spec fn open_visit(db: State, posting: Posting) -> OpenVisit? {
  (village_id, worker_id) = posting
  (visit, village) = (try db.visits.row(posting), try db.villages.row(village_id))
  is_done = any round: Round {
    plainly.is_round(db, village_id, round) and heard_since_asking(db, posting, visit, round) >= 5
  }

  if is_done or plainly.is_distributor(db, posting) { return none }
  heard = heard_since_asking(db, posting, visit, plainly.latest_round(db, village_id))
  OpenVisit {
    village: ListedVillage {
      id: village_id,
      name: village.name,
      district: village.district,
      latest_delivery: plainly.latest_delivery(db, village_id),
    },
    worker_id,
    worker: db.names.row(worker_id) else "",
    due: visit.due,
    heard,
  }
}

spec fn heard_since_asking(db: State, posting: Posting, visit: Visit, round: Round) -> Int {
  plainly.interviews_by(db, posting.1).count(
    it => it.interview.village_id == posting.0
      and it.interview.entered_at >= visit.asked_at
      and it.interview.date >= time.date(visit.asked_at + 5h)
      and plainly.is_during(round, it.interview.date)
  )
}

// ### The harm that the rule prevents
// A claim that restates a rule shares its mistakes. So these go by dates alone, as a coordinator
// would: old interviews mustn't pass for a visit. `dated_since_asking` ignores when an interview
// was entered, which makes it a limit on the progress and not the progress itself. Keep it apart
// from `heard_since_asking`, or one slip would change both.

spec fn are_right_for(db: State, viewer: Viewer, open: [OpenVisit]) -> Bool {
  (every visit in open {
    is_independent(db, visit) and access.is_for(viewer, visit.worker_id)
  })
    and (every visit in open { counts_nothing_older(db, visit) })
    and every posting: Posting {
      if access.is_for(viewer, posting.1) and is_still_owed(db, posting) { lists(open, posting) }
    }
}

spec fn is_independent(db: State, visit: OpenVisit) -> Bool {
  not plainly.is_distributor(db, (visit.village.id, visit.worker_id))
}

// How many of the worker's interviews in that round there are dated on the day in Pakistan that
// they were asked to visit, or later.
spec fn dated_since_asking(db: State, posting: Posting, round: Round) -> Int {
  visit = db.visits.row(posting) else return 0
  plainly.interviews_by(db, posting.1).count(
    it => it.interview.village_id == posting.0
      and it.interview.date >= time.date(visit.asked_at + 5h)
      and plainly.is_during(round, it.interview.date)
  )
}

// Nothing from before the asking, or from before the latest delivery.
spec fn counts_nothing_older(db: State, visit: OpenVisit) -> Bool {
  latest = plainly.latest_round(db, visit.village.id)
  visit.heard <= dated_since_asking(db, (visit.village.id, visit.worker_id), latest)
}

// Whether a listener was asked to visit, and can't have heard five households in one round since.
spec fn is_still_owed(db: State, posting: Posting) -> Bool {
  db.visits.row(posting) is not none
    and db.villages.row(posting.0) is not none
    and not plainly.is_distributor(db, posting)
    and every round: Round {
      not plainly.is_round(db, posting.0, round) or dated_since_asking(db, posting, round) < 5
    }
}

spec fn lists(open: [OpenVisit], posting: Posting) -> Bool {
  open.any(it => it.village.id == posting.0 and it.worker_id == posting.1)
}
