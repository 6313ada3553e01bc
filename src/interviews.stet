// Entering an interview, and correcting or deleting one's own.
import calls { Edit, Seen }
import time
import server/backend { After, Tx, User }
import server/private_rows { Private }
import ../share/survey { Answer, Asker, Need }
import ./access
import ./ids
import ./plainly
import ./rounds
import ./state { Interview, Posting, State, TakenBack }

// What the form holds. `asker` has no default, so that nobody is taken for independent unasked.
pub data Details {
  village_id: Text?,
  date: time.Date,
  asker: Asker,
  enough: Answer,
  fair: Answer,
  needs: List<Need> = [],
}

pub data OwnInterview { id: Text, details: Details, entered_at: Moment }

export query own(user: User, db: State, id: Text) -> OwnInterview {
  shown(id, access.own_interview(db, access.viewer(user), id))
}

fn shown(id: Str, interview: Interview) -> OwnInterview {
  Interview { village_id, date, asker, enough, fair, needs, entered_at } = interview
  details = Details { village_id: some(village_id), date, asker, enough, fair, needs }
  OwnInterview { id, details, entered_at }
}

// Returns the new interview's id.
export mutation add(_: User, details: Details) -> After<NewInterview, Text> {
  claim succeeds and result.value.details == details

  After(NewInterview { id: ids.random_id(), details })
}

// This is public for the proof in privacy.stet.
pub data NewInterview { id: Text, details: Details }

pub NewInterview is backend.Change {
  fn save(self, _: User, edit db: State, edit tx: Tx) -> Text {
    claim succeeds == is_valid(old db, @details, old tx.now)
    claim if succeeds {
      is_saved(db, result, old tx.user_id, @details)
        and db.interviews.differs_only_at(old db.interviews, result)
    }

    claim identical(db, State { ..old db, interviews: db.interviews })

    interview = checked_interview(db, @details, now: tx.now, entered_at: tx.now)
    db.interviews.insert(@id, Private(tx.user_id, interview))
    copy @id
  }
}

export mutation correct(
  user: User,
  edit db: State,
  edit tx: Tx,
  id: Text,
  change: Edit<Details>,
) -> Details {
  claim if succeeds {
    is_saved(db, id, old tx.user_id, result)
      and db.interviews.differs_only_at(old db.interviews, id)
  }

  claim every was: Details, typed: Details {
    if succeeds and identical(change, Edit.of(was, typed)) {
      is_saved(db, id, old tx.user_id, typed)
    }
  }

  claim leaves_others_alone(old db, db, old tx.user_id)
  claim if succeeds { counts_once(old db, db, id, old tx.user_id, old tx.now) }

  saved = access.own_interview(db, access.viewer(user), id)
  details = change.over(shown(id, saved).details)
  corrected = checked_interview(db, details, now: tx.now, entered_at: saved.entered_at)
  if corrected.asker != saved.asker or corrected.village_id != saved.village_id {
    record_any_retraction(edit db, tx, saved)
  }

  if takes_back_complaint(db, saved, corrected) { count_taken_back(edit db, tx, saved) }
  db.interviews.put(id, Private(tx.user_id, corrected))
  shown(id, corrected).details
}

export mutation delete(user: User, edit db: State, edit tx: Tx, seen: Seen<OwnInterview>) {
  claim if succeeds {
    db.interviews.row(seen.value.id) is none
      and db.interviews.differs_only_at(old db.interviews, seen.value.id)
  }

  claim leaves_others_alone(old db, db, old tx.user_id)
  claim if succeeds {
    counts_once(old db, db, seen.value.id, old tx.user_id, old tx.now)
  }

  id = seen.value.id
  saved = access.own_interview(db, access.viewer(user), id)
  seen.check_unchanged(shown(id, saved))
  record_any_retraction(edit db, tx, saved)
  if saved.is_complaint() { count_taken_back(edit db, tx, saved) }
  db.interviews.remove(id)
}

// Otherwise a distributor could have the rest of their interviews there counted as independent, by
// correcting or deleting the one in which they said so.
fn record_any_retraction(edit db: State, tx: Tx, replaced: Interview) {
  if replaced.asker is :independent { return }
  if not db.villages.has(replaced.village_id) { panic("an invariant keeps it on the list") }
  db.retractions.put((replaced.village_id, tx.user_id), tx.now)
}

fn takes_back_complaint(db: State, saved: Interview, corrected: Interview) -> Bool {
  is_moved = corrected.village_id != saved.village_id
    or not rounds.around(db, saved.village_id, saved.date).has(corrected.date)
  (saved.is_complaint() and is_moved)
    or (saved.enough != :yes and corrected.enough == :yes)
    or (saved.fair != :yes and corrected.fair == :yes)
}

fn count_taken_back(edit db: State, tx: Tx, complaint: Interview) {
  if not db.villages.has(complaint.village_id) { panic("an invariant keeps it on the list") }
  posting = (complaint.village_id, tx.user_id)
  so_far = db.taken_back.get(posting)?.count else 0
  db.taken_back.put(posting, TakenBack { count: so_far + 1, last_at: tx.now })
}

fn checked_interview(db: State, details: Details, now: Moment, entered_at: Moment) -> Interview {
  Details { village_id, date, asker, enough, fair, needs } = details
  id = village_id else fail calls.invalid("Choose a village.", field: "village_id")
  if not db.villages.has(id) {
    fail calls.invalid("That village is no longer on the list.", field: "village_id")
  }

  check_date(date, now)
  each_need_once = Need.all.filter(need => needs.has(need))
  Interview { village_id: id, date, asker, enough, fair, needs: each_need_once, entered_at }
}

// For the date of an interview or of a delivery.
pub fn check_date(date: time.Date, now: Moment) {
  if date > survey.today(now) {
    fail calls.invalid("That day hasn't come yet.", field: "date")
  }

  // A date field takes "27" for the year 27.
  if date.year < 2000 { fail calls.invalid("Check the year.", field: "date") }
}

// ## What the claims mean

spec fn is_valid(db: State, details: Details, now: Moment) -> Bool {
  details.village_id is some(id)
    and db.villages.row(id) is not none
    and details.date.year >= 2000
    and details.date <= time.date(now + 5h)
}

spec fn leaves_others_alone(before: State, after: State, worker_id: Str) -> Bool {
  every posting: Posting {
    posting.1 == worker_id or plainly.agree_on(before, after, posting)
  }
}

// Whether the change to that interview added one to this worker's count if it took a complaint
// back, and changed no other.
spec fn counts_once(before: State, after: State, id: Text, worker_id: Text, now: Moment) -> Bool {
  where_heard = before.complaint_taken_back(before.interviews.row(id), after.interviews.row(id))
    else return identical(after.taken_back, before.taken_back)
  posting = (where_heard.0, worker_id)
  after.taken_back.row(posting) is some(counted)
    and counted.count == (before.taken_back.row(posting)?.count else 0) + 1
    and counted.last_at == now
    and after.taken_back.differs_only_at(before.taken_back, posting)
}

// Whether that row is this worker's, and has just these answers.
spec fn is_saved(db: State, id: Text, worker_id: Str, details: Details) -> Bool {
  stored = db.interviews.row(id) else return false
  saved = plainly.opened(id, stored).interview
  stored.owner == worker_id
    and details.village_id == saved.village_id
    and (saved.date, saved.asker, saved.enough, saved.fair)
      == (details.date, details.asker, details.enough, details.fair)
    and every need: Need { saved.needs.has(need) == details.needs.has(need) }
}
