// Proves that nothing a field worker is sent depends on what anyone else has entered, or on what's
// said about anyone else. Each proof calls an export on two stores that differ only in such rows.
// Nothing calls this code. Add a proof here for each new export that takes a `User`.
part proofs/privacy

import calls { Edit, Seen }
import extra/data_table { Query }
import server/backend { Now, Tx, User }
import server/private_rows { Private }
import server/store
import ./access
import ./account
import ./fieldwork
import ./interview_log
import ./interviews { Details, NewInterview, OwnInterview }
import ./plainly
import ./roles { Role }
import ./state { Interview, Posting, State, UserName }
import ./villages
import ./visits

// The stores may differ in any number of other people's interviews, listings, retractions and
// visits, and in anyone's count of complaints taken back, including this worker's own.
spec fn look_alike(user: User, one: State, other: State) -> Bool {
  user.role < Role.coordinator.rank()
    and identical(one.names, other.names)
    and identical(one.villages, other.villages)
    and identical(one.deliveries, other.deliveries)
    and (every id: Text {
      identical(own_row(one, user.id, id), own_row(other, user.id, id))
    })
    and every posting: Posting {
      posting.1 != user.id or plainly.agree_but_for_counts(one, other, posting)
    }
}

spec fn own_row(db: State, worker_id: Str, id: Text) -> Private<Interview>? {
  if db.interviews.row(id) is some(stored) and stored.owner == worker_id { stored } else { none }
}

type Outcome<T, E> = replied(T) | refused(E)

fn outcome<T, E>(call: fn() -> T fails E) -> Outcome<T, E> {
  :replied(call() catch refusal { return :refused(refusal) })
}

// ## Queries

pub fn log_tells_nothing(user: User, one: State, other: State, query: Query) -> ProofOnly<Bool>
    fails nothing {
  proved require look_alike(user, one, other)
  claim result

  proof same_interviews(user, one, other)
  proof same_postings(user.id, one.distributors, other.distributors)
  proof same_postings(user.id, one.retractions, other.retractions)
  first = outcome(() => interview_log.page(user, one, query))
  second = outcome(() => interview_log.page(user, other, query))
  proof_only(identical(first, second))
}

pub fn progress_tells_nothing(user: User, one: State, other: State, now: Now) -> ProofOnly<Bool>
    fails nothing {
  proved require look_alike(user, one, other)
  claim result

  proof same_interviews(user, one, other)
  proof same_postings(user.id, one.distributors, other.distributors)
  proof same_postings(user.id, one.retractions, other.retractions)
  proof same_visits(user, one, other)
  viewer = access.viewer(user)
  (these_visits, those_visits) = (visits.still_open(one, viewer), visits.still_open(other, viewer))
  prove identical(these_visits, those_visits)
  first = outcome(() => fieldwork.mine(user, one, now))
  second = outcome(() => fieldwork.mine(user, other, now))
  proof_only(identical(first, second))
}

pub fn opening_tells_nothing(user: User, one: State, other: State, id: Text) -> ProofOnly<Bool>
    fails nothing {
  proved require look_alike(user, one, other)
  claim result

  first = outcome(() => interviews.own(user, one, id))
  second = outcome(() => interviews.own(user, other, id))
  proof_only(identical(first, second))
}

pub fn villages_tell_nothing(user: User, one: State, other: State) -> ProofOnly<Bool>
    fails nothing {
  proved require look_alike(user, one, other)
  claim result

  first = outcome(() => villages.list(user, one))
  second = outcome(() => villages.list(user, other))
  proof_only(identical(first, second))
}

pub fn account_tells_nothing(user: User, one: State, other: State) -> ProofOnly<Bool>
    fails nothing {
  proved require look_alike(user, one, other)
  claim result

  first = outcome(() => account.me(user, one))
  second = outcome(() => account.me(user, other))
  proof_only(identical(first, second))
}

// ## Mutations
// The stores also look alike afterward, so no series of calls tells anything either.

// The new id is random. This says nothing of one that a store already has, which would panic.
pub fn entering_tells_nothing(
  user: User,
  edit one: State,
  edit other: State,
  edit tx: Tx,
  new: NewInterview,
) -> ProofOnly<Bool> fails nothing {
  proved require look_alike(user, one, other)
  claim result

  first = outcome(() => new.save(user, edit one, edit tx))
  second = outcome(() => new.save(user, edit other, edit tx))
  proof_only(identical(first, second) and look_alike(user, one, other))
}

pub fn renaming_tells_nothing(
  user: User,
  edit one: State,
  edit other: State,
  name: Edit<UserName>,
) -> ProofOnly<Bool> fails nothing {
  proved require look_alike(user, one, other)
  claim result

  first = outcome(() => account.rename(user, edit one, name))
  second = outcome(() => account.rename(user, edit other, name))
  proof_only(identical(first, second) and look_alike(user, one, other))
}

pub fn correcting_tells_nothing(
  user: User,
  edit one: State,
  edit other: State,
  edit tx: Tx,
  id: Text,
  change: Edit<Details>,
) -> ProofOnly<Bool> fails nothing {
  proved require look_alike(user, one, other)
  claim result

  first = outcome(() => interviews.correct(user, edit one, edit tx, id, change))
  second = outcome(() => interviews.correct(user, edit other, edit tx, id, change))
  proof_only(identical(first, second) and look_alike(user, one, other))
}

pub fn deleting_tells_nothing(
  user: User,
  edit one: State,
  edit other: State,
  edit tx: Tx,
  seen: Seen<OwnInterview>,
) -> ProofOnly<Bool> fails nothing {
  proved require look_alike(user, one, other)
  claim result

  first = outcome(() => interviews.delete(user, edit one, edit tx, seen))
  second = outcome(() => interviews.delete(user, edit other, edit tx, seen))
  proof_only(identical(first, second) and look_alike(user, one, other))
}
