// What the server saves, and the rules that every change has to follow. Rows are held in memory,
// and each change is synced to a log on disk before the reply is sent.
import time
import unicode
import server/members
import server/private_rows { Private }
import server/saved_state
import server/store
import ../share/survey { Answer, Asker, Need }
import ./plainly
import ./roles { Role }

// A form shows the message that follows each `where`.
pub type UserName = Text
  where not it.is_blank() and it.char_count() <= 100, "Enter a name of up to 100 characters."

pub type PlaceName = Text
  where not it.is_blank() and it.char_count() <= 80, "Enter a name of up to 80 characters."

pub data Village { name: PlaceName, district: PlaceName }

// A village that was listed twice would have its interviews split, and might never reach five.
pub fn Village.place(self) -> (Text, Text) {
  (unicode.name_key(@district), unicode.name_key(@name))
}

pub data VillageIndexes { place: store.Index<(Text, Text)> }

pub VillageIndexes is store.Indexes<Text, Village> {
  fn add_keys(edit self, _id: Text, village: Village) { @place.add_unique(village.place()) }
}

// One household's answers. `asker` is what the worker said of themselves.
pub data Interview {
  village_id: Text,
  date: time.Date,
  asker: Asker,
  enough: Answer,
  fair: Answer,
  needs: List<Need>,
  entered_at: Moment,
}

pub fn Interview.is_complaint(self) -> Bool { @enough != :yes or @fair != :yes }

pub data InterviewIndexes { worker: store.Index<Text>, village: store.Index<Text> }

pub InterviewIndexes is store.Indexes<Text, Private<Interview>> {
  fn add_keys(edit self, _id: Text, stored: Private<Interview>) {
    @worker.add(stored.owner)
    @village.add(stored.read_for_index(@village).village_id)
  }
}

// A village's id, and the id of a worker who goes there.
pub type Posting = (Text, Text)

// A coordinator's request that a worker go to a village and listen.
pub data Visit { due: time.Date, asked_at: Moment }

// How many complaints a worker has taken back in a village. README.md says what that means. Only a
// complaint is ever said to be taken back.
pub data TakenBack { count: Int, last_at: Moment }

// A village's id, and a day on which aid reached it.
pub type Delivery = (Text, time.Date)

pub type Names = store.Table<Text, UserName>
pub type Villages = store.Table<Text, Village, store.InMemory, VillageIndexes>

pub type State {
  pub names: Names = store.Table(),  // by user id
  pub villages: Villages = store.Table(),

  // Each is owned by the worker who entered it. access.stet says who may look inside.
  pub interviews: store.Table<Text, Private<Interview>, store.InMemory, InterviewIndexes> =
    store.Table(),

  // Those whom a coordinator has listed as handing out aid, and when.
  pub distributors: store.Table<Posting, Moment> = store.Table(),

  // Those who said so in an interview, and have since retracted that by correcting or deleting it,
  // and when they did.
  pub retractions: store.Table<Posting, Moment> = store.Table(),
  pub visits: store.Table<Posting, Visit> = store.Table(),
  pub taken_back: store.Table<Posting, TakenBack> = store.Table(),
  pub deliveries: store.Table<Delivery, Moment> = store.Table(),  // with when each was recorded
}

pub State is store.Tables

pub const database = saved_state.Database<State>.new()

// Users sign in with an email address that they've shown is theirs. Their session is in a cookie.
pub const store_options: saved_state.Options = saved_state.Options {
  members: members.Options {
    token_transport: :cookie,
    names: :confirmed_emails,
    top_role: Role.coordinator.rank(),  // so that one who leaves can be removed by another
  },
}

pub State is saved_state.Stored {
  keeps_members = true
  keeps_jobs = true
  staff_role = Role.coordinator.rank()

  // This runs after every change, and nothing is saved if a rule is broken.
  fn rules(before: State, after: State, edit tx: saved_state.Tx) {
    // A new table won't compile until it's listed here. Give it rules in one of the groups below.
    State {
      names: _,
      villages,
      interviews: _,
      distributors: _,
      retractions: _,
      visits: _,
      taken_back: _,
      deliveries: _,
    } = after

    rules_on_names_and_villages(before, after, edit tx)
    rules_on_deliveries(before, after, edit tx)
    rules_on_interviews(before, after, edit tx)
    rules_on_distributors(before, after, edit tx)
    rules_on_complaint_counts(before, after, edit tx)
    rules_on_visits(before, after, edit tx)

    // The harm that the rules on interviews and distributors prevent: it takes a coordinator, and
    // someone other than the distributor, to make them independent. Only a test that breaks a rule
    // skips the proof. Stet only hands the groups' proofs on to each mutation if this function has
    // such a line too.
    is_coordinator = is_by_coordinator(tx)
    if not tx.skips_proof {
      proved require every posting: Posting {
        not plainly.is_distributor(before, posting)
          or plainly.is_distributor(after, posting)
          or (is_coordinator and (posting.1 != tx.user_id or not villages.has(posting.0)))
      }
    }
  }

  // These are true of all the rows, so a new release also tests them on the rows that it finds.
  fn invariants(before: State, after: State, edit checks: saved_state.Checks) {
    State { villages, interviews, distributors, retractions, visits, taken_back, deliveries, .. } =
      after

    are_of_villages = interviews.all_new_values(
      before.interviews,
      row => inside(row)?.village_id,
      village_id => village_id is some(id) and villages.has(id),
    )
    kept_places = checks.keeps_rule("an interview is of a village on the list", are_of_villages)
    proved require kept_places

    are_in_villages = distributors.all_changes(before.distributors, (posting, _, listed) => {
      listed is none or villages.has(posting.0)
    })
      and retractions.all_changes(before.retractions, (posting, _, retracted) => {
        retracted is none or villages.has(posting.0)
      })
      and visits.all_changes(before.visits, (posting, _, visit) => {
        visit is none or villages.has(posting.0)
      })
      and taken_back.all_changes(before.taken_back, (posting, _, counted) => {
        counted is none or villages.has(posting.0)
      })

    kept_postings = checks.keeps_rule(
      "a distributor, a visit or a count is for a village on the list",
      are_in_villages,
    )
    proved require kept_postings

    went_to_villages = deliveries.all_changes(before.deliveries, (delivery, _, recorded) => {
      recorded is none or villages.has(delivery.0)
    })

    kept_destinations =
      checks.keeps_rule("a delivery is to a village on the list", went_to_villages)
    proved require kept_destinations

    none_are_stranded = villages.all_changes(before.villages, (id, _, _) => {
      villages.has(id) or after.is_unused(id)
    })

    kept_in_use = checks.keeps_rule(
      "a village stays on the list while anything refers to it",
      none_are_stranded,
    )
    proved require kept_in_use
  }
}

// ## The rules, by the tables whose changes they test
// A `proved require` line has `stet prove` show that no mutation can break the rule above it.

fn rules_on_names_and_villages(before: State, after: State, edit tx: saved_state.Tx) {
  State { names, villages, .. } = after
  is_coordinator = is_by_coordinator(tx)

  only_own_name = names.all_changes(before.names, (user_id, _, _) => user_id == tx.user_id)
  kept_names =
    tx.keeps_rule("only a coordinator sets someone else's name", only_own_name or is_coordinator)
  proved require kept_names

  villages_are_managed = villages.all_changes(before.villages, (_, _, _) => is_coordinator)
  kept_villages = tx.keeps_rule("only a coordinator changes the villages", villages_are_managed)
  proved require kept_villages
}

fn rules_on_deliveries(before: State, after: State, edit tx: saved_state.Tx) {
  State { deliveries, .. } = after
  is_coordinator = is_by_coordinator(tx)

  deliveries_are_managed = deliveries.all_changes(before.deliveries, (_, _, _) => is_coordinator)
  kept_deliveries =
    tx.keeps_rule("only a coordinator records or removes a delivery", deliveries_are_managed)
  proved require kept_deliveries

  have_happened = deliveries.all_changes(before.deliveries, (delivery, _, recorded) => {
    recorded is none or (delivery.1.year >= 2000 and delivery.1 <= survey.today(tx.now))
  })

  kept_days = tx.keeps_rule("a delivery is dated from 2000 to today", have_happened)
  proved require kept_days
}

fn rules_on_interviews(before: State, after: State, edit tx: saved_state.Tx) {
  State { interviews, retractions, taken_back, .. } = after

  only_own_interviews = interviews.all_old_rows(before.interviews, row => row.owner == tx.user_id)
    and interviews.all_new_values(before.interviews, row => row.owner, id => id == tx.user_id)
  kept_own = tx.keeps_rule("an interview is only ever changed by its worker", only_own_interviews)
  proved require kept_own

  are_dated_by_today = interviews.all_new_values(
    before.interviews,
    row => inside(row)?.date,
    dated => dated is some(date) and date <= survey.today(tx.now),
  )
  kept_dates = tx.keeps_rule("no interview is dated after today", are_dated_by_today)
  proved require kept_dates

  retractions_are_recorded = interviews.all_changes(before.interviews, (_, was, now) => {
    posting = admission(was) else return true
    admission(now) == posting or retractions.has(posting)
  })

  kept_on_record =
    tx.keeps_rule("whoever says they handed out aid stays on record", retractions_are_recorded)
  proved require kept_on_record

  complaints_are_counted = interviews.all_changes(before.interviews, (_, was, now) => {
    posting = before.complaint_taken_back(was, now) else return true
    (taken_back.get(posting)?.count else 0) > (before.taken_back.get(posting)?.count else 0)
  })

  kept_complaints =
    tx.keeps_rule("a complaint that's taken back is counted", complaints_are_counted)
  proved require kept_complaints
}

// These are on the coordinators' listings, and on retractions.
fn rules_on_distributors(before: State, after: State, edit tx: saved_state.Tx) {
  State { villages, distributors, retractions, .. } = after
  is_coordinator = is_by_coordinator(tx)

  lists_are_managed = distributors.all_changes(before.distributors, (_, _, _) => is_coordinator)
  kept_lists = tx.keeps_rule("only a coordinator lists distributors", lists_are_managed)
  proved require kept_lists

  retractions_are_managed = retractions.all_changes(before.retractions, (posting, _, now) => {
    is_coordinator or (now is not none and posting.1 == tx.user_id)
  })

  kept_retractions = tx.keeps_rule(
    "a worker only adds their own retraction, and only a coordinator clears one",
    retractions_are_managed,
  )
  proved require kept_retractions

  own_records_stay = distributors.all_changes(before.distributors, (posting, _, now) => {
    now is not none or posting.1 != tx.user_id or not villages.has(posting.0)
  })
    and retractions.all_changes(before.retractions, (posting, _, now) => {
      now is not none or posting.1 != tx.user_id or not villages.has(posting.0)
    })

  kept_records = tx.keeps_rule("nobody takes themselves off the list", own_records_stay)
  proved require kept_records
}

fn rules_on_complaint_counts(before: State, after: State, edit tx: saved_state.Tx) {
  State { villages, taken_back, .. } = after

  counts_only_rise = taken_back.all_changes(before.taken_back, (posting, was, now) => {
    counted = now else return not villages.has(posting.0)
    posting.1 == tx.user_id and counted.count > (was?.count else 0)
  })

  kept_counts = tx.keeps_rule(
    "a count of complaints taken back only rises, by its own worker, until its village goes",
    counts_only_rise,
  )
  proved require kept_counts

  own_counts_stay = taken_back.all_changes(before.taken_back, (posting, _, now) => {
    now is not none or posting.1 != tx.user_id
  })

  kept_own_counts = tx.keeps_rule("nobody clears their own count", own_counts_stay)
  proved require kept_own_counts
}

fn rules_on_visits(before: State, after: State, edit tx: saved_state.Tx) {
  State { visits, .. } = after
  is_coordinator = is_by_coordinator(tx)

  visits_are_managed = visits.all_changes(before.visits, (_, _, _) => is_coordinator)
  kept_visits = tx.keeps_rule("only a coordinator asks for a visit", visits_are_managed)
  proved require kept_visits

  visitors_are_independent = visits.all_changes(before.visits, (posting, _, visit) => {
    visit is none or not after.has_distributed(posting)
  })

  kept_visitors =
    tx.keeps_rule("nobody is sent to listen where they handed out aid", visitors_are_independent)
  proved require kept_visitors
}

// ## For the rules
// The claim in main.stet stops anything else from calling `inside`.

fn is_by_coordinator(tx: saved_state.Tx) -> Bool { tx.role >= Role.coordinator.rank() }

fn inside(row: Private<Interview>) -> read Interview? {
  from row

  row.read(private_rows.read_as(row.owner))
}

// Who handed out aid where, if this interview says that its worker did.
fn admission(stored: Private<Interview>?) -> Posting? {
  row = try stored
  interview = try inside(row)
  if interview.asker is :distributor { (interview.village_id, row.owner) } else { none }
}

// Who heard it and where, if a no or partly that this interview had is no longer in that village
// and that round.
pub fn State.complaint_taken_back(
  self,
  was: Private<Interview>?,
  now: Private<Interview>?,
) -> Posting? {
  row = try was
  earlier = try inside(row)
  var enough_is_gone = earlier.enough != :yes, fair_is_gone = earlier.fair != :yes
  if now is some(new_row)
      and inside(new_row) is some(later)
      and later.village_id == earlier.village_id
      and @is_one_round(earlier.village_id, earlier.date, later.date) {
    enough_is_gone = enough_is_gone and later.enough == :yes
    fair_is_gone = fair_is_gone and later.fair == :yes
  }

  if enough_is_gone or fair_is_gone { (earlier.village_id, row.owner) } else { none }
}

fn State.is_one_round(self, village_id: Text, one: time.Date, other: time.Date) -> Bool {
  claim result == every day: time.Date {
    @deliveries.row((village_id, day)) is none or (day <= one) == (day <= other)
  }

  @deliveries.all().under(village_id).keys().all(it => (it.1 <= one) == (it.1 <= other))
}

fn State.has_distributed(self, posting: Posting) -> Bool {
  claim result == plainly.is_distributor(self, posting)

  (village_id, worker_id) = posting
  rows = @interviews.all_with_key(it => it.village, village_id).values()
  prove every entry in plainly.interviews(self) {
    entry.interview.village_id != village_id
      or (@interviews.row(entry.id) is some(row)
        and rows.has(row)
        and identical(entry, plainly.opened(entry.id, row)))
  }

  prove every row in rows {
    any id: Text {
      identical(@interviews.row(id), some(row))
        and plainly.opened(id, row).interview.village_id == village_id
        and plainly.interviews(self).has(plainly.opened(id, row))
    }
  }

  @distributors.has(posting)
    or @retractions.has(posting)
    or rows.any(row => row.owner == worker_id and inside(row)?.asker == :distributor)
}

fn State.is_unused(self, village_id: Text) -> Bool {
  @interviews.count_by(it => it.village, village_id) == 0
    and @distributors.count_under(village_id) == 0
    and @retractions.count_under(village_id) == 0
    and @visits.count_under(village_id) == 0
    and @taken_back.count_under(village_id) == 0
    and @deliveries.count_under(village_id) == 0
}
