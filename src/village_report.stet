// All that a coordinator sees of one village.
import time
import server/backend { Staff }
import ../share/comparison { Comparison, Finding, Gap, Tally }
import ../share/grounds { Grounds }
import ../share/survey { Need }
import ./access { Entry }
import ./account
import ./alphabetical
import ./counting { Heard }
import ./distributors
import ./findings { VillageFinding }
import ./plainly
import ./rounds { Round }
import ./state { Posting, State }
import ./villages

pub data NeedCount { key need: Need, to_distributors: Int, to_listeners: Int }

pub data RoundReport { round: Round, comparison: Comparison, needs: List<NeedCount> }

// `last_day` is in Pakistan.
pub data ComplaintsTakenBack { count: Int, last_day: time.Date }

// What one distributor heard, against all of the independent listeners. Like a village's gap, it
// takes five interviews of each kind.
pub type OwnGap = too_few | points(Gap)

// `own_gap` is of the latest round, and is none unless they're a distributor with interviews in it.
pub data Worker {
  key id: Text,
  name: Text,
  interviews: Int,
  grounds: Grounds,
  taken_back: ComplaintsTakenBack?,
  own_gap: OwnGap?,
  is_me: Bool,
}

// `rounds` are newest first. `last_independent` covers all of them, as do `workers`, apart from
// their own gaps.
pub data VillageReport {
  found: VillageFinding,
  rounds: List<RoundReport>,
  finding_without_latest_delivery: Finding,
  workers: List<Worker>,
  last_independent: time.Date?,
}

export query get(staff: Staff, db: State, id: Text) -> VillageReport {
  claim succeeds == (db.villages.row(id) is not none)
  claim if succeeds {
    result.found.village.id == id and findings.is_right(db, result.found)
  }

  claim if succeeds {
    every worker in result.workers { is_as_saved(db, id, worker) }
  }

  claim if succeeds { misses_no_count(db, id, result.workers) }
  claim if succeeds { lists_rounds(db, id, result.rounds) }
  claim if succeeds { gives_own_gaps(db, id, result.workers) }

  viewer = access.staff_viewer(staff)
  found = findings.finding_for(db, viewer, villages.listed(db, id, villages.saved(db, id)))
  entries = access.entries_in(db, viewer, id)
  on_record = access.on_record_in(db, viewer, id)
  heard = findings.heard_in(db, viewer, id, entries)
  reports = report_rounds(db, id, heard)
  lately = findings.in_latest_round(db, found.village, heard)
  last_two_together = Round { delivery: reports.get(1)?.round.delivery }
  VillageReport {
    found,
    rounds: reports,
    finding_without_latest_delivery: heard.during(last_two_together).compare().finding,
    workers: workers(db, id, entries, on_record, lately, staff.id),
    last_independent: heard.to_listeners.map(entry => entry.interview.date).max(),
  }
}

fn report_rounds(db: State, village_id: Text, heard: Heard) -> List<RoundReport> {
  proved require findings.is_all_heard(db, village_id, heard)
  claim lists_rounds(db, village_id, result)

  reports = rounds.all_in(db, village_id).map(round => report_round(round, heard.during(round)))
  prove every it in reports {
    findings.is_judged_alone(db, village_id, it.round, it.comparison)
  }

  prove every round: Round {
    not plainly.is_round(db, village_id, round) or reports.any(it => it.round == round)
  }

  reports.filter(it => not it.is_empty_before_first_delivery())
}

fn report_round(round: Round, heard: Heard) -> RoundReport {
  RoundReport { round, comparison: heard.compare(), needs: count_needs(heard) }
}

fn RoundReport.is_empty_before_first_delivery(self) -> Bool {
  @round.delivery is none
    and @round.next_delivery is not none
    and @comparison.distributors.interviews == 0
    and @comparison.independent.interviews == 0
}

// Gives the needs that anyone named, starting with those that independent listeners heard most.
fn count_needs(heard: Heard) -> List<NeedCount> {
  counts = Need.all.map(need => NeedCount {
    need,
    to_distributors: heard.to_distributors.count(entry => entry.interview.needs.has(need)),
    to_listeners: heard.to_listeners.count(entry => entry.interview.needs.has(need)),
  })

  named = counts.filter(it => it.to_distributors > 0 or it.to_listeners > 0)
  named.sorted_by(it => (-it.to_listeners, -it.to_distributors))
}

// Gives everyone who has asked households in the village, is on record there or has taken back a
// complaint there, in order of name.
fn workers(
  db: State,
  village_id: Str,
  entries: [Entry],
  on_record: [Posting],
  lately: Heard,
  reader_id: Str,
) -> List<Worker> {
  proved require identical(entries, plainly.interviews_in(db, village_id))
  proved require findings.is_heard_lately(db, village_id, lately)
  claim every worker in result { is_as_saved(db, village_id, worker) }
  claim misses_no_count(db, village_id, result)
  claim gives_own_gaps(db, village_id, result)

  ids = worker_ids(db, village_id, entries, on_record)
  listeners = lately.compare().independent
  found = ids.map(id => Worker {
    id,
    name: account.name_of(db.names, id),
    interviews: entries.count(entry => entry.worker_id == id),
    grounds: distributors.grounds_for(db, (village_id, id), entries),
    taken_back: db.taken_back.get((village_id, id))
      .map(it => ComplaintsTakenBack { count: it.count, last_day: survey.today(it.last_at) }),
    own_gap: own_gap(db, (village_id, id), lately, listeners),
    is_me: id == reader_id,
  })

  prove every worker in found { is_as_saved(db, village_id, worker) }

  // Nobody is missing, since each id has its row.
  prove every id in ids { found.any(it => it.id == id) }
  prove every entry in lately.to_distributors { entries.has(entry) }
  prove every entry in lately.to_distributors { ids.has(entry.worker_id) }
  prove gives_own_gaps(db, village_id, found)
  alphabetical.sorted(found, worker => worker.name)
}

fn worker_ids(db: State, village_id: Str, entries: [Entry], on_record: [Posting]) -> List<Text> {
  claim every entry in entries { result.has(entry.worker_id) }
  claim every id: Text {
    db.taken_back.row((village_id, id)) is none or result.has(id)
  }

  counted = db.taken_back.all().under(village_id).keys()
  recorded_ids = (on_record + counted).map(posting => copy posting.1)
  Set.of(entries.map(entry => copy entry.worker_id) + recorded_ids).keys()
}

fn own_gap(db: State, posting: Posting, lately: Heard, listeners: Tally) -> OwnGap? {
  proved require findings.is_heard_lately(db, posting.0, lately)
  proved require counting.adds_up(listeners, lately.to_listeners)
  claim is_own_gap(db, posting, result)

  // Nobody is singled out for aid that they didn't hand out, or on a few households' word.
  claim if result is not none { plainly.is_distributor(db, posting) }
  claim if result is some(:points(_)) { plainly.has_five_of_each(db, posting.0) }

  theirs = lately.by_distributor(posting.1)
  if theirs.interviews == 0 { return none }
  gap = comparison.compare(theirs, listeners).gap else return :too_few
  :points(gap)
}

// ## What the claims mean

spec fn is_as_saved(db: State, village_id: Text, worker: Worker) -> Bool {
  posting = (village_id, worker.id)
  worker.grounds == plainly.grounds_for(db, posting)
    and (worker.grounds.counts_as() is :distributor) == plainly.is_distributor(db, posting)
    and worker.taken_back?.count == db.taken_back.row(posting)?.count
    and worker.taken_back?.last_day
      == db.taken_back.row(posting).map(it => time.date(it.last_at + 5h))
}

// Each is judged on its own interviews, and only an empty one before the first delivery is missing.
spec fn lists_rounds(db: State, village_id: Text, shown: [RoundReport]) -> Bool {
  (every it in shown {
    findings.is_judged_alone(db, village_id, it.round, it.comparison)
  })
    and every round: Round {
      not plainly.is_round(db, village_id, round)
        or shown.any(it => it.round == round)
        or (round.delivery is none
          and round.next_delivery is not none
          and plainly.heard_during(db, village_id, round, :distributor).size == 0
          and plainly.heard_during(db, village_id, round, :independent).size == 0)
    }
}

// Every distributor with interviews in the latest round is shown, and each row's gap is right.
spec fn gives_own_gaps(db: State, village_id: Text, shown: [Worker]) -> Bool {
  (every entry in plainly.heard_lately(db, village_id, :distributor) {
    shown.any(it => it.id == entry.worker_id)
  }) and every worker in shown { is_own_gap(db, (village_id, worker.id), worker.own_gap) }
}

spec fn is_own_gap(db: State, posting: Posting, shown: OwnGap?) -> Bool {
  theirs = plainly.heard_lately(db, posting.0, :distributor).filter(it => it.worker_id == posting.1)
  to_listeners = plainly.heard_lately(db, posting.0, :independent)
  if theirs.size == 0 { return shown is none }
  if theirs.size < 5 or to_listeners.size < 5 { return shown is some(:too_few) }
  shown is some(:points(gap))
    and gap.enough
      == plainly.percent_yes(theirs, :enough) - plainly.percent_yes(to_listeners, :enough)
    and gap.fair == plainly.percent_yes(theirs, :fair) - plainly.percent_yes(to_listeners, :fair)
}

spec fn misses_no_count(db: State, village_id: Text, shown: [Worker]) -> Bool {
  every worker_id: Text {
    db.taken_back.row((village_id, worker_id)) is none or shown.any(it => it.id == worker_id)
  }
}
