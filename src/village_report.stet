// All that a coordinator sees of one village.
import time
import server/backend { Staff }
import ../share/survey { Asker, Need }
import ./access { Entry }
import ./account
import ./alphabetical
import ./counting
import ./findings { VillageFinding }
import ./plainly
import ./state { Posting, State }
import ./villages

pub data NeedCount { key need: Need, to_distributors: Int, to_listeners: Int }

// Why a worker counts as one kind or the other. Their own word comes before the list.
pub type Standing = independent | said_so | retracted | listed

pub data Worker { key id: Text, name: Text, interviews: Int, standing: Standing }

pub data VillageReport {
  found: VillageFinding,
  needs: List<NeedCount>,
  workers: List<Worker>,
  last_independent: time.Date?,
}

export query get(staff: Staff, db: State, id: Text) -> VillageReport {
  claim succeeds == (db.villages.row(id) is not none)
  claim if succeeds {
    result.found.village.id == id and findings.is_right(db, result.found)
  }

  claim if succeeds {
    every worker in result.workers {
      (worker.standing is :independent) == not plainly.is_distributor(db, (id, worker.id))
    }
  }

  viewer = access.staff_viewer(staff)
  found = findings.finding_for(db, viewer, villages.listed(id, villages.saved(db, id)))
  entries = access.entries_in(db, viewer, id)
  on_record = access.on_record_in(db, viewer, id)
  to_distributors = counting.heard_by(:distributor, id, entries, on_record)
  to_listeners = counting.heard_by(:independent, id, entries, on_record)
  VillageReport {
    found,
    needs: count_needs(to_distributors, to_listeners),
    workers: workers(db, id, entries, on_record),
    last_independent: to_listeners.map(entry => entry.interview.date).max(),
  }
}

// Gives the needs that anyone named, starting with those that independent listeners heard most.
fn count_needs(to_distributors: [Entry], to_listeners: [Entry]) -> List<NeedCount> {
  counts = Need.all.map(need => NeedCount {
    need,
    to_distributors: to_distributors.count(entry => entry.interview.needs.has(need)),
    to_listeners: to_listeners.count(entry => entry.interview.needs.has(need)),
  })

  named = counts.filter(it => it.to_distributors > 0 or it.to_listeners > 0)
  named.sorted_by(it => (-it.to_listeners, -it.to_distributors))
}

// Gives everyone who has asked households in the village or is on record there, in order of name.
fn workers(db: State, village_id: Str, entries: [Entry], on_record: [Posting]) -> List<Worker> {
  proved require identical(entries, plainly.interviews_in(db, village_id))
  claim every worker in result {
    (worker.standing is :independent) == not plainly.is_distributor(db, (village_id, worker.id))
  }

  recorded_ids = on_record.map(posting => copy posting.1)
  ids = Set.of(entries.map(entry => copy entry.worker_id) + recorded_ids).keys()
  found = ids.map(id => {
    theirs = entries.filter(entry => entry.worker_id == id)
    said_so = theirs.any(entry => entry.interview.asker is :distributor)
    standing = standing_of(
      said_so,
      has_retracted: db.retractions.has((village_id, id)),
      is_listed: db.distributors.has((village_id, id)),
    )
    Worker { id, name: account.name_of(db.names, id), interviews: theirs.size, standing }
  })

  alphabetical.sorted(found, worker => worker.name)
}

table standing_of(said_so: Bool, has_retracted: Bool, is_listed: Bool) -> Standing {
  true  | _     | _     => :said_so
  false | true  | _     => :retracted
  false | false | true  => :listed
  false | false | false => :independent
}
