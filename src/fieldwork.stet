// A worker's own progress. Even for a coordinator, it has only what they've done themselves.
import time
import server/backend { Now, User }
import ../share/survey { Asker }
import ./access { Entry }
import ./counting
import ./state { Posting, State }
import ./visits { OpenVisit }

// A village where the worker has entered interviews, or is on record as a distributor.
pub data Place { village_id: Text, interviews: Int, counts_as: Asker }

pub data Fieldwork { visits: List<OpenVisit>, places: List<Place>, today: Int, in_all: Int }

export query mine(user: User, db: State, now: Now) -> Fieldwork {
  viewer = access.viewer(user)
  add_up(
    access.own_entries(db, viewer),
    access.on_record(db, viewer).filter(posting => posting.1 == user.id),
    visits.still_open(db, viewer).filter(visit => visit.worker_id == user.id),
    survey.today(now),
  )
}

fn add_up(
  entries: [Entry],
  on_record: [Posting],
  take open_visits: List<OpenVisit>,
  today: time.Date,
) -> Fieldwork {
  distributors = counting.find_distributors(entries, on_record)
  postings = Set.of(entries.map(entry => entry.posting()) + on_record).keys()
  Fieldwork {
    visits: open_visits,
    places: postings.map(posting => Place {
      village_id: posting.0,
      interviews: entries.count(entry => entry.interview.village_id == posting.0),
      counts_as: if distributors.has(posting) { :distributor } else { :independent },
    }),
    today: entries.count(entry => entry.interview.date == today),
    in_all: entries.size,
  }
}
