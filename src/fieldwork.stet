// A worker's own progress. Even for a coordinator, it has only what they've done themselves.
import server/backend { Now, User }
import ../share/survey { Asker }
import ./access
import ./counting
import ./state { State }
import ./visits { OpenVisit }

// A village where the worker has entered interviews, or is on record as a distributor.
pub data Place { village_id: Text, interviews: Int, counts_as: Asker }

pub data Fieldwork { visits: List<OpenVisit>, places: List<Place>, today: Int, in_all: Int }

export query mine(user: User, db: State, now: Now) -> Fieldwork {
  viewer = access.viewer(user)
  entries = access.own_entries(db, viewer)
  on_record = access.on_record(db, viewer).filter(posting => posting.1 == user.id)
  distributors = counting.find_distributors(entries, on_record)
  postings = Set.of(entries.map(entry => entry.posting()) + on_record).keys()
  Fieldwork {
    visits: visits.still_open(db, viewer).filter(visit => visit.worker_id == user.id),
    places: postings.map(posting => Place {
      village_id: posting.0,
      interviews: entries.count(entry => entry.interview.village_id == posting.0),
      counts_as: if distributors.has(posting) { :distributor } else { :independent },
    }),
    today: entries.count(entry => entry.interview.date == survey.today(now)),
    in_all: entries.size,
  }
}
