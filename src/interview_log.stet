// The interviews that someone may read, a page at a time.
import calls
import fields
import text_search
import time
import extra/data_table { Query, ServerPage }
import server/backend { User }
import ../share/places
import ../share/survey { Answer, Asker, Need }
import ./access { Entry, Viewer }
import ./account
import ./alphabetical
import ./counting
import ./plainly
import ./roles { Role }
import ./state { Names, Posting, State, Villages }

// `counts_as` may differ from what the worker said in this one interview.
pub data LogRow {
  id: Text,
  date: time.Date,
  village_id: Text,
  village: Text,
  district: Text,
  worker: Text,
  counts_as: Asker,
  enough: Answer,
  fair: Answer,
  needs: List<Need>,
  is_mine: Bool,
}

pub LogRow is fields.Fields

export query page(user: User, db: State, query: Query) -> ServerPage<LogRow> {
  spec readable = if user.role >= Role.coordinator.rank() {
    plainly.interviews(db)
  } else {
    plainly.interviews_by(db, user.id)
  }

  claim succeeds == is_short(query, db.villages.size())
  claim if asks_for_all(query) and query.sort.size <= 1_000 { succeeds }
  claim if succeeds and asks_for_all(query) { result.total == readable.size }

  if not is_short(query, db.villages.size()) { fail calls.invalid("That search is too long.") }
  query.page_of(chosen(all_rows(db, access.viewer(user)), query, db.villages.size()))
}

// Reading a query can take time that grows with its square. This leaves room to tick every village,
// and to search for the longest names.
fn is_short(query: Query, village_count: Int) -> Bool {
  query.search.size <= 1_000
    and query.sort.size <= 1_000
    and query.filter.bytes.count(byte => byte == ',') - 100 <= village_count
}

fn all_rows(db: State, viewer: Viewer) -> List<LogRow> {
  spec readable = if viewer.is_coordinator {
    plainly.interviews(db)
  } else {
    plainly.interviews_by(db, viewer.id)
  }

  claim result.size == readable.size
  claim every entry in readable {
    any row in result {
      shows(row, entry)
        and (row.counts_as is :distributor)
          == plainly.is_distributor(db, (entry.interview.village_id, entry.worker_id))
    }
  }

  to_rows(
    access.entries(db, viewer),
    access.on_record(db, viewer),
    db.villages,
    db.names,
    viewer.id,
  )
}

// This isn't handed the saved interviews, so it can't give away one that isn't in `entries`.
fn to_rows(
  take entries: List<Entry>,
  on_record: [Posting],
  villages: Villages,
  names: Names,
  reader_id: Str,
) -> List<LogRow> {
  claim result.size == (old entries).size
  claim every entry in old entries {
    any row in result {
      shows(row, entry)
        and (row.counts_as is :distributor) == counting.handed_out_aid(
          (entry.interview.village_id, entry.worker_id),
          old entries,
          on_record,
        )
    }
  }

  distributors = counting.find_distributors(entries, on_record)

  // Sorts are stable, so this is also the order within a day, a village or a worker.
  entries.sort_by(entry => entry.interview.entered_at)
  entries.map(entry => {
    to_row(
      villages,
      names,
      entry,
      counting.counts_as(entry, distributors),
      is_mine: entry.worker_id == reader_id,
    )
  })
}

fn chosen(take rows: List<LogRow>, query: Query, village_count: Int) -> List<LogRow> {
  proved require is_short(query, village_count)
  claim if asks_for_all(query) { is_permutation(result, old rows) }

  keep_matching(edit rows, query)
  put_in_order(edit rows, query.order("-date"))
  rows
}

fn to_row(
  villages: Villages,
  names: Names,
  entry: Entry,
  counts_as: Asker,
  is_mine: Bool,
) -> LogRow {
  interview = entry.interview
  village = villages.get(interview.village_id) else panic("an invariant keeps it on the list")
  LogRow {
    id: entry.id,
    date: interview.date,
    village_id: interview.village_id,
    village: village.name,
    district: village.district,
    worker: account.name_of(names, entry.worker_id),
    counts_as,
    enough: interview.enough,
    fair: interview.fair,
    needs: interview.needs,
    is_mine,
  }
}

fn keep_matching(edit rows: List<LogRow>, query: Query) {
  claim if asks_for_all(query) { identical(rows, old rows) }

  words = query.search_words()
  if not words.is_empty() {
    rows.retain(row => {
      folded = text_search.fold("{row.village} {row.district} {row.worker}")
      words.all(word => folded.contains(word))
    })
  }

  keep_ticked(edit rows, query.filter_values("village"), row => row.village_id)
  keep_ticked(edit rows, query.filter_values("counts_as"), row => row.counts_as.name)
  keep_ticked(edit rows, query.filter_values("enough"), row => row.enough.name)
  keep_ticked(edit rows, query.filter_values("fair"), row => row.fair.name)
}

fn keep_ticked(edit rows: List<LogRow>, ticked: [Text], value_of: fn(LogRow) -> Text) {
  wanted = Set.of(ticked)
  if not ticked.is_empty() { rows.retain(row => wanted.has(value_of(row))) }
}

fn put_in_order(edit rows: List<LogRow>, order: data_table.Sort) {
  claim is_permutation(rows, old rows)

  match order.field {
    "village" =>
      rows = alphabetical.sorted(rows, row => places.full_name(row.village, row.district))
    "worker" => rows = alphabetical.sorted(rows, row => row.worker)
    "counts_as" => rows.sort_by(row => Int(row.counts_as))
    "enough" => rows.sort_by(row => Int(row.enough))
    "fair" => rows.sort_by(row => Int(row.fair))
    else => rows.sort_by(row => row.date.day_number())
  }

  if order.is_descending { rows.reverse() }
}

// ## What the claims mean

spec fn asks_for_all(query: Query) -> Bool { query.search.is_empty() and query.filter.is_empty() }

spec fn shows(row: LogRow, entry: Entry) -> Bool {
  saved = entry.interview
  (row.id, row.village_id, row.date, row.enough, row.fair, row.needs)
    == (entry.id, saved.village_id, saved.date, saved.enough, saved.fair, saved.needs)
}
