// Shows that two stores which look alike to a worker give the same lists of that worker's rows.
part of privacy

proof fn same_interviews(user: User, one: State, other: State) {
  require look_alike(user, one, other)
  claim identical(plainly.interviews_by(one, user.id), plainly.interviews_by(other, user.id))

  spec first = plainly.interviews_by(one, user.id)
  spec second = plainly.interviews_by(other, user.id)
  prove plainly.interviews(one).strictly_sorted((a, b) => a.id < b.id)
  prove plainly.interviews(other).strictly_sorted((a, b) => a.id < b.id)
  prove every entry in first {
    own_row(other, user.id, entry.id) is some(stored)
      and identical(entry, plainly.opened(entry.id, stored))
  }

  prove every entry in second {
    own_row(one, user.id, entry.id) is some(stored)
      and identical(entry, plainly.opened(entry.id, stored))
  }

  prove every entry in first { second.has(entry) }
  prove every entry in second { first.has(entry) }
  same_members_sorted(first, second, (a, b) => a.id < b.id)
}

proof fn same_postings<V: Copy + Owned>(
  worker_id: Str,
  one: store.Table<Posting, V>,
  other: store.Table<Posting, V>,
) {
  require every posting: Posting {
    posting.1 != worker_id or identical(one.row(posting), other.row(posting))
  }

  claim identical(plainly.postings_of(one, worker_id), plainly.postings_of(other, worker_id))

  spec first = plainly.postings_of(one, worker_id)
  spec second = plainly.postings_of(other, worker_id)
  prove one.entries().map(row => row.0).strictly_sorted((a, b) => a < b)
  prove other.entries().map(row => row.0).strictly_sorted((a, b) => a < b)
  prove every posting in first { second.has(posting) }
  prove every posting in second { first.has(posting) }
  same_members_sorted(first, second, (a, b) => a < b)
}

proof fn same_visit(user: User, one: State, other: State, village_id: Text) {
  require look_alike(user, one, other)
  claim plainly.is_distributor(one, (village_id, user.id))
    == plainly.is_distributor(other, (village_id, user.id))
  claim identical(
    visits.open_visit(one, (village_id, user.id)),
    visits.open_visit(other, (village_id, user.id)),
  )

  same_interviews(user, one, other)
}

proof fn same_visits(user: User, one: State, other: State) {
  require look_alike(user, one, other)
  claim identical(visits.open_visits(one, user.id), visits.open_visits(other, user.id))

  same_postings(user.id, one.visits, other.visits)
  prove every posting in plainly.postings_of(one.visits, user.id) {
    identical(visits.open_visit(one, posting), visits.open_visit(other, posting))
  } by {
    same_visit(user, one, other, posting.0)
  }
}
