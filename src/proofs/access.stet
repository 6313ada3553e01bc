// Shows that looking interviews up by an index gives the same list as reading all of them would.
part of access

spec fn entry_at(db: State, id: Text) -> Entry {
  plainly.opened(id, db.interviews.row(id) else never)
}

// Both lists are in order of id, and have the same members.
proof fn index_misses_nothing(db: State, ids: [Text], has_key: fn(Entry) -> Bool) {
  require ids.strictly_sorted((a, b) => a < b)
  require every id: Text {
    ids.has(id) == (db.interviews.row(id) is some(stored) and has_key(plainly.opened(id, stored)))
  }

  claim identical(ids.map(id => entry_at(db, id))[..], plainly.interviews(db).filter(has_key)[..])

  spec found = ids.map(id => entry_at(db, id))
  spec wanted = plainly.interviews(db).filter(has_key)
  prove found.strictly_sorted((a, b) => a.id < b.id)
  prove plainly.interviews(db).strictly_sorted((a, b) => a.id < b.id)
  prove wanted.strictly_sorted((a, b) => a.id < b.id)
  prove every entry in found { plainly.interviews(db).has(entry) }
  prove every entry in found { wanted.has(entry) }
  prove every entry in wanted {
    ids.has(entry.id) and identical(entry, entry_at(db, entry.id))
  }

  prove every entry in wanted { found.has(entry) }
  same_members_sorted(found, wanted, (a, b) => a.id < b.id)
}
