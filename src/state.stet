// What the server saves, and the rules that every change has to follow. Rows are held in memory,
// and each change is synced to a log on disk before the reply is sent.
import unicode
import server/members
import server/saved_state
import server/store
import ./roles { Role }

// A form shows the message that follows each `where`.
pub type UserName = Text
  where not it.is_blank() and it.char_count() <= 100, "Enter a name of up to 100 characters."

pub type PlaceName = Text
  where not it.is_blank() and it.char_count() <= 80, "Enter a name of up to 80 characters."

pub data Village { name: PlaceName, district: PlaceName }

// A village that was listed twice would have its interviews split, and might never reach five.
pub fn Village.place(self) -> (Text, Text) {
  (unicode.name_key(@district), unicode.name_key(@name))
}

pub data VillageIndexes { place: store.Index<(Text, Text)> }

pub VillageIndexes is store.Indexes<Text, Village> {
  fn add_keys(edit self, _id: Text, village: Village) { @place.add_unique(village.place()) }
}

pub type State {
  pub names: store.Table<Text, UserName> = store.Table(),  // by user id
  pub villages: store.Table<Text, Village, store.InMemory, VillageIndexes> = store.Table(),
}

pub State is store.Tables

pub const database = saved_state.Database<State>.new()

// Users sign in with an email address that they've shown is theirs. Their session is in a cookie.
pub const store_options: saved_state.Options = saved_state.Options {
  members: members.Options {
    token_transport: :cookie,
    names: :confirmed_emails,
    top_role: Role.coordinator.rank(),  // so that one who leaves can be removed by another
  },
}

pub State is saved_state.Stored {
  keeps_members = true
  keeps_jobs = true
  staff_role = Role.coordinator.rank()

  // This runs after every change, and nothing is saved if a rule is broken. A `proved require`
  // line has `stet prove` show that no mutation can break the rule above it.
  fn rules(before: State, after: State, edit tx: saved_state.Tx) {
    State { names, villages } = after
    is_coordinator = tx.role >= Role.coordinator.rank()

    only_own_name = names.all_changes(before.names, (user_id, _, _) => user_id == tx.user_id)
    tx.guard_rule("only a coordinator sets someone else's name", only_own_name or is_coordinator)

    villages_are_managed = villages.all_changes(before.villages, (_, _, _) => is_coordinator)
    kept_villages = tx.keeps_rule("only a coordinator changes the villages", villages_are_managed)
    proved require kept_villages
  }
}
