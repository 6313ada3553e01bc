// What the server saves, and the rules that every change has to follow. Rows are held in memory,
// and each change is synced to a log on disk before the reply is sent.
import time
import unicode
import server/members
import server/private_rows { Private }
import server/saved_state
import server/store
import ../share/survey { Answer, Asker, Need }
import ./roles { Role }

// A form shows the message that follows each `where`.
pub type UserName = Text
  where not it.is_blank() and it.char_count() <= 100, "Enter a name of up to 100 characters."

pub type PlaceName = Text
  where not it.is_blank() and it.char_count() <= 80, "Enter a name of up to 80 characters."

pub data Village { name: PlaceName, district: PlaceName }

// A village that was listed twice would have its interviews split, and might never reach five.
pub fn Village.place(self) -> (Text, Text) {
  (unicode.name_key(@district), unicode.name_key(@name))
}

pub data VillageIndexes { place: store.Index<(Text, Text)> }

pub VillageIndexes is store.Indexes<Text, Village> {
  fn add_keys(edit self, _id: Text, village: Village) { @place.add_unique(village.place()) }
}

// One household's answers. `asker` is what the worker said of themselves.
pub data Interview {
  village_id: Text,
  date: time.Date,
  asker: Asker,
  enough: Answer,
  fair: Answer,
  needs: List<Need>,
  entered_at: Moment,
}

pub data InterviewIndexes { worker: store.Index<Text>, village: store.Index<Text> }

pub InterviewIndexes is store.Indexes<Text, Private<Interview>> {
  fn add_keys(edit self, _id: Text, stored: Private<Interview>) {
    @worker.add(stored.owner)
    @village.add(stored.read_for_index(@village).village_id)
  }
}

// A village's id, and the id of a worker who goes there.
pub type Posting = (Text, Text)

pub type State {
  pub names: store.Table<Text, UserName> = store.Table(),  // by user id
  pub villages: store.Table<Text, Village, store.InMemory, VillageIndexes> = store.Table(),

  // Each is owned by the worker who entered it. access.stet says who may look inside.
  pub interviews: store.Table<Text, Private<Interview>, store.InMemory, InterviewIndexes> =
    store.Table(),

  // Those whom a coordinator has listed as handing out aid, and when.
  pub distributors: store.Table<Posting, Moment> = store.Table(),
}

pub State is store.Tables

pub const database = saved_state.Database<State>.new()

// Users sign in with an email address that they've shown is theirs. Their session is in a cookie.
pub const store_options: saved_state.Options = saved_state.Options {
  members: members.Options {
    token_transport: :cookie,
    names: :confirmed_emails,
    top_role: Role.coordinator.rank(),  // so that one who leaves can be removed by another
  },
}

pub State is saved_state.Stored {
  keeps_members = true
  keeps_jobs = true
  staff_role = Role.coordinator.rank()

  // This runs after every change, and nothing is saved if a rule is broken. A `proved require`
  // line has `stet prove` show that no mutation can break the rule above it.
  fn rules(before: State, after: State, edit tx: saved_state.Tx) {
    State { names, villages, interviews, distributors } = after
    is_coordinator = tx.role >= Role.coordinator.rank()

    only_own_name = names.all_changes(before.names, (user_id, _, _) => user_id == tx.user_id)
    tx.guard_rule("only a coordinator sets someone else's name", only_own_name or is_coordinator)

    villages_are_managed = villages.all_changes(before.villages, (_, _, _) => is_coordinator)
    kept_villages = tx.keeps_rule("only a coordinator changes the villages", villages_are_managed)
    proved require kept_villages

    lists_are_managed = distributors.all_changes(before.distributors, (_, _, _) => is_coordinator)
    kept_lists = tx.keeps_rule("only a coordinator lists distributors", lists_are_managed)
    proved require kept_lists

    only_own_interviews = interviews.all_old_rows(before.interviews, row => row.owner == tx.user_id)
      and interviews.all_new_values(before.interviews, row => row.owner, id => id == tx.user_id)
    kept_own = tx.keeps_rule("an interview is only ever changed by its worker", only_own_interviews)
    proved require kept_own

    are_dated_by_today = interviews.all_new_values(
      before.interviews,
      row => row.read(private_rows.read_as(row.owner))?.date,
      dated => dated is some(date) and date <= survey.today(tx.now),
    )
    tx.guard_rule("no interview is dated after today", are_dated_by_today)
  }

  // These are true of all the rows, so a new release also tests them on the rows that it finds.
  fn invariants(before: State, after: State, edit checks: saved_state.Checks) {
    State { villages, interviews, .. } = after

    are_of_villages = interviews.all_new_values(
      before.interviews,
      row => row.read(private_rows.read_as(row.owner))?.village_id,
      village_id => village_id is some(id) and villages.has(id),
    )
    checks.guard_rule("an interview is of a village on the list", are_of_villages)

    none_are_stranded = villages.all_changes(before.villages, (id, _, _) => {
      villages.has(id) or interviews.count_by(it => it.village, id) == 0
    })

    checks.guard_rule("a village that has interviews stays on the list", none_are_stranded)
  }
}
