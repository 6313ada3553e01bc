// What scenes share, to set up a team and its villages and to read the results back. A helper that
// only one file needs stays in that file.
import calls { Edit, Seen }
import test_tabs { BrowserTab, css }
import time
import extra/data_table { Query }
import server/scenarios {
  Checkpoint, TestClient, anonymous, as_user, becomes_true, checkpoint, last_as_reply,
}
import ../share/comparison { Finding }
import ../share/grounds { Grounds }
import ../share/survey { Answer, Asker }
import ./account
import ./deliveries
import ./distributors
import ./interview_log { LogRow }
import ./interviews { Details }
import ./people
import ./reset
import ./roles { Role }
import ./village_report
import ./villages { VillageDetails }
import ./visits

pub fn day(text: Str) -> time.Date { time.Date.parse(text) else panic("that's not a date") }

// ## People

// Signs in the coordinator whom the settings in `play` add.
pub fn coordinator() -> TestClient { signed_in("nadia") }

pub fn signed_in(name: Str) -> TestClient {
  signing_in = Server.account.sign_in("{name.lower_ascii()}@example.com", "a-password")
  as_user(name).with_login(anonymous().post_call(signing_in))
}

pub fn sign_in_by_form(tab: BrowserTab, name: Str, password: Str) {
  tab.type("Email", "{name}@example.com")
  tab.type("Password", password)
  tab.click("Sign in")
}

// Returns someone whom the coordinator has invited, and their account's id.
pub fn invited(name: Str, role: Role = :field_worker) -> (TestClient, Text) {
  (nadia, since) = (coordinator(), checkpoint())
  nadia.send(Server.people.invite(name, "{name.lower_ascii()}@example.com", role))
  anonymous().send(Server.reset.set_password(mailed_code(name, since), "a-password"))
  (signed_in(name), id_of(nadia, name))
}

pub fn id_of(staff: TestClient, name: Str) -> Text {
  everyone = staff.send(Server.people.list())
  copy (everyone.first_where(it => it.email == "{name.lower_ascii()}@example.com")
    else panic("not listed")).id
}

// Returns the code in the newest mail to them, which starts with a link that ends in it.
pub fn mailed_code(name: Str, since: Checkpoint) -> Text {
  to_them: Text = "MAIL {name.lower_ascii()}@example.com"
  expect becomes_true(20s, () => not since.outgoing_calls(to_them).is_empty())
  line = copy last_as_reply(since.outgoing_calls(to_them)).body.lines()[0]
  Text(line.cut('#').1 else line)
}

// ## What coordinators do

// Returns the new village's id.
pub fn add_village(by: TestClient, name: Str, district: Str = "Dadu") -> Text {
  by.send(Server.villages.add(VillageDetails { name, district }))
}

pub fn deliver(by: TestClient, village_ids: List<Text>, date: Str) {
  by.send(Server.deliveries.record(village_ids, day(date)))
}

// `shown` is the finding that the village should then have.
pub fn remove_delivery(by: TestClient, village_id: Str, date: Str, shown: Finding) {
  by.send(Server.deliveries.remove(village_id, day(date), Seen.of(shown)))
}

pub fn ask_to_visit(by: TestClient, village_id: Str, worker_id: Str, due: Str = "2027-03-05") {
  by.send(Server.visits.ask(village_id, worker_id, day(due)))
}

// Takes someone off the list, as from a page that's up to date.
pub fn unlist(by: TestClient, village_id: Str, worker_id: Str) {
  workers = copy coordinator().send(Server.village_report.get(village_id)).workers
  shown = workers.first_where(it => it.id == worker_id)?.grounds
    else Grounds { says_so: false, retracted_at: none, listed_at: none }
  by.send(Server.distributors.remove(village_id, worker_id, Seen.of(shown)))
}

// ## Interviews

// An interview on the day that a scene starts.
pub fn answers(
  village_id: Str,
  asker: Asker,
  enough: Answer = :yes,
  fair: Answer = :yes,
) -> Details {
  Details { village_id: Text(village_id), date: day("2027-03-01"), asker, enough, fair }
}

// Returns the new interview's id.
pub fn enter(worker: TestClient, details: Details) -> Text {
  worker.send(Server.interviews.add(details))
}

pub fn correct_to(worker: TestClient, id: Str, details: Details) {
  seen = worker.send(Server.interviews.own(id))
  _ = worker.send(Server.interviews.correct(id, Edit.of(seen.details, details)))
}

pub fn delete_interview(worker: TestClient, id: Str) {
  worker.send(Server.interviews.delete(Seen.of(worker.send(Server.interviews.own(id)))))
}

// Enters a household for each word, whose two letters are its answers. "yn" is enough, but not
// fair.
pub fn hear(
  worker: TestClient,
  village_id: Str,
  asker: Asker,
  households: Str,
  on: Str = "2027-03-01",
) {
  for word in households.split(' ') {
    said = answers(village_id, asker, answer(word[0]), answer(word[1]))
    _ = enter(worker, Details { ..said, date: day(on) })
  }
}

table answer(letter: u8) -> Answer {
  'y'  => :yes
  'p'  => :partly
  else => :no
}

pub const five_yeses = "yy yy yy yy yy"
pub const five_noes = "nn nn nn nn nn"

// Returns the coordinator, after Asif has handed out aid and Bina has listened in these villages.
pub fn surveyed(plan: [(Str, Str, Str)]) -> TestClient {
  (nadia, (asif, _), (bina, _)) = (coordinator(), invited("Asif"), invited("Bina"))
  for (name, to_asif, to_bina) in plan {
    village = add_village(nadia, name, if name.starts_with("Goth") { "Dadu" } else { "Qambar" })
    if not to_asif.is_empty() { hear(asif, village, :distributor, to_asif) }
    if not to_bina.is_empty() { hear(bina, village, :independent, to_bina) }
  }

  nadia
}

// ## Reading back

pub fn rows_for(reader: TestClient) -> List<LogRow> {
  copy reader.send(Server.interview_log.page(Query {})).rows
}

// The first village's row in the spreadsheet.
pub fn sheet_row(nadia: TestClient) -> Text {
  copy nadia.get("/findings.csv").body.replace(`"`, "").lines()[1]
}

// The text of each row of a table, with a bar between the cells that have any.
pub fn table_rows(tab: BrowserTab) -> List<Text> {
  rows = tab.texts(css("tbody td")).chunks(tab.count(css("thead th"))).list()
  rows.map(cells => cells.filter(cell => not cell.is_empty()).join(" | "))
}

pub fn style_of(tab: BrowserTab, selector: Str) -> Text {
  (tab.attribute(css(selector), "style") else "").replace(" ", "").replace(";", "")
}
