// What scenes share, to set up a team and its villages and to read the results back. A helper that
// only one file needs stays in that file.
import calls { Edit, Seen }
import test_tabs { BrowserTab, css }
import time
import extra/data_table { Query }
import server/scenarios {
  Checkpoint, TestClient, anonymous, as_user, becomes_true, checkpoint, last_as_reply, move_clock,
  wait,
}
import ../share/comparison { Finding }
import ../share/grounds { Grounds }
import ../share/survey { Answer, Asker }
import ./account
import ./deliveries
import ./distributors
import ./interview_log { LogRow }
import ./interviews { Details }
import ./people
import ./reset
import ./roles { Role }
import ./village_report
import ./villages { ListedVillage, VillageDetails }
import ./visits

// ## Time

// A scene starts just after 14:00 on this Monday in Pakistan.
const first_day = "2027-03-01"

pub fn day(text: Str) -> time.Date { time.Date.parse(text) else panic("that's not a date") }

// The first midnight in Pakistan after a scene starts, which begins 2 March.
pub fn midnight() -> Moment {
  time.parse("2027-03-02T00:00:00+05:00") else panic("that's a time")
}

pub fn wait_until(moment: Moment) { wait(moment - Clock.now()) }

// A sleeping phone's clock moves on, but its timers don't.
pub fn sleep_until(moment: Moment) { move_clock(moment - Clock.now()) }

// ## People

// Signs in the coordinator whom the settings in `play` add.
pub fn coordinator() -> TestClient { signed_in("nadia") }

pub fn signed_in(name: Str) -> TestClient {
  signing_in = Server.account.sign_in(address_of(name), "a-password")
  as_user(name).with_login(anonymous().post_call(signing_in))
}

pub fn sign_in_by_form(tab: BrowserTab, name: Str, password: Str) {
  tab.type("Email", address_of(name))
  tab.type("Password", password)
  tab.click("Sign in")
}

// Returns someone who has accepted the coordinator's invitation, and their account's id.
pub fn invited(name: Str, role: Role = :field_worker) -> (TestClient, Text) {
  (nadia, since) = (coordinator(), checkpoint())
  id = invite(nadia, name, address_of(name), role)
  anonymous().send(Server.reset.set_password(mailed_code(name, since), "a-password"))
  (signed_in(name), id)
}

// Sends an invitation that nobody accepts, and returns the new account's id.
pub fn invite(by: TestClient, name: Str, email: Str, role: Role = :field_worker) -> Text {
  by.send(Server.people.invite(name, email, role))
  id_of(by, email)
}

pub fn id_of(staff: TestClient, email: Str) -> Text {
  staff.send(Server.people.list()).first_where(it => it.email == email)?.id else panic("not listed")
}

fn address_of(name: Str) -> Text { "{name.lower_ascii()}@example.com" }

// Returns the code in the newest mail to them, which starts with a link that ends in it.
pub fn mailed_code(name: Str, since: Checkpoint) -> Text {
  to_them: Text = "MAIL {address_of(name)}"
  expect becomes_true(20s, () => not since.outgoing_calls(to_them).is_empty())
  line = copy last_as_reply(since.outgoing_calls(to_them)).body.lines()[0]
  Text(line.cut('#').1 else line)
}

// ## What coordinators do

// Returns the new village's id.
pub fn add_village(by: TestClient, name: Str, district: Str = "Dadu") -> Text {
  by.send(Server.villages.add(VillageDetails { name, district }))
}

// The village as the list now has it.
pub fn village_named(reader: TestClient, name: Str) -> ListedVillage {
  copy (reader.send(Server.villages.list()).first_where(it => it.name == name)
    else panic("not listed"))
}

pub fn remove_village(by: TestClient, name: Str) {
  by.send(Server.villages.remove(Seen.of(village_named(by, name))))
}

pub fn deliver(by: TestClient, village_ids: List<Text>, date: Str) {
  by.send(Server.deliveries.record(village_ids, day(date)))
}

// `shown` is the finding that the village should then have.
pub fn remove_delivery(by: TestClient, village_id: Str, date: Str, shown: Finding) {
  by.send(Server.deliveries.remove(village_id, day(date), Seen.of(shown)))
}

pub fn ask_to_visit(by: TestClient, village_id: Str, worker_id: Str, due: Str = "2027-03-05") {
  by.send(Server.visits.ask(village_id, worker_id, day(due)))
}

// Takes someone off the list, as from a page that's up to date.
pub fn unlist(by: TestClient, village_id: Str, worker_id: Str) {
  workers = copy coordinator().send(Server.village_report.get(village_id)).workers
  shown = workers.first_where(it => it.id == worker_id)?.grounds
    else Grounds { says_so: false, retracted_at: none, listed_at: none }
  by.send(Server.distributors.remove(village_id, worker_id, Seen.of(shown)))
}

// ## Interviews

// An interview, by default on the day that a scene starts.
pub fn answers(
  village_id: Str,
  asker: Asker,
  enough: Answer = :yes,
  fair: Answer = :yes,
  on: Str = first_day,
) -> Details {
  Details { village_id: Text(village_id), date: day(on), asker, enough, fair }
}

// Returns the new interview's id.
pub fn enter(worker: TestClient, details: Details) -> Text {
  worker.send(Server.interviews.add(details))
}

pub fn correct_to(worker: TestClient, id: Str, details: Details) {
  seen = worker.send(Server.interviews.own(id))
  _ = worker.send(Server.interviews.correct(id, Edit.of(seen.details, details)))
}

pub fn delete_interview(worker: TestClient, id: Str) {
  worker.send(Server.interviews.delete(Seen.of(worker.send(Server.interviews.own(id)))))
}

// Enters a household for each word, whose two letters are its answers. "yn" is enough, but not
// fair.
pub fn hear(
  worker: TestClient,
  village_id: Str,
  asker: Asker,
  households: Str,
  on: Str = first_day,
) {
  for word in households.split(' ') {
    _ = enter(worker, answers(village_id, asker, answer(word[0]), answer(word[1]), on: on))
  }
}

table answer(letter: u8) -> Answer {
  'y'  => :yes
  'p'  => :partly
  else => :no
}

pub const five_yeses = "yy yy yy yy yy"
pub const five_noes = "nn nn nn nn nn"

// Returns the coordinator, after Asif has handed out aid and Bina has listened in these villages.
pub fn surveyed(plan: [(Str, Str, Str)]) -> TestClient {
  (nadia, (asif, _), (bina, _)) = (coordinator(), invited("Asif"), invited("Bina"))
  for (name, to_asif, to_bina) in plan {
    village = add_village(nadia, name, if name.starts_with("Goth") { "Dadu" } else { "Qambar" })
    if not to_asif.is_empty() { hear(asif, village, :distributor, to_asif) }
    if not to_bina.is_empty() { hear(bina, village, :independent, to_bina) }
  }

  nadia
}

// ## Reading back

pub fn rows_for(reader: TestClient) -> List<LogRow> {
  copy reader.send(Server.interview_log.page(Query {})).rows
}

// The spreadsheet, without the quotes that its writer may put around any cell.
pub fn sheet_lines(nadia: TestClient) -> List<Text> {
  nadia.get("/findings.csv").body.replace(`"`, "").lines().map(it => Text(it))
}

// The first village's row in it.
pub fn sheet_row(nadia: TestClient) -> Text { copy sheet_lines(nadia)[1] }

// The text of each row of a table, with a bar between the cells that have any.
pub fn table_rows(tab: BrowserTab) -> List<Text> {
  rows = tab.texts(css("tbody td")).chunks(tab.count(css("thead th"))).list()
  rows.map(cells => cells.filter(cell => not cell.is_empty()).join(" | "))
}

pub fn style_of(tab: BrowserTab, selector: Str) -> Text {
  (tab.attribute(css(selector), "style") else "").replace(" ", "").replace(";", "")
}
