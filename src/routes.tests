// Plays generated steps on the real server and on plain lists, and compares what each person is
// sent. The model is written from README.md and NOTES.md, and calls none of the server's code.
import calls { Edit, Seen }
import extra/data_table { Query }
import server/scenarios { TestClient, kill, start, wait }
import ../share/comparison { Finding }
import ../share/survey { Answer, Asker, Question }
import ./account { coordinator }
import ./distributors { unlist }
import ./interviews { Details, answers, day, enter }
import ./main { play }
import ./people { invited }
import ./villages { add_village }

type Person = asif | bina | nadia  // Nadia is the coordinator.
type Place = goth | miro
data Said { place: Place, asker: Asker, enough: Answer, fair: Answer, is_from_paper: Bool = false }

// A correction or a deletion is of that person's oldest interview.
type Step =
  | enter_one(Person, Said)
  | enter_five(Person, Said)
  | correct(Person, Said)
  | delete(Person)
  | list(Person, Place)
  | unlist(Person, Place)
  | ask(Person, Place)
  | call_off(Person, Place)
  | crash

type Steps = List<Step> where it.size <= 14

// ## The model
// Time is counted in steps, which are all on one day. An interview from paper is dated the day
// before.

data Heard { id: Text, person: Person, said: Said, at: Int }

type Model {
  heard: List<Heard> = [],
  marked: Set<(Person, Place)> = Set(),  // listed, or took back that they handed out aid
  asked_at: Map<(Person, Place), Int> = Map(),
  taken_back: List<(Person, Place)> = [],  // once for each complaint
}

fn Model.kind(self, person: Person, place: Place) -> Asker {
  says_so = @heard.any(
    it => it.person == person and it.said.place == place and it.said.asker is :distributor
  )
  if says_so or @marked.has((person, place)) { :distributor } else { :independent }
}

fn Model.answers_to(self, kind: Asker, place: Place) -> List<Said> {
  here = @heard.filter(it => it.said.place == place and @kind(it.person, place) == kind)
  here.map(it => it.said)
}

fn shares_of_yes(households: [Said]) -> List<F64> {
  yeses = [households.count(it => it.enough is :yes), households.count(it => it.fair is :yes)]
  yeses.map(yes => F64(100 * yes) / F64(households.size))
}

fn complaints_in(said: Said) -> List<Question> {
  Question.all.filter(it => (if it is :enough { said.enough } else { said.fair }) is :no | :partly)
}

fn Model.finding(self, place: Place) -> Finding {
  (theirs, others) = (@answers_to(:distributor, place), @answers_to(:independent, place))
  if others.size < 5 { return :visit_needed }
  var gaps = List<F64>()
  if theirs.size >= 5 {
    for i in 0..2 {
      gaps.push(shares_of_yes(theirs)[i].round() - shares_of_yes(others)[i].round())
    }
  }

  if gaps.any(gap => gap >= 25.0) { return :polite }
  if shares_of_yes(others).any(share => share < 80.0) { return :unsatisfied }
  if gaps.any(gap => gap <= -25.0) { return :conflicting }
  complaints = [theirs.count(it => it.enough is not :yes), theirs.count(it => it.fair is not :yes)]
  if complaints.any(count => count >= 2 and count >= theirs.size - count) {
    :conflicting
  } else {
    :satisfied
  }
}

// How many households they've heard on their visit, or none if it isn't open.
fn Model.progress(self, person: Person, place: Place) -> Int? {
  since = try @asked_at.get((person, place))
  count = @heard.count(
    it => it.person == person
      and it.said.place == place
      and it.at > since
      and not it.said.is_from_paper
  )
  if count < 5 and @kind(person, place) is :independent { count } else { none }
}

// ## Taking a step in both

type Team { clients: List<TestClient>, user_ids: List<Text>, village_ids: List<Text> }

fn Team.details(self, said: Said) -> Details {
  todays = answers(@village_ids[Int(said.place)], said.asker, said.enough, said.fair)
  if said.is_from_paper { Details { ..todays, date: day("2027-02-28") } } else { todays }
}

fn Team.ids(self, person: Person, place: Place) -> (Text, Text) {
  (copy @village_ids[Int(place)], copy @user_ids[Int(person)])
}

fn take_step(team: Team, edit model: Model, step: Step, at: Int) {
  nadia = team.clients[Int(Person.nadia)]
  match step {
    :enter_one(person, said) | :enter_five(person, said) => {
      for _ in 0..(if step is :enter_five(_, _) { 5 } else { 1 }) {
        id = enter(team.clients[Int(person)], team.details(said))
        model.heard.push(Heard { id, person, said, at })
      }
    }
    :correct(person, said) => change_oldest(team, edit model, person, said)
    :delete(person) => change_oldest(team, edit model, person, none)
    :list(person, place) => {
      (village_id, user_id) = team.ids(person, place)
      nadia.send(Server.distributors.add(village_id, user_id))
      _ = model.marked.add((person, place))
    }
    :unlist(person, place) => {
      (village_id, user_id) = team.ids(person, place)
      if person is :nadia {
        expect unlist(nadia, village_id, user_id) fails e and e.kind is :forbidden
      } else {
        unlist(nadia, village_id, user_id)
        _ = model.marked.swap_remove((person, place))
      }
    }
    :ask(person, place) => {
      (village_id, user_id) = team.ids(person, place)
      asking = Server.visits.ask(village_id, user_id, day("2027-03-05"))
      if model.kind(person, place) is :distributor {
        expect nadia.send(asking) fails e and e.kind is :invalid
      } else {
        nadia.send(asking)
        if model.progress(person, place) is none { model.asked_at[(person, place)] = at }
      }
    }
    :call_off(person, place) => {
      (village_id, user_id) = team.ids(person, place)
      nadia.send(Server.visits.call_off(village_id, user_id))
      _ = model.asked_at.swap_remove((person, place))
    }
    :crash => {
      kill()
      start([])
    }
  }
}

// With no `corrected`, this deletes it.
fn change_oldest(team: Team, edit model: Model, person: Person, corrected: Said?) {
  index = model.heard.find_where(it => it.person == person) else return
  Heard { id, said, .. } = copy model.heard[index]
  client = team.clients[Int(person)]
  seen = client.send(Server.interviews.own(id))
  expect seen.details == team.details(said)
  if corrected is some(new) {
    _ = client.send(Server.interviews.correct(id, Edit.of(seen.details, team.details(new))))
    model.heard[index].said = new
  } else {
    client.send(Server.interviews.delete(Seen.of(seen)))
    _ = model.heard.remove(index)
  }

  still_says_so = corrected is some(new) and new.asker is :distributor and new.place == said.place
  if said.asker is :distributor and not still_says_so { _ = model.marked.add((person, said.place)) }

  left_there = if corrected is some(new) and new.place == said.place {
    complaints_in(new)
  } else {
    []
  }

  if complaints_in(said).any(question => not left_there.has(question)) {
    model.taken_back.push((person, said.place))
  }
}

// ## Comparing

fn compare_village(team: Team, model: Model, place: Place) {
  (nadia, id) = (team.clients[Int(Person.nadia)], team.village_ids[Int(place)])
  report = nadia.send(Server.village_report.get(id))
  expect nadia.send(Server.findings.all())[Int(place)] == report.found
  expect report.found.comparison.finding == model.finding(place)
  expect report.found.taken_back == model.taken_back.count(it => it.1 == place)

  open_visits = nadia.send(Server.visits.all()).filter(it => it.village.id == id)
  for person in Person.all {
    user_id = team.user_ids[Int(person)]
    entered = model.heard.count(it => it.person == person and it.said.place == place)
    is_distributor = model.kind(person, place) is :distributor
    shown = report.workers.filter(it => it.id == user_id)
    taken_back = model.taken_back.count(it => it == (person, place))
    is_shown = entered > 0 or is_distributor or taken_back > 0
    expect shown.map(
      it => (it.interviews, it.grounds.counts_as() is :distributor, it.taken_back?.count else 0)
    ) == if is_shown { [(entered, is_distributor, taken_back)] } else { [] }
    expect open_visits.first_where(it => it.worker_id == user_id)?.heard
      == model.progress(person, place)
  }
}

fn compare_person(team: Team, model: Model, person: Person) {
  client = team.clients[Int(person)]
  readable = model.heard.filter(it => it.person == person or person is :nadia)
  log = client.send(Server.interview_log.page(Query { sort: "date", page_size: 100 }))
  expect log.rows
      .map(it => (copy it.id, it.counts_as, it.enough, it.fair, it.is_mine))
      .sorted_by(it => it.0[..])
    == readable
      .map(
        it => (
          copy it.id,
          model.kind(it.person, it.said.place),
          it.said.enough,
          it.said.fair,
          it.person == person,
        )
      )
      .sorted_by(it => it.0[..])

  own = model.heard.filter(it => it.person == person)
  work = client.send(Server.fieldwork.mine())
  expect work.in_all == own.size and work.today == own.count(it => not it.said.is_from_paper)
  for place in Place.all {
    (id, kind) = (team.village_ids[Int(place)], model.kind(person, place))
    entered = own.count(it => it.said.place == place)
    expect work.places.filter(it => it.village_id == id).map(it => (it.interviews, it.counts_as))
      == if entered > 0 or kind is :distributor { [(entered, kind)] } else { [] }
    expect work.visits.first_where(it => it.village.id == id)?.heard
      == model.progress(person, place)
  }
}

fn play_steps(steps: [Step]) {
  play(() => {
    (nadia, (asif, asif_id), (bina, bina_id)) = (coordinator(), invited("Asif"), invited("Bina"))
    nadia_id = nadia.send(Server.people.list()).first_where(it => not it.may_change)?.id else never
    village_ids = ["Goth Sono", "Miro Khan"].map(name => add_village(nadia, name))
    team = Team {
      clients: [asif, bina, nadia],
      user_ids: [asif_id, bina_id, nadia_id],
      village_ids,
    }

    var model = Model {}
    for at, step in steps {
      wait(1s)
      take_step(team, edit model, step, at)
      for place in Place.all { compare_village(team, model, place) }
      for person in Person.all { compare_person(team, model, person) }
    }
  })
}

test "the server agrees with plain lists" (steps: Steps) with scenarios {
  set_time_limit(5m)
  play_steps(steps)
}

// Generated steps seldom get this far with one village.
test "a village goes through every finding, and a visit that has ended opens again" with scenarios {
  praise = Said { place: :goth, asker: :independent, enough: :yes, fair: :yes }
  (complaint, handing_out) = (Said { ..praise, fair: :no }, Said { ..praise, asker: :distributor })
  play_steps([
    :ask(:bina, :goth),
    :enter_five(:bina, praise),  // satisfied, and her visit is done
    :enter_five(:asif, Said { ..handing_out, enough: :partly }),  // conflicting
    :delete(:asif),  // still conflicting, with no gap
    :enter_one(:asif, Said { ..handing_out, enough: :partly }),
    :delete(:bina),  // a visit is needed, and hers is open again
    :list(:bina, :goth),
    :unlist(:bina, :goth),
    :enter_five(:nadia, complaint),  // polite
    :delete(:asif),                  // not satisfied
    :crash,
    :correct(:bina, handing_out),
    :correct(:bina, praise),
    :ask(:bina, :goth),
    :unlist(:bina, :goth),
    :call_off(:bina, :goth),
  ])
}

test "a visit waits for interviews that are both entered and dated after the asking"
    with scenarios {
  praise = Said { place: :goth, asker: :independent, enough: :yes, fair: :yes }
  from_paper = Said { ..praise, is_from_paper: true }
  play_steps([
    :ask(:bina, :goth),
    :enter_five(:bina, from_paper),
    :ask(:bina, :goth),
    :correct(:bina, praise),  // 1 of 5
    :enter_five(:asif, from_paper),
    :ask(:asif, :goth),
    :correct(:asif, praise),  // still 0 of 5, since it was entered before the asking
  ])
}
