// Plays generated steps on the real server and on plain lists, and compares what each person is
// sent. The model is written from README.md and NOTES.md, and calls none of the server's code.
import time
import extra/data_table { Query }
import server/scenarios { TestClient, kill, start, wait }
import ../share/comparison { Finding, Gap }
import ../share/survey { Answer, Asker, Question }
import ./helpers {
  add_village, answers, coordinator, correct_to, day, delete_interview, deliver, enter, invited,
  remove_delivery, unlist,
}
import ./interviews { Details }
import ./main { play }
import ./village_report { OwnGap, VillageReport }

type Person = asif | bina | nadia  // Nadia is the coordinator.
type Place = goth | miro
type DaysAgo = Int where 0 <= it <= 2
data Said { place: Place, asker: Asker, enough: Answer, fair: Answer, is_from_paper: Bool = false }

// A correction or a deletion is of that person's oldest interview. The delivery that's removed is
// the one that was recorded first.
type Step =
  | enter_one(Person, Said)
  | enter_five(Person, Said)
  | correct(Person, Said)
  | delete(Person)
  | list(Person, Place)
  | unlist(Person, Place)
  | ask(Person, Place)
  | call_off(Person, Place)
  | deliver(Place, days_ago: DaysAgo)
  | remove_delivery(Place)
  | next_day
  | crash

type Steps = List<Step> where it.size <= 14

// ## The model
// Time is counted in steps, and in days from the first. An interview from paper is dated the day
// before its step. A round is known by how many deliveries there had been, so the first is 0.

data Heard { id: Text, person: Person, said: Said, at: Int, day: Int }
data Asking { at: Int, day: Int }

type Model {
  heard: List<Heard> = [],
  marked: Set<(Person, Place)> = Set(),  // listed, or retracted that they handed out aid
  asked_at: Map<(Person, Place), Asking> = Map(),
  taken_back: List<(Person, Place)> = [],  // once for each complaint
  deliveries: List<(Place, Int)> = [],
  today: Int = 0,
}

fn Model.day_of(self, said: Said) -> Int {
  if said.is_from_paper { @today - 1 } else { @today }
}

fn Model.round(self, place: Place, day: Int) -> Int {
  @deliveries.count(it => it.0 == place and it.1 <= day)
}

fn Model.latest_round(self, place: Place) -> Int { @round(place, @today) }

fn Model.heard_in(self, place: Place, round: Int) -> List<Heard> {
  @heard.filter(it => it.said.place == place and @round(place, it.day) == round)
}

fn Model.kind(self, person: Person, place: Place) -> Asker {
  says_so = @heard.any(
    it => it.person == person and it.said.place == place and it.said.asker is :distributor
  )
  if says_so or @marked.has((person, place)) { :distributor } else { :independent }
}

fn Model.answers_to(self, kind: Asker, place: Place, round: Int) -> List<Said> {
  @heard_in(place, round).filter(it => @kind(it.person, place) == kind).map(it => it.said)
}

fn shares_of_yes(households: [Said]) -> List<F64> {
  yeses = [households.count(it => it.enough is :yes), households.count(it => it.fair is :yes)]
  yeses.map(yes => F64(100 * yes) / F64(households.size))
}

fn complaints_in(said: Said) -> List<Question> {
  Question.all.filter(it => (if it is :enough { said.enough } else { said.fair }) is :no | :partly)
}

fn Model.finding(self, place: Place, round: Int) -> Finding {
  (theirs, others) =
    (@answers_to(:distributor, place, round), @answers_to(:independent, place, round))
  if others.size < 5 { return :visit_needed }
  var gaps = List<F64>()
  if theirs.size >= 5 {
    for i in 0..2 {
      gaps.push(shares_of_yes(theirs)[i].round() - shares_of_yes(others)[i].round())
    }
  }

  if gaps.any(gap => gap >= 25.0) { return :polite }
  if shares_of_yes(others).any(share => share < 80.0) { return :unsatisfied }
  if gaps.any(gap => gap <= -25.0) { return :conflicting }
  complaints = [theirs.count(it => it.enough is not :yes), theirs.count(it => it.fair is not :yes)]
  if complaints.any(count => count >= 2 and count >= theirs.size - count) {
    :conflicting
  } else {
    :satisfied
  }
}

fn Model.own_gap(self, person: Person, place: Place) -> OwnGap? {
  latest = @latest_round(place)
  theirs = @heard_in(place, latest).filter(it => it.person == person).map(it => it.said)
  others = @answers_to(:independent, place, latest)
  if @kind(person, place) is :independent or theirs.is_empty() { return none }
  if theirs.size < 5 or others.size < 5 { return :too_few }
  gaps = List.filled_by(2, i => {
    (shares_of_yes(theirs)[i].round() - shares_of_yes(others)[i].round()).to_int() else never
  })

  :points(Gap { enough: gaps[0], fair: gaps[1] })
}

// How many households they've heard on their visit, or none if it isn't open.
fn Model.progress(self, person: Person, place: Place) -> Int? {
  since = try @asked_at.get((person, place))
  counts = List.filled_by(@latest_round(place) + 1, round => {
    @heard_in(place, round)
      .count(it => it.person == person and it.at > since.at and it.day >= since.day)
  })

  if counts.any(count => count >= 5) or @kind(person, place) is :distributor { return none }
  counts[@latest_round(place)]
}

// ## Taking a step in both

type Team { clients: List<TestClient>, user_ids: List<Text>, village_ids: List<Text> }

fn date_of(days_on: Int) -> time.Date { day("2027-03-01").plus_days(days_on) else never }

fn Team.details(self, said: Said, days_on: Int) -> Details {
  village_id = @village_ids[Int(said.place)]
  answers(village_id, said.asker, said.enough, said.fair, on: "{date_of(days_on)}")
}

fn Team.ids(self, person: Person, place: Place) -> (Text, Text) {
  (copy @village_ids[Int(place)], copy @user_ids[Int(person)])
}

fn take_step(team: Team, edit model: Model, step: Step, at: Int) {
  nadia = team.clients[Int(Person.nadia)]
  match step {
    :enter_one(person, said) | :enter_five(person, said) => {
      for _ in 0..(if step is :enter_five(_, _) { 5 } else { 1 }) {
        id = enter(team.clients[Int(person)], team.details(said, model.day_of(said)))
        model.heard.push(Heard { id, person, said, at, day: model.day_of(said) })
      }
    }
    :correct(person, said) => change_oldest(team, edit model, person, said)
    :delete(person) => change_oldest(team, edit model, person, none)
    :list(person, place) => {
      (village_id, user_id) = team.ids(person, place)
      nadia.send(Server.distributors.add(village_id, user_id))
      _ = model.marked.add((person, place))
    }
    :unlist(person, place) => {
      (village_id, user_id) = team.ids(person, place)
      if person is :nadia {
        expect unlist(nadia, village_id, user_id) fails e and e.kind is :forbidden
      } else {
        unlist(nadia, village_id, user_id)
        _ = model.marked.swap_remove((person, place))
      }
    }
    :ask(person, place) => {
      (village_id, user_id) = team.ids(person, place)
      asking = Server.visits.ask(village_id, user_id, date_of(model.today + 4))
      if model.kind(person, place) is :distributor {
        expect nadia.send(asking) fails e and e.kind is :invalid
      } else {
        nadia.send(asking)
        if model.progress(person, place) is none {
          model.asked_at[(person, place)] = Asking { at, day: model.today }
        }
      }
    }
    :call_off(person, place) => {
      (village_id, user_id) = team.ids(person, place)
      nadia.send(Server.visits.call_off(village_id, user_id))
      _ = model.asked_at.swap_remove((person, place))
    }
    :deliver(place, days_ago) => {
      delivery = (place, model.today - days_ago)
      nadia.send(Server.deliveries.record([team.village_ids[Int(place)]], date_of(delivery.1)))
      if not model.deliveries.has(delivery) { model.deliveries.push(delivery) }
    }
    :remove_delivery(place) => {
      index = model.deliveries.find_where(it => it.0 == place) else return
      (_, delivered) = model.deliveries.remove(index)
      finding = model.finding(place, model.latest_round(place))
      remove_delivery(nadia, team.village_ids[Int(place)], "{date_of(delivered)}", finding)
    }
    :next_day => {
      wait(24h)
      model.today += 1
    }
    :crash => {
      kill()
      start([])
    }
  }
}

// With no `corrected`, this deletes it.
fn change_oldest(team: Team, edit model: Model, person: Person, corrected: Said?) {
  index = model.heard.find_where(it => it.person == person) else return
  Heard { id, said, day: dated, .. } = copy model.heard[index]
  client = team.clients[Int(person)]
  expect client.send(Server.interviews.own(id)).details == team.details(said, dated)
  if corrected is some(new) {
    correct_to(client, id, team.details(new, model.day_of(new)))
    model.heard[index].said = new
    model.heard[index].day = model.day_of(new)
  } else {
    delete_interview(client, id)
    _ = model.heard.remove(index)
  }

  still_says_so = corrected is some(new) and new.asker is :distributor and new.place == said.place
  if said.asker is :distributor and not still_says_so { _ = model.marked.add((person, said.place)) }

  left_there = if corrected is some(new)
      and new.place == said.place
      and model.round(new.place, model.day_of(new)) == model.round(said.place, dated) {
    complaints_in(new)
  } else {
    []
  }

  if complaints_in(said).any(question => not left_there.has(question)) {
    model.taken_back.push((person, said.place))
  }
}

// ## Comparing

fn compare_village(team: Team, model: Model, place: Place) {
  (nadia, id) = (team.clients[Int(Person.nadia)], team.village_ids[Int(place)])
  report = nadia.send(Server.village_report.get(id))
  expect nadia.send(Server.findings.all())[Int(place)] == report.found
  compare_rounds(report, model, place)
  expect report.found.taken_back == model.taken_back.count(it => it.1 == place)

  open_visits = nadia.send(Server.visits.all()).filter(it => it.village.id == id)
  for person in Person.all {
    user_id = team.user_ids[Int(person)]
    entered = model.heard.count(it => it.person == person and it.said.place == place)
    is_distributor = model.kind(person, place) is :distributor
    shown = report.workers.filter(it => it.id == user_id)
    taken_back = model.taken_back.count(it => it == (person, place))
    is_shown = entered > 0 or is_distributor or taken_back > 0
    expect shown.map(
      it => (it.interviews, it.grounds.counts_as() is :distributor, it.taken_back?.count else 0)
    ) == if is_shown { [(entered, is_distributor, taken_back)] } else { [] }
    expect shown.first()?.own_gap == model.own_gap(person, place)
    expect open_visits.first_where(it => it.worker_id == user_id)?.heard
      == model.progress(person, place)
  }
}

fn compare_rounds(report: VillageReport, model: Model, place: Place) {
  latest = model.latest_round(place)
  expect report.found.comparison.finding == model.finding(place, latest)

  days = model.deliveries.filter(it => it.0 == place).map(it => date_of(it.1)).sorted()
  expect report.found.village.latest_delivery == days.last()
  newest_first = List.filled_by(latest + 1, i => latest - i)
  listed =
    newest_first.filter(it => it > 0 or latest == 0 or not model.heard_in(place, 0).is_empty())
  expect report.rounds.map(it => (it.round.delivery, it.round.next_delivery))
    == listed.map(it => (days.get(it - 1), days.get(it)))
  for i, round in listed {
    shown = report.rounds[i].comparison
    expect shown.finding == model.finding(place, round)
    expect shown.distributors.interviews == model.answers_to(:distributor, place, round).size
    expect shown.independent.interviews == model.answers_to(:independent, place, round).size
  }

  earlier = newest_first[1..].first_where(it => not model.heard_in(place, it).is_empty())
  expect report.found.earlier.map(it => (it.comparison.finding, it.complaints)) == earlier.map(
    round => (
      model.finding(place, round),
      model.heard_in(place, round).count(it => not complaints_in(it.said).is_empty()),
    )
  )

  var without = copy model
  without.deliveries.retain(it => it.0 != place or date_of(it.1) != days.last())
  expect report.finding_without_latest_delivery
    == without.finding(place, without.latest_round(place))
}

fn compare_person(team: Team, model: Model, person: Person) {
  client = team.clients[Int(person)]
  readable = model.heard.filter(it => it.person == person or person is :nadia)
  log = client.send(Server.interview_log.page(Query { sort: "date", page_size: 100 }))
  expect log.rows
      .map(it => (copy it.id, it.counts_as, it.enough, it.fair, it.is_mine))
      .sorted_by(it => it.0[..])
    == readable
      .map(
        it => (
          copy it.id,
          model.kind(it.person, it.said.place),
          it.said.enough,
          it.said.fair,
          it.person == person,
        )
      )
      .sorted_by(it => it.0[..])

  own = model.heard.filter(it => it.person == person)
  work = client.send(Server.fieldwork.mine())
  expect work.in_all == own.size and work.today == own.count(it => it.day == model.today)
  for place in Place.all {
    (id, kind) = (team.village_ids[Int(place)], model.kind(person, place))
    entered = own.count(it => it.said.place == place)
    expect work.places.filter(it => it.village_id == id).map(it => (it.interviews, it.counts_as))
      == if entered > 0 or kind is :distributor { [(entered, kind)] } else { [] }
    expect work.visits.first_where(it => it.village.id == id)?.heard
      == model.progress(person, place)
  }
}

fn play_steps(steps: [Step]) {
  play(() => {
    (nadia, (asif, asif_id), (bina, bina_id)) = (coordinator(), invited("Asif"), invited("Bina"))
    nadia_id = nadia.send(Server.people.list()).first_where(it => not it.may_change)?.id else never
    village_ids = ["Goth Sono", "Miro Khan"].map(name => add_village(nadia, name))
    team = Team {
      clients: [asif, bina, nadia],
      user_ids: [asif_id, bina_id, nadia_id],
      village_ids,
    }

    var model = Model {}
    for at, step in steps {
      wait(1s)
      take_step(team, edit model, step, at)
      for place in Place.all { compare_village(team, model, place) }
      for person in Person.all { compare_person(team, model, person) }
    }
  })
}

test "the server agrees with plain lists" (steps: Steps) with scenarios {
  set_time_limit(5m)
  play_steps(steps)
}

// Generated steps seldom get this far with one village.
test "a village goes through every finding, and a visit that has ended opens again" with scenarios {
  praise = Said { place: :goth, asker: :independent, enough: :yes, fair: :yes }
  (complaint, handing_out) = (Said { ..praise, fair: :no }, Said { ..praise, asker: :distributor })
  play_steps([
    :ask(:bina, :goth),
    :enter_five(:bina, praise),  // satisfied, and her visit is done
    :enter_five(:asif, Said { ..handing_out, enough: :partly }),  // conflicting
    :delete(:asif),  // still conflicting, with no gap
    :enter_one(:asif, Said { ..handing_out, enough: :partly }),
    :delete(:bina),  // a visit is needed, and hers is open again
    :list(:bina, :goth),
    :unlist(:bina, :goth),
    :enter_five(:nadia, complaint),  // polite
    :delete(:asif),                  // not satisfied
    :crash,
    :correct(:bina, handing_out),
    :correct(:bina, praise),
    :ask(:bina, :goth),
    :unlist(:bina, :goth),
    :call_off(:bina, :goth),
  ])
}

test "a visit waits for interviews that are both entered and dated after the asking"
    with scenarios {
  praise = Said { place: :goth, asker: :independent, enough: :yes, fair: :yes }
  from_paper = Said { ..praise, is_from_paper: true }
  play_steps([
    :ask(:bina, :goth),
    :enter_five(:bina, from_paper),
    :ask(:bina, :goth),
    :correct(:bina, praise),  // 1 of 5
    :enter_five(:asif, from_paper),
    :ask(:asif, :goth),
    :correct(:asif, praise),  // still 0 of 5, since it was entered before the asking
  ])
}

test "deliveries split a village's findings, its visits and its complaints" with scenarios {
  praise = Said { place: :goth, asker: :independent, enough: :yes, fair: :yes }
  complaint = Said { ..praise, enough: :partly }
  play_steps([
    :ask(:bina, :goth),
    :enter_one(:bina, complaint),
    :enter_five(:asif, Said { ..praise, asker: :distributor }),
    :next_day,
    :enter_five(:bina, praise),  // satisfied, and her visit is done
    :deliver(:goth, days_ago: 0),  // still satisfied, with an earlier round
    :correct(:bina, complaint),  // taken back, into the latest round
    :correct(:bina, Said { ..complaint, is_from_paper: true }),  // and again
    :next_day,
    :deliver(:goth, days_ago: 0),  // a visit is needed, but hers stays done
    :enter_five(:asif, praise),    // He's still a distributor.
    :ask(:bina, :goth),
    :enter_one(:bina, complaint),
    :next_day,
    :deliver(:goth, days_ago: 0),  // Her new visit starts again.
    :crash,
    :remove_delivery(:goth),
    :remove_delivery(:goth),
    :remove_delivery(:goth),
  ])
}

test "two distributors' own gaps follow listings, corrections and deliveries" with scenarios {
  praise = Said { place: :goth, asker: :independent, enough: :yes, fair: :yes }
  handing_out = Said { ..praise, asker: :distributor }
  play_steps([
    :enter_five(:asif, handing_out),  // too few, with no listeners
    :enter_five(:bina, Said { ..praise, enough: :no }),
    :enter_five(:bina, Said { ..praise, place: :miro, fair: :no }),  // no change in Goth Sono
    :enter_five(:nadia, Said { ..praise, fair: :partly }),
    :list(:nadia, :goth),  // Each has their own.
    :correct(:asif, Said { ..handing_out, fair: :no, is_from_paper: true }),
    :deliver(:goth, days_ago: 0),  // Asif has too few, though the village has a gap.
    :enter_one(:asif, praise),
    :delete(:bina),  // too few for both
    :next_day,
    :deliver(:goth, days_ago: 0),  // Neither has interviews in this round.
    :remove_delivery(:goth),
  ])
}
