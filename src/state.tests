// These tests break each rule on purpose. The mutations never do, so nothing else would notice if
// a rule were weakened or removed.

const goth = Village { name: "Goth Sono", district: "Dadu" }
const this_moment = Moment.epoch() + 20_000 * 24h  // in 2024
const visit = Visit { due: time.date(Moment.epoch()), asked_at: Moment.epoch() }

fn days_from_now(days: Int) -> time.Date { time.date(this_moment).plus_days(days) else never }

fn interview_by(
  worker_id: Str,
  village_id: Str = "goth",
  days_on: Int = 0,
  asker: Asker = :independent,
  enough: Answer = :yes,
  fair: Answer = :yes,
) -> Private<Interview> {
  Private(worker_id, Interview {
    village_id,
    date: days_from_now(days_on),
    asker,
    enough,
    fair,
    needs: [],
    entered_at: Moment.epoch(),
  })
}

// Asif has listened in Goth Sono, where Bina is listed as a distributor and Dua says she is one.
// Warah only has a distributor, Dera only a visit, Arija only a retraction, and Miro Khan nothing.
// Asif has a complaint in Johi, where he has taken back two, and Mehar only has such a count.
// Kakar only has a delivery, and Johi had one two days ago.
fn sample_state() -> State {
  var sample = State {}
  sample.villages.insert("goth", goth)
  sample.villages.insert("miro", Village { name: "Miro Khan", district: "Qambar" })
  sample.interviews.insert("first", interview_by("asif"))
  sample.distributors.insert(("goth", "bina"), Moment.epoch())
  sample.interviews.insert("second", interview_by("dua", asker: :distributor))
  sample.villages.insert("warah", Village { name: "Warah", district: "Qambar" })
  sample.distributors.insert(("warah", "bina"), Moment.epoch())
  sample.villages.insert("dera", Village { name: "Dera", district: "Qambar" })
  sample.visits.insert(("dera", "asif"), visit)
  sample.villages.insert("arija", Village { name: "Arija", district: "Qambar" })
  sample.retractions.insert(("arija", "dua"), Moment.epoch())
  sample.villages.insert("johi", Village { name: "Johi", district: "Dadu" })
  sample.interviews.insert("complaint", interview_by("asif", "johi", enough: :partly, fair: :no))
  sample.taken_back.insert(("johi", "asif"), times(2))
  sample.villages.insert("mehar", Village { name: "Mehar", district: "Dadu" })
  sample.taken_back.insert(("mehar", "asif"), times(1))
  sample.villages.insert("kakar", Village { name: "Kakar", district: "Dadu" })
  sample.deliveries.insert(("kakar", days_from_now(0)), this_moment)
  sample.deliveries.insert(("johi", days_from_now(-2)), this_moment)
  sample
}

fn times(count: Int) -> TakenBack { TakenBack { count, last_at: Moment.epoch() } }

// Whether the rules let this user make the edit. Nadia is the coordinator.
fn is_allowed(user_id: Str, make_edit: fn(edit State), is_promoted: Bool = false) -> Bool {
  role: Role = if user_id == "nadia" or is_promoted { :coordinator } else { :field_worker }
  before = sample_state()
  var after = copy before, tx = saved_state.fake_tx(user_id, this_moment, role.rank())
  make_edit(edit after)
  saved_state.run_rules(before, after, edit tx)
  tx.broken_rule is none
}

test "only a coordinator sets someone else's name" {
  expect is_allowed(each("asif", "nadia"), db => db.names.put("asif", "Asif"))
  expect not is_allowed("bina", db => db.names.put("asif", "Asif"))
}

test "only a coordinator changes the villages" {
  (id, renamed) = (each("goth", "new"), Village { ..goth, name: "Goth Ali" })
  expect is_allowed("nadia", db => db.villages.put(id, renamed))
  expect not is_allowed("asif", db => db.villages.put(id, renamed))
  expect not is_allowed("asif", db => db.villages.remove("miro"))
}

test "an interview is only ever changed by its worker" {
  (id, other) = (each("first", "new"), each("bina", "nadia"))
  expect is_allowed("asif", db => db.interviews.put(id, interview_by("asif", "miro")))
  expect is_allowed("asif", db => db.interviews.remove("first"))
  expect not is_allowed(other, db => db.interviews.put(id, interview_by("asif", "miro")))
  expect not is_allowed(other, db => db.interviews.put("first", interview_by(other)))
  expect not is_allowed(other, db => db.interviews.remove("first"))
}

test "no interview is dated after today" {
  id = each("first", "new")
  expect is_allowed("asif", db => db.interviews.put(id, interview_by("asif", days_on: -1)))
  expect not is_allowed("asif", db => db.interviews.put(id, interview_by("asif", days_on: 1)))
}

test "an interview's village is on the list, and stays there" {
  id = each("first", "new")
  expect not is_allowed("asif", db => db.interviews.put(id, interview_by("asif", "nowhere")))
  expect not is_allowed("nadia", db => db.villages.remove("goth"))
  expect is_allowed("nadia", db => db.villages.remove("miro"))
}

test "only a coordinator lists distributors" {
  expect is_allowed("nadia", db => db.distributors.put(("goth", "asif"), Moment.epoch()))
  expect is_allowed("nadia", db => db.distributors.remove(("goth", "bina")))
  expect not is_allowed("asif", db => db.distributors.put(("goth", "asif"), Moment.epoch()))
  expect not is_allowed("bina", db => db.distributors.remove(("goth", "bina")))
}

test "a worker only adds their own retraction, and only a coordinator clears one" {
  expect is_allowed("asif", db => db.retractions.put(("goth", "asif"), Moment.epoch()))
  expect not is_allowed("asif", db => db.retractions.put(("goth", "bina"), Moment.epoch()))
  expect is_allowed("nadia", db => db.retractions.remove(("arija", "dua")))
  expect not is_allowed("dua", db => db.retractions.remove(("arija", "dua")))
}

test "nobody takes themselves off the list" {
  expect not is_allowed("bina", db => db.distributors.remove(("goth", "bina")), is_promoted: true)
  expect not is_allowed("dua", db => db.retractions.remove(("arija", "dua")), is_promoted: true)
  expect is_allowed("dua", db => db.distributors.remove(("goth", "bina")), is_promoted: true)
  expect is_allowed("dua", db => {
    db.retractions.remove(("arija", "dua"))
    db.villages.remove("arija")
  }, is_promoted: true)
}

test "whoever says they handed out aid stays on record" {
  corrected = each(none, interview_by("dua"), interview_by("dua", "miro", asker: :distributor))
  (village_id, is_enough) = each(("goth", true), ("miro", false))
  expect is_enough == is_allowed("dua", db => {
    if corrected is some(row) {
      db.interviews.put("second", row)
    } else {
      db.interviews.remove("second")
    }

    db.retractions.put((village_id, "dua"), Moment.epoch())
  })

  redated = interview_by("dua", days_on: -1, asker: :distributor)
  expect is_allowed("dua", db => db.interviews.put("second", redated))
}

test "a complaint that's taken back is counted, in the village where it was" {
  corrected = each(
    none,
    interview_by("asif", "miro", enough: :partly, fair: :no),
    interview_by("asif", "johi", enough: :yes, fair: :no),
    interview_by("asif", "johi", enough: :no, fair: :yes),
    interview_by("asif", "johi", days_on: -3, enough: :partly, fair: :no),
  )
  counted_in = each("johi", "miro", "")
  expect (counted_in == "johi") == is_allowed("asif", db => {
    if corrected is some(row) {
      db.interviews.put("complaint", row)
    } else {
      db.interviews.remove("complaint")
    }

    if not counted_in.is_empty() { db.taken_back.put((counted_in, "asif"), times(3)) }
  })

  still_complains = interview_by("asif", "johi", days_on: each(-1, -2), enough: :no, fair: :partly)
  expect is_allowed("asif", db => db.interviews.put("complaint", still_complains))
}

test "a count of complaints taken back only rises, by its own worker, until its village goes" {
  posting: Posting = ("mehar", "asif")
  anyone = each("asif", "nadia")
  expect is_allowed(anyone, db => db.taken_back.put(posting, times(2))) == (anyone == "asif")
  expect not is_allowed(anyone, db => db.taken_back.put(("johi", "asif"), times(1)))
  expect not is_allowed(anyone, db => db.taken_back.remove(posting))
  expect is_allowed("nadia", db => {
    db.taken_back.remove(posting)
    db.villages.remove("mehar")
  })
}

test "nobody clears their own count" {
  coordinator = each("asif", "bina")
  expect (coordinator == "bina") == is_allowed(coordinator, db => {
    db.taken_back.remove(("mehar", "asif"))
    db.villages.remove("mehar")
  }, is_promoted: true)
}

test "only a coordinator asks for a visit" {
  expect is_allowed("nadia", db => db.visits.put(("goth", "asif"), visit))
  expect not is_allowed("asif", db => db.visits.put(("goth", "asif"), visit))
}

test "nobody is sent to listen where they handed out aid" {
  expect is_allowed("nadia", db => db.visits.put(("miro", "bina"), visit))
  expect not is_allowed("nadia", db => db.visits.put(("goth", each("bina", "dua")), visit))
  expect not is_allowed("nadia", db => db.visits.put(("arija", "dua"), visit))
}

test "a distributor, a visit or a count is for a village that's on the list" {
  expect not is_allowed("nadia", db => db.visits.put(("nowhere", "asif"), visit))
  expect not is_allowed("nadia", db => db.distributors.put(("nowhere", "asif"), Moment.epoch()))
  expect not is_allowed("asif", db => db.retractions.put(("nowhere", "asif"), Moment.epoch()))
  expect not is_allowed("asif", db => db.taken_back.put(("nowhere", "asif"), times(1)))
  expect not is_allowed("nadia", db => db.villages.remove(each("warah", "dera", "arija", "mehar")))
}

test "only a coordinator records or removes a delivery" {
  anyone = each("asif", "nadia")
  expect is_allowed(anyone, db => db.deliveries.put(("miro", days_from_now(0)), this_moment))
    == (anyone == "nadia")
  expect is_allowed(anyone, db => db.deliveries.remove(("kakar", days_from_now(0))))
    == (anyone == "nadia")
}

test "a delivery is dated from 2000 to today" {
  (date, is_valid) = each(
    (time.Date.of(1999, 12, 31) else never, false),
    (time.Date.of(2000, 1, 1) else never, true),
    (days_from_now(1), false),
  )
  expect is_allowed("nadia", db => db.deliveries.put(("miro", date), this_moment)) == is_valid
}

test "a delivery's village is on the list, and stays there" {
  expect not is_allowed(
    "nadia",
    db => db.deliveries.put(("nowhere", days_from_now(0)), this_moment),
  )
  expect not is_allowed("nadia", db => db.villages.remove("kakar"))
}
