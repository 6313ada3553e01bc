import time
import server/scenarios { TestClient, anonymous, wait }
import ./account { coordinator }
import ./main { play }
import ./people { invited }
import ./villages { add_village }

pub fn day(text: Str) -> time.Date { time.Date.parse(text) else panic("that's not a date") }

// An interview on the day that a scene starts.
pub fn answers(
  village_id: Str,
  asker: Asker,
  enough: Answer = :yes,
  fair: Answer = :yes,
) -> Details {
  Details { village_id: Text(village_id), date: day("2027-03-01"), asker, enough, fair }
}

// Returns the new interview's id.
pub fn enter(worker: TestClient, details: Details) -> Text {
  worker.send(Server.interviews.add(details))
}

test "an interview needs a worker who is signed in, and a village from the list" with scenarios {
  play(() => {
    ((asif, _), goth) = (invited("Asif"), add_village(coordinator(), "Goth Sono"))
    valid = answers(goth, :independent)
    _ = enter(asif, valid)
    expect enter(anonymous(), valid) fails e and e.kind is :signed_out
    expect enter(asif, Details { ..valid, village_id: none }) fails e
      and e.message == "Choose a village."
    expect enter(asif, answers("Mrs Bibi", :independent)) fails e
      and e.message == "That village is no longer on the list."
  })
}

test "an interview can't be dated after today, which begins at midnight in Pakistan"
    with scenarios {
  play(() => {
    ((asif, _), goth) = (invited("Asif"), add_village(coordinator(), "Goth Sono"))
    on_tuesday = Details { ..answers(goth, :independent), date: day("2027-03-02") }

    // A scene starts just after 14:00 on Monday in Pakistan.
    wait(9h + 50m)
    expect enter(asif, on_tuesday) fails e and e.message == "That day hasn't come yet."
    wait(10m)
    _ = enter(asif, on_tuesday)

    _ = enter(asif, Details { ..on_tuesday, date: day("2022-09-01") })
    expect enter(asif, Details { ..on_tuesday, date: day("0027-03-01") }) fails e
      and e.message == "Check the year."
  })
}
