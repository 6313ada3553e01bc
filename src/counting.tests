import time
import ./state { Interview }

// This many interviews, in which each household said yes to both questions.
fn praise(count: Size, worker_id: Str, asker: Asker, village_id: Str = "goth") -> List<Entry> {
  (entered_at, date) = (Moment.epoch(), time.date(Moment.epoch()))
  interview = Interview { village_id, date, asker, enough: :yes, fair: :yes, needs: [], entered_at }
  List.filled(count, Entry { id: "", worker_id, interview })
}

fn compare_village(village_id: Str, entries: [Entry], on_record: [Posting]) -> Comparison {
  heard_in(village_id, entries, on_record).compare()
}

test "one interview as a distributor makes all of that worker's there a distributor's" {
  (listening, handing_out) = (praise(5, "asif", :independent), praise(1, "asif", :distributor))
  expect compare_village("goth", listening, []).finding is :satisfied

  found = compare_village("goth", each(listening + handing_out, handing_out + listening), [])
  expect found.finding is :visit_needed and found.distributors.interviews == 6
}

test "a coordinator's list overrules what a worker says" {
  found = compare_village("goth", praise(5, "asif", :independent), [("goth", "asif")])
  expect found.finding is :visit_needed and found.distributors.interviews == 5
}

test "handing out aid in one village doesn't count in another, or against another worker" {
  entries = praise(5, "asif", :independent)
    + praise(9, "asif", :distributor, "miro")
    + praise(1, "bina", :distributor)
  found = compare_village("goth", entries, [("miro", "asif"), ("goth", "bina")])
  expect found.finding is :satisfied and found.gap is none
  expect found.independent.interviews == 5 and found.distributors.interviews == 1
}

test "a village with no interviews needs a visit" {
  expect compare_village("goth", [], []).finding is :visit_needed
}
