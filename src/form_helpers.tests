// For tests that use an interview's form, on Record or on the correction screen: the scene that
// they start from, a way to work each control, and ways to read back what's shown and saved.
import test_tabs { BrowserTab, css, open_blank_tab, role }
import server/scenarios { TestClient, wait }
import ../share/survey { Answer, Asker, Need }
import ./helpers { add_village, ask_to_visit, coordinator, invited, rows_for, sign_in_by_form }

// ## The scene

pub data Household {
  village: Text,
  asker: Asker = :independent,
  enough: Answer = :yes,
  fair: Answer = :yes,
  needs: List<Need> = [],
}

pub const praise_in_johi = Household { village: "Johi" }
pub const praise_in_warah = Household { village: "Warah" }
pub const praise_to_distributor = Household { village: "Johi", asker: :distributor }

pub const complaint_in_johi = Household {
  village: "Johi",
  enough: :partly,
  fair: :no,
  needs: [:water],
}

// Returns Bina, and her page on Record. Dadu has Johi, Warah and Mehar, which she has been asked to
// visit. She has saved the household in `saved`, and a minute later filled in the one in `unsaved`.
// `phone` is the width and height of a touch screen.
pub fn bina_on_record(
  saved: Household? = none,
  unsaved: Household? = none,
  phone: (Int, Int)? = none,
) -> (TestClient, BrowserTab) {
  (nadia, (bina, bina_id)) = (coordinator(), invited("Bina"))
  for name in ["Johi", "Warah"] { _ = add_village(nadia, name) }
  ask_to_visit(nadia, add_village(nadia, "Mehar"), bina_id)
  tab = if phone is some((width, height)) {
    open_on_phone(width, height)
  } else {
    bina.open_tab("/record")
  }

  if saved is some(household) {
    fill_in(tab, household)
    tab.click("Save interview")
    if unsaved is not none { wait(1m) }
  }

  if unsaved is some(household) { fill_in(tab, household) }
  (bina, tab)
}

fn open_on_phone(width: Int, height: Int) -> BrowserTab {
  tab = open_blank_tab()
  tab.add_touch_screen()
  tab.resize(width, height)
  tab.visit("/")
  sign_in_by_form(tab, "bina", "a-password")
  tab
}

fn fill_in(tab: BrowserTab, household: Household) {
  choose_village(tab, "{household.village}, Dadu")
  touch(tab, :asker(household.asker))
  choose_answers(tab, household.enough, household.fair)
  for need in household.needs { touch(tab, :need(need)) }
}

// ## Working the controls

pub type Touch =
  | start_in_mehar
  | go_to_warah
  | type_village
  | paste_village
  | date_earlier
  | step_date
  | asker(Asker)
  | enough(Answer)
  | fair(Answer)
  | need(Need)

// Each way to begin changing a field.
pub const field_touches: List<Touch> = [
  :type_village, :paste_village, :step_date, :asker(:independent), :fair(:no), :need(:water),
]

pub fn Touch.control(self) -> Text {
  match self {
    :start_in_mehar => "Start in Mehar"
    :go_to_warah | :type_village | :paste_village => "Village"
    :date_earlier | :step_date => "Date"
    :asker(:distributor) => "Yes, I handed out aid"
    :asker(:independent) => "No, I only listen"
    :enough(answer) => css("#question-enough input[value={answer.name}]")
    :fair(answer) => css("#question-fair input[value={answer.name}]")
    :need(need) => css("input[value={need.name}]")
  }
}

pub fn touch(tab: BrowserTab, how: Touch) {
  control = how.control()
  match how {
    :go_to_warah => choose_village(tab, "Warah, Dadu")
    :type_village => tab.type(control, "Meh")
    :paste_village => tab.paste(control, "Meh")
    :date_earlier => tab.type(control, "2027-02-10")
    :step_date => tab.press_in(control, "down")
    else => tab.click(control)
  }
}

pub fn choose_village(tab: BrowserTab, label: Str) {
  tab.type("Village", label.first_bytes(4))
  tab.click(role(:option, label))
}

pub fn choose_answers(tab: BrowserTab, enough: Answer, fair: Answer) {
  touch(tab, :enough(enough))
  touch(tab, :fair(fair))
}

pub fn save_household(tab: BrowserTab, enough: Answer = :yes, fair: Answer = :yes) {
  choose_answers(tab, enough, fair)
  tab.click("Save interview")
}

// Follows the links to her one interview in Johi.
pub fn open_correction(tab: BrowserTab) {
  tab.click("Interviews")
  tab.click("Correct the interview in Johi")
}

// ## Reading back

pub const saved_message = "Saved. Ready for the next household."

// What the fields of an interview show. A question that isn't answered has "".
pub data OnForm {
  village: Text,
  date: Text,
  asker: Text,
  enough: Text,
  fair: Text,
  needs: List<Text>,
}

pub fn on_form(tab: BrowserTab) -> OnForm {
  (askers, replies) = (Asker.all.map(it => Text(it.name)), Answer.all.map(it => Text(it.name)))
  OnForm {
    village: tab.value("Village"),
    date: tab.value("Date"),
    asker: ticked(tab, "#who-asks", askers).join(""),
    enough: ticked(tab, "#question-enough", replies).join(""),
    fair: ticked(tab, "#question-fair", replies).join(""),
    needs: ticked(tab, ".needs", Need.all.map(it => Text(it.name))),
  }
}

fn ticked(tab: BrowserTab, group: Str, choices: [Text]) -> List<Text> {
  choices.filter(choice => tab.is_checked(css("{group} input[value={choice}]")))
}

// A worker's interviews, newest first.
pub fn log_of(worker: TestClient) -> List<Text> {
  rows_for(worker).map(it => {
    "{it.village} {it.date} {it.counts_as.name} {it.enough.name}/{it.fair.name}"
  })
}
