// The messages that lie over an interview's form on a phone.
import test_tabs { BoundingBox, BrowserTab, css, open_blank_tab }
import server/scenarios { wait }
import ../share/survey { Answer }
import ./account { sign_in_by_form }
import ./interviews { choose_village }
import ./main { play }
import ./record_screen { bina_in_dadu, log_of, saved }

// Returns Bina's touch screen, on Record, where she has said that she only listens in Johi.
fn phone_in_johi(width: Int, height: Int) -> BrowserTab {
  tab = open_blank_tab()
  tab.add_touch_screen()
  tab.resize(width, height)
  tab.visit("/")
  sign_in_by_form(tab, "bina", "a-password")
  choose_village(tab, "Johi, Dadu")
  tab.tap("No, I only listen")
  tab
}

fn scroll_to_bottom(tab: BrowserTab) { tab.scroll_by(css("form footer"), 0.0, 3000.0) }

fn box_of(tab: BrowserTab, message: Str) -> BoundingBox {
  tab.bounding_boxes(css("body *", text: message))[0]
}

// Whether all of "Saved" is between the bars along the top and the bottom.
fn is_saved_in_view(tab: BrowserTab) -> Bool {
  (top, bottom) = (tab.bounding_box(css(".shell > header")), tab.bounding_box(css(".shell nav")))
  message = box_of(tab, saved)
  top.y + top.height <= message.y and message.y + message.height <= bottom.y
}

test "six households from paper are all saved, wherever Save is tapped" with scenarios, test_tabs {
  set_time_limit(2m)
  (width, height) = each((390, 844), (390, 800), (412, 915))
  play(() => {
    bina = bina_in_dadu()
    tab = phone_in_johi(width, height)
    scroll_to_bottom(tab)
    for i in 0..6 {
      answer: Answer = if i % 2 == 0 { :yes } else { :no }
      tab.tap(css("#question-enough input[value={answer.name}]"))
      expect not tab.is_visible(saved)
      tab.tap(css("#question-fair input[value={answer.name}]"))

      // From the top left of the button to its bottom right.
      (button, along) = (tab.bounding_box("Save interview"), 0.05 + 0.18 * F64(i))
      tab.finger_down("Save interview", button.width * along, button.height * along)
      tab.finger_up()
      expect is_saved_in_view(tab) and not box_of(tab, saved).overlaps(button)
      wait(3s)
    }

    expect log_of(bina).size == 6
    for answers in ["yes/yes", "no/no"] {
      expect log_of(bina).count(it => it == "Johi 2027-03-01 independent {answers}") == 3
    }
  })
}
