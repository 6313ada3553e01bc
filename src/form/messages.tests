// When "Saved" shows, and that no message gets in the way of the form.
import test_tabs { BoundingBox, BrowserTab, css }
import server/scenarios { wait }
import ../../share/survey { Answer }
import ../form_helpers {
  Touch, bina_on_record, choose_village, field_touches, log_of, open_correction, praise_in_johi,
  praise_in_warah, praise_to_distributor, save_household, saved_message, touch,
}
import ../main { play }

test "\"Saved\" stays until the next household is begun, however that is"
    with scenarios, test_tabs {
  set_time_limit(2m)
  how = each(field_touches)
  play(() => {
    (_, tab) = bina_on_record(saved: praise_in_warah, unsaved: praise_to_distributor)
    tab.click("Save interview")
    wait(1m)
    expect tab.is_visible(saved_message)
    touch(tab, how)
    expect not tab.is_visible(saved_message)
  })
}

test "\"Saved\" isn't shown over a draft that's brought back" with scenarios, test_tabs {
  play(() => {
    (_, tab) = bina_on_record(saved: praise_in_warah, unsaved: praise_to_distributor)
    tab.reload()
    tab.click("Start in Mehar")
    tab.click("No, I only listen")
    save_household(tab)
    expect tab.is_visible(saved_message)
    tab.click("Continue here")
    expect tab.value("Village") == "Johi, Dadu" and not tab.is_visible(saved_message)
  })
}

// ## On a phone

fn scroll_to_bottom(tab: BrowserTab) { tab.scroll_by(css("form footer"), 0.0, 3000.0) }

fn box_of(tab: BrowserTab, message: Str) -> BoundingBox {
  tab.bounding_boxes(css("body *", text: message))[0]
}

// Whether all of "Saved" is between the bars along the top and the bottom.
fn is_saved_in_view(tab: BrowserTab) -> Bool {
  (top, bottom) = (tab.bounding_box(css(".shell > header")), tab.bounding_box(css(".shell nav")))
  message = box_of(tab, saved_message)
  top.y + top.height <= message.y and message.y + message.height <= bottom.y
}

test "six households from paper are all saved, wherever Save is tapped" with scenarios, test_tabs {
  set_time_limit(2m)
  (width, height) = each((390, 844), (390, 800), (412, 915))
  play(() => {
    (bina, tab) = bina_on_record(phone: (width, height))
    choose_village(tab, "Johi, Dadu")
    wait(1s)  // or the next tap may be taken for half of a double one
    tab.tap("No, I only listen")
    scroll_to_bottom(tab)
    for i in 0..6 {
      answer: Answer = if i % 2 == 0 { :yes } else { :no }
      tab.tap(Touch.enough(answer).control())
      expect not tab.is_visible(saved_message)
      tab.tap(Touch.fair(answer).control())

      // From the top left of the button to its bottom right.
      (button, along) = (tab.bounding_box("Save interview"), 0.05 + 0.18 * F64(i))
      tab.finger_down("Save interview", button.width * along, button.height * along)
      tab.finger_up()
      expect is_saved_in_view(tab) and not box_of(tab, saved_message).overlaps(button)
      wait(3s)
    }

    expect log_of(bina).size == 6
    for said in ["yes/yes", "no/no"] {
      expect log_of(bina).count(it => it == "Johi 2027-03-01 independent {said}") == 3
    }
  })
}

// Scrolls up from the bottom in steps. Wherever the message lies over a choice or a button, it
// points there, which fails or has to scroll if the message is what would be pressed.
fn check_takes_no_tap(tab: BrowserTab, message: Str, window_height: Int) {
  controls = [
    css(".choice:has([value=distributor])"),
    css("#question-enough .choice:has([value=no])"),
    css("#question-fair .choice:has([value=no])"),
    css(".choice:has([value=water])"),
    css(".choice:has([value=cash])"),
    css("form.interview .primary"),
  ]

  scroll_to_bottom(tab)
  for _ in 0..8 {
    over = box_of(tab, message)
    for control in controls {
      under = tab.bounding_box(control)
      (left, right) = (max(over.x, under.x), min(over.x + over.width, under.x + under.width))
      (top, bottom) = (max(over.y, under.y), min(over.y + over.height, under.y + under.height))
      is_in_window = 0.0 <= under.y and under.y + under.height <= F64(window_height)
      if is_in_window and right - left > 10.0 and bottom - top > 10.0 {
        tab.point_at(control, (left + right) / 2.0 - under.x, (top + bottom) / 2.0 - under.y)
        expect tab.bounding_box(control) == under
      }
    }

    tab.scroll_by(css("main"), 0.0, -30.0)
  }
}

type Done = entry | correction | deletion

test "no message takes a tap that's meant for an interview's form, however it's scrolled"
    with scenarios, test_tabs {
  set_time_limit(2m)
  ((width, height), done) = (each((320, 568), (390, 844), (844, 390)), each(Done.all))
  play(() => {
    (_, tab) = bina_on_record(saved: praise_in_johi, phone: (width, height))
    if done is not :entry {
      wait(1m)
      open_correction(tab)
    }

    match done {
      :entry => check_takes_no_tap(tab, saved_message, height)
      :correction => {
        for it in ["Save correction", "Correct the interview in Johi"] { tab.press_in(it, "enter") }
        check_takes_no_tap(tab, "Your correction has been saved.", height)
      }
      :deletion => {
        for it in ["Delete", "Delete it", "Record"] { tab.click(it) }
        check_takes_no_tap(tab, "The interview has been deleted.", height)
      }
    }
  })
}
