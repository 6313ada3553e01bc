// What the form on Record starts with, for each household in turn.
//
// It has the last household's village, and the same answer about handing out aid. Its date is
// today, unless the last household was saved with another day that the worker typed, as when
// copying from paper. Being saved with an earlier day isn't enough, since a form that's begun
// before midnight also has one, which nobody chose.
import editing { Draft }
import time
import ../../share/survey { Asker }
import ../../src/interviews { Details }

pub type NextHousehold {
  village_id: Text? = none,
  asker: Asker? = none,
  typed_date: time.Date? = none,  // the last that was typed, unless that was today
  kept_date: time.Date? = none,   // that same date, once a household has been saved with it
}

pub fn NextHousehold.new() -> NextHousehold { NextHousehold {} }

pub fn NextHousehold.fill_in(self, edit draft: Draft<Details>, today: time.Date) {
  draft.village_id.set(@village_id)
  draft.date.set(@kept_date else today)
  if @asker is some(asker) { draft.asker.set(asker) }
}

// Typing today's date goes back to following the calendar.
pub fn NextHousehold.remember_typed(edit self, date: time.Date?, today: time.Date) {
  @typed_date = if date != today { date } else { none }
}

pub fn NextHousehold.follow(edit self, saved: Details) {
  @village_id = saved.village_id
  @asker = saved.asker
  @kept_date = if saved.date == @typed_date { saved.date } else { none }
}
