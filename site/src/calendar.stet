// Today's date in Pakistan, kept up to date for a screen that stays open overnight.
import ../../share/survey

pub var today = survey.today(Clock.now())

task follow_the_date {
  loop {
    await sleep(1m)
    @today = survey.today(Clock.now())
  }
}
