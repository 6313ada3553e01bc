// Today's date in Pakistan, kept up to date for a screen that stays open overnight.
import ../../share/survey

pub var today = survey.today(Clock.now())

// A sleeping phone's timers stand still, so the clock is also read when the page is shown again,
// and just before any click or entry that could begin a form.
const signs_of_use: List<Str> = ["visibilitychange", "pointerdown", "keydown", "focusin"]

task follow_the_date {
  loop {
    // Midnight comes on the minute.
    next_minute = 1m - Duration.from_ms(Clock.now().ms() % 60_000)
    await race(() => await sleep(next_minute), () => await Window.wait_for(signs_of_use))
    @today = survey.today(Clock.now())
  }
}
