import locale
import ../../src/rounds { Round }

// Both of the days that this names are in the round.
pub fn describe(round: Round) -> Text {
  last_day = round.next_delivery.map(next => next.plus_days(-1) else panic("it's after 1999"))
  match (round.delivery, last_day) {
    (some(first), some(last)) if first == last => locale.date(first)
    (some(first), some(last)) => "{locale.date(first)} to {locale.date(last)}"
    (some(first), none) => "From {locale.date(first)}"
    (none, some(last)) => "Up to {locale.date(last)}"
    (none, none) => "No delivery recorded"
  }
}
