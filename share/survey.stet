// What an interview asks. Every answer is a choice, so there's nowhere to type a household's name.
import time

// A distributor also handed out aid in the village. An independent listener didn't.
pub type Asker = distributor | independent

pub type Question = enough | fair
pub type Answer = yes | partly | no
pub type Need = food | water | shelter | medicine | hygiene | bedding | fodder | cash

// The date in Pakistan, which is five hours ahead of UTC all year.
pub fn today(now: Moment) -> time.Date { time.date(now + 5h) }
