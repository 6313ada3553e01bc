// How a gap is put to a coordinator, whether it's a village's, a round's or one distributor's.
import ../../share/comparison { Gap, wide_gap }
import ../../share/survey { Question }
import ./wording

pub const too_few = "Too few to compare"

// A wide gap stands out, whichever way it goes.
pub fn stands_out(points: Int) -> Bool { points.abs() >= wide_gap }

pub fn describe(gap: Int?) -> Text {
  points = gap else return too_few
  if points == 0 { return "No gap" }
  "{points.abs().with_noun("point", "points")} {if points > 0 { "rosier" } else { "worse" }}"
}

// Such as "Fair: 30 points worse."
pub fn describe_on(gap: Gap, question: Question) -> Text {
  "{wording.topic(question)}: {describe(gap.on(question))}."
}

pub fn describe_both(gap: Gap?) -> Text {
  points = gap else return too_few
  Question.all.map(question => describe_on(points, question)).join(" ")
}
