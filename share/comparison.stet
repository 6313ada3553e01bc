// What a village's answers add up to. The server decides with these functions, and the page uses
// the same ones for the percentages that it draws.
import ./survey { Answer, Question }

pub const least_interviews = 5

// In percentage points. With five interviews, one household is 20, which shouldn't be enough.
pub const wide_gap = 25

pub data Counts { yes: Size = 0, partly: Size = 0, no: Size = 0 }

pub table Counts.of(self, answer: Answer) -> Size {
  _ | :yes    => @yes
  _ | :partly => @partly
  _ | :no     => @no
}

// What one kind of asker heard in one village.
pub data Tally { interviews: Size = 0, enough: Counts = Counts {}, fair: Counts = Counts {} }

pub fn Tally.counts(self, question: Question) -> Counts {
  match question {
    :enough => @enough
    :fair => @fair
  }
}

// How many in a hundred said yes, to the nearest. It's none for too few interviews, since two
// percentages side by side would be a gap.
pub fn Tally.percent_yes(self, question: Question) -> Int? {
  spec said_yes = if question is :enough { @enough.yes } else { @fair.yes }
  claim (result is none) == (@interviews < 5)
  claim if result is some(percent) {
    -@interviews < 2 * (percent * @interviews - 100 * said_yes) <= @interviews
  }

  // So if half of five or more complain to distributors, and listeners hear yes, the gap is wide.
  claim if result is some(percent) and 2 * said_yes <= @interviews { percent <= 50 }
  claim if result is some(percent) and 5 * said_yes >= 4 * @interviews { percent >= 80 }

  if @interviews < least_interviews { return none }
  Int((200 * i128(@counts(question).yes) + @interviews) / (2 * @interviews))
}

// Whether at least four in five said yes to each question.
fn Tally.is_content(self) -> Bool {
  5 * @enough.yes >= 4 * @interviews and 5 * @fair.yes >= 4 * @interviews
}

// How many households answered no or partly, if that's at least two and at least half of them.
pub fn Tally.common_complaints(self, question: Question) -> Int? {
  complaints = @interviews - @counts(question).yes
  if complaints >= 2 and 2 * complaints >= @interviews { complaints } else { none }
}

// How many points more often distributors heard yes. It's the difference between the two rounded
// percentages, so that a reader's own subtraction agrees with it.
pub data Gap { enough: Int, fair: Int }

pub fn Gap.on(self, question: Question) -> Int {
  claim result == if question is :enough { @enough } else { @fair }

  match question {
    :enough => @enough
    :fair => @fair
  }
}

pub fn Gap.widest(self) -> Int { max(@enough, @fair) }

// These are in the order that a coordinator should look at them.
pub type Finding =
  | polite        // Distributors hear far rosier answers than independent listeners do.
  | visit_needed  // There are too few independent interviews to say anything.
  | unsatisfied
  | conflicting  // Independent listeners hear yes, but distributors hear far worse.
  | satisfied

pub table Finding.title(self) -> Str {
  :polite       => "Praise may be politeness"
  :visit_needed => "Independent visit needed"
  :unsatisfied  => "Not satisfied"
  :conflicting  => "Accounts conflict"
  :satisfied    => "Satisfied"
}

pub data Comparison { distributors: Tally, independent: Tally, gap: Gap?, finding: Finding }

pub fn compare(distributors: Tally, independent: Tally) -> Comparison {
  claim result.distributors == distributors and result.independent == independent
  claim (result.gap is not none) == (distributors.interviews >= 5 and independent.interviews >= 5)
  claim if result.gap is some(gap) {
    every question: Question {
      distributors.percent_yes(question) is some(one)
        and independent.percent_yes(question) is some(other)
        and gap.on(question) == one - other
    }
  }

  // Each finding is given exactly when README.md's table says.
  spec is_heard = independent.interviews >= 5
  spec is_rosier = result.gap is some(gap) and (gap.enough >= 25 or gap.fair >= 25)
  spec is_worse = result.gap is some(gap) and (gap.enough <= -25 or gap.fair <= -25)
  spec most_said_yes = 5 * independent.enough.yes >= 4 * independent.interviews
    and 5 * independent.fair.yes >= 4 * independent.interviews
  spec fewest_yeses = min(distributors.enough.yes, distributors.fair.yes)
  spec few_complain = distributors.interviews < 5
    and distributors.interviews - fewest_yeses >= 2
    and 2 * fewest_yeses <= distributors.interviews
  claim (result.finding is :visit_needed) == not is_heard
  claim (result.finding is :polite) == is_rosier
  claim (result.finding is :unsatisfied) == (is_heard and not is_rosier and not most_said_yes)
  claim (result.finding is :conflicting)
    == (is_heard and not is_rosier and most_said_yes and (is_worse or few_complain))
  claim (result.finding is :satisfied)
    == (is_heard and not is_rosier and most_said_yes and not is_worse and not few_complain)

  gap = gap_between(distributors, independent)
  Comparison { distributors, independent, gap, finding: judge(distributors, independent, gap) }
}

fn gap_between(distributors: Tally, independent: Tally) -> Gap? {
  Gap {
    enough: (try distributors.percent_yes(:enough)) - (try independent.percent_yes(:enough)),
    fair: (try distributors.percent_yes(:fair)) - (try independent.percent_yes(:fair)),
  }
}

fn judge(distributors: Tally, independent: Tally, gap: Gap?) -> Finding {
  if independent.interviews < least_interviews { return :visit_needed }
  if gap is some(points) and points.widest() >= wide_gap { return :polite }
  if not independent.is_content() { return :unsatisfied }
  if gap is some(points) and min(points.enough, points.fair) <= -wide_gap { return :conflicting }

  // Too few for a gap can still be enough to believe.
  if Question.all.any(it => distributors.common_complaints(it) is not none) { return :conflicting }
  :satisfied
}

// A village is only satisfied if it would be with no distributors' interviews at all.
pub proof fn praise_cannot_satisfy(distributors: Tally, independent: Tally) {
  claim if compare(distributors, independent).finding is :satisfied {
    compare(Tally {}, independent).finding is :satisfied
  }
}

// Whatever distributors hear, a complaint to independent listeners stays in front of a coordinator.
pub proof fn complaints_are_not_explained_away(distributors: Tally, independent: Tally) {
  claim if compare(Tally {}, independent).finding is :unsatisfied {
    compare(distributors, independent).finding is :unsatisfied | :polite
  }
}
