// What a village's households told each kind of asker.
import ../../share/comparison { Counts, Tally, least_interviews }
import ../../share/survey { Answer, Asker, Question }
import ../../src/rounds { Round }
import ../../src/village_report { RoundReport }
import ./badges { AskerLabel, AskerMark }
import ./round_days
import ./wording

view Heading(title: Str, round: Round) {
  <hgroup>
    <h2>{title}</h2>
    if round.next_delivery is not none {
      <p class="which-round">"Earlier round: {round_days.describe(round)}"</p>
    } else if round.delivery is not none {
      <p class="which-round">"Latest round: {round_days.describe(round)}"</p>
    }
  </hgroup>
}

pub view Answers(report: RoundReport) {
  RoundReport { round, comparison, .. } = report

  <Heading title="What households said" round={round}/>
  for question in Question.all {
    <div class="question {question.name}">
      <h3>{wording.question(question).english}</h3>
      <AnswerBar asker={:distributor} tally={comparison.distributors} question={question}/>
      <AnswerBar asker={:independent} tally={comparison.independent} question={question}/>
    </div>
  }
}

// Too few interviews get no bar, since two bars together would show a gap.
view AnswerBar(asker: Asker, tally: Tally, question: Question) {
  live counts = tally.counts(question)
  live given = Answer.all.filter(answer => @counts.of(answer) > 0)

  <div class="answers">
    <AskerLabel asker={asker}/>
    if tally.interviews == 0 {
      <p class="muted">"No interviews yet"</p>
    } else if tally.interviews < least_interviews {
      <p class="muted">"So far {@given.map(answer => counted(@counts, answer)).join(", ")}"</p>
    } else {
      <div class="bar">
        for answer in @given {
          <span
            class="said-{answer.name}"
            style.width="{100 * @counts.of(answer) / tally.interviews}%"
          >
            {counted(@counts, answer)}
          </span>
        }
      </div>
    }
  </div>
}

fn counted(counts: Counts, answer: Answer) -> Text { "{counts.of(answer)} {answer.name}" }

pub view Needs(report: RoundReport) {
  RoundReport { round, comparison, needs } = report

  <Heading title="What's still needed" round={round}/>
  if needs.is_empty() {
    <p class="muted">"No household has named anything."</p>
  }
  <ul class="list needs">
    for counted in needs {
      <li>
        <div>{wording.need(counted.need).english}</div>
        <OutOf
          asker={:distributor}
          count={counted.to_distributors}
          total={comparison.distributors.interviews}
        />
        <OutOf
          asker={:independent}
          count={counted.to_listeners}
          total={comparison.independent.interviews}
        />
      </li>
    }
  </ul>
}

view OutOf(asker: Asker, count: Int, total: Int) {
  if total > 0 {
    <span class="asker">
      <AskerMark asker={asker}/>
      <span class="sr-only">"{wording.asker(asker)} "</span>
      <span class="out-of">"{count} of {total}"</span>
    </span>
  }
}
