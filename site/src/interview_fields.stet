// The fields of an interview, for entering one and for correcting it.
import editing { Draft }
import locale
import text_search
import time
import widgets/combobox { Option }
import ../../share/places
import ../../share/survey { Answer, Asker, Need, Question }
import ../../src/interviews { Details }
import ../../src/villages { ListedVillage }
import ./wording { Phrase }

// `children` goes under the question about handing out aid. `on.type_date` gets each date that the
// worker types, and none of those that the form starts with.
pub view InterviewFields(
  edit draft: Draft<Details>,
  villages: List<ListedVillage>,
  is_saving: Bool,
  children: view(),
  on.type_date: time.Date?,
) {
  live village = villages.first_where(it => it.id == @draft.village_id.value())

  // A form that's busy still takes a paste, and holds keys for later, unless it's disabled too.
  <fieldset class="fields" disabled={is_saving}>
    <div class="card stack">
      <div class="place">
        <VillageField
          village_id={edit @draft.village_id}
          villages={villages}
          on.change={ask_again_about_aid(edit @draft)}
        />
        <div>
          <label>
            "Date"
            <input
              type="date"
              value={edit @draft.date}
              required
              on.change={on.type_date(@draft.date.value())}
            />
          </label>
        </div>
      </div>
      if @village?.latest_delivery is some(day) {
        <LatestDelivery day={day} interview_date={@draft.date.value()}/>
      }
      <AskerField asker={edit @draft.asker}/>
      children()
    </div>
    <div class="card stack questions">
      <AnswerField question={:enough} answer={edit @draft.enough}/>
      <AnswerField question={:fair} answer={edit @draft.fair}/>
      <NeedsField needs={edit @draft.needs}/>
    </div>
  </fieldset>
}

// Does what choosing that village in its field does.
pub fn go_to(edit draft: Draft<Details>, village_id: Text) {
  if draft.village_id.value() != village_id { ask_again_about_aid(edit draft) }
  draft.village_id.set(village_id)
}

// Whether someone handed out aid is a fact about one village, so each new village asks again.
fn ask_again_about_aid(edit draft: Draft<Details>) { draft.asker = Draft<Asker>.blank() }

view VillageField(edit village_id: Draft<Text?>, villages: List<ListedVillage>, on.change) {
  var search = ""
  live options =
    villages.map(it => Option { value: it.id, label: places.full_name(it.name, it.district) })

  <div>
    <label>
      "Village"
      <combobox.SelectField
        value={edit @village_id}
        options={@options.filter(option => text_search.contains(option.label, @search))}
        saved={@options.first_where(option => option.value == @village_id.value())}
        mode={:auto_highlight}
        no_options="Not on the list. Ask your coordinator to add it."
        placeholder="Type to search"
        required
        on.search={@search = value}
        on.change={on.change()}
      />
    </label>
  </div>
}

view LatestDelivery(day: time.Date, interview_date: time.Date?) {
  <div class="delivery" role="status">
    <p>"The latest delivery here was on " <b>{locale.date(day)}</b> "."</p>
    if interview_date is some(date) and date < day {
      <p class="alert warning">
        "This interview is dated before that, so it's about an earlier delivery."
      </p>
    } else {
      <p class="muted">"Ask about that one."</p>
    }
  </div>
}

view AskerField(edit asker: Draft<Asker>) {
  <fieldset id="who-asks" tabindex="-1">
    <legend>"Did you also hand out aid in this village?"</legend>
    <div class="choices">
      <label class="choice">
        <input type="radio" value="distributor" checked={edit @asker}/>
        <span>"Yes, I handed out aid"</span>
      </label>
      <label class="choice">
        <input type="radio" value="independent" checked={edit @asker}/>
        <span>"No, I only listen"</span>
      </label>
    </div>
  </fieldset>
}

view AnswerField(question: Question, edit answer: Draft<Answer>) {
  <fieldset id="question-{question.name}" tabindex="-1">
    <legend><BothLanguages phrase={wording.question(question)}/></legend>
    <div class="choices">
      for choice in Answer.all {
        <label class="choice">
          <input type="radio" value={choice.name} checked={edit @answer}/>
          <BothLanguages phrase={wording.answer(choice)}/>
        </label>
      }
    </div>
  </fieldset>
}

view NeedsField(edit needs: Draft<List<Need>>) {
  <fieldset>
    <legend><BothLanguages phrase={wording.needs_question}/></legend>
    <div class="choices needs">
      for need in Need.all {
        <label class="choice">
          <input type="checkbox" value={need.name} checked={edit @needs}/>
          <BothLanguages phrase={wording.need(need)}/>
        </label>
      }
    </div>
  </fieldset>
}

view BothLanguages(phrase: Phrase) {
  <span class="both">
    <span>{phrase.english}</span>
    <span lang="ur-Latn">{phrase.urdu}</span>
  </span>
}
