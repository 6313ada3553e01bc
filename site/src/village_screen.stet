// One village: its finding, the answers behind that, and who asked.
import icons { Icon }
import locale
import ../../share/comparison { Comparison, least_interviews }
import ../../src/village_report { VillageReport }
import ./gap_chart { GapChart, Legend }
import ./layout { Shell }
import ./progress { Progress }
import ./verdicts { ConflictInCounts }
import ./village_answers { Answers, Needs }
import ./village_editor { VillageEditor }
import ./village_rounds { Rounds }
import ./village_visits { Visits }
import ./village_workers { Workers }
import ../../src/people
import ../../src/visits

view VillageScreen(id: Text, round: Text = "") at "/villages/{id}" in Shell {
  live report = await Server.village_report.get(id)
  live team = await Server.people.list()
  live visits = await Server.visits.all()
  live village = @report.found.village
  live chosen =
    @report.rounds.first_where(it => village_rounds.id_of(it) == round) else @report.rounds[0]
  live not_distributors = @team.filter(person => {
    @report.workers.all(it => it.id != person.id or it.grounds.counts_as() is :independent)
  })

  var is_editing = false

  <title>{@village.name}</title>
  <header>
    <hgroup><h1>{@village.name}</h1><p>{@village.district}</p></hgroup>
    <div class="row">
      <a class="button" href="/interviews?filter=village:{id}">
        <Icon name={icons.clipboard_list}/>"Read the interviews"
      </a>
      <button class="ghost" on.click={@is_editing = true}><Icon name={icons.pencil}/>"Edit"</button>
    </div>
  </header>
  if @is_editing {
    <VillageEditor
      village={@village}
      has_interviews={@report.workers.any(worker => worker.interviews > 0)}
      has_own_count={@report.workers.any(worker => worker.is_me and worker.taken_back is not none)}
      on.close={@is_editing = false}
    />
  }
  <Verdict report={@report}/>
  <section id="rounds">
    <Rounds report={@report} chosen_id={village_rounds.id_of(@chosen)}/>
  </section>
  <div class="columns">
    <section class="wide"><Answers report={@chosen}/></section>
    <section><Needs report={@chosen}/></section>
  </div>
  <div class="columns">
    <section id="visits">
      <Visits
        village={@village}
        visits={@visits.filter(visit => visit.village.id == id)}
        listeners={@not_distributors.filter(person => not person.is_disabled)}
        team={@team}
      />
    </section>
    <section>
      <Workers
        village={@village}
        workers={@report.workers}
        others={@not_distributors}
        team={@team}
      />
    </section>
  </div>
}

view Verdict(report: VillageReport) {
  live comparison = report.found.comparison
  live finding = @comparison.finding

  <div class="card verdict">
    <div class="stack">
      <h2 class={verdicts.tone(@finding)}>
        <Icon name={verdicts.icon(@finding)}/>{@finding.title()}
      </h2>
      <p>{verdicts.meaning(@finding, @comparison.gap is not none)}</p>
      <ConflictInCounts comparison={@comparison}/>
      if report.found.village.latest_delivery is some(day) {
        <p class="muted">"This is about the latest delivery, on {locale.date(day)}."</p>
      }
      if report.last_independent is some(date) {
        <p class="muted">"Last heard independently on {locale.date(date)}."</p>
      }
    </div>
    <div class="stack">
      if @finding is not :visit_needed {
        <Legend/>
        <GapChart comparison={@comparison}/>
      }
      if @comparison.gap is none { <Shortfall comparison={@comparison}/> }
    </div>
  </div>
}

view Shortfall(comparison: Comparison) {
  live (by_distributors, independent) =
    (comparison.distributors.interviews, comparison.independent.interviews)

  <div class="shortfall">
    <p>"A gap takes {least_interviews} interviews of each kind."</p>
    <p>
      <Progress asker={:distributor} count={@by_distributors}/>"{@by_distributors} by distributors"
    </p>
    <p><Progress asker={:independent} count={@independent}/>"{@independent} independent"</p>
  </div>
}
