// The coordinator's first screen: every village, under what its interviews show.
import icons { Icon }
import locale
import ../../share/comparison { Finding, Tally, least_interviews }
import ../../src/findings { EarlierRound, VillageFinding }
import ../../src/visits { OpenVisit }
import ./badges { AskerMark, DueDate }
import ./gap_chart { GapChart, Legend }
import ./layout { Shell }
import ./progress { Progress }
import ./round_days
import ./verdicts { ConflictInCounts }

view FindingsScreen(edit district: Text = "") at "/findings" in Shell {
  live everywhere = await Server.findings.all()
  live visits = await Server.visits.all()
  live shown = @everywhere.filter(it => @district.is_empty() or it.village.district == @district)
  live interviews =
    @shown.sum(it => it.comparison.distributors.interviews + it.comparison.independent.interviews)

  <title>"Findings"</title>
  <header>
    <hgroup>
      <h1>"Findings"</h1>
      <p>
        "{@interviews.with_noun("interview", "interviews")} in {@shown.size.with_noun("village", "villages")}"
        if @shown.any(it => it.village.latest_delivery is not none) {
          ", counting from each village's latest delivery"
        }
      </p>
    </hgroup>
    <div class="row">
      <DistrictChoice district={edit @district} everywhere={@everywhere}/>
      if not @everywhere.is_empty() {
        <a class="button" href="/findings.csv" download>
          <Icon name={icons.download}/>"Download all"
        </a>
      }
    </div>
  </header>
  if @everywhere.is_empty() {
    <div class="empty">
      <p>
        "Add the villages where aid has gone, and invite your field workers. What they hear will be compared here."
      </p>
      <a class="button primary" href="/villages">"Add villages"</a>
    </div>
  } else {
    <div class="totals">
      for finding in Finding.all {
        <Total finding={finding} count={with_finding(@shown, finding).size}/>
      }
    </div>
    <Legend/>
    for finding in Finding.all {
      <Group finding={finding} villages={with_finding(@shown, finding)} visits={@visits}/>
    }
  }
}

// The most pressing come first. Sorts are stable, so the rest stay in order of name.
fn with_finding(villages: [VillageFinding], finding: Finding) -> List<VillageFinding> {
  villages.filter(it => it.comparison.finding == finding).sorted_by(it => match finding {
    :polite => -(it.comparison.gap?.widest() else 0)
    :visit_needed => -it.comparison.distributors.interviews
    else => 0
  })
}

view DistrictChoice(edit district: Text, everywhere: List<VillageFinding>) {
  live districts = Set.of(everywhere.map(it => copy it.village.district)).keys().sorted()

  if @districts.size > 1 or not @district.is_empty() {
    <select aria-label="District" value={edit @district}>
      <option value="">"All districts"</option>
      for name in @districts { <option value={name}>{name}</option> }
    </select>
  }
}

view Total(finding: Finding, count: Int) {
  <a class="total" class.zero={count == 0} href="#{finding.name}">
    <span class="count {verdicts.tone(finding)}">
      <b>{count}</b><Icon name={verdicts.icon(finding)}/>
    </span>
    <span>{finding.title()}</span>
  </a>
}

view Group(finding: Finding, villages: List<VillageFinding>, visits: List<OpenVisit>) {
  if villages.is_empty() { return }
  <section id={finding.name}>
    <hgroup>
      <h2>
        <Icon name={verdicts.icon(finding)} class={verdicts.tone(finding)}/>
        {finding.title()}
      </h2>
      <p>{verdicts.meaning(finding, villages.all(it => it.comparison.gap is not none))}</p>
    </hgroup>
    <ul class="villages">
      for found in villages key found.village.id {
        <VillageCard found={found} visits={visits.filter(it => it.village.id == found.village.id)}/>
      }
    </ul>
  </section>
}

view VillageCard(found: VillageFinding, visits: List<OpenVisit>) {
  live comparison = found.comparison

  <li class="card">
    <div class="place">
      <h3><a href="/villages/{found.village.id}">{found.village.name}</a></h3>
      <span class="muted">{found.village.district}</span>
    </div>
    if found.village.latest_delivery is some(day) {
      <p class="delivery muted">"Latest delivery on {locale.date(day)}"</p>
    }
    if found.taken_back > 0 {
      <p class="taken-back warning">
        "{found.taken_back.with_noun("complaint was", "complaints were")} taken back"
      </p>
    }
    if @comparison.finding is :visit_needed {
      <p class="heard">{unchecked_answers(@comparison.distributors)}</p>
      <p class="counts">
        <Progress asker={:independent} count={@comparison.independent.interviews}/>
        "{@comparison.independent.interviews} of {least_interviews} independent interviews"
      </p>
    } else {
      <GapChart comparison={@comparison}/>
      <ConflictInCounts comparison={@comparison}/>
      <p class="counts">
        <span class="asker">
          <AskerMark asker={:distributor}/>"{@comparison.distributors.interviews} by distributors"
        </span>
        <span class="asker">
          <AskerMark asker={:independent}/>"{@comparison.independent.interviews} independent"
        </span>
      </p>
    }
    if found.earlier is some(earlier) { <Earlier earlier={earlier}/> }

    // Old interviews can give a village another finding while its visit is still to be made.
    if @comparison.finding is :visit_needed or not visits.is_empty() {
      <Planned village_id={found.village.id} visits={visits}/>
    }
  </li>
}

// This has none of the finding's color, so that it isn't taken for how things stand now.
view Earlier(earlier: EarlierRound) {
  <div class="earlier">
    <p>
      "Earlier round: {earlier.comparison.finding.title()}, with {earlier.complaints.with_noun("complaint", "complaints")}"
    </p>
    <small class="muted">{round_days.describe(earlier.round)}</small>
  </div>
}

view Planned(village_id: Text, visits: List<OpenVisit>) {
  for visit in visits key visit.worker_id {
    <div class="planned">
      <div>
        <p>"{visit.worker} is to visit"</p>
        <small class="muted">"{visit.heard} of {least_interviews} households heard"</small>
      </div>
      <DueDate due={visit.due}/>
    </div>
  }
  if visits.is_empty() {
    <div class="planned">
      <p class="muted">"Nobody is due to visit"</p>
      <a class="button small" href="/villages/{village_id}#visits">"Ask someone"</a>
    </div>
  }
}

fn unchecked_answers(heard: Tally) -> Text {
  if (heard.percent_yes(:enough), heard.percent_yes(:fair)) is (some(enough), some(fair)) {
    return "Of {heard.interviews} households, {enough}% told distributors that it was enough, and {fair}% that it was fair. That's unchecked."
  }

  if heard.interviews == 0 { return "Distributors haven't asked anyone." }
  "Distributors have asked {heard.interviews.with_noun("household", "households")}."
}
