// A village's rounds, from which a coordinator chooses whose answers to read.
import fields
import icons { Icon }
import extra/data_table
import ../../share/comparison { Finding, Gap }
import ../../share/survey { Question }
import ../../src/village_report { RoundReport }
import ../../src/villages { ListedVillage }
import ./delivery_dialog { DeliveryDialog, Destination }
import ./gap_chart
import ./round_days
import ./verdicts
import ./wording

// What the page's address calls a round.
pub fn id_of(report: RoundReport) -> Text {
  if report.round.delivery is some(day) { "{day}" } else { "first" }
}

data Row { id: Text, days: Text, finding: Finding, distributors: Int, independent: Int, gap: Text }

Row is fields.Fields

fn Row.new(report: RoundReport) -> Row {
  RoundReport { round, comparison, .. } = report
  Row {
    id: id_of(report),
    days: round_days.describe(round),
    finding: comparison.finding,
    distributors: comparison.distributors.interviews,
    independent: comparison.independent.interviews,
    gap: describe_both(comparison.gap),
  }
}

fn describe_both(gap: Gap?) -> Text {
  points = gap else return gap_chart.describe(none)
  Question.all.map(it => "{wording.topic(it)}: {gap_chart.describe(points.on(it))}.").join(" ")
}

pub view Rounds(village: ListedVillage, rounds: List<RoundReport>, chosen_id: Text) {
  live columns = [
    data_table.column("days", "Days", sortable: false),
    data_table.column("finding", "Finding", sortable: false),
    data_table.column("distributors", "By distributors", sortable: false),
    data_table.column("independent", "Independent", sortable: false),
    data_table.column("gap", "Gap", sortable: false, cell_class: "wrap"),
  ]
  live table = data_table.table(rounds.map(it => Row(it)), row => row.id, @columns)
  var is_recording = false

  <header>
    <hgroup>
      <h2>"Rounds"</h2>
      <p>"Each delivery begins a round, which is judged on its own interviews."</p>
    </hgroup>
    <button on.click={@is_recording = true}><Icon name={icons.truck}/>"Record a delivery"</button>
  </header>
  if @is_recording {
    <DeliveryDialog
      villages={[Destination { id: village.id, name: "{village.name}, {village.district}" }]}
      on.close={@is_recording = false}
    />
  }
  <data_table.Table table={@table} label="Rounds">
    view cell(row, field) {
      match field {
        "days" => <a
          class="row-link"
          href="/villages/{village.id}?round={row.id}"
          aria-current={if row.id == chosen_id { "true" }}
        >
          {row.days}
        </a>
        "finding" => <span class="badge {verdicts.tone(row.finding)}">{row.finding.title()}</span>
        else => "{@table.cell_text(row, field)}"
      }
    }
  </data_table.Table>
  if @table.page_count > 1 { <data_table.Footer table={@table}/> }
}
