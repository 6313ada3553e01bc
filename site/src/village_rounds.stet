// A village's rounds, from which a coordinator chooses whose answers to read.
import calls { Seen }
import fields
import icons { Icon }
import locale
import time
import extra/data_table
import widgets/dialog
import ../../share/comparison { Finding }
import ../../share/places
import ../../src/deliveries
import ../../src/village_report { RoundReport, VillageReport }
import ./delivery_dialog { DeliveryDialog, Destination }
import ./gaps
import ./round_days
import ./verdicts

// What the page's address calls a round.
pub fn id_of(report: RoundReport) -> Text {
  if report.round.delivery is some(day) { "{day}" } else { "first" }
}

data Row {
  id: Text,
  delivery: time.Date?,
  days: Text,
  finding: Finding,
  distributors: Int,
  independent: Int,
  gap: Text,
}

Row is fields.Fields

fn Row.new(report: RoundReport) -> Row {
  RoundReport { round, comparison, .. } = report
  Row {
    id: id_of(report),
    delivery: round.delivery,
    days: round_days.describe(round),
    finding: comparison.finding,
    distributors: comparison.distributors.interviews,
    independent: comparison.independent.interviews,
    gap: gaps.describe_both(comparison.gap),
  }
}

pub view Rounds(report: VillageReport, chosen_id: Text) {
  live village = report.found.village
  live columns = [
    data_table.column("days", "Days", sortable: false),
    data_table.column("finding", "Finding", sortable: false),
    data_table.column("distributors", "By distributors", sortable: false),
    data_table.column("independent", "Independent", sortable: false),
    data_table.column("gap", "Gap", sortable: false, cell_class: "wrap"),
    data_table.actions_column("Remove its delivery"),
  ]
  live table = data_table.table(report.rounds.map(it => Row(it)), row => row.id, @columns)
  var is_recording = false

  <header>
    <hgroup>
      <h2>"Rounds"</h2>
      <p>
        "Each delivery begins a round, which is judged on its own interviews. Choose one to read its answers."
      </p>
    </hgroup>
    <button on.click={@is_recording = true}><Icon name={icons.truck}/>"Record a delivery"</button>
  </header>
  if @is_recording {
    <DeliveryDialog
      villages={[
        Destination { id: @village.id, name: places.full_name(@village.name, @village.district) },
      ]}
      on.close={@is_recording = false}
    />
  }
  <data_table.Table table={@table} label="Rounds" class="highlights-rows">
    view cell(row, field) {
      match field {
        "days" => <a
          class="row-link"
          href="/villages/{@village.id}?round={row.id}"
          aria-current={if row.id == chosen_id { "true" }}
        >
          {row.days}
        </a>
        "finding" => <span class="badge {verdicts.tone(row.finding)}">{row.finding.title()}</span>
        "distributors" | "independent" | "gap" => "{@table.cell_text(row, field)}"
        else => if row.delivery is some(day) { <RemoveButton report={report} day={day}/> }
      }
    }
  </data_table.Table>
  if @table.page_count > 1 { <data_table.Footer table={@table}/> }
}

view RemoveButton(report: VillageReport, day: time.Date) {
  fn remove() {
    village = copy report.found.village
    finding = if day == village.latest_delivery {
      report.finding_without_latest_delivery
    } else {
      report.found.comparison.finding
    }

    is_sure = await dialog.confirm(
      "Remove the delivery on {locale.date(day)}?",
      detail: "Its interviews will join the round before. {village.name}'s finding would then be “{finding.title()}”.",
      accept: "Remove it",
      is_destructive: true,
    )
    if is_sure {
      // allow(unchecked-edit): This is the finding in the question, which no refresh changes.
      await Server.deliveries.remove(village.id, day, Seen.of(finding))
    }
  }

  <button
    class="ghost icon small"
    aria-label="Remove the delivery on {locale.date(day)}"
    on.click={await remove()}
  >
    <Icon name={icons.trash_2}/>
  </button>
}
