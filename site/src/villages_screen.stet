// The coordinator's list of villages.
import fields
import icons { Icon }
import text_search
import extra/data_table { DataTable, FilterOption }
import widgets/combobox { Combobox }
import ../../share/comparison { Finding }
import ../../share/places
import ../../src/findings { VillageFinding }
import ../../src/villages
import ./delivery_dialog { DeliveryDialog, Destination }
import ./layout { Field, Shell }
import ./verdicts

data Row {
  id: Text,
  name: Text,
  district: Text,
  finding: Finding,
  distributors: Int,
  independent: Int,
}

Row is fields.Fields

fn Row.new(found: VillageFinding) -> Row {
  VillageFinding { village, comparison, .. } = found
  Row {
    id: village.id,
    name: village.name,
    district: village.district,
    finding: comparison.finding,
    distributors: comparison.distributors.interviews,
    independent: comparison.independent.interviews,
  }
}

view VillagesScreen() at "/villages" in Shell {
  live found = await Server.findings.all()
  live titles = Finding.all.map(it => FilterOption { value: it.name, label: it.title() })
  live columns = [
    data_table.column("name", "Village"),
    data_table.column("district", "District", filter: true),
    data_table.column("finding", "Finding", options: @titles),
    data_table.column("distributors", "By distributors"),
    data_table.column("independent", "Independent"),
  ]
  live table =
    data_table.table(@found.map(it => Row(it)), row => row.id, @columns, selectable: true)

  // These are kept as they were ticked, so that the server hears of one that's removed meanwhile.
  var delivering_to: List<Destination> = []

  fn ask_for_the_day() {
    @delivering_to = @table.selected_rows()
      .map(it => Destination { id: it.id, name: places.full_name(it.name, it.district) })
  }

  <title>"Villages"</title>
  <header>
    <hgroup>
      <h1>"Villages"</h1>
      <p>
        "Field workers choose from this list. Tick villages to record a delivery to them. The figures count each kind of interview, from a village's latest delivery on."
      </p>
    </hgroup>
  </header>
  <NewVillageForm districts={Set.of(@found.map(it => copy it.village.district)).keys()}/>
  <DataTable
    table={@table}
    label="Villages"
    class="highlights-rows"
    empty="No villages yet. Add the first one above."
  >
    view cell(row, field) {
      match field {
        "name" => <a class="row-link" href="/villages/{row.id}">{row.name}</a>
        "finding" => <span class="badge {verdicts.tone(row.finding)}">{row.finding.title()}</span>
        else => "{@table.cell_text(row, field)}"
      }
    }

    view buttons() {
      <button disabled={@table.selected.is_empty()} on.click={ask_for_the_day()}>
        <Icon name={icons.truck}/>"Record a delivery"
      </button>
    }
  </DataTable>
  if not @delivering_to.is_empty() {
    <DeliveryDialog
      villages={@delivering_to}
      on.record={@table.clear_selection()}
      on.close={@delivering_to = []}
    />
  }
}

// Villages tend to be added a district at a time, so the district stays for the next one.
view NewVillageForm(districts: List<Text>) {
  var district = ""

  // allow(unchecked-edit): This only adds a village, and the districts are suggestions.
  <form
    class="card inline"
    on.submit={
      _ = await Server.villages.add(form)
      form.reset()
      Window.focus("new-village")
    }
  >
    <Field label="Village" id="new-village" name="name" required autocomplete="off"/>
    <div>
      <label>
        "District"
        <Combobox
          name="district"
          text={@district}
          options={districts.filter(known => text_search.contains(known, @district))}
          required
          on.input={@district = value}
          on.pick={@district = value}
        >
          view row(known) { {known} }
        </Combobox>
      </label>
    </div>
    <button class="primary">"Add village"</button>
  </form>
}
