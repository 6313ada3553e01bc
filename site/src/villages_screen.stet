// The coordinator's list of villages.
import fields
import extra/data_table { DataTable }
import ../../src/villages { ListedVillage }
import ./layout { Field, Shell }

data Row { id: Text, name: Text, district: Text }

Row is fields.Fields

view VillagesScreen() at "/villages" in Shell {
  live villages = await Server.villages.list()
  live rows = @villages.map(it => Row { id: it.id, name: it.name, district: it.district })
  live columns = [
    data_table.column("name", "Village"),
    data_table.column("district", "District", filter: true),
  ]
  live table = data_table.table(@rows, row => row.id, @columns)

  <title>"Villages"</title>
  <header>
    <hgroup><h1>"Villages"</h1><p>"Field workers choose from this list."</p></hgroup>
  </header>
  <NewVillageForm/>
  <DataTable table={@table} label="Villages" empty="No villages yet. Add the first one above."/>
}

view NewVillageForm() {
  <form
    class="card"
    on.submit={
      _ = await Server.villages.add(form)
      form.reset()
    }
  >
    <Field label="Village" name="name" required autocomplete="off"/>
    <Field label="District" name="district" required/>
    <button class="primary">"Add village"</button>
  </form>
}
