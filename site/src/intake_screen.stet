// One intake: its heading, and its list of graduates.
import locale
import extra/data_table { DataTable }
import ../../src/intakes
import ../../src/offers
import ./layout { Shell }
import ./offer_forms { AddOffersDialog }

view GraduatesScreen(id: Text) at "/intakes/{id}/graduates" in Shell {
  live plan = await Server.intakes.plan(id)
  live listed = await Server.offers.list(id)
  live columns = [
    data_table.column("name", "Name", also_shows: ["address"]),
    data_table.column("college", "College", filter: true),
  ]
  live table = data_table.table(@listed, row => row.id, @columns, default_sort: "name")
  var is_adding = false

  <title>{@plan.name}</title>
  <header>
    <hgroup>
      <h1>{@plan.name}</h1>
      <p>"Joining on {locale.date(@plan.starts_on, :long)}"</p>
    </hgroup>
    <button class="primary" on.click={@is_adding = true}>"Add graduates"</button>
  </header>
  <DataTable table={@table} label="Graduates" empty="Nobody holds an offer for this intake yet.">
    view cell(row, field) {
      match field {
        "name" => <div class="person"><b>{row.name}</b><small>{row.address}</small></div>
        else => "{@table.cell_text(row, field)}"
      }
    }
  </DataTable>
  if @is_adding {
    <AddOffersDialog intake_id={id} on.close={@is_adding = false}/>
  }
}
