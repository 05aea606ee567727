// The graduates whom a recruiter should talk to.
import extra/data_table { DataTable, FilterOption, Query }
import ../../share/answers { Response }
import ../../src/cooled { Cooled }
import ./layout { Shell }
import ./parts { Chance, Person, Trail, month_and_year }

view CooledScreen(
  edit search: Text = "",
  edit filter: Text = "",
  edit sort: Text = "",
  edit page: Int = 1,
  edit page_size: Int = 25,
) at "/cooled" in Shell {
  live people = await Server.cooled.list()
  live table = data_table.table(
    @people,
    it => it.graduate.id,
    columns(),
    Query { search: @search, filter: @filter, sort: @sort, page: @page, page_size: @page_size },
    on.query: (@search, @filter, @sort, @page, @page_size) = value.parts(),
  )

  <title>"Cooled"</title>
  <header>
    <hgroup>
      <h1>"Cooled"</h1>
      <p>
        "Graduates who've given a colder answer than before, or have gone quiet. Each is to do until they warm up, or you open them and add a note."
      </p>
    </hgroup>
  </header>
  <DataTable table={@table} label="Cooled graduates" empty="Nobody's answers have cooled.">
    view cell(row, field) { <CooledCell row={row} field={field}/> }
  </DataTable>
}

fn columns() -> List<data_table.Column> {
  colder = Response.all[1..].map(it => FilterOption { value: it.name, label: it.label })
  follow_ups = [
    FilterOption { value: "to_do", label: "To do" },
    FilterOption { value: "done", label: "Done" },
  ]
  [
    data_table.column("graduate.name", "Name", also_shows: ["graduate.address"]),
    data_table.column("intake", "Intake", filter: true),
    data_table.column("responses", "Responses", has_data: false),
    data_table.column("latest", "Cooling", options: colder, cell_class: "wrap", also_shows: [
      "comment",
    ]),
    data_table.column("graduate.chance", "Joining rate", searchable: false),
    data_table.column("follow_up", "Follow-up", options: follow_ups, searchable: false),
  ]
}

view CooledCell(row: Cooled, field: Text) {
  match field {
    "graduate.name" => <Person graduate={row.graduate}/>
    "intake" => "{row.intake}"
    "responses" => <Trail trail={row.graduate.trail}/>
    "latest" => <Change row={row}/>
    "graduate.chance" => <Chance graduate={row.graduate}/>
    else => match row.follow_up {
      :to_do => <span class="status warning">"To do"</span>
      :done => <span class="status success">"Done"</span>
    }
  }
}

view Change(row: Cooled) {
  <div class="two-lines change is-{row.latest.name}">
    <span>
      <b>
        if row.has_answered {
          "{row.latest.label}, was {row.was.name}"
        } else {
          "Has never answered"
        }
      </b>
      " · " <span class="month">{month_and_year(row.month)}</span>
      if row.reason is some(reason) { " · {reason.label}" }
    </span>
    if not row.comment.is_blank() { <small>"“{row.comment}”"</small> }
  </div>
}
