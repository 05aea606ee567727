// An intake's forecast as each month began.
import extra/data_table
import ../../share/heads
import ../../src/track_record { Row }
import ./parts { month_and_year }

pub view TrackRecord(rows: List<Row>) {
  live has_outcomes = rows.any(it => it.joined is not none)
  live table = data_table.table(rows, it => "{it.month}", columns(@has_outcomes))

  <section class="stack track-record">
    <h2>"Track record"</h2>
    <p class="muted">
      "The forecast as each month began, from the responses before it and the intakes that had started."
      if @has_outcomes { " It has only the graduates whose outcome is recorded." }
    </p>
    <data_table.Table table={@table} label="Track record" cards={false}>
      view cell(row, field) {
        match field {
          "month" => "{month_and_year(row.month)}"
          "expected" => if row.expected is some(count) {
            <b>{heads.to_a_tenth(count)}</b>
          } else {
            <span class="muted">"No forecast"</span>
          }
          else => "{@table.cell_text(row, field)}"
        }
      }
    </data_table.Table>
    if @table.page_count > 1 { <data_table.Footer table={@table}/> }
    <small class="muted">
      "It's worked out from today's records and settings, so a move, a new date, a reissue or a corrected outcome can change an old row."
    </small>
  </section>
}

fn columns(has_outcomes: Bool) -> List<data_table.Column> {
  var all: List<data_table.Column> = [
    data_table.column("month", "Month", sortable: false),
    data_table.column("months_to_go", "Months to go", sortable: false),
    data_table.column("counted", "Counted", sortable: false),
    data_table.column("unknown", "Unknown", sortable: false),
    data_table.column("expected", "Expected", sortable: false),
  ]

  if has_outcomes {
    all.push(data_table.column("joined", "Counted who joined", sortable: false))
  }

  all
}
