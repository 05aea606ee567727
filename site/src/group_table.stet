// An intake's graduates, grouped by their last two responses.
import fields
import extra/data_table { Query }
import ../../share/answers { Pattern }
import ../../share/heads
import ../../src/groups { Group }
import ./parts { Mark }

// `chance` and `expected` are in millionths, and none for a pattern that's unknown.
data Row { label: Text, pattern: Pattern, people: Int, cases: Int, chance: Int?, expected: Int? }

Row is fields.Fields

fn Row.new(group: Group) -> Row {
  Row {
    label: group.rate.pattern.label(),
    pattern: group.rate.pattern,
    people: group.people,
    cases: group.rate.cases,
    chance: group.rate.chance,
    expected: group.rate.chance.map(chance => chance * group.people),
  }
}

fn columns(is_known: Bool) -> List<data_table.Column> {
  var all: List<data_table.Column> = [
    data_table.column("label", "Pattern"),
    data_table.column("people", "People"),
    data_table.column("cases", "Cases"),
  ]

  if is_known {
    all += [data_table.column("chance", "Rate"), data_table.column("expected", "Expected")]
  }

  all
}

pub view GroupTable(intake_id: Text, label: Str, groups: List<Group>, is_known: Bool) {
  live rows = groups.map(it => Row(it)).sorted_by(it => -it.people)

  // There are only sixteen patterns, so they always fit on the first page.
  live table = data_table.table(@rows, it => it.label, columns(is_known))

  <data_table.Table
    table={@table}
    label={label}
    class="groups"
    cards={false}
    empty={
      if is_known { "Nobody is forecast by their pattern." } else { "Nobody's pattern is unknown." }
    }
  >
    view cell(row, field) {
      match field {
        "label" => <PatternLink intake_id={intake_id} pattern={row.pattern}/>
        "chance" => if row.chance is some(chance) { "{heads.percent(chance)}%" }
        "expected" => if row.expected is some(count) { <b>{heads.to_a_tenth(count)}</b> }
        else => "{@table.cell_text(row, field)}"
      }
    }
  </data_table.Table>
}

// Leads to the graduates whom its row counts: those with this pattern and no outcome yet.
view PatternLink(intake_id: Text, pattern: Pattern) {
  filter = Query {}.with_filter("pattern", pattern.label(), true).filter

  <a class="row-link" href="/intakes/{intake_id}/graduates?filter={filter}&only_awaited=true">
    <span class="trail"><Mark response={pattern.earlier}/><Mark response={pattern.latest}/></span>
    <span class="pattern-label">{pattern.label()}</span>
  </a>
}
