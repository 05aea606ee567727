// An intake's graduates, where recruiters also record who joined.
import extra/data_table { DataTable, Query }
import widgets/dialog
import widgets/toasts
import ../../share/answers { Outcome, Response }
import ../../src/intakes
import ../../src/outcomes { ShownOutcome }
import ../../src/roster { Graduate }
import ./intake_header { IntakeHeader }
import ./layout { Shell }
import ./parts { Chance, OutcomeBadge, Person, Trail }

view GraduatesScreen(
  id: Text,
  edit search: Text = "",
  edit filter: Text = "",
  edit sort: Text = "",
  edit page: Int = 1,
  edit page_size: Int = 25,
  edit only_awaited: Bool = false,
  edit only_untold: Bool = false,
) at "/intakes/{id}/graduates" in Shell {
  live heading = await Server.intakes.heading(id)
  live graduates = await Server.roster.graduates(id)
  live has_started = @heading.progress.has_started
  live to_record = @heading.progress.to_record
  live listed = @graduates.filter(it => {
    (not @only_awaited or it.outcome is none) and (not @only_untold or it.is_untold)
  })

  live table = data_table.table(
    @listed,
    it => it.id,
    columns(@has_started),
    Query { search: @search, filter: @filter, sort: @sort, page: @page, page_size: @page_size },
    default_sort: "name",
    selectable: @has_started,
    on.query: (@search, @filter, @sort, @page, @page_size) = value.parts(),
  )

  fn record(outcome: Outcome?) {
    // The question goes by the list as it is now, which a colleague may have changed since the
    // ticks.
    differing = @graduates.filter(it => it.outcome is not none and it.outcome != outcome)
    at_risk = Set.of(differing.map(it => it.id))
    shown = @table.rows_when_selected().map(it => {
      ShownOutcome { id: it.id, outcome: it.outcome, may_replace: at_risk.has(it.id) }
    })

    replaced = shown.count(it => it.may_replace)
    if replaced > 0 and not await confirm_replacing(replaced, outcome) { return }

    // The selection is cleared after a refusal too, since its rows are then out of date.
    await Server.outcomes.record(shown, outcome) catch refusal {
      if refusal.kind is :invalid { @table.clear_selection() }
      fail refusal
    }

    @table.clear_selection()
    toasts.show("Saved for {shown.size.with_noun("graduate", "graduates")}.", kind: :success)
  }

  <IntakeHeader heading={@heading} is_empty={@graduates.is_empty()}/>
  if @has_started and @to_record > 0 {
    <p class="alert warning">
      "{@to_record.with_noun("outcome is", "outcomes are")} still to be recorded. Tick the graduates, and say whether they joined."
    </p>
  }
  <DataTable
    table={@table}
    label="Graduates"
    empty={
      if @only_untold {
        "Nobody is waiting to be told their date."
      } else if @only_awaited {
        "Every outcome is recorded."
      } else {
        "Nobody holds an offer for this intake yet."
      }
    }
  >
    view cell(graduate, field) { <GraduateCell graduate={graduate} field={field}/> }
    view filters() {
      if @has_started {
        <label><input type="checkbox" checked={edit @only_awaited}/>"Only those to record"</label>
      }
      if @only_untold or @graduates.any(it => it.is_untold) {
        <label>
          <input type="checkbox" checked={edit @only_untold}/>
          "Only those still to be told their date"
        </label>
      }
    }
    view buttons() {
      if @has_started {
        is_idle = @table.selected.is_empty()
        <button disabled={is_idle} on.click={await record(:joined)}>"Mark joined"</button>
        <button disabled={is_idle} on.click={await record(:did_not_join)}>
          "Mark didn't join"
        </button>
        <button class="ghost" disabled={is_idle} on.click={await record(none)}>
          "Clear outcome"
        </button>
      }
    }
  </DataTable>
}

fn confirm_replacing(count: Int, outcome: Outcome?) -> Bool {
  (verb, fate) = match outcome {
    some(chosen) => ("Change", "replaced by “{chosen.label}”")
    none => ("Clear", "erased")
  }

  await dialog.confirm(
    "{verb} {count.with_noun("recorded outcome", "recorded outcomes")}?",
    detail: "What's recorded will be {fate}, and no copy is kept.",
    accept: verb,
    is_destructive: true,
  )
}

fn columns(has_started: Bool) -> List<data_table.Column> {
  var all: List<data_table.Column> = [
    data_table.column("name", "Name", also_shows: ["address"]),
    data_table.column("college", "College", filter: true),
    data_table.column("responses", "Responses", has_data: false),
    data_table.column("pattern", "Last two", filter: true, cell_class: "wide-only"),
  ]

  all.push(
    if has_started {
      data_table.column("outcome", "Outcome", searchable: false)
    } else {
      data_table.column("chance", "Joining rate", searchable: false)
    }
  )

  all
}

view GraduateCell(graduate: Graduate, field: Text) {
  match field {
    "name" => <Person graduate={graduate}/>
    "college" => "{graduate.college}"
    "responses" => <Trail trail={graduate.trail}/>
    "pattern" => "{graduate.pattern else ""}"
    "chance" => <Chance graduate={graduate}/>
    else => if graduate.outcome is some(outcome) {
      <OutcomeBadge outcome={outcome}/>
    } else {
      <span class="muted">"To record"</span>
    }
  }
}
