// The top of an intake's screens.
import locale
import router
import ../../src/intakes { Heading }
import ./intake_forms { EditIntakeDialog }
import ./offer_forms { AddOffersDialog }

pub view IntakeHeader(heading: Heading, is_empty: Bool) {
  live plan = heading.plan
  live is_on_list = router.segments().size > 2
  var is_adding = false
  var is_editing = false

  <title>{@plan.name}</title>
  <header>
    <hgroup>
      <h1>{@plan.name}</h1>
      <p>"{when(heading)} · {@plan.seats.with_noun("seat", "seats")}"</p>
    </hgroup>
    <div class="row">
      <button on.click={@is_editing = true}>"Edit intake"</button>
      if not heading.progress.has_started {
        <button class="primary" on.click={@is_adding = true}>"Add graduates"</button>
      }
    </div>
  </header>
  <nav class="subnav" aria-label="This intake">
    <a href="/intakes/{heading.id}" aria-current={if not @is_on_list { "page" }}>
      "Summary"
    </a>
    <a href="/intakes/{heading.id}/graduates" aria-current={if @is_on_list { "page" }}>
      "Graduates"
    </a>
  </nav>
  if @is_editing {
    <EditIntakeDialog
      id={heading.id}
      plan={@plan}
      may_delete={is_empty}
      on.close={@is_editing = false}
    />
  }
  if @is_adding {
    <AddOffersDialog intake_id={heading.id} on.close={@is_adding = false}/>
  }
}

pub fn when(heading: Heading) -> Text {
  date = locale.date(heading.plan.starts_on)
  if heading.progress.has_started { return "Started on {date}" }
  "Starts on {date}, in {heading.days_to_go.with_noun("day", "days")}"
}
