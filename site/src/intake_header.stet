// The top of an intake's screens.
import locale
import ../../src/intakes { Heading }
import ./offer_forms { AddOffersDialog }

pub view IntakeHeader(heading: Heading) {
  live plan = heading.plan
  var is_adding = false

  <title>{@plan.name}</title>
  <header>
    <hgroup>
      <h1>{@plan.name}</h1>
      <p>"{when(heading)} · {@plan.seats.with_noun("seat", "seats")}"</p>
    </hgroup>
    if heading.days_to_go > 0 {
      <button class="primary" on.click={@is_adding = true}>"Add graduates"</button>
    }
  </header>
  if @is_adding {
    <AddOffersDialog intake_id={heading.id} on.close={@is_adding = false}/>
  }
}

pub fn when(heading: Heading) -> Text {
  date = locale.date(heading.plan.starts_on)
  if heading.days_to_go <= 0 { return "Started on {date}" }
  "Starts on {date}, in {heading.days_to_go.with_noun("day", "days")}"
}
