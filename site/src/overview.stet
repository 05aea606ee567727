// A recruiter's first screen, which has every intake.
import locale
import ../../src/intakes
import ./intake_forms { NewIntakeDialog }

pub view Overview() {
  live listed = Server.intakes.list()
  var is_adding = false

  <header>
    <h1>"Forecast"</h1>
    <button class="primary" on.click={@is_adding = true}>"New intake"</button>
  </header>
  <ul class="list">
    for row in @listed else [] {
      <li>
        <a href="/intakes/{row.id}/graduates">{row.plan.name}</a>{locale.date(row.plan.starts_on)}
      </li>
    }
  </ul>
  if @is_adding { <NewIntakeDialog on.close={@is_adding = false}/> }
}
