// A recruiter's first screen, which has every intake.
import fields
import icons { Icon }
import locale
import time { Date }
import extra/data_table
import ../../src/outlooks { Outlook }
import ./forecast_parts { ForecastBar, HalfRecordedWarning, Headline, expected, kept_out }
import ./intake_forms { NewIntakeDialog }
import ./intake_header { when }
import ./practice_parts { PracticeOffer }

pub view Overview(is_admin: Bool) {
  live all = Server.outlooks.all()
  var is_adding = false

  <header>
    <hgroup>
      <h1>"Forecast"</h1>
      <p>"Who'll arrive, going by what earlier graduates did after the same answers."</p>
    </hgroup>
    <button class="primary" on.click={@is_adding = true}>"New intake"</button>
  </header>
  match @all {
    none => <div class="skeleton" style.height="20rem"></div>
    some([]) => {
      <FirstSteps/>
      if is_admin { <PracticeOffer/> }
    }
    some(outlooks) => {
      headings = outlooks.map(it => it.heading)
      <HalfRecordedWarning intakes={headings.filter(it => it.progress.is_half_recorded())}/>
      <Upcoming outlooks={outlooks.filter(it => not it.heading.progress.has_started)}/>
      <Started outlooks={outlooks.filter(it => it.heading.progress.has_started)}/>
    }
  }
  if @is_adding { <NewIntakeDialog on.close={@is_adding = false}/> }
}

view FirstSteps() {
  <ol class="first-steps">
    <li class="card">
      <Icon name={icons.calendar_plus}/>
      <h2>"Add an intake"</h2>
      <p>"Give it a joining date, and paste in the graduates who hold offers."</p>
    </li>
    <li class="card">
      <Icon name={icons.mail_question_mark}/>
      <h2>"Graduates answer"</h2>
      <p>"Each month they say whether they're certain, wavering or withdrawing."</p>
    </li>
    <li class="card">
      <Icon name={icons.user_check}/>
      <h2>"Record who joined"</h2>
      <p>"Those outcomes give each pattern its rate, which forecasts the next intakes."</p>
    </li>
  </ol>
}

view Upcoming(outlooks: List<Outlook>) {
  if outlooks.is_empty() {
    <p class="empty">"No intake is still to come."</p>
  } else {
    <Totals outlooks={outlooks}/>
    <div class="intake-cards">
      for outlook in outlooks key outlook.heading.id { <IntakeCard outlook={outlook}/> }
    </div>
  }
}

// These add up the whole numbers on the cards, so that the screen agrees with itself.
view Totals(outlooks: [Outlook]) {
  forecasts = outlooks.filter_map(it => expected(it.forecast))
  offers = outlooks.sum(it => it.forecast.offers)

  <dl class="stats">
    <div>
      <dt>"Expected to join"</dt>
      <dd>
        {if forecasts.is_empty() { "Unknown" } else { forecasts.sum().with_commas() }}
      </dd>
      <dd>"for {outlooks.sum(it => it.heading.plan.seats).with_noun("seat", "seats")}"</dd>
    </div>
    <div>
      <dt>"Offers held"</dt>
      <dd>{offers.with_commas()}</dd>
      <dd>"{outlooks.sum(it => it.answered).with_commas()} answered this month"</dd>
    </div>
    <div>
      <dt>"Kept out of the forecast"</dt>
      <dd>{outlooks.sum(it => kept_out(it.forecast)).with_commas()}</dd>
      <dd>"unknown or too new"</dd>
    </div>
    <div>
      <dt>"Cooled"</dt>
      <dd>{outlooks.sum(it => it.cooled).with_commas()}</dd>
      <dd><a href="/cooled">"See who they are"</a></dd>
    </div>
  </dl>
}

view IntakeCard(outlook: Outlook) {
  heading = outlook.heading

  <article class="card stack intake-card">
    <div class="two-lines">
      <h2><a href="/intakes/{heading.id}">{heading.plan.name}</a></h2>
      <small>{when(heading)}</small>
    </div>
    <Headline outlook={outlook}/>
    <div><ForecastBar outlook={outlook}/></div>
    <footer class="row muted">
      <span>"{outlook.answered} of {outlook.forecast.offers} have answered this month"</span>
      <span class="end">"{outlook.cooled} cooled"</span>
    </footer>
  </article>
}

data PastIntake {
  id: Text,
  name: Text,
  started: Date,
  seats: Int,
  offers: Int,
  joined: Int,
  to_record: Int,
}

PastIntake is fields.Fields

fn PastIntake.new(outlook: Outlook) -> PastIntake {
  (plan, total) = (outlook.heading.plan, outlook.forecast)
  PastIntake {
    id: outlook.heading.id,
    name: plan.name,
    started: plan.starts_on,
    seats: plan.seats,
    offers: total.offers,
    joined: total.joined,
    to_record: outlook.heading.progress.to_record,
  }
}

view Started(outlooks: List<Outlook>) {
  live rows = outlooks.reversed().map(it => PastIntake(it))
  live columns = [
    data_table.column("name", "Intake", width: 320),
    data_table.column("started", "Started"),
    data_table.column("seats", "Seats"),
    data_table.column("offers", "Offers"),
    data_table.column("joined", "Joined"),
    data_table.column("to_record", "Outcomes"),
  ]
  live table = data_table.table(@rows, it => it.id, @columns, is_paged: false)

  if not outlooks.is_empty() {
    <section class="stack">
      <h2>"Intakes that have started"</h2>
      <data_table.Table table={@table} label="Intakes that have started">
        view cell(row, field) {
          match field {
            "name" => if row.to_record == 0 {
              <a class="row-link" href="/intakes/{row.id}">{row.name}</a>
            } else {
              <a class="row-link" href="/intakes/{row.id}/graduates">{row.name}</a>
            }
            "started" => "{locale.date(row.started)}"
            "to_record" => if row.to_record == 0 {
              <span class="muted">"All recorded"</span>
            } else {
              <span class="badge warning">"{row.to_record} to record"</span>
            }
            else => "{@table.cell_text(row, field)}"
          }
        }
      </data_table.Table>
    </section>
  }
}
