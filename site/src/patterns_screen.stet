// What earlier graduates did after each pair of responses.
import editing { Draft }
import widgets/toasts
import ../../share/answers { Pattern, Response }
import ../../share/heads
import ../../src/account
import ../../src/patterns { PatternRate }
import ../../src/rates { MinCases }
import ../../src/stages { Stage }
import ./layout { Field, Shell }
import ./parts { Mark, stage_name }

// With no months to go, the stage is final.
view PatternsScreen(edit months_to_go: Size? = none) at "/patterns" in Shell {
  live me = await Server.account.me()
  live known = await Server.patterns.all(stage_with(@months_to_go))
  live cases = @known.rates.sum(rate => rate.cases)

  <title>"Patterns"</title>
  <header>
    <hgroup>
      <h1>"Patterns"</h1>
      <p>
        "The share who joined after each pair of last responses, from {@cases.with_noun("recorded outcome", "recorded outcomes")}. The row is the earlier response, and the column is the latest."
      </p>
    </hgroup>
    <StagePicker months_to_go={edit @months_to_go} furthest={@known.furthest}/>
  </header>
  <RateGrid rates={@known.rates}/>
  <div class="columns">
    <section class="stack">
      <h2>"What counts as a case"</h2>
      <p class="muted">
        "Each graduate whose outcome is recorded counts once, under their last two responses before {cut_off(@months_to_go)}. Anyone with fewer isn't a case at this stage. A month with no reply is a response too."
      </p>
    </section>
    <section class="stack">
      <h2>"When a pattern is unknown"</h2>
      <p class="muted">
        "A pattern with fewer than {@known.min_cases} past cases at a stage is unknown there, and its graduates are kept out of the forecast."
      </p>
      if @me.is_admin { <MinCasesForm saved={@known.min_cases}/> }
    </section>
  </div>
}

fn stage_with(months_to_go: Size?) -> Stage {
  if months_to_go is some(months) { :months_to_go(months) } else { :final }
}

fn cut_off(months_to_go: Size?) -> Text {
  match months_to_go {
    none => "their joining date"
    some(0) => "their joining month"
    some(months) => "the month in which they had {stage_name(:months_to_go(months))}"
  }
}

view StagePicker(edit months_to_go: Size?, furthest: Size?) {
  live on_offer = if furthest is some(most) { most + 1 } else { 0 }

  <label class="stage-picker">
    "Stage"
    <select value={edit @months_to_go}>
      <option value="">{stage_name(:final)}</option>
      for months in 0..@on_offer {
        <option value={months}>{stage_name(:months_to_go(months))}</option>
      }

      // An old link can lead further than any that's now on offer.
      if @months_to_go is some(months) and months >= @on_offer {
        <option value={months}>{stage_name(:months_to_go(months))}</option>
      }
    </select>
  </label>
}

view RateGrid(rates: [PatternRate]) {
  <table class="rate-grid" aria-label="Joining rates">
    <thead>
      <tr>
        <td></td>
        for latest in Response.all {
          <th scope="col"><Mark response={latest}/><span>"then {latest.name}"</span></th>
        }
      </tr>
    </thead>
    <tbody>
      for earlier in Response.all {
        <tr>
          <th scope="row"><Mark response={earlier}/><span>{earlier.label}</span></th>
          for rate in rates if rate.pattern.earlier == earlier key rate.pattern.latest {
            <RateCell rate={rate}/>
          }
        </tr>
      }
    </tbody>
  </table>
}

view RateCell(rate: PatternRate) {
  if rate.chance is some(chance) {
    percent = heads.percent(chance)
    <td class="known" class.strong={percent >= 50} style.--shade="{percent}%">
      <b>"{percent}%"</b>
      <small>"{rate.joined.with_commas()} of {rate.cases.with_commas()}"</small>
    </td>
  } else {
    <td class="unknown">
      <b>"Unknown"</b>
      <small>{rate.cases.with_noun("case", "cases")}</small>
    </td>
  }
}

view MinCasesForm(saved: MinCases) {
  var draft = Draft.of(saved)

  <form
    class="row inline-form"
    edits={edit @draft}
    key={1}
    on.submit={
      await Server.patterns.set_min_cases(form)
      toasts.show("Saved. The forecasts have been updated.", kind: :success)
    }
  >
    <Field label="Cases needed" inputmode="numeric" value={edit @draft} required/>
    <button>"Save"</button>
  </form>
}
