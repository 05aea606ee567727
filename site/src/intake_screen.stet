// One intake's forecast, and how it was worked out.
import ../../share/heads
import ../../src/breakdown { Breakdown }
import ../../src/stages { Stage }
import ./charts { MonthChart, ReasonChart }
import ./forecast_parts { ForecastBar, HalfRecordedWarning, Headline }
import ./group_table { GroupTable }
import ./intake_header { IntakeHeader }
import ./layout { Shell }
import ./parts { stage_name }
import ./track_table { TrackRecord }

view IntakeScreen(id: Text) at "/intakes/{id}" in Shell {
  live details = await Server.breakdown.of_intake(id)
  live progress = @details.outlook.heading.progress

  <IntakeHeader
    heading={@details.outlook.heading}
    is_empty={@details.outlook.forecast.offers == 0}
  />
  if @details.untold > 0 {
    <p class="alert warning">
      <span>
        "{@details.untold.with_noun("graduate is", "graduates are")} still to be told their new joining date, since its mail hasn't gone yet. "
        <a href="/intakes/{id}/graduates?only_untold=true">"See who"</a>
      </span>
    </p>
  }
  if not @progress.has_started {
    <HalfRecordedWarning intakes={@details.half_recorded}/>
  }
  <div class="card stack summary">
    <Headline outlook={@details.outlook}/>
    <div><ForecastBar outlook={@details.outlook}/></div>
    <StageLine stage={@details.outlook.heading.stage} is_too_far_ahead={@details.is_too_far_ahead}/>
    if @details.hindsight is some(past) {
      <p class="hindsight">
        <b>"How the method did. "</b>
        "Going only by earlier intakes, it would have expected {heads.whole(past.expected)} of the {past.people} graduates whom it could count. In fact {past.joined} of them joined."
      </p>
    }
  </div>
  if @details.outlook.forecast.offers > 0 {
    if not @progress.is_settled() { <Workings details={@details}/> }
    <Trends details={@details}/>
    if not @details.track_record.is_empty() { <TrackRecord rows={@details.track_record}/> }
  }
}

view StageLine(stage: Stage, is_too_far_ahead: Bool) {
  <p class="stage">
    <b>"Stage: "</b>
    match stage {
      :final => <a href="/patterns">{stage_name(stage)}</a>
      :months_to_go(months) => <a href="/patterns?months_to_go={months}">{stage_name(stage)}</a>
    }
    if is_too_far_ahead {
      ". There are no past cases this far ahead."
    } else {
      ". The rates come from earlier graduates at the same stage."
    }
  </p>
}

view Workings(details: Breakdown) {
  live id = details.outlook.heading.id
  live total = details.outlook.forecast

  <div class="two-columns">
    <section class="stack">
      <h2>"In the forecast"</h2>
      <p class="muted">
        "Each group is expected to join at the rate of the past cases with its pattern."
      </p>
      if @total.joined + @total.did_not_join > 0 {
        <p>
          "{@total.joined} joined and {@total.did_not_join} didn't, which is counted as it stands."
        </p>
      }
      <GroupTable
        intake_id={@id}
        label="In the forecast"
        groups={details.groups.filter(it => it.rate.chance is not none)}
        is_known={true}
      />
    </section>
    <section class="stack">
      <h2>"Kept out of the forecast"</h2>
      <p class="muted">
        "A pattern is unknown until it has {details.min_cases} past cases at this stage."
      </p>
      <GroupTable
        intake_id={@id}
        label="Unknown patterns"
        groups={details.groups.filter(it => it.rate.chance is none)}
        is_known={false}
      />
      if @total.too_new > 0 {
        <p>
          "{@total.too_new.with_noun("graduate is", "graduates are")} too new to have two responses."
        </p>
      }
    </section>
  </div>
}

view Trends(details: Breakdown) {
  <div class="two-columns">
    <section class="stack">
      <h2>"Month by month"</h2>
      if details.months.is_empty() {
        <p class="empty">"There are no responses yet."</p>
      } else {
        <MonthChart months={details.months}/>
      }
    </section>
    <section class="stack">
      <h2>"Why they aren't certain"</h2>
      <ReasonChart reasons={details.reasons}/>
    </section>
  </div>
}
