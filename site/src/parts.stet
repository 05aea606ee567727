// Small pieces that several screens draw.
import icons { Icon }
import locale
import time { YearMonth }
import ../../share/answers { Outcome, Response }
import ../../share/heads
import ../../src/checks { Entry }
import ../../src/responses { MonthResponse }
import ../../src/roster { Graduate }
import ../../src/stages { Stage }

pub fn month_and_year(month: YearMonth) -> Text { locale.date(month.first_day(), :month_and_year) }

pub fn stage_name(stage: Stage) -> Text {
  match stage {
    :final => "Final"
    :months_to_go(months) => "{months.with_noun("month", "months")} to go"
  }
}

// Each response has a shape of its own, so that nobody has to tell them apart by color.
pub view Mark(response: Response, ...span) {
  <span class="mark is-{response.name}" ...>
    match response {
      :certain => <Icon name={icons.check}/>
      :wavering => <i class="question-mark" aria-hidden="true"></i>
      :silent => <Icon name={icons.minus}/>
      :withdrawing => <Icon name={icons.x}/>
    }
  </span>
}

// Someone's last six responses, the newest on the right.
pub view Trail(trail: [MonthResponse]) {
  <span class="trail">
    if trail.is_empty() { <span class="muted">"None yet"</span> }
    for entry in trail[max(0, trail.size - 6)..] {
      label = "{month_and_year(entry.month)}: {entry.response.label}"
      <Mark response={entry.response} role="img" aria-label={label} data-tip={label}/>
    }
  </span>
}

pub view Person(graduate: Graduate) {
  <div class="person">
    <a href="/offers/{graduate.id}"><b>{graduate.name}</b></a><small>{graduate.address}</small>
  </div>
}

// The share of earlier graduates who joined after the same two responses.
pub view Chance(graduate: Graduate) {
  if graduate.chance is some(chance) {
    <b>"{heads.percent(chance)}%"</b>
  } else {
    <span class="muted">
      {if graduate.pattern is none { "Too new" } else { "Unknown" }}
    </span>
  }
}

pub view OutcomeBadge(outcome: Outcome) {
  <span class="badge" class.success={outcome is :joined} class.danger={outcome is :did_not_join}>
    {outcome.label}
  </span>
}

// One person's responses, with what they wrote.
pub view History(entries: [Entry], silence: Str) {
  <ol class="history">
    for entry in entries {
      <li>
        <Mark response={entry.response}/>
        <div>
          <b>
            {if entry.response is :silent { silence } else { entry.response.label }}
          </b>
          if entry.said?.reason is some(reason) { <span class="badge">{reason.label}</span> }
          if entry.said is some(said) and not said.comment.is_blank() {
            <blockquote>{said.comment}</blockquote>
          }
        </div>
        <small>{month_and_year(entry.month)}</small>
      </li>
    }
  </ol>
}
