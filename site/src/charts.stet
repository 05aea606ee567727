// Bar charts of what an intake's graduates have said.
import locale
import ../../share/answers { Response }
import ../../src/breakdown { MonthCounts, ReasonCount }
import ./forecast_parts { percent_of }
import ./parts { month_and_year }

// A column for each of the last twelve months.
pub view MonthChart(months: [MonthCounts]) {
  shown = months[max(0, months.size - 12)..]
  tallest = shown.map(it => it.counts.sum()).max() else 0

  <div class="month-chart">
    for entry in shown {
      <div role="img" tabindex="0" aria-label={describe(entry)} data-tip={describe(entry)}>
        <div class="pile">
          for i, response in Response.all if entry.counts[i] > 0 key response {
            height = percent_of(entry.counts[i], tallest)
            <div class="is-{response.name}" style.height="{height}%">
              if height >= 8.0 { "{entry.counts[i]}" }
            </div>
          }
        </div>
        <small>{locale.date(entry.month.first_day(), :short_month)}</small>
      </div>
    }
  </div>
  <ul class="legend">
    for response in Response.all {
      <li><i class="is-{response.name}"></i>{response.label}</li>
    }
  </ul>
  <small class="muted">"Nobody counts as silent for a month until its check has closed."</small>
}

fn describe(entry: MonthCounts) -> Text {
  counts = Response.all.map(response => "{entry.counts[Int(response)]} {response.name}")
  "{month_and_year(entry.month)}: {counts.join(", ")}"
}

// The commonest reason comes first.
pub view ReasonChart(reasons: [ReasonCount]) {
  if reasons.is_empty() { <p class="empty">"Nobody's latest reply gives a reason."</p> }
  <ul class="reasons">
    for entry in reasons {
      <li>
        <span>{entry.reason.label}</span>
        <b>{entry.people}</b>
        <div class="is-wavering" style.width="{percent_of(entry.people, reasons[0].people)}%"></div>
      </li>
    }
  </ul>
}
