// The pieces that show one intake's forecast.
import ../../share/heads { one_head }
import ../../src/forecast { Forecast }
import ../../src/intakes { Heading }
import ../../src/outlooks { Outlook }

pub fn kept_out(total: Forecast) -> Int { total.unknown + total.too_new }

// Returns none if nobody can be forecast, which isn't the same as expecting nobody.
pub fn expected(total: Forecast) -> Int? {
  // Those who are kept out are never passed off as a forecast that nobody will come.
  claim if total.unknown + total.too_new > 0 and result == some(0) {
    total.counted != 0 or total.joined != 0
  }

  // Nor is a forecast withheld that has anyone in it.
  claim if total.counted + total.joined > 0 { result == some(heads.whole(total.expected)) }

  if total.counted + total.joined == 0 { none } else { heads.whole(total.expected) }
}

pub view HalfRecordedWarning(intakes: List<Heading>) {
  if not intakes.is_empty() {
    <div class="alert warning half-recorded">
      <p>"The forecasts may be wrong until the rest of these outcomes are recorded."</p>
      <ul>
        for intake in intakes key intake.id {
          <li>
            <a href="/intakes/{intake.id}/graduates?only_awaited=true">
              "{intake.plan.name} has {intake.progress.to_record.with_commas()} still to record"
            </a>
          </li>
        }
      </ul>
    </div>
  }
}

pub view Headline(outlook: Outlook) {
  live seats = outlook.heading.plan.seats

  <div class="headline">
    if outlook.heading.progress.is_settled() {
      <b>{outlook.forecast.joined.with_commas()}</b>
      <span>"joined, of {outlook.forecast.offers.with_commas()} who held offers"</span>
    } else if expected(outlook.forecast) is some(count) {
      <b>{count.with_commas()}</b>
      <span class="two-lines">
        <span>"expected to join"</span>
        <small>"likely {outlook.range.low} to {outlook.range.high}"</small>
      </span>
      if count >= @seats {
        <span class="badge success end">"On course"</span>
      } else {
        // Those who are kept out may fill some of the gap.
        hedge = if kept_out(outlook.forecast) > 0 { "May be " } else { "" }
        <span class="badge warning end">"{hedge}{@seats - count} short"</span>
      }
    } else {
      <span class="two-lines">
        <b>"No forecast yet"</b>
        <small>
          if outlook.forecast.offers == 0 {
            "Nobody holds an offer."
          } else {
            "Nobody has a pattern with enough past cases."
          }
        </small>
      </span>
    }
  </div>
}

// Splits an intake's offers three ways, against a line for its seats.
pub view ForecastBar(outlook: Outlook) {
  total = outlook.forecast
  seats = outlook.heading.plan.seats
  (coming, unsure) = (heads.whole(total.expected), kept_out(total))
  not_coming = total.offers - unsure - coming
  full = max(total.offers, seats)

  <div class="forecast-bar" aria-hidden="true">
    <div class="coming" style.width="{percent_of(coming, full)}%"></div>
    <div class="unsure" style.width="{percent_of(unsure, full)}%"></div>
    <div class="not-coming" style.width="{percent_of(not_coming, full)}%"></div>
    <div class="seats" style.left="{percent_of(seats, full)}%"></div>
  </div>
  <ul class="legend">
    if outlook.heading.progress.is_settled() {
      <li><i class="coming"></i>"{coming} joined"</li>
      <li><i class="not-coming"></i>"{not_coming} didn't join"</li>
    } else {
      <li><i class="coming"></i>"{coming} expected"</li>
      <li><i class="unsure"></i>"{unsure} kept out"</li>
      <li><i class="not-coming"></i>"{not_coming} not expected"</li>
    }
    <li><i class="seats"></i>{seats.with_noun("seat", "seats")}</li>
  </ul>
}

pub fn percent_of(part: Int, whole: Int) -> F64 {
  if whole == 0 { 0.0 } else { F64(part) * 100.0 / F64(whole) }
}
