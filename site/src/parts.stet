// Small pieces that several screens draw.
import icons { Icon }
import locale
import time { YearMonth }
import ../../share/answers { Response }
import ../../src/checks { Entry }

pub fn month_and_year(month: YearMonth) -> Text { locale.date(month.first_day(), :month_and_year) }

// Each response has a shape of its own, so that nobody has to tell them apart by color.
pub view Mark(response: Response, ...span) {
  <span class="mark is-{response.name}" ...>
    match response {
      :certain => <Icon name={icons.check}/>
      :wavering => <Icon name={icons.circle_question_mark}/>
      :silent => <Icon name={icons.minus}/>
      :withdrawing => <Icon name={icons.x}/>
    }
  </span>
}

// One person's responses, with what they wrote.
pub view History(entries: [Entry], silence: Str) {
  <ol class="history">
    for entry in entries {
      <li>
        <Mark response={entry.response}/>
        <div>
          <b>
            {if entry.response is :silent { silence } else { entry.response.label }}
          </b>
          if entry.said?.reason is some(reason) { <span class="badge">{reason.label}</span> }
          if entry.said is some(said) and not said.comment.is_blank() {
            <blockquote>{said.comment}</blockquote>
          }
        </div>
        <small>{month_and_year(entry.month)}</small>
      </li>
    }
  </ol>
}
