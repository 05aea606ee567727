// A graduate's only screen, with this month's question and their earlier replies.
import calls
import icons { Icon }
import locale
import time
import ../../share/answers { Answer, Reason }
import ../../src/checks { Check, MyOffer, Said }
import ./parts { History, Mark }

pub view GraduateHome(name: Str, offer: MyOffer?) {
  if offer is some(held) {
    <OfferPage name={name} offer={held}/>
  } else {
    <div class="empty">
      <h1>"There's no offer for your address yet"</h1>
      <p>
        "If your offer went to another email address, sign out and use that one. Otherwise, ask your recruiter to add you."
      </p>
    </div>
  }
}

view OfferPage(name: Str, offer: MyOffer) {
  <div class="graduate stack">
    <header class="greeting">
      <div>
        <h1>"Hello, {name}"</h1>
        <p>"{offer.intake_name} · {locale.date(offer.starts_on, :long)}"</p>
      </div>
      if offer.days_to_go > 0 {
        <p class="countdown">
          <b>{offer.days_to_go}</b>
          {if offer.days_to_go == 1 { " day to go" } else { " days to go" }}
        </p>
      }
    </header>
    <div class="card stack">
      if offer.check is some(check) {
        <OpenCheck check={check} closes_on={last_day_to_answer(offer, check)} key={check.month}/>
      } else {
        <h2>"Your joining date has come"</h2>
        <p>"There are no more checks to answer. Thank you for keeping in touch."</p>
      }
    </div>
    <p class="assurance">
      <Icon name={icons.shield_check}/>
      "Recruiters read your replies, and no other graduate can. Your offer stands whatever you answer here, and also if you don't."
    </p>
    if not offer.history.is_empty() {
      <h2>"Your replies"</h2>
      <History entries={offer.history} silence="No reply"/>
    }
  </div>
}

fn last_day_to_answer(offer: MyOffer, check: Check) -> time.Date {
  min(check.month.last_day(), offer.starts_on.plus_days(-1) else offer.starts_on)
}

table meaning(answer: Answer) -> Str {
  :certain     => "Yes, I'll be there."
  :wavering    => "I'm not sure any more."
  :withdrawing => "I don't plan to join."
}

view OpenCheck(check: Check, closes_on: time.Date) {
  live decision = calls.deciding_on(check)
  live deadline = locale.date(closes_on, :month_and_day)
  var is_changing = false

  <p class="eyebrow">"{locale.date(check.month.first_day(), :month)} check"</p>
  if check.said is some(said) and not @is_changing {
    <div class="row answered" role="status">
      <Mark response={said.answer.response()}/>
      <div>
        <h2>"Thank you. You said that you're {said.answer.name}."</h2>
        <p class="muted">"You can change that until {@deadline}."</p>
      </div>
      <button class="end" on.click={@is_changing = true}>"Change my answer"</button>
    </div>
  } else {
    <AnswerForm
      saved={check.said}
      deadline={@deadline}
      on.cancel={@is_changing = false}
      on.send={
        // This keeps the form there if a refusal brings another device's answer with it.
        @is_changing = true
        await Server.checks.answer(@decision.seen, value)
        @is_changing = false
      }
    />
  }
}

view AnswerForm(saved: Said?, deadline: Str, on.send: Said, on.cancel) {
  var chosen: Answer? = saved?.answer
  var opened_with = saved  // so that another device's words don't fill an untouched field

  // A reply is private, and this may be a college's shared computer.
  // allow(unchecked-edit): the reply is sent with a Seen of the check, which refuses a stale one.
  <form data-never-store="" on.submit={await on.send(form)}>
    <fieldset class="choices">
      <legend><h2>"Are you still planning to join?"</h2></legend>
      for answer in Answer.all {
        <label class="choice is-{answer.name}">
          <input
            type="radio"
            name="answer"
            value={answer.name}
            aria-label={answer.response().label}
            checked={@chosen == answer}
            on.change={@chosen = answer}
            required
          />
          <Mark response={answer.response()}/>
          <span class="two-lines">
            <b>{answer.response().label}</b><small>{meaning(answer)}</small>
          </span>
        </label>
      }
    </fieldset>
    <label hidden={@chosen is none or @chosen == :certain}>
      "The main reason (optional)"
      <select name="reason" value={@opened_with?.reason?.name else ""}>
        <option value="">"I'd rather not say"</option>
        for reason in Reason.all { <option value={reason.name}>{reason.label}</option> }
      </select>
    </label>
    <div>
      <label>
        "Anything that you'd like us to know? (optional)"
        <textarea name="comment" value={@opened_with?.comment else ""}></textarea>
      </label>
    </div>
    <div class="row">
      <button class="primary">"Send my answer"</button>
      if saved is not none {
        <button type="button" on.click={on.cancel()}>"Cancel"</button>
      }
      <small class="muted">"This check is open until {deadline}."</small>
    </div>
  </form>
}
