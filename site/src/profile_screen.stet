// One graduate, as recruiters see them.
import icons { Icon }
import locale
import widgets/dialog
import ../../src/notes
import ../../src/profile { Profile, ShownNote, ShownReissue }
import ./intake_header { when }
import ./layout { Shell }
import ./offer_actions { OfferActions }
import ./parts { Chance, History, OutcomeBadge }

view ProfileScreen(id: Text) at "/offers/{id}" in Shell {
  live person = await Server.profile.of_offer(id)
  live graduate = @person.graduate

  <title>{@graduate.name}</title>
  <header>
    <hgroup>
      <h1>{@graduate.name}</h1>
      <p>
        <a href="mailto:{@graduate.address}">{@graduate.address}</a>
        if not @graduate.college.is_blank() { " · {@graduate.college}" }
      </p>
    </hgroup>
    <OfferActions person={@person}/>
  </header>
  if not @person.has_account and @person.history.all(it => it.said is none) {
    <p class="alert">
      "Nobody has created an account with this address yet. Check that it's right."
    </p>
  }
  if @graduate.is_untold {
    <p class="alert warning">
      "They're still to be told their new joining date, since its mail hasn't gone yet."
    </p>
  }
  <Facts person={@person}/>
  <div class="two-columns">
    <section class="stack">
      <h2>"Responses"</h2>
      if @person.history.is_empty() { <p class="empty">"There are no responses yet."</p> }
      <History entries={@person.history} silence="Silent"/>
      for reissue in @person.reissues { <ReissueCard reissue={reissue}/> }
    </section>
    <section class="stack">
      <h2>"Recruiters' notes"</h2>
      <NewNoteForm offer_id={id}/>
      <ul class="notes">
        for note in @person.notes { <NoteRow offer_id={id} note={note}/> }
      </ul>
    </section>
  </div>
}

view Facts(person: Profile) {
  graduate = person.graduate

  <dl class="stats facts">
    <div>
      <dt>"Intake"</dt>
      <dd><a href="/intakes/{person.intake.id}/graduates">{person.intake.plan.name}</a></dd>
      <dd>{when(person.intake)}</dd>
    </div>
    <div>
      <dt>"Last two responses"</dt>
      <dd>{graduate.pattern else "Not two yet"}</dd>
    </div>
    if graduate.outcome is some(outcome) {
      <div><dt>"Outcome"</dt><dd><OutcomeBadge outcome={outcome}/></dd></div>
    } else {
      <div>
        <dt>"Joining rate"</dt>
        <dd><Chance graduate={graduate}/></dd>
        <dd>
          {
            if graduate.chance is none {
              "Kept out of the forecast"
            } else {
              "of others who responded the same way at this stage"
            }
          }
        </dd>
      </div>
    }
  </dl>
}

view ReissueCard(reissue: ShownReissue) {
  <article class="card stack reissue">
    <div class="two-lines">
      <h3>"Reissued from {reissue.old_address}"</h3>
      <small>"{reissue.admin} · {locale.moment_date(reissue.at)}"</small>
    </div>
    <p>{reissue.reason}</p>
    if reissue.set_aside.is_empty() {
      <p class="muted">"There were no replies to set aside."</p>
    } else {
      <p class="muted">
        "These replies were set aside. They count for nothing, and no graduate sees them."
      </p>
      <History entries={reissue.set_aside} silence="Silent"/>
    }
  </article>
}

view NewNoteForm(offer_id: Text) {
  <form
    on.submit={
      await Server.notes.add(offer_id, form)
      form.reset()
    }
  >
    <div>
      <textarea
        name="text"
        aria-label="New note"
        placeholder="What came of your call? The graduate doesn't see this."
        required
      ></textarea>
    </div>
    <button class="primary">"Add note"</button>
  </form>
}

view NoteRow(offer_id: Text, note: ShownNote) {
  fn delete() {
    if await dialog.confirm("Delete this note?", accept: "Delete", is_destructive: true) {
      await Server.notes.delete(offer_id, note.id)
    }
  }

  <li>
    <div class="two-lines">
      <span>{note.text}</span>
      <small>"{note.author} · {locale.moment_date(note.at)}"</small>
    </div>
    if note.is_mine {
      <button class="ghost icon small" aria-label="Delete this note" on.click={await delete()}>
        <Icon name={icons.trash}/>
      </button>
    }
  </li>
}
