// What a recruiter can do to one offer.
import calls
import editing { Draft }
import locale
import router
import widgets/dialog
import ../../src/contacts { Contact }
import ../../src/corrections
import ../../src/intakes
import ../../src/profile { Profile }
import ../../src/reissues
import ../../src/rescheduling
import ./layout { Field }
import ./offer_forms { ContactFields }

pub view OfferActions(person: Profile) {
  live id = person.graduate.id
  live decision = calls.deciding_on(person.contact)
  live placement = calls.deciding_on(person.intake.id)
  var is_editing = false
  var is_moving = false
  var is_reissuing = false

  fn delete() {
    question = "Delete {person.contact.name}'s offer?"
    detail = "This is only for one that was added by mistake."
    if await dialog.confirm(question, detail: detail, accept: "Delete", is_destructive: true) {
      intake_id = person.intake.id
      await Server.corrections.delete(@id, @decision.seen)
      router.replace("/intakes/{intake_id}/graduates")
    }
  }

  <div class="row">
    if person.may_delete {
      <button class="ghost danger" on.click={await delete()}>"Delete offer"</button>
    }
    if person.may_reissue { <button on.click={@is_reissuing = true}>"Reissue"</button> }
    if person.graduate.outcome is none { <button on.click={@is_moving = true}>"Move"</button> }
    <button on.click={@is_editing = true}>"Edit details"</button>
  </div>
  if @is_moving {
    <MoveDialog
      from={person.intake.id}
      on.close={@is_moving = false}
      on.move={
        await Server.rescheduling.move(@id, @placement.seen, value)
        @is_moving = false
      }
    />
  }
  if @is_reissuing {
    <ReissueDialog id={@id} contact={person.contact} on.close={@is_reissuing = false}/>
  }
  if @is_editing {
    <ContactDialog id={@id} contact={person.contact} on.close={@is_editing = false}/>
  }
}

view ContactDialog(id: Text, contact: Contact, on.close) {
  var draft = Draft.of(contact)

  <dialog.Dialog aria-label="Edit details" on.close={on.close()}>
    <form
      edits={edit @draft}
      key={id}
      on.submit={
        await Server.corrections.edit_contact(id, form)
        await on.close()
      }
    >
      <h2>"Edit details"</h2>
      <ContactFields contact={edit @draft}/>
      <footer>
        <button type="button" on.click={on.close()}>"Cancel"</button>
        <button class="primary">"Save"</button>
      </footer>
    </form>
  </dialog.Dialog>
}

view ReissueDialog(id: Text, contact: Contact, on.close) {
  live decision = calls.deciding_on(contact)

  <dialog.Dialog aria-label="Reissue this offer" on.close={on.close()}>
    <form
      on.submit={
        await Server.reissues.add(id, @decision.seen, form)
        await on.close()
      }
    >
      <h2>"Reissue this offer"</h2>
      <p class="reissue">
        "The offer leaves {contact.email}, and both addresses are mailed. Every reply and silence so far is set aside for good."
      </p>
      <Field label="New email" name="email" type="email" autocomplete="off" required/>
      <div>
        <label>
          "Reason"
          <textarea name="reason" placeholder="Only recruiters see this." required></textarea>
        </label>
      </div>
      <footer>
        <button type="button" on.click={on.close()}>"Cancel"</button>
        <button class="primary">"Reissue offer"</button>
      </footer>
    </form>
  </dialog.Dialog>
}

view MoveDialog(from: Text, on.move: Text, on.close) {
  live upcoming = Server.intakes.upcoming()
  live others = (@upcoming else []).filter(it => it.id != from)

  fn choose(intake_id: Text) { await on.move(intake_id) }

  <dialog.Dialog aria-label="Move to another intake" on.close={on.close()}>
    <form on.submit={await choose(form)}>
      <h2>"Move to another intake"</h2>
      if @upcoming is not none and @others.is_empty() {
        <p>"No other intake is still to come. Add one first."</p>
      } else {
        <label>
          "Intake"
          <select name="intake_id" required>
            for other in @others key other.id {
              <option value={other.id}>
                "{other.plan.name} ({locale.date(other.plan.starts_on)})"
              </option>
            }
          </select>
        </label>
        <p class="muted">
          "They keep their replies, are mailed the new date, and are asked each month until then."
        </p>
      }
      <footer>
        <button type="button" on.click={on.close()}>"Cancel"</button>
        <button class="primary" disabled={@others.is_empty()}>"Move offer"</button>
      </footer>
    </form>
  </dialog.Dialog>
}
