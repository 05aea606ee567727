// What a recruiter can do to one offer.
import calls
import editing { Draft }
import router
import widgets/dialog
import ../../src/corrections
import ../../src/offers { Contact }
import ../../src/profile { Profile }
import ./offer_forms { ContactFields }

pub view OfferActions(person: Profile) {
  live id = person.graduate.id
  live decision = calls.deciding_on(person.contact)
  var is_editing = false

  fn delete() {
    question = "Delete {person.contact.name}'s offer?"
    detail = "This is only for one that was added by mistake."
    if await dialog.confirm(question, detail: detail, accept: "Delete", is_destructive: true) {
      intake_id = person.intake.id
      await Server.corrections.delete(@id, @decision.seen)
      router.replace("/intakes/{intake_id}/graduates")
    }
  }

  <div class="row">
    if person.may_delete {
      <button class="ghost danger" on.click={await delete()}>"Delete offer"</button>
    }
    <button on.click={@is_editing = true}>"Edit details"</button>
  </div>
  if @is_editing {
    <ContactDialog id={@id} contact={person.contact} on.close={@is_editing = false}/>
  }
}

view ContactDialog(id: Text, contact: Contact, on.close) {
  var draft = Draft.of(contact)

  <dialog.Dialog aria-label="Edit details" on.close={on.close()}>
    <form
      edits={edit @draft}
      key={id}
      on.submit={
        await Server.corrections.edit_contact(id, form)
        await on.close()
      }
    >
      <h2>"Edit details"</h2>
      <ContactFields contact={edit @draft}/>
      <footer>
        <button type="button" on.click={on.close()}>"Cancel"</button>
        <button class="primary">"Save"</button>
      </footer>
    </form>
  </dialog.Dialog>
}
