// The dialog that adds offers.
import editing { Draft }
import widgets/dialog
import widgets/toasts
import ../../src/offers { Contact }
import ./layout { Field }

pub view AddOffersDialog(intake_id: Text, on.close) {
  <dialog.Dialog aria-label="Add graduates" class="stack" on.close={on.close()}>
    <h2>"Add graduates"</h2>
    <AddOneForm intake_id={intake_id} on.close={on.close()}/>
  </dialog.Dialog>
}

view AddOneForm(intake_id: Text, on.close) {
  var draft = Draft<Contact>.blank()

  <form
    edits={edit @draft}
    key={intake_id}
    on.submit={
      _ = await Server.offers.add(intake_id, form)
      toasts.show("Added 1 graduate.", kind: :success)
      await on.close()
    }
  >
    <ContactFields contact={edit @draft}/>
    <footer>
      <button type="button" on.click={on.close()}>"Cancel"</button>
      <button class="primary">"Add"</button>
    </footer>
  </form>
}

view ContactFields(edit contact: Draft<Contact>) {
  <Field label="Name" value={edit @contact.name} autocomplete="off" required/>
  <Field label="Email" type="email" value={edit @contact.email} autocomplete="off" required/>
  <Field label="College" value={edit @contact.college}/>
}
