// The dialog that adds offers.
import editing { Draft }
import widgets/dialog
import widgets/tabs
import widgets/toasts
import ../../share/labels { move_box_label }
import ../../src/contacts { Contact }
import ../../src/offers
import ../../src/pasting { Counts }
import ./layout { Field }

table Way | label: Str {
  one     | "One graduate"
  list    | "Paste a list"
}

pub view AddOffersDialog(intake_id: Text, on.close) {
  var way = Way.one

  <dialog.Dialog aria-label="Add graduates" class="stack" on.close={on.close()}>
    <h2>"Add graduates"</h2>
    <tabs.Tabs id="way" aria-label="How" items={Way.all} selected={@way} on.select={@way = value}>
      view label(choice) { {choice.label} }
    </tabs.Tabs>
    <tabs.Panel id="way">
      // Both are always drawn, so that each keeps what has been typed in it.
      <div hidden={@way != :one}><AddOneForm intake_id={intake_id} on.close={on.close()}/></div>
      <div hidden={@way != :list}><AddListForm intake_id={intake_id} on.close={on.close()}/></div>
    </tabs.Panel>
  </dialog.Dialog>
}

view AddOneForm(intake_id: Text, on.close) {
  var draft = Draft<Contact>.blank()

  <form
    edits={edit @draft}
    key={intake_id}
    on.submit={
      _ = await Server.offers.add(intake_id, form)
      toasts.show("Added 1 graduate.", kind: :success)
      await on.close()
    }
  >
    <ContactFields contact={edit @draft}/>
    <footer>
      <button type="button" on.click={on.close()}>"Cancel"</button>
      <button class="primary">"Add"</button>
    </footer>
  </form>
}

view AddListForm(intake_id: Text, on.close) {
  <form
    on.submit={
      counts = await Server.pasting.add_list(intake_id, form)
      toasts.show(in_words(counts), kind: :success)
      await on.close()
    }
  >
    <div>
      <label>
        "Graduates"
        <textarea
          name="list"
          class="pasted-list"
          placeholder="Asha Rao, asha@example.com, NIT Trichy"
          required
        ></textarea>
      </label>
    </div>
    <p class="muted">
      "Copy the name, email and college columns from a spreadsheet, or use commas."
    </p>
    <label><input name="may_move" type="checkbox"/>{move_box_label}</label>
    <footer>
      <button type="button" on.click={on.close()}>"Cancel"</button>
      <button class="primary">"Add all"</button>
    </footer>
  </form>
}

fn in_words(counts: Counts) -> Text {
  (added, moved) = (counts.added.with_commas(), counts.moved.with_commas())
  "{added} added, {moved} moved and {counts.already_here.with_commas()} already here."
}

pub view ContactFields(edit contact: Draft<Contact>) {
  <Field label="Name" value={edit @contact.name} autocomplete="off" required/>
  <Field label="Email" type="email" value={edit @contact.email} autocomplete="off" required/>
  <Field label="College" value={edit @contact.college}/>
}
