// The dialog that adds an intake.
import editing { Draft }
import router
import widgets/dialog
import ../../src/intakes { Plan }
import ./layout { Field }

pub view NewIntakeDialog(on.close) {
  var draft = Draft<Plan>.blank()

  <dialog.Dialog aria-label="New intake" on.close={on.close()}>
    <form
      edits={edit @draft}
      key={1}
      on.submit={
        id = await Server.intakes.add(form)
        router.push("/intakes/{id}/graduates")
      }
    >
      <h2>"New intake"</h2>
      <IntakeFields plan={edit @draft}/>
      <footer>
        <button type="button" on.click={on.close()}>"Cancel"</button>
        <button class="primary">"Add intake"</button>
      </footer>
    </form>
  </dialog.Dialog>
}

view IntakeFields(edit plan: Draft<Plan>) {
  <Field label="Name" value={edit @plan.name} placeholder="Pune engineering, July" required/>
  <Field label="Joining date" type="date" value={edit @plan.starts_on} required/>
  <Field label="Seats to fill" inputmode="numeric" value={edit @plan.seats} required/>
}
