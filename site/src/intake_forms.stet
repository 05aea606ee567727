// The dialogs that add and edit an intake.
import editing { Draft }
import router
import widgets/dialog
import ../../src/intakes { Plan }
import ../../src/rescheduling
import ./layout { Field }

pub view NewIntakeDialog(on.close) {
  var draft = Draft<Plan>.blank()

  <dialog.Dialog aria-label="New intake" on.close={on.close()}>
    <form
      edits={edit @draft}
      key={1}
      on.submit={
        id = await Server.intakes.add(form)
        router.push("/intakes/{id}/graduates")
      }
    >
      <h2>"New intake"</h2>
      <IntakeFields plan={edit @draft}/>
      <footer>
        <button type="button" on.click={on.close()}>"Cancel"</button>
        <button class="primary">"Add intake"</button>
      </footer>
    </form>
  </dialog.Dialog>
}

pub view EditIntakeDialog(id: Text, plan: Plan, may_delete: Bool, on.close) {
  var draft = Draft.of(plan)

  fn delete() {
    if await dialog.confirm("Delete {plan.name}?", accept: "Delete", is_destructive: true) {
      await Server.rescheduling.delete_intake(id)
      router.replace("/")
    }
  }

  <dialog.Dialog aria-label="Edit intake" on.close={on.close()}>
    <form
      edits={edit @draft}
      key={id}
      on.submit={
        await Server.rescheduling.edit_plan(id, form)
        await on.close()
      }
    >
      <h2>"Edit intake"</h2>
      <IntakeFields plan={edit @draft}/>
      <p class="muted">"A new joining date is mailed to everyone in this intake."</p>
      <footer>
        if may_delete {
          <button type="button" class="ghost danger" on.click={await delete()}>
            "Delete intake"
          </button>
        }
        <button type="button" on.click={on.close()}>"Cancel"</button>
        <button class="primary">"Save"</button>
      </footer>
    </form>
  </dialog.Dialog>
}

view IntakeFields(edit plan: Draft<Plan>) {
  <Field label="Name" value={edit @plan.name} placeholder="Pune engineering, July" required/>
  <Field label="Joining date" type="date" value={edit @plan.starts_on} required/>
  <Field label="Seats to fill" inputmode="numeric" value={edit @plan.seats} required/>
}
