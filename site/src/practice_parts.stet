// Starting practice, and the notice that's on every screen while it lasts.
import router
import widgets/dialog
import ../../src/practice

pub view PracticeOffer() {
  <div class="card row">
    <div class="two-lines">
      <b>"See it working first"</b>
      <small>
        "Practice fills the app with made-up graduates, and erases them when you've finished."
      </small>
    </div>
    <button class="end" on.click={await Server.practice.start()}>"Start practice"</button>
  </div>
}

pub view PracticeNotice(is_admin: Bool) {
  fn end() {
    is_sure = await dialog.confirm(
      "End practice?",
      detail: "This erases every intake, offer, reply and note, including any that you've added. Accounts are kept.",
      accept: "Erase it all",
      is_destructive: true,
    )

    if not is_sure { return }
    router.push("/")
    await Server.practice.end()
  }

  <div class="practice row">
    <span>
      <b>"This is practice."</b>" The data is made up, and whatever you add will be erased with it."
    </span>
    if is_admin {
      <button class="link end" on.click={await end()}>"End practice"</button>
    }
  </div>
}
