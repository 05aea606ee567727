// Practice fills an empty app with made-up graduates. A real firm waits months for its first
// forecast, so this is how its recruiters can see one beforehand.
import calls
import server/backend { Staff, Tx }
import ./roles
import ./sample
import ./state { State }

export mutation start(_: Staff, edit db: State, edit tx: Tx) {
  roles.check_at_least(tx.role, :admin)
  if db.is_practice { return }
  if db.intakes.size() > 0 {
    fail calls.invalid(
      "There's a real intake now, and made-up graduates are never mixed with those."
    )
  }

  sample.add_to(edit db, edit tx)
  db.is_practice = true
}

export mutation end(_: Staff, edit db: State, edit tx: Tx) {
  roles.check_at_least(tx.role, :admin)
  if not db.is_practice {
    fail calls.invalid("Practice has already ended, so nothing was erased.")
  }

  db.set_aside.clear()
  db.reissues.clear()
  db.notes.clear()
  db.replies.clear()
  db.offers.clear()
  db.intakes.clear()
  db.is_practice = false
}
