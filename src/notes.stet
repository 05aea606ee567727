// What recruiters write down about a graduate, who never sees it.
import calls
import server/backend { Staff, Tx }
import server/private_rows { Private }
import ./access
import ./state { Note, NoteText, State }

export mutation add(staff: Staff, edit db: State, edit tx: Tx, offer_id: Text, text: NoteText) {
  _ = access.offer(db, staff, offer_id)
  db.notes.insert((offer_id, tx.new_id()), Private(tx.user_id, Note { text, at: tx.now }))
}

// A note is never edited, so its id is enough to say what the recruiter saw.
export mutation delete(_: Staff, edit db: State, edit tx: Tx, offer_id: Text, id: Text) {
  stored = db.notes.get((offer_id, id)) else return
  if stored.owner != tx.user_id { fail calls.forbidden("Only its author can delete a note.") }
  db.notes.remove((offer_id, id))
}
