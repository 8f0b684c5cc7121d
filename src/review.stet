// The coach's review of results: setting one aside, and restoring it.
import calls
import server/backend { Staff, Tx }
import ./state { SetAside, State }

export mutation set_aside(_: Staff, edit db: State, edit tx: Tx, id: Text) {
  if not db.results.has(id) { fail calls.not_found("There's no such result.") }
  if db.set_asides.has(id) {
    fail calls.invalid("That result has already been set aside.")
  }

  if not db.is_contradicted(id) {
    fail calls.invalid("That result isn't in any of the ladder's contradictions now, so it stays.")
  }

  db.set_asides.insert(id, SetAside { coach: tx.user_id, at: tx.now })
}

export mutation restore(_: Staff, edit db: State, id: Text) {
  if not db.set_asides.has(id) { fail calls.invalid("That result isn't set aside.") }
  db.set_asides.remove(id)
}
