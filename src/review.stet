// The coach's review of results: setting one aside, and restoring it.
import calls
import fields
import server/backend { Staff, Tx }
import ../share/usage { Usage }
import ./access
import ./ranking/evidence { Evidence }
import ./result { Result }
import ./state { SetAside, State }
import ./wording { result_summary }

pub data Decision { coach: Text, at: Moment }

pub data ListedResult {
  id: Text,
  summary: Text,
  played_at: Moment,
  usage: Usage,
  is_contradicted: Bool,
  set_aside: Decision?,
}

pub ListedResult is fields.Fields

export query results(coach: Staff, db: State) -> List<ListedResult> {
  listed(db, access.every_result(db, coach))
}

pub fn listed(db: State, saved: [Result]) -> List<ListedResult> {
  // Every result is listed, and is offered for setting aside exactly when `State.rules` allows
  // that.
  claim result.size == saved.size and every at, row in result {
    row.id == saved[at].hit_id and row.is_contradicted == db.is_contradicted(row.id)
  }

  usages = db.usages(saved)
  contradicted = Evidence(db.results_in_use()).contradicted()
  saved.map(agreed => ListedResult {
    id: agreed.hit_id,
    summary: result_summary(db, agreed.first, agreed.second, agreed.is_even),
    played_at: agreed.played_at,
    usage: usages[agreed.hit_id],
    is_contradicted: contradicted.has(agreed.hit_id),
    set_aside: db.set_asides.get(agreed.hit_id)
      .map(row => Decision { coach: db.player(row.coach).name(), at: row.at }),
  })
}

export mutation set_aside(_: Staff, edit db: State, edit tx: Tx, id: Text) {
  // `State.rules` says when this may succeed. It also has to, or a loop could be stuck.
  spec was = old db
  claim if was.results.has(id)
      and not was.set_asides.has(id)
      and Evidence(was.results_in_use()).denies(id) {
    succeeds and db.set_asides.has(id)
  }

  if not db.results.has(id) { fail calls.not_found("There's no such result.") }
  if db.set_asides.has(id) {
    fail calls.invalid("That result has already been set aside.")
  }

  if not db.is_contradicted(id) {
    fail calls.invalid("That result isn't in any of the ladder's contradictions now, so it stays.")
  }

  db.set_asides.insert(id, SetAside { coach: tx.user_id, at: tx.now })
}

export mutation restore(_: Staff, edit db: State, id: Text) {
  if not db.set_asides.has(id) { fail calls.not_found("That result isn't set aside.") }
  db.set_asides.remove(id)
}
