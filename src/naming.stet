// Correcting a resident's name. A correction is a revision that keeps the name that it replaced, so
// that an answer about an earlier revision can still give that one.
import error
import server/saved_state { Tx }
import ./names { Name }
import ./register
import ./state { State }

// The name that the resident went by at this revision, or none if there's no such resident.
pub fn name_at(state: State, resident: Str, revision: Int) -> Name? {
  replaced = state.former_names.all().under(resident).after((resident, revision)).limit(1).values()
  replaced.first() else state.residents.get(resident)?.name
}

// Fails with 409 unless `was` is exactly the resident's name.
pub fn correct(edit state: State, tx: Tx, resident: Str, was: Str, name: Name) {
  current = error.found(state.residents.get(resident)).name
  if current != was {
    fail error.conflict("That isn't the resident's current name.", code: "name_changed")
  }

  if name == current { return }

  register.add_revision(edit state, tx)
  state.former_names.insert((resident, state.revision), current)
  _ = state.residents.update(resident, row => { row.name = name })
}
