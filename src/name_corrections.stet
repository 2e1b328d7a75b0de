// Correcting a resident's name. A correction is a revision that keeps the name that it replaced, so
// that an answer about an earlier revision can still give that one.
import error
import time { Date }
import server/saved_state { Tx }
import ./names { Name }
import ./recording
import ./register
import ./state { ResidentId, State }
import ./terms/meaning { lives_at, moved_on }
import ./timeline { AddressId }

// The name that the resident went by at this revision, or none if there's no such resident.
pub fn name_at(state: State, resident: Str, revision: Int) -> Name? {
  claim every name: Text {
    (result == name) == state.was_called(resident, name, revision)
  }

  claim if state.is_valid() and revision == state.revision {
    result == state.residents.row(resident)?.name
  }

  if next_correction(state, resident, revision) is some(number) {
    state.former_names.get((resident, number))
  } else {
    state.residents.get(resident)?.name
  }
}

// The first revision after this one that corrected the resident's name.
fn next_correction(state: State, resident: Str, revision: Int) -> Int? {
  claim if result is some(next) {
    revision < next and state.former_names.row((resident, next)) is not none
  }

  claim every number: Int {
    if revision < number and state.former_names.row((resident, number)) is not none {
      result is some(next) and next <= number
    }
  }

  state.former_names.all().under(resident).after((resident, revision)).limit(1).keys().first()?.1
}

// Fails with 409 unless `was` is exactly the resident's name.
pub fn correct(edit state: State, tx: Tx, resident: Str, was: Str, name: Name) {
  // A clerk replaces the name that they saw, and no other.
  claim succeeds == ((old state).residents.row(resident)?.name == was)
  claim if succeeds { state.residents.row(resident)?.name == name }
  claim if fails or name == was { identical(state, old state) }

  // Nobody else's name changes, and no id comes or goes.
  claim every id: ResidentId {
    (state.residents.row(id) is none) == ((old state).residents.row(id) is none)
      and (id == resident or state.residents.row(id) == (old state).residents.row(id))
  }

  // Nor do anyone's periods or moves, or any household move or case.
  claim identical(state.statements, (old state).statements)
    and identical(state.versions, (old state).versions)
    and identical(state.cases, (old state).cases)
  claim if (old state).is_valid() {
    every id: ResidentId {
      every day: Date {
        moved_on(state, id, day, state.revision)
            == moved_on(old state, id, day, (old state).revision)
          and every address: AddressId {
            lives_at(state, id, address, day) == lives_at(old state, id, address, day)
          }
      }
    }
  }

  current = error.found(state.residents.get(resident)).name
  if current != was {
    fail error.conflict("That isn't the resident's current name.", code: "name_changed")
  }

  if name == current { return }

  recording.add_revision(edit state, tx)
  state.former_names.insert((resident, state.revision), current)
  _ = state.residents.update(resident, row => { row.name = name })
  prove every id: ResidentId {
    if (old state).is_valid() {
      every day: Date {
        moved_on(state, id, day, state.revision)
          == moved_on(old state, id, day, (old state).revision)
      }
    }
  } by {
    register.moves_stay(old state, state, id)
  }
}
