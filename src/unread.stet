// What has happened to a resident's recorded moves since the revision that a clerk read.
part proofs/unread

import time { Date }
import ./register { Entry }
import ./state { State, StatementKey }
import ./terms/meaning { is_quiet, lived_at }
import ./timeline { AddressId }

pub fn is_edited_after(state: State, resident: Str, revision: Int) -> Bool {
  claim result or every key: StatementKey {
    if key.0 == resident and key.1 > revision { state.statements.row(key) is none }
  }

  not register.entries_after(state, resident, revision).is_empty()
}

// The days on which a move counts as unread, since an edit that began on them was recorded after
// `read_revision`, and by `revision`.
pub fn moves(state: State, resident: Str, read_revision: Int, revision: Int) -> Set<Date> {
  claim every day: Date {
    result.has(day) == meaning.is_unread_move(state, resident, day, read_revision, revision)
  }

  unread =
    register.entries_through(state, resident, revision).filter(entry => entry.0.1 > read_revision)
  Set.of(unread.map(entry => entry.1.period.from))
}

// The days whose moves were undone after `read_revision`, and not recorded again by `revision`.
pub fn undone_moves(state: State, resident: Str, read_revision: Int, revision: Int) -> Set<Date> {
  claim every day: Date {
    result.has(day) == meaning.is_undone_move(state, resident, day, read_revision, revision)
  }

  entries = register.entries_through(state, resident, revision)
  statements = entries.map(entry => entry.1)
  var done = count_through(entries, read_revision)
  var believed = timeline.replay(statements[..done]), undone = List<Date>()
  spec var reached = read_revision
  while done < entries.size {
    invariant read_revision <= reached and (reached == read_revision or reached <= revision)

    // The replay and the list are both right as of `reached`.
    invariant done == count_through(entries, reached) and believed.is_replay_of(statements[..done])
    invariant every day: Date {
      undone.has(day) == meaning.is_undone_move(state, resident, day, read_revision, reached)
    }

    // Of the moves that stood before an undoing, it removed those that are gone after it.
    number = entries[done].0.1
    proof moves_after_entries(state, resident, entries, revision, reached)
    spec earlier = undone
    if is_undoing_revision(state, number) { undone.append(believed.moves.map(move => move.on)) }
    prove every day: Date {
      undone.has(day)
        == (earlier.has(day)
          or (meaning.is_undoing_revision(state, number) and believed.has_move_on(day)))
    }

    end = count_through(entries, number)
    believed.catch_up(statements[..end], done)
    undone.retain(day => believed.move_on(day) is none)
    proof moves_after_entries(state, resident, entries, revision, number)

    proof undone_after_edit(state, resident, read_revision, reached, number)
    spec reached = number
    done = end
  }

  proof undone_stay(state, resident, read_revision, reached, revision)
  Set.of(undone)
}

fn count_through(entries: [Entry], revision: Int) -> Int {
  entries.partition_point(entry => entry.0.1 <= revision)
}

fn is_undoing_revision(state: State, revision: Int) -> Bool {
  claim result == meaning.is_undoing_revision(state, revision)

  state.versions.read(revision, version => version.id) is some(id) and id != revision
}
