// The register is a list of statements that only grows. What it believed at a revision is worked
// out from the statements up to that one, so nothing that arrives later can change it.
part proofs/register

import error
import time { Date }
import ./terms/meaning { is_last_word, lived_at, was_known_on }
import ./state { ResidentId, State, StatementKey, Version }
import ./timeline { AddressId, Statement, Timeline }

pub type Entry = (StatementKey, Statement)

pub fn timeline_at(state: State, resident: Str, revision: Int) -> Timeline {
  claim every day: Date {
    every address: AddressId {
      (result.home_on(day) == address) == lived_at(state, resident, address, day, revision)
    }
  }

  claim every day: Date {
    result.has_move_on(day) == meaning.moved_on(state, resident, day, revision)
  }

  entries = entries_through(state, resident, revision)
  proof same_members_sorted(
    entries,
    meaning.rows_through(state, resident, revision),
    (a, b) => a.0 < b.0,
  )
  believed = timeline.replay(entries.map(entry => entry.1))
  prove every day: Date {
    every key: StatementKey {
      if key.0 == resident and is_last_word(state, key, day, revision) {
        believed.home_on(day) == state.statements.row(key)?.home
      }
    }
  }

  prove every day: Date {
    if believed.home_on(day) is not none {
      entries.any(entry => is_last_word(state, entry.0, day, revision))
    }
  } by {
    if entries.find_last_where(entry => entry.1.period.covers(day)) is some(last) {
      prove is_last_word(state, entries[last].0, day, revision)
    }
  }

  believed
}

// This and `entries_after` end their own walks, since a proof doesn't know what `through` or
// `after` keeps of keys that have three parts.
fn entries_through(state: State, resident: Str, revision: Int) -> List<Entry> {
  claim result.strictly_sorted((a, b) => a.0 < b.0)
  claim every (key, statement) in result {
    key.0 == resident
      and key.1 <= revision
      and identical(state.statements.row(key), some(statement))
  }

  claim every key: StatementKey {
    if key.0 == resident and key.1 <= revision and state.statements.row(key) is some(statement) {
      result.has((key, statement))
    }
  }

  var entries = List<Entry>()
  for row in state.statements.all().under(resident) {
    invariant entries.strictly_sorted((a, b) => a.0 < b.0)
    invariant every (key, _) in entries {
      every later: StatementKey {
        if _rest.rows_left().has(later) { key < later }
      }
    }

    invariant every key: StatementKey {
      if key.0 == resident and state.statements.row(key) is some(statement) {
        entries.has((key, statement)) or _rest.rows_left().has(key)
      }
    }

    found = row.key()
    if found.1 > revision { break }
    entries.push((found, row.value()))
  }

  entries
}

pub fn entries_after(state: State, resident: Str, revision: Int) -> List<Entry> {
  claim every entry in result {
    entry.0.0 == resident and entry.0.1 > revision and state.statements.row(entry.0) == entry.1
  }

  claim every key: StatementKey {
    if key.0 == resident and key.1 > revision and state.statements.row(key) is some(statement) {
      result.has((key, statement))
    }
  }

  var entries = List<Entry>()
  for row in state.statements.all().under(resident).reversed() {
    invariant every entry in entries {
      entry.0.0 == resident and entry.0.1 > revision and state.statements.row(entry.0) == entry.1
    }

    invariant every key: StatementKey {
      if key.0 == resident and state.statements.row(key) is some(statement) {
        entries.has((key, statement)) or _rest.rows_left().has(key)
      }
    }

    found = row.key()
    if found.1 <= revision { break }
    entries.push((found, row.value()))
  }

  entries.reversed()
}

pub fn is_edited_after(state: State, resident: Str, revision: Int) -> Bool {
  claim result or every key: StatementKey {
    if key.0 == resident and key.1 > revision { state.statements.row(key) is none }
  }

  not entries_after(state, resident, revision).is_empty()
}

// The days on which a move counts as unread, since an edit that began on them was recorded after
// `read_revision`, and by `revision`.
pub fn unread_moves(state: State, resident: Str, read_revision: Int, revision: Int) -> Set<Date> {
  claim every day: Date {
    result.has(day) == meaning.is_unread_move(state, resident, day, read_revision, revision)
  }

  unread = entries_through(state, resident, revision).filter(entry => entry.0.1 > read_revision)
  Set.of(unread.map(entry => entry.1.period.from))
}

// The days whose moves were undone after `read_revision`, and not recorded again by `revision`.
pub fn undone_moves(state: State, resident: Str, read_revision: Int, revision: Int) -> Set<Date> {
  claim every day: Date {
    result.has(day) == meaning.is_undone_move(state, resident, day, read_revision, revision)
  }

  entries = entries_through(state, resident, revision)
  statements = entries.map(entry => entry.1)
  var done = count_through(entries, read_revision)
  var believed = timeline.replay(statements[..done]), undone = List<Date>()
  spec var reached = read_revision
  while done < entries.size {
    invariant read_revision <= reached and (reached == read_revision or reached <= revision)

    // The replay and the list are both right as of `reached`.
    invariant done == count_through(entries, reached) and believed.is_replay_of(statements[..done])
    invariant every day: Date {
      undone.has(day) == meaning.is_undone_move(state, resident, day, read_revision, reached)
    }

    // Of the moves that stood before an undoing, it removed those that are gone after it.
    number = entries[done].0.1
    proof moves_after_entries(state, resident, entries, revision, reached)
    spec earlier = undone
    if is_undoing(state, number) { undone.append(believed.moves.map(move => move.on)) }
    prove every day: Date {
      undone.has(day)
        == (earlier.has(day) or (meaning.is_undoing(state, number) and believed.has_move_on(day)))
    }

    spec candidates = undone
    end = count_through(entries, number)
    believed.catch_up(statements[..end], done)
    undone.retain(day => believed.move_on(day) is none)
    proof moves_after_entries(state, resident, entries, revision, number)
    prove every day: Date {
      undone.has(day)
        == (candidates.has(day) and not meaning.moved_on(state, resident, day, number))
    }

    proof undone_after_edit(state, resident, read_revision, reached, number)
    spec reached = number
    done = end
  }

  proof undone_stay(state, resident, read_revision, reached, revision)
  Set.of(undone)
}

fn count_through(entries: [Entry], revision: Int) -> Int {
  entries.partition_point(entry => entry.0.1 <= revision)
}

fn is_undoing(state: State, revision: Int) -> Bool {
  claim result == meaning.is_undoing(state, revision)

  state.versions.read(revision, version => version.id) is some(id) and id != revision
}

// Who lived at the address on this day, as the register believed at this revision.
pub fn occupants(state: State, address: Str, day: Date, revision: Int) -> List<ResidentId> {
  claim result.strictly_sorted((a, b) => a < b)
  claim every resident in result { lived_at(state, resident, address, day, revision) }
  claim every resident: ResidentId {
    if lived_at(state, resident, address, day, revision) { result.has(resident) }
  }

  candidates = ever_at(state, address)
  found =
    candidates.filter(resident => timeline_at(state, resident, revision).home_on(day) == address)
  prove every resident in candidates {
    if timeline_at(state, resident, revision).home_on(day) == address { found.has(resident) }
  }

  found
}

// Everyone that some statement has put at the address.
pub fn ever_at(state: State, address: Str) -> List<ResidentId> {
  claim result.strictly_sorted((a, b) => a < b)
  claim every key: StatementKey {
    if state.statements.row(key)?.home == address { result.has(key.0) }
  }

  var residents = state.statements.all_with_key(it => it.home, address).keys().map(key => key.0)
  residents.dedup()
  residents
}

// The revisions, up to this one, that recorded a version of the household move.
pub fn versions_through(state: State, id: Int, revision: Int) -> List<Int> {
  claim result.strictly_sorted((a, b) => a < b)
  claim every number: Int {
    result.has(number) == (number <= revision and meaning.is_version_of(state, id, number))
  }

  state.versions.all_with_key(it => it.id, id).through(revision).keys()
}

// The household move's latest version at this revision.
pub fn version_at(state: State, id: Int, revision: Int) -> Version? {
  claim result == meaning.version_at(state, id, revision)

  state.versions.get(try last_changed(state, id, revision))
}

// The revision of that version.
pub fn last_changed(state: State, id: Int, revision: Int) -> Int? {
  claim result == meaning.last_changed(state, id, revision)

  versions_through(state, id, revision).last()
}

// The latest revision at the end of this day, or 0 if there was none yet.
pub fn revision_on(state: State, day: Date) -> Int {
  claim result == 0 or was_known_on(state, result, day)
  claim every number: Int {
    if state.revisions.row(number) is some(other) and other.day <= day {
      state.revisions.row(result) is some(found)
        and other.day <= found.day <= day
        and (other.day < found.day or number <= result)
    }
  }

  // So the revisions up to it are just those that were known by then.
  claim if state.is_valid() {
    0 <= result <= state.revision
      and every number: Int { was_known_on(state, number, day) == (1 <= number <= result) }
  }

  last_indexed_through(state, day.day_number()) else 0
}

fn last_indexed_through(state: State, day_number: Int) -> Int? {
  claim if result is some(last) {
    state.revisions.row(last) is some(found) and found.day.day_number() <= day_number
  }

  claim every number: Int {
    if state.revisions.row(number) is some(other) and other.day.day_number() <= day_number {
      result is some(last)
        and state.revisions.row(last) is some(found)
        and (other.day.day_number(), number) <= (found.day.day_number(), last)
    }
  }

  state.revisions.all_by(it => it.day).through(day_number).reversed().limit(1).keys().first()
}

// Fails with 400 if the revision, which came from this field of a request, doesn't exist yet.
pub fn check_revision(state: State, field: Str, revision: Int) {
  if not (0 <= revision <= state.revision) {
    fail error.with_field(error.bad_request("must be 0 to {state.revision}"), field)
  }
}
