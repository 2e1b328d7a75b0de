// The register is a list of statements that only grows. What it believed at a revision is worked
// out from the statements up to that one, so nothing that arrives later can change it.
part proofs/register

import error
import time { Date }
import ./state { ResidentId, State, StatementKey }
import ./terms/meaning { is_last_word, lived_at, was_believed, was_known_on }
import ./timeline { AddressId, Statement, Timeline }

// A saved statement, with its key.
pub type Entry = (StatementKey, Statement)

pub fn timeline_at(state: State, resident: Str, revision: Int) -> Timeline {
  claim was_believed(result, state, resident, revision)

  timeline_and_last_edit(state, resident, revision).0
}

// Also returns the revision of the last edit that went into the timeline, or 0 if none did.
pub fn timeline_and_last_edit(state: State, resident: Str, revision: Int) -> (Timeline, Int) {
  claim was_believed(result.0, state, resident, revision)
  claim meaning.is_quiet(state, resident, result.1, revision)

  entries = entries_through(state, resident, revision)
  proof same_members_sorted(
    entries,
    meaning.rows_through(state, resident, revision),
    (a, b) => a.0 < b.0,
  )
  believed = timeline.replay(entries.map(entry => entry.1))
  prove every day: Date {
    every key: StatementKey {
      if key.0 == resident and is_last_word(state, key, day, revision) {
        believed.home_on(day) == state.statements.row(key)?.home
      }
    }
  }

  prove every day: Date {
    if believed.home_on(day) is not none {
      entries.any(entry => is_last_word(state, entry.0, day, revision))
    }
  } by {
    if entries.find_last_where(entry => entry.1.period.covers(day)) is some(last) {
      prove is_last_word(state, entries[last].0, day, revision)
    }
  }

  (believed, entries.last()?.0.1 else 0)
}

// This and `entries_after` end their own walks, since a proof doesn't know what `through` or
// `after` keeps of keys that have three parts.
pub fn entries_through(state: State, resident: Str, revision: Int) -> List<Entry> {
  claim result.strictly_sorted((a, b) => a.0 < b.0)
  claim every (key, statement) in result {
    key.0 == resident
      and key.1 <= revision
      and identical(state.statements.row(key), some(statement))
  }

  claim every key: StatementKey {
    if key.0 == resident and key.1 <= revision and state.statements.row(key) is some(statement) {
      result.has((key, statement))
    }
  }

  var entries = List<Entry>()
  for row in state.statements.all().under(resident) {
    invariant entries.strictly_sorted((a, b) => a.0 < b.0)
    invariant every (key, _) in entries {
      every later: StatementKey {
        if _rest.rows_left().has(later) { key < later }
      }
    }

    invariant every key: StatementKey {
      if key.0 == resident and state.statements.row(key) is some(statement) {
        entries.has((key, statement)) or _rest.rows_left().has(key)
      }
    }

    found = row.key()
    if found.1 > revision { break }
    entries.push((found, row.value()))
  }

  entries
}

pub fn entries_after(state: State, resident: Str, revision: Int) -> List<Entry> {
  claim every entry in result {
    entry.0.0 == resident and entry.0.1 > revision and state.statements.row(entry.0) == entry.1
  }

  claim every key: StatementKey {
    if key.0 == resident and key.1 > revision and state.statements.row(key) is some(statement) {
      result.has((key, statement))
    }
  }

  var entries = List<Entry>()
  for row in state.statements.all().under(resident).reversed() {
    invariant every entry in entries {
      entry.0.0 == resident and entry.0.1 > revision and state.statements.row(entry.0) == entry.1
    }

    invariant every key: StatementKey {
      if key.0 == resident and state.statements.row(key) is some(statement) {
        entries.has((key, statement)) or _rest.rows_left().has(key)
      }
    }

    found = row.key()
    if found.1 <= revision { break }
    entries.push((found, row.value()))
  }

  entries.reversed()
}

// Who lived at the address on this day, as the register believed at this revision.
pub fn occupants(state: State, address: Str, day: Date, revision: Int) -> List<ResidentId> {
  claim result.strictly_sorted((a, b) => a < b)
  claim every resident in result { lived_at(state, resident, address, day, revision) }
  claim every resident: ResidentId {
    if lived_at(state, resident, address, day, revision) { result.has(resident) }
  }

  candidates = ever_at(state, address)
  found =
    candidates.filter(resident => timeline_at(state, resident, revision).home_on(day) == address)
  prove every resident in candidates {
    if timeline_at(state, resident, revision).home_on(day) == address { found.has(resident) }
  }

  found
}

// Everyone that some statement has put at the address.
pub fn ever_at(state: State, address: Str) -> List<ResidentId> {
  claim result.strictly_sorted((a, b) => a < b)
  claim every key: StatementKey {
    if state.statements.row(key)?.home == address { result.has(key.0) }
  }

  var residents = state.statements.all_with_key(it => it.home, address).keys().map(key => key.0)
  residents.dedup()
  residents
}

// The latest revision at the end of this day, or 0 if there was none yet.
pub fn revision_on(state: State, day: Date) -> Int {
  claim result == 0 or was_known_on(state, result, day)
  claim every number: Int {
    if state.revisions.row(number) is some(other) and other.day <= day {
      state.revisions.row(result) is some(found)
        and other.day <= found.day <= day
        and (other.day < found.day or number <= result)
    }
  }

  // So the revisions up to it are just those that were known by then.
  claim if state.is_valid() {
    0 <= result <= state.revision
      and every number: Int { was_known_on(state, number, day) == (1 <= number <= result) }
  }

  last_indexed_through(state, day.day_number()) else 0
}

fn last_indexed_through(state: State, day_number: Int) -> Int? {
  claim if result is some(last) {
    state.revisions.row(last) is some(found) and found.day.day_number() <= day_number
  }

  claim every number: Int {
    if state.revisions.row(number) is some(other) and other.day.day_number() <= day_number {
      result is some(last)
        and state.revisions.row(last) is some(found)
        and (other.day.day_number(), number) <= (found.day.day_number(), last)
    }
  }

  state.revisions.all_by(it => it.day).through(day_number).reversed().limit(1).keys().first()
}

// Fails with 400 if the revision, which came from this field of a request, doesn't exist yet.
pub fn check_revision(state: State, field: Str, revision: Int) {
  if not (0 <= revision <= state.revision) {
    fail error.with_field(error.bad_request("must be 0 to {state.revision}"), field)
  }
}
