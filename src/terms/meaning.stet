// What the stored rows mean, day by day. The claims are written in this folder's terms, none of
// which run. Keep them apart from the code that they judge, so that one slip can't change both.
import time { Date }
import ../proposal { HouseholdMove }
import ../state { ResidentId, State, StatementKey, Version }
import ../timeline { AddressId, Statement, Timeline }

// Whether there's a statement with this key, and it covers this day.
pub spec fn is_about(state: State, key: StatementKey, day: Date) -> Bool {
  state.statements.row(key) is some(statement) and statement.period.covers(day)
}

// Whether this statement is its resident's latest about the day, up to `revision`.
pub spec fn is_last_word(state: State, key: StatementKey, day: Date, revision: Int) -> Bool {
  key.1 <= revision and is_about(state, key, day) and every later: StatementKey {
    if later.0 == key.0 and key < later and later.1 <= revision { not is_about(state, later, day) }
  }
}

// Whether the register believed, at this revision, that the resident lived there on this day.
pub spec fn lived_at(state: State, resident: Str, address: Str, day: Date, revision: Int) -> Bool {
  any key: StatementKey {
    key.0 == resident
      and is_last_word(state, key, day, revision)
      and state.statements.row(key)?.home == address
  }
}

// The same, for a home that may be none.
pub spec fn was_home(
  state: State,
  resident: Str,
  home: AddressId?,
  day: Date,
  revision: Int,
) -> Bool {
  every address: AddressId {
    lived_at(state, resident, address, day, revision) == (home == address)
  }
}

// Whether it believed that they lived there on the day before this one.
pub spec fn lived_before(
  state: State,
  resident: Str,
  address: Str,
  day: Date,
  revision: Int,
) -> Bool {
  day.plus_days(-1) is some(eve) and lived_at(state, resident, address, eve, revision)
}

// What the register believes now.
pub spec fn lives_at(state: State, resident: Str, address: Str, day: Date) -> Bool {
  lived_at(state, resident, address, day, state.revision)
}

// The same, for a home that may be none.
pub spec fn is_believed(state: State, resident: Str, home: AddressId?, day: Date) -> Bool {
  every address: AddressId { lives_at(state, resident, address, day) == (home == address) }
}

// The resident's rows up to this revision, oldest first.
pub spec fn rows_through(
  state: State,
  resident: Str,
  revision: Int,
) -> [(StatementKey, Statement)] {
  state.statements.entries().filter(row => row.0.0 == resident and row.0.1 <= revision)
}

// Whether the register had, at this revision, a move of the resident's on this day.
pub spec fn moved_on(state: State, resident: Str, day: Date, revision: Int) -> Bool {
  opaque
  timeline.leave_move_on(rows_through(state, resident, revision).map(row => row.1), day)
}

// Whether the timeline has just the resident's homes and recorded moves at this revision.
pub spec fn was_believed(believed: Timeline, state: State, resident: Str, revision: Int) -> Bool {
  (every day: Date {
    every address: AddressId {
      (believed.home_on(day) == address) == lived_at(state, resident, address, day, revision)
    }
  })
    and every day: Date {
      believed.has_move_on(day) == moved_on(state, resident, day, revision)
    }
}

// Whether the resident had, at this revision, a recorded move on the same day and to the same
// place.
pub spec fn has_move(state: State, resident: Str, move: HouseholdMove, revision: Int) -> Bool {
  moved_on(state, resident, move.on, revision)
    and was_home(state, resident, move.to, move.on, revision)
}

// Whether this version of a household move took the resident, and they still had that move at this
// revision.
pub spec fn is_member(state: State, version: Version, resident: ResidentId, revision: Int) -> Bool {
  version.taken.has(resident) and has_move(state, resident, version.move, revision)
}

// Whether this revision recorded a version of the household move.
pub spec fn is_version_of(state: State, id: Int, revision: Int) -> Bool {
  state.versions.row(revision)?.id == id
}

// The latest revision, up to this one, that recorded a version of the household move.
pub spec fn last_changed(state: State, id: Int, revision: Int) -> Int? {
  opaque

  claim if result is some(last) { last <= revision and is_version_of(state, id, last) }
  claim every number: Int {
    if number <= revision and is_version_of(state, id, number) {
      result is some(last) and number <= last
    }
  }

  state.versions.entries().filter(row => row.0 <= revision and row.1.id == id).last()?.0
}

pub spec fn version_at(state: State, id: Int, revision: Int) -> Version? {
  state.versions.row(try last_changed(state, id, revision))
}

// Whether a move on this day would count as unread: an edit of any kind begins on it, that came
// after `read_revision` and by `revision`.
pub spec fn is_unread_move(
  state: State,
  resident: Str,
  day: Date,
  read_revision: Int,
  revision: Int,
) -> Bool {
  any key: StatementKey {
    key.0 == resident
      and read_revision < key.1 <= revision
      and state.statements.row(key) is some(statement)
      and statement.period.from == day
  }
}

// Whether this revision amended or withdrew a household move.
pub spec fn is_undoing_revision(state: State, revision: Int) -> Bool {
  state.versions.row(revision) is some(version) and version.id != revision
}

// Whether an amendment or a withdrawal after `read_revision` removed the resident's move on this
// day, and none had been recorded there again by `revision`.
pub spec fn is_undone_move(
  state: State,
  resident: Str,
  day: Date,
  read_revision: Int,
  revision: Int,
) -> Bool {
  opaque
  any number: Int {
    read_revision < number <= revision
      and is_undoing_revision(state, number)
      and moved_on(state, resident, day, number - 1)
      and every later: Int {
        if number <= later <= revision { not moved_on(state, resident, day, later) }
      }
  }
}

pub spec fn was_known_on(state: State, revision: Int, day: Date) -> Bool {
  state.revisions.row(revision) is some(row) and row.day <= day
}

// Whether no revision after `earlier`, and up to `later`, says anything about the resident.
pub spec fn is_quiet(state: State, resident: Str, earlier: Int, later: Int) -> Bool {
  every key: StatementKey {
    if key.0 == resident and earlier < key.1 <= later { state.statements.row(key) is none }
  }
}

// Whether an edit after `read_revision` covered this day.
pub spec fn is_unread(state: State, resident: Str, day: Date, read_revision: Int) -> Bool {
  any key: StatementKey {
    key.0 == resident and key.1 > read_revision and is_about(state, key, day)
  }
}

// Whether the statement would change a day that an unread edit covered.
pub spec fn contradicts(
  state: State,
  resident: Str,
  statement: Statement,
  read_revision: Int,
) -> Bool {
  any day: Date {
    statement.period.covers(day)
      and is_unread(state, resident, day, read_revision)
      and not is_believed(state, resident, statement.home, day)
  }
}
