// What the stored rows mean, day by day. The claims are written in these terms, and none of this
// runs. Keep it apart from the code that it judges, so that one slip can't change both.
import time { Date }
import ./state { ResidentId, State }
import ./timeline { AddressId, Statement }

// What this revision said about the resident, if it covers this day.
pub spec fn statement_about(state: State, resident: Str, revision: Int, day: Date) -> Statement? {
  statement = try state.statements.row((resident, revision))
  if statement.period.covers(day) { statement } else { none }
}

// Whether this statement is the latest about the day, up to `revision`.
pub spec fn is_last_word(
  state: State,
  resident: Str,
  number: Int,
  day: Date,
  revision: Int,
) -> Bool {
  number <= revision
    and statement_about(state, resident, number, day) is not none
    and every later: Int {
      if number < later <= revision { statement_about(state, resident, later, day) is none }
    }
}

// Whether the register believed, at this revision, that the resident lived there on this day.
pub spec fn lived_at(state: State, resident: Str, address: Str, day: Date, revision: Int) -> Bool {
  any number: Int {
    is_last_word(state, resident, number, day, revision)
      and state.statements.row((resident, number))?.home == address
  }
}

// What the register believes now.
pub spec fn lives_at(state: State, resident: Str, address: Str, day: Date) -> Bool {
  lived_at(state, resident, address, day, state.revision)
}

// The same, for a home that may be none.
pub spec fn is_believed(state: State, resident: Str, home: AddressId?, day: Date) -> Bool {
  every address: AddressId { lives_at(state, resident, address, day) == (home == address) }
}

// The resident's rows up to this revision, oldest first.
pub spec fn rows_through(
  state: State,
  resident: Str,
  revision: Int,
) -> [((ResidentId, Int), Statement)] {
  state.statements.entries().filter(row => row.0.0 == resident and row.0.1 <= revision)
}

// Whether the register had, at this revision, a move of the resident's on this day.
pub spec fn moved_on(state: State, resident: Str, day: Date, revision: Int) -> Bool {
  opaque
  timeline.leave_move_on(rows_through(state, resident, revision).map(row => row.1), day)
}

// Whether a move on this day was reported after `read_revision`, and by `revision`.
pub spec fn is_unread_move(
  state: State,
  resident: Str,
  day: Date,
  read_revision: Int,
  revision: Int,
) -> Bool {
  any later: Int {
    read_revision < later <= revision
      and state.statements.row((resident, later)) is some(statement)
      and statement.kind is :move
      and statement.period.from == day
  }
}

pub spec fn was_known_on(state: State, revision: Int, day: Date) -> Bool {
  state.revisions.row(revision) is some(row) and row.day <= day
}

// Whether an edit after `read_revision` covered this day.
pub spec fn is_unread(state: State, resident: Str, day: Date, read_revision: Int) -> Bool {
  any later: Int {
    later > read_revision and statement_about(state, resident, later, day) is not none
  }
}

// Whether the statement would change a day that an unread edit covered.
pub spec fn contradicts(
  state: State,
  resident: Str,
  statement: Statement,
  read_revision: Int,
) -> Bool {
  any day: Date {
    statement.period.covers(day)
      and is_unread(state, resident, day, read_revision)
      and not is_believed(state, resident, statement.home, day)
  }
}
