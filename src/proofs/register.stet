// How what the register believes in one state compares with a later one.
part of register

// `State.rules` only lets a change add statements to a new revision. This is why that's enough.
pub proof fn past_beliefs_stay(before: State, after: State, resident: Text, revision: Int) {
  require after.continues(before), revision <= before.revision
  claim timeline_at(after, resident, revision) == timeline_at(before, resident, revision)

  was = entries_through(before, resident, revision)
  now = entries_through(after, resident, revision)
  same_members_sorted(was, now, (a, b) => a.0 < b.0)
}

pub proof fn past_day_stays(before: State, after: State, resident: Text, day: Date, revision: Int) {
  require after.continues(before), revision <= before.revision
  claim meaning.moved_on(after, resident, day, revision)
    == meaning.moved_on(before, resident, day, revision)
  claim every address: AddressId {
    lived_at(after, resident, address, day, revision)
      == lived_at(before, resident, address, day, revision)
  }

  was = meaning.rows_through(before, resident, revision)
  now = meaning.rows_through(after, resident, revision)
  same_members_sorted(was, now, (a, b) => a.0 < b.0)
  prove every key: StatementKey {
    is_last_word(after, key, day, revision) == is_last_word(before, key, day, revision)
  }
}

pub proof fn unedited_beliefs_stay(state: State, resident: Str, earlier: Int, later: Int) {
  require earlier <= later,
    every key: StatementKey {
      if key.0 == resident and key.1 > earlier { state.statements.row(key) is none }
    }

  claim every day: Date {
    every address: AddressId {
      lived_at(state, resident, address, day, earlier)
        == lived_at(state, resident, address, day, later)
    }
  }

  claim every day: Date {
    meaning.moved_on(state, resident, day, earlier) == meaning.moved_on(state, resident, day, later)
  }

  quiet_moves_stay(state, resident, earlier, later)
}

// A revision that has no statements leaves the recorded moves as they were.
pub proof fn moves_stay(before: State, after: State, id: ResidentId) {
  require identical(after.statements, before.statements), before.revision <= after.revision
  claim if before.is_valid() {
    every day: Date {
      meaning.moved_on(after, id, day, after.revision)
        == meaning.moved_on(before, id, day, before.revision)
    }
  }

  if before.is_valid() {
    was = meaning.rows_through(before, id, before.revision)
    now = meaning.rows_through(after, id, after.revision)
    same_members_sorted(was, now, (a, b) => a.0 < b.0)
  }
}

pub proof fn past_occupants_stay(
  before: State,
  after: State,
  address: Text,
  day: Date,
  revision: Int,
) {
  require after.continues(before), revision <= before.revision
  claim occupants(after, address, day, revision) == occupants(before, address, day, revision)

  was = occupants(before, address, day, revision)
  now = occupants(after, address, day, revision)
  prove every key: StatementKey {
    is_last_word(after, key, day, revision) == is_last_word(before, key, day, revision)
  }

  same_members_sorted(was, now, (a, b) => a < b)
}

pub proof fn closed_days_stay(before: State, after: State, day: Date) {
  require after.continues(before), day < before.today
  claim revision_on(after, day) == revision_on(before, day)
}

pub proof fn same_home(
  believed: Timeline,
  state: State,
  resident: Str,
  home: AddressId?,
  day: Date,
  revision: Int,
) {
  require every address: AddressId {
    (believed.home_on(day) == address) == lived_at(state, resident, address, day, revision)
  }

  claim meaning.was_home(state, resident, home, day, revision) == (believed.home_on(day) == home)

  if believed.home_on(day) is some(address) {
    prove lived_at(state, resident, address, day, revision)
  }

  if home is some(address) {
    prove lived_at(state, resident, address, day, revision) == (believed.home_on(day) == address)
  }
}

pub proof fn past_versions_stay(before: State, after: State, id: Int, revision: Int) {
  require after.continues(before), revision <= before.revision
  claim versions_through(after, id, revision) == versions_through(before, id, revision)
  claim meaning.version_at(after, id, revision) == meaning.version_at(before, id, revision)

  same_members_sorted(
    versions_through(before, id, revision),
    versions_through(after, id, revision),
    (a, b) => a < b,
  )
}

// The entries up to a revision are the first few of those up to a later one.
proof fn moves_after_entries(
  state: State,
  resident: Str,
  entries: [Entry],
  revision: Int,
  sooner: Int,
) {
  require entries == entries_through(state, resident, revision), sooner <= revision
  claim every day: Date {
    meaning.moved_on(state, resident, day, sooner) == timeline.leave_move_on(
      entries.map(entry => entry.1)[..count_through(entries, sooner)],
      day,
    )
  }

  first = entries[..count_through(entries, sooner)]
  same_members_sorted(first, meaning.rows_through(state, resident, sooner), (a, b) => a.0 < b.0)
}

// Whether no revision after `earlier`, and up to `later`, says anything about the resident.
spec fn is_quiet(state: State, resident: Str, earlier: Int, later: Int) -> Bool {
  every key: StatementKey {
    if key.0 == resident and earlier < key.1 <= later { state.statements.row(key) is none }
  }
}

proof fn quiet_moves_stay(state: State, resident: Str, earlier: Int, later: Int) {
  require earlier <= later, is_quiet(state, resident, earlier, later)
  claim every day: Date {
    meaning.moved_on(state, resident, day, earlier) == meaning.moved_on(state, resident, day, later)
  }

  was = meaning.rows_through(state, resident, earlier)
  now = meaning.rows_through(state, resident, later)
  same_members_sorted(was, now, (a, b) => a.0 < b.0)
}

proof fn undone_stay(state: State, resident: Str, read_revision: Int, earlier: Int, later: Int) {
  require read_revision <= earlier,
    earlier <= later or earlier == read_revision,
    is_quiet(state, resident, earlier, later)
  decreases max(later - earlier, 0)
  claim every day: Date {
    meaning.is_undone_move(state, resident, day, read_revision, later)
      == meaning.is_undone_move(state, resident, day, read_revision, earlier)
  }

  if earlier < later {
    undone_stay(state, resident, read_revision, earlier, later - 1)
    quiet_moves_stay(state, resident, later - 1, later)
  }
}

// What the resident's next revision after `earlier` does to their undone moves.
proof fn undone_after_edit(
  state: State,
  resident: Str,
  read_revision: Int,
  earlier: Int,
  number: Int,
) {
  require read_revision <= earlier < number, is_quiet(state, resident, earlier, number - 1)
  claim every day: Date {
    meaning.is_undone_move(state, resident, day, read_revision, number)
      == (not meaning.moved_on(state, resident, day, number)
        and (meaning.is_undone_move(state, resident, day, read_revision, earlier)
          or (meaning.is_undoing(state, number)
            and meaning.moved_on(state, resident, day, earlier))))
  } by {
    undone_stay(state, resident, read_revision, earlier, number - 1)
    quiet_moves_stay(state, resident, earlier, number - 1)
  }
}
