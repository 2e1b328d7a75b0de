// How what the register believes in one state compares with a later one.
part of register

// `State.rules` only lets a change add statements to a new revision. This is why that's enough.
pub proof fn past_beliefs_stay(before: State, after: State, resident: Text, revision: Int) {
  require after.continues(before), revision <= before.revision
  claim timeline_at(after, resident, revision) == timeline_at(before, resident, revision)

  was = entries_through(before, resident, revision)
  now = entries_through(after, resident, revision)
  same_members_sorted(was, now, (a, b) => a.0 < b.0)
}

pub proof fn past_day_stays(before: State, after: State, resident: Text, day: Date, revision: Int) {
  require after.continues(before), revision <= before.revision
  claim meaning.moved_on(after, resident, day, revision)
    == meaning.moved_on(before, resident, day, revision)
  claim every address: AddressId {
    lived_at(after, resident, address, day, revision)
      == lived_at(before, resident, address, day, revision)
  }

  was = meaning.rows_through(before, resident, revision)
  now = meaning.rows_through(after, resident, revision)
  same_members_sorted(was, now, (a, b) => a.0 < b.0)
  prove every key: StatementKey {
    is_last_word(after, key, day, revision) == is_last_word(before, key, day, revision)
  }
}

// A revision that has no statements leaves the recorded moves as they were.
pub proof fn moves_stay(before: State, after: State, id: ResidentId) {
  require identical(after.statements, before.statements), before.revision <= after.revision
  claim if before.is_valid() {
    every day: Date {
      meaning.moved_on(after, id, day, after.revision)
        == meaning.moved_on(before, id, day, before.revision)
    }
  }

  if before.is_valid() {
    was = meaning.rows_through(before, id, before.revision)
    now = meaning.rows_through(after, id, after.revision)
    same_members_sorted(was, now, (a, b) => a.0 < b.0)
  }
}

pub proof fn past_occupants_stay(
  before: State,
  after: State,
  address: Text,
  day: Date,
  revision: Int,
) {
  require after.continues(before), revision <= before.revision
  claim occupants(after, address, day, revision) == occupants(before, address, day, revision)

  was = occupants(before, address, day, revision)
  now = occupants(after, address, day, revision)
  prove every key: StatementKey {
    is_last_word(after, key, day, revision) == is_last_word(before, key, day, revision)
  }

  same_members_sorted(was, now, (a, b) => a < b)
}

pub proof fn closed_days_stay(before: State, after: State, day: Date) {
  require after.continues(before), day < before.today
  claim revision_on(after, day) == revision_on(before, day)
}

pub proof fn same_home(
  believed: Timeline,
  state: State,
  resident: Str,
  home: AddressId?,
  day: Date,
  revision: Int,
) {
  require every address: AddressId {
    (believed.home_on(day) == address) == lived_at(state, resident, address, day, revision)
  }

  claim meaning.was_home(state, resident, home, day, revision) == (believed.home_on(day) == home)

  if believed.home_on(day) is some(address) {
    prove lived_at(state, resident, address, day, revision)
  }

  if home is some(address) {
    prove lived_at(state, resident, address, day, revision) == (believed.home_on(day) == address)
  }
}
