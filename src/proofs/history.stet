// A correction never changes the answer about what was believed before it arrived. `State.rules`
// proves what these require of the two states.
part of history

// A history that was called final is the same after any later changes.
pub proof fn final_history_stays(before: State, after: State, id: Text, as_of: AsOf) {
  require before.is_valid(), after.continues(before)
  claim if history_as_of(before, id, as_of) returns answer {
    if answer.is_final { history_as_of(after, id, as_of) == answer }
  }

  if as_of.viewpoint(before) returns Viewpoint { revision, is_final: true } {
    final_viewpoint_stays(before, after, as_of)
    register.past_beliefs_stay(before, after, id, revision)
  }
}

// An answer about who lived somewhere that was called final is the same after any later changes.
pub proof fn final_occupants_stay(
  before: State,
  after: State,
  address: Text,
  day: Date,
  as_of: AsOf,
) {
  require before.is_valid(), after.continues(before)
  claim if occupants_as_of(before, address, day, as_of) returns was
      and occupants_as_of(after, address, day, as_of) returns now {
    if was.is_final { now == was }
  }

  if occupants_as_of(before, address, day, as_of) returns was
      and occupants_as_of(after, address, day, as_of) returns now
      and was.is_final {
    final_viewpoint_stays(before, after, as_of)
    prove now.revision == was.revision and now.is_final
    register.past_occupants_stay(before, after, address, day, was.revision)
  }
}

pub proof fn final_viewpoint_stays(before: State, after: State, as_of: AsOf) {
  require before.is_valid(), after.continues(before)
  claim if as_of.viewpoint(before) returns seen {
    if seen.is_final {
      as_of.viewpoint(after) == seen and seen.revision <= before.revision
    }
  }

  // A revision stands for itself, and a closed day always stands for the same one.
  if as_of.known_on is some(day) and day < before.today {
    register.closed_days_stay(before, after, day)
  }
}
