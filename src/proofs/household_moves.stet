part of household_moves

// What was called final about a household move is the same after any later changes.
pub proof fn final_move_stays(before: State, after: State, id: Int, as_of: AsOf) {
  require before.is_valid(), after.continues(before)
  claim if as_of.viewpoint(before) returns seen {
    if seen.is_final {
      as_of.viewpoint(after) == seen
        and meaning.version_at(after, id, seen.revision)
          == meaning.version_at(before, id, seen.revision)
    }
  }

  claim if move_as_of(before, id, as_of) returns was and move_as_of(after, id, as_of) returns now {
    if was.is_final { now == was }
  }

  if as_of.viewpoint(before) returns Viewpoint { revision, is_final: true } {
    history.final_viewpoint_stays(before, after, as_of)
    move_versions.past_versions_stay(before, after, id, revision)
    if meaning.version_at(before, id, revision) is some(version) {
      roll_call.past_roll_call_stays(before, after, version, revision)
    }
  }
}
