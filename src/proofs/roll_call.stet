// Later edits never change a roll call at an earlier revision.
part of roll_call

pub proof fn past_roll_call_stays(before: State, after: State, version: Version, revision: Int) {
  require after.continues(before), revision <= before.revision
  claim if at(before, version, revision) returns was and at(after, version, revision) returns now {
    now == was
  }

  move = version.move
  prove every resident in version.taken {
    meaning.has_move(after, resident, move, revision)
      == meaning.has_move(before, resident, move, revision)
  } by {
    register.past_day_stays(before, after, resident, move.on, revision)
  }

  prove members_of(after, version, revision) == members_of(before, version, revision)

  // Besides its members, a roll call only reads who lived there on those two days.
  register.past_occupants_stay(before, after, move.leaving, move.on, revision)
  if move.on.plus_days(-1) is some(eve) {
    register.past_occupants_stay(before, after, move.leaving, eve, revision)
  }
}
