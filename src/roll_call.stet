// How a recorded household move compares with what the register believes about its people.
part proofs/roll_call

import ./proposal { HouseholdMove }
import ./register
import ./state { ResidentId, State, Version }
import ./terms/meaning { is_member, lived_at, lived_before }

pub type Status = standing | mismatched | withdrawn

pub data RollCall {
  members: List<ResidentId>,
  staying: List<ResidentId>,
  left_behind: List<ResidentId>,
  taken_wrongly: List<ResidentId>,
  status: Status,
}

// Sorts out the people whom this version concerns, as the register believed at this revision.
pub fn at(state: State, version: Version, revision: Int) -> RollCall {
  claim every resident: ResidentId {
    result.members.has(resident) == is_member(state, version, resident, revision)
  }

  claim every resident: ResidentId {
    result.staying.has(resident)
      == (version.move.staying.has(resident)
        or (version.taken.has(resident) and not result.members.has(resident)))
  }

  claim every resident: ResidentId {
    result.left_behind.has(resident)
      == (not version.is_withdrawal
        and not result.staying.has(resident)
        and lived_before(state, resident, version.move.leaving, version.move.on, revision)
        and lived_at(state, resident, version.move.leaving, version.move.on, revision))
  }

  claim every resident: ResidentId {
    result.taken_wrongly.has(resident)
      == (result.members.has(resident)
        and not lived_before(state, resident, version.move.leaving, version.move.on, revision))
  }

  claim (result.status is :withdrawn) == version.is_withdrawal
  claim version.is_withdrawal
    or (result.status is :standing)
      == (result.left_behind.is_empty() and result.taken_wrongly.is_empty())

  move = version.move
  eve = move.on.plus_days(-1)
    else panic("a recorded move took someone who lived there the day before")
  RollCall.of(
    version,
    members_of(state, version, revision),
    register.occupants(state, move.leaving, eve, revision),
    register.occupants(state, move.leaving, move.on, revision),
  )
}

fn members_of(state: State, version: Version, revision: Int) -> List<ResidentId> {
  claim result
    == version.taken.filter(resident => meaning.has_move(state, resident, version.move, revision))

  version.taken.filter(resident => has_move(state, resident, version.move, revision))
}

fn has_move(state: State, resident: Str, move: HouseholdMove, revision: Int) -> Bool {
  claim result == meaning.has_move(state, resident, move, revision)

  believed = register.timeline_at(state, resident, revision)
  proof register.same_home(believed, state, resident, move.to, move.on, revision)
  believed.has_move_to(move.to, move.on)
}

fn RollCall.of(
  version: Version,
  take members: List<ResidentId>,
  on_the_eve: [ResidentId],
  on_the_day: [ResidentId],
) -> RollCall {
  claim result.members == old members
  claim every resident: ResidentId {
    result.staying.has(resident)
      == (version.move.staying.has(resident)
        or (version.taken.has(resident) and not result.members.has(resident)))
  }

  claim every resident: ResidentId {
    result.left_behind.has(resident)
      == (not version.is_withdrawal
        and not result.staying.has(resident)
        and on_the_eve.has(resident)
        and on_the_day.has(resident))
  }

  claim every resident: ResidentId {
    result.taken_wrongly.has(resident)
      == (result.members.has(resident) and not on_the_eve.has(resident))
  }

  (was_there, moved) = (Set.of(on_the_eve), Set.of(members))
  staying = Set.of(version.move.staying + version.taken.filter(resident => not moved.has(resident)))
  left_behind = on_the_day.filter(resident => {
    not version.is_withdrawal and was_there.has(resident) and not staying.has(resident)
  })

  taken_wrongly = members.filter(resident => not was_there.has(resident))
  status: Status = if version.is_withdrawal {
    :withdrawn
  } else if left_behind.is_empty() and taken_wrongly.is_empty() {
    :standing
  } else {
    :mismatched
  }

  RollCall { members, staying: staying.keys().sorted(), left_behind, taken_wrongly, status }
}
