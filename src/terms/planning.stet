// What an edit has to say, day by day.
part of planning

// Whether everything that the edit names is in the register.
spec fn is_registered(state: State, proposal: Proposal) -> Bool {
  (is_subject_known, home) = match proposal {
    :correction(correction) =>
      (state.residents.row(correction.resident) is not none, correction.address)
    :move(move) => (state.residents.row(move.resident) is not none, move.to)
    :household_move(move) => (
      state.addresses.row(move.leaving) is not none
        and move.staying.all(resident => state.residents.row(resident) is not none),
      move.to,
    )
    :withdrawal(withdrawal) => return latest(state, withdrawal.household_move) is not none
    :amendment(amendment) => (
      latest(state, amendment.household_move) is some(was)
        and state.addresses.row(was.move.leaving) is not none
        and amendment.to != was.move.leaving
        and amendment.staying.all(resident => state.residents.row(resident) is not none),
      amendment.to,
    )
  }

  is_subject_known
    and if home is some(address) { state.addresses.row(address) is not none } else { true }
}

// Whether the resident has a recorded move on this day at `revision`, or had one when the clerk
// read that hasn't been undone since.
spec fn stops_a_move(
  state: State,
  resident: Str,
  day: Date,
  read_revision: Int,
  revision: Int,
) -> Bool {
  moved_on(state, resident, day, revision)
    or (moved_on(state, resident, day, read_revision)
      and not meaning.is_undone_move(state, resident, day, read_revision, revision))
}

// Whether this is the resident's move on that day, right up to their next one and no further.
spec fn is_move(
  statement: Statement,
  state: State,
  resident: Str,
  on: Date,
  to: AddressId?,
  read_revision: Int,
  revision: Int,
) -> Bool {
  opaque
  period = statement.period
  statement.kind is :move
    and statement.home == to
    and (every day: Date {
      statement.vouches_for_move_on(day)
        == (day == on or (period.until == day and moved_on(state, resident, day, revision)))
    })
    and period.from == on
    and (every day: Date {
      if on < day and period.covers(day) {
        not stops_a_move(state, resident, day, read_revision, revision)
      }
    })
    and (period.until is none
      or (period.until is some(end)
        and stops_a_move(state, resident, end, read_revision, revision)))
}

// Whether the correction leaves this day's address as it was at `revision`.
spec fn agrees_on(correction: Correction, state: State, day: Date, revision: Int) -> Bool {
  every address: AddressId {
    lived_at(state, correction.resident, address, day, revision) == (correction.address == address)
  }
}

// Whether the correction has to leave standing a move on this day. It keeps one that its clerk
// hadn't read and that agrees with it, since one that disagrees is for a registrar to overrule. It
// also keeps one on its `until` date, if it leaves its last day's address as it was.
spec fn keeps_move_on(
  correction: Correction,
  state: State,
  day: Date,
  read_revision: Int,
  revision: Int,
) -> Bool {
  is_unread = correction.from <= day <= (correction.until else day)
    and meaning.is_unread_move(state, correction.resident, day, read_revision, revision)
    and agrees_on(correction, state, day, revision)
  follows_confirmed_day = correction.until == day
    and day.plus_days(-1) is some(last)
    and agrees_on(correction, state, last, revision)
  moved_on(state, correction.resident, day, revision) and (is_unread or follows_confirmed_day)
}

// Whether the household move would take this resident at `revision`.
spec fn is_taken(
  state: State,
  resident: ResidentId,
  move: HouseholdMove,
  read_revision: Int,
  revision: Int,
) -> Bool {
  move.on.plus_days(-1) is some(eve)
    and (lived_at(state, resident, move.leaving, eve, read_revision)
      or lived_at(state, resident, move.leaving, eve, revision))
    and not move.staying.has(resident)
    and (lived_at(state, resident, move.leaving, move.on, read_revision)
      or lived_at(state, resident, move.leaving, move.on, revision))
}

// Whether the plan has just the residents that the edit concerns at `revision`, and the right days
// for each.
pub spec fn is_plan_for(
  plan: Plan,
  state: State,
  proposal: Proposal,
  read_revision: Int,
  revision: Int,
) -> Bool {
  match proposal {
    :correction(correction) => plan.version is none
      and plan.statements.size == 1
      and plan.statements.get(correction.resident) is some([statement])
      and statement.kind is :correction
      and statement.home == correction.address
      and statement.period.from == correction.from
      and statement.period.until == correction.until
      and every day: Date {
        statement.vouches_for_move_on(day)
          == keeps_move_on(correction, state, day, read_revision, revision)
      }
    :move(move) => plan.version is none
      and plan.statements.size == 1
      and plan.statements.get(move.resident) is some([statement])
      and is_move(statement, state, move.resident, move.on, move.to, read_revision, revision)
    :household_move(move) => plan.version is some(version)
      and version.id == revision + 1
      and version.move == move
      and not version.is_withdrawal
      and (every resident: ResidentId {
        plan.statements.has(resident) == is_taken(state, resident, move, read_revision, revision)
          and version.taken.has(resident) == plan.statements.has(resident)
      })
      and every resident, statements in plan.statements {
        statements is [statement]
          and is_move(statement, state, resident, move.on, move.to, read_revision, revision)
      }
    :withdrawal(withdrawal) => latest(state, withdrawal.household_move) is some(was)
      and plan.version is some(version)
      and version.id == was.id
      and version.move == was.move
      and version.is_withdrawal
      and reverts_and_moves(plan.statements, state, was, none, read_revision, revision)
    :amendment(amendment) => latest(state, amendment.household_move) is some(was)
      and is_amendment(plan, state, was, amendment.applied_to(was.move), read_revision, revision)
  }
}

spec fn Beliefs.stops_at(self, day: Date) -> Bool {
  @now.has_move_on(day) or (@as_read.has_move_on(day) and not @undone_since.has(day))
}
