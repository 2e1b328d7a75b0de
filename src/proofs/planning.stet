// What a move must never do to a resident, whatever the rules for planning it say.
part of planning

// No kind of move changes where anyone lives from their next recorded move on.
pub proof fn later_moves_stand(
  before: State,
  after: State,
  proposal: Proposal,
  plan: Plan,
  read_revision: Int,
  resident: ResidentId,
  later: Date,
) {
  require before.is_valid(),
    is_plan_for(plan, before, proposal, read_revision, before.revision),
    recording.adds_plan(before, after, plan)
  require moved_on(before, resident, later, before.revision)
  require (proposal is :move(move) and move.on < later)
    or (proposal is :household_move(household) and household.on < later)
  claim every day: Date {
    every address: AddressId {
      if later <= day {
        lives_at(after, resident, address, day) == lives_at(before, resident, address, day)
      }
    }
  }

  recording.only_planned_days_change(before, after, plan)
}

// Moving or undoing never stops at a move that an unread withdrawal or amendment removed, unless it
// has been recorded again, as an amendment does on its new moving day.
pub proof fn no_undone_move_stops_an_edit(
  state: State,
  proposal: Proposal,
  plan: Plan,
  read_revision: Int,
  revision: Int,
  resident: ResidentId,
  day: Date,
) {
  require is_plan_for(plan, state, proposal, read_revision, revision),
    proposal is not :correction(_)
  require meaning.is_undone_move(state, resident, day, read_revision, revision)
  require not (proposal is :amendment(amendment) and amendment.on == day)
  claim every statement in plan.statements.get(resident) else [] { statement.period.until != day }

  prove not moved_on(state, resident, day, revision)

  if plan.statements.get(resident) is some(statements) {
    if proposal is :withdrawal(withdrawal)
        and latest(state, withdrawal.household_move) is some(was) {
      ends_at_a_stop(subject(state, resident, was, none, read_revision, revision), statements, day)
    }

    if proposal is :amendment(amendment) and latest(state, amendment.household_move) is some(was) {
      move = amendment.applied_to(was.move)
      ends_at_a_stop(subject(state, resident, was, move, read_revision, revision), statements, day)
    }
  }
}

// Without a registrar, a household move never uproots someone who was elsewhere both on its day and
// on the day before, however stale the clerk's reading. Nor does it take anyone who's staying.
pub proof fn no_outsider_is_moved(
  state: State,
  move: HouseholdMove,
  plan: Plan,
  read_revision: Int,
  resident: ResidentId,
) {
  require read_revision <= state.revision,
    is_plan_for(plan, state, :household_move(move), read_revision, state.revision)
  claim if move.staying.has(resident) { not plan.statements.has(resident) }
  claim if plan.statements.get(resident) is some([statement])
      and not meaning.contradicts(state, resident, statement, read_revision) {
    (move.on.plus_days(-1) is some(eve) and lives_at(state, resident, move.leaving, eve))
      or lives_at(state, resident, move.leaving, move.on)
      or meaning.is_believed(state, resident, move.to, move.on)
  }
}

// A household move never leaves out a member whom its clerk saw, whatever has been recorded since.
pub proof fn no_seen_member_is_left(
  state: State,
  move: HouseholdMove,
  plan: Plan,
  read_revision: Int,
  resident: ResidentId,
) {
  require is_plan_for(plan, state, :household_move(move), read_revision, state.revision)
  require move.on.plus_days(-1) is some(eve)
    and lived_at(state, resident, move.leaving, eve, read_revision)
  require lived_at(state, resident, move.leaving, move.on, read_revision)
    or lives_at(state, resident, move.leaving, move.on)
  claim plan.statements.has(resident) or move.staying.has(resident)
}

// Whether someone is a member never depends on who else lives there. Two registers that agree about
// this resident both move them or both don't, whatever they say about everyone else.
pub proof fn others_decide_no_membership(
  state: State,
  plan: Plan,
  other_state: State,
  other_plan: Plan,
  move: HouseholdMove,
  read_revision: Int,
  revision: Int,
  resident: ResidentId,
) {
  require is_plan_for(plan, state, :household_move(move), read_revision, revision),
    is_plan_for(other_plan, other_state, :household_move(move), read_revision, revision)
  require every key: StatementKey {
    if key.0 == resident {
      identical(state.statements.row(key), other_state.statements.row(key))
    }
  }

  claim plan.statements.has(resident) == other_plan.statements.has(resident)
}
