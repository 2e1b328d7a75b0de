// What a move must never do to a resident, whatever the rules for planning it say.
part of planning

// No kind of move changes where anyone lives from their next recorded move on.
pub proof fn later_moves_stand(
  before: State,
  after: State,
  proposal: Proposal,
  plan: Plan,
  read_revision: Int,
  resident: ResidentId,
  later: Date,
) {
  require before.is_valid(),
    is_plan_for(plan, before, proposal, read_revision, before.revision),
    register.adds_plan(before, after, plan)
  require moved_on(before, resident, later, before.revision)
  require (proposal is :move(move) and move.on < later)
    or (proposal is :household_move(household) and household.on < later)
  claim every day: Date {
    every address: AddressId {
      if later <= day {
        lives_at(after, resident, address, day) == lives_at(before, resident, address, day)
      }
    }
  }

  register.only_planned_days_change(before, after, plan)
}

// Without a registrar, a household move never uproots someone who was elsewhere both on its day and
// on the day before, however stale the clerk's reading. Nor does it take anyone who's staying.
pub proof fn no_outsider_is_moved(
  state: State,
  move: HouseholdMove,
  plan: Plan,
  read_revision: Int,
  resident: ResidentId,
) {
  require read_revision <= state.revision,
    is_plan_for(plan, state, :household_move(move), read_revision, state.revision)
  claim if move.staying.has(resident) { not plan.has(resident) }
  claim if plan.get(resident) is some(statement)
      and not meaning.contradicts(state, resident, statement, read_revision) {
    (move.on.plus_days(-1) is some(eve) and lives_at(state, resident, move.leaving, eve))
      or lives_at(state, resident, move.leaving, move.on)
      or meaning.is_believed(state, resident, move.to, move.on)
  }
}
