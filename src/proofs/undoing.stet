// What undoing a household move must never do, and then the steps that show `revert_and_move` to be
// right.
part of planning

// An amendment or a withdrawal never disturbs anyone's other moves. Each keeps its date and its
// destination, unless it's on the new moving day.
pub proof fn other_moves_stand(
  before: State,
  after: State,
  proposal: Proposal,
  plan: Plan,
  was: Version,
  read_revision: Int,
  resident: ResidentId,
  day: Date,
) {
  require before.is_valid(),
    is_plan_for(plan, before, proposal, read_revision, before.revision),
    recording.adds_plan(before, after, plan)
  require (proposal is :withdrawal(withdrawal) and latest(before, withdrawal.household_move) == was)
    or (proposal is :amendment(amendment)
      and latest(before, amendment.household_move) == was
      and amendment.on != day)
  require day != was.move.on or not meaning.is_member(before, was, resident, before.revision)
  require moved_on(before, resident, day, before.revision)
  claim moved_on(after, resident, day, after.revision)
  claim every address: AddressId {
    lives_at(after, resident, address, day) == lives_at(before, resident, address, day)
  }

  planned = plan.statements.get(resident) else []
  prove every statement in planned { statement.passes_by(day) } by {
    if plan.statements.has(resident) {
      move = if proposal is :amendment(amendment) {
        some(amendment.applied_to(was.move))
      } else {
        none
      }

      other_move_is_passed(
        subject(before, resident, was, move, read_revision, before.revision),
        planned,
        day,
      )
    }
  }

  recording.only_planned_days_change(before, after, plan)
  recording.statements_after(before, after, plan, resident)
  earlier = meaning.rows_through(before, resident, before.revision).map(row => row.1)
  timeline.passed_move_stays(earlier, planned, day)
}

proof fn other_move_is_passed(who: Subject, statements: [Statement], day: Date) {
  require who.is_told_by(statements), who.has_other_move_on(day), who.new_move?.on != day
  claim every statement in statements { statement.passes_by(day) }

  // The reversion and the new move both stop at the other move, so neither covers its day.
  prove not who.is_reverted_on(day) and not who.is_moved_on(day)
}

proof fn ends_at_a_stop(who: Subject, statements: [Statement], day: Date) {
  require who.is_told_by(statements), not who.is_stopped_on(day), who.new_move?.on != day
  require not moved_on(who.state, who.resident, day, who.revision)
  claim every statement in statements { statement.period.until != day }

  // Whatever covers the day before runs on to this one, and no other statement begins on it.
  if statements.first_where(it => it.period.until == day) is some(statement) {
    eve = day.plus_days(-1) else return
    prove statement.period.covers(eve)
    prove who.is_reverted_on(eve) or who.is_moved_on(eve)
    prove who.runs_to(statement.period.from, eve)
    prove who.runs_to(statement.period.from, day)
    prove who.is_reverted_on(day) or who.is_moved_on(day)
  }
}

// An amendment or a withdrawal reaches all of the move's old and new members, and nobody else.
pub proof fn just_members_are_reached(
  state: State,
  proposal: Proposal,
  plan: Plan,
  was: Version,
  read_revision: Int,
  resident: ResidentId,
) {
  require is_plan_for(plan, state, proposal, read_revision, state.revision)
  require (proposal is :withdrawal(withdrawal) and latest(state, withdrawal.household_move) == was)
    or (proposal is :amendment(amendment) and latest(state, amendment.household_move) == was)
  claim plan.statements.has(resident)
    == (plan.version is some(version)
      and (meaning.is_member(state, was, resident, state.revision) or version.taken.has(resident)))
}

spec fn Subject.is_read_as(self, believed: Timeline) -> Bool {
  was_believed(believed, @state, @resident, @revision)
}

// Whether these are the undone ones among the moves that the clerk read.
spec fn Subject.are_undone_moves(self, days: Set<Date>) -> Bool {
  every day: Date {
    if moved_on(@state, @resident, day, @read_revision) { days.has(day) == @was_undone_since(day) }
  }
}

// Whether the period runs from its first day right up to the next move, and no further.
spec fn Subject.is_whole_run(self, period: Period) -> Bool {
  (every day: Date {
    if period.from < day and period.covers(day) { not @is_stopped_on(day) }
  }) and if period.until is some(end) { @is_stopped_on(end) } else { true }
}

proof fn covers_its_run(who: Subject, period: Period) {
  require who.is_whole_run(period)
  claim every day: Date { period.covers(day) == who.runs_to(period.from, day) }
}

// The draft as a statement, but for the moves that it keeps.
spec fn Draft.bare(self) -> Statement { Statement { kind: @kind, period: @period, home: @home } }

spec fn Subject.is_reversion_drafted_as(self, reversion: Draft?) -> Bool {
  (reversion is not none) == @is_member()
    and if reversion is some(it) {
      @is_reversion(it.bare()) and @is_whole_run(it.period)
    } else {
      true
    }
}

spec fn Subject.is_new_move_drafted_as(self, moving: Draft?) -> Bool {
  (moving is not none) == @is_taken()
    and if moving is some(it) { @is_new_move(it.bare()) and @is_whole_run(it.period) } else { true }
}

proof fn membership_is_read(who: Subject, believed: Timeline) {
  require who.is_read_as(believed)
  claim who.is_member()
    == (who.old_move is some(move)
      and believed.has_move_on(move.on)
      and believed.home_on(move.on) == move.to)
  claim if who.old_move is some(move) {
    every address: AddressId {
      (believed.home_before(move.on) == address)
        == meaning.lived_before(who.state, who.resident, address, move.on, who.revision)
    }
  }

  if who.old_move is some(move) {
    register.same_home(believed, who.state, who.resident, move.to, move.on, who.revision)
    timeline.home_on_the_eve(believed, move.on)
  }
}

// Whether the view is the resident's history, with the old move reverted.
spec fn Subject.is_shown_by(self, view: View) -> Bool {
  (every day: Date { view.has_move_on(day) == @has_other_move_on(day) }) and every day: Date {
    every address: AddressId {
      (view.home_on(day) == address) == @would_live_at(address, day)
    }
  }
}

proof fn view_is_right(who: Subject, view: View) {
  require who.is_read_as(view.believed), (view.reverted is not none) == who.is_member()
  require if view.reverted is some(days) {
    who.old_move?.on == days.from and who.is_whole_run(days)
  }

  claim who.is_shown_by(view)

  membership_is_read(who, view.believed)
}

// Whether these are the resident's two views, with the old move reverted in both.
spec fn Subject.is_seen_in(self, beliefs: Beliefs) -> Bool {
  @is_shown_by(beliefs.now)
    and @as_read().is_shown_by(beliefs.as_read)
    and @are_undone_moves(beliefs.undone_since)
}

proof fn reverting_is_right(who: Subject, before: Beliefs, after: Beliefs) {
  require who.is_read_as(before.now.believed), who.as_read().is_read_as(before.as_read.believed)
  require before.now.reverted is none, before.as_read.reverted is none
  require who.are_undone_moves(before.undone_since), identical(after, before.without(who.old_move))
  claim who.is_seen_in(after) and who.is_reversion_drafted_as(after.reversion())

  membership_is_read(who, before.now.believed)
  membership_is_read(who.as_read(), before.as_read.believed)
  view_is_right(who, after.now)
  view_is_right(who.as_read(), after.as_read)
}

proof fn moving_is_right(who: Subject, beliefs: Beliefs, moving: Draft?) {
  require who.is_seen_in(beliefs), moving == beliefs.part_in(who.new_move)
  claim who.is_new_move_drafted_as(moving)
}

proof fn statements_are_right(
  who: Subject,
  reversion: Draft?,
  moving: Draft?,
  statements: [Statement],
) {
  spec drafts = in_date_order(reversion, moving)

  require who.is_reversion_drafted_as(reversion), who.is_new_move_drafted_as(moving)
  require statements.size == drafts.size and every i, statement in statements {
    drafts[i] == Draft { kind: statement.kind, period: statement.period, home: statement.home }
      and who.leaves_right_moves(statement)
  }

  claim who.is_told_by(statements)

  if reversion is some(it) { covers_its_run(who, it.period) }
  if moving is some(it) { covers_its_run(who, it.period) }
}
