// What no edit may do to the recorded moves. They decide how far a later backdated move reaches, so
// they matter even where every day's address is right. Keep this apart from the model's rules,
// which are the same as the code's.
import time { Date }
import server/saved_state
import ./model { Step, Unread, date_of, day_count }
import ./move_versions
import ./planning
import ./recording
import ./register
import ./rehearsal { moved_together, proposal_for, with_people_and_places }
import ./state { ResidentId, State }
import ./timeline { Statement, Timeline }

// A recorded edit. `old_moving_day` is that of the household move that it undid, if any.
data Edit { step: Step, read_revision: Int, revision: Int, old_moving_day: Date? }

// What the earlier edits did to one day of a resident's.
data Past { last_begun_at: Int = 0, is_move_undone: Bool = false }

// What one edit did to that day.
data Effect {
  had_move: Bool,
  has_move: Bool,
  is_covered: Bool,
  is_begun: Bool,     // One of the edit's periods begins on it.
  is_reported: Bool,  // That period is a move.
  is_home_kept: Bool,
  is_eve_kept: Bool,  // The day before has the home that it had.
  is_new_home: Bool,  // The day's home isn't that of the day before.
}

fn effect_on(day: Int, statements: [Statement], before: Timeline, after: Timeline) -> Effect {
  (date, eve) = (date_of(day), date_of(day - 1))
  Effect {
    had_move: before.moves.any(move => move.on == date),
    has_move: after.moves.any(move => move.on == date),
    is_covered: statements.any(it => it.period.covers(date)),
    is_begun: statements.any(it => it.period.from == date),
    is_reported: statements.any(it => it.period.from == date and it.kind is :move),
    is_home_kept: after.home_on(date) == before.home_on(date),
    is_eve_kept: after.home_on(eve) == before.home_on(eve),
    is_new_home: after.home_on(date) != after.home_on(eve),
  }
}

fn Effect.expect_unread_move_kept(self, done: Edit, past: Past) {
  if @had_move and (@is_reported or past.last_begun_at > done.read_revision) { expect @has_move }
}

// A move on a day that the edit doesn't cover only goes if it's been given an earlier date.
fn Effect.expect_outside_move_kept(self) {
  if @had_move and not @is_covered { expect @has_move or not @is_eve_kept }
}

fn Effect.expect_no_move_made_up(self) {
  if @has_move and not @had_move { expect @is_reported or @is_new_home }
}

// An undone move only comes back by a correction, or if it's reported again.
fn Effect.expect_undone_move_gone(self, done: Edit, past: Past) {
  if @has_move and past.is_move_undone { expect done.step is :correct(_, _, _, _) or @is_reported }
}

// Undoing a household move disturbs no other, unless it's on the new moving day.
fn Effect.expect_other_move_undisturbed(self, done: Edit, date: Date) {
  if @had_move and done.step.undoes() and date != done.old_moving_day and not @is_reported {
    expect @has_move and @is_home_kept
  }
}

fn Past.add(edit self, done: Edit, effect: Effect) {
  if effect.is_begun { @last_begun_at = done.revision }
  if effect.has_move {
    @is_move_undone = false
  } else if effect.had_move and done.step.undoes() {
    @is_move_undone = true
  }
}

// A register, and what has to be remembered of the edits that it has recorded.
data Trial { state: State, latest_household: Int = 0, pasts: Map<(ResidentId, Int), Past> = Map() }

fn Trial.try_step(edit self, step: Step, unread: Unread) {
  read_revision = max(@state.revision - unread, 0)
  proposal = proposal_for(step, @latest_household)
  plan = planning.plan(@state, proposal, read_revision, @state.revision) catch _ {
    expect step.undoes()
    return
  }

  if plan.statements.is_empty() { return }
  old_moving_day = if step.undoes() {
    move_versions.version_at(@state, @latest_household, @state.revision)?.move.on
  } else {
    none
  }

  tx = saved_state.fake_tx("ann", Moment.epoch())
  :recorded(revision) = recording.record(edit @state, tx, plan, read_revision) else return
  if plan.version is some(version) { @latest_household = version.id }
  done = Edit { step, read_revision, revision, old_moving_day }
  for resident, statements in plan.statements { @expect_harmless(done, resident, statements) }
}

fn Trial.expect_harmless(edit self, done: Edit, resident: ResidentId, statements: [Statement]) {
  before = register.timeline_at(@state, resident, done.revision - 1)
  after = register.timeline_at(@state, resident, done.revision)
  for day in 0..day_count {
    effect = effect_on(day, statements, before, after)
    edit past = @pasts.get_or_insert((resident, day), Past {})
    effect.expect_unread_move_kept(done, past)
    effect.expect_outside_move_kept()
    effect.expect_no_move_made_up()
    effect.expect_undone_move_gone(done, past)
    effect.expect_other_move_undisturbed(done, date_of(day))
    past.add(done, effect)
  }
}

pub fn expect_no_move_harmed(steps: [(Step, Unread)]) {
  var trial = Trial { state: with_people_and_places() }
  for (step, unread) in steps { trial.try_step(step, unread) }
}

test "an edit neither loses a move that it shouldn't nor makes one up" (
  steps: [(Step, Unread); 35],
) {
  expect_no_move_harmed(steps)
  expect_no_move_harmed(moved_together + steps)
}
