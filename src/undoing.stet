// Plans the edits that undo a recorded household move.
part of planning

// Whether the household move is withdrawn, or has a version that the clerk hadn't read.
fn has_changed(state: State, id: Int, read_revision: Int) -> Bool {
  latest = register.versions_through(state, id, state.revision).last() else return false
  latest > read_revision or state.versions.get(latest)?.is_withdrawal == true
}

// Whether the edit is about a household move that has changed. It can then never be recorded.
pub fn is_outdated(state: State, proposal: Proposal, read_revision: Int) -> Bool {
  match proposal {
    :correction(_) | :move(_) | :household_move(_) => false
    :withdrawal(withdrawal) => has_changed(state, withdrawal.household_move, read_revision)
    :amendment(amendment) => has_changed(state, amendment.household_move, read_revision)
  }
}

fn check_unchanged(state: State, id: Int, read_revision: Int) {
  if has_changed(state, id, read_revision) {
    fail error.conflict(
      "This household move is withdrawn, or has changed since its clerk read it.",
      code: "move_changed",
    )
  }
}

fn plan_withdrawal(state: State, id: Int, read_revision: Int, revision: Int) -> Plan {
  was = error.found(register.version_at(state, id, state.revision))
  check_unchanged(state, id, read_revision)

  var statements = Map<ResidentId, List<Statement>>()
  for resident in was.taken {
    undoing =
      beliefs_about(state, resident, read_revision, revision).undoing(was.move) else continue
    statements[resident] = [
      sparing_unread(undoing, state, resident, was.move, read_revision, revision),
    ]
  }

  Plan { statements, version: Version { id, move: was.move, taken: [], is_withdrawal: true } }
}

// The plan is empty if the new move would take nobody.
fn plan_amendment(state: State, amendment: Amendment, read_revision: Int, revision: Int) -> Plan {
  id = amendment.household_move
  was = error.found(register.version_at(state, id, state.revision))
  move = amendment.applied_to(was.move)
  if move.to == move.leaving {
    fail error.with_field(error.bad_request("must be another address"), "to")
  }

  check_household_move(state, move)
  check_unchanged(state, id, read_revision)

  var statements = Map<ResidentId, List<Statement>>(), taken = List<ResidentId>()
  (was_taken, staying) = (Set.of(was.taken), Set.of(move.staying))
  for resident in Set.of(register.ever_at(state, move.leaving) + was.taken) {
    beliefs = beliefs_about(state, resident, read_revision, revision)
    old_move = if was_taken.has(resident) { some(was.move) } else { none }
    undoing = if old_move is some(it) { beliefs.undoing(it) } else { none }
    moving = if staying.has(resident) { none } else { beliefs.move_instead(move, old_move) }
    if moving is not none { taken.push(resident) }
    if undoing is some(first) {
      statements[resident] = followed_by(first, moving).map(statement => {
        sparing_unread(statement, state, resident, was.move, read_revision, revision)
      })
    } else if moving is some(only) {
      statements[resident] = [only]
    }
  }

  if taken.is_empty() { return Plan { statements: Map() } }
  Plan { statements, version: Version { id, move, taken } }
}

// Keeps the address of the day before, up to where a move on that day would stop. As a correction,
// that drops the move on its first day. Returns none if the resident no longer has the move.
fn Beliefs.undoing(self, move: HouseholdMove) -> Statement? {
  if not @now.has_move_to(move.to, move.on) { return none }
  stay = @move(move.on, @now.home_before(move.on))
  spared_moves: List<Date> = if stay.period.until is some(end) and not stay.is_cut_short {
    [end]
  } else {
    []
  }

  Statement { kind: :correction, period: stay.period, home: stay.home, spared_moves }
}

// One view of a resident, and the days on which a move is undone in it.
data View { believed: read Timeline, undone: Period? }

fn View.home_on(self, day: Date) -> AddressId? {
  if @undone is some(days) and days.covers(day) {
    @believed.home_before(days.from)
  } else {
    @believed.home_on(day)
  }
}

fn View.until_next_move(self, from: Date) -> Period {
  period = @believed.until_next_move(from)
  if @undone is some(days) and period.until == days.from {
    Period { from, until: @believed.until_next_move(days.from).until }
  } else {
    period
  }
}

// The resident's part in the new move, by the usual rules, with the old one undone in each view
// that has it. Returns none if they aren't a member.
fn Beliefs.move_instead(self, move: HouseholdMove, old_move: HouseholdMove?) -> Statement? {
  var as_read = View { believed: @as_read, undone: none }
  var now = View { believed: @now, undone: none }
  if old_move is some(it) {
    if @as_read.has_move_to(it.to, it.on) { as_read.undone = @as_read.until_next_move(it.on) }
    now.undone = @undoing(it)?.period
  }

  for day in [try move.on.plus_days(-1), move.on] {
    if as_read.home_on(day) != move.leaving and now.home_on(day) != move.leaving { return none }
  }

  until_next = now.until_next_move(move.on)
  period = until_next.overlap(as_read.until_next_move(move.on))
    else panic("both periods begin on the same day")
  Statement { kind: :move, period, home: move.to, is_cut_short: period != until_next }
}

// The new move and what it leaves of the undoing, in date order. If they overlap, they end
// together.
fn followed_by(take undoing: Statement, take moving: Statement?) -> List<Statement> {
  move = take moving else return [undoing]
  (undone, on) = (undoing.period, move.period.from)
  if move.period.covers(undone.from) {
    [move]
  } else if undone.covers(on) {
    [
      Statement { ..undoing, period: Period { from: undone.from, until: on }, spared_moves: [] },
      move,
    ]
  } else if on < undone.from {
    [move, undoing]
  } else {
    [undoing, move]
  }
}

// Someone may have reported a member's move again since the clerk read. If the statement agrees
// about that day, no registrar will see it, so it has to leave that move standing.
fn sparing_unread(
  take statement: Statement,
  state: State,
  member: Str,
  move: HouseholdMove,
  read_revision: Int,
  revision: Int,
) -> Statement {
  is_spared = statement.period.covers(move.on)
    and statement.home == move.to
    and register.is_edited_after(state, member, read_revision)
    and register.unread_moves(state, member, read_revision, revision).has(move.on)
  if is_spared { statement.spared_moves.push(move.on) }
  statement
}
