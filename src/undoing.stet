// Plans the edits that undo a recorded household move.
part of planning

// Whether the household move is withdrawn, or has a version that the clerk hadn't read.
fn has_changed(state: State, id: Int, read_revision: Int) -> Bool {
  latest = register.versions_through(state, id, state.revision).last() else return false
  latest > read_revision or state.versions.get(latest)?.is_withdrawal == true
}

// Whether the edit is about a household move that has changed. It can then never be recorded.
pub fn is_outdated(state: State, proposal: Proposal, read_revision: Int) -> Bool {
  match proposal {
    :correction(_) | :move(_) | :household_move(_) => false
    :withdrawal(withdrawal) => has_changed(state, withdrawal.household_move, read_revision)
  }
}

fn check_unchanged(state: State, id: Int, read_revision: Int) {
  if has_changed(state, id, read_revision) {
    fail error.conflict(
      "This household move is withdrawn, or has changed since its clerk read it.",
      code: "move_changed",
    )
  }
}

fn plan_withdrawal(state: State, id: Int, read_revision: Int, revision: Int) -> Plan {
  was = error.found(register.version_at(state, id, state.revision))
  check_unchanged(state, id, read_revision)

  var statements = Map<ResidentId, List<Statement>>()
  for resident in was.taken {
    undoing =
      beliefs_about(state, resident, read_revision, revision).undoing(was.move) else continue
    statements[resident] = [
      sparing_unread(undoing, state, resident, was.move, read_revision, revision),
    ]
  }

  Plan { statements, version: Version { id, move: was.move, taken: [], is_withdrawal: true } }
}

// Keeps the address of the day before, up to where a move on that day would stop. As a correction,
// that drops the move on its first day. Returns none if the resident no longer has the move.
fn Beliefs.undoing(self, move: HouseholdMove) -> Statement? {
  if not @now.has_move_to(move.to, move.on) { return none }
  stay = @move(move.on, @now.home_before(move.on))
  spared_moves: List<Date> = if stay.period.until is some(end) and not stay.is_cut_short {
    [end]
  } else {
    []
  }

  Statement { kind: :correction, period: stay.period, home: stay.home, spared_moves }
}

// Someone may have reported a member's move again since the clerk read. If the statement agrees
// about that day, no registrar will see it, so it has to leave that move standing.
fn sparing_unread(
  take statement: Statement,
  state: State,
  member: Str,
  move: HouseholdMove,
  read_revision: Int,
  revision: Int,
) -> Statement {
  is_spared = statement.period.covers(move.on)
    and statement.home == move.to
    and register.is_edited_after(state, member, read_revision)
    and register.unread_moves(state, member, read_revision, revision).has(move.on)
  if is_spared { statement.spared_moves.push(move.on) }
  statement
}
