// Plans withdrawals and amendments. Both revert a household move, which gives its days the home of
// the day before, and an amendment then makes a new move. In the code, "reverted" is what the edit
// that's being planned does, and "undone" is what an unread one did.
part of planning

// Whether the household move is withdrawn, or has a version that the clerk hadn't read.
fn has_changed(state: State, id: Int, read_revision: Int) -> Bool {
  claim result
    == (latest(state, id)?.is_withdrawal == true or any number: Int {
      read_revision < number <= state.revision and meaning.is_version_of(state, id, number)
    })

  last = move_versions.last_changed(state, id, state.revision) else return false
  last > read_revision or state.versions.get(last)?.is_withdrawal == true
}

// Whether the edit is about a household move that has changed. It can then never be recorded.
pub fn is_outdated(state: State, proposal: Proposal, read_revision: Int) -> Bool {
  match proposal {
    :correction(_) | :move(_) | :household_move(_) => false
    :withdrawal(withdrawal) => has_changed(state, withdrawal.household_move, read_revision)
    :amendment(amendment) => has_changed(state, amendment.household_move, read_revision)
  }
}

fn check_unchanged(state: State, id: Int, read_revision: Int) {
  if has_changed(state, id, read_revision) {
    fail error.conflict(
      "This household move is withdrawn, or has changed since its clerk read it.",
      code: "move_changed",
    )
  }
}

fn plan_withdrawal(state: State, id: Int, read_revision: Int, revision: Int) -> Plan {
  was = error.found(move_versions.version_at(state, id, state.revision))
  check_unchanged(state, id, read_revision)
  Plan {
    statements: revert_and_move_all(state, was, none, read_revision, revision),
    version: Version { ..was, taken: [], is_withdrawal: true },
  }
}

fn plan_amendment(state: State, amendment: Amendment, read_revision: Int, revision: Int) -> Plan {
  was = error.found(move_versions.version_at(state, amendment.household_move, state.revision))
  move = amendment.applied_to(was.move)
  if move.to == move.leaving {
    fail error.with_field(error.bad_request("must be another address"), "to")
  }

  check_household_move(state, move)
  check_unchanged(state, amendment.household_move, read_revision)
  amended(state, was, move, read_revision, revision)
}

// The plan is empty if the new move would take nobody.
fn amended(
  state: State,
  was: Version,
  move: HouseholdMove,
  read_revision: Int,
  revision: Int,
) -> Plan {
  claim is_amendment(result, state, was, move, read_revision, revision)

  statements = revert_and_move_all(state, was, move, read_revision, revision)
  taken = those_moved(statements)
  prove every resident: ResidentId {
    taken.has(resident) == subject(state, resident, was, move, read_revision, revision).is_taken()
  }

  if taken.is_empty() { return Plan { statements: Map() } }
  Plan { statements, version: Version { id: was.id, move, taken } }
}

fn those_moved(planned: Map<ResidentId, List<Statement>>) -> List<ResidentId> {
  claim every resident: ResidentId {
    result.has(resident)
      == (planned.get(resident) is some(statements) and statements.any(it => it.kind is :move))
  }

  planned.keys().filter(resident => planned[resident].any(it => it.kind is :move))
}

// Reverts this version of a household move, and then makes the new move, if there is one.
fn revert_and_move_all(
  state: State,
  was: Version,
  move: HouseholdMove?,
  read_revision: Int,
  revision: Int,
) -> Map<ResidentId, List<Statement>> {
  claim reverts_and_moves(result, state, was, move, read_revision, revision)

  var planned = Map<ResidentId, List<Statement>>()
  (taken, staying) = (Set.of(was.taken), Set.of(move?.staying else []))
  candidates = candidates_for(state, was, move)
  for done, candidate in candidates {
    invariant every resident: ResidentId {
      planned.has(resident)
        == (candidates[..done].has(resident)
          and subject(state, resident, was, move, read_revision, revision).is_reached())
    }

    invariant every resident, statements in planned {
      subject(state, resident, was, move, read_revision, revision).is_told_by(statements)
    }

    old_move = if taken.has(candidate) { some(was.move) } else { none }
    new_move = if staying.has(candidate) { none } else { move }
    statements = revert_and_move(state, candidate, old_move, new_move, read_revision, revision)
    if not statements.is_empty() { planned[candidate] = statements }
  }

  prove every resident: ResidentId {
    if subject(state, resident, was, move, read_revision, revision).is_reached() {
      candidates.has(resident)
    }
  }

  planned
}

fn candidates_for(state: State, was: Version, move: HouseholdMove?) -> List<ResidentId> {
  claim every resident in was.taken { result.has(resident) }
  claim every key: StatementKey {
    if move is some(it) and state.statements.row(key)?.home == it.leaving { result.has(key.0) }
  }

  leaving = move?.leaving else return was.taken
  Set.of(register.ever_at(state, leaving) + was.taken).keys()
}

// `old_move` is none if it didn't take the resident, and `new_move` is none if they're staying.
fn revert_and_move(
  state: State,
  resident: ResidentId,
  old_move: HouseholdMove?,
  new_move: HouseholdMove?,
  read_revision: Int,
  revision: Int,
) -> List<Statement> {
  spec who = Subject { state, resident, old_move, new_move, read_revision, revision }
  claim who.is_told_by(result) and result.is_empty() == not who.is_reached()

  var beliefs = beliefs_about(state, resident, read_revision, revision)
  spec with_old_move = beliefs
  beliefs = beliefs.without(old_move)
  proof reverting_is_right(who, with_old_move, beliefs)
  (reversion, moving) = (beliefs.reversion(), beliefs.part_in(new_move))
  proof moving_is_right(who, beliefs, moving)
  reported_again = if old_move is some(move)
      and reversion is not none
      and is_reported_again(state, resident, move.on, read_revision, revision) {
    some(RecordedMove { on: move.on, home: move.to })
  } else {
    none
  }

  statements = in_date_order(reversion, moving).map(draft => beliefs.finish(draft, reported_again))
  prove every statement in statements { who.leaves_right_moves(statement) }
  proof statements_are_right(who, reversion, moving, statements)
  statements
}

// Reverts the old move in each view that has it, as far as a move on its day would run there.
fn Beliefs.without(take self, old_move: HouseholdMove?) -> Beliefs {
  move = old_move else return self
  if @now.believed.has_move_to(move.to, move.on) { @now.reverted = @run_from(move.on) }
  if @as_read.believed.has_move_to(move.to, move.on) {
    @as_read.reverted = @as_read.believed.until_next_move(move.on, except: _ => false)
  }

  self
}

// Keeps the address of the day before. As a correction, that drops the move on its first day.
// Returns none if the resident no longer has the move.
fn Beliefs.reversion(self) -> Draft? {
  period = try @now.reverted
  Draft { kind: :correction, period, home: @now.home_on(period.from) }
}

// The resident's part in the new move. Returns none if they aren't a member.
fn Beliefs.part_in(self, new_move: HouseholdMove?) -> Draft? {
  move = try new_move
  if @is_taken_by(move) { @draft_move(move.on, move.to) } else { none }
}

// The new move and what it leaves of the reversion. If the two overlap, they end together.
fn in_date_order(reversion: Draft?, moving: Draft?) -> List<Draft> {
  match (reversion, moving) {
    (none, none) => []
    (some(only), none) | (none, some(only)) => [only]
    (some(back), some(move)) => if move.period.covers(back.period.from) {
      [move]
    } else if back.period.covers(move.period.from) {
      [Draft { ..back, period: Period { from: back.period.from, until: move.period.from } }, move]
    } else if move.period.from < back.period.from {
      [move, back]
    } else {
      [back, move]
    }
  }
}

fn is_reported_again(
  state: State,
  resident: Str,
  on: Date,
  read_revision: Int,
  revision: Int,
) -> Bool {
  claim result == meaning.is_unread_move(state, resident, on, read_revision, revision)

  unread.is_edited_after(state, resident, read_revision)
    and unread.moves(state, resident, read_revision, revision).has(on)
}
