// What an amendment or a withdrawal has to say, day by day.
part of planning

spec fn latest(state: State, id: Int) -> Version? { meaning.version_at(state, id, state.revision) }

// One resident, in an edit that undoes a household move. `old_move` is none unless that took them,
// and `new_move` is none unless the edit makes one that doesn't name them as staying.
data Subject {
  state: read State,
  resident: ResidentId,
  old_move: HouseholdMove?,
  new_move: HouseholdMove?,
  read_revision: Int,
  revision: Int,
}

spec fn subject(
  state: State,
  resident: ResidentId,
  was: Version,
  move: HouseholdMove?,
  read_revision: Int,
  revision: Int,
) -> Subject {
  old_move = if was.taken.has(resident) { some(was.move) } else { none }
  new_move = if move is some(it) and not it.staying.has(resident) { move } else { none }
  Subject { state, resident, old_move, new_move, read_revision, revision }
}

spec fn Subject.as_read(self) -> Subject { Subject { ..self, revision: @read_revision } }

spec fn Subject.is_member(self) -> Bool {
  @old_move is some(move) and meaning.has_move(@state, @resident, move, @revision)
}

// Whether they have a recorded move on this day, other than the one that's reverted.
spec fn Subject.has_other_move_on(self, day: Date) -> Bool {
  moved_on(@state, @resident, day, @revision) and not (@old_move?.on == day and @is_member())
}

spec fn Subject.was_undone_since(self, day: Date) -> Bool {
  meaning.is_undone_move(@state, @resident, day, @read_revision, @revision)
}

// Whether either view has another move on this day, unless an unread edit has undone it.
spec fn Subject.is_stopped_on(self, day: Date) -> Bool {
  @has_other_move_on(day) or (@as_read().has_other_move_on(day) and not @was_undone_since(day))
}

// Whether a move on `from` would cover this day, since nothing stops it sooner.
spec fn Subject.runs_to(self, from: Date, day: Date) -> Bool {
  opaque
  from <= day and every other: Date {
    if from < other <= day { not @is_stopped_on(other) }
  }
}

spec fn Subject.is_reverted_on(self, day: Date) -> Bool {
  @old_move is some(move) and @is_member() and @runs_to(move.on, day)
}

// Whether they'd live there on this day, with the old move reverted.
spec fn Subject.would_live_at(self, address: Str, day: Date) -> Bool {
  if @old_move is some(move) and @is_reverted_on(day) {
    meaning.lived_before(@state, @resident, address, move.on, @revision)
  } else {
    lived_at(@state, @resident, address, day, @revision)
  }
}

// Whether the new move takes them.
spec fn Subject.is_taken(self) -> Bool {
  @new_move is some(move)
    and move.on.plus_days(-1) is some(eve)
    and (@would_live_at(move.leaving, eve) or @as_read().would_live_at(move.leaving, eve))
    and (@would_live_at(move.leaving, move.on) or @as_read().would_live_at(move.leaving, move.on))
}

spec fn Subject.is_moved_on(self, day: Date) -> Bool {
  @new_move is some(move) and @is_taken() and @runs_to(move.on, day)
}

spec fn Subject.is_reached(self) -> Bool { @is_member() or @is_taken() }

// Whether the statement is the new move.
spec fn Subject.is_new_move(self, statement: Statement) -> Bool {
  @new_move is some(move)
    and statement.kind is :move
    and statement.period.from == move.on
    and statement.home == move.to
}

// Whether the statement keeps the address that they had on the day before the old move.
spec fn Subject.is_reversion(self, statement: Statement) -> Bool {
  @old_move is some(move)
    and statement.kind is :correction
    and statement.period.from == move.on
    and every address: AddressId {
      (statement.home == address)
        == meaning.lived_before(@state, @resident, address, move.on, @revision)
    }
}

// Whether the statement has to keep the old move, since that was reported again after the clerk
// read.
spec fn Subject.keeps_old_move(self, statement: Statement, day: Date) -> Bool {
  @old_move is some(move)
    and day == move.on
    and @is_member()
    and statement.period.covers(day)
    and statement.home == move.to
    and meaning.is_unread_move(@state, @resident, day, @read_revision, @revision)
}

// Whether the statement makes or keeps a move on this day in its own right: it's the new move, or
// the one that the statement stops at.
spec fn Subject.begins_or_stops(self, statement: Statement, day: Date) -> Bool {
  (statement.kind is :move and statement.period.from == day)
    or (statement.period.until == day and @has_other_move_on(day))
}

spec fn Subject.leaves_right_moves(self, statement: Statement) -> Bool {
  every day: Date {
    statement.vouches_for_move_on(day)
      == (@begins_or_stops(statement, day) or @keeps_old_move(statement, day))
  }
}

// Whether these are just the statements that the edit has to make about them.
spec fn Subject.is_told_by(self, statements: [Statement]) -> Bool {
  opaque
  (statements.size <= 1
      or (statements is [first, second] and not first.period.ends_after(second.period.from)))
    and (every day: Date {
      statements.any(it => it.period.covers(day)) == (@is_reverted_on(day) or @is_moved_on(day))
    })
    and statements.any(it => it.kind is :move) == @is_taken()
    and every statement in statements {
      @leaves_right_moves(statement) and every day: Date {
        if statement.period.covers(day) {
          if @is_moved_on(day) { @is_new_move(statement) } else { @is_reversion(statement) }
        }
      }
    }
}

// Whether the plan has just the old and new members, and the right statements about each.
spec fn reverts_and_moves(
  planned: Map<ResidentId, List<Statement>>,
  state: State,
  was: Version,
  move: HouseholdMove?,
  read_revision: Int,
  revision: Int,
) -> Bool {
  (every resident: ResidentId {
    planned.has(resident)
      == subject(state, resident, was, move, read_revision, revision).is_reached()
  })
    and every resident, statements in planned {
      subject(state, resident, was, move, read_revision, revision).is_told_by(statements)
    }
}

spec fn takes_anyone(
  state: State,
  was: Version,
  move: HouseholdMove,
  read_revision: Int,
  revision: Int,
) -> Bool {
  any resident: ResidentId {
    subject(state, resident, was, move, read_revision, revision).is_taken()
  }
}

spec fn is_amendment(
  plan: Plan,
  state: State,
  was: Version,
  move: HouseholdMove,
  read_revision: Int,
  revision: Int,
) -> Bool {
  if takes_anyone(state, was, move, read_revision, revision) {
    reverts_and_moves(plan.statements, state, was, move, read_revision, revision)
      and plan.version is some(version)
      and version.id == was.id
      and version.move == move
      and not version.is_withdrawal
      and every resident: ResidentId {
        version.taken.has(resident)
          == subject(state, resident, was, move, read_revision, revision).is_taken()
      }
  } else {
    plan.statements.is_empty() and plan.version is none
  }
}
