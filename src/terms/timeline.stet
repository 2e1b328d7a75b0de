// What a list of statements adds up to, day by day.
part of timeline

pub spec fn Timeline.has_move_on(self, day: Date) -> Bool { @moves.any(move => move.on == day) }

spec fn last_word(statements: [Statement], day: Date) -> AddressId? {
  claim result is none
    or statements.any(statement => statement.period.covers(day) and statement.home == result)
  claim every i, statement in statements {
    if statement.period.covers(day)
        and (every j in i + 1..statements.size { not statements[j].period.covers(day) }) {
      result == statement.home
    }
  }

  last = try statements.last()
  if last.period.covers(day) {
    last.home
  } else {
    last_word(statements[..statements.size - 1], day)
  }
}

spec fn changes_home_on(statements: [Statement], day: Date) -> Bool {
  home_before = if day.plus_days(-1) is some(eve) { last_word(statements, eve) } else { none }
  last_word(statements, day) != home_before
}

// Whether the statement leaves a recorded move on this day even if the address doesn't change. A
// move does so on its own day, and at the move that it stops at.
pub spec fn Statement.vouches_for_move_on(self, day: Date) -> Bool {
  @spared_moves.has(day)
    or (@kind is :move and (@period.from == day or (@period.until == day and not @is_cut_short)))
}

// Whether these statements leave a recorded move on this day. Apart from the moves that it vouches
// for, a statement removes those inside it, keeps those outside, and leaves one at either end just
// where the address changes.
pub spec fn leave_move_on(statements: [Statement], day: Date) -> Bool {
  last = statements.last() else return false
  if last.vouches_for_move_on(day) {
    true
  } else if last.period.from == day or last.period.until == day {
    changes_home_on(statements, day)
  } else {
    not last.period.covers(day) and leave_move_on(statements[..statements.size - 1], day)
  }
}

// Whether the statement doesn't cover this day, and keeps a move on it even if it ends there.
pub spec fn Statement.passes_by(self, day: Date) -> Bool {
  not @period.covers(day) and (@period.until != day or @vouches_for_move_on(day))
}

// Whether it's what these statements add up to. On each day, the latest one about that day holds.
pub spec fn Timeline.is_replay_of(self, statements: [Statement]) -> Bool {
  (every day: Date { @home_on(day) == last_word(statements, day) })
    and every day: Date { @has_move_on(day) == leave_move_on(statements, day) }
}
