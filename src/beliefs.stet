// The rules for a move: whom it takes, where it stops and which recorded moves it keeps. One
// person's move, a household's, an amendment and a withdrawal all go by these.
part of planning

// One resident, as the clerk read them and at the revision that the edit is planned for.
// `undone_since` says which of the moves that the clerk read were undone by an edit in between.
data Beliefs { as_read: View, now: View, undone_since: Set<Date> }

// A resident's timeline, less the old move if this edit is an amendment or a withdrawal. That
// move's days are `reverted`, which means that they have the home of the day before.
data View { believed: Timeline, reverted: Period? = none }

fn View.home_on(self, day: Date) -> AddressId? {
  if @reverted is some(days) and days.covers(day) {
    @believed.home_before(days.from)
  } else {
    @believed.home_on(day)
  }
}

fn View.has_move_on(self, day: Date) -> Bool {
  claim result == (@believed.has_move_on(day) and @reverted?.from != day)

  @believed.move_on(day) is not none and @reverted?.from != day
}

fn beliefs_about(state: State, resident: Str, read_revision: Int, revision: Int) -> Beliefs {
  claim was_believed(result.as_read.believed, state, resident, read_revision)
  claim was_believed(result.now.believed, state, resident, revision)
  claim result.as_read.reverted is none and result.now.reverted is none
  claim every day: Date {
    if moved_on(state, resident, day, read_revision) {
      result.undone_since.has(day)
        == meaning.is_undone_move(state, resident, day, read_revision, revision)
    }
  }

  // Most residents have no unread edit, and one replay is then enough.
  (now, last_edit) = register.timeline_and_last_edit(state, resident, revision)
  if last_edit <= read_revision <= revision {
    proof unread.unedited_beliefs_stay(state, resident, read_revision, revision)
    return Beliefs {
      as_read: View { believed: now },
      now: View { believed: now },
      undone_since: Set(),
    }
  }

  // Few have lost a move, and only then does it matter what removed it.
  as_read = register.timeline_at(state, resident, read_revision)
  undone_since = if as_read.moves.any(move => now.move_on(move.on) is none) {
    unread.undone_moves(state, resident, read_revision, revision)
  } else {
    Set<Date>()
  }

  Beliefs { as_read: View { believed: as_read }, now: View { believed: now }, undone_since }
}

// A member lived there the day before, which leaves out the next tenants, and on the day itself,
// which leaves out anyone who's known to go elsewhere.
fn Beliefs.is_taken_by(self, move: HouseholdMove) -> Bool {
  eve = move.on.plus_days(-1) else return false
  @either_at(move.leaving, eve) and @either_at(move.leaving, move.on)
}

// Either view is enough to make someone a member. Where they differ, the household's move may
// contradict an unread edit, and that's for a registrar to decide.
fn Beliefs.either_at(self, address: Str, day: Date) -> Bool {
  @as_read.home_on(day) == address or @now.home_on(day) == address
}

// The days that a move on this day covers. It stops at the next one. That includes one that the
// clerk read and that has since been corrected away, because the clerk meant to say nothing about
// the days beyond it. But it runs past one that has been undone, since stopping there would bring
// it back.
fn Beliefs.run_from(self, on: Date) -> Period {
  claim result.from == on

  // It never covers the day of a later move, or any day after that.
  claim every day: Date {
    if on < day and @stops_at(day) { not result.ends_after(day) }
  }

  // Nothing else cuts it short.
  claim if result.until is some(end) { @stops_at(end) }

  until_next = @now.believed.until_next_move(on, except: day => @now.reverted?.from == day)
  until_next_read = @as_read.believed.until_next_move(on, except: day => {
    @as_read.reverted?.from == day or @undone_since.has(day)
  })

  until_next.overlap(until_next_read) else panic("both periods begin on the same day")
}

// What a move or an undoing says about some days, before it's known which moves it keeps.
data Draft { kind: Kind, period: Period, home: AddressId? }

fn Beliefs.draft_move(self, on: Date, to: AddressId?) -> Draft {
  Draft { kind: :move, period: @run_from(on), home: to }
}

// A move or an undoing keeps the move that it stops at, if that still stands. It also keeps a move
// that it would revert, if someone has `reported_again` that one since the clerk read, and it
// agrees about that day. Such an edit is in no dispute, so no registrar would see the move go.
fn Beliefs.finish(self, draft: Draft, reported_again: RecordedMove? = none) -> Statement {
  claim result.kind == draft.kind and result.period == draft.period and result.home == draft.home
  claim every day: Date {
    result.vouches_for_move_on(day)
      == ((draft.kind is :move and draft.period.from == day)
        or (draft.period.until == day and @now.has_move_on(day))
        or (reported_again is some(move)
          and move.on == day
          and draft.period.covers(day)
          and move.home == draft.home))
  }

  var kept = List<Date>()
  if draft.period.until is some(end) and @now.has_move_on(end) { kept.push(end) }
  if reported_again is some(move) and draft.period.covers(move.on) and move.home == draft.home {
    kept.push(move.on)
  }

  Statement(draft.kind, draft.period, draft.home, kept)
}

fn Beliefs.move(self, on: Date, to: AddressId?) -> Statement { @finish(@draft_move(on, to)) }
