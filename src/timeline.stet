// Where one resident lived, as the register believes it at one revision.
part terms/timeline, proofs/timeline

import time { Date }
import ./period { Period }

pub type AddressId = Text

// A home of none means that the resident has no address in the register, as when they're abroad.
pub data RecordedMove { on: Date, home: AddressId? }

// What an edit says about one resident: this was their home on every day of this period.
//
// It also says which recorded moves it keeps, even where the address doesn't change. That takes two
// fields, because the first statements were saved with neither, and have to keep their meaning: a
// correction kept no move, and a move kept the one that it stopped at. So one field adds to that,
// and the other takes from it. To deal with neither, build a statement by `Statement.new`, and
// write claims by `vouches_for_move_on`.
pub data Statement {
  kind: Kind,
  period: Period,
  home: AddressId?,
  spared_moves: List<Date> = [],  // the days of the other moves that it keeps
  is_cut_short: Bool = false,     // It's a move, and doesn't keep one on its `until` date.
}

pub type Kind = move | correction

// A statement that keeps the moves on these days. A move is also recorded on its own first day.
pub fn Statement.new(
  kind: Kind,
  period: Period,
  take home: AddressId?,
  kept_moves: [Date],
) -> Statement {
  claim result.kind == kind and result.period == period and result.home == old home
  claim every day: Date {
    result.vouches_for_move_on(day)
      == (kept_moves.has(day) or (kind is :move and period.from == day))
  }

  kept_anyway = if kind is :move { period.until } else { none }
  Statement {
    kind,
    period,
    home,
    spared_moves: kept_moves.filter(day => day != kept_anyway),
    is_cut_short: kept_anyway is some(end) and not kept_moves.has(end),
  }
}

// Whether some of the others give the same home on each of this statement's days.
pub fn Statement.is_implied_by(self, others: [Statement]) -> Bool {
  claim result == every day: Date {
    if @period.covers(day) { others.any(it => it.period.covers(day) and it.home == @home) }
  }

  var next = @period.from
  while @period.ends_after(next) {
    invariant @period.from <= next and every day: Date {
      if @period.from <= day < next { others.any(it => it.period.covers(day) and it.home == @home) }
    }

    other = others.first_where(it => it.period.covers(next) and it.home == @home) else return false
    next = other.period.until else return true
  }

  true
}

// An unbroken time at one address.
pub data Stay { period: Period, address: AddressId }

// A move is kept even if the resident seems to live there already. Moves are reported in any order,
// so one that took them away in between may still come, and it has to stop at this one.
pub type Timeline { pub readonly moves: List<RecordedMove> = [] }
  claim every j in 0..@moves.size {
    every i in 0..j { @moves[i].on < @moves[j].on }
  }

// The timeline that these statements add up to, oldest first.
pub fn replay(statements: [Statement]) -> Timeline {
  claim result.is_replay_of(statements)

  var timeline = Timeline {}
  timeline.catch_up(statements, 0)
  timeline
}

// Goes on with a replay that has got as far as `statements[first]`.
pub fn Timeline.catch_up(edit self, statements: [Statement], first: Int) {
  proved require 0 <= first <= statements.size and @is_replay_of(statements[..first])
  claim @is_replay_of(statements)

  for done in first..statements.size {
    // `apply` takes the same step as `leave_move_on`, one statement at a time.
    invariant @is_replay_of(statements[..done])

    @apply(statements[done])
    prove every day: Date { @home_on(day) == last_word(statements[..done + 1], day) }
    prove every day: Date {
      (@home_on(day) != @home_before(day)) == changes_home_on(statements[..done + 1], day)
    } by {
      home_on_the_eve(self, day)
    }
  }
}

fn Timeline.count_before(self, day: Date) -> Int { @moves.partition_point(move => move.on < day) }
fn Timeline.count_through(self, day: Date) -> Int { @moves.partition_point(move => move.on <= day) }

fn Timeline.count_before_end(self, period: Period) -> Int {
  @count_before(period.until else return @moves.size)
}

// The resident's home once the first `count` moves have been made.
fn Timeline.home_after(self, count: Int) -> AddressId? {
  if count == 0 { none } else { @moves[count - 1].home }
}

pub fn Timeline.home_on(self, day: Date) -> AddressId? { @home_after(@count_through(day)) }

pub fn Timeline.home_before(self, day: Date) -> AddressId? { @home_after(@count_before(day)) }

pub fn Timeline.move_on(self, day: Date) -> RecordedMove? {
  claim (result is not none) == @has_move_on(day)

  move = try @moves.get(@count_before(day))
  if move.on == day { move } else { none }
}

pub fn Timeline.has_move_to(self, home: AddressId?, day: Date) -> Bool {
  claim result == (@has_move_on(day) and @home_on(day) == home)

  @moves.get(@count_before(day)) == RecordedMove { on: day, home }
}

// The days from this one up to the next recorded move, not counting the moves on some days.
pub fn Timeline.until_next_move(self, from: Date, except: pure fn(Date) -> Bool) -> Period {
  claim result.from == from
  claim every move in @moves {
    move.on == from or except(move.on) or not result.covers(move.on)
  }

  claim if result.until is some(end) { @has_move_on(end) and not except(end) }

  later = @moves[@count_through(from)..]
  Period { from, until: later.first_where(move => not except(move.on))?.on }
}

pub fn Timeline.is_home_throughout(self, home: AddressId?, period: Period) -> Bool {
  claim result == every day: Date {
    if period.covers(day) { @home_on(day) == home }
  }

  inside = @moves[@count_before(period.from)..@count_before_end(period)]
  prove every move in inside { period.covers(move.on) and @home_on(move.on) == move.home }
  @home_on(period.from) == home and inside.all(move => move.home == home)
}

fn Timeline.apply(edit self, statement: Statement) {
  claim every day: Date {
    @home_on(day)
      == if statement.period.covers(day) { statement.home } else { (old self).home_on(day) }
  }

  claim every day: Date {
    @has_move_on(day)
      == if statement.vouches_for_move_on(day) {
        true
      } else if statement.period.from == day or statement.period.until == day {
        @home_on(day) != @home_before(day)
      } else {
        not statement.period.covers(day) and (old self).has_move_on(day)
      }
  }

  period = statement.period
  if period.until is some(end) { @split_at(end) }
  @overwrite(period, statement.home)

  // A correction doesn't say that anyone moved at its ends, unless the address changes there. Nor
  // does a move bring back the one that cut it short.
  if statement.kind is :correction { @join_at(period.from) }
  if period.until is some(end) and (statement.kind is :correction or statement.is_cut_short) {
    @join_at(end)
  }

  @split_at_each(statement.spared_moves)
}

// Replaces the period's moves by one on its first day.
fn Timeline.overwrite(edit self, period: Period, home: AddressId?) {
  proved require if period.until is some(end) { @has_move_on(end) }
  claim every day: Date {
    if day < period.from { @home_on(day) == (old self).home_on(day) }
  }

  claim every day: Date {
    if period.covers(day) { @home_on(day) == home }
  }

  claim every day: Date {
    if not period.ends_after(day) { @home_on(day) == (old self).home_on(day) }
  }

  claim every day: Date {
    @has_move_on(day)
      == if period.covers(day) { day == period.from } else { (old self).has_move_on(day) }
  }

  first = @count_before(period.from)
  @moves.remove_range(first, @count_before_end(period))
  @moves.insert(first, RecordedMove { on: period.from, home })
}

// Makes sure that there's a move on this day, so that earlier days can change without it.
fn Timeline.split_at(edit self, day: Date) {
  claim every other: Date { @home_on(other) == (old self).home_on(other) }
  claim every other: Date { @home_before(other) == (old self).home_before(other) }
  claim every other: Date {
    @has_move_on(other) == (other == day or (old self).has_move_on(other))
  }

  at = @count_before(day)
  if @moves.get(at)?.on != day {
    @moves.insert(at, RecordedMove { on: day, home: @home_after(at) })
  }
}

fn Timeline.split_at_each(edit self, days: [Date]) {
  claim every other: Date { @home_on(other) == (old self).home_on(other) }
  claim every other: Date { @home_before(other) == (old self).home_before(other) }
  claim every other: Date {
    @has_move_on(other) == (days.has(other) or (old self).has_move_on(other))
  }

  for day in days { @split_at(day) }
}

// Drops this day's move, if it leads to where the resident already lives.
fn Timeline.join_at(edit self, day: Date) {
  claim every other: Date { @home_on(other) == (old self).home_on(other) }
  claim every other: Date { @home_before(other) == (old self).home_before(other) }
  claim every other: Date {
    other == day or @has_move_on(other) == (old self).has_move_on(other)
  }

  claim @has_move_on(day) == (@home_on(day) != @home_before(day))

  at = @count_before(day)
  if @moves.get(at) == RecordedMove { on: day, home: @home_after(at) } { _ = @moves.remove(at) }
}

// The resident's stays in order, with neighbors at the same address joined.
pub fn Timeline.stays(self) -> List<Stay> {
  // Nobody has two home addresses on the same day.
  claim every j in 0..result.size {
    every i in 0..j { not result[i].period.ends_after(result[j].period.from) }
  }

  // A stay has no day on which the resident lived anywhere else.
  claim every stay in result {
    every day: Date {
      if stay.period.covers(day) { @home_on(day) == stay.address }
    }
  }

  // No day on which the resident had an address is left out.
  claim every day: Date {
    if @home_on(day) is not none { result.any(stay => stay.period.covers(day)) }
  }

  // A stay only ends where the address changes, so neighbors at the same one are joined.
  claim every stay in result {
    if stay.period.until is some(end) { @home_on(end) != stay.address }
  }

  var stays = List<Stay>(), current: Stay? = none
  for done, move in @moves {
    // The finished stays are over, and the current one is right up to the next move.
    invariant every stay in stays { done > 0 and not stay.period.ends_after(@moves[done - 1].on) }

    invariant if current is some(open) {
      done > 0
        and open.period.from <= @moves[done - 1].on
        and (every stay in stays { not stay.period.ends_after(open.period.from) })
        and (every day: Date {
          if open.period.from <= day and (done == @moves.size or day < @moves[done].on) {
            @home_on(day) == open.address
          }
        })
    }

    invariant current?.address == @home_after(done) and current?.period.until is none
    invariant every day: Date {
      if @home_on(day) is not none and (done == @moves.size or day < @moves[done].on) {
        stays.any(stay => stay.period.covers(day))
          or (current is some(open) and open.period.from <= day)
      }
    }

    if current?.address == move.home { continue }
    if current is some(stay) {
      stays.push(Stay { ..stay, period: Period { from: stay.period.from, until: move.on } })
    }

    current =
      move.home.map(address => Stay { period: Period { from: move.on, until: none }, address })
  }

  if current is some(stay) { stays.push(stay) }
  stays
}
