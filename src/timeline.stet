// Where one resident lived, as the register believes it at one revision.
import time { Date }
import ./period { Period }

pub type AddressId = Text

// A home of none means that the resident has no address in the register, as when they're abroad.
pub data Move { on: Date, home: AddressId? }

// What an edit says about one resident: this was their home on every day of this period.
pub data Statement { kind: Kind, period: Period, home: AddressId? }
pub type Kind = move | correction

// An unbroken time at one address.
pub data Stay { period: Period, address: AddressId }

// A move is kept even if the resident seems to live there already. Moves are reported in any order,
// so one that took them away in between may still come, and it has to stop at this one.
pub type Timeline { pub readonly moves: List<Move> = [] }
  claim every j in 0..@moves.size {
    every i in 0..j { @moves[i].on < @moves[j].on }
  }

spec fn last_word(statements: [Statement], day: Date) -> AddressId? {
  last = try statements.last()
  if last.period.covers(day) {
    last.home
  } else {
    last_word(statements[..statements.size - 1], day)
  }
}

// The timeline that these statements add up to, oldest first.
pub fn replay(statements: [Statement]) -> Timeline {
  // On each day, the latest statement about that day holds.
  claim every day: Date { result.home_on(day) == last_word(statements, day) }

  var timeline = Timeline {}
  for statement in statements { timeline.apply(statement) }
  timeline
}

fn Timeline.count_before(self, day: Date) -> Int { @moves.partition_point(move => move.on < day) }
fn Timeline.count_through(self, day: Date) -> Int { @moves.partition_point(move => move.on <= day) }

fn Timeline.count_before_end(self, period: Period) -> Int {
  @count_before(period.until else return @moves.size)
}

// The resident's home once the first `count` moves have been made.
fn Timeline.home_after(self, count: Int) -> AddressId? {
  if count == 0 { none } else { @moves[count - 1].home }
}

pub fn Timeline.home_on(self, day: Date) -> AddressId? { @home_after(@count_through(day)) }

// The days from this one up to the next recorded move.
pub fn Timeline.until_next_move(self, from: Date) -> Period {
  claim result.from == from
  claim every move in @moves { move.on == from or not result.covers(move.on) }
  claim if result.until is some(end) { @moves.any(move => move.on == end) }

  Period { from, until: @moves.get(@count_through(from))?.on }
}

pub fn Timeline.is_home_throughout(self, home: AddressId?, period: Period) -> Bool {
  claim if result {
    every day: Date {
      if period.covers(day) { @home_on(day) == home }
    }
  }

  inside = @moves[@count_before(period.from)..@count_before_end(period)]
  @home_on(period.from) == home and inside.all(move => move.home == home)
}

fn Timeline.apply(edit self, statement: Statement) {
  claim every day: Date {
    @home_on(day)
      == if statement.period.covers(day) { statement.home } else { (old self).home_on(day) }
  }

  period = statement.period
  if period.until is some(end) { @split_at(end) }
  @overwrite(period, statement.home)

  // A correction doesn't say that anyone moved at its ends, unless the address changes there.
  if statement.kind is :correction {
    @join_at(period.from)
    if period.until is some(end) { @join_at(end) }
  }
}

// Replaces the period's moves by one on its first day.
fn Timeline.overwrite(edit self, period: Period, home: AddressId?) {
  proved require if period.until is some(end) { @moves.any(move => move.on == end) }
  claim every day: Date {
    if day < period.from { @home_on(day) == (old self).home_on(day) }
  }

  claim every day: Date {
    if period.covers(day) { @home_on(day) == home }
  }

  claim every day: Date {
    if not period.ends_after(day) { @home_on(day) == (old self).home_on(day) }
  }

  first = @count_before(period.from)
  @moves.remove_range(first, @count_before_end(period))
  @moves.insert(first, Move { on: period.from, home })
}

// Makes sure that there's a move on this day, so that earlier days can change without it.
fn Timeline.split_at(edit self, day: Date) {
  claim every other: Date { @home_on(other) == (old self).home_on(other) }
  claim @moves.any(move => move.on == day)

  at = @count_before(day)
  if @moves.get(at)?.on != day { @moves.insert(at, Move { on: day, home: @home_after(at) }) }
}

// Drops this day's move, if it leads to where the resident already lives.
fn Timeline.join_at(edit self, day: Date) {
  claim every other: Date { @home_on(other) == (old self).home_on(other) }

  at = @count_before(day)
  if @moves.get(at) == Move { on: day, home: @home_after(at) } { _ = @moves.remove(at) }
}

// The resident's stays in order, with neighbors at the same address joined.
pub fn Timeline.stays(self) -> List<Stay> {
  // Nobody has two home addresses on the same day.
  claim every j in 0..result.size {
    every i in 0..j { not result[i].period.ends_after(result[j].period.from) }
  }

  // A stay has no day on which the resident lived anywhere else.
  claim every stay in result {
    every day: Date {
      if stay.period.covers(day) { @home_on(day) == stay.address }
    }
  }

  var stays = List<Stay>(), current: Stay? = none
  for done, move in @moves {
    // The finished stays are over, and the current one is right up to the next move.
    invariant every stay in stays { done > 0 and not stay.period.ends_after(@moves[done - 1].on) }

    invariant if current is some(open) {
      done > 0
        and open.period.from <= @moves[done - 1].on
        and (every stay in stays { not stay.period.ends_after(open.period.from) })
        and (every day: Date {
          if open.period.from <= day and (done == @moves.size or day < @moves[done].on) {
            @home_on(day) == open.address
          }
        })
    }

    if current?.address == move.home { continue }
    if current is some(stay) {
      stays.push(Stay { ..stay, period: Period { from: stay.period.from, until: move.on } })
    }

    current =
      move.home.map(address => Stay { period: Period { from: move.on, until: none }, address })
  }

  if current is some(stay) { stays.push(stay) }
  stays
}
