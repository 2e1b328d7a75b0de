// Where one resident lived, as the register believes it at one revision.
import time { Date }
import ./period { Period }

pub type AddressId = Text

// A home of none means that the resident has no address in the register, as when they're abroad.
pub data Move { on: Date, home: AddressId? }

// What an edit says about one resident: this was their home on every day of this period.
pub data Statement { kind: Kind, period: Period, home: AddressId? }
pub type Kind = move | correction

// An unbroken time at one address.
pub data Stay { period: Period, address: AddressId }

// A move is kept even if the resident seems to live there already. Moves are reported in any order,
// so one that took them away in between may still come, and it has to stop at this one.
pub type Timeline { pub readonly moves: List<Move> = [] }
  claim every j in 0..@moves.size {
    every i in 0..j { @moves[i].on < @moves[j].on }
  }

// The timeline that these statements add up to, oldest first.
pub fn replay(statements: [Statement]) -> Timeline {
  var timeline = Timeline {}
  for statement in statements { timeline.apply(statement) }
  timeline
}

fn Timeline.count_before(self, day: Date) -> Int { @moves.partition_point(move => move.on < day) }
fn Timeline.count_through(self, day: Date) -> Int { @moves.partition_point(move => move.on <= day) }

fn Timeline.count_before_end(self, period: Period) -> Int {
  @count_before(period.until else return @moves.size)
}

// The resident's home once the first `count` moves have been made.
fn Timeline.home_after(self, count: Int) -> AddressId? {
  if count == 0 { none } else { @moves[count - 1].home }
}

pub fn Timeline.home_on(self, day: Date) -> AddressId? { @home_after(@count_through(day)) }

// The days from this one up to the next recorded move.
pub fn Timeline.until_next_move(self, from: Date) -> Period {
  Period { from, until: @moves.get(@count_through(from))?.on }
}

pub fn Timeline.is_home_throughout(self, home: AddressId?, period: Period) -> Bool {
  inside = @moves[@count_before(period.from)..@count_before_end(period)]
  @home_on(period.from) == home and inside.all(move => move.home == home)
}

fn Timeline.apply(edit self, statement: Statement) {
  period = statement.period
  if period.until is some(end) { @split_at(end) }
  first = @count_before(period.from)
  @moves.remove_range(first, @count_before_end(period))
  @moves.insert(first, Move { on: period.from, home: statement.home })

  // A correction doesn't say that anyone moved at its ends, unless the address changes there.
  if statement.kind is :correction {
    @join_at(period.from)
    if period.until is some(end) { @join_at(end) }
  }
}

// Makes sure that there's a move on this day, so that earlier days can change without it.
fn Timeline.split_at(edit self, day: Date) {
  at = @count_before(day)
  if @moves.get(at)?.on != day { @moves.insert(at, Move { on: day, home: @home_after(at) }) }
}

// Drops this day's move, if it leads to where the resident already lives.
fn Timeline.join_at(edit self, day: Date) {
  at = @count_before(day)
  if @moves.get(at) == Move { on: day, home: @home_after(at) } { _ = @moves.remove(at) }
}

// The resident's stays in order, with neighbors at the same address joined.
pub fn Timeline.stays(self) -> List<Stay> {
  var stays = List<Stay>(), current: Stay? = none
  for move in @moves {
    if current?.address == move.home { continue }
    if current is some(stay) {
      stays.push(Stay { ..stay, period: Period { from: stay.period.from, until: move.on } })
    }

    current =
      move.home.map(address => Stay { period: Period { from: move.on, until: none }, address })
  }

  if current is some(stay) { stays.push(stay) }
  stays
}
