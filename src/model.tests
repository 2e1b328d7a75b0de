// A model of the register that has no periods. It keeps a cell for each person and day, and a whole
// copy of those for each revision. Its last day stands for all later ones.
import time { Date }

pub const day_count = 6
pub type Day = Int where 0 <= it < day_count
pub type Person = mia | leo
pub type Place = elm | oak | ash
pub type Unread = Int where 0 <= it <= 3  // how many revisions the clerk is behind
pub type Newest = Int where 0 <= it <= 2  // counts back from the latest case or household move

pub type Step =
  | correct(Person, first: Day, last: Day, Place?)
  | move(Person, Day, Place?)
  | move_household(Place, Day, Place?, staying: Person?)
  | withdraw(Newest)
  | amend(Newest, Day, Place?, staying: Person?)

pub data Cell {
  home: Place? = none,
  has_move: Bool = false,
  covered_at: Int = 0,
  begun_at: Int = 0,        // the latest edit that began on this day
  move_undone_at: Int = 0,  // 0 once the day has a move again
}

pub type World = List<List<Cell>>

// The days from `first` up to but not including `end`.
pub data Span { person: Person, first: Int, end: Int, home: Place?, is_move: Bool }

// One version of a household move.
pub data Household {
  id: Int,
  revision: Int,
  leaving: Place,
  on: Day,
  to: Place?,
  staying: Person?,
  taken: List<Person>,
  is_withdrawn: Bool = false,
}

// The latest version of each household move at this revision, oldest move first.
pub fn households_at(versions: [Household], revision: Int) -> List<Household> {
  Map.of(versions.filter(it => it.revision <= revision), it => (it.id, it)).values()
}

pub fn Step.undoes(self) -> Bool { self is :withdraw(_) | :amend(_, _, _, _) }

// The household move that the step undoes, if there is one.
pub fn target_of(step: Step, versions: [Household]) -> Household? {
  (:withdraw(back) | :amend(back, _, _, _)) = step else return none
  households = households_at(versions, Int.max_value())
  households.get(max(households.size - 1 - back, 0))
}

// The status of the reply, if the step can't undo its target at all.
pub fn refusal_of(
  step: Step,
  target: Household?,
  versions: [Household],
  read_revision: Int,
) -> Int? {
  if not step.undoes() { return none }
  was = target else return 404
  if step is :amend(_, _, to, _) and to == was.leaving { return 400 }
  has_changed =
    versions.any(it => it.id == was.id and (it.is_withdrawn or it.revision > read_revision))
  if has_changed { 409 } else { none }
}

pub fn Household.members(self, world: World) -> List<Person> {
  @taken.filter(person => world[Int(person)][@on].has_move and world[Int(person)][@on].home == @to)
}

pub data Standing {
  staying: List<Person>,
  left_behind: List<Person>,
  taken_wrongly: List<Person>,
  status: Text,
}

pub fn Household.standing(self, world: World) -> Standing {
  members = @members(world)
  staying = Person.all.filter(it => @staying == it or (@taken.has(it) and not members.has(it)))
  if @is_withdrawn {
    return Standing { staying, left_behind: [], taken_wrongly: [], status: "withdrawn" }
  }

  left_behind = Person.all.filter(
    it => not staying.has(it)
      and world[Int(it)][@on - 1..@on + 1].all(cell => cell.home == @leaving)
  )

  taken_wrongly = members.filter(it => world[Int(it)][@on - 1].home != @leaving)
  status = if left_behind.size + taken_wrongly.size > 0 { "mismatched" } else { "standing" }
  Standing { staying, left_behind, taken_wrongly, status }
}

// The version that the step leaves, if it's recorded as this revision.
pub fn version_after(step: Step, target: Household?, spans: [Span], revision: Int) -> Household? {
  taken = spans.filter(span => span.is_move).map(span => span.person)
  match step {
    :correct(_, _, _, _) | :move(_, _, _) => none
    :move_household(leaving, on, to, staying) => Household {
      id: revision,
      revision,
      leaving,
      on,
      to,
      staying,
      taken,
    }
    :withdraw(_) => Household { ..(try target), revision, taken, is_withdrawn: true }
    :amend(_, on, to, staying) => Household { ..(try target), revision, on, to, staying, taken }
  }
}

fn stops_a_move(seen: Cell, now: Cell) -> Bool {
  is_undoing_unread = now.move_undone_at > seen.covered_at
  now.has_move or (seen.has_move and not is_undoing_unread)
}

fn move_span(seen: World, now: World, person: Person, first: Day, home: Place?) -> Span {
  var end: Int = first + 1
  while end < day_count and not stops_a_move(seen[Int(person)][end], now[Int(person)][end]) {
    end += 1
  }

  Span { person, first, end, home, is_move: true }
}

fn undoing_spans(target: Household, seen: World, now: World) -> List<Span> {
  target.members(now).map(person => {
    home = now[Int(person)][target.on - 1].home
    Span { ..move_span(seen, now, person, target.on, home), is_move: false }
  })
}

fn reverted(target: Household, seen: World, now: World) -> World {
  var world = copy now
  for span in undoing_spans(target, seen, now) {
    for edit cell in world[Int(span.person)][span.first..span.end] {
      cell = Cell { ..cell, home: span.home, has_move: false }
    }
  }

  world
}

// Lays each span over the earlier ones, and returns what shows of them, in the order of the days.
fn flattened(spans: [Span]) -> List<Span> {
  var showing = List<Span>()
  for person in Person.all {
    on_top = List.filled_by(day_count, day => {
      (day, spans.find_last_where(it => it.person == person and it.first <= day < it.end))
    })

    for run in on_top.chunks_by(it => it.1) {
      (first, at) = run[0]
      showing.push(Span { ..spans[at else continue], first, end: first + run.size })
    }
  }

  showing
}

pub fn spans_of(step: Step, target: Household?, seen: World, now: World) -> List<Span> {
  match step {
    :correct(person, a, b, home) => [
      Span { person, first: min(a, b), end: max(a, b) + 1, home, is_move: false },
    ]
    :move(person, day, home) => [move_span(seen, now, person, day, home)]
    :move_household(place, day, home, staying) => {
      members = Person.all.filter(
        person => day > 0
          and staying != person
          and [seen, now].any(world => world[Int(person)][day - 1].home == place)
          and [seen, now].any(world => world[Int(person)][day].home == place)
      )

      members.map(person => move_span(seen, now, person, day, home))
    }
    :withdraw(_) => undoing_spans(target else return [], seen, now)
    :amend(_, day, home, staying) => {
      was = target else return []
      anew = Step.move_household(was.leaving, day, home, staying)
      moves = spans_of(anew, none, reverted(was, seen, seen), reverted(was, seen, now))
      if moves.is_empty() { [] } else { flattened(undoing_spans(was, seen, now) + moves) }
    }
  }
}

// Returns the next world, or none if the step would overwrite a cell that was covered after
// `checked_from`, which is what its clerk or its registrar has read.
pub fn next_world(
  worlds: [World],
  step: Step,
  spans: [Span],
  read_revision: Int,
  checked_from: Int,
) -> World? {
  var world = copy worlds[worlds.size - 1]
  for span in spans {
    before = worlds[worlds.size - 1][Int(span.person)]
    edit cells = world[Int(span.person)]
    for day in span.first..span.end {
      if cells[day].covered_at > checked_from and cells[day].home != span.home { return none }
      cells[day] = Cell { ..cells[day], home: span.home, has_move: false, covered_at: worlds.size }
    }

    cells[span.first].begun_at = worlds.size
    for day in span.first..min(span.end + 1, day_count) {
      home_before = if day == 0 { none } else { cells[day - 1].home }
      was = before[day]
      is_unread = was.begun_at > read_revision and was.home == span.home
      cells[day].has_move = cells[day].home != home_before
        or (span.is_move and day == span.first)
        or if step is :correct(_, _, _, _) {
          is_last_day_kept = day == span.end and before[day - 1].home == span.home
          was.has_move and (is_unread or is_last_day_kept)
        } else {
          was.has_move and (is_unread or day == span.end)
        }

      if cells[day].has_move {
        cells[day].move_undone_at = 0
      } else if was.has_move and step.undoes() {
        cells[day].move_undone_at = worlds.size
      }
    }
  }

  world
}

pub fn date_of(day: Int) -> Date { Date.from_day_number(18_259 + day) }  // from 29 December 2019
