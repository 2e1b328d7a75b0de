// A model of the register that has no periods. It keeps a cell for each person and day, and a whole
// copy of those for each revision. Its last day stands for all later ones.
import time { Date }

pub const day_count = 6
pub type Day = Int where 0 <= it < day_count
pub type Person = mia | leo
pub type Place = elm | oak | ash
pub type Unread = Int where 0 <= it <= 3  // how many revisions the clerk is behind

pub type Step =
  | correct(Person, first: Day, last: Day, Place?)
  | move(Person, Day, Place?)
  | move_household(Place, Day, Place?, staying: Person?)

pub data Cell {
  home: Place? = none,
  has_move: Bool = false,
  covered_at: Int = 0,
  move_reported_at: Int = 0,
}

pub type World = List<List<Cell>>

// The days from `first` up to but not including `end`.
pub data Span { person: Person, first: Int, end: Int, home: Place? }

fn move_span(seen: World, now: World, person: Person, first: Day, home: Place?) -> Span {
  var end: Int = first + 1
  while end < day_count
      and not seen[Int(person)][end].has_move
      and not now[Int(person)][end].has_move {
    end += 1
  }

  Span { person, first, end, home }
}

pub fn spans_of(step: Step, seen: World, now: World) -> List<Span> {
  match step {
    :correct(person, a, b, home) => [Span { person, first: min(a, b), end: max(a, b) + 1, home }]
    :move(person, day, home) => [move_span(seen, now, person, day, home)]
    :move_household(place, day, home, staying) => {
      members = Person.all.filter(
        person => day > 0
          and staying != person
          and [seen, now].any(world => world[Int(person)][day - 1].home == place)
          and [seen, now].any(world => world[Int(person)][day].home == place)
      )

      members.map(person => move_span(seen, now, person, day, home))
    }
  }
}

// Returns the next world, or none if the step would overwrite a cell that was covered after
// `checked_from`, which is what its clerk or its registrar has read.
pub fn next_world(
  worlds: [World],
  step: Step,
  spans: [Span],
  read_revision: Int,
  checked_from: Int,
) -> World? {
  var world = copy worlds[worlds.size - 1]
  for span in spans {
    before = worlds[worlds.size - 1][Int(span.person)]
    edit cells = world[Int(span.person)]
    for day in span.first..span.end {
      if cells[day].covered_at > checked_from and cells[day].home != span.home { return none }
      cells[day] = Cell { ..cells[day], home: span.home, has_move: false, covered_at: worlds.size }
    }

    is_move = step is not :correct(_, _, _, _)
    if is_move { cells[span.first].move_reported_at = worlds.size }
    for day in span.first..min(span.end + 1, day_count) {
      home_before = if day == 0 { none } else { cells[day - 1].home }
      was = before[day]
      cells[day].has_move = cells[day].home != home_before
        or if is_move {
          day == span.first or was.has_move
        } else {
          is_unread = was.move_reported_at > read_revision and was.home == span.home
          is_last_day_kept = day == span.end and before[day - 1].home == span.home
          was.has_move and (is_unread or is_last_day_kept)
        }
    }
  }

  world
}

pub fn date_of(day: Int) -> Date { Date.from_day_number(18_259 + day) }  // from 29 December 2019
