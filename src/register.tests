// Compares the register with a model that has no periods. The model keeps a cell for each person
// and day, and a whole copy of those for each revision. Its last day stands for all later ones.
import ./planning
import ./proposal { Correction, HouseholdMove, Move, Proposal }
import ./state { Address, Resident }

const day_count = 6
type Day = Int where 0 <= it < day_count
type Person = mia | leo
type Place = elm | oak | ash
type Unread = Int where 0 <= it <= 3  // how many revisions the clerk is behind

type Step =
  | correct(Person, first: Day, last: Day, Place?)
  | move(Person, Day, Place?)
  | move_household(Place, Day, Place?, staying: Person?)

data Cell { home: Place? = none, has_move: Bool = false, covered_at: Int = 0 }
type World = List<List<Cell>>

// The days from `first` up to but not including `end`.
data Span { person: Person, first: Int, end: Int, home: Place? }

fn move_span(seen: World, now: World, person: Person, first: Day, home: Place?) -> Span {
  var end: Int = first + 1
  while end < day_count
      and not seen[Int(person)][end].has_move
      and not now[Int(person)][end].has_move {
    end += 1
  }

  Span { person, first, end, home }
}

fn spans_of(step: Step, seen: World, now: World) -> List<Span> {
  match step {
    :correct(person, a, b, home) => [Span { person, first: min(a, b), end: max(a, b) + 1, home }]
    :move(person, day, home) => [move_span(seen, now, person, day, home)]
    :move_household(place, day, home, staying) => {
      there = Person.all.filter(
        person => day > 0
          and staying != person
          and (seen[Int(person)][day].home == place or now[Int(person)][day].home == place)
      )
      var members = there.filter(person => now[Int(person)][day - 1].home == place)
      if members.is_empty() {
        members = there.filter(person => seen[Int(person)][day - 1].home == place)
      }

      members.map(person => move_span(seen, now, person, day, home))
    }
  }
}

// Returns the next world, or none if the step would overwrite an unread cell.
fn next_world(worlds: [World], step: Step, spans: [Span], read_revision: Int) -> World? {
  var world = copy worlds[worlds.size - 1]
  for span in spans {
    edit cells = world[Int(span.person)]
    for day in span.first..span.end {
      if cells[day].covered_at > read_revision and cells[day].home != span.home { return none }
      cells[day] = Cell { home: span.home, covered_at: worlds.size }
    }

    for day in [span.first, span.end].filter(day => day < day_count) {
      home_before = if day == 0 { none } else { cells[day - 1].home }
      cells[day].has_move = step is not :correct(_, _, _, _) or cells[day].home != home_before
    }
  }

  world
}

fn date_of(day: Int) -> Date { Date.from_day_number(18_259 + day) }  // from 29 December 2019
fn id_of(place: Place?) -> Text? { place.map(it => "{it.name}") }

fn proposal_for(step: Step) -> Proposal {
  match step {
    :correct(person, a, b, home) => :correction(Correction {
      resident: person.name,
      from: date_of(min(a, b)),
      until: Day.of(max(a, b) + 1).map(end => date_of(end)),
      address: id_of(home),
    })
    :move(person, day, home) =>
      :move(Move { resident: person.name, on: date_of(day), to: id_of(home) })
    :move_household(place, day, home, staying) => :household_move(HouseholdMove {
      leaving: place.name,
      on: date_of(day),
      to: id_of(home),
      staying: if staying is some(person) { [person.name] } else { [] },
    })
  }
}

fn expect_same_beliefs(state: State, revision: Int, world: World) {
  for person in Person.all {
    believed = timeline_at(state, person.name, revision)
    for day, cell in world[Int(person)] {
      stays = believed.stays().filter(stay => stay.period.covers(date_of(day)))
      expect stays.size <= 1 and stays.first()?.address == id_of(cell.home)
      if stays.first() is some(stay) {
        is_new_home = day == 0 or world[Int(person)][day - 1].home != cell.home
        expect (stay.period.from == date_of(day)) == is_new_home
      }

      expect believed.moves.any(move => move.on == date_of(day)) == cell.has_move
      for place in Place.all {
        found = occupants(state, place.name, date_of(day), revision)
        expect found.count(id => id == person.name) == if cell.home == place { 1 } else { 0 }
      }
    }
  }
}

test "the register agrees with the model, about every revision" (steps: List<(Step, Unread)>) {
  var state = State {}
  for person in Person.all {
    state.residents.insert(person.name, Resident { name: person.name })
  }

  for place in Place.all {
    state.addresses.insert(place.name, Address { municipality: "Northby", line: place.name })
  }

  tx = saved_state.fake_tx("ann", Moment.epoch())
  var worlds: List<World> = [Person.all.map(_ => List.filled(day_count, Cell {}))]
  for (step, unread) in steps {
    read_revision = max(worlds.size - 1 - unread, 0)
    spans = spans_of(step, worlds[read_revision], worlds[worlds.size - 1])
    plan = planning.plan(state, proposal_for(step), read_revision)
    if spans.is_empty() {
      expect plan.is_empty()
    } else if next_world(worlds, step, spans, read_revision) is some(world) {
      expect record(edit state, tx, plan, read_revision) == :recorded(worlds.size)
      worlds.push(world)
    } else {
      expect record(edit state, tx, plan, read_revision) is :disputed(_)
    }
  }

  expect state.revision == worlds.size - 1
  for revision, world in worlds { expect_same_beliefs(state, revision, world) }
}
