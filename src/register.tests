// Compares the register with the model, on many more edits than audit.tests can send to a server.
import server/saved_state
import ./harm { expect_no_move_harmed }
import ./model {
  Cell, Household, Person, Place, Step, Unread, World, date_of, day_count, next_world, spans_of,
}
import ./move_versions { version_at }
import ./planning
import ./recording { record }
import ./rehearsal { id_of, moved_together, proposal_for, with_people_and_places }
import ./roll_call
import ./state
import ./survey { Survey }

fn names_of(people: [Person]) -> List<Text> { people.map(it => "{it.name}").sorted() }

fn expect_same_households(state: State, revision: Int, world: World, versions: [Household]) {
  var survey = Survey()
  for expected in model.households_at(versions, revision) {
    version = version_at(state, expected.id, revision) else panic("a household move is lost")
    found = roll_call.at(state, version, revision)
    standing = expected.standing(world)
    expect found.members == names_of(expected.members(world))
    expect found.staying == names_of(standing.staying)
    expect found.left_behind == names_of(standing.left_behind)
    expect found.taken_wrongly == names_of(standing.taken_wrongly)
    expect found.status.name == standing.status
    if revision == state.revision { expect survey.status(state, version) == found.status }
  }
}

fn expect_same_beliefs(state: State, revision: Int, world: World) {
  for person in Person.all {
    believed = timeline_at(state, person.name, revision)
    for day, cell in world[Int(person)] {
      stays = believed.stays().filter(stay => stay.period.covers(date_of(day)))
      expect stays.size <= 1 and stays.first()?.address == id_of(cell.home)
      if stays.first() is some(stay) {
        is_new_home = day == 0 or world[Int(person)][day - 1].home != cell.home
        expect (stay.period.from == date_of(day)) == is_new_home
      }

      expect believed.moves.any(move => move.on == date_of(day)) == cell.has_move
      for place in Place.all {
        found = occupants(state, place.name, date_of(day), revision)
        expect found.count(id => id == person.name) == if cell.home == place { 1 } else { 0 }
      }
    }
  }
}

fn expect_agreement(steps: [(Step, Unread)]) {
  var state = with_people_and_places(), versions = List<Household>()
  tx = saved_state.fake_tx("ann", Moment.epoch())
  var worlds: List<World> = [Person.all.map(_ => List.filled(day_count, Cell {}))]
  for (step, unread) in steps {
    read_revision = max(worlds.size - 1 - unread, 0)
    target = model.target_of(step, versions)
    spans = spans_of(step, target, worlds[read_revision], worlds[worlds.size - 1])
    proposal = proposal_for(step, target?.id else 0)
    if model.refusal_of(step, target, versions, read_revision) is some(status) {
      _ = planning.plan(state, proposal, read_revision, state.revision) catch e {
        expect e.status == status
        continue
      }

      panic("the edit should have been refused")
    }

    plan = planning.plan(state, proposal, read_revision, state.revision)
    if spans.is_empty() and step is not :withdraw(_) {
      expect plan.statements.is_empty()
    } else if next_world(worlds, step, spans, read_revision, checked_from: read_revision)
        is some(world) {
      expect record(edit state, tx, plan, read_revision) == :recorded(worlds.size)
      if model.version_after(step, target, spans, worlds.size) is some(it) { versions.push(it) }
      expect_same_households(state, state.revision, world, versions)
      worlds.push(world)
    } else {
      expect record(edit state, tx, plan, read_revision) is :disputed(_)
    }
  }

  expect state.revision == worlds.size - 1
  for revision, world in worlds {
    expect_same_beliefs(state, revision, world)
    expect_same_households(state, revision, world, versions)
  }
}

test "the register agrees with the model, about every revision" (steps: List<(Step, Unread)>) {
  expect_agreement(steps)
}

test "it agrees about amendments and withdrawals too" (steps: [(Step, Unread); 8]) {
  expect_agreement(moved_together + steps)
}

const homes: List<Place?> = [none, :elm, :oak, :ash]

test "after any one edit, read or not, every way to undo a move is right and harmless" {
  set_time_limit(120s)
  var edits = List<Step>()
  for home in homes {
    for day in 0..day_count {
      edits.push(:move(:leo, day, home))
      for last in day..day_count { edits.push(:correct(:leo, first: day, last: last, home)) }
    }
  }

  for between in edits {
    for undoing in undoings_of(0) {
      for unread in 0..2 {
        steps = moved_together + [(between, 0), (undoing, unread)]
        expect_agreement(steps)
        expect_no_move_harmed(steps)
      }
    }
  }
}

// Every way to undo the latest household move, or one further back.
fn undoings_of(back: model.Newest) -> List<Step> {
  var undoings: List<Step> = [:withdraw(back)]
  for home in homes {
    for day in 0..day_count { undoings.push(:amend(back, day, home, staying: none)) }
  }

  undoings
}

test "two clerks who haven't read each other can undo a family's two moves in any way" {
  moved_twice: List<(Step, Unread)> = [
    (:move(:mia, 0, :elm), 0),
    (:move_household(:elm, 2, :oak, staying: none), 0),
    (:move_household(:oak, 4, :ash, staying: none), 0),
  ]

  back = each(0, 1)
  for first in undoings_of(back) {
    for second in undoings_of(1 - back) {
      expect_agreement(moved_twice + [(first, 0), (second, 1)])
    }
  }
}
