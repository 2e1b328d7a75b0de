// Compares the register with the model, on many more edits than audit.tests can send to a server.
import ./model {
  Cell, Day, Person, Place, Step, Unread, World, date_of, day_count, next_world, spans_of,
}
import ./period { Period }
import ./planning
import ./proposal { Correction, HouseholdMove, Move, Proposal }
import ./state { Address, Resident }

fn id_of(place: Place?) -> Text? { place.map(it => "{it.name}") }

fn proposal_for(step: Step) -> Proposal {
  match step {
    :correct(person, a, b, home) => :correction(Correction {
      resident: person.name,
      from: date_of(min(a, b)),
      until: Day.of(max(a, b) + 1).map(end => date_of(end)),
      address: id_of(home),
    })
    :move(person, day, home) =>
      :move(Move { resident: person.name, on: date_of(day), to: id_of(home) })
    :move_household(place, day, home, staying) => :household_move(HouseholdMove {
      leaving: place.name,
      on: date_of(day),
      to: id_of(home),
      staying: if staying is some(person) { [person.name] } else { [] },
    })
  }
}

fn expect_same_beliefs(state: State, revision: Int, world: World) {
  for person in Person.all {
    believed = timeline_at(state, person.name, revision)
    for day, cell in world[Int(person)] {
      stays = believed.stays().filter(stay => stay.period.covers(date_of(day)))
      expect stays.size <= 1 and stays.first()?.address == id_of(cell.home)
      if stays.first() is some(stay) {
        is_new_home = day == 0 or world[Int(person)][day - 1].home != cell.home
        expect (stay.period.from == date_of(day)) == is_new_home
      }

      expect believed.moves.any(move => move.on == date_of(day)) == cell.has_move
      for place in Place.all {
        found = occupants(state, place.name, date_of(day), revision)
        expect found.count(id => id == person.name) == if cell.home == place { 1 } else { 0 }
      }
    }
  }
}

fn with_people_and_places() -> State {
  var state = State {}
  for person in Person.all {
    state.residents.insert(person.name, Resident { name: person.name })
  }

  for place in Place.all {
    state.addresses.insert(place.name, Address { municipality: "Northby", line: place.name })
  }

  state
}

test "the register agrees with the model, about every revision" (steps: List<(Step, Unread)>) {
  var state = with_people_and_places()
  tx = saved_state.fake_tx("ann", Moment.epoch())
  var worlds: List<World> = [Person.all.map(_ => List.filled(day_count, Cell {}))]
  for (step, unread) in steps {
    read_revision = max(worlds.size - 1 - unread, 0)
    spans = spans_of(step, worlds[read_revision], worlds[worlds.size - 1])
    plan = planning.plan(state, proposal_for(step), read_revision, state.revision)
    if spans.is_empty() {
      expect plan.statements.is_empty()
    } else if next_world(worlds, step, spans, read_revision, checked_from: read_revision)
        is some(world) {
      expect record(edit state, tx, plan, read_revision) == :recorded(worlds.size)
      worlds.push(world)
    } else {
      expect record(edit state, tx, plan, read_revision) is :disputed(_)
    }
  }

  expect state.revision == worlds.size - 1
  for revision, world in worlds { expect_same_beliefs(state, revision, world) }
}

// The recorded moves decide how far a later backdated move reaches, so they matter even where every
// day's address is right. This doesn't use the model, which has the same rules as the code.
test "an edit neither loses a move that it shouldn't nor makes one up" (
  steps: [(Step, Unread); 20],
) {
  var state = with_people_and_places()
  tx = saved_state.fake_tx("ann", Moment.epoch())
  var last_reported = Map<(ResidentId, Date), Int>()  // the revision of each day's latest move
  for (step, unread) in steps {
    read_revision = max(state.revision - unread, 0)
    plan = planning.plan(state, proposal_for(step), read_revision, state.revision)
    if plan.statements.is_empty() { continue }
    :recorded(revision) = record(edit state, tx, plan, read_revision) else continue
    for resident, statements in plan.statements {
      [statement] = statements else panic("these edits have one period")
      if statement.kind is :move { last_reported[(resident, statement.period.from)] = revision }
      before = timeline_at(state, resident, revision - 1)
      after = timeline_at(state, resident, revision)
      for day in 0..day_count {
        date = date_of(day)
        had_move = before.moves.any(move => move.on == date)
        has_move = after.moves.any(move => move.on == date)
        reported_at = last_reported.get((resident, date)) else 0
        if had_move and reported_at > read_revision { expect has_move }

        // A move on a day that the edit doesn't cover only goes if it's been given an earlier date.
        eve = date_of(day - 1)
        if had_move and not statement.period.covers(date) {
          expect has_move or after.home_on(eve) != before.home_on(eve)
        }

        if has_move and not had_move {
          expect reported_at == revision or after.home_on(date) != after.home_on(eve)
        }
      }
    }
  }
}

test "one revision can say two things about a resident, and either may be disputed" {
  var state = with_people_and_places()
  tx = saved_state.fake_tx("ann", Moment.epoch())
  early = Statement {
    kind: :correction,
    period: Period { from: date_of(0), until: date_of(2) },
    home: "elm",
  }

  late = Statement { kind: :move, period: Period { from: date_of(3), until: none }, home: "oak" }
  var both = Plan.of("mia", early)
  both.statements["mia"] = [early, late]
  expect record(edit state, tx, both, 0) == :recorded(1)
  expect timeline_at(state, "mia", 0).moves.is_empty()
  expect timeline_at(state, "mia", 1).stays().map(stay => stay.period)
    == [early.period, late.period]

  changed = each(early, late)
  expect record(edit state, tx, Plan.of("mia", Statement { ..changed, home: "ash" }), 1)
    == :recorded(2)
  expect record(edit state, tx, both, 1)
    == :disputed([Dispute { resident: "mia", revision: 2, period: changed.period }])
}

test "a new register takes any date, but only once" {
  var state = State {}
  first = each(Moment.epoch(), Moment.from_seconds(4_000_000_000))
  close_past_days(edit state, first)
  close_past_days(edit state, first + 24h * 32)
  expect state.today == time.date(first)
}
