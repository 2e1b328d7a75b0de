// Takes the model's steps on a plain State, which is much quicker than sending them to a server.
import ./model { Day, Person, Place, Step, Unread, date_of }
import ./proposal { Amendment, Correction, HouseholdMove, Move, Proposal, Withdrawal }
import ./state { Address, Resident, State }

pub fn id_of(place: Place?) -> Text? { place.map(it => "{it.name}") }

// `household_move` is the id of the one that the step undoes, if it does.
pub fn proposal_for(step: Step, household_move: Int) -> Proposal {
  match step {
    :correct(person, a, b, home) => :correction(Correction {
      resident: person.name,
      from: date_of(min(a, b)),
      until: Day.of(max(a, b) + 1).map(end => date_of(end)),
      address: id_of(home),
    })
    :move(person, day, home) =>
      :move(Move { resident: person.name, on: date_of(day), to: id_of(home) })
    :move_household(place, day, home, staying) => :household_move(HouseholdMove {
      leaving: place.name,
      on: date_of(day),
      to: id_of(home),
      staying: if staying is some(person) { [person.name] } else { [] },
    })
    :withdraw(_) => :withdrawal(Withdrawal { household_move })
    :amend(_, day, home, staying) => :amendment(Amendment {
      household_move,
      on: date_of(day),
      to: id_of(home),
      staying: if staying is some(person) { [person.name] } else { [] },
    })
  }
}

pub fn with_people_and_places() -> State {
  var state = State {}
  for person in Person.all {
    state.residents.insert(person.name, Resident { name: person.name })
  }

  for place in Place.all {
    state.addresses.insert(place.name, Address { municipality: "Northby", line: place.name })
  }

  state
}

// Few generated steps would find a household to move, and so have a move to undo.
pub const moved_together: List<(Step, Unread)> = [
  (:move(:mia, 0, :elm), 0),
  (:move(:leo, 0, :elm), 0),
  (:move_household(:elm, 3, :oak, staying: none), 0),
]
