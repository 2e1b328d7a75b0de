// Works out whom an edit concerns, and which days it covers for each of them.
import error
import time { Date }
import ./period { Period }
import ./proposal { Correction, HouseholdMove, Move, Proposal }
import ./register { Plan }
import ./state { State }
import ./timeline { AddressId, Statement, Timeline }

// Fails with a 4xx if the edit names something that isn't in the register.
pub fn plan(state: State, proposal: Proposal, read_revision: Int) -> Plan {
  register.check_revision(state, "read_revision", read_revision)
  match proposal {
    :correction(correction) => plan_correction(state, correction)
    :move(move) => plan_move(state, move, read_revision)
    :household_move(move) => plan_household_move(state, move, read_revision)
  }
}

fn plan_correction(state: State, correction: Correction) -> Plan {
  if not state.residents.has(correction.resident) { fail error.not_found() }
  check_address(state, "address", correction.address)
  period = Period { from: correction.from, until: correction.until }
  statement = Statement { kind: :correction, period, home: correction.address }
  Map.of_pairs([(correction.resident, statement)])
}

fn plan_move(state: State, move: Move, read_revision: Int) -> Plan {
  if not state.residents.has(move.resident) { fail error.not_found() }
  check_address(state, "to", move.to)
  beliefs = beliefs_about(state, move.resident, read_revision)
  Map.of_pairs([(move.resident, beliefs.move(move.on, move.to))])
}

fn plan_household_move(state: State, move: HouseholdMove, read_revision: Int) -> Plan {
  if not state.addresses.has(move.leaving) { fail error.not_found() }
  check_address(state, "to", move.to)
  if not move.staying.all(resident => state.residents.has(resident)) {
    fail error.with_field(error.bad_request("has someone who isn't registered"), "staying")
  }

  moves = members_moves(state, move, read_revision, members_at: state.revision)
  if not moves.is_empty() { return moves }

  // Unread edits may have taken the whole household somewhere else. The move is then about the
  // people that the clerk saw there, so that the contradiction reaches a registrar.
  members_moves(state, move, read_revision, members_at: read_revision)
}

// The members are those who lived there the day before, which leaves out the next tenants.
fn members_moves(state: State, move: HouseholdMove, read_revision: Int, members_at: Int) -> Plan {
  var moves: Plan = Map()
  eve = move.on.plus_days(-1) else return moves
  staying = Set.of(move.staying)
  for member in register.occupants(state, move.leaving, eve, members_at) {
    beliefs = beliefs_about(state, member, read_revision)
    if staying.has(member) or beliefs.agree_on_absence(move.leaving, move.on) { continue }
    moves[member] = beliefs.move(move.on, move.to)
  }

  moves
}

// One resident's timeline as the clerk read it, and as it is now.
data Beliefs { as_read: Timeline, now: Timeline }

fn beliefs_about(state: State, resident: Str, read_revision: Int) -> Beliefs {
  Beliefs {
    as_read: register.timeline_at(state, resident, read_revision),
    now: register.timeline_at(state, resident, state.revision),
  }
}

// A member who goes elsewhere on the day of a household's move is left out, but only if the clerk
// knew. Otherwise the two moves may contradict each other.
fn Beliefs.agree_on_absence(self, address: Str, day: Date) -> Bool {
  @as_read.home_on(day) != address and @now.home_on(day) != address
}

// A move stops at the next one. That includes one that the clerk read and that has since been
// corrected away, because the clerk meant to say nothing about the days beyond it.
fn Beliefs.move(self, on: Date, to: AddressId?) -> Statement {
  claim result.period.from == on and result.home == to

  // It never covers the day of a later move, or any day after that.
  claim every later in @now.moves {
    if on < later.on { not result.period.ends_after(later.on) }
  }

  // Nothing else cuts it short.
  claim if result.period.until is some(end) {
    @now.moves.any(next => next.on == end) or @as_read.moves.any(next => next.on == end)
  }

  period = @now.until_next_move(on).overlap(@as_read.until_next_move(on))
    else panic("both periods begin on the same day")
  Statement { kind: :move, period, home: to }
}

fn check_address(state: State, field: Str, home: AddressId?) {
  if home is some(address) and not state.addresses.has(address) {
    fail error.with_field(error.bad_request("isn't a registered address"), field)
  }
}
