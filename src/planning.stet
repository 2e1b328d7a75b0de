// Works out whom an edit concerns, and which days it covers for each of them.
part beliefs, undoing, terms/planning, terms/undoing, proofs/planning, proofs/undoing

import error
import time { Date }
import ./move_versions
import ./period { Period }
import ./plan { Plan }
import ./proposal { Amendment, Correction, HouseholdMove, Move, Proposal }
import ./recording
import ./register
import ./state { ResidentId, State, StatementKey, Version }
import ./terms/meaning { lived_at, lives_at, moved_on, was_believed }
import ./timeline { AddressId, Kind, RecordedMove, Statement, Timeline }
import ./unread

// What the edit would say if it were recorded right after `revision`. Fails with a 4xx if it names
// something that isn't in the register, or if it's outdated.
pub fn plan(state: State, proposal: Proposal, read_revision: Int, revision: Int) -> Plan {
  claim succeeds
    == (0 <= read_revision <= state.revision
      and is_registered(state, proposal)
      and not is_outdated(state, proposal, read_revision))
  claim if succeeds {
    is_plan_for(result, state, proposal, read_revision, revision)
  }

  register.check_revision(state, "read_revision", read_revision)
  match proposal {
    :correction(correction) => plan_correction(state, correction, read_revision, revision)
    :move(move) => plan_move(state, move, read_revision, revision)
    :household_move(move) => plan_household_move(state, move, read_revision, revision)
    :withdrawal(withdrawal) =>
      plan_withdrawal(state, withdrawal.household_move, read_revision, revision)
    :amendment(amendment) => plan_amendment(state, amendment, read_revision, revision)
  }
}

fn plan_correction(
  state: State,
  correction: Correction,
  read_revision: Int,
  revision: Int,
) -> Plan {
  if not state.residents.has(correction.resident) { fail error.not_found() }
  check_address(state, "address", correction.address)
  period = Period { from: correction.from, until: correction.until }
  kept = moves_kept_by(correction, state, read_revision, revision)
  Plan.of(correction.resident, Statement(:correction, period, correction.address, kept))
}

fn moves_kept_by(
  correction: Correction,
  state: State,
  read_revision: Int,
  revision: Int,
) -> List<Date> {
  claim every day: Date {
    result.has(day) == keeps_move_on(correction, state, day, read_revision, revision)
  }

  unread_moves = unread.moves(state, correction.resident, read_revision, revision)
  believed = register.timeline_at(state, correction.resident, revision)
  days = believed.moves.map(move => move.on)
  prove every day: Date { days.has(day) == believed.has_move_on(day) }
  prove every day: Date {
    agrees_on(correction, state, day, revision) == (believed.home_on(day) == correction.address)
  } by {
    if believed.home_on(day) is some(address) {
      prove lived_at(state, correction.resident, address, day, revision)
    }

    if correction.address is some(address) {
      prove lived_at(state, correction.resident, address, day, revision)
        == (believed.home_on(day) == address)
    }
  }

  days.filter(day => {
    is_unread = correction.from <= day <= (correction.until else day)
      and unread_moves.has(day)
      and believed.home_on(day) == correction.address
    follows_confirmed_day = correction.until == day
      and day.plus_days(-1) is some(last)
      and believed.home_on(last) == correction.address
    is_unread or follows_confirmed_day
  })
}

fn plan_move(state: State, move: Move, read_revision: Int, revision: Int) -> Plan {
  if not state.residents.has(move.resident) { fail error.not_found() }
  check_address(state, "to", move.to)
  beliefs = beliefs_about(state, move.resident, read_revision, revision)
  Plan.of(move.resident, beliefs.move(move.on, move.to))
}

fn plan_household_move(
  state: State,
  move: HouseholdMove,
  read_revision: Int,
  revision: Int,
) -> Plan {
  check_household_move(state, move)
  statements = members_moves(state, move, read_revision, revision)
  version = Version { id: revision + 1, move, taken: statements.keys() }
  Plan { statements, version }
}

fn members_moves(
  state: State,
  move: HouseholdMove,
  read_revision: Int,
  revision: Int,
) -> Map<ResidentId, List<Statement>> {
  claim every resident: ResidentId {
    result.has(resident) == is_taken(state, resident, move, read_revision, revision)
  }

  claim every resident, statements in result {
    statements is [statement]
      and is_move(statement, state, resident, move.on, move.to, read_revision, revision)
  }

  var moves = Map<ResidentId, List<Statement>>()
  staying = Set.of(move.staying)
  candidates = register.ever_at(state, move.leaving)
  for done, candidate in candidates {
    invariant every resident: ResidentId {
      moves.has(resident)
        == (candidates[..done].has(resident)
          and is_taken(state, resident, move, read_revision, revision))
    }

    invariant every resident, statements in moves {
      statements is [statement]
        and is_move(statement, state, resident, move.on, move.to, read_revision, revision)
    }

    if staying.has(candidate) { continue }
    beliefs = beliefs_about(state, candidate, read_revision, revision)
    if beliefs.is_taken_by(move) { moves[candidate] = [beliefs.move(move.on, move.to)] }
  }

  moves
}

fn check_household_move(state: State, move: HouseholdMove) {
  if not state.addresses.has(move.leaving) { fail error.not_found() }
  check_address(state, "to", move.to)
  if not move.staying.all(resident => state.residents.has(resident)) {
    fail error.with_field(error.bad_request("has someone who isn't registered"), "staying")
  }
}

fn check_address(state: State, field: Str, home: AddressId?) {
  if home is some(address) and not state.addresses.has(address) {
    fail error.with_field(error.bad_request("isn't a registered address"), field)
  }
}
