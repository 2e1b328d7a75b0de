// Works out whom an edit concerns, and which days it covers for each of them.
import error
import time { Date }
import ./period { Period }
import ./proposal { Correction, Move, Proposal }
import ./register { Plan }
import ./state { State }
import ./timeline { AddressId, Statement, Timeline }

// Fails with a 4xx if the edit names something that isn't in the register.
pub fn plan(state: State, proposal: Proposal, read_revision: Int) -> Plan {
  register.check_revision(state, "read_revision", read_revision)
  match proposal {
    :correction(correction) => plan_correction(state, correction)
    :move(move) => plan_move(state, move, read_revision)
  }
}

fn plan_correction(state: State, correction: Correction) -> Plan {
  if not state.residents.has(correction.resident) { fail error.not_found() }
  check_address(state, "address", correction.address)
  period = Period { from: correction.from, until: correction.until }
  statement = Statement { kind: :correction, period, home: correction.address }
  Map.of_pairs([(correction.resident, statement)])
}

fn plan_move(state: State, move: Move, read_revision: Int) -> Plan {
  if not state.residents.has(move.resident) { fail error.not_found() }
  check_address(state, "to", move.to)
  beliefs = beliefs_about(state, move.resident, read_revision)
  Map.of_pairs([(move.resident, beliefs.move(move.on, move.to))])
}

// One resident's timeline as the clerk read it, and as it is now.
data Beliefs { as_read: Timeline, now: Timeline }

fn beliefs_about(state: State, resident: Str, read_revision: Int) -> Beliefs {
  Beliefs {
    as_read: register.timeline_at(state, resident, read_revision),
    now: register.timeline_at(state, resident, state.revision),
  }
}

// A move stops at the next one. That includes one that the clerk read and that has since been
// corrected away, because the clerk meant to say nothing about the days beyond it.
fn Beliefs.move(self, on: Date, to: AddressId?) -> Statement {
  period = @now.until_next_move(on).overlap(@as_read.until_next_move(on))
    else panic("both periods begin on the same day")
  Statement { kind: :move, period, home: to }
}

fn check_address(state: State, field: Str, home: AddressId?) {
  if home is some(address) and not state.addresses.has(address) {
    fail error.with_field(error.bad_request("isn't a registered address"), field)
  }
}
