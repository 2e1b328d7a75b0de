// Works out whom an edit concerns, and which days it covers for each of them.
import error
import ./period { Period }
import ./proposal { Correction, Proposal }
import ./register { Plan }
import ./state { State }
import ./timeline { AddressId, Statement }

// Fails with a 4xx if the edit names something that isn't in the register.
pub fn plan(state: State, proposal: Proposal, read_revision: Int) -> Plan {
  register.check_revision(state, "read_revision", read_revision)
  match proposal {
    :correction(correction) => plan_correction(state, correction)
  }
}

fn plan_correction(state: State, correction: Correction) -> Plan {
  if not state.residents.has(correction.resident) { fail error.not_found() }
  check_address(state, "address", correction.address)
  period = Period { from: correction.from, until: correction.until }
  statement = Statement { kind: :correction, period, home: correction.address }
  Map.of_pairs([(correction.resident, statement)])
}

fn check_address(state: State, field: Str, home: AddressId?) {
  if home is some(address) and not state.addresses.has(address) {
    fail error.with_field(error.bad_request("isn't a registered address"), field)
  }
}
