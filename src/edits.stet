// The routes by which clerks change residents' histories.
import error
import json { Json }
import time { Date }
import server/http { Created, Reply, Request, Response }
import server/verbs { Verbs }
import ./access { Clerk }
import ./period { Period }
import ./register
import ./state { database }
import ./timeline { AddressId, Statement }

pub fn add_routes(edit router: http.Router<Text>) {
  router.write("POST /residents/:id/corrections", correct)
}

// A null says "for ever" or "no address", which a forgotten field mustn't be taken for.
fn sent<T>(field: Str, take value: T??) -> T? {
  error.check_field(field, value, "is needed, though it may be null")
}

data NewCorrection is Json { from: Date, until: Date??, address: AddressId??, read_revision: Int }
data Recorded is Json { revision: Int }

fn correct(clerk: Clerk, request: Request, id: Str, new: NewCorrection) -> Response {
  until = sent("until", new.until)
  if until is some(end) and end <= new.from {
    fail error.with_field(error.bad_request("must be later than from"), "until")
  }

  period = Period { from: new.from, until }
  statement = Statement { kind: :correction, period, home: sent("address", new.address) }
  database.write(request, clerk.caller, (state, tx) => {
    register.check_revision(state, "read_revision", new.read_revision)
    if not state.residents.has(id) { fail error.not_found() }
    if statement.home is some(address) and not state.addresses.has(address) {
      fail error.with_field(error.bad_request("isn't registered"), "address")
    }

    if new.read_revision != state.revision { fail error.conflict(code: "stale_revision") }
    Created(Recorded { revision: register.record(edit state, tx, Map.of_pairs([(id, statement)])) })
      .respond()
  })
}
