// These tests break each rule in `State.rules` on purpose. The routes never do, so nothing else
// would notice if a rule were weakened or removed.
import time { Date }
import ./period { Period }
import ./proposal { Correction }
import ./register

const ever_since = Period { from: Date { year: 2020, month: 1, day: 1 }, until: none }
const at_elm = Statement { kind: :move, period: ever_since, home: "elm" }
const now = Moment.from_seconds(1_800_000_000)

const open_case = Case {
  opened_at: now,
  clerk: "bo",
  read_revision: 0,
  proposal: :correction(Correction {
    resident: "mia",
    from: ever_since.from,
    until: none,
    address: none,
  }),
  disputes: [],
}

const decided_case = Case {
  ..open_case,
  ruling: Ruling { at: now, registrar: "rita", reason: "No.", revision: none },
}

fn record_move(edit state: State) {
  tx = saved_state.fake_tx("ann", now)
  _ = register.record(edit state, tx, Map.of_pairs([("mia", at_elm)]), state.revision)
}

// Returns whether the rules allow this change to a register that has one revision and two cases.
fn is_allowed(change: fn(edit State), role: Int = access.registrar_role) -> Bool {
  var before = State {}
  before.residents.insert("mia", Resident { name: "Mia" })
  before.addresses.insert("elm", Address { municipality: "Northby", line: "Elm" })
  before.cases.insert("open", open_case)
  before.cases.insert("decided", decided_case)
  record_move(edit before)

  var after = copy before, tx = saved_state.fake_tx("ann", now, role)
  change(edit after)
  saved_state.run_rules(before, after, edit tx)
  tx.broken_rule is none
}

test "what's registered stays as it is" {
  expect not is_allowed(state => state.residents.put("mia", Resident { name: "Pia" }))
  expect not is_allowed(state => state.addresses.remove("elm"))
}

test "a past revision never changes" {
  expect is_allowed(state => record_move(edit state))
  expect not is_allowed(state => state.statements.remove(("mia", 1)))
  expect not is_allowed(state => state.statements.put(("mia", 1), Statement {
    ..at_elm,
    home: none,
  }))

  expect not is_allowed(state => state.statements.insert(("leo", 1), at_elm))
  expect not is_allowed(state => state.statements.insert(("leo", 2), at_elm))
  expect not is_allowed(state => state.revisions.remove(1))
  expect not is_allowed(state => state.revision = 0)
}

test "a case is decided once, by a registrar" {
  expect is_allowed(state => state.cases.put("open", decided_case))
  expect not is_allowed(state => state.cases.put("open", decided_case), role: access.clerk_role)
  expect not is_allowed(state => state.cases.put("open", Case { ..decided_case, clerk: "ann" }))
  expect not is_allowed(state => state.cases.put("decided", open_case))
  expect not is_allowed(state => state.cases.insert("new", decided_case))
  expect not is_allowed(state => state.cases.remove("open"))
}

test "a closed day gets no new revision" {
  yesterday = time.date(now - 24h)
  expect not is_allowed(state => state.today = yesterday)
  expect not is_allowed(state => {
    state.revision = 2
    state.revisions.insert(2, Revision { day: yesterday, at: now, by: "ann", case: none })
  })
}
