// These tests break each rule in `State.rules` on purpose. The routes never do, so nothing else
// would notice if a rule were weakened or removed.
import time { Date }
import ./access { clerk_role, registrar_role }
import ./name_corrections
import ./period { Period }
import ./plan { Plan }
import ./proposal { Correction, HouseholdMove }
import ./recording

const ever_since = Period { from: Date { year: 2020, month: 1, day: 1 }, until: none }
const at_elm = Statement { kind: :move, period: ever_since, home: "elm" }
const now = Moment.from_seconds(1_800_000_000)

const to_elm = Version {
  id: 1,
  move: HouseholdMove { leaving: "oak", on: ever_since.from, to: "elm", staying: [] },
  taken: ["mia"],
}

const open_case = Case {
  opened_at: now,
  clerk: "bo",
  read_revision: 0,
  proposal: :correction(Correction {
    resident: "mia",
    from: ever_since.from,
    until: none,
    address: none,
  }),
  disputes: [],
}

const decided_case = Case {
  ..open_case,
  ruling: Ruling { at: now, registrar: "rita", reason: "No.", revision: none },
}

fn accepted_at(revision: Int) -> Case {
  Case { ..open_case, ruling: Ruling { at: now, registrar: "ann", reason: "Yes.", revision } }
}

fn record_move(edit state: State, case: Text? = none, by: Str = "ann") {
  tx = saved_state.fake_tx(by, now)
  plan = Plan { ..Plan.of("mia", at_elm), version: to_elm }
  _ = recording.record(edit state, tx, plan, state.revision, case)
}

// Returns the first rule that Ann breaks by this change to a register that has one revision and two
// cases. The tests name it, so that one rule can't hide the loss of another.
fn broken_by(change: fn(edit State), role: Int = registrar_role, at: Moment = now) -> Text? {
  var before = State {}
  before.residents.insert("mia", Resident { name: "Mia" })
  before.addresses.insert("elm", Address { municipality: "Northby", line: "Elm" })
  before.cases.insert("open", open_case)
  before.cases.insert("decided", decided_case)
  record_move(edit before)
  before.former_names.insert(("mia", 1), "Mai")

  var after = copy before, tx = saved_state.fake_tx("ann", at, role)
  change(edit after)
  saved_state.run_rules(before, after, edit tx)
  tx.broken_rule.map(rule => "{rule.text()}")
}

test "no resident is removed, and no address changes" {
  rule = "no resident is removed, and no address changes"
  oak = Address { municipality: "Northby", line: "Oak" }
  expect broken_by(state => state.residents.remove("mia")) == rule
  expect broken_by(state => state.addresses.put("elm", oak)) == rule
  expect broken_by(state => state.addresses.remove("elm")) == rule
}

test "no address is registered twice" {
  rule = "no address is registered twice"
  at = Address { municipality: "Northby", line: "Fir" }
  expect broken_by(state => state.addresses.insert("fir", at)) is none
  expect broken_by(state => state.addresses.insert("twin", Address { ..at, line: "ELM" })) == rule
  expect rule == broken_by(state => {
    state.addresses.insert("fir", at)
    state.addresses.insert("twin", Address { ..at, line: "Fır" })
  })
}

fn correct_name(edit state: State) {
  name_corrections.correct(
    edit state,
    saved_state.fake_tx("ann", now),
    "mia",
    was: "Mia",
    name: "Pia",
  )
}

test "a name changes only by a revision that keeps the old one" {
  rule = "a name changes only by a revision that keeps the old one"
  expect broken_by(state => correct_name(edit state), clerk_role) is none
  expect broken_by(state => state.residents.put("mia", Resident { name: "Pia" })) == rule
  expect broken_by(state => state.former_names.remove(("mia", 1))) == rule
  expect broken_by(state => state.former_names.put(("mia", each(0..=2)), "Mia")) == rule
  expect rule == broken_by(state => {
    correct_name(edit state)
    state.former_names.remove(("mia", 2))
  })

  expect rule == broken_by(state => {
    record_move(edit state)
    state.former_names.insert(("mia", 2), "Pia")
  })
}

test "a past revision never changes" {
  rule = "a past revision never changes"
  abroad = Statement { ..at_elm, home: none }
  expect broken_by(state => record_move(edit state), clerk_role) is none
  expect broken_by(state => state.statements.remove(("mia", 1, 0))) == rule
  expect broken_by(state => state.statements.put(("mia", 1, 0), abroad)) == rule
  expect broken_by(state => state.statements.insert(("leo", 1, 0), at_elm)) == rule
  expect broken_by(state => state.statements.insert(("leo", 2, 0), at_elm)) == rule
  expect broken_by(state => state.statements.insert(("mia", 1, 1), abroad)) == rule
  expect broken_by(state => state.versions.remove(1)) == rule
  expect broken_by(state => state.versions.put(1, Version { ..to_elm, taken: [] })) == rule
  expect broken_by(state => state.versions.insert(each(0, 2), to_elm)) == rule
  expect broken_by(state => state.revisions.remove(1)) == rule
  expect broken_by(state => state.revision = 0) == rule
}

test "a case is decided once, by a registrar" {
  rule = "a case is decided once, by a registrar"
  expect broken_by(state => state.cases.put("open", decided_case)) is none
  expect broken_by(state => state.cases.put("open", decided_case), clerk_role) == rule
  expect broken_by(state => state.cases.put("open", Case { ..decided_case, clerk: "ann" })) == rule
  expect broken_by(state => state.cases.put("decided", open_case)) == rule
  expect broken_by(state => state.cases.insert("new", decided_case)) == rule
  expect broken_by(state => state.cases.remove("open")) == rule
}

test "a closed day gets no new revision" {
  rule = "a closed day gets no new revision"
  yesterday = time.date(now - 24h)
  expect broken_by(state => state.today = yesterday) == rule
  expect rule == broken_by(state => {
    state.revision = 2
    state.revisions.insert(2, Revision { day: yesterday, at: now, by: "ann", case: none })
  })
}

test "no day is closed by an unconfirmed jump" {
  rule = "no day is closed by an unconfirmed jump"
  (near, far) = (now + 24h * 31, now + 24h * 32)
  expect broken_by(state => state.today = time.date(near), at: near) is none
  expect broken_by(state => state.today = time.date(near)) == rule
  expect broken_by(state => state.today = time.date(far), at: far) == rule
  for confirmed in [near, far] {
    broken = broken_by(at: far, change: state => {
      state.today = time.date(far)
      state.confirmed_date = time.date(confirmed)
    })

    expect broken == if confirmed == far { none } else { some(rule) }
  }
}

test "no edit or ruling is saved while the clock is ahead" {
  rule = "no edit or ruling is saved while the clock is ahead"
  far = now + 24h * 32
  expect broken_by(state => state.residents.insert("pia", Resident { name: "Pia" }), at: far)
    is none
  expect broken_by(state => record_move(edit state), clerk_role, far) == rule
  expect broken_by(state => correct_name(edit state), clerk_role, far) == rule
  expect broken_by(state => state.cases.insert("new", open_case), at: far) == rule
  expect broken_by(state => state.cases.put("open", decided_case), at: far) == rule
}

// Records the open case's edit as revision 2.
fn accept(edit state: State) {
  record_move(edit state, case: "open")
  state.cases.put("open", accepted_at(2))
}

test "only a clerk's edit or an accepted case adds a revision" {
  rule = "only a clerk's edit or an accepted case adds a revision"
  expect broken_by(state => accept(edit state)) is none
  for role in [0, registrar_role, 3] {
    expect broken_by(state => record_move(edit state), role) == rule
    expect broken_by(state => correct_name(edit state), role) == rule
  }

  for case in ["open", "decided", "unknown"] {
    expect broken_by(state => record_move(edit state, case)) == rule
  }

  expect broken_by(state => record_move(edit state, by: "bo"), clerk_role) == rule
  expect rule == broken_by(state => {
    accept(edit state)
    record_move(edit state, case: "open")
  })

  expect rule == broken_by(state => {
    state.revision = 2
    state.statements.insert(("mia", 2, 0), at_elm)
  })
}

test "an accepted case has a revision of its own" {
  rule = "an accepted case has a revision of its own"
  expect broken_by(state => state.cases.put("open", accepted_at(each(1, 2)))) == rule
}
