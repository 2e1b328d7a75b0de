// The routes by which clerks change residents' histories.
import error
import json { Json }
import time { Date }
import server/http { Accepted, Created, Reply, Request, Response }
import server/saved_state { Tx }
import server/verbs { Verbs }
import ./access { Clerk }
import ./clock
import ./planning
import ./proposal { Amendment, Correction, HouseholdMove, Move, Proposal, Withdrawal }
import ./recording
import ./state { Case, database, ResidentId, State }
import ./timeline { AddressId }
import ./views { Covered }

pub fn add_routes(edit router: http.Router<Text>) {
  router.write("POST /residents/:id/corrections", correct)
  router.write("POST /residents/:id/moves", move_resident)
  router.write("POST /addresses/:id/household-moves", move_household)
  router.write("POST /household-moves/:id/withdrawal", withdraw)
  router.write("POST /household-moves/:id/amendments", amend)
}

// A null says "for ever" or "no address", which a forgotten field mustn't be taken for.
fn sent<T>(field: Str, take value: T??) -> T? {
  error.check_field(field, value, "is needed, though it may be null")
}

data NewCorrection is Json { from: Date, until: Date??, address: AddressId??, read_revision: Int }

fn correct(clerk: Clerk, request: Request, id: Str, new: NewCorrection) -> Response {
  until = sent("until", new.until)
  if until is some(end) and end <= new.from {
    fail error.with_field(error.bad_request("must be later than from"), "until")
  }

  correction = Correction {
    resident: id,
    from: new.from,
    until,
    address: sent("address", new.address),
  }

  submit(clerk, request, :correction(correction), new.read_revision)
}

data NewMove is Json { on: Date, to: AddressId??, read_revision: Int }

fn move_resident(clerk: Clerk, request: Request, id: Str, new: NewMove) -> Response {
  move = Move { resident: id, on: new.on, to: sent("to", new.to) }
  submit(clerk, request, :move(move), new.read_revision)
}

data NewHouseholdMove is Json {
  on: Date,
  to: AddressId??,
  staying: List<ResidentId> = [],
  read_revision: Int,
}

fn move_household(clerk: Clerk, request: Request, id: Str, new: NewHouseholdMove) -> Response {
  to = sent("to", new.to)
  if to == id {
    fail error.with_field(error.bad_request("must be another address"), "to")
  }

  move = HouseholdMove { leaving: id, on: new.on, to, staying: new.staying }
  submit(clerk, request, :household_move(move), new.read_revision)
}

data NewWithdrawal is Json { read_revision: Int }

fn withdraw(clerk: Clerk, request: Request, id: Int, new: NewWithdrawal) -> Response {
  submit(clerk, request, :withdrawal(Withdrawal { household_move: id }), new.read_revision)
}

// `staying` has no default here, since a forgotten one would take the lodgers along.
data NewAmendment is Json {
  on: Date,
  to: AddressId??,
  staying: List<ResidentId>,
  read_revision: Int,
}

fn amend(clerk: Clerk, request: Request, id: Int, new: NewAmendment) -> Response {
  amendment = Amendment {
    household_move: id,
    on: new.on,
    to: sent("to", new.to),
    staying: new.staying,
  }

  submit(clerk, request, :amendment(amendment), new.read_revision)
}

data Recorded is Json { revision: Int, covers: List<Covered> }
data Referred is Json { case: Text }

fn submit(clerk: Clerk, request: Request, proposal: Proposal, read_revision: Int) -> Response {
  database.write(request, clerk.caller, (state, tx) => {
    access.check_clerk(tx.role)  // The proof of `State.rules` sees only this change.
    response = record_or_refer(edit state, edit tx, proposal, read_revision)
    clock.check_not_ahead(state, tx.now)
    response
  })
}

// Records the edit, or else opens a case about it.
fn record_or_refer(
  edit state: State,
  edit tx: Tx,
  proposal: Proposal,
  read_revision: Int,
) -> Response {
  claim before recording.record(current, _, planned, checked_from, _) {
    checked_from == read_revision
      and not planning.is_outdated(current, proposal, read_revision)
      and planning.is_plan_for(planned, current, proposal, read_revision, current.revision)
  }

  // It neither refuses nor refers an edit for a reason of its own.
  claim if fails {
    planning.plan failed _ or recording.record failed _
  } else {
    recording.record returned _
  }

  // No edit is acknowledged and then dropped.
  claim if succeeds and not recording.record returned :recorded(_) {
    any key: Text {
      (old state).cases.row(key) is none
        and state.cases.row(key) is some(opened)
        and opened.proposal == proposal
        and opened.read_revision == read_revision
    }
  }

  plan = planning.plan(state, proposal, read_revision, state.revision)
  match recording.record(edit state, tx, plan, read_revision) {
    :recorded(revision) => Created(Recorded { revision, covers: views.covered_by(plan) }).respond()
    :disputed(disputes) => {
      id = tx.new_id()
      case = Case { opened_at: tx.now, clerk: tx.user_id, read_revision, proposal, disputes }
      state.cases.insert(id, case)
      Accepted(Referred { case: id }).respond()
    }
  }
}
