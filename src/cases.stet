// Edits that contradict others, and so wait for a registrar.
import error
import json { Json }
import time { Date }
import server/http { Request, Response, SignedIn }
import server/saved_state { Tx }
import server/verbs { Verbs }
import ./access { Registrar }
import ./clock
import ./disputes { disputes_with }
import ./pages { Page, PageSize }
import ./plan { Plan }
import ./planning
import ./proposal { Proposal }
import ./queries { check_fields, fields }
import ./recording
import ./register
import ./state { Case, database, ResidentId, Ruling, State, Status }
import ./views { Covered }

pub fn add_routes(edit router: http.Router<Text>) {
  router.read("GET /cases", list)
  router.read("GET /cases/:id", show)
  router.write("POST /cases/:id/ruling", decide)
}

// The edit is planned afresh, so that it stops at a move that was recorded while the case waited.
fn plan_of(state: State, case: Case, revision: Int) -> Plan {
  planning.plan(state, case.proposal, case.read_revision, revision)
}

data DisputeView { resident: ResidentId, revision: Int, from: Date, until: Date? }
DisputeView is Json { writes_null = true }

data CaseView is Json {
  id: Text,
  status: Status,
  opened_at: Moment,
  clerk: Text,
  read_revision: Int,
  proposal: Proposal,
  disputes: List<DisputeView>,
  would_cover: List<Covered>?,  // what accepting an open case would record
  ruling: Ruling?,
  revision: Int,  // the register's latest, for the registrar to send back
}

fn view(state: State, id: Str, case: Case) -> CaseView {
  // A registrar who has read an open case may overwrite everything up to its `revision`, so it has
  // to show the disputes that have come up while it waited too.
  plan: Plan? = if case.ruling is not none {
    none
  } else if planning.is_outdated(state, case.proposal, case.read_revision) {
    Plan { statements: Map() }
  } else {
    plan_of(state, case, state.revision)
  }

  disputes = plan.map(it => disputes_with(state, it, case.read_revision)) else case.disputes

  CaseView {
    id,
    status: case.status(),
    opened_at: case.opened_at,
    clerk: case.clerk,
    read_revision: case.read_revision,
    proposal: case.proposal,
    disputes: disputes.map(dispute => DisputeView {
      resident: dispute.resident,
      revision: dispute.revision,
      from: dispute.period.from,
      until: dispute.period.until,
    }),
    would_cover: plan.map(it => views.covered_by(it)),
    ruling: case.ruling,
    revision: state.revision,
  }
}

fn show(_: SignedIn<Text>, request: Request, id: Str) -> CaseView {
  check_fields(request, [])
  database.read(request, state => view(state, id, error.found(state.cases.get(id))))
}

data Wanted is http.Query {
  status: Status = :open,
  cursor: Text = "",
  limit: PageSize = pages.usual_size,
}

data Summary is Json { id: Text, opened_at: Moment, clerk: Text, proposal: Proposal }

fn list(_: SignedIn<Text>, request: Request, wanted: Wanted) -> Page<Summary> {
  check_fields(request, fields<Wanted>)
  database.read(request, state => {
    rows = state.cases.all_with_key(it => it.status, wanted.status.name)
    pages.of(rows.page(wanted.cursor, wanted.limit, (id, case) => {
      Summary { id, opened_at: case.opened_at, clerk: case.clerk, proposal: case.proposal }
    }))
  })
}

type Decision = accept | reject
type Reason = Text where not it.is_blank(), "can't be blank"
data NewRuling is Json { decision: Decision, reason: Reason, read_revision: Int }

fn decide(registrar: Registrar, request: Request, id: Str, new: NewRuling) -> Response {
  database.write(request, registrar.caller, (state, tx) => {
    access.check_registrar(tx.role)  // The proof of `State.rules` sees only this change.
    var case = error.found(state.cases.get(id))
    register.check_revision(state, "read_revision", new.read_revision)
    if case.ruling is not none {
      fail error.conflict("This case has been decided.", code: "already_decided")
    }

    revision = match new.decision {
      :accept => some(accept(edit state, tx, id, case, new.read_revision))
      :reject => none
    }

    case.ruling = Ruling { at: tx.now, registrar: tx.user_id, reason: new.reason, revision }
    state.cases.put(id, case)
    clock.check_not_ahead(state, tx.now)
    http.json_of(200, view(state, id, case))
  })
}

// The edit may overwrite whatever the registrar has read.
fn accept(edit state: State, tx: Tx, id: Str, case: Case, read_by_registrar: Int) -> Int {
  claim before recording.record(current, _, planned, checked_from, _) {
    checked_from == read_by_registrar
      and not planning.is_outdated(current, case.proposal, case.read_revision)
      and planning.is_plan_for(
        planned, current, case.proposal, case.read_revision, current.revision,
      )
  }

  // It's about nobody, and gives no home on any day, that the case didn't show its registrar.
  claim before recording.record(current, _, planned, _, _) {
    plan_of(current, case, read_by_registrar) returns shown and planned.is_part_of(shown)
  }

  claim if succeeds {
    recording.record returned :recorded(_)
  } else {
    planning.plan failed _
      or recording.record failed _
      or recording.record returned :disputed(_)
      or (plan_of(old state, case, (old state).revision) returns afresh
        and plan_of(old state, case, read_by_registrar) returns shown
        and not afresh.is_part_of(shown))
  }

  plan = plan_of(state, case, state.revision)
  is_shown = read_by_registrar == state.revision
    or plan.is_implied_by(plan_of(state, case, read_by_registrar))
  if not is_shown {
    fail error.conflict(
      "What this case would cover has changed since the revision that you read.",
      code: "stale_revision",
    )
  }

  :recorded(revision) = recording.record(edit state, tx, plan, read_by_registrar, case: id)
    else fail error.conflict(
      "These dates have been edited since the revision that you read.",
      code: "stale_revision",
    )

  revision
}
