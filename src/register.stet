// The register is a list of statements that only grows. What it believed at a revision is worked
// out from the statements up to that one, so nothing that arrives later can change it.
import error
import time { Date }
import server/saved_state { Tx }
import ./state { Dispute, ResidentId, Revision, State }
import ./timeline { Statement, Timeline }

// What one edit says about each resident that it concerns.
pub type Plan = Map<ResidentId, Statement>

pub fn timeline_at(state: State, resident: Str, revision: Int) -> Timeline {
  timeline.replay(state.statements.all().under(resident).through((resident, revision)).values())
}

// Who lived at the address on this day, as the register believed at this revision.
pub fn occupants(state: State, address: Str, day: Date, revision: Int) -> List<ResidentId> {
  var ever_there = state.statements.all_with_key(it => it.home, address).keys().map(key => key.0)
  ever_there.dedup()
  ever_there.filter(resident => timeline_at(state, resident, revision).home_on(day) == address)
}

// The latest revision at the end of this day, or 0 if there was none yet.
pub fn revision_on(state: State, day: Date) -> Int {
  latest = state.revisions.all_by(it => it.day).through(day).reversed().limit(1).keys()
  latest.first() else 0
}

pub fn close_past_days(edit state: State, now: Moment) {
  if state.today < time.date(now) { state.today = time.date(now) }
}

// Fails with 400 if the revision, which came from this field of a request, doesn't exist yet.
pub fn check_revision(state: State, field: Str, revision: Int) {
  if not (0 <= revision <= state.revision) {
    fail error.with_field(error.bad_request("must be 0 to {state.revision}"), field)
  }
}

pub type Outcome = recorded(revision: Int) | disputed(List<Dispute>)

// Saves the whole plan as the next revision. It saves none of it if that would overwrite something
// that was recorded after `read_revision`.
pub fn record(
  edit state: State,
  tx: Tx,
  plan: Plan,
  read_revision: Int,
  case: Text? = none,
) -> Outcome {
  if plan.is_empty() {
    fail error.conflict("Nobody who lived there then is left to move.", code: "nobody_to_move")
  }

  var disputes = List<Dispute>()
  for resident, statement in plan {
    disputes.append(disputes_over(state, resident, statement, read_revision))
  }

  if not disputes.is_empty() { return :disputed(disputes) }

  close_past_days(edit state, tx.now)
  state.revision += 1
  state.revisions.insert(state.revision, Revision {
    day: state.today,
    at: tx.now,
    by: tx.user_id,
    case,
  })

  for resident, statement in plan {
    state.statements.insert((resident, state.revision), statement)
  }

  :recorded(state.revision)
}

fn disputes_over(
  state: State,
  resident: Str,
  statement: Statement,
  read_revision: Int,
) -> List<Dispute> {
  believed = timeline_at(state, resident, state.revision)
  unread = state.statements.all().under(resident).after((resident, read_revision)).to_list()
  unread.filter_map((((_, revision), other)) => {
    period = try statement.period.overlap(other.period)
    if believed.is_home_throughout(statement.home, period) { return none }
    Dispute { resident, revision, period }
  })
}
