// Saves an edit's plan as the next revision.
part terms/recording, proofs/recording

import error
import time { Date }
import server/saved_state { Tx }
import ./clock
import ./disputes { disputes_with }
import ./plan { Plan }
import ./state { Dispute, ResidentId, Revision, State, StatementKey }
import ./terms/meaning { contradicts, is_last_word, is_unread, lives_at }
import ./timeline { AddressId }

pub type Outcome = recorded(revision: Int) | disputed(List<Dispute>)

// Saves the whole plan as the next revision. It saves none of it if that would overwrite something
// that was recorded after `read_revision`.
pub fn record(
  edit state: State,
  tx: Tx,
  plan: Plan,
  read_revision: Int,
  case: Text? = none,
) -> Outcome {
  claim if fails or result is :disputed(_) { identical(state, old state) }
  claim fails == (plan.statements.is_empty() and plan.version?.is_withdrawal != true)

  // It's disputed if it contradicts an unread edit, and for no other reason.
  claim if succeeds {
    (result is :disputed(_)) == any resident, statements in plan.statements {
      any statement in statements { contradicts(old state, resident, statement, read_revision) }
    }
  }

  // The next revision has the plan's statements and version, and no other is added or changed.
  claim if succeeds and result is :recorded(revision) {
    revision == state.revision and adds_plan(old state, state, plan)
  }

  // Edits to separate periods both succeed.
  claim if succeeds
      and (every resident, statements in plan.statements {
        every statement in statements {
          every day: Date {
            if statement.period.covers(day) {
              not is_unread(old state, resident, day, read_revision)
            }
          }
        }
      }) {
    result is :recorded(_)
  }

  // Nobody overwrites an unread edit: all of its days have the address that they had.
  claim if (old state).is_valid() {
    every resident: ResidentId {
      every day: Date {
        if is_unread(old state, resident, day, read_revision) {
          every address: AddressId {
            lives_at(state, resident, address, day) == lives_at(old state, resident, address, day)
          }
        }
      }
    }
  }

  if plan.statements.is_empty() and plan.version?.is_withdrawal != true {
    fail error.conflict("Nobody who lived there then is left to move.", code: "nobody_to_move")
  }

  disputes = disputes_with(state, plan, read_revision)
  if not disputes.is_empty() { return :disputed(disputes) }

  add_revision(edit state, tx, case)
  if plan.version is some(version) { state.versions.insert(state.revision, version) }
  for resident, statements in plan.statements {
    invariant every key: StatementKey {
      state.statements.row(key)
        == if key.1 == state.revision
            and not _rest.has(key.0)
            and plan.statements.get(key.0)?.get(key.2) is some(statement) {
              some(statement)
            } else {
              (old state).statements.row(key)
            }
    }

    for position, statement in statements {
      state.statements.insert((resident, state.revision, position), statement)
    }
  }

  prove adds_plan(old state, state, plan)
  proof only_planned_days_change(old state, state, plan)
  :recorded(state.revision)
}

// Starts the next revision, with nothing in it yet.
pub fn add_revision(edit state: State, tx: Tx, case: Text? = none) {
  clock.close_past_days(edit state, tx.now)
  state.revision += 1
  state.revisions.insert(state.revision, Revision {
    day: state.today,
    at: tx.now,
    by: tx.user_id,
    case,
  })
}
