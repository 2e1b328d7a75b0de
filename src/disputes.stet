// Finds where an edit contradicts one that its sender hadn't read.
import time { Date }
import ./plan { Plan }
import ./register { Entry }
import ./state { Dispute, State }
import ./terms/meaning { contradicts, is_believed, lives_at }
import ./timeline { Statement, Timeline }

// Where the plan contradicts an edit that was recorded after `read_revision`.
pub fn disputes_with(state: State, plan: Plan, read_revision: Int) -> List<Dispute> {
  claim result.is_empty() == every resident, statements in plan.statements {
    every statement in statements { not contradicts(state, resident, statement, read_revision) }
  }

  var disputes = List<Dispute>()
  for resident, statements in plan.statements {
    for statement in statements {
      disputes.append(disputes_about(state, resident, statement, read_revision))
    }
  }

  disputes
}

fn disputes_about(
  state: State,
  resident: Str,
  statement: Statement,
  read_revision: Int,
) -> List<Dispute> {
  claim result.is_empty() == not contradicts(state, resident, statement, read_revision)

  unread = register.entries_after(state, resident, read_revision)
  if unread.is_empty() { return [] }

  believed = register.timeline_at(state, resident, state.revision)
  prove every day: Date {
    is_believed(state, resident, statement.home, day) == (believed.home_on(day) == statement.home)
  } by {
    if believed.home_on(day) is some(address) { prove lives_at(state, resident, address, day) }
    if statement.home is some(address) {
      prove lives_at(state, resident, address, day) == (believed.home_on(day) == address)
    }
  }

  disputes_over(statement, believed, unread)
}

fn disputes_over(statement: Statement, believed: Timeline, unread: [Entry]) -> List<Dispute> {
  // With no dispute, the statement changes no day that an unread one covers.
  claim if result.is_empty() {
    every entry in unread {
      every day: Date {
        if entry.1.period.covers(day) and statement.period.covers(day) {
          believed.home_on(day) == statement.home
        }
      }
    }
  }

  // With one, it does change such a day.
  claim if not result.is_empty() {
    any entry in unread {
      any day: Date {
        entry.1.period.covers(day)
          and statement.period.covers(day)
          and believed.home_on(day) != statement.home
      }
    }
  }

  unread.filter_map((((resident, revision, _), other)) => {
    period = try statement.period.overlap(other.period)
    if believed.is_home_throughout(statement.home, period) { return none }
    Dispute { resident, revision, period }
  })
}
