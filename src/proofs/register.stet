// How what the register believes in one state compares with a later one.
part of register

// `State.rules` only lets a change add statements to a new revision. This is why that's enough.
pub proof fn past_beliefs_stay(before: State, after: State, resident: Text, revision: Int) {
  require after.continues(before), revision <= before.revision
  claim timeline_at(after, resident, revision) == timeline_at(before, resident, revision)

  was = entries_through(before, resident, revision)
  now = entries_through(after, resident, revision)
  same_members_sorted(was, now, (a, b) => a.0 < b.0)
}

pub proof fn unedited_beliefs_stay(state: State, resident: Str, earlier: Int, later: Int) {
  require earlier <= later,
    every key: StatementKey {
      if key.0 == resident and key.1 > earlier { state.statements.row(key) is none }
    }

  claim every day: Date {
    every address: AddressId {
      lived_at(state, resident, address, day, earlier)
        == lived_at(state, resident, address, day, later)
    }
  }

  claim every day: Date {
    meaning.moved_on(state, resident, day, earlier) == meaning.moved_on(state, resident, day, later)
  }

  was = meaning.rows_through(state, resident, earlier)
  now = meaning.rows_through(state, resident, later)
  same_members_sorted(was, now, (a, b) => a.0 < b.0)
}

pub proof fn past_occupants_stay(
  before: State,
  after: State,
  address: Text,
  day: Date,
  revision: Int,
) {
  require after.continues(before), revision <= before.revision
  claim occupants(after, address, day, revision) == occupants(before, address, day, revision)

  was = occupants(before, address, day, revision)
  now = occupants(after, address, day, revision)
  prove every key: StatementKey {
    is_last_word(after, key, day, revision) == is_last_word(before, key, day, revision)
  }

  same_members_sorted(was, now, (a, b) => a < b)
}

pub proof fn closed_days_stay(before: State, after: State, day: Date) {
  require after.continues(before), day < before.today
  claim revision_on(after, day) == revision_on(before, day)
}

// A recorded edit is believed on the days that it covers, and changes no other day or resident.
pub proof fn only_planned_days_change(before: State, after: State, plan: Plan) {
  require adds_plan(before, after, plan)
  claim if before.is_valid() {
    every resident: ResidentId {
      every day: Date {
        every address: AddressId {
          lives_at(after, resident, address, day)
            == if plan.statement_about(resident, day) is some(statement) {
              statement.home == address
            } else {
              lives_at(before, resident, address, day)
            }
        }
      }
    }
  }
}
