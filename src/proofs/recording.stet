// What recording a plan does to the register's beliefs.
part of recording

// A recorded edit is believed on the days that it covers, and changes no other day or resident.
pub proof fn only_planned_days_change(before: State, after: State, plan: Plan) {
  require adds_plan(before, after, plan)
  claim if before.is_valid() {
    every resident: ResidentId {
      every day: Date {
        every address: AddressId {
          lives_at(after, resident, address, day)
            == if plan.statement_about(resident, day) is some(statement) {
              statement.home == address
            } else {
              lives_at(before, resident, address, day)
            }
        }
      }
    }
  }

  if before.is_valid() {
    prove every resident: ResidentId {
      every day: Date {
        every address: AddressId {
          lives_at(after, resident, address, day)
            == if plan.statement_about(resident, day) is some(statement) {
              statement.home == address
            } else {
              lives_at(before, resident, address, day)
            }
        }
      }
    } by {
      one_day_after(before, after, plan, resident, day, address)
    }
  }
}

proof fn one_day_after(
  before: State,
  after: State,
  plan: Plan,
  resident: ResidentId,
  day: Date,
  address: AddressId,
) {
  require before.is_valid(), adds_plan(before, after, plan)
  claim lives_at(after, resident, address, day)
    == if plan.statement_about(resident, day) is some(statement) {
      statement.home == address
    } else {
      lives_at(before, resident, address, day)
    }

  if plan.statements.get(resident) is some(statements)
      and statements.find_last_where(statement => statement.period.covers(day)) is some(position) {
    key = (resident, after.revision, position)
    prove is_last_word(after, key, day, after.revision)
  }
}

// The resident's statements once a plan is recorded are the earlier ones, and then the plan's.
pub proof fn statements_after(before: State, after: State, plan: Plan, resident: ResidentId) {
  require before.is_valid(), adds_plan(before, after, plan)
  claim meaning.rows_through(after, resident, after.revision).map(row => row.1)
    == meaning.rows_through(before, resident, before.revision).map(row => row.1)
      + (plan.statements.get(resident) else [])

  planned = plan.statements.get(resident) else []
  added = range_list(0, planned.size)
    .map(position => ((resident, after.revision, position), planned[position]))
  was = meaning.rows_through(before, resident, before.revision)
  now = meaning.rows_through(after, resident, after.revision)
  prove (was + added).strictly_sorted((a, b) => a.0 < b.0)
  prove every row in was + added { now.has(row) }
  prove every row in now {
    if row.0.1 == after.revision { added[row.0.2] == row } else { was.has(row) }
  }

  same_members_sorted(now, was + added, (a, b) => a.0 < b.0)
}
