// What a plan says, day by day.
part of plan

pub spec fn Plan.statement_about(self, resident: ResidentId, day: Date) -> Statement? {
  statements = try @statements.get(resident)
  statements[try statements.find_last_where(statement => statement.period.covers(day))]
}

// Whether the plan gives the resident this home on this day.
pub spec fn Plan.says(self, resident: ResidentId, home: AddressId?, day: Date) -> Bool {
  @statements.get(resident) is some(statements)
    and statements.any(statement => statement.period.covers(day) and statement.home == home)
}

// Whether the other plan has all of this one's residents, and says all that it does.
pub spec fn Plan.is_part_of(self, other: Plan) -> Bool {
  every resident, statements in @statements {
    other.statements.has(resident) and every statement in statements {
      every day: Date {
        if statement.period.covers(day) { other.says(resident, statement.home, day) }
      }
    }
  }
}
