part terms/plan

import time { Date }
import ./state { ResidentId, Version }
import ./timeline { AddressId, Statement }

// What one edit says about each resident that it concerns, in date order, and about a household
// move.
pub data Plan { statements: Map<ResidentId, List<Statement>>, version: Version? = none }

pub fn Plan.of(resident: Str, take statement: Statement) -> Plan {
  var statements = Map<ResidentId, List<Statement>>()
  statements[resident] = [statement]
  Plan { statements }
}

pub fn Plan.is_implied_by(self, other: Plan) -> Bool {
  claim result == @is_part_of(other)

  @statements.all((resident, statements) => {
    other.statements.get(resident) is some(others)
      and statements.all(it => it.is_implied_by(others))
  })
}
