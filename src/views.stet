// Parts of a reply that several routes send.
import json { Json }
import time { Date }
import ./plan { Plan }
import ./state { ResidentId }
import ./timeline { AddressId }

pub data ResidentView is Json { id: ResidentId, name: Text }

// The days that an edit covers for one resident.
pub data Covered { resident: ResidentId, from: Date, until: Date?, address: AddressId? }
pub Covered is Json { writes_null = true }

pub fn covered_by(plan: Plan) -> List<Covered> {
  var covered = List<Covered>()
  for resident, statements in plan.statements {
    for statement in statements {
      period = statement.period
      covered.push(Covered {
        resident,
        from: period.from,
        until: period.until,
        address: statement.home,
      })
    }
  }

  covered
}
