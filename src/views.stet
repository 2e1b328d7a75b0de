// Parts of a reply that several routes send.
import json { Json }
import time { Date }
import ./register { Plan }
import ./state { ResidentId }
import ./timeline { AddressId }

pub data ResidentView is Json { id: ResidentId, name: Text }

// The days that an edit covers for one resident.
pub data Covered { resident: ResidentId, from: Date, until: Date?, address: AddressId? }
pub Covered is Json { writes_null = true }

pub fn covered_by(plan: Plan) -> List<Covered> {
  plan.map((resident, statement) => Covered {
    resident,
    from: statement.period.from,
    until: statement.period.until,
    address: statement.home,
  })
}
