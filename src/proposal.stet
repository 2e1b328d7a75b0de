// An edit in the clerk's own terms. A case keeps one until a registrar has decided it.
import json { Json }
import time { Date }
import ./state { ResidentId }
import ./timeline { AddressId }

pub type Proposal =
  | correction(Correction)
  | move(Move)
  | household_move(HouseholdMove)
  | withdrawal(Withdrawal)
  | amendment(Amendment)

pub Proposal is Json { tag = :member("kind") }

pub data Correction { resident: ResidentId, from: Date, until: Date?, address: AddressId? }
  where until is none or (until is some(end) and from < end)

pub Correction is Json { writes_null = true }

pub data Move { resident: ResidentId, on: Date, to: AddressId? }
pub Move is Json { writes_null = true }

pub data HouseholdMove { leaving: AddressId, on: Date, to: AddressId?, staying: List<ResidentId> }
pub HouseholdMove is Json { writes_null = true }

pub data Withdrawal { household_move: Int }

pub data Amendment { household_move: Int, on: Date, to: AddressId?, staying: List<ResidentId> }
pub Amendment is Json { writes_null = true }

pub fn Amendment.applied_to(self, old_move: HouseholdMove) -> HouseholdMove {
  claim result.leaving == old_move.leaving
    and (result.on, result.to) == (@on, @to)
    and result.staying == @staying

  HouseholdMove { leaving: old_move.leaving, on: @on, to: @to, staying: @staying }
}
