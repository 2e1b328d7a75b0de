// The stored data. The rules that every change to it has to pass are in state_rules.stet.
part state_rules, terms/state, proofs/state

import time { Date }
import server/saved_state { Tx }
import server/store { InMemory, Table }
import ./access
import ./names { Name }
import ./period { Period }
import ./proposal { HouseholdMove, Proposal }
import ./timeline { AddressId, Statement }

pub type ResidentId = Text

pub data Resident { name: Name }
pub data ResidentIndexes { name: store.Index<Text> }

ResidentIndexes is store.Indexes<ResidentId, Resident> {
  fn add_keys(edit self, _id: ResidentId, resident: Resident) {
    @name.add(names.key(resident.name))
  }
}

pub data Address { municipality: Name, line: Name }

pub fn Address.place(self) -> (Text, Text) { (names.key(@municipality), names.key(@line)) }

// A place isn't unique, since older data may have twins that differ only in how an i was typed.
// `State.rules` stops any more.
pub data AddressIndexes { place: store.Index<(Text, Text)> }

AddressIndexes is store.Indexes<AddressId, Address> {
  fn add_keys(edit self, _id: AddressId, address: Address) { @place.add(address.place()) }
}

// When an edit was recorded, and by whom. Revisions are numbered from 1 across the whole register,
// so one number says what a clerk had read about any number of residents.
pub data Revision { day: Date, at: Moment, by: Text, case: Text? }

// The key has the day's number, since a proof doesn't know how the store orders Dates.
pub data RevisionIndexes { day: store.Index<(Int, Int)> }

RevisionIndexes is store.Indexes<Int, Revision> {
  fn add_keys(edit self, number: Int, revision: Revision) {
    @day.add((revision.day.day_number(), number))
  }
}

// A resident, a revision, and a position among that revision's statements about the resident.
pub type StatementKey = (ResidentId, Int, Int)

pub data StatementIndexes { home: store.Index<AddressId> }

StatementIndexes is store.Indexes<StatementKey, Statement> {
  fn add_keys(edit self, _key: StatementKey, statement: Statement) {
    if statement.home is some(address) { @home.add(address) }
  }
}

// What one revision made of a household move. The move's `id` is the revision of its first version.
// Whether those that it took are still members is worked out from their statements.
pub data Version {
  id: Int,
  move: HouseholdMove,
  taken: List<ResidentId>,
  is_withdrawal: Bool = false,
} where taken.is_empty() or not is_withdrawal

pub data VersionIndexes { id: store.Index<Int>, leaving: store.Index<AddressId> }

VersionIndexes is store.Indexes<Int, Version> {
  fn add_keys(edit self, _revision: Int, version: Version) {
    @id.add(version.id)
    @leaving.add(version.move.leaving)
  }
}

// An edit that contradicts this revision, which its sender hadn't read. Both cover `period`.
pub data Dispute { resident: ResidentId, revision: Int, period: Period }

pub data Case {
  opened_at: Moment,
  clerk: Text,
  read_revision: Int,
  proposal: Proposal,
  disputes: List<Dispute>,  // as they were when it was opened
  ruling: Ruling? = none,
}

// `revision` is the one that recorded the edit, or none if the edit was rejected.
pub data Ruling { at: Moment, registrar: Text, reason: Text, revision: Int? }

pub type Status = open | accepted | rejected

pub fn Case.status(self) -> Status {
  ruling = @ruling else return :open
  if ruling.revision is none { :rejected } else { :accepted }
}

pub data CaseIndexes { status: store.Index<Text> }

CaseIndexes is store.Indexes<Text, Case> {
  fn add_keys(edit self, _id: Text, case: Case) { @status.add(case.status().name) }
}

pub data State {
  residents: Table<ResidentId, Resident, InMemory, ResidentIndexes> = Table(),

  // The name that a resident had until this revision corrected it.
  former_names: Table<(ResidentId, Int), Name> = Table(),
  addresses: Table<AddressId, Address, InMemory, AddressIndexes> = Table(),
  revision: Int = 0,  // the latest
  revisions: Table<Int, Revision, InMemory, RevisionIndexes> = Table(),
  statements: Table<StatementKey, Statement, InMemory, StatementIndexes> = Table(),
  versions: Table<Int, Version, InMemory, VersionIndexes> = Table(),  // by revision
  cases: Table<Text, Case, InMemory, CaseIndexes> = Table(),

  // The day that new revisions belong to. It follows the machine's clock, but never goes back, so
  // all earlier days are closed.
  today: Date = no_day_yet,
  confirmed_date: Date? = none,  // the latest that an operator has vouched for
}

// A new register's day. It isn't in 1970, since that's what a machine with no clock shows.
pub const no_day_yet = Date { year: 0, month: 1, day: 1 }

pub State is store.Tables { statements as store.key_version(2, by: in_first_position) }

// A revision used to have just one statement about a resident.
fn in_first_position(key: (ResidentId, Int)) -> StatementKey? { (key.0, key.1, 0) }

pub const database = saved_state.Database<State>.new()
