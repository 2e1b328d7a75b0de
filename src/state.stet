// The stored data, and the rules that every change to it has to pass.
part terms/state, proofs/state

import time { Date }
import server/saved_state { Tx }
import server/store { InMemory, Table }
import ./access
import ./names { Name }
import ./period { Period }
import ./proposal { HouseholdMove, Proposal }
import ./timeline { AddressId, Statement }

pub type ResidentId = Text

pub data Resident { name: Name }
pub data ResidentIndexes { name: store.Index<Text> }

ResidentIndexes is store.Indexes<ResidentId, Resident> {
  fn add_keys(edit self, _id: ResidentId, resident: Resident) {
    @name.add(names.key(resident.name))
  }
}

pub data Address { municipality: Name, line: Name }

pub fn Address.place(self) -> (Text, Text) { (names.key(@municipality), names.key(@line)) }

// A place isn't unique, since older data may have twins that differ only in how an i was typed.
// `State.rules` stops any more.
pub data AddressIndexes { place: store.Index<(Text, Text)> }

AddressIndexes is store.Indexes<AddressId, Address> {
  fn add_keys(edit self, _id: AddressId, address: Address) { @place.add(address.place()) }
}

// When an edit was recorded, and by whom. Revisions are numbered from 1 across the whole register,
// so one number says what a clerk had read about any number of residents.
pub data Revision { day: Date, at: Moment, by: Text, case: Text? }

// The key has the day's number, since a proof doesn't know how the store orders Dates.
pub data RevisionIndexes { day: store.Index<(Int, Int)> }

RevisionIndexes is store.Indexes<Int, Revision> {
  fn add_keys(edit self, number: Int, revision: Revision) {
    @day.add((revision.day.day_number(), number))
  }
}

// A resident, a revision, and a position among that revision's statements about the resident.
pub type StatementKey = (ResidentId, Int, Int)

pub data StatementIndexes { home: store.Index<AddressId> }

StatementIndexes is store.Indexes<StatementKey, Statement> {
  fn add_keys(edit self, _key: StatementKey, statement: Statement) {
    if statement.home is some(address) { @home.add(address) }
  }
}

// What one revision made of a household move. The move's `id` is the revision of its first version.
// Whether those that it took are still members is worked out from their statements.
pub data Version {
  id: Int,
  move: HouseholdMove,
  taken: List<ResidentId>,
  is_withdrawal: Bool = false,
} where taken.is_empty() or not is_withdrawal

pub data VersionIndexes { id: store.Index<Int>, leaving: store.Index<AddressId> }

VersionIndexes is store.Indexes<Int, Version> {
  fn add_keys(edit self, _revision: Int, version: Version) {
    @id.add(version.id)
    @leaving.add(version.move.leaving)
  }
}

// An edit that contradicts this revision, which its sender hadn't read. Both cover `period`.
pub data Dispute { resident: ResidentId, revision: Int, period: Period }

pub data Case {
  opened_at: Moment,
  clerk: Text,
  read_revision: Int,
  proposal: Proposal,
  disputes: List<Dispute>,  // as they were when it was opened
  ruling: Ruling? = none,
}

// `revision` is the one that recorded the edit, or none if the edit was rejected.
pub data Ruling { at: Moment, registrar: Text, reason: Text, revision: Int? }

pub type Status = open | accepted | rejected

pub fn Case.status(self) -> Status {
  ruling = @ruling else return :open
  if ruling.revision is none { :rejected } else { :accepted }
}

pub data CaseIndexes { status: store.Index<Text> }

CaseIndexes is store.Indexes<Text, Case> {
  fn add_keys(edit self, _id: Text, case: Case) { @status.add(case.status().name) }
}

pub data State {
  residents: Table<ResidentId, Resident, InMemory, ResidentIndexes> = Table(),

  // The name that a resident had until this revision corrected it.
  former_names: Table<(ResidentId, Int), Name> = Table(),
  addresses: Table<AddressId, Address, InMemory, AddressIndexes> = Table(),
  revision: Int = 0,  // the latest
  revisions: Table<Int, Revision, InMemory, RevisionIndexes> = Table(),
  statements: Table<StatementKey, Statement, InMemory, StatementIndexes> = Table(),
  versions: Table<Int, Version, InMemory, VersionIndexes> = Table(),  // by revision
  cases: Table<Text, Case, InMemory, CaseIndexes> = Table(),

  // The day that new revisions belong to. It follows the machine's clock, but never goes back, so
  // all earlier days are closed.
  today: Date = no_day_yet,
  confirmed_date: Date? = none,  // the latest that an operator has vouched for
}

// A new register's day. It isn't in 1970, since that's what a machine with no clock shows.
pub const no_day_yet = Date { year: 0, month: 1, day: 1 }

pub State is store.Tables { statements as store.key_version(2, by: in_first_position) }

// A revision used to have just one statement about a resident.
fn in_first_position(key: (ResidentId, Int)) -> StatementKey? { (key.0, key.1, 0) }

pub const database = saved_state.Database<State>.new()

pub State is saved_state.Stored {
  fn rules(before: State, after: State, edit tx: Tx) {
    // A new table won't compile until it's listed here.
    State {
      residents,
      former_names,
      addresses,
      revision,
      revisions,
      statements,
      versions,
      cases,
      today,
      confirmed_date,
    } = after

    registered_stays = residents.all_changes(before.residents, (_, _, now) => now is not none)
      and addresses.all_old_rows(before.addresses, _ => false)
    kept_registered_stays =
      tx.keeps_rule("no resident is removed, and no address changes", registered_stays)
    proved require kept_registered_stays

    is_place_new = addresses.all_changes(before.addresses, (_, _, now) => {
      added = now else return true
      addresses.count_by(it => it.place, added.place()) == 1
    })

    kept_is_place_new = tx.keeps_rule("no address is registered twice", is_place_new)
    proved require kept_is_place_new

    past_names_stay = residents.all_changes(before.residents, (id, was, _) => {
      was is none or (before.revision < revision and former_names.get((id, revision)) == was?.name)
    })
      and former_names.all_changes(before.former_names, ((id, number), was, now) => {
        was is none
          and before.revision < number <= revision
          and now == before.residents.get(id)?.name
      })

    kept_past_names_stay =
      tx.keeps_rule("a name changes only by a revision that keeps the old one", past_names_stay)
    proved require kept_past_names_stay

    past_stays = before.revision <= revision
      and revisions.all_changes(before.revisions, (number, was, _) => {
        was is none and before.revision < number <= revision
      })
      and statements.all_changes(before.statements, ((_, number, _), was, _) => {
        was is none and before.revision < number <= revision
      })
      and versions.all_changes(before.versions, (number, was, _) => {
        was is none and before.revision < number <= revision
      })

    kept_past_stays = tx.keeps_rule("a past revision never changes", past_stays)
    proved require kept_past_stays

    days_stay_closed = before.today <= today
      and revisions.all_new_values(before.revisions, row => row.day, day => day == today)
    kept_days_stay_closed = tx.keeps_rule("a closed day gets no new revision", days_stay_closed)
    proved require kept_days_stay_closed

    machine_date = time.date(tx.now)
    is_clock_believed = before.today == no_day_yet
      or time.days_between(before.today, machine_date) <= 31
      or confirmed_date == machine_date

    no_long_jump = today == before.today or (today == machine_date and is_clock_believed)
    kept_no_long_jump = tx.keeps_rule("no day is closed by an unconfirmed jump", no_long_jump)
    proved require kept_no_long_jump

    edits_wait = is_clock_believed
      or (revision == before.revision and cases.all_changes(before.cases, (_, _, _) => false))
    kept_edits_wait =
      tx.keeps_rule("no edit or ruling is saved while the clock is ahead", edits_wait)
    proved require kept_edits_wait

    decided_once = cases.all_changes(before.cases, (_, was, now) => match (was, now) {
      (none, some(opened)) => opened.ruling is none
      (some(open), some(decided)) => tx.role == access.registrar_role
        and open == Case { ..decided, ruling: none }
      (_, none) => false
    })

    kept_decided_once = tx.keeps_rule("a case is decided once, by a registrar", decided_once)
    proved require kept_decided_once

    // The count stops a change from adding statements under a number that has no row.
    has_author = revision - before.revision == revisions.size() - before.revisions.size()
      and revisions.all_changes(before.revisions, (number, _, now) => {
        added = now else return true
        added.by == tx.user_id and match added.case {
          none => tx.role == access.clerk_role
          some(id) =>
            before.cases.get(id)?.ruling is none and cases.get(id)?.ruling?.revision == number
        }
      })

    kept_has_author =
      tx.keeps_rule("only a clerk's edit or an accepted case adds a revision", has_author)
    proved require kept_has_author

    names_revision = cases.all_changes(before.cases, (id, _, now) => {
      number = now?.ruling?.revision else return true
      before.revision < number and revisions.get(number)?.case == id
    })

    kept_names_revision =
      tx.keeps_rule("an accepted case has a revision of its own", names_revision)
    proved require kept_names_revision

    // These two never run. The claims about past answers and unread edits start from them.
    if not tx.skips_proof {
      proved require after.continues(before)
      proved require if before.is_valid() { after.is_valid() }
    }
  }
}
