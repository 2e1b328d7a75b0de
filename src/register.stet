// The register is a list of statements that only grows. What it believed at a revision is worked
// out from the statements up to that one, so nothing that arrives later can change it.
part proofs/register

import error
import time { Date }
import server/saved_state { Tx }
import ./clock
import ./terms/meaning {
  contradicts, is_believed, is_last_word, is_unread, lived_at, lives_at, was_known_on,
}
import ./state { Dispute, ResidentId, Revision, State, StatementKey, Version }
import ./timeline { AddressId, Statement, Timeline }

// What one edit says about each resident that it concerns, in date order, and about a household
// move.
pub data Plan { statements: Map<ResidentId, List<Statement>>, version: Version? = none }

pub fn Plan.of(resident: Str, take statement: Statement) -> Plan {
  var statements = Map<ResidentId, List<Statement>>()
  statements[resident] = [statement]
  Plan { statements }
}

pub spec fn Plan.statement_about(self, resident: ResidentId, day: Date) -> Statement? {
  statements = try @statements.get(resident)
  statements[try statements.find_last_where(statement => statement.period.covers(day))]
}

// Whether the plan gives the resident this home on this day.
pub spec fn Plan.says(self, resident: ResidentId, home: AddressId?, day: Date) -> Bool {
  @statements.get(resident) is some(statements)
    and statements.any(statement => statement.period.covers(day) and statement.home == home)
}

// Whether the other plan has all of this one's residents, and says all that it does.
pub spec fn Plan.is_part_of(self, other: Plan) -> Bool {
  every resident, statements in @statements {
    other.statements.has(resident) and every statement in statements {
      every day: Date {
        if statement.period.covers(day) { other.says(resident, statement.home, day) }
      }
    }
  }
}

pub fn Plan.is_implied_by(self, other: Plan) -> Bool {
  claim result == @is_part_of(other)

  @statements.all((resident, statements) => {
    other.statements.get(resident) is some(others)
      and statements.all(it => it.is_implied_by(others))
  })
}

type Entry = (StatementKey, Statement)

pub fn timeline_at(state: State, resident: Str, revision: Int) -> Timeline {
  claim every day: Date {
    every address: AddressId {
      (result.home_on(day) == address) == lived_at(state, resident, address, day, revision)
    }
  }

  claim every day: Date {
    result.has_move_on(day) == meaning.moved_on(state, resident, day, revision)
  }

  entries = entries_through(state, resident, revision)
  proof same_members_sorted(
    entries,
    meaning.rows_through(state, resident, revision),
    (a, b) => a.0 < b.0,
  )
  believed = timeline.replay(entries.map(entry => entry.1))
  prove every day: Date {
    every key: StatementKey {
      if key.0 == resident and is_last_word(state, key, day, revision) {
        believed.home_on(day) == state.statements.row(key)?.home
      }
    }
  }

  prove every day: Date {
    if believed.home_on(day) is not none {
      entries.any(entry => is_last_word(state, entry.0, day, revision))
    }
  } by {
    if entries.find_last_where(entry => entry.1.period.covers(day)) is some(last) {
      prove is_last_word(state, entries[last].0, day, revision)
    }
  }

  believed
}

// This and `entries_after` end their own walks, since a proof doesn't know what `through` or
// `after` keeps of keys that have three parts.
fn entries_through(state: State, resident: Str, revision: Int) -> List<Entry> {
  claim result.strictly_sorted((a, b) => a.0 < b.0)
  claim every (key, statement) in result {
    key.0 == resident
      and key.1 <= revision
      and identical(state.statements.row(key), some(statement))
  }

  claim every key: StatementKey {
    if key.0 == resident and key.1 <= revision and state.statements.row(key) is some(statement) {
      result.has((key, statement))
    }
  }

  var entries = List<Entry>()
  for row in state.statements.all().under(resident) {
    invariant entries.strictly_sorted((a, b) => a.0 < b.0)
    invariant every (key, _) in entries {
      every later: StatementKey {
        if _rest.rows_left().has(later) { key < later }
      }
    }

    invariant every key: StatementKey {
      if key.0 == resident and state.statements.row(key) is some(statement) {
        entries.has((key, statement)) or _rest.rows_left().has(key)
      }
    }

    found = row.key()
    if found.1 > revision { break }
    entries.push((found, row.value()))
  }

  entries
}

pub fn is_edited_after(state: State, resident: Str, revision: Int) -> Bool {
  claim result or every key: StatementKey {
    if key.0 == resident and key.1 > revision { state.statements.row(key) is none }
  }

  not entries_after(state, resident, revision).is_empty()
}

// The days on which a move counts as unread, since an edit that began on them was recorded after
// `read_revision`, and by `revision`.
pub fn unread_moves(state: State, resident: Str, read_revision: Int, revision: Int) -> Set<Date> {
  claim every day: Date {
    result.has(day) == meaning.is_unread_move(state, resident, day, read_revision, revision)
  }

  unread = entries_through(state, resident, revision).filter(entry => entry.0.1 > read_revision)
  Set.of(unread.map(entry => entry.1.period.from))
}

// The days whose moves were undone after `read_revision`, and not recorded again by `revision`.
pub fn undone_moves(state: State, resident: Str, read_revision: Int, revision: Int) -> Set<Date> {
  claim every day: Date {
    result.has(day) == meaning.is_undone_move(state, resident, day, read_revision, revision)
  }

  entries = entries_through(state, resident, revision)
  statements = entries.map(entry => entry.1)
  var done = count_through(entries, read_revision)
  var believed = timeline.replay(statements[..done]), undone = List<Date>()
  spec var reached = read_revision
  while done < entries.size {
    invariant read_revision <= reached and (reached == read_revision or reached <= revision)

    // The replay and the list are both right as of `reached`.
    invariant done == count_through(entries, reached) and believed.is_replay_of(statements[..done])
    invariant every day: Date {
      undone.has(day) == meaning.is_undone_move(state, resident, day, read_revision, reached)
    }

    // Of the moves that stood before an undoing, it removed those that are gone after it.
    number = entries[done].0.1
    proof moves_after_entries(state, resident, entries, revision, reached)
    spec earlier = undone
    if is_undoing(state, number) { undone.append(believed.moves.map(move => move.on)) }
    prove every day: Date {
      undone.has(day)
        == (earlier.has(day) or (meaning.is_undoing(state, number) and believed.has_move_on(day)))
    }

    spec candidates = undone
    end = count_through(entries, number)
    believed.catch_up(statements[..end], done)
    undone.retain(day => believed.move_on(day) is none)
    proof moves_after_entries(state, resident, entries, revision, number)
    prove every day: Date {
      undone.has(day)
        == (candidates.has(day) and not meaning.moved_on(state, resident, day, number))
    }

    proof undone_after_edit(state, resident, read_revision, reached, number)
    spec reached = number
    done = end
  }

  proof undone_stay(state, resident, read_revision, reached, revision)
  Set.of(undone)
}

fn count_through(entries: [Entry], revision: Int) -> Int {
  entries.partition_point(entry => entry.0.1 <= revision)
}

fn is_undoing(state: State, revision: Int) -> Bool {
  claim result == meaning.is_undoing(state, revision)

  state.versions.read(revision, version => version.id) is some(id) and id != revision
}

// Who lived at the address on this day, as the register believed at this revision.
pub fn occupants(state: State, address: Str, day: Date, revision: Int) -> List<ResidentId> {
  claim result.strictly_sorted((a, b) => a < b)
  claim every resident in result { lived_at(state, resident, address, day, revision) }
  claim every resident: ResidentId {
    if lived_at(state, resident, address, day, revision) { result.has(resident) }
  }

  candidates = ever_at(state, address)
  found =
    candidates.filter(resident => timeline_at(state, resident, revision).home_on(day) == address)
  prove every resident in candidates {
    if timeline_at(state, resident, revision).home_on(day) == address { found.has(resident) }
  }

  found
}

// Everyone that some statement has put at the address.
pub fn ever_at(state: State, address: Str) -> List<ResidentId> {
  claim result.strictly_sorted((a, b) => a < b)
  claim every key: StatementKey {
    if state.statements.row(key)?.home == address { result.has(key.0) }
  }

  var residents = state.statements.all_with_key(it => it.home, address).keys().map(key => key.0)
  residents.dedup()
  residents
}

// The revisions, up to this one, that recorded a version of the household move.
pub fn versions_through(state: State, id: Int, revision: Int) -> List<Int> {
  claim result.strictly_sorted((a, b) => a < b)
  claim every number: Int {
    result.has(number) == (number <= revision and meaning.is_version_of(state, id, number))
  }

  state.versions.all_with_key(it => it.id, id).through(revision).keys()
}

// The household move's latest version at this revision.
pub fn version_at(state: State, id: Int, revision: Int) -> Version? {
  claim result == meaning.version_at(state, id, revision)

  state.versions.get(try last_changed(state, id, revision))
}

// The revision of that version.
pub fn last_changed(state: State, id: Int, revision: Int) -> Int? {
  claim result == meaning.last_changed(state, id, revision)

  versions_through(state, id, revision).last()
}

// The latest revision at the end of this day, or 0 if there was none yet.
pub fn revision_on(state: State, day: Date) -> Int {
  claim result == 0 or was_known_on(state, result, day)
  claim every number: Int {
    if state.revisions.row(number) is some(other) and other.day <= day {
      state.revisions.row(result) is some(found)
        and other.day <= found.day <= day
        and (other.day < found.day or number <= result)
    }
  }

  // So the revisions up to it are just those that were known by then.
  claim if state.is_valid() {
    0 <= result <= state.revision
      and every number: Int { was_known_on(state, number, day) == (1 <= number <= result) }
  }

  last_indexed_through(state, day.day_number()) else 0
}

fn last_indexed_through(state: State, day_number: Int) -> Int? {
  claim if result is some(last) {
    state.revisions.row(last) is some(found) and found.day.day_number() <= day_number
  }

  claim every number: Int {
    if state.revisions.row(number) is some(other) and other.day.day_number() <= day_number {
      result is some(last)
        and state.revisions.row(last) is some(found)
        and (other.day.day_number(), number) <= (found.day.day_number(), last)
    }
  }

  state.revisions.all_by(it => it.day).through(day_number).reversed().limit(1).keys().first()
}

// Fails with 400 if the revision, which came from this field of a request, doesn't exist yet.
pub fn check_revision(state: State, field: Str, revision: Int) {
  if not (0 <= revision <= state.revision) {
    fail error.with_field(error.bad_request("must be 0 to {state.revision}"), field)
  }
}

// Whether `after` has one more revision, made of just the plan's statements and version.
pub spec fn adds_plan(before: State, after: State, plan: Plan) -> Bool {
  after.revision == before.revision + 1
    and (every number: Int {
      after.versions.row(number)
        == if number == after.revision and plan.version is not none {
          plan.version
        } else {
          before.versions.row(number)
        }
    })
    and every key: StatementKey {
      after.statements.row(key)
        == if key.1 == after.revision
            and plan.statements.get(key.0)?.get(key.2) is some(statement) {
              some(statement)
            } else {
              before.statements.row(key)
            }
    }
}

pub type Outcome = recorded(revision: Int) | disputed(List<Dispute>)

// Saves the whole plan as the next revision. It saves none of it if that would overwrite something
// that was recorded after `read_revision`.
pub fn record(
  edit state: State,
  tx: Tx,
  plan: Plan,
  read_revision: Int,
  case: Text? = none,
) -> Outcome {
  claim if fails or result is :disputed(_) { identical(state, old state) }
  claim fails == (plan.statements.is_empty() and plan.version?.is_withdrawal != true)

  // It's disputed if it contradicts an unread edit, and for no other reason.
  claim if succeeds {
    (result is :disputed(_)) == any resident, statements in plan.statements {
      any statement in statements { contradicts(old state, resident, statement, read_revision) }
    }
  }

  // The next revision has the plan's statements and version, and no other is added or changed.
  claim if succeeds and result is :recorded(revision) {
    revision == state.revision and adds_plan(old state, state, plan)
  }

  // Edits to separate periods both succeed.
  claim if succeeds
      and (every resident, statements in plan.statements {
        every statement in statements {
          every day: Date {
            if statement.period.covers(day) {
              not is_unread(old state, resident, day, read_revision)
            }
          }
        }
      }) {
    result is :recorded(_)
  }

  // Nobody overwrites an unread edit: all of its days have the address that they had.
  claim if (old state).is_valid() {
    every resident: ResidentId {
      every day: Date {
        if is_unread(old state, resident, day, read_revision) {
          every address: AddressId {
            lives_at(state, resident, address, day) == lives_at(old state, resident, address, day)
          }
        }
      }
    }
  }

  if plan.statements.is_empty() and plan.version?.is_withdrawal != true {
    fail error.conflict("Nobody who lived there then is left to move.", code: "nobody_to_move")
  }

  disputes = disputes_with(state, plan, read_revision)
  if not disputes.is_empty() { return :disputed(disputes) }

  add_revision(edit state, tx, case)
  if plan.version is some(version) { state.versions.insert(state.revision, version) }
  for resident, statements in plan.statements {
    invariant every key: StatementKey {
      state.statements.row(key)
        == if key.1 == state.revision
            and not _rest.has(key.0)
            and plan.statements.get(key.0)?.get(key.2) is some(statement) {
              some(statement)
            } else {
              (old state).statements.row(key)
            }
    }

    for position, statement in statements {
      state.statements.insert((resident, state.revision, position), statement)
    }
  }

  prove adds_plan(old state, state, plan)
  proof only_planned_days_change(old state, state, plan)
  :recorded(state.revision)
}

// Starts the next revision, with nothing in it yet.
pub fn add_revision(edit state: State, tx: Tx, case: Text? = none) {
  clock.close_past_days(edit state, tx.now)
  state.revision += 1
  state.revisions.insert(state.revision, Revision {
    day: state.today,
    at: tx.now,
    by: tx.user_id,
    case,
  })
}

// Where the plan contradicts an edit that was recorded after `read_revision`.
pub fn disputes_with(state: State, plan: Plan, read_revision: Int) -> List<Dispute> {
  claim result.is_empty() == every resident, statements in plan.statements {
    every statement in statements { not contradicts(state, resident, statement, read_revision) }
  }

  var disputes = List<Dispute>()
  for resident, statements in plan.statements {
    for statement in statements {
      disputes.append(disputes_about(state, resident, statement, read_revision))
    }
  }

  disputes
}

fn disputes_about(
  state: State,
  resident: Str,
  statement: Statement,
  read_revision: Int,
) -> List<Dispute> {
  claim result.is_empty() == not contradicts(state, resident, statement, read_revision)

  unread = entries_after(state, resident, read_revision)
  if unread.is_empty() { return [] }

  believed = timeline_at(state, resident, state.revision)
  prove every day: Date {
    is_believed(state, resident, statement.home, day) == (believed.home_on(day) == statement.home)
  } by {
    if believed.home_on(day) is some(address) { prove lives_at(state, resident, address, day) }
    if statement.home is some(address) {
      prove lives_at(state, resident, address, day) == (believed.home_on(day) == address)
    }
  }

  disputes_over(statement, believed, unread)
}

fn entries_after(state: State, resident: Str, revision: Int) -> List<Entry> {
  claim every entry in result {
    entry.0.0 == resident and entry.0.1 > revision and state.statements.row(entry.0) == entry.1
  }

  claim every key: StatementKey {
    if key.0 == resident and key.1 > revision and state.statements.row(key) is some(statement) {
      result.has((key, statement))
    }
  }

  var entries = List<Entry>()
  for row in state.statements.all().under(resident).reversed() {
    invariant every entry in entries {
      entry.0.0 == resident and entry.0.1 > revision and state.statements.row(entry.0) == entry.1
    }

    invariant every key: StatementKey {
      if key.0 == resident and state.statements.row(key) is some(statement) {
        entries.has((key, statement)) or _rest.rows_left().has(key)
      }
    }

    found = row.key()
    if found.1 <= revision { break }
    entries.push((found, row.value()))
  }

  entries.reversed()
}

fn disputes_over(statement: Statement, believed: Timeline, unread: [Entry]) -> List<Dispute> {
  // Edits to separate periods are never in dispute.
  claim if unread.all(entry => statement.period.overlap(entry.1.period) is none) {
    result.is_empty()
  }

  // With no dispute, the statement changes no day that an unread one covers.
  claim if result.is_empty() {
    every entry in unread {
      every day: Date {
        if entry.1.period.covers(day) and statement.period.covers(day) {
          believed.home_on(day) == statement.home
        }
      }
    }
  }

  // With one, it does change such a day.
  claim if not result.is_empty() {
    any entry in unread {
      any day: Date {
        entry.1.period.covers(day)
          and statement.period.covers(day)
          and believed.home_on(day) != statement.home
      }
    }
  }

  unread.filter_map((((resident, revision, _), other)) => {
    period = try statement.period.overlap(other.period)
    if believed.is_home_throughout(statement.home, period) { return none }
    Dispute { resident, revision, period }
  })
}
