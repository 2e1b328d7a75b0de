// The rules that every change to the stored data has to pass.
part of state

pub State is saved_state.Stored {
  fn rules(before: State, after: State, edit tx: Tx) {
    // A new table won't compile until it's listed here.
    State {
      residents: _,
      former_names: _,
      addresses: _,
      revision: _,
      revisions: _,
      statements: _,
      versions: _,
      cases: _,
      today: _,
      confirmed_date: _,
    } = after

    // `keeps_rule` checks a rule before each change is saved. The `proved require` never runs, and
    // has the prover show that no route or job can break it. Don't fold the two into a helper,
    // since `stet review` then can't tell when a rule is edited or removed.
    kept_registered = tx.keeps_rule(
      "no resident is removed, and no address changes",
      registered_stay(before, after),
    )
    proved require kept_registered

    kept_places = tx.keeps_rule("no address is registered twice", places_are_new(before, after))
    proved require kept_places

    kept_names = tx.keeps_rule(
      "a name changes only by a revision that keeps the old one",
      past_names_stay(before, after),
    )
    proved require kept_names

    kept_past = tx.keeps_rule("a past revision never changes", past_stays(before, after))
    proved require kept_past

    kept_days = tx.keeps_rule("a closed day gets no new revision", days_stay_closed(before, after))
    proved require kept_days

    kept_jump = tx.keeps_rule(
      "no day is closed by an unconfirmed jump",
      has_no_long_jump(before, after, tx.now),
    )
    proved require kept_jump

    kept_wait = tx.keeps_rule(
      "no edit or ruling is saved while the clock is ahead",
      edits_wait(before, after, tx.now),
    )
    proved require kept_wait

    kept_decided = tx.keeps_rule(
      "a case is decided once, by a registrar",
      cases_are_decided_once(before, after, tx.role),
    )
    proved require kept_decided

    kept_authors = tx.keeps_rule(
      "only a clerk's edit or an accepted case adds a revision",
      revisions_have_authors(before, after, tx.user_id, tx.role),
    )
    proved require kept_authors

    kept_rulings = tx.keeps_rule(
      "an accepted case has a revision of its own",
      rulings_have_revisions(before, after),
    )
    proved require kept_rulings

    // These two never run. The claims about past answers and unread edits start from them.
    if not tx.skips_proof {
      proved require after.continues(before)
      proved require if before.is_valid() { after.is_valid() }
    }
  }
}

fn registered_stay(before: State, after: State) -> Bool {
  after.residents.all_changes(before.residents, (_, _, now) => now is not none)
    and after.addresses.all_old_rows(before.addresses, _ => false)
}

fn places_are_new(before: State, after: State) -> Bool {
  after.addresses.all_changes(before.addresses, (_, _, now) => {
    added = now else return true
    after.addresses.count_by(it => it.place, added.place()) == 1
  })
}

fn is_new_revision(before: State, after: State, number: Int) -> Bool {
  before.revision < number <= after.revision
}

fn past_names_stay(before: State, after: State) -> Bool {
  is_old_name_kept = after.residents.all_changes(before.residents, (id, was, _) => {
    was is none
      or (before.revision < after.revision
        and after.former_names.get((id, after.revision)) == was?.name)
  })

  is_old_name_kept
    and after.former_names.all_changes(before.former_names, ((id, number), was, now) => {
      was is none
        and is_new_revision(before, after, number)
        and now == before.residents.get(id)?.name
    })
}

fn past_stays(before: State, after: State) -> Bool {
  before.revision <= after.revision
    and after.revisions.all_changes(before.revisions, (number, was, _) => {
      was is none and is_new_revision(before, after, number)
    })
    and after.statements.all_changes(before.statements, ((_, number, _), was, _) => {
      was is none and is_new_revision(before, after, number)
    })
    and after.versions.all_changes(before.versions, (number, was, _) => {
      was is none and is_new_revision(before, after, number)
    })
}

fn days_stay_closed(before: State, after: State) -> Bool {
  before.today <= after.today
    and after.revisions.all_new_values(before.revisions, row => row.day, day => day == after.today)
}

// The 31 is from NOTES.md. It isn't `clock.max_days_believed`, since these rules check the code
// that uses that, and one slip would then change both.
fn is_clock_believed(before: State, after: State, now: Moment) -> Bool {
  before.today == no_day_yet
    or time.days_between(before.today, time.date(now)) <= 31
    or after.confirmed_date == time.date(now)
}

fn has_no_long_jump(before: State, after: State, now: Moment) -> Bool {
  after.today == before.today
    or (after.today == time.date(now) and is_clock_believed(before, after, now))
}

fn edits_wait(before: State, after: State, now: Moment) -> Bool {
  is_clock_believed(before, after, now)
    or (after.revision == before.revision
      and after.cases.all_changes(before.cases, (_, _, _) => false))
}

fn cases_are_decided_once(before: State, after: State, role: Int) -> Bool {
  after.cases.all_changes(before.cases, (_, was, now) => match (was, now) {
    (none, some(opened)) => opened.ruling is none
    (some(open), some(decided)) => role == access.registrar_role
      and open == Case { ..decided, ruling: none }
    (_, none) => false
  })
}

// The count stops a change from adding statements under a number that has no row.
fn revisions_have_authors(before: State, after: State, user: Str, role: Int) -> Bool {
  after.revision - before.revision == after.revisions.size() - before.revisions.size()
    and after.revisions.all_changes(before.revisions, (number, _, now) => {
      added = now else return true
      added.by == user and match added.case {
        none => role == access.clerk_role
        some(id) =>
          before.cases.get(id)?.ruling is none and after.cases.get(id)?.ruling?.revision == number
      }
    })
}

fn rulings_have_revisions(before: State, after: State) -> Bool {
  after.cases.all_changes(before.cases, (id, _, now) => {
    number = now?.ruling?.revision else return true
    before.revision < number and after.revisions.get(number)?.case == id
  })
}
