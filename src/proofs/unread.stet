// How a resident's beliefs and undone moves change from one revision to a later one.
part of unread

pub proof fn unedited_beliefs_stay(state: State, resident: Str, earlier: Int, later: Int) {
  require earlier <= later, is_quiet(state, resident, earlier, later)
  claim every day: Date {
    every address: AddressId {
      lived_at(state, resident, address, day, earlier)
        == lived_at(state, resident, address, day, later)
    }
  }

  claim every day: Date {
    meaning.moved_on(state, resident, day, earlier) == meaning.moved_on(state, resident, day, later)
  }

  quiet_moves_stay(state, resident, earlier, later)
}

// The entries up to a revision are the first few of those up to a later one.
proof fn moves_after_entries(
  state: State,
  resident: Str,
  entries: [Entry],
  revision: Int,
  sooner: Int,
) {
  require entries == register.entries_through(state, resident, revision), sooner <= revision
  claim every day: Date {
    meaning.moved_on(state, resident, day, sooner) == timeline.leave_move_on(
      entries.map(entry => entry.1)[..count_through(entries, sooner)],
      day,
    )
  }

  first = entries[..count_through(entries, sooner)]
  same_members_sorted(first, meaning.rows_through(state, resident, sooner), (a, b) => a.0 < b.0)
}

proof fn quiet_moves_stay(state: State, resident: Str, earlier: Int, later: Int) {
  require earlier <= later, is_quiet(state, resident, earlier, later)
  claim every day: Date {
    meaning.moved_on(state, resident, day, earlier) == meaning.moved_on(state, resident, day, later)
  }

  was = meaning.rows_through(state, resident, earlier)
  now = meaning.rows_through(state, resident, later)
  same_members_sorted(was, now, (a, b) => a.0 < b.0)
}

proof fn undone_stay(state: State, resident: Str, read_revision: Int, earlier: Int, later: Int) {
  require read_revision <= earlier,
    earlier <= later or earlier == read_revision,
    is_quiet(state, resident, earlier, later)
  decreases max(later - earlier, 0)
  claim every day: Date {
    meaning.is_undone_move(state, resident, day, read_revision, later)
      == meaning.is_undone_move(state, resident, day, read_revision, earlier)
  }

  if earlier < later {
    undone_stay(state, resident, read_revision, earlier, later - 1)
    quiet_moves_stay(state, resident, later - 1, later)
  }
}

// What the resident's next revision after `earlier` does to their undone moves.
proof fn undone_after_edit(
  state: State,
  resident: Str,
  read_revision: Int,
  earlier: Int,
  number: Int,
) {
  require read_revision <= earlier < number, is_quiet(state, resident, earlier, number - 1)
  claim every day: Date {
    meaning.is_undone_move(state, resident, day, read_revision, number)
      == (not meaning.moved_on(state, resident, day, number)
        and (meaning.is_undone_move(state, resident, day, read_revision, earlier)
          or (meaning.is_undoing_revision(state, number)
            and meaning.moved_on(state, resident, day, earlier))))
  } by {
    undone_stay(state, resident, read_revision, earlier, number - 1)
    quiet_moves_stay(state, resident, earlier, number - 1)
  }
}
