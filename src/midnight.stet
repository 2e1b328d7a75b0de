// Closes each day once it's over, even if nobody edits anything. Otherwise a clock that was set
// back could put a correction into a day that an auditor had already asked about.
import time { Date }
import server/rules
import ./register
import ./state { database }

pub fn confirm_date(date: Date) {
  database.change(rules.no_caller(), (state, tx) => register.confirm_date(edit state, date, tx.now))
}

pub fn keep_closing_days() {
  loop {
    now = Clock.now()
    if register.has_days_to_close(database.state(), now) {
      database.change(
        rules.no_caller(),
        (state, tx) => register.close_past_days(edit state, tx.now),
      )
    }

    // It looks again each minute, since a clock that's put right may never reach this midnight.
    until_midnight = time.date(now).start_of_day() + 24h - now
    if Timer.sleep(min(until_midnight, 1m)) is not :woke { return }
  }
}
