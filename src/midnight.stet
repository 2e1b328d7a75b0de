// Closes each day once it's over, even if nobody edits anything. Otherwise a clock that was set
// back could put a correction into a day that an auditor had already asked about.
import clock
import time
import server/rules
import ./register
import ./state { database }

pub fn keep_closing_days() {
  loop {
    today = time.date(Clock.now())
    if database.state().today < today {
      database.change(
        rules.no_caller(),
        (state, tx) => register.close_past_days(edit state, tx.now),
      )
    }

    if clock.sleep_until(today.start_of_day() + 24h) is not :woke { return }
  }
}
