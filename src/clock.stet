// The register's day, and how it follows the machine's clock. All earlier days are closed for good.
import error
import time { Date }
import server/rules
import ./state { database, no_day_yet, State }

// A closed day can't be reopened, so a longer jump of the machine's date has to be confirmed.
const max_days_believed = 31

fn is_ahead(state: State, now: Moment) -> Bool {
  state.today != no_day_yet and time.days_between(state.today, time.date(now)) > max_days_believed
}

fn has_days_to_close(state: State, now: Moment) -> Bool {
  state.today < time.date(now) and not is_ahead(state, now)
}

pub fn close_past_days(edit state: State, now: Moment) {
  if has_days_to_close(state, now) { state.today = time.date(now) }
}

// Fails with 503 while the clock is ahead. Call it last in a change, so that any other refusal
// comes first. Failing discards the whole change.
pub fn check_not_ahead(state: State, now: Moment) {
  if is_ahead(state, now) {
    (date, today) = (spelled(time.date(now)), spelled(state.today))
    fail error.with_public_reason(
      error.unavailable(
        "The machine's date is {date}, but the register's is {today}.",
        code: "clock_ahead",
      )
    )
  }
}

// An error's message can hold numbers, but not a Date or padded text.
fn spelled(date: Date) -> error.Sentence {
  "{date.year}-{date.month / 10}{date.month % 10}-{date.day / 10}{date.day % 10}"
}

// Takes an operator's word for the machine's date. Any other date confirms nothing.
pub fn confirm_date(date: Date) {
  database.change(rules.no_caller(), (state, tx) => {
    if date == time.date(tx.now) and is_ahead(state, tx.now) {
      state.today = date
      state.confirmed_date = date
    }
  })
}

// Closes each day once it's over, even if nobody edits anything. Otherwise a clock that was set
// back could put a correction into a day that an auditor had already asked about.
pub fn keep_closing_days() {
  loop {
    now = Clock.now()
    if has_days_to_close(database.state(), now) {
      database.change(rules.no_caller(), (state, tx) => close_past_days(edit state, tx.now))
    }

    // It looks again each minute, since a clock that's put right may never reach this midnight.
    until_midnight = time.date(now).start_of_day() + 24h - now
    if Timer.sleep(min(until_midnight, 1m)) is not :woke { return }
  }
}
