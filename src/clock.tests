import server/scenarios { Reply, day, kill, move_clock, run_command, start, wait }
import ./family { Family, send_correction, send_household_move, send_move }
import ./office { auditor, clerk, new_address, new_resident, rule_on, with_server }

with scenarios

const ten_years = day * 3_653

// Each scene starts at revision 2, and the register's day is 2027-03-01.
fn Family.move_mia(self) -> Reply {
  send_move(@mia, "2020-01-01", @oak, 2, by: clerk().with_header("idempotency-key", "the-move"))
}

fn Family.history_known_on(self, date: Str) -> Reply {
  auditor().get("/residents/{@mia}/history?known_on={date}")
}

fn Family.is_closed(self, date: Str) -> Bool {
  @history_known_on(date).json_at("is_final") == "true"
}

fn Family.expect_move_known_on(self, date: Str) {
  reply = @move_mia()
  expect reply.status() == 201 and reply.int_at("revision") == 3
  expect auditor().get("/residents/{@mia}/edits").text_at("items.1.known_on") == date
}

fn restart(clock_moved_by: Duration, settings: [Text] = []) {
  kill()
  move_clock(clock_moved_by)
  start(settings)
}

fn expect_clock_ahead(reply: Reply, machine_date: Str) {
  expect reply.status() == 503 and reply.text_at("error") == "clock_ahead"
  message = reply.text_at("message")
  expect message.contains(machine_date) and message.contains("2027-03-01")
}

test "a start with the clock ten years ahead closes no day, and a refused move can be sent again" {
  with_server(() => {
    family = Family.at_elm()
    restart(ten_years)
    expect_clock_ahead(family.move_mia(), "2037-03-01")
    expect family.history_known_on("2027-03-01").int_at("revision") == 2
    expect not family.is_closed("2027-03-01")

    restart(day - ten_years)
    family.expect_move_known_on("2027-03-02")
  })
}

test "a jump of 31 days is believed" {
  with_server(() => {
    family = Family.at_elm()
    restart(day * 31)
    family.expect_move_known_on("2027-04-01")
  })
}

test "a jump of 32 days is believed only if a start confirms that very date" {
  with_server(() => {
    family = Family.at_elm()
    restart(day * 32)
    expect_clock_ahead(family.move_mia(), "2027-04-02")
    for other in ["2027-04-01", "2027-04-03"] {
      start(["CONFIRM_DATE={other}"])
      expect_clock_ahead(family.move_mia(), "2027-04-02")
    }

    start(["CONFIRM_DATE=2027-04-02"])
    expect family.is_closed("2027-04-01") and not family.is_closed("2027-04-02")
    family.expect_move_known_on("2027-04-02")
  })
}

test "a CONFIRM_DATE that isn't a date stops the start" {
  with_server(() => {
    kill()
    ended = run_command("CONFIRM_DATE={each("yes", "2027-02-30")}")
    expect ended.exit_code == 2 and ended.stderr.contains("CONFIRM_DATE")
  })
}

test "a CONFIRM_DATE doesn't confirm a jump that comes after the start" {
  with_server(() => {
    family = Family.at_elm()
    start(["CONFIRM_DATE={each("2027-03-01", "2037-03-01")}"])
    move_clock(ten_years)
    wait(2m)
    expect_clock_ahead(family.move_mia(), "2037-03-01")
  })
}

test "days close again once a running clock is put right, even with no edit" {
  with_server(() => {
    family = Family.at_elm()
    move_clock(ten_years)
    wait(2m)
    expect not family.is_closed("2027-03-01")

    move_clock(day - ten_years)
    wait(2m)
    expect family.is_closed("2027-03-01") and not family.is_closed("2027-03-02")
  })
}

test "a clock that's ahead stops just the edits and rulings that would have succeeded" {
  with_server(() => {
    family = Family.at_elm()
    case = send_move(family.mia, "2010-01-01", family.oak, 0).text_at("case")
    move_clock(ten_years + day * 303)

    for reply in [
      send_move(family.mia, "2010-01-01", family.oak, 0),
      send_correction(family.mia, "2015-01-01", none, none, 2),
      send_household_move(family.elm, "2020-01-01", family.oak, [], 2),
      rule_on(case, "accept", 2),
      rule_on(case, "reject", 2),
    ] {
      expect_clock_ahead(reply, "2037-12-29")
    }

    expect family.revision() == 2
    expect auditor().get("/cases").int_at("items.size") == 1

    expect send_move(family.mia, "2020-01-01", "nowhere", 2).status() == 400
    expect send_move("nobody", "2010-01-01", family.oak, 0).status() == 404
    expect send_household_move(family.elm, "2005-01-01", none, [], 2).text_at("error")
      == "nobody_to_move"
    expect rule_on(case, "accept", 0).text_at("error") == "stale_revision"
    expect auditor().get("/residents/{new_resident("Ida")}").status() == 200
    expect auditor().get("/addresses/{new_address("Yew")}").status() == 200
    expect auditor().get("/healthz").status() == 200
  })
}

test "a new register takes any date, but only once" {
  var state = State {}
  first = each(Moment.epoch(), Moment.from_seconds(4_000_000_000))
  close_past_days(edit state, first)
  close_past_days(edit state, first + 24h * 32)
  expect state.today == time.date(first)
}
