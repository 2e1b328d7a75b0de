import tasks
import server/scenarios
import ./family { Family, amend, lines, moves_of, send_correction, send_move, withdraw }
import ./model { Step, Unread, date_of, day_count }
import ./office {
  auditor, clerk, history_of, new_address, new_resident, other_clerk, registrar, rule_on,
  with_server,
}
import ./rehearsal

with scenarios

test "edits to separate periods both succeed, even if they touch and arrive together" {
  with_server(() => {
    (mia, elm, oak) = (new_resident("Mia"), new_address("Elm"), new_address("Oak"))
    statuses = simulate(
      only: [],
      () => tasks.all(
        () => send_correction(mia, "2010-01-01", "2015-01-01", elm, 0).status(),
        () => send_correction(mia, "2015-01-01", none, oak, 0, by: other_clerk()).status(),
      ),
    )

    expect statuses == (201, 201)
    expect history_of(mia) == ["Elm 2010-01-01..2015-01-01", "Oak 2015-01-01.."]
  })
}

test "of two contradictory edits that arrive together, one is recorded and one referred" {
  with_server(() => {
    (mia, elm, oak) = (new_resident("Mia"), new_address("Elm"), new_address("Oak"))
    statuses = simulate(
      only: [],
      () => tasks.all(
        () => send_correction(mia, "2010-01-01", "2015-01-02", elm, 0).status(),
        () => send_correction(mia, "2015-01-01", none, oak, 0, by: other_clerk()).status(),
      ),
    )

    expect statuses is (201, 202) | (202, 201)
    winner = if statuses.0 == 201 { "Elm 2010-01-01..2015-01-02" } else { "Oak 2015-01-01.." }
    expect history_of(mia) == [winner]
  })
}

test "overlapping edits that agree are joined" {
  with_server(() => {
    (mia, elm) = (new_resident("Mia"), new_address("Elm"))
    _ = send_correction(mia, "2010-01-01", "2016-01-01", elm, 0)
    expect send_correction(mia, "2014-01-01", none, elm, 0, by: other_clerk()).status() == 201
    expect history_of(mia) == ["Elm 2010-01-01.."]
  })
}

test "an unread edit counts even if it only confirmed what was believed" {
  with_server(() => {
    (mia, elm) = (new_resident("Mia"), new_address("Elm"))
    _ = send_correction(mia, "2010-01-01", none, elm, 0)
    _ = send_correction(mia, "2012-01-01", "2016-01-01", elm, 1)
    id = send_correction(mia, "2014-01-01", none, none, 1, by: other_clerk()).text_at("case")

    case = auditor().get("/cases/{id}")
    expect case.text_at("clerk") == "bo@southby" and case.text_at("proposal.from") == "2014-01-01"
    expect case.int_at("disputes.size") == 1 and case.int_at("disputes.0.revision") == 2
    expect case.text_at("disputes.0.from") == "2014-01-01"
    expect case.text_at("disputes.0.until") == "2016-01-01"
  })
}

// Returns a resident and an open case about her, at revision 1.
fn open_case() -> (Text, Text) {
  (mia, elm, oak) = (new_resident("Mia"), new_address("Elm"), new_address("Oak"))
  _ = send_correction(mia, "2010-01-01", none, elm, 0)
  (mia, send_correction(mia, "2015-01-01", none, oak, 0, by: other_clerk()).text_at("case"))
}

test "an accepted edit is recorded, and its case leaves the queue" {
  with_server(() => {
    (mia, case) = open_case()
    expect registrar().get("/cases").text_at("items.0.id") == case

    decided = rule_on(case, "accept", registrar().get("/cases/{case}").int_at("revision"))
    expect decided.text_at("status") == "accepted" and decided.int_at("ruling.revision") == 2
    expect history_of(mia) == ["Elm 2010-01-01..2015-01-01", "Oak 2015-01-01.."]
    expect registrar().get("/cases").int_at("items.size") == 0
    expect registrar().get("/cases?status=accepted").text_at("items.0.id") == case
  })
}

test "an auditor can follow an accepted edit to its clerk, its registrar and the reason" {
  with_server(() => {
    (mia, case) = open_case()
    _ = rule_on(case, "accept", 1)
    edits = auditor().get("/residents/{mia}/edits")
    expect edits.text_at("items.1.case") == case and edits.text_at("items.1.recorded_by") == "rita"

    decided = auditor().get("/cases/{case}")
    expect decided.text_at("clerk") == "bo@southby" and decided.int_at("disputes.0.revision") == 1
    expect decided.text_at("ruling.registrar") == "rita"
    expect decided.text_at("ruling.reason") == "Saw the lease."
  })
}

test "a rejected edit changes nothing, and can't be accepted later" {
  with_server(() => {
    (mia, case) = open_case()
    expect rule_on(case, "reject", 1).text_at("status") == "rejected"
    expect rule_on(case, "accept", 1).text_at("error") == "already_decided"
    expect history_of(mia) == ["Elm 2010-01-01.."]
  })
}

test "of two rulings at once, only one counts" {
  with_server(() => {
    (mia, case) = open_case()
    statuses = simulate(only: [], () => {
      tasks.map_index(2, i => rule_on(case, ["accept", "reject"][i], 1).status())
    })

    expect statuses.sorted() == [200, 409]
    expect history_of(mia).has("Oak 2015-01-01..") == (statuses[0] == 200)
  })
}

test "a registrar can't overwrite an unread edit either" {
  with_server(() => {
    (mia, case) = open_case()
    _ = send_correction(mia, "2020-01-01", none, none, 1)
    expect rule_on(case, "accept", 1).text_at("error") == "stale_revision"
    expect rule_on(case, "accept", 3).status() == 400
    expect rule_on(case, "accept", 2).status() == 200
  })
}

test "only a registrar decides a case" {
  with_server(() => {
    (_, case) = open_case()
    body = `{"decision":"accept","reason":"I was right.","read_revision":1}`
    expect other_clerk().post("/cases/{case}/ruling", body).status() == 403
    expect auditor().post("/cases/{case}/ruling", body).status() == 403
    expect rule_on("nothing", "accept", 1).status() == 404
  })
}

test "an accepted move stops at one that was recorded while its case waited" {
  with_server(() => {
    (mia, elm, oak) = (new_resident("Mia"), new_address("Elm"), new_address("Oak"))
    _ = send_move(mia, "2015-01-01", elm, 0)
    case = send_move(mia, "2015-01-01", oak, 0, by: other_clerk()).text_at("case")
    _ = send_move(mia, "2020-01-01", none, 1)
    expect registrar().get("/cases/{case}").text_at("would_cover.0.until") == "2020-01-01"
    expect rule_on(case, "accept", 2).status() == 200
    expect history_of(mia) == ["Oak 2015-01-01..2020-01-01"]
  })
}

test "an accepted correction removes the unread move that it overrules" {
  with_server(() => {
    (mia, elm, oak) = (new_resident("Mia"), new_address("Elm"), new_address("Oak"))
    _ = send_move(mia, "2020-01-01", oak, 0)
    case = send_correction(mia, "2010-01-01", none, elm, 0, by: other_clerk()).text_at("case")
    expect rule_on(case, "accept", 1).status() == 200
    expect moves_of(mia) == ["2010-01-01"]
  })
}

test "an open case shows a contradictory edit that was recorded while it waited" {
  with_server(() => {
    (mia, case) = open_case()
    _ = send_correction(mia, "2020-01-01", none, none, 1)

    shown = registrar().get("/cases/{case}")
    expect shown.int_at("revision") == 2 and shown.int_at("disputes.size") == 2
    expect shown.int_at("disputes.1.revision") == 2
    expect shown.text_at("disputes.1.from") == "2020-01-01"
  })
}

test "a rejected case shows just the disputes that it was opened with" {
  with_server(() => {
    family = Family.at_elm()
    family.move(family.mia, "2015-01-01", family.oak)
    referred = send_correction(family.mia, "2016-01-01", none, family.ash, 2)
    expect referred.status() == 202
    case = referred.text_at("case")
    family.correct(family.mia, "2020-01-01", none, family.fir)
    expect disputed_revisions(case) == [3, 4]

    blank = registrar()
      .post("/cases/{case}/ruling", `{"decision":"reject","reason":" ","read_revision":4}`)
    expect blank.status() == 400 and blank.text_at("field") == "reason"
    expect rule_on(case, "reject", 0).status() == 200
    expect disputed_revisions(case) == [3] and family.revision() == 4
    expect registrar().get("/cases?status=rejected").text_at("items.0.id") == case
  })
}

fn disputed_revisions(case: Str) -> List<Int> {
  shown = registrar().get("/cases/{case}")
  List.filled_by(shown.int_at("disputes.size"), i => shown.int_at("disputes.{i}.revision"))
}

test "a disputed edit that's sent again with its key opens no second case" {
  with_server(() => {
    family = Family.at_elm()
    family.move(family.mia, "2015-01-01", family.oak)
    sender = clerk().with_header("idempotency-key", "the-move")
    first = send_move(family.mia, "2016-01-01", family.ash, 2, sender)
    retry = send_move(family.mia, "2016-01-01", family.ash, 2, sender)
    expect first.status() == 202 and retry.status() == 202
    expect retry.text_at("case") == first.text_at("case")

    other = send_move(family.mia, "2016-01-01", family.fir, 2, sender)
    expect other.status() == 409 and other.text_at("error") == "key_reused"
    expect registrar().get("/cases").int_at("items.size") == 1
  })
}

// Opens a case about withdrawing household move 3, at revision 4.
fn disputed_withdrawal(family: Family) -> Text {
  family.correct(family.mia, "2021-01-01", "2022-01-01", family.oak)
  case = withdraw(3, 3).text_at("case")
  expect would_cover(case) == ["Leo Elm 2020-01-01..", "Mia Elm 2020-01-01.."]
  case
}

fn would_cover(case: Str) -> List<Text> { lines(registrar().get("/cases/{case}"), "would_cover") }

fn expect_stale(case: Str, read_revision: Int) {
  refused = rule_on(case, "accept", read_revision)
  expect refused.status() == 409 and refused.text_at("error") == "stale_revision"
  expect registrar().get("/cases/{case}").text_at("status") == "open"
}

test "accepting doesn't record another address than its registrar was shown" {
  with_server(() => {
    family = Family()
    case = disputed_withdrawal(family)
    family.correct(family.mia, "2019-12-01", "2020-01-01", family.ash)
    expect_stale(case, 4)
    for resident in [family.mia, family.leo] {
      expect history_of(resident) == history_of(resident, "revision=5")
    }

    expect would_cover(case) == ["Leo Elm 2020-01-01..", "Mia Ash 2020-01-01.."]
    expect rule_on(case, "accept", 5).status() == 200
    expect history_of(family.mia) == ["Elm 2010-01-01..2019-12-01", "Ash 2019-12-01.."]
    expect history_of(family.leo) == ["Elm 2010-01-01.."]
  })
}

test "accepting doesn't cover more days than its registrar was shown, even if they agree" {
  with_server(() => {
    family = Family.at_elm()
    family.correct(family.mia, "2016-01-01", "2017-01-01", family.elm)
    family.move(family.mia, "2020-01-01", family.oak)
    case = send_move(family.mia, "2015-01-01", family.ash, 2).text_at("case")
    expect would_cover(case) == ["Mia Ash 2015-01-01..2020-01-01"]

    family.correct(family.mia, "2015-01-01", none, family.ash)
    expect would_cover(case) == ["Mia Ash 2015-01-01.."]
    expect_stale(case, 4)
  })
}

test "accepting may record less than its registrar was shown" {
  with_server(() => {
    family = Family()
    case = disputed_withdrawal(family)
    family.move(family.leo, "2023-01-01", family.fir)
    expect rule_on(case, "accept", 4).status() == 200
    expect history_of(family.leo) == ["Elm 2010-01-01..2023-01-01", "Fir 2023-01-01.."]
  })
}

test "a case that has nobody left to move says so, however stale its registrar's reading" {
  with_server(() => {
    family = Family()
    family.move(family.pia, "2019-01-01", family.elm)
    case = amend(3, "2020-01-01", family.ash, [family.mia, family.leo], 3).text_at("case")
    family.correct(family.pia, "2019-01-01", none, none)
    expect rule_on(case, "accept", 4).text_at("error") == "nobody_to_move"
  })
}

test "a clerk's withdrawal goes by the address that's believed when it's recorded" {
  with_server(() => {
    family = Family()
    family.correct(family.mia, "2019-12-01", "2020-01-01", family.ash)
    expect lines(withdraw(3, 3)) == ["Leo Elm 2020-01-01..", "Mia Ash 2020-01-01.."]
  })
}

// A case, and what it `would_cover` at one revision.
data Showing { case: Case, revision: Int, covered: List<Covered> }

// Accepts the case in a copy of the register, as a registrar who has seen only this of it.
fn Showing.expect_no_surprise(self, state: State) {
  var after = copy state
  tx = saved_state.fake_tx("rita", Moment.epoch())
  revision = accept(edit after, tx, "case", @case, @revision) catch e {
    expect e.status == 409
    return
  }

  for ((resident, number, _), statement) in after.statements.all().to_list() {
    for day in 0..day_count {
      date = date_of(day)
      if number != revision or not statement.period.covers(date) { continue }
      expect @covered.any(
        it => it.resident == resident
          and it.address == statement.home
          and it.from <= date < (it.until else date_of(day_count))
      )
    }
  }
}

fn try_to_record(edit state: State, step: Step, unread: Unread) {
  read_revision = max(state.revision - unread, 0)
  proposal = rehearsal.proposal_for(step, household_move: 3)
  plan = planning.plan(state, proposal, read_revision, state.revision) catch _ { return }
  tx = saved_state.fake_tx("ann", Moment.epoch())
  _ = recording.record(edit state, tx, plan, read_revision) catch _ { return }
}

test "whatever is recorded while a case waits, accepting it holds no surprise" (
  waiting: [Step; 6],
  meanwhile: [(Step, Unread); 4],
) {
  var state = rehearsal.with_people_and_places(), showings = List<Showing>()
  for (step, unread) in rehearsal.moved_together { try_to_record(edit state, step, unread) }
  cases = waiting.filter_map(step => {
    proposal = rehearsal.proposal_for(step, household_move: 3)
    _ = planning.plan(state, proposal, 3, 3) catch _ { return none }  // A refusal opens no case.
    Case { opened_at: Moment.epoch(), clerk: "bo", read_revision: 3, proposal, disputes: [] }
  })

  for (step, unread) in meanwhile {
    for case in cases {
      shown = view(state, "case", case)
      showings.push(Showing { case, revision: shown.revision, covered: shown.would_cover else [] })
    }

    try_to_record(edit state, step, unread)
    for showing in showings { showing.expect_no_surprise(state) }
  }
}
