import json
import server/scenarios { day, kill, move_clock, start }
import ./family {
  Family, amend, amend_shown, lines, listed, moves_of, send_household_move, shown, withdraw,
}
import ./office { auditor, clerk, history_of, household_move, registrar, rule_on, with_server }

with scenarios

test "a withdrawal undoes the move as far as each member's next one, and only once" {
  with_server(() => {
    family = Family()
    family.move(family.mia, "2021-01-01", family.elm)
    (sender, path) =
      (clerk().with_header("idempotency-key", "undo"), "/household-moves/3/withdrawal")
    reply = sender.post(path, `{"read_revision":4}`)
    expect reply.status() == 201 and reply.int_at("revision") == 5
    expect lines(reply) == ["Leo Elm 2020-01-01..", "Mia Elm 2020-01-01..2021-01-01"]
    for resident in [family.mia, family.leo] { expect history_of(resident) == ["Elm 2010-01-01.."] }
    expect moves_of(family.mia) == ["2010-01-01", "2021-01-01"]
    expect moves_of(family.leo) == ["2010-01-01"]

    move = shown(3)
    expect move.status == "withdrawn" and listed("status=withdrawn") == [3]
    expect move.members.is_empty() and move.left_behind.is_empty() and move.staying.is_empty()
    expect shown(3, "revision=4").members.size == 2
    expect auditor().get("/residents/{family.leo}/edits").int_at("items.2.household_move") == 3

    retry = sender.post(path, `{"read_revision":4}`)
    expect retry.status() == 201 and retry.body == reply.body
    for read_revision in [4, 5] {
      for again in [
        withdraw(3, read_revision),
        amend(3, "2020-01-01", family.oak, [], read_revision),
      ] {
        expect again.status() == 409 and again.text_at("error") == "move_changed"
      }
    }

    expect registrar().post(path, `{"read_revision":5}`).status() == 403
  })
}

test "a withdrawal with no members is still recorded" {
  with_server(() => {
    family = Family()
    for resident in [family.mia, family.leo] {
      family.correct(resident, "2020-01-01", none, family.elm)
    }

    reply = withdraw(3, 5)
    expect reply.status() == 201
      and reply.int_at("revision") == 6
      and reply.json_at("covers") == "[]"
    expect shown(3).status == "withdrawn" and shown(3).versions.map(it => it.revision) == [3, 6]
    expect auditor().get("/household-moves/1").status() == 404
  })
}

test "a withdrawal takes a move that its clerk has read, and a clock that's believed" {
  with_server(() => {
    _ = Family()
    move_clock(day * 32)
    expect withdraw(1, 3).status() == 404
    expect withdraw(3, 4).text_at("field") == "read_revision"
    expect withdraw(3, 2).text_at("error") == "move_changed"
    expect withdraw(3, 3).text_at("error") == "clock_ahead"
    expect shown(3).status == "standing"
  })
}

test "undoing stops at the next move, even if a correction's end returns to the old destination" {
  with_server(() => {
    family = Family()
    family.correct(family.mia, "2020-06-01", "2020-07-01", family.ash)
    expect withdraw(3, each(3, 4)).status() == 201
    expect history_of(family.mia)
      == ["Elm 2010-01-01..2020-06-01", "Ash 2020-06-01..2020-07-01", "Oak 2020-07-01.."]
  })
}

test "a withdrawal leaves alone someone whose move has been replaced since its clerk read" {
  with_server(() => {
    family = Family()
    family.move(family.leo, "2020-01-01", family.fir)
    expect lines(withdraw(3, 3)) == ["Mia Elm 2020-01-01.."]
    expect history_of(family.leo).last() == "Fir 2020-01-01.."
  })
}

test "a withdrawal that contradicts an unread edit waits for a registrar" {
  with_server(() => {
    family = Family()
    family.correct(family.mia, "2020-01-10", "2020-01-20", family.oak)
    (first, second) = (withdraw(3, 3).text_at("case"), withdraw(3, 3).text_at("case"))
    case = auditor().get("/cases/{first}")
    expect case.json_at("proposal") == `{"kind":"withdrawal","household_move":3}`
    expect lines(case, "would_cover") == ["Leo Elm 2020-01-01..", "Mia Elm 2020-01-01.."]
    expect shown(3).status == "standing" and history_of(family.leo).size == 2

    expect rule_on(first, "accept", 3).text_at("error") == "stale_revision"
    expect rule_on(first, "accept", 4).int_at("ruling.revision") == 5
    expect shown(3).status == "withdrawn" and shown(3).versions[1].recorded_by == "rita"

    outdated = auditor().get("/cases/{second}")
    expect outdated.json_at("would_cover") == "[]" and outdated.json_at("disputes") == "[]"
    expect rule_on(second, "accept", 5).text_at("error") == "move_changed"
    expect rule_on(second, "reject", 5).status() == 200
  })
}

test "a withdrawal doesn't drop a move that was reported again, unless its clerk read that" {
  with_server(() => {
    family = Family()
    family.move(family.leo, "2019-09-01", family.oak)
    family.move(family.leo, "2020-01-01", family.oak)
    read_revision = each(4, 5)
    expect withdraw(3, read_revision).status() == 201
    expect moves_of(family.leo).has("2020-01-01") == (read_revision == 4)
  })
}

test "amending takes along someone who was reported late, one move at a time" {
  with_server(() => {
    family = Family()
    family.move_household(family.oak, "2021-01-01", family.ash)
    family.move(family.pia, "2019-12-01", family.elm)
    expect listed("status=mismatched") == [3] and shown(3).left_behind == [family.pia]

    reply = amend_shown(3)
    expect reply.status() == 201 and reply.int_at("revision") == 6
    expect history_of(family.pia).last() == "Oak 2020-01-01.."
    expect listed("status=mismatched") == [4]

    expect amend_shown(4).status() == 201
    expect history_of(family.pia)
      == ["Elm 2019-12-01..2020-01-01", "Oak 2020-01-01..2021-01-01", "Ash 2021-01-01.."]
    expect listed("status=mismatched").is_empty() and listed("") == [3, 4]
    expect shown(3).versions.map(it => it.revision) == [3, 6]

    earlier = shown(3, "revision=5")
    expect earlier.left_behind == [family.pia] and earlier.versions.size == 1
    for path in ["3?revision=2", "6"] {
      expect auditor().get("/household-moves/{path}").status() == 404
    }
  })
}

test "amending lets go of someone who had already left" {
  with_server(() => {
    family = Family()
    family.move(family.leo, "2019-09-01", family.ash)
    expect shown(3).members.has(family.leo) and shown(3).taken_wrongly == [family.leo]
    expect lines(amend_shown(3)) == ["Leo Ash 2020-01-01..", "Mia Oak 2020-01-01.."]
    expect moves_of(family.leo) == ["2010-01-01", "2019-09-01"]

    move = shown(3)
    expect move.status == "standing" and move.members == [family.mia] and move.staying.is_empty()
  })
}

test "a later date covers the days undone too, and leaves out someone who had gone by then" {
  with_server(() => {
    family = Family()
    family.move(family.leo, "2020-01-15", family.fir)
    reply = amend_shown(3, on: "2020-02-01", to: family.ash)
    expect reply.status() == 201 and reply.int_at("revision") == 5
    expect lines(reply) == [
      "Leo Elm 2020-01-01..2020-01-15",
      "Mia Elm 2020-01-01..2020-02-01",
      "Mia Ash 2020-02-01..",
    ]
    expect moves_of(family.mia) == ["2010-01-01", "2020-02-01"]
    expect history_of(family.leo).last() == "Fir 2020-01-15.." and shown(3).members == [family.mia]

    residents = "/addresses/{family.oak}/residents?on=2020-01-10"
    expect auditor().get(residents).int_at("residents.size") == 0
    expect auditor().get("{residents}&revision=4").int_at("residents.size") == 2

    // A page may end between the two periods of one revision.
    var edits = List<Text>(), cursor: Text? = ""
    while cursor is some(next) {
      page = auditor().get("/residents/{family.mia}/edits?limit=1&cursor={next}")
      expect page.int_at("items.size") == 1
      fields = ["revision", "household_move", "kind", "from"]
      edits.push(fields.map(field => page.json_at("items.0.{field}")).join(" "))
      cursor = json.decode<Text?>(page.json_at("next"))
    }

    expect edits == [
      `1 null "move" "2010-01-01"`,
      `3 3 "move" "2020-01-01"`,
      `5 3 "correction" "2020-01-01"`,
      `5 3 "move" "2020-02-01"`,
    ]
  })
}

test "an earlier date leaves no move on the old one" {
  with_server(() => {
    family = Family()
    expect lines(amend_shown(3, on: "2019-12-01"))
      == ["Leo Oak 2019-12-01..", "Mia Oak 2019-12-01.."]
    for resident in [family.mia, family.leo] {
      expect moves_of(resident) == ["2010-01-01", "2019-12-01"]
    }

    family.move(family.mia, "2019-12-15", family.fir)
    expect history_of(family.mia).last() == "Fir 2019-12-15.."

    before = shown(3)
    too_early = amend_shown(3, on: "2005-01-01")
    expect too_early.status() == 409 and too_early.text_at("error") == "nobody_to_move"
    expect amend_shown(3, to: family.elm).status() == 400
    expect shown(3) == before
  })
}

test "a member's other move may come between the new date and the old one" {
  with_server(() => {
    family = Family()
    family.move(family.leo, "2019-09-01", family.ash)
    expect lines(amend_shown(3, on: "2019-03-01"))
      == ["Leo Oak 2019-03-01..2019-09-01", "Leo Ash 2020-01-01..", "Mia Oak 2019-03-01.."]
    expect moves_of(family.leo) == ["2010-01-01", "2019-03-01", "2019-09-01"]
  })
}

test "a former member stays unless an amendment drops them from staying" {
  with_server(() => {
    family = Family()
    family.correct(family.leo, "2020-01-01", none, family.elm)
    move = shown(3)
    expect move.status == "standing"
      and move.members == [family.mia]
      and move.staying == [family.leo]

    reply = amend_shown(3, to: family.ash)
    expect reply.int_at("revision") == 5 and lines(reply) == ["Mia Ash 2020-01-01.."]
    stale = amend(3, "2020-01-01", family.ash, [family.leo], 4)
    expect stale.status() == 409 and stale.text_at("error") == "move_changed"
    expect lines(amend(3, "2020-01-01", family.ash, [], 5))
      == ["Leo Ash 2020-01-01..", "Mia Ash 2020-01-01.."]
  })
}

// Opens a case about amending move 3, at revision 4.
fn disputed_amendment(family: Family) -> Text {
  family.correct(family.mia, "2020-01-10", "2020-01-20", family.oak)
  before = shown(3)
  reply = amend(3, "2020-02-01", family.oak, [], 3)
  expect reply.status() == 202 and shown(3) == before
  reply.text_at("case")
}

test "an amendment that contradicts an unread edit waits for a registrar" {
  with_server(() => {
    family = Family()
    id = disputed_amendment(family)
    case = auditor().get("/cases/{id}")
    expect case.text_at("proposal.kind") == "amendment" and case.int_at("would_cover.size") == 4
    expect case.int_at("disputes.size") == 1 and case.int_at("disputes.0.revision") == 4
    expect case.text_at("disputes.0.resident") == family.mia
    expect case.text_at("disputes.0.from") == "2020-01-10"
    expect case.text_at("disputes.0.until") == "2020-01-20"

    expect rule_on(id, "accept", 4).int_at("ruling.revision") == 5
    for resident in [family.mia, family.leo] {
      expect history_of(resident) == ["Elm 2010-01-01..2020-02-01", "Oak 2020-02-01.."]
    }
  })
}

test "a case about a move that has changed covers nothing, and can only be rejected" {
  with_server(() => {
    id = disputed_amendment(Family())
    change = if each(true, false) { withdraw(3, 4) } else { amend_shown(3) }
    expect change.status() == 201
    expect auditor().get("/cases/{id}").json_at("would_cover") == "[]"
    refused = rule_on(id, "accept", each(4, 5))
    expect refused.status() == 409 and refused.text_at("error") == "move_changed"
    expect rule_on(id, "reject", 5).status() == 200
  })
}

test "an amendment doesn't leave out a member whom its clerk saw" {
  with_server(() => {
    family = Family()
    family.move(family.leo, each("2020-01-01", "2020-01-15"), family.fir)
    case = auditor().get("/cases/{amend(3, "2020-02-01", family.oak, [], 3).text_at("case")}")
    expect lines(case, "would_cover").has("Leo Oak 2020-02-01..")
  })
}

test "an earlier date doesn't drop a move that was reported again, unless its clerk read that" {
  with_server(() => {
    family = Family()
    if each(true, false) {
      family.move(family.leo, "2020-01-01", family.oak)
    } else {
      family.correct(family.leo, "2020-01-01", "2020-02-01", family.oak)
    }

    read_revision = each(3, 4)
    expect amend(3, "2019-12-01", family.oak, [], read_revision).status() == 201
    expect moves_of(family.leo).has("2020-01-01") == (read_revision == 3)
    expect moves_of(family.mia) == ["2010-01-01", "2019-12-01"]
  })
}

test "an amendment that makes no sense is refused, and names the field" {
  with_server(() => {
    family = Family()
    path = "/household-moves/3/amendments"
    for (body, field) in [
      (household_move("2020-01-01", family.elm, [], 3), "to"),
      (household_move("2020-01-01", "nowhere", [], 3), "to"),
      (household_move("2020-01-01", none, ["nobody"], 3), "staying"),
      (household_move("2020-01-01", none, [], 4), "read_revision"),
      (`{"to":null,"staying":[],"read_revision":3}`, "on"),
      (`{"on":"2020-01-01","staying":[],"read_revision":3}`, "to"),
      (`{"on":"2020-01-01","to":null,"read_revision":3}`, "staying"),
      (`{"on":"2020-01-01","to":null,"staying":null,"read_revision":3}`, "staying"),
    ] {
      reply = clerk().post(path, body)
      expect reply.status() == 400 and reply.text_at("field") == field
    }

    expect amend(3, "0000-01-01", none, [], 3).text_at("error") == "nobody_to_move"
    expect amend(2, "2020-01-01", none, [], 3).status() == 404
    expect registrar().post(path, household_move("2020-01-01", none, [], 3)).status() == 403
  })
}

// The family has moved on from Oak to Ash in 2021, as household move 4.
fn moved_twice() -> Family {
  family = Family()
  family.move_household(family.oak, "2021-01-01", family.ash)
  family
}

fn Family.expect_never_left_elm(self) {
  for resident in [@mia, @leo] {
    expect history_of(resident) == ["Elm 2010-01-01.."] and moves_of(resident) == ["2010-01-01"]
  }
}

test "a withdrawal runs past a move that an unread one removed, and so waits for a registrar" {
  with_server(() => {
    family = moved_twice()
    expect withdraw(4, 4).status() == 201
    reply = withdraw(3, 4)
    expect reply.status() == 202

    case = auditor().get("/cases/{reply.text_at("case")}")
    expect lines(case, "would_cover") == ["Leo Elm 2020-01-01..", "Mia Elm 2020-01-01.."]
    expect case.int_at("disputes.size") == 2
    for i in 0..2 { expect case.int_at("disputes.{i}.revision") == 5 }
    expect rule_on(reply.text_at("case"), "accept", 5).status() == 200
    family.expect_never_left_elm()
  })
}

test "an amendment runs past a move that an unread withdrawal removed" {
  with_server(() => {
    family = moved_twice()
    expect withdraw(4, 4).status() == 201
    reply = amend(3, "2020-01-01", family.fir, [], 4)
    expect reply.status() == 202 and rule_on(reply.text_at("case"), "accept", 5).status() == 200
    for resident in [family.mia, family.leo] {
      expect history_of(resident) == ["Elm 2010-01-01..2020-01-01", "Fir 2020-01-01.."]
    }
  })
}

test "two withdrawals need no registrar if the earlier move goes first" {
  with_server(() => {
    family = moved_twice()
    expect withdraw(3, 4).status() == 201 and withdraw(4, 4).status() == 201
    family.expect_never_left_elm()
  })
}

test "an accepted withdrawal runs past a move that was withdrawn while its case waited" {
  with_server(() => {
    family = moved_twice()
    family.correct(family.mia, "2020-03-01", "2020-04-01", family.oak)
    case = withdraw(3, 4).text_at("case")
    expect withdraw(4, 5).int_at("revision") == 6

    refused = rule_on(case, "accept", 5)
    expect refused.status() == 409 and refused.text_at("error") == "stale_revision"
    expect rule_on(case, "accept", 6).status() == 200
    family.expect_never_left_elm()
  })
}

test "a move from the wrong address is mended by withdrawing it and recording the right one" {
  with_server(() => {
    family = moved_twice()
    expect amend_shown(3, to: family.fir).status() == 201
    expect shown(4).status == "mismatched"
    expect shown(4).taken_wrongly == [family.mia, family.leo].sorted()
    sent_back = amend_shown(4)
    expect sent_back.status() == 409 and sent_back.text_at("error") == "nobody_to_move"

    expect withdraw(4, 5).status() == 201
    family.move_household(family.fir, "2021-01-01", family.ash)
    for resident in [family.mia, family.leo] {
      expect history_of(resident)
        == ["Elm 2010-01-01..2020-01-01", "Fir 2020-01-01..2021-01-01", "Ash 2021-01-01.."]
    }

    expect listed("status=standing") == [3, 7] and listed("status=mismatched").is_empty()
  })
}

test "an amendment keeps the move that it stops at, but doesn't bring back one that's gone" {
  with_server(() => {
    family = Family()
    for resident in [family.mia, family.leo] { family.move(resident, "2022-01-01", family.oak) }
    family.correct(family.leo, "2021-01-01", "2023-01-01", family.oak)
    reply = amend(3, "2020-01-01", family.oak, [], 5)
    expect reply.status() == 201
    expect lines(reply) == ["Leo Oak 2020-01-01..2022-01-01", "Mia Oak 2020-01-01..2022-01-01"]

    for is_restarted in [false, true] {
      if is_restarted {
        kill()
        start([])
      }

      expect moves_of(family.mia) == ["2010-01-01", "2020-01-01", "2022-01-01"]
      expect moves_of(family.leo) == ["2010-01-01", "2020-01-01"]
    }
  })
}

test "a later date leaves the next tenant alone if they're named as staying" {
  with_server(() => {
    family = Family()
    family.move(family.pia, "2020-01-15", family.elm)
    expect amend(3, "2020-02-01", family.oak, [family.pia], 4).status() == 201
    move = shown(3)
    expect move.status == "standing" and move.staying == [family.pia]
    expect move.members == [family.mia, family.leo].sorted()
    expect history_of(family.pia) == ["Elm 2020-01-15.."]
  })
}

test "a withdrawn move's staying has just those who were named" {
  with_server(() => {
    family = Family.at_elm()
    family.move(family.pia, "2010-01-01", family.elm)
    family.move_household(family.elm, "2020-01-01", family.oak, [family.pia])
    family.correct(family.leo, "2020-01-01", none, family.elm)
    expect shown(4).staying == [family.leo, family.pia].sorted()
    expect lines(withdraw(4, 5)) == ["Mia Elm 2020-01-01.."]
    expect shown(4).staying == [family.pia]
  })
}

fn expect_bad_field(reply: scenarios.Reply, field: Str) {
  expect reply.status() == 400 and reply.text_at("field") == field
}

test "a household move or an amendment with two faults always gets the same refusal" {
  with_server(() => {
    family = Family()
    expect send_household_move("nowhere", "2021-01-01", family.oak, [], 3).status() == 404
    expect_bad_field(send_household_move("nowhere", "2021-01-01", "nowhere", [], 3), "to")
    expect_bad_field(send_household_move(family.elm, "2021-01-01", family.elm, [], 99), "to")
    expect_bad_field(amend(3, "2020-01-01", family.elm, [], 99), "read_revision")

    expect withdraw(3, 3).status() == 201
    expect_bad_field(amend(3, "2020-01-01", family.elm, [], 4), "to")
    too_early = amend(3, "2005-01-01", family.ash, [], 4)
    expect too_early.status() == 409 and too_early.text_at("error") == "move_changed"
  })
}
