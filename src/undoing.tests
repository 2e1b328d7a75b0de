import server/scenarios { day, move_clock }
import ./family { Family, lines, listed, moves_of, shown, withdraw }
import ./office { auditor, clerk, history_of, registrar, rule_on, with_server }

with scenarios

test "a withdrawal undoes the move as far as each member's next one, and only once" {
  with_server(() => {
    family = Family()
    family.move(family.mia, "2021-01-01", family.elm)
    (sender, path) =
      (clerk().with_header("idempotency-key", "undo"), "/household-moves/3/withdrawal")
    reply = sender.post(path, `{"read_revision":4}`)
    expect reply.status() == 201 and reply.int_at("revision") == 5
    expect lines(reply) == ["Leo Elm 2020-01-01..", "Mia Elm 2020-01-01..2021-01-01"]
    for resident in [family.mia, family.leo] { expect history_of(resident) == ["Elm 2010-01-01.."] }
    expect moves_of(family.mia) == ["2010-01-01", "2021-01-01"]
    expect moves_of(family.leo) == ["2010-01-01"]

    move = shown(3)
    expect move.status == "withdrawn" and listed("status=withdrawn") == [3]
    expect move.members.is_empty() and move.left_behind.is_empty() and move.staying.is_empty()
    expect shown(3, "revision=4").members.size == 2
    expect auditor().get("/residents/{family.leo}/edits").int_at("items.2.household_move") == 3

    retry = sender.post(path, `{"read_revision":4}`)
    expect retry.status() == 201 and retry.body == reply.body
    for read_revision in [4, 5] {
      again = withdraw(3, read_revision)
      expect again.status() == 409 and again.text_at("error") == "move_changed"
    }

    expect registrar().post(path, `{"read_revision":5}`).status() == 403
  })
}

test "a withdrawal with no members is still recorded" {
  with_server(() => {
    family = Family()
    for resident in [family.mia, family.leo] {
      family.correct(resident, "2020-01-01", none, family.elm)
    }

    reply = withdraw(3, 5)
    expect reply.status() == 201
      and reply.int_at("revision") == 6
      and reply.json_at("covers") == "[]"
    expect shown(3).status == "withdrawn" and shown(3).versions.map(it => it.revision) == [3, 6]
    expect auditor().get("/household-moves/1").status() == 404
  })
}

test "a withdrawal takes a move that its clerk has read, and a clock that's believed" {
  with_server(() => {
    _ = Family()
    move_clock(day * 32)
    expect withdraw(1, 3).status() == 404
    expect withdraw(3, 4).text_at("field") == "read_revision"
    expect withdraw(3, 2).text_at("error") == "move_changed"
    expect withdraw(3, 3).text_at("error") == "clock_ahead"
    expect shown(3).status == "standing"
  })
}

test "undoing stops at the next move, even if a correction's end returns to the old destination" {
  with_server(() => {
    family = Family()
    family.correct(family.mia, "2020-06-01", "2020-07-01", family.ash)
    expect withdraw(3, each(3, 4)).status() == 201
    expect history_of(family.mia)
      == ["Elm 2010-01-01..2020-06-01", "Ash 2020-06-01..2020-07-01", "Oak 2020-07-01.."]
  })
}

test "a withdrawal leaves alone someone whose move has been replaced since its clerk read" {
  with_server(() => {
    family = Family()
    family.move(family.leo, "2020-01-01", family.fir)
    expect lines(withdraw(3, 3)) == ["Mia Elm 2020-01-01.."]
    expect history_of(family.leo).last() == "Fir 2020-01-01.."
  })
}

test "a withdrawal that contradicts an unread edit waits for a registrar" {
  with_server(() => {
    family = Family()
    family.correct(family.mia, "2020-01-10", "2020-01-20", family.oak)
    (first, second) = (withdraw(3, 3).text_at("case"), withdraw(3, 3).text_at("case"))
    case = auditor().get("/cases/{first}")
    expect case.json_at("proposal") == `{"kind":"withdrawal","household_move":3}`
    expect lines(case, "would_cover") == ["Leo Elm 2020-01-01..", "Mia Elm 2020-01-01.."]
    expect shown(3).status == "standing" and history_of(family.leo).size == 2

    expect rule_on(first, "accept", 3).text_at("error") == "stale_revision"
    expect rule_on(first, "accept", 4).int_at("ruling.revision") == 5
    expect shown(3).status == "withdrawn" and shown(3).versions[1].recorded_by == "rita"

    outdated = auditor().get("/cases/{second}")
    expect outdated.json_at("would_cover") == "[]" and outdated.json_at("disputes") == "[]"
    expect rule_on(second, "accept", 5).text_at("error") == "move_changed"
    expect rule_on(second, "reject", 5).status() == 200
  })
}

test "a withdrawal doesn't drop a move that was reported again, unless its clerk read that" {
  with_server(() => {
    family = Family()
    family.move(family.leo, "2019-09-01", family.oak)
    family.move(family.leo, "2020-01-01", family.oak)
    read_revision = each(4, 5)
    expect withdraw(3, read_revision).status() == 201
    expect moves_of(family.leo).has("2020-01-01") == (read_revision == 4)
  })
}
