// Where a backdated move stops.
import server/scenarios { Reply }
import ./family {
  Family, amend_shown, lines, listed, moves_of, send_correction, send_move, withdraw,
}
import ./office { auditor, history_of, new_address, new_resident, rule_on, with_server }

with scenarios

test "a backdated move stops at the next recorded move, whether or not the clerk read that" {
  with_server(() => {
    (mia, elm, oak) = (new_resident("Mia"), new_address("Elm"), new_address("Oak"))
    _ = send_move(mia, "2020-01-01", oak, 0)
    reply = send_move(mia, "2015-01-01", elm, each(0, 1))
    expect reply.status() == 201 and reply.text_at("covers.0.until") == "2020-01-01"
    expect history_of(mia) == ["Elm 2015-01-01..2020-01-01", "Oak 2020-01-01.."]
  })
}

test "moves give the same history in whatever order they're reported" {
  with_server(() => {
    (mia, elm) = (new_resident("Mia"), new_address("Elm"))
    moves: List<(Text, Text?)> = [("2010-01-01", elm), ("2015-01-01", none), ("2020-01-01", elm)]
    order = each([0, 1, 2], [0, 2, 1], [1, 0, 2], [1, 2, 0], [2, 0, 1], [2, 1, 0])
    for revision, i in order { _ = send_move(mia, moves[i].0, moves[i].1, revision) }

    expect history_of(mia) == ["Elm 2010-01-01..2015-01-01", "Elm 2020-01-01.."]
  })
}

test "a move covers no more than its clerk expected, if the next one is corrected away" {
  with_server(() => {
    (mia, elm, oak) = (new_resident("Mia"), new_address("Elm"), new_address("Oak"))
    _ = send_move(mia, "2020-01-01", oak, 0)
    _ = send_correction(mia, "2020-01-01", "2021-01-01", none, 1)
    expect send_move(mia, "2015-01-01", elm, 1).status() == 201
    expect history_of(mia) == ["Elm 2015-01-01..2020-01-01", "Oak 2021-01-01.."]
  })
}

test "a move doesn't bring back one that an unread correction removed" {
  with_server(() => {
    (mia, elm, oak) = (new_resident("Mia"), new_address("Elm"), new_address("Oak"))
    _ = send_move(mia, "2020-01-01", elm, 0)
    _ = send_correction(mia, "2010-01-01", none, elm, 1)
    expect send_move(mia, "2010-01-01", elm, 1).status() == 201

    _ = send_move(mia, "2015-01-01", oak, 3)
    expect history_of(mia) == ["Elm 2010-01-01..2015-01-01", "Oak 2015-01-01.."]
  })
}

// Mia moves to Ash in 2015, by a clerk who has read nothing since household move 3.
fn Family.backdate_mia(self) -> Reply { send_move(@mia, "2015-01-01", @ash, 3) }

test "a backdated move runs past one that an unread withdrawal removed" {
  with_server(() => {
    family = Family()
    expect withdraw(3, 3).status() == 201
    reply = family.backdate_mia()
    expect reply.status() == 202 and rule_on(reply.text_at("case"), "accept", 4).status() == 200
    expect history_of(family.mia) == ["Elm 2010-01-01..2015-01-01", "Ash 2015-01-01.."]
    expect moves_of(family.mia) == ["2010-01-01", "2015-01-01"]
  })
}

test "a backdated move runs on to the date that an unread amendment gave the next one" {
  with_server(() => {
    family = Family()
    expect amend_shown(3, on: "2020-02-01").status() == 201
    case = auditor().get("/cases/{family.backdate_mia().text_at("case")}")
    expect lines(case, "would_cover") == ["Mia Ash 2015-01-01..2020-02-01"]
  })
}

test "a backdated move stops at one that an unread correction was the last to remove" {
  with_server(() => {
    family = Family()
    if each(false, true) {
      expect withdraw(3, 3).status() == 201
      family.move_household(family.elm, "2020-01-01", family.oak)
    }

    family.correct(family.mia, "2020-01-01", none, family.elm)

    // She's no longer a member, so this removes no move of hers.
    if each(false, true) {
      expect withdraw(listed("status=standing")[0], family.revision()).status() == 201
    }

    expect family.backdate_mia().status() == 201
    expect history_of(family.mia)
      == ["Elm 2010-01-01..2015-01-01", "Ash 2015-01-01..2020-01-01", "Elm 2020-01-01.."]
  })
}
