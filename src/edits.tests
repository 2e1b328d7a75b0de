import server/scenarios
import ./family { Family, lines, moves_of }
import ./office {
  auditor, clerk, correction, history_of, move, new_address, new_resident, registrar, rule_on,
  with_server,
}

with scenarios

test "corrections split and join a resident's periods" {
  with_server(() => {
    (mia, elm, oak) = (new_resident("Mia"), new_address("Elm"), new_address("Oak"))
    path = "/residents/{mia}/corrections"
    expect clerk().post(path, correction("2010-01-01", none, elm, 0)).int_at("revision") == 1
    expect clerk().post(path, correction("2015-01-01", "2016-01-01", oak, 1)).status() == 201
    expect history_of(mia)
      == ["Elm 2010-01-01..2015-01-01", "Oak 2015-01-01..2016-01-01", "Elm 2016-01-01.."]

    expect clerk().post(path, correction("2015-01-01", "2016-01-01", elm, 2)).status() == 201
    expect history_of(mia) == ["Elm 2010-01-01.."]

    expect clerk().post(path, correction("0000-01-01", "9999-12-31", none, 3)).status() == 201
    expect history_of(mia) == ["Elm 9999-12-31.."]
  })
}

test "a correction that makes no sense is refused, and names the field" {
  with_server(() => {
    (mia, elm) = (new_resident("Mia"), new_address("Elm"))
    (body, field) = each(
      (correction("2020-01-01", "2020-01-01", elm, 0), "until"),
      (correction("2020-02-30", none, elm, 0), "from"),
      (correction("2020-01-01", none, "nowhere", 0), "address"),
      (correction("2020-01-01", none, "x".repeat(20_000), 0), "address"),
      (correction("2020-01-01", none, elm, 1), "read_revision"),
      (correction("2020-01-01", none, elm, -1), "read_revision"),
      (`{"from":"2020-01-01","address":null,"read_revision":0}`, "until"),
      (`{"from":"2020-01-01","until":null,"read_revision":0}`, "address"),
      (`{"from":"2020-01-01","until":null,"address":null}`, "read_revision"),
    )

    reply = clerk().post("/residents/{mia}/corrections", body)
    expect reply.status() == 400 and reply.text_at("field") == field
  })
}

test "a correction takes a clerk and a registered resident" {
  with_server(() => {
    mia = new_resident("Mia")
    body = correction("2020-01-01", none, new_address("Elm"), 0)
    expect auditor().post("/residents/{mia}/corrections", body).status() == 403
    expect registrar().post("/residents/{mia}/corrections", body).status() == 403
    expect clerk().post("/residents/nobody/corrections", body).status() == 404
    expect clerk().get("/residents/nobody/history").status() == 404
  })
}

test "a backdated move stops at the next recorded move, whether or not the clerk read that" {
  with_server(() => {
    (mia, elm, oak) = (new_resident("Mia"), new_address("Elm"), new_address("Oak"))
    path = "/residents/{mia}/moves"
    _ = clerk().post(path, move("2020-01-01", oak, 0))
    reply = clerk().post(path, move("2015-01-01", elm, each(0, 1)))
    expect reply.status() == 201 and reply.text_at("covers.0.until") == "2020-01-01"
    expect history_of(mia) == ["Elm 2015-01-01..2020-01-01", "Oak 2020-01-01.."]
  })
}

test "moves give the same history in whatever order they're reported" {
  with_server(() => {
    (mia, elm) = (new_resident("Mia"), new_address("Elm"))
    moves: List<(Text, Text?)> = [("2010-01-01", elm), ("2015-01-01", none), ("2020-01-01", elm)]
    order = each([0, 1, 2], [0, 2, 1], [1, 0, 2], [1, 2, 0], [2, 0, 1], [2, 1, 0])
    for revision, i in order {
      _ = clerk().post("/residents/{mia}/moves", move(moves[i].0, moves[i].1, revision))
    }

    expect history_of(mia) == ["Elm 2010-01-01..2015-01-01", "Elm 2020-01-01.."]
  })
}

test "a move covers no more than its clerk expected, if the next one is corrected away" {
  with_server(() => {
    (mia, elm, oak) = (new_resident("Mia"), new_address("Elm"), new_address("Oak"))
    _ = clerk().post("/residents/{mia}/moves", move("2020-01-01", oak, 0))
    _ = clerk()
      .post("/residents/{mia}/corrections", correction("2020-01-01", "2021-01-01", none, 1))
    expect clerk().post("/residents/{mia}/moves", move("2015-01-01", elm, 1)).status() == 201
    expect history_of(mia) == ["Elm 2015-01-01..2020-01-01", "Oak 2021-01-01.."]
  })
}

test "a correction leaves standing a move that its clerk hadn't read" {
  with_server(() => {
    (mia, elm, oak) = (new_resident("Mia"), new_address("Elm"), new_address("Oak"))
    path = "/residents/{mia}"
    _ = clerk().post("{path}/moves", move("2020-01-01", elm, 0))

    // The move is just past the correction's end, or inside it.
    until: Text? = each(some("2020-01-01"), none)
    expect clerk().post("{path}/corrections", correction("2010-01-01", until, elm, 0)).status()
      == 201

    _ = clerk().post("{path}/moves", move("2015-01-01", oak, 2))
    expect history_of(mia)
      == ["Elm 2010-01-01..2015-01-01", "Oak 2015-01-01..2020-01-01", "Elm 2020-01-01.."]
  })
}

test "confirming an address up to a recorded move keeps that move" {
  with_server(() => {
    (mia, elm, oak) = (new_resident("Mia"), new_address("Elm"), new_address("Oak"))
    path = "/residents/{mia}"
    _ = clerk().post("{path}/moves", move("2010-01-01", elm, 0))
    _ = clerk().post("{path}/moves", move("2020-01-01", elm, 1))
    confirmation = correction("2018-01-01", "2020-01-01", elm, 2)
    expect clerk().post("{path}/corrections", confirmation).status() == 201
    expect auditor().get("{path}/history").json_at("moves") == `["2010-01-01","2020-01-01"]`

    backdated = clerk().post("{path}/moves", move("2015-01-01", oak, 3))
    expect backdated.text_at("covers.0.until") == "2020-01-01"
    expect history_of(mia).last() == "Elm 2020-01-01.."
  })
}

test "a correction gives a move an earlier date, and sending it again changes nothing" {
  with_server(() => {
    (mia, elm, oak) = (new_resident("Mia"), new_address("Elm"), new_address("Oak"))
    path = "/residents/{mia}"
    _ = clerk().post("{path}/moves", move("2010-01-01", elm, 0))
    _ = clerk().post("{path}/moves", move("2020-01-01", oak, 1))
    for read_revision in [2, 3] {
      earlier = correction("2019-12-01", "2020-01-01", oak, read_revision)
      expect clerk().post("{path}/corrections", earlier).status() == 201
      expect auditor().get("{path}/history").json_at("moves") == `["2010-01-01","2019-12-01"]`
    }
  })
}

test "a move doesn't bring back one that an unread correction removed" {
  with_server(() => {
    (mia, elm, oak) = (new_resident("Mia"), new_address("Elm"), new_address("Oak"))
    path = "/residents/{mia}"
    _ = clerk().post("{path}/moves", move("2020-01-01", elm, 0))
    _ = clerk().post("{path}/corrections", correction("2010-01-01", none, elm, 1))
    expect clerk().post("{path}/moves", move("2010-01-01", elm, 1)).status() == 201

    _ = clerk().post("{path}/moves", move("2015-01-01", oak, 3))
    expect history_of(mia) == ["Elm 2010-01-01..2015-01-01", "Oak 2015-01-01.."]
  })
}

test "a move takes a clerk, a registered resident and a destination" {
  with_server(() => {
    path = "/residents/{new_resident("Mia")}/moves"
    expect auditor().post(path, move("2020-01-01", none, 0)).status() == 403
    expect clerk().post("/residents/nobody/moves", move("2020-01-01", none, 0)).status() == 404
    expect clerk().post(path, move("2020-01-01", "nowhere", 0)).text_at("field") == "to"
    expect clerk().post(path, `{"on":"2020-01-01","read_revision":0}`).text_at("field") == "to"
  })
}

test "a correction leaves standing a move that an unread correction began with" {
  with_server(() => {
    family = Family.at_elm()
    path = "/residents/{family.mia}"
    family.correct(family.mia, "2015-01-01", none, family.oak)
    stale = correction("2012-01-01", each("2016-01-01", "2015-01-01"), family.oak, 2)
    expect clerk().post("{path}/corrections", stale).status() == 201
    expect moves_of(family.mia) == ["2010-01-01", "2012-01-01", "2015-01-01"]

    backdated = clerk().post("{path}/moves", move("2013-01-01", family.ash, 4))
    expect lines(backdated) == ["Mia Ash 2013-01-01..2015-01-01"]
    expect history_of(family.mia).last() == "Oak 2015-01-01.."
  })
}

test "a correction removes a move that its clerk read, or that only ends an unread correction" {
  with_server(() => {
    family = Family.at_elm()
    family.correct(family.mia, "2015-01-01", none, family.oak)
    family.correct(family.mia, "2012-01-01", "2016-01-01", family.oak)
    expect moves_of(family.mia) == ["2010-01-01", "2012-01-01"]

    family.correct(family.leo, "2015-01-01", "2016-01-01", family.oak)
    stale = correction("2011-01-01", none, family.elm, 2)
    reply = clerk().post("/residents/{family.leo}/corrections", stale)
    expect reply.status() == 202 and rule_on(reply.text_at("case"), "accept", 5).status() == 200
    expect moves_of(family.leo) == ["2010-01-01"]
  })
}
