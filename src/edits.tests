import server/scenarios
import ./family { Family, lines, moves_of, send_correction, send_move }
import ./office {
  auditor, clerk, correction, history_of, new_address, new_resident, registrar, rule_on,
  with_server,
}

with scenarios

test "corrections split and join a resident's periods" {
  with_server(() => {
    (mia, elm, oak) = (new_resident("Mia"), new_address("Elm"), new_address("Oak"))
    expect send_correction(mia, "2010-01-01", none, elm, 0).int_at("revision") == 1
    expect send_correction(mia, "2015-01-01", "2016-01-01", oak, 1).status() == 201
    expect history_of(mia)
      == ["Elm 2010-01-01..2015-01-01", "Oak 2015-01-01..2016-01-01", "Elm 2016-01-01.."]

    expect send_correction(mia, "2015-01-01", "2016-01-01", elm, 2).status() == 201
    expect history_of(mia) == ["Elm 2010-01-01.."]

    expect send_correction(mia, "0000-01-01", "9999-12-31", none, 3).status() == 201
    expect history_of(mia) == ["Elm 9999-12-31.."]
  })
}

test "a correction that makes no sense is refused, and names the field" {
  with_server(() => {
    (mia, elm) = (new_resident("Mia"), new_address("Elm"))
    (body, field) = each(
      (correction("2020-01-01", "2020-01-01", elm, 0), "until"),
      (correction("2020-02-30", none, elm, 0), "from"),
      (correction("2020-01-01", none, "nowhere", 0), "address"),
      (correction("2020-01-01", none, "x".repeat(20_000), 0), "address"),
      (correction("2020-01-01", none, elm, 1), "read_revision"),
      (correction("2020-01-01", none, elm, -1), "read_revision"),
      (`{"from":"2020-01-01","address":null,"read_revision":0}`, "until"),
      (`{"from":"2020-01-01","until":null,"read_revision":0}`, "address"),
      (`{"from":"2020-01-01","until":null,"address":null}`, "read_revision"),
    )

    reply = clerk().post("/residents/{mia}/corrections", body)
    expect reply.status() == 400 and reply.text_at("field") == field
  })
}

test "a correction takes a clerk and a registered resident" {
  with_server(() => {
    mia = new_resident("Mia")
    body = correction("2020-01-01", none, new_address("Elm"), 0)
    expect auditor().post("/residents/{mia}/corrections", body).status() == 403
    expect registrar().post("/residents/{mia}/corrections", body).status() == 403
    expect clerk().post("/residents/nobody/corrections", body).status() == 404
    expect clerk().get("/residents/nobody/history").status() == 404
  })
}

test "a correction leaves standing a move that its clerk hadn't read" {
  with_server(() => {
    (mia, elm, oak) = (new_resident("Mia"), new_address("Elm"), new_address("Oak"))
    _ = send_move(mia, "2020-01-01", elm, 0)

    // The move is just past the correction's end, or inside it.
    until: Text? = each(some("2020-01-01"), none)
    expect send_correction(mia, "2010-01-01", until, elm, 0).status() == 201

    _ = send_move(mia, "2015-01-01", oak, 2)
    expect history_of(mia)
      == ["Elm 2010-01-01..2015-01-01", "Oak 2015-01-01..2020-01-01", "Elm 2020-01-01.."]
  })
}

test "confirming an address up to a recorded move keeps that move" {
  with_server(() => {
    family = Family.at_elm()
    family.move(family.mia, "2020-01-01", family.elm)
    family.correct(family.mia, "2018-01-01", "2020-01-01", family.elm)
    expect moves_of(family.mia) == ["2010-01-01", "2020-01-01"]

    backdated = send_move(family.mia, "2015-01-01", family.oak, 4)
    expect backdated.text_at("covers.0.until") == "2020-01-01"
    expect history_of(family.mia).last() == "Elm 2020-01-01.."
  })
}

test "a correction gives a move an earlier date, and sending it again changes nothing" {
  with_server(() => {
    family = Family.at_elm()
    family.move(family.mia, "2020-01-01", family.oak)
    for _ in 0..2 {
      family.correct(family.mia, "2019-12-01", "2020-01-01", family.oak)
      expect moves_of(family.mia) == ["2010-01-01", "2019-12-01"]
    }
  })
}

test "a move takes a clerk, a registered resident and a destination" {
  with_server(() => {
    mia = new_resident("Mia")
    expect send_move(mia, "2020-01-01", none, 0, by: auditor()).status() == 403
    expect send_move("nobody", "2020-01-01", none, 0).status() == 404
    expect send_move(mia, "2020-01-01", "nowhere", 0).text_at("field") == "to"
    no_destination = `{"on":"2020-01-01","read_revision":0}`
    expect clerk().post("/residents/{mia}/moves", no_destination).text_at("field") == "to"
  })
}

test "a correction leaves standing a move that an unread correction began with" {
  with_server(() => {
    family = Family.at_elm()
    family.correct(family.mia, "2015-01-01", none, family.oak)
    until = each("2016-01-01", "2015-01-01")
    expect send_correction(family.mia, "2012-01-01", until, family.oak, 2).status() == 201
    expect moves_of(family.mia) == ["2010-01-01", "2012-01-01", "2015-01-01"]

    backdated = send_move(family.mia, "2013-01-01", family.ash, 4)
    expect lines(backdated) == ["Mia Ash 2013-01-01..2015-01-01"]
    expect history_of(family.mia).last() == "Oak 2015-01-01.."
  })
}

test "a correction removes a move that its clerk read, or that only ends an unread correction" {
  with_server(() => {
    family = Family.at_elm()
    family.correct(family.mia, "2015-01-01", none, family.oak)
    family.correct(family.mia, "2012-01-01", "2016-01-01", family.oak)
    expect moves_of(family.mia) == ["2010-01-01", "2012-01-01"]

    family.correct(family.leo, "2015-01-01", "2016-01-01", family.oak)
    reply = send_correction(family.leo, "2011-01-01", none, family.elm, 2)
    expect reply.status() == 202 and rule_on(reply.text_at("case"), "accept", 5).status() == 200
    expect moves_of(family.leo) == ["2010-01-01"]
  })
}
