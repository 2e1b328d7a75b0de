import json
import server/scenarios { Reply }
import ./office {
  auditor, clerk, correction, history_of, household_move, move, new_address, new_resident,
  other_clerk, rule_on, with_server,
}
import ./views { Covered }

with scenarios

data Street { elm: Text, oak: Text, ash: Text, mia: Text, leo: Text }

// Mia and Leo have lived at Elm since 2010, and the register is at revision 2.
fn Street.new() -> Street {
  (elm, mia, leo) = (new_address("Elm"), new_resident("Mia"), new_resident("Leo"))
  record_move(mia, "2010-01-01", elm)
  record_move(leo, "2010-01-01", elm)
  Street { elm, oak: new_address("Oak"), ash: new_address("Ash"), mia, leo }
}

fn record_move(resident: Str, on: Str, to: Str) {
  revision = clerk().get("/residents/{resident}/history").int_at("revision")
  expect clerk().post("/residents/{resident}/moves", move(on, to, revision)).status() == 201
}

fn Street.leave_elm(self, on: Str, to: Str, read_revision: Int, staying: List<Text> = []) -> Reply {
  other_clerk()
    .post("/addresses/{@elm}/household-moves", household_move(on, to, staying, read_revision))
}

// Expects this field of the reply to cover just these residents, from that day with no end.
fn expect_open_ended(reply: Reply, field: Str, residents: [Text], from: Str, address: Str) {
  covers = json.decode<List<Covered>>(reply.json_at(field))
  expect covers.map(it => it.resident).sorted() == residents.sorted()
  expect covers.all(it => "{it.from}" == from and it.until is none and it.address == address)
}

test "a household move takes those who lived there then, each as far as their own next move" {
  with_server(() => {
    street = Street()
    (left, leaves, arrives, lodger) =
      (new_resident("A"), new_resident("B"), new_resident("C"), new_resident("D"))
    for resident in [left, leaves, lodger] { record_move(resident, "2010-01-01", street.elm) }
    record_move(left, "2012-01-01", street.ash)
    record_move(leaves, "2015-01-01", street.ash)
    record_move(arrives, "2015-01-01", street.elm)
    record_move(street.leo, "2020-01-01", street.ash)

    expect street.leave_elm("2015-01-01", street.oak, 9, [lodger]).int_at("covers.size") == 2
    expect history_of(street.mia) == ["Elm 2010-01-01..2015-01-01", "Oak 2015-01-01.."]
    expect history_of(street.leo)
      == ["Elm 2010-01-01..2015-01-01", "Oak 2015-01-01..2020-01-01", "Ash 2020-01-01.."]
    for resident in [left, leaves, arrives, lodger] {
      expect history_of(resident) == history_of(resident, "revision=9")
    }
  })
}

test "a second report of a household's move doesn't move the lodger alone" {
  with_server(() => {
    street = Street()
    expect street.leave_elm("2020-01-01", street.oak, 2, [street.leo]).int_at("revision") == 3
    reply = street.leave_elm("2020-02-01", street.ash, 2)
    expect reply.status() == 202 and history_of(street.leo) == ["Elm 2010-01-01.."]

    case = reply.text_at("case")
    shown = auditor().get("/cases/{case}")
    expect_open_ended(shown, "would_cover", [street.mia, street.leo], "2020-02-01", street.ash)
    expect shown.int_at("disputes.size") == 1 and shown.int_at("disputes.0.revision") == 3
    expect shown.text_at("disputes.0.resident") == street.mia
    expect shown.text_at("disputes.0.from") == "2020-02-01"
    expect shown.json_at("disputes.0.until") == "null"

    expect rule_on(case, "accept", 3).status() == 200
    expect history_of(street.mia)
      == ["Elm 2010-01-01..2020-01-01", "Oak 2020-01-01..2020-02-01", "Ash 2020-02-01.."]
    expect history_of(street.leo) == ["Elm 2010-01-01..2020-02-01", "Ash 2020-02-01.."]
  })
}

test "a clerk who has read that the others left can move the lodger alone" {
  with_server(() => {
    street = Street()
    _ = street.leave_elm("2020-01-01", street.oak, 2, [street.leo])
    reply = street.leave_elm("2020-02-01", street.ash, 3)
    expect reply.status() == 201
    expect_open_ended(reply, "covers", [street.leo], "2020-02-01", street.ash)
  })
}

test "someone who was away up to the moving day is taken along, unless the clerk had read that" {
  with_server(() => {
    street = Street()
    away = correction("2019-06-01", "2020-01-01", street.ash, 2)
    expect clerk().post("/residents/{street.mia}/corrections", away).int_at("revision") == 3

    read_revision = each(2, 3)
    reply = street.leave_elm("2020-01-01", street.oak, read_revision)
    expect reply.status() == 201
    if read_revision == 2 {
      expect_open_ended(reply, "covers", [street.mia, street.leo], "2020-01-01", street.oak)
      expect history_of(street.mia)
        == ["Elm 2010-01-01..2019-06-01", "Ash 2019-06-01..2020-01-01", "Oak 2020-01-01.."]
    } else {
      expect_open_ended(reply, "covers", [street.leo], "2020-01-01", street.oak)
    }
  })
}

test "a household move goes to a registrar if an unread edit took a member somewhere else" {
  with_server(() => {
    street = Street()
    record_move(street.leo, "2019-09-01", street.ash)
    expect street.leave_elm("2020-01-01", street.oak, 2).status() == 202
    expect history_of(street.mia) == ["Elm 2010-01-01.."]
    expect history_of(street.leo).last() == "Ash 2019-09-01.."
  })
}

test "a household move covers a member whom an unread edit sent ahead to the new home" {
  with_server(() => {
    street = Street()
    record_move(street.leo, "2019-09-01", street.oak)
    reply = street.leave_elm("2020-01-01", street.oak, 2)
    expect reply.status() == 201
    expect_open_ended(reply, "covers", [street.mia, street.leo], "2020-01-01", street.oak)
    expect history_of(street.leo) == ["Elm 2010-01-01..2019-09-01", "Oak 2019-09-01.."]
  })
}

test "a dispute about one member holds back the whole household" {
  with_server(() => {
    street = Street()

    // The clerk hasn't read that Leo left on the same day, or else that Pia had moved in.
    (disputed, on, to) =
      each((street.leo, "2015-01-01", street.ash), (new_resident("Pia"), "2014-01-01", street.elm))
    record_move(disputed, on, to)

    case = street.leave_elm("2015-01-01", street.oak, 2).text_at("case")
    expect auditor().get("/cases/{case}").text_at("disputes.0.resident") == disputed
    expect history_of(street.mia) == ["Elm 2010-01-01.."]

    expect rule_on(case, "accept", 3).status() == 200
    for resident in [street.mia, street.leo, disputed] {
      expect history_of(resident).last() == "Oak 2015-01-01.."
    }
  })
}

test "a household's move that's reported twice goes to a registrar only if the reports differ" {
  with_server(() => {
    street = Street()
    expect street.leave_elm("2015-01-01", street.oak, 2).status() == 201
    expect street.leave_elm("2015-01-01", street.oak, 2).status() == 201
    expect street.leave_elm("2015-01-01", street.ash, 2).status() == 202
    expect street.leave_elm("2015-01-05", street.ash, 2).status() == 202
    expect history_of(street.mia) == ["Elm 2010-01-01..2015-01-01", "Oak 2015-01-01.."]
  })
}

test "someone who was away the night before is taken alone too, unless the clerk had read that" {
  with_server(() => {
    street = Street()

    // This covers only the day before the move, so the two don't contradict each other.
    night_away = correction("2014-12-31", "2015-01-01", street.ash, 2)
    expect clerk().post("/residents/{street.mia}/corrections", night_away).status() == 201
    expect street.leave_elm("2015-01-01", street.oak, 3, [street.leo]).text_at("error")
      == "nobody_to_move"
    expect street.leave_elm("2015-01-01", street.oak, 2, [street.leo]).status() == 201
    expect history_of(street.mia)
      == ["Elm 2010-01-01..2014-12-31", "Ash 2014-12-31..2015-01-01", "Oak 2015-01-01.."]
  })
}

test "a ruling doesn't move someone whom the case didn't show its registrar" {
  with_server(() => {
    street = Street()
    pia = new_resident("Pia")
    record_move(pia, "2015-01-01", street.elm)
    record_move(street.mia, "2015-01-01", street.ash)
    case = street.leave_elm("2015-01-01", street.oak, 3).text_at("case")
    shown = auditor().get("/cases/{case}")
    expect shown.int_at("would_cover.size") == 2 and not shown.contains(pia)

    // This makes Pia a member, though it covers none of the days that the move does.
    record_move(pia, "2014-12-20", street.elm)
    reply = rule_on(case, "accept", shown.int_at("revision"))
    expect history_of(pia) == ["Elm 2014-12-20.."]
    expect reply.text_at("error") == "stale_revision"

    shown_again = auditor().get("/cases/{case}")
    expect shown_again.contains(pia)
    expect rule_on(case, "accept", shown_again.int_at("revision")).status() == 200
  })
}

test "a household move that makes no sense is refused" {
  with_server(() => {
    street = Street()
    for on in ["0000-01-01", "2010-01-01"] {
      expect street.leave_elm(on, street.oak, 2).text_at("error") == "nobody_to_move"
    }

    for to in [street.elm, "nowhere"] {
      expect street.leave_elm("2015-01-01", to, 2).text_at("field") == "to"
    }

    expect street.leave_elm("2015-01-01", street.oak, 2, ["nobody"]).text_at("field") == "staying"

    body = household_move("2015-01-01", street.oak, [], 2)
    expect clerk().post("/addresses/nowhere/household-moves", body).status() == 404
    expect auditor().post("/addresses/{street.elm}/household-moves", body).status() == 403
  })
}
