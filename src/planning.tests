import server/scenarios { Reply }
import ./family { Family, lines, send_household_move }
import ./office { auditor, history_of, new_resident, other_clerk, rule_on, with_server }

with scenarios

fn Family.leave_elm(self, on: Str, to: Str, read_revision: Int, staying: List<Text> = []) -> Reply {
  send_household_move(@elm, on, to, staying, read_revision, by: other_clerk())
}

test "a household move takes those who lived there then, each as far as their own next move" {
  with_server(() => {
    family = Family.at_elm()
    (left, leaves, arrives, lodger) =
      (new_resident("A"), new_resident("B"), new_resident("C"), new_resident("D"))
    for resident in [left, leaves, lodger] { family.move(resident, "2010-01-01", family.elm) }
    family.move(left, "2012-01-01", family.ash)
    family.move(leaves, "2015-01-01", family.ash)
    family.move(arrives, "2015-01-01", family.elm)
    family.move(family.leo, "2020-01-01", family.ash)

    expect family.leave_elm("2015-01-01", family.oak, 9, [lodger]).int_at("covers.size") == 2
    expect history_of(family.mia) == ["Elm 2010-01-01..2015-01-01", "Oak 2015-01-01.."]
    expect history_of(family.leo)
      == ["Elm 2010-01-01..2015-01-01", "Oak 2015-01-01..2020-01-01", "Ash 2020-01-01.."]
    for resident in [left, leaves, arrives, lodger] {
      expect history_of(resident) == history_of(resident, "revision=9")
    }
  })
}

test "a second report of a household's move doesn't move the lodger alone" {
  with_server(() => {
    family = Family.at_elm()
    expect family.leave_elm("2020-01-01", family.oak, 2, [family.leo]).int_at("revision") == 3
    reply = family.leave_elm("2020-02-01", family.ash, 2)
    expect reply.status() == 202 and history_of(family.leo) == ["Elm 2010-01-01.."]

    case = reply.text_at("case")
    shown = auditor().get("/cases/{case}")
    expect lines(shown, "would_cover") == ["Leo Ash 2020-02-01..", "Mia Ash 2020-02-01.."]
    expect shown.int_at("disputes.size") == 1 and shown.int_at("disputes.0.revision") == 3
    expect shown.text_at("disputes.0.resident") == family.mia
    expect shown.text_at("disputes.0.from") == "2020-02-01"
    expect shown.json_at("disputes.0.until") == "null"

    expect rule_on(case, "accept", 3).status() == 200
    expect history_of(family.mia)
      == ["Elm 2010-01-01..2020-01-01", "Oak 2020-01-01..2020-02-01", "Ash 2020-02-01.."]
    expect history_of(family.leo) == ["Elm 2010-01-01..2020-02-01", "Ash 2020-02-01.."]
  })
}

test "a clerk who has read that the others left can move the lodger alone" {
  with_server(() => {
    family = Family.at_elm()
    _ = family.leave_elm("2020-01-01", family.oak, 2, [family.leo])
    reply = family.leave_elm("2020-02-01", family.ash, 3)
    expect reply.status() == 201
    expect lines(reply) == ["Leo Ash 2020-02-01.."]
  })
}

test "someone who was away up to the moving day is taken along, unless the clerk had read that" {
  with_server(() => {
    family = Family.at_elm()
    family.correct(family.mia, "2019-06-01", "2020-01-01", family.ash)
    expect family.revision() == 3

    read_revision = each(2, 3)
    reply = family.leave_elm("2020-01-01", family.oak, read_revision)
    expect reply.status() == 201
    if read_revision == 2 {
      expect lines(reply) == ["Leo Oak 2020-01-01..", "Mia Oak 2020-01-01.."]
      expect history_of(family.mia)
        == ["Elm 2010-01-01..2019-06-01", "Ash 2019-06-01..2020-01-01", "Oak 2020-01-01.."]
    } else {
      expect lines(reply) == ["Leo Oak 2020-01-01.."]
    }
  })
}

test "a household move goes to a registrar if an unread edit took a member somewhere else" {
  with_server(() => {
    family = Family.at_elm()
    family.move(family.leo, "2019-09-01", family.ash)
    expect family.leave_elm("2020-01-01", family.oak, 2).status() == 202
    expect history_of(family.mia) == ["Elm 2010-01-01.."]
    expect history_of(family.leo).last() == "Ash 2019-09-01.."
  })
}

test "a household move covers a member whom an unread edit sent ahead to the new home" {
  with_server(() => {
    family = Family.at_elm()
    family.move(family.leo, "2019-09-01", family.oak)
    reply = family.leave_elm("2020-01-01", family.oak, 2)
    expect reply.status() == 201
    expect lines(reply) == ["Leo Oak 2020-01-01..", "Mia Oak 2020-01-01.."]
    expect history_of(family.leo) == ["Elm 2010-01-01..2019-09-01", "Oak 2019-09-01.."]
  })
}

test "a dispute about one member holds back the whole household" {
  with_server(() => {
    family = Family.at_elm()

    // The clerk hasn't read that Leo left on the same day, or else that Pia had moved in.
    (disputed, on, to) =
      each((family.leo, "2015-01-01", family.ash), (family.pia, "2014-01-01", family.elm))
    family.move(disputed, on, to)

    case = family.leave_elm("2015-01-01", family.oak, 2).text_at("case")
    expect auditor().get("/cases/{case}").text_at("disputes.0.resident") == disputed
    expect history_of(family.mia) == ["Elm 2010-01-01.."]

    expect rule_on(case, "accept", 3).status() == 200
    for resident in [family.mia, family.leo, disputed] {
      expect history_of(resident).last() == "Oak 2015-01-01.."
    }
  })
}

test "a household's move that's reported twice goes to a registrar only if the reports differ" {
  with_server(() => {
    family = Family.at_elm()
    expect family.leave_elm("2015-01-01", family.oak, 2).status() == 201
    expect family.leave_elm("2015-01-01", family.oak, 2).status() == 201
    expect family.leave_elm("2015-01-01", family.ash, 2).status() == 202
    expect family.leave_elm("2015-01-05", family.ash, 2).status() == 202
    expect history_of(family.mia) == ["Elm 2010-01-01..2015-01-01", "Oak 2015-01-01.."]
  })
}

test "someone who was away the night before is taken alone too, unless the clerk had read that" {
  with_server(() => {
    family = Family.at_elm()

    // This covers only the day before the move, so the two don't contradict each other.
    family.correct(family.mia, "2014-12-31", "2015-01-01", family.ash)
    expect family.leave_elm("2015-01-01", family.oak, 3, [family.leo]).text_at("error")
      == "nobody_to_move"
    expect family.leave_elm("2015-01-01", family.oak, 2, [family.leo]).status() == 201
    expect history_of(family.mia)
      == ["Elm 2010-01-01..2014-12-31", "Ash 2014-12-31..2015-01-01", "Oak 2015-01-01.."]
  })
}

test "a ruling doesn't move someone whom the case didn't show its registrar" {
  with_server(() => {
    family = Family.at_elm()
    pia = family.pia
    family.move(pia, "2015-01-01", family.elm)
    family.move(family.mia, "2015-01-01", family.ash)
    case = family.leave_elm("2015-01-01", family.oak, 3).text_at("case")
    shown = auditor().get("/cases/{case}")
    expect shown.int_at("would_cover.size") == 2 and not shown.contains(pia)

    // This makes Pia a member, though it covers none of the days that the move does.
    family.move(pia, "2014-12-20", family.elm)
    reply = rule_on(case, "accept", shown.int_at("revision"))
    expect history_of(pia) == ["Elm 2014-12-20.."]
    expect reply.text_at("error") == "stale_revision"

    shown_again = auditor().get("/cases/{case}")
    expect shown_again.contains(pia)
    expect rule_on(case, "accept", shown_again.int_at("revision")).status() == 200
  })
}

test "a household move that makes no sense is refused" {
  with_server(() => {
    family = Family.at_elm()
    for on in ["0000-01-01", "2010-01-01"] {
      expect family.leave_elm(on, family.oak, 2).text_at("error") == "nobody_to_move"
    }

    for to in [family.elm, "nowhere"] {
      expect family.leave_elm("2015-01-01", to, 2).text_at("field") == "to"
    }

    expect family.leave_elm("2015-01-01", family.oak, 2, ["nobody"]).text_at("field") == "staying"

    expect send_household_move("nowhere", "2015-01-01", family.oak, [], 2).status() == 404
    expect send_household_move(family.elm, "2015-01-01", family.oak, [], 2, auditor()).status()
      == 403
  })
}
