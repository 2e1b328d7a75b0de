import json
import server/scenarios { day, move_clock }
import ./family { Family, Shown, Version, listed, send_household_move, shown }
import ./office { auditor, rule_on, with_server }

with scenarios

test "a household move is remembered under its revision" {
  with_server(() => {
    family = Family()
    expect shown(3) == Shown {
      revision: 3,
      is_final: false,
      id: 3,
      leaving: family.elm,
      on: "2020-01-01",
      to: family.oak,
      members: [family.mia, family.leo].sorted(),
      staying: [],
      left_behind: [],
      taken_wrongly: [],
      status: "standing",
      versions: [Version { revision: 3, recorded_by: "ann@northby" }],
    }

    edits = auditor().get("/residents/{family.mia}/edits")
    expect edits.json_at("items.0.household_move") == "null"
    expect edits.int_at("items.1.household_move") == 3
    for id in ["1", "4", "-1", "three"] {
      expect auditor().get("/household-moves/{id}").status() == 404
    }
  })
}

test "a move shows who was left behind or taken wrongly, but not before that was known" {
  with_server(() => {
    family = Family()
    move_clock(day)
    family.move(family.pia, "2019-12-01", family.elm)
    family.move(family.leo, "2019-09-01", family.ash)
    expect shown(3).left_behind == [family.pia] and shown(3).taken_wrongly == [family.leo]
    expect shown(3).members.has(family.leo) and shown(3).status == "mismatched"
    expect shown(3, "revision=4").taken_wrongly.is_empty()

    at_first = shown(3, "known_on=2027-03-01")
    expect at_first.status == "standing" and at_first.revision == 3 and at_first.is_final
    for as_of in ["revision=2", "known_on=2027-02-28"] {
      expect auditor().get("/household-moves/3?{as_of}").status() == 404
    }

    for as_of in ["revision=6", "known_on=", "known_on=2027-03-01&revision=3"] {
      expect auditor().get("/household-moves/3?{as_of}").status() == 400
    }
  })
}

test "a lodger and a former member are staying, and the next tenant isn't left behind" {
  with_server(() => {
    family = Family()
    family.correct(family.leo, "2020-01-01", none, family.elm)
    family.move(family.pia, "2020-01-01", family.elm)
    expect shown(3).members == [family.mia] and shown(3).staying == [family.leo]
    expect shown(3).status == "standing"

    family.move_household(family.elm, "2021-01-01", none, [family.pia, family.pia])
    expect shown(6).members == [family.leo] and shown(6).staying == [family.pia]
    expect shown(6).status == "standing"
    expect auditor().get("/household-moves/6").json_at("to") == "null"
  })
}

test "a household move from a case is remembered once it's accepted" {
  with_server(() => {
    family = Family()
    case = send_household_move(family.elm, "2020-01-01", family.ash, [], 2).text_at("case")
    expect auditor().get("/household-moves/4").status() == 404

    expect rule_on(case, "accept", 3).int_at("ruling.revision") == 4
    expect shown(4).versions == [Version { revision: 4, recorded_by: "rita" }]
    expect shown(4).members.size == 2 and shown(3).members.is_empty()
  })
}

test "household moves are listed oldest first, by status and by the address that they leave" {
  with_server(() => {
    family = Family()
    family.move_household(family.oak, "2022-01-01", family.elm)
    family.move_household(family.elm, "2015-01-01", none, [family.leo])
    family.move(family.pia, "2021-01-01", family.oak)

    // Mia was abroad before move 3, and Pia stayed at Oak after move 4.
    pages = "limit={each(1, 2, 100)}"
    expect listed(pages) == [3, 4, 5]
    expect listed("{pages}&status=mismatched") == [3, 4]
      and listed("{pages}&status=standing") == [5]
    expect listed("{pages}&leaving={family.elm}") == [3, 5]
    expect listed("{pages}&leaving={family.elm}&status=mismatched") == [3]
    expect listed("status=withdrawn").is_empty() and listed("leaving=nowhere").is_empty()
    expect auditor().get("/household-moves?status=lost").status() == 400

    last = json.object().put("id", 5).put("leaving", family.elm).put("on", "2015-01-01")
    expect auditor().get("/household-moves").json_at("items.2")
      == last.put<Text?>("to", none).put("status", "standing").finish()
  })
}
