// Tests of the server as a whole.
import tasks
import server/access_test { Customer }
import server/request_search
import server/scenarios
import ./family { Family, amend, send_correction, send_household_move, send_move, shown, withdraw }
import ./office {
  auditor, clerk, history_of, household_move, intern, name_of, new_address, new_name, new_resident,
  other_clerk, registrar, rule_on, with_server,
}

with scenarios

test "whatever fails, a household moves together, and a retry doesn't record it twice" {
  with_server(() => {
    Family { mia, leo, elm, oak, .. } = Family.at_elm()
    sender = clerk().with_header("idempotency-key", "the-move")
    reply = simulate(() => send_household_move(elm, "2015-01-01", oak, [], 2, sender))
    expect history_of(mia) == history_of(leo)
    if reply.end is :status(201) { expect history_of(mia).size == 2 }

    expect send_household_move(elm, "2015-01-01", oak, [], 2, sender).int_at("revision") == 3
    expect auditor().get("/residents/{leo}/edits").int_at("items.size") == 2
  })
}

test "whatever fails, an amendment reaches everyone or nobody, and a retry doesn't repeat it" {
  with_server(() => {
    family = Family()
    sender = clerk().with_header("idempotency-key", "the-amendment")
    (path, body) =
      ("/household-moves/3/amendments", household_move("2020-02-01", family.ash, [], 3))
    reply = simulate(() => sender.post(path, body))
    is_amended = shown(3).versions.size == 2
    if reply.end is :status(201) { expect is_amended }
    for resident in [family.mia, family.leo] {
      expect history_of(resident).last()
        == if is_amended { "Ash 2020-02-01.." } else { "Oak 2020-01-01.." }
    }

    expect sender.post(path, body).int_at("revision") == 4 and family.revision() == 4
  })
}

test "of an amendment and a withdrawal that arrive together, only one counts" {
  with_server(() => {
    family = Family()
    statuses = simulate(
      only: [],
      () => tasks.all(
        () => amend(3, "2020-02-01", family.ash, [], 3).status(),
        () => withdraw(3, 3).status(),
      ),
    )

    expect statuses is (201, 409) | (409, 201) and family.revision() == 4
    expect shown(3).status == if statuses.0 == 201 { "standing" } else { "withdrawn" }
    expect history_of(family.mia) == history_of(family.leo)
  })
}

test "whatever fails, a name and its revision are saved together, and just once" {
  with_server(() => {
    family = Family()
    sender = clerk().with_header("idempotency-key", "the-name")
    (path, body) = ("/residents/{family.mia}/name", new_name("Maia", was: "Mia"))
    reply = simulate(() => sender.post(path, body))
    is_corrected = family.revision() == 4
    if reply.end is :status(200) { expect is_corrected }
    expect name_of(family.mia) == if is_corrected { "Maia" } else { "Mia" }

    expect sender.post(path, body).text_at("name") == "Maia" and family.revision() == 4
    earlier = auditor().get("/addresses/{family.elm}/residents?on=2010-01-01&revision=1")
    expect earlier.text_at("residents.0.name") == "Mia"
  })
}

test "of two clerks who correct a name at once, one succeeds, and neither stops a move" {
  with_server(() => {
    family = Family()
    path = "/residents/{family.mia}"
    statuses = simulate(
      only: [],
      () => tasks.all(
        () => clerk().post("{path}/name", new_name("Maia", was: "Mia")).status(),
        () => other_clerk().post("{path}/name", new_name("Mya", was: "Mia")).status(),
        () => send_move(family.mia, "2021-01-01", family.ash, 3).status(),
      ),
    )

    expect statuses is (200, 409, 201) | (409, 200, 201) and family.revision() == 5
    expect name_of(family.mia) == if statuses.0 == 200 { "Maia" } else { "Mya" }
    expect name_of(family.leo) == "Leo"
  })
}

// Sends each kind of edit and leaves a case open, so that generated requests have some to copy.
fn set_up(name: Str) -> Customer {
  (resident, elm, oak) = (new_resident(name), new_address("{name} Elm"), new_address("{name} Oak"))
  path = "/residents/{resident}"
  _ = clerk().post("{path}/name", new_name("{name} Holm", was: name))
  revision = send_move(resident, "2010-01-01", elm, 0).int_at("revision")
  lodgers: List<Text> = [new_resident("{name} A"), new_resident("{name} B")]
  moved = send_household_move(elm, "2015-01-01", oak, lodgers, revision).int_at("revision")
  _ = auditor().get("/household-moves/{moved}")
  amended = amend(moved, "2016-01-01", oak, lodgers, moved).int_at("revision")
  mistake = send_household_move(oak, "2017-01-01", elm, [], amended).int_at("revision")
  _ = withdraw(mistake, mistake)
  disputed = send_correction(resident, "2011-01-01", "2012-01-01", oak, 0)
  _ = rule_on(disputed.text_at("case"), "accept", revision)
  _ = send_move(resident, "2020-01-01", none, 0)
  _ = auditor().get("/addresses/{elm}/residents?on=2010-01-01")
  Customer {
    people: [clerk(), registrar(), auditor()],
    refused: [
      (auditor(), "POST /*"),
      (registrar(), "POST /* except /cases/*"),
      (clerk(), "POST /cases/*"),
    ],
  }
}

test "no route is open to a stranger, or to the wrong role" {
  set_time_limit(5m)
  access_test.run(with_server, set_up, [:shared("/*")])
}

test "a role that stands for nothing can only read" {
  with_server(() => {
    family = Family()
    case = send_move(family.mia, "2020-01-01", none, 2).text_at("case")
    expect intern().get("/residents/{family.mia}").status() == 200
    expect intern().post("/residents", `{"name":"Ida"}`).status() == 403
    ruling = `{"decision":"reject","reason":"No.","read_revision":3}`
    expect intern().post("/cases/{case}/ruling", ruling).status() == 403
  })
}

test "no sequence of requests breaks a rule" (seed: request_search.Seed) {
  request_search.run(with_server, seed, set_up)
}
