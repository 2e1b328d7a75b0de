import server/scenarios { TestClient, anonymous, kill, move_clock, start, wait }
import ./family { moves_of, send_move }
import ./office {
  auditor, clerk, history_of, name_of, new_address, new_name, new_resident, other_clerk, registrar,
  with_server,
}

with scenarios

test "a resident is found by id or by name, even after a crash" {
  with_server(() => {
    id = new_resident("Mia Holm")
    _ = new_resident("Mia Holmberg")
    kill()
    start([])
    expect auditor().get("/residents/{id}").text_at("name") == "Mia Holm"
    expect auditor().get("/residents/nobody").status() == 404

    found = auditor().get("/residents?name=mia+HOLM")
    expect found.int_at("items.size") == 1 and found.text_at("items.0.id") == id
  })
}

test "residents are listed by name, in pages" {
  with_server(() => {
    for name in ["Cy", "Al", "Bea"] { _ = new_resident(name) }
    first = auditor().get("/residents?limit=2")
    expect first.text_at("items.0.name") == "Al" and first.text_at("items.1.name") == "Bea"

    second = auditor().get("/residents?limit=2&cursor={first.text_at("next")}")
    expect second.text_at("items.0.name") == "Cy" and second.json_at("next") == "null"
  })
}

test "a page's limit has to be in range, but a cursor that can't be read gets the first page" {
  with_server(() => {
    mia = new_resident("Mia")
    for limit in [0, 1_001] {
      expect auditor().get("/residents?limit={limit}").status() == 400
    }

    expect listed("cursor=junk") == [mia]
  })
}

test "a request's body has at most 64 KiB" {
  with_server(() => {
    expect clerk().post("/residents", `{"name":"Mia"}`.pad_end(70_000)).status() == 413
  })
}

test "only a clerk registers a resident, who has to have a name" {
  with_server(() => {
    expect anonymous().post("/residents", `{"name":"Mia"}`).status() == 401
    expect auditor().post("/residents", `{"name":"Mia"}`).status() == 403
    expect registrar().post("/residents", `{"name":"Mia"}`).status() == 403
    expect clerk().post("/residents", `{"name":" "}`).status() == 400
  })
}

data Mia { id: Text, elm: Text }

// She's registered as "Mia Hlom", and moved to Elm in 2010, as revision 1.
fn Mia.new() -> Mia {
  mia = Mia { id: new_resident("Mia Hlom"), elm: new_address("Elm") }
  expect send_move(mia.id, "2010-01-01", mia.elm, 0).status() == 201
  mia
}

fn Mia.correct(
  self,
  by: TestClient = clerk(),
  name: Str = "Mia Holm",
  was: Str = "Mia Hlom",
) -> scenarios.Reply {
  by.post("/residents/{@id}/name", new_name(name, was))
}

fn Mia.at_elm(self, query: Str = "") -> scenarios.Reply {
  auditor().get("/addresses/{@elm}/residents?on=2015-01-01&{query}")
}

fn view(id: Str, name: Str) -> Text { json.encode(ResidentView { id, name }) }

fn listed(query: Str) -> List<Text> {
  items = auditor().get("/residents?{query}").json_at("items")
  json.decode<List<ResidentView>>(items).map(it => it.id)
}

fn expect_name_changed(reply: scenarios.Reply) {
  expect reply.status() == 409 and reply.text_at("error") == "name_changed"
}

test "a search counts i, I, ı and İ as one letter, and shows names as they were typed" {
  with_server(() => {
    (ayse, ipek) = (new_resident("Ayşe Yılmaz"), new_resident("İpek Kaya"))
    for (typed, id, name) in [
      ("AYŞE YILMAZ", ayse, "Ayşe Yılmaz"),
      ("ayşe yilmaz", ayse, "Ayşe Yılmaz"),
      ("ipek kaya", ipek, "İpek Kaya"),
    ] {
      found = auditor().get("/residents?name={typed.percent_encode()}")
      expect found.json_at("items") == "[{view(id, name)}]"
    }

    expect listed("name=Ayse+Yilmaz").is_empty()
  })
}

test "a resident goes by a corrected name, and keeps their periods and moves" {
  with_server(() => {
    mia = Mia()
    reply = mia.correct()
    expect reply.status() == 200 and reply.body == view(mia.id, "Mia Holm")
    expect auditor().get("/residents/{mia.id}").body == reply.body
    expect mia.at_elm().json_at("residents") == "[{reply.body}]"
    expect history_of(mia.id) == ["Elm 2010-01-01.."] and moves_of(mia.id) == ["2010-01-01"]
    expect auditor().get("/residents/{mia.id}/edits").int_at("items.size") == 1
  })
}

test "a resident is listed and found by the corrected name alone" {
  with_server(() => {
    (mia, hoff) = (Mia(), new_resident("Mia Hoff"))
    expect listed("") == [mia.id, hoff]
    _ = mia.correct()
    expect listed("") == [hoff, mia.id]
    expect listed("name=mia+holm") == [mia.id] and listed("name=Mia+Hlom").is_empty()
  })
}

test "a clerk replaces only the very name that they saw" {
  with_server(() => {
    mia = Mia()
    _ = mia.correct()
    for was in ["Mia Hlom", "mia holm", "Mia  Holm", "Mia Holm ", "", "a".repeat(501)] {
      expect_name_changed(mia.correct(other_clerk(), "Mia Holme", was))
      expect_name_changed(mia.correct(other_clerk(), "Mia Holm", was))
    }

    expect name_of(mia.id) == "Mia Holm" and auditor().get("/cases").int_at("items.size") == 0
    expect mia.correct(other_clerk(), "Mia Holme", was: "Mia Holm").status() == 200
    expect name_of(mia.id) == "Mia Holme"
  })
}

test "sending the current name as both fields changes nothing" {
  with_server(() => {
    mia = Mia()
    reply = mia.correct(name: "Mia Hlom")
    expect reply.status() == 200 and reply.body == view(mia.id, "Mia Hlom")
    expect mia.at_elm().int_at("revision") == 1
  })
}

test "a corrected name may be another resident's" {
  with_server(() => {
    (mia, namesake) = (Mia(), new_resident("Mia Holm"))
    both = [mia.id, namesake].sorted()
    expect mia.correct().status() == 200 and listed("name=Mia+Holm").sorted() == both
    expect mia.correct(name: "Mia HOLM", was: "Mia Holm").status() == 200
    expect listed("name=Mia+Holm").sorted() == both
    expect name_of(mia.id) == "Mia HOLM" and name_of(namesake) == "Mia Holm"
  })
}

test "only a clerk corrects a name, of a known resident, and to one that could be registered" {
  with_server(() => {
    mia = Mia()
    for name in ["", " ", "a".repeat(501)] { expect mia.correct(name: name).status() == 400 }
    for body in [`{"name":"Mia Holm"}`, `{"was":"Mia Hlom"}`, `{"name":"Mia Holm","was":null}`] {
      expect clerk().post("/residents/{mia.id}/name", body).status() == 400
    }

    expect Mia { ..mia, id: "nobody" }.correct().status() == 404
    expect Mia { ..mia, id: "nobody" }.correct(name: " ").status() == 400
    expect mia.correct(registrar()).status() == 403 and mia.correct(auditor()).status() == 403
    expect name_of(mia.id) == "Mia Hlom"
    expect mia.correct(name: "a".repeat(500)).status() == 200
  })
}

test "a corrected name outlasts a kill, and so does its idempotency key" {
  with_server(() => {
    mia = Mia()
    sender = clerk().with_header("idempotency-key", "the-correction")
    first = mia.correct(sender)
    kill()
    start([])
    expect name_of(mia.id) == "Mia Holm" and listed("name=Mia+Holm") == [mia.id]

    retry = mia.correct(sender)
    expect retry.status() == 200 and retry.body == first.body
    expect_name_changed(mia.correct())
  })
}

test "an unread correction of a name contradicts no move" {
  with_server(() => {
    (mia, oak) = (Mia(), new_address("Oak"))
    read_revision = auditor().get("/residents/{mia.id}/history").int_at("revision")
    expect mia.correct(other_clerk()).status() == 200

    expect send_move(mia.id, "2020-01-01", oak, read_revision).status() == 201
    expect history_of(mia.id) == ["Elm 2010-01-01..2020-01-01", "Oak 2020-01-01.."]
  })
}

test "a final answer keeps the name that was believed then" {
  with_server(() => {
    mia = Mia()
    wait(24h)
    earlier = ["revision=1", "known_on=2027-03-01"]
    answers = earlier.map(query => mia.at_elm(query))
    expect answers.all(answer => answer.json_at("is_final") == "true")

    _ = mia.correct()
    wait(24h)
    _ = mia.correct(name: "Mia Holme", was: "Mia Holm")
    kill()
    start([])
    expect earlier.map(query => mia.at_elm(query).body) == answers.map(answer => answer.body)
    for query in ["revision=2", "known_on=2027-03-02"] {
      expect mia.at_elm(query).text_at("residents.0.name") == "Mia Holm"
    }

    for query in ["", "revision=3", "known_on=2027-03-03"] {
      expect mia.at_elm(query).text_at("residents.0.name") == "Mia Holme"
    }
  })
}

test "no name changes while the clock is ahead, and the correction can be sent again" {
  with_server(() => {
    mia = Mia()
    sender = clerk().with_header("idempotency-key", "the-correction")
    move_clock(24h * 32)
    refused = mia.correct(sender)
    expect refused.status() == 503 and refused.text_at("error") == "clock_ahead"
    expect_name_changed(mia.correct(was: "Mia"))
    expect mia.correct(name: "Mia Hlom").status() == 200

    start(["CONFIRM_DATE=2027-04-02"])
    expect mia.correct(sender).status() == 200
    expect mia.at_elm("known_on=2027-04-01").text_at("residents.0.name") == "Mia Hlom"
  })
}
