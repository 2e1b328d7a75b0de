// The staff, and the steps that scenes share. A scene runs the real server on a simulated network,
// disk and clock, starting on 2027-03-01.
import json
import server/scenarios { Reply, TestClient, as_user }
import ./main

pub const staff_file = """
  ann@northby 1 token-of-the-first-clerk
  bo@southby 1 token-of-the-second-clerk
  rita 2 token-of-the-registrar
  aud 0 token-of-the-auditor
  ivo 3 token-of-the-intern
  """

pub fn with_server(scene: fn()) {
  scenarios.run(main.main, files: [("staff.txt", staff_file)], scene)
}

fn signed_in(who: Str) -> TestClient {
  as_user(who).with_header("authorization", "Bearer token-of-the-{who}")
}

pub fn clerk() -> TestClient { signed_in("first-clerk") }
pub fn other_clerk() -> TestClient { signed_in("second-clerk") }
pub fn registrar() -> TestClient { signed_in("registrar") }
pub fn auditor() -> TestClient { signed_in("auditor") }
pub fn intern() -> TestClient { signed_in("intern") }  // Role 3 stands for nothing.

pub fn new_resident(name: Str) -> Text {
  clerk().post("/residents", json.object().put("name", name).finish()).text_at("id")
}

pub fn new_address(line: Str) -> Text {
  body = json.object().put("municipality", "Northby").put("line", line).finish()
  clerk().post("/addresses", body).text_at("id")
}

pub fn new_name(name: Str, was: Str) -> Text {
  json.object().put("name", name).put("was", was).finish()
}

pub fn name_of(resident: Str) -> Text { auditor().get("/residents/{resident}").text_at("name") }

pub fn correction(from: Str, until: Str?, address: Str?, read_revision: Int) -> Text {
  json.object()
    .put("from", from)
    .put("until", until)
    .put("address", address)
    .put("read_revision", read_revision)
    .finish()
}

pub fn move(on: Str, to: Str?, read_revision: Int) -> Text {
  json.object().put("on", on).put("to", to).put("read_revision", read_revision).finish()
}

pub fn household_move(on: Str, to: Str?, staying: List<Text>, read_revision: Int) -> Text {
  body = json.object().put("on", on).put("to", to).put("staying", staying)
  body.put("read_revision", read_revision).finish()
}

pub fn rule_on(case: Str, decision: Str, read_revision: Int) -> Reply {
  body = json.object().put("decision", decision).put("reason", "Saw the lease.")
  registrar().post("/cases/{case}/ruling", body.put("read_revision", read_revision).finish())
}

// Returns a line such as "Elm 2010-01-01..2015-01-01" for each of the resident's periods.
pub fn history_of(resident: Str, query: Str = "") -> List<Text> {
  reply = auditor().get("/residents/{resident}/history?{query}")
  List.filled_by(reply.int_at("periods.size"), i => {
    address = auditor().get("/addresses/{reply.text_at("periods.{i}.address")}").text_at("line")
    until = json.decode<Text?>(reply.json_at("periods.{i}.until")) else ""
    "{address} {reply.text_at("periods.{i}.from")}..{until}"
  })
}
