import server/scenarios
import ./office { auditor, clerk, new_address, with_server }

with scenarios

test "a municipality has an address only once, however it's typed" {
  with_server(() => {
    id = new_address("1 Elm Road")
    expect auditor().get("/addresses/{id}").text_at("line") == "1 Elm Road"

    again = clerk().post("/addresses", `{"municipality":"NORTHBY","line":"1  elm road "}`)
    expect again.status() == 409 and again.text_at("error") == "address_exists"

    elsewhere = `{"municipality":"Southby","line":"1 Elm Road"}`
    expect auditor().post("/addresses", elsewhere).status() == 403
    expect clerk().post("/addresses", elsewhere).status() == 201
  })
}

test "addresses are found by municipality and line" {
  with_server(() => {
    elm = new_address("1 Elm Road")
    _ = new_address("1 Elm Road, flat 2")
    _ = clerk().post("/addresses", `{"municipality":"Northby Heath","line":"1 Elm Road"}`)
    expect auditor().get("/addresses").int_at("items.size") == 3
    expect auditor().get("/addresses?municipality=northby").int_at("items.size") == 2
    expect auditor().get("/addresses?line=1+Elm+Road").status() == 400

    found = auditor().get("/addresses?municipality=northby&line=1+elm+road")
    expect found.int_at("items.size") == 1 and found.text_at("items.0.id") == elm
  })
}

fn post_address(municipality: Str, line: Str) -> scenarios.Reply {
  body = json.object().put("municipality", municipality).put("line", line).finish()
  clerk().post("/addresses", body)
}

fn search(municipality: Str, line: Str) -> Text {
  "/addresses?municipality={municipality.percent_encode()}&line={line.percent_encode()}"
}

test "an address is the same whichever i it's typed with" {
  with_server(() => {
    first = post_address("İzmir", "1 Işık Road")
    again = post_address("izmir", "1 IŞIK ROAD")
    expect again.status() == 409 and again.text_at("error") == "address_exists"
    expect auditor().get(search("izmir", "1 IŞIK ROAD")).json_at("items") == "[{first.body}]"
    expect first.text_at("municipality") == "İzmir" and first.text_at("line") == "1 Işık Road"
    expect post_address("izmir", "1 Isik Road").status() == 201
  })
}
