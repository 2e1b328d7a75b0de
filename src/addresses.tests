import server/rules
import server/saved_state
import server/scenarios
import server/store { Table }
import ./family { send_household_move, send_move }
import ./main
import ./office { auditor, clerk, history_of, new_address, with_server }
import ./state { Resident }

with scenarios

test "a municipality has an address only once, however it's typed" {
  with_server(() => {
    id = new_address("1 Elm Road")
    expect auditor().get("/addresses/{id}").text_at("line") == "1 Elm Road"

    again = clerk().post("/addresses", `{"municipality":"NORTHBY","line":"1  elm road "}`)
    expect again.status() == 409 and again.text_at("error") == "address_exists"

    elsewhere = `{"municipality":"Southby","line":"1 Elm Road"}`
    expect auditor().post("/addresses", elsewhere).status() == 403
    expect clerk().post("/addresses", elsewhere).status() == 201
  })
}

test "addresses are found by municipality and line" {
  with_server(() => {
    elm = new_address("1 Elm Road")
    _ = new_address("1 Elm Road, flat 2")
    _ = clerk().post("/addresses", `{"municipality":"Northby Heath","line":"1 Elm Road"}`)
    expect auditor().get("/addresses").int_at("items.size") == 3
    expect auditor().get("/addresses?municipality=northby").int_at("items.size") == 2
    expect auditor().get("/addresses?line=1+Elm+Road").status() == 400

    found = auditor().get("/addresses?municipality=northby&line=1+elm+road")
    expect found.int_at("items.size") == 1 and found.text_at("items.0.id") == elm
  })
}

fn post_address(municipality: Str, line: Str) -> scenarios.Reply {
  body = json.object().put("municipality", municipality).put("line", line).finish()
  clerk().post("/addresses", body)
}

fn search(municipality: Str, line: Str) -> Text {
  "/addresses?municipality={municipality.percent_encode()}&line={line.percent_encode()}"
}

test "an address is the same whichever i it's typed with" {
  with_server(() => {
    first = post_address("İzmir", "1 Işık Road")
    again = post_address("izmir", "1 IŞIK ROAD")
    expect again.status() == 409 and again.text_at("error") == "address_exists"
    expect auditor().get(search("izmir", "1 IŞIK ROAD")).json_at("items") == "[{first.body}]"
    expect first.text_at("municipality") == "İzmir" and first.text_at("line") == "1 Işık Road"
    expect post_address("izmir", "1 Isik Road").status() == 201
  })
}

// Two of the tables, as a build saved them when it still told ı from i.
data OldState {
  residents: Table<Text, Resident> = Table(),
  addresses: Table<Text, Address> = Table(),
}

OldState is store.Tables

OldState is saved_state.Stored {
  fn rules(_before: OldState, _after: OldState, edit _tx: saved_state.Tx) {}
}

const old_database = saved_state.Database<OldState>.new()

fn save_twins() {
  with saved_state.Store = old_database.open() {
    old_database.change(rules.no_caller(), (state, _) => {
      state.residents.insert("ayse", Resident { name: "Ayşe Yılmaz" })
      state.addresses.insert("first", Address { municipality: "İzmir", line: "1 Işık Road" })
      state.addresses.insert("second", Address { municipality: "izmir", line: "1 IŞIK ROAD" })
    })
  }
}

fn start_on_old_data() -> u8 {
  save_twins() catch e { panic("the old data wasn't saved: {e}") }
  main.main()
}

test "older data with twin addresses opens, and both stay usable, but a third is refused" {
  scenarios.run(start_on_old_data, files: [("staff.txt", office.staff_file)], scene: () => {
    expect auditor().get("/residents?name=AY%C5%9EE+YILMAZ").text_at("items.0.id") == "ayse"

    query = search("IZMIR", "1 işik road")
    expect auditor().get(query).int_at("items.size") == 2
    page = auditor().get("{query}&limit=1")
    expect page.text_at("items.0.id") == "first"
    expect auditor().get("{query}&cursor={page.text_at("next")}").text_at("items.0.id") == "second"

    expect send_move("ayse", "2010-01-01", "first", 0).status() == 201
    expect send_household_move("first", "2020-01-01", "second", [], 1).status() == 201
    expect history_of("ayse") == ["1 Işık Road 2010-01-01..2020-01-01", "1 IŞIK ROAD 2020-01-01.."]

    third = post_address("Izmir", "1 işik road")
    expect third.status() == 409 and third.text_at("error") == "address_exists"
    expect post_address("Izmir", "2 Işık Road").status() == 201
  })
}
