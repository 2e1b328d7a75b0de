import server/scenarios { anonymous, kill, start }
import ./office { auditor, clerk, new_resident, registrar, with_server }

with scenarios

test "a resident is found by id or by name, even after a crash" {
  with_server(() => {
    id = new_resident("Mia Holm")
    _ = new_resident("Mia Holmberg")
    kill()
    start([])
    expect auditor().get("/residents/{id}").text_at("name") == "Mia Holm"
    expect auditor().get("/residents/nobody").status() == 404

    found = auditor().get("/residents?name=mia+HOLM")
    expect found.int_at("items.size") == 1 and found.text_at("items.0.id") == id
  })
}

test "residents are listed by name, in pages" {
  with_server(() => {
    for name in ["Cy", "Al", "Bea"] { _ = new_resident(name) }
    first = auditor().get("/residents?limit=2")
    expect first.text_at("items.0.name") == "Al" and first.text_at("items.1.name") == "Bea"

    second = auditor().get("/residents?limit=2&cursor={first.text_at("next")}")
    expect second.text_at("items.0.name") == "Cy" and second.json_at("next") == "null"
  })
}

test "only a clerk registers a resident, who has to have a name" {
  with_server(() => {
    expect anonymous().post("/residents", `{"name":"Mia"}`).status() == 401
    expect auditor().post("/residents", `{"name":"Mia"}`).status() == 403
    expect registrar().post("/residents", `{"name":"Mia"}`).status() == 403
    expect clerk().post("/residents", `{"name":" "}`).status() == 400
  })
}
