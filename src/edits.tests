import server/scenarios
import ./office {
  auditor, clerk, correction, history_of, new_address, new_resident, registrar, with_server,
}

with scenarios

test "corrections split and join a resident's periods" {
  with_server(() => {
    (mia, elm, oak) = (new_resident("Mia"), new_address("Elm"), new_address("Oak"))
    path = "/residents/{mia}/corrections"
    expect clerk().post(path, correction("2010-01-01", none, elm, 0)).int_at("revision") == 1
    expect clerk().post(path, correction("2015-01-01", "2016-01-01", oak, 1)).status() == 201
    expect history_of(mia)
      == ["Elm 2010-01-01..2015-01-01", "Oak 2015-01-01..2016-01-01", "Elm 2016-01-01.."]

    expect clerk().post(path, correction("2015-01-01", "2016-01-01", elm, 2)).status() == 201
    expect history_of(mia) == ["Elm 2010-01-01.."]

    expect clerk().post(path, correction("0000-01-01", "9999-12-31", none, 3)).status() == 201
    expect history_of(mia) == ["Elm 9999-12-31.."]
  })
}

test "a correction that makes no sense is refused, and names the field" {
  with_server(() => {
    (mia, elm) = (new_resident("Mia"), new_address("Elm"))
    (body, field) = each(
      (correction("2020-01-01", "2020-01-01", elm, 0), "until"),
      (correction("2020-02-30", none, elm, 0), "from"),
      (correction("2020-01-01", none, "nowhere", 0), "address"),
      (correction("2020-01-01", none, "x".repeat(20_000), 0), "address"),
      (correction("2020-01-01", none, elm, 1), "read_revision"),
      (correction("2020-01-01", none, elm, -1), "read_revision"),
      (`{"from":"2020-01-01","address":null,"read_revision":0}`, "until"),
      (`{"from":"2020-01-01","until":null,"read_revision":0}`, "address"),
      (`{"from":"2020-01-01","until":null,"address":null}`, "read_revision"),
    )

    reply = clerk().post("/residents/{mia}/corrections", body)
    expect reply.status() == 400 and reply.text_at("field") == field
  })
}

test "a correction takes a clerk and a registered resident" {
  with_server(() => {
    mia = new_resident("Mia")
    body = correction("2020-01-01", none, new_address("Elm"), 0)
    expect auditor().post("/residents/{mia}/corrections", body).status() == 403
    expect registrar().post("/residents/{mia}/corrections", body).status() == 403
    expect clerk().post("/residents/nobody/corrections", body).status() == 404
    expect clerk().get("/residents/nobody/history").status() == 404
  })
}
