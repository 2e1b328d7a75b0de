import tasks
import server/scenarios
import ./office {
  auditor, clerk, correction, history_of, new_address, new_resident, other_clerk, with_server,
}

with scenarios

test "edits to separate periods both succeed, even if they touch and arrive together" {
  with_server(() => {
    (mia, elm, oak) = (new_resident("Mia"), new_address("Elm"), new_address("Oak"))
    path = "/residents/{mia}/corrections"
    statuses = simulate(
      only: [],
      () => tasks.all(
        () => clerk().post(path, correction("2010-01-01", "2015-01-01", elm, 0)).status(),
        () => other_clerk().post(path, correction("2015-01-01", none, oak, 0)).status(),
      ),
    )

    expect statuses == (201, 201)
    expect history_of(mia) == ["Elm 2010-01-01..2015-01-01", "Oak 2015-01-01.."]
  })
}

test "of two contradictory edits that arrive together, one is recorded and one referred" {
  with_server(() => {
    (mia, elm, oak) = (new_resident("Mia"), new_address("Elm"), new_address("Oak"))
    path = "/residents/{mia}/corrections"
    statuses = simulate(
      only: [],
      () => tasks.all(
        () => clerk().post(path, correction("2010-01-01", "2015-01-02", elm, 0)).status(),
        () => other_clerk().post(path, correction("2015-01-01", none, oak, 0)).status(),
      ),
    )

    expect statuses is (201, 202) | (202, 201)
    winner = if statuses.0 == 201 { "Elm 2010-01-01..2015-01-02" } else { "Oak 2015-01-01.." }
    expect history_of(mia) == [winner]
  })
}

test "overlapping edits that agree are joined" {
  with_server(() => {
    (mia, elm) = (new_resident("Mia"), new_address("Elm"))
    path = "/residents/{mia}/corrections"
    _ = clerk().post(path, correction("2010-01-01", "2016-01-01", elm, 0))
    expect other_clerk().post(path, correction("2014-01-01", none, elm, 0)).status() == 201
    expect history_of(mia) == ["Elm 2010-01-01.."]
  })
}

test "an unread edit counts even if it only confirmed what was believed" {
  with_server(() => {
    (mia, elm) = (new_resident("Mia"), new_address("Elm"))
    path = "/residents/{mia}/corrections"
    _ = clerk().post(path, correction("2010-01-01", none, elm, 0))
    _ = clerk().post(path, correction("2012-01-01", "2016-01-01", elm, 1))
    id = other_clerk().post(path, correction("2014-01-01", none, none, 1)).text_at("case")

    case = auditor().get("/cases/{id}")
    expect case.text_at("clerk") == "bo@southby" and case.text_at("proposal.from") == "2014-01-01"
    expect case.int_at("disputes.size") == 1 and case.int_at("disputes.0.revision") == 2
    expect case.text_at("disputes.0.from") == "2014-01-01"
    expect case.text_at("disputes.0.until") == "2016-01-01"
  })
}
