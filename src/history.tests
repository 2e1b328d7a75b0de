import server/scenarios { Reply, day, kill, move_clock, start, wait }
import ./family { send_correction, send_move }
import ./office { auditor, history_of, new_address, new_resident, other_clerk, with_server }

with scenarios

fn who_lived_at(address: Str, query: Str) -> Reply {
  auditor().get("/addresses/{address}/residents?{query}")
}

fn names_at(address: Str, query: Str) -> List<Text> {
  json.decode<Occupants>(who_lived_at(address, query).body).residents.map(resident => resident.name)
}

// On 1 March, the register learns that Mia moved to Elm in 2010. On 3 March, it learns that she
// spent 2015 at Oak.
fn two_beliefs() -> (Text, Text, Text) {
  (mia, elm, oak) = (new_resident("Mia"), new_address("Elm"), new_address("Oak"))
  _ = send_move(mia, "2010-01-01", elm, 0)
  move_clock(day * 2)
  _ = send_correction(mia, "2015-01-01", "2016-01-01", oak, 1, by: other_clerk())
  (mia, elm, oak)
}

test "an auditor asks who lived somewhere on one date, as it was understood on another" {
  with_server(() => {
    (_, elm, oak) = two_beliefs()
    expect names_at(elm, "on=2015-06-01&known_on=2027-02-28").is_empty()
    expect names_at(elm, "on=2015-06-01&known_on=2027-03-01") == ["Mia"]
    expect names_at(elm, "on=2015-06-01&known_on=2027-03-02") == ["Mia"]
    expect names_at(oak, "on=2015-06-01&known_on=2027-03-02").is_empty()
    expect names_at(elm, "on=2015-06-01&known_on=2027-03-03").is_empty()
    expect names_at(oak, "on=2015-12-31") == ["Mia"] and names_at(elm, "on=2015-12-31").is_empty()
    expect names_at(elm, "on=2016-01-01") == ["Mia"] and names_at(oak, "on=2016-01-01").is_empty()
  })
}

test "a history can be read as of a day or a revision" {
  with_server(() => {
    (mia, _, _) = two_beliefs()
    expect history_of(mia, "revision=0").is_empty()
    expect history_of(mia, "revision=1") == ["Elm 2010-01-01.."]
    expect history_of(mia, "known_on=2027-03-02") == ["Elm 2010-01-01.."]
    expect history_of(mia, "known_on=9999-12-31").size == 3
  })
}

test "an answer is final only if it's about a revision or a day that's over" {
  with_server(() => {
    (_, elm, _) = two_beliefs()
    for as_of in ["revision=2", "known_on=2027-03-02"] {
      expect who_lived_at(elm, "on=2015-06-01&{as_of}").json_at("is_final") == "true"
    }

    for as_of in ["", "known_on=2027-03-03"] {
      expect who_lived_at(elm, "on=2015-06-01&{as_of}").json_at("is_final") == "false"
    }
  })
}

test "a question that makes no sense is refused" {
  with_server(() => {
    (_, elm, _) = two_beliefs()
    expect who_lived_at("nowhere", "on=2015-06-01").status() == 404
    expect who_lived_at(elm, "known_on=2027-03-02").status() == 400
    for as_of in ["revision=3", "revision=-1", "known_on=", "known_on=2027-03-02&revision=1"] {
      expect who_lived_at(elm, "on=2015-06-01&{as_of}").status() == 400
    }
  })
}

test "a resident's edits say who recorded what, and when" {
  with_server(() => {
    (mia, _, oak) = two_beliefs()
    edits = auditor().get("/residents/{mia}/edits")
    expect edits.int_at("items.size") == 2 and edits.text_at("items.0.kind") == "move"
    expect edits.text_at("items.1.recorded_by") == "bo@southby"
    expect edits.text_at("items.1.known_on") == "2027-03-03"
    expect edits.text_at("items.1.address") == oak
  })
}

test "a quiet day is closed too, and stays closed if the clock is set back" {
  with_server(() => {
    (mia, _, oak) = two_beliefs()
    move_clock(day)
    wait(2m)
    answer = who_lived_at(oak, "on=2015-06-01&known_on=2027-03-03")
    expect answer.json_at("is_final") == "true" and answer.contains("Mia")

    kill()
    move_clock(-48h)
    start([])
    expect send_move(mia, "2015-02-01", none, 2).status() == 201
    expect who_lived_at(oak, "on=2015-06-01&known_on=2027-03-03").body == answer.body
    expect names_at(oak, "on=2015-06-01&known_on=2027-03-04").is_empty()
  })
}

test "a day's beliefs have all of its revisions, up to midnight and no further" {
  with_server(() => {
    (mia, elm, _) = two_beliefs()
    move_clock(15h - 1m)
    _ = send_move(mia, "2020-01-01", none, 2)
    move_clock(1m)
    _ = send_move(mia, "2021-01-01", elm, 3)
    expect who_lived_at(elm, "on=2022-01-01&known_on=2027-03-03").int_at("revision") == 3
    expect who_lived_at(elm, "on=2022-01-01&known_on=2027-03-04").int_at("revision") == 4
  })
}
