// The start that most scenes share, and a step for each kind of edit. A Family's own steps have
// read the latest revision and expect 201. The others take the revision, and return the reply.
import json { Json }
import time { Date }
import server/scenarios { Reply, TestClient }
import ./office { auditor, clerk, correction, household_move, move, new_address, new_resident }

pub data Family { mia: Text, leo: Text, pia: Text, elm: Text, oak: Text, ash: Text, fir: Text }

// Mia and Leo moved to Elm in 2010, as revisions 1 and 2. Pia has no address.
pub fn Family.at_elm() -> Family {
  family = Family {
    mia: new_resident("Mia"),
    leo: new_resident("Leo"),
    pia: new_resident("Pia"),
    elm: new_address("Elm"),
    oak: new_address("Oak"),
    ash: new_address("Ash"),
    fir: new_address("Fir"),
  }

  for resident in [family.mia, family.leo] { family.move(resident, "2010-01-01", family.elm) }
  family
}

// They then moved on to Oak in 2020, as household move 3.
pub fn Family.new() -> Family {
  family = Family.at_elm()
  family.move_household(family.elm, "2020-01-01", family.oak)
  family
}

pub fn Family.revision(self) -> Int {
  auditor().get("/residents/{@pia}/history").int_at("revision")
}

pub fn Family.move(self, resident: Str, on: Str, to: Str?) {
  expect send_move(resident, on, to, @revision()).status() == 201
}

pub fn Family.correct(self, resident: Str, from: Str, until: Str?, address: Str?) {
  expect send_correction(resident, from, until, address, @revision()).status() == 201
}

pub fn Family.move_household(self, leaving: Str, on: Str, to: Str?, staying: List<Text> = []) {
  expect send_household_move(leaving, on, to, staying, @revision()).status() == 201
}

pub fn send_move(
  resident: Str,
  on: Str,
  to: Str?,
  read_revision: Int,
  by: TestClient = clerk(),
) -> Reply {
  by.post("/residents/{resident}/moves", move(on, to, read_revision))
}

pub fn send_correction(
  resident: Str,
  from: Str,
  until: Str?,
  address: Str?,
  read_revision: Int,
  by: TestClient = clerk(),
) -> Reply {
  by.post("/residents/{resident}/corrections", correction(from, until, address, read_revision))
}

pub fn send_household_move(
  leaving: Str,
  on: Str,
  to: Str?,
  staying: List<Text>,
  read_revision: Int,
  by: TestClient = clerk(),
) -> Reply {
  by.post("/addresses/{leaving}/household-moves", household_move(on, to, staying, read_revision))
}

pub fn withdraw(id: Int, read_revision: Int) -> Reply {
  body = json.object().put("read_revision", read_revision).finish()
  clerk().post("/household-moves/{id}/withdrawal", body)
}

pub fn amend(id: Int, on: Str, to: Str?, staying: List<Text>, read_revision: Int) -> Reply {
  clerk().post("/household-moves/{id}/amendments", household_move(on, to, staying, read_revision))
}

// Amends the move as a clerk who has just looked at it, and repeats what isn't given.
pub fn amend_shown(id: Int, on: Text? = none, to: Text? = none) -> Reply {
  seen = shown(id)
  amend(id, on else seen.on, to else seen.to, seen.staying, seen.revision)
}

pub fn moves_of(resident: Str) -> List<Text> {
  json.decode<List<Text>>(auditor().get("/residents/{resident}/history").json_at("moves"))
}

pub data Covered { resident: Text, from: Date, until: Date?, address: Text? }
pub Covered is Json

// Returns a line such as "Mia Elm 2020-01-01..2021-01-01" for each period in this field of the
// reply. Leo's come first, and each resident's stay in the order that they were sent.
pub fn lines(reply: Reply, field: Str = "covers") -> List<Text> {
  found = json.decode<List<Covered>>(reply.json_at(field)).map(it => {
    name = auditor().get("/residents/{it.resident}").text_at("name")
    line = it.address.map(id => auditor().get("/addresses/{id}").text_at("line")) else "nowhere"
    until = it.until.map(end => "{end}") else ""
    (name, "{name} {line} {it.from}..{until}")
  })

  found.sorted_by(it => it.0[..]).map(it => it.1)
}

pub data Version { revision: Int, recorded_by: Text }

pub data Shown {
  revision: Int,
  is_final: Bool,
  id: Int,
  leaving: Text,
  on: Text,
  to: Text?,
  members: List<Text>,
  staying: List<Text>,
  left_behind: List<Text>,
  taken_wrongly: List<Text>,
  status: Text,
  versions: List<Version>,
}

pub Shown is Json

pub fn shown(id: Int, query: Str = "") -> Shown {
  json.decode_strict<Shown>(auditor().get("/household-moves/{id}?{query}").body)
}

data Item { id: Int }
data Listed is Json { items: List<Item>, next: Text? }

// The ids of the moves on every page of this list.
pub fn listed(query: Str) -> List<Int> {
  var ids = List<Int>(), cursor = ""
  loop {
    page = json.decode<Listed>(auditor().get("/household-moves?{query}&cursor={cursor}").body)
    ids.append(page.items.map(item => item.id))
    cursor = page.next else return ids
  }
}
