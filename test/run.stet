// Checks the built server, for what a simulation can't show: real sockets and files, and speed. It
// runs in an empty folder, with the program's path in PROGRAM and its address in URL.
import exec
import io
import json { Json }
import settings
import tasks
import time { Date }
import web

const token = "the-token-of-a-test-clerk"

// These are far more than a real register would see.
const household_size = 5_000
const history_size = 2_000
const withdrawal_count = 1_000
const name_corrections = 2_000

// These make the 20,000 household moves that the list has to work with.
const household_count = 200
const moves_per_household = 100

const clerks_at_once = 20

data Registered is Json { id: Text }
data Named is Json { name: Text }
data Occupants is Json { revision: Int, residents: List<Named> }
data Stay { address: Text }
data History is Json { periods: List<Stay> }

// Starts the server, and waits until it says that it's ready.
fn start() -> exec.Child {
  program = settings.program("PROGRAM") else panic("PROGRAM isn't set")
  options = exec.Start { output: :pipe, overrides: exec.any_environment() }
  :started(server) = exec.start(program, options) else panic("the server didn't start")
  if Exec.stream(server, :output)?.next() is none { panic("the server didn't start") }
  server
}

fn repeat_in_parallel<E: Copy + Owned>(times: Int, step: concurrent fn(Int) fails E) {
  _ = tasks.map_index(clerks_at_once, first => for i in first..times by clerks_at_once { step(i) })
}

fn new_address(api: web.Client, line: Str) -> Text {
  body = json.object().put("municipality", "Northby").put("line", line).finish()
  api.post_json<Registered>("/addresses", body).id
}

data Recorded is Json { revision: Int }

fn send_move(api: web.Client, path: Url, on: Date, to: Str, read_revision: Int) -> Int {
  body = json.object().put("on", on).put("to", to).put("read_revision", read_revision).finish()
  api.post_json<Recorded>(path, body).revision
}

fn occupants(api: web.Client, address: Str) -> Occupants {
  api.get_json<Occupants>("/addresses/{address}/residents?on=2020-01-01")
}

// Returns the address that it moved to.
fn move_large_household(api: web.Client) -> Text {
  (old_hall, new_hall) = (new_address(api, "Old Hall"), new_address(api, "New Hall"))
  repeat_in_parallel(household_size, _ => {
    id = api.post_json<Registered>(
      "/residents",
      json.object().put("name", "a".repeat(500)).finish(),
    ).id
    _ = send_move(api, "/residents/{id}/moves", Date.from_day_number(0), old_hall, 0)
  })

  revision = occupants(api, old_hall).revision
  id = send_move(
    api,
    "/addresses/{old_hall}/household-moves",
    Date.from_day_number(9),
    new_hall,
    revision,
  )

  // A later date gives each member two periods.
  nobody: List<Text> = []
  later =
    json.object().put("on", Date.from_day_number(20)).put("to", new_hall).put("staying", nobody)
  _ = api.post_json<Recorded>(
    "/household-moves/{id}/amendments",
    later.put("read_revision", id).finish(),
  )
  new_hall
}

fn new_tenant(api: web.Client, address: Str, on: Date) -> Int {
  id = api.post_json<Registered>("/residents", `{"name":"Leo"}`).id
  send_move(api, "/residents/{id}/moves", on, address, 0)
}

// Each household goes back and forth, and just the last move of each leaves someone behind.
fn record_many_household_moves(api: web.Client) {
  repeat_in_parallel(household_count, household => {
    homes = [new_address(api, "{household} Ash"), new_address(api, "{household} Fir")]
    var revision = 0
    for _ in 0..2 {
      revision = new_tenant(api, homes[0], Date.from_day_number(0))
    }

    for day in 1..=moves_per_household {
      path: Url = "/addresses/{homes[1 - day % 2]}/household-moves"
      revision = send_move(api, path, Date.from_day_number(day), homes[day % 2], revision)
    }

    _ = new_tenant(api, homes[1], Date.from_day_number(moves_per_household - 1))
  })
}

data Listed { id: Int }
data Page is Json { items: List<Listed>, next: Text? }

fn count_household_moves(api: web.Client, status: Str) -> Int {
  var count = 0, cursor = ""
  loop {
    page = api.get_json<Page>("/household-moves?status={status}&limit=1000&cursor={cursor}")
    count += page.items.size
    cursor = page.next else return count
  }
}

// Returns the resident. Each move is earlier than the ones before it, which is the slowest order.
fn record_long_history(api: web.Client) -> Text {
  homes = [new_address(api, "Elm"), new_address(api, "Oak")]
  id = api.post_json<Registered>("/residents", `{"name":"Mia"}`).id
  for day in reverse 0..history_size {
    _ = send_move(api, "/residents/{id}/moves", Date.from_day_number(day), homes[day % 2], 0)
  }

  id
}

data Referred is Json { case: Text }
data Covered { until: Date? }
data Case is Json { would_cover: List<Covered> }

// Sends a move that has to run past many others, all withdrawn since its clerk read them.
fn move_past_withdrawals(api: web.Client) {
  homes = [new_address(api, "Birch"), new_address(api, "Lime")]
  id = api.post_json<Registered>("/residents", `{"name":"Pia"}`).id
  var revision = send_move(api, "/residents/{id}/moves", Date.from_day_number(0), homes[0], 0)
  var moves = List<Int>()
  for day in 1..=withdrawal_count {
    path: Url = "/addresses/{homes[1 - day % 2]}/household-moves"
    revision = send_move(api, path, Date.from_day_number(day), homes[day % 2], revision)
    moves.push(revision)
  }

  stale = json.object()
    .put("on", Date.from_day_number(0))
    .put("to", homes[1])
    .put("read_revision", revision)
    .finish()
  for move in reverse moves {
    body = json.object().put("read_revision", revision).finish()
    revision = api.post_json<Recorded>("/household-moves/{move}/withdrawal", body).revision
  }

  case = api.post_json<Referred>("/residents/{id}/moves", stale).case
  if api.get_json<Case>("/cases/{case}").would_cover != [Covered { until: none }] {
    panic("a withdrawn move stops another")
  }
}

fn longest_name(number: Int) -> Text { number.zero_pad(500) }

// Returns the resident's address, and the revision of their move there, before any correction.
fn correct_name_often(api: web.Client) -> (Text, Int) {
  home = new_address(api, "Yew")
  body = json.object().put("name", longest_name(0)).finish()
  id = api.post_json<Registered>("/residents", body).id
  revision = send_move(api, "/residents/{id}/moves", Date.from_day_number(0), home, 0)
  for i in 0..name_corrections {
    correction = json.object().put("name", longest_name(i + 1)).put("was", longest_name(i))
    _ = api.post_json<Named>("/residents/{id}/name", correction.finish())
  }

  (home, revision)
}

fn main() {
  io.save("staff.txt", "ann@northby 1 {token}\n")
  url = settings.url("URL") else panic("URL isn't set")
  api = web.Client { site: web.site(url), auth: web.bearer_from_secret(token, url) }
  var server = start()
  (hall, mia, _, (yew, moved_in), _) = tasks.all(
    () => move_large_household(api),
    () => record_long_history(api),
    () => record_many_household_moves(api),
    () => correct_name_often(api),
    () => move_past_withdrawals(api),
  )

  // It's all really on the disk.
  _ = exec.stop(server, :kill, 0s)
  server = start()
  if occupants(api, hall).residents.size != household_size { panic("someone was left behind") }
  history = api.get_json<History>("/residents/{mia}/history")
  if history.periods.size != history_size { panic("a move is lost") }
  counts = ["mismatched", "standing"].map(status => count_household_moves(api, status))
  if counts != [household_count, household_count * (moves_per_household - 1) + 1] {
    panic("a household move has the wrong status")
  }

  first = api.get_json<Occupants>("/addresses/{yew}/residents?on=2020-01-01&revision={moved_in}")
  names = (first.residents + occupants(api, yew).residents).map(resident => resident.name)
  if names != [longest_name(0), longest_name(name_corrections)] { panic("a name is lost") }

  if exec.stop(server, :term, 10s) is not :exited(0) { panic("the server didn't stop cleanly") }
}
