// Checks the built server, for what a simulation can't show: real sockets and files, and speed. It
// runs in an empty folder, with the program's path in PROGRAM and its address in URL.
import exec
import io
import json { Json }
import settings
import tasks
import time { Date }
import web

const token = "the-token-of-a-test-clerk"

// Both are far more than a real register would see.
const household_size = 5_000
const history_size = 2_000

const clerks_at_once = 20

data Registered is Json { id: Text }
data Occupants is Json { revision: Int, residents: List<Registered> }
data Stay { address: Text }
data History is Json { periods: List<Stay> }

// Starts the server, and waits until it says that it's ready.
fn start() -> exec.Child {
  program = settings.program("PROGRAM") else panic("PROGRAM isn't set")
  options = exec.Start { output: :pipe, overrides: exec.any_environment() }
  :started(server) = exec.start(program, options) else panic("the server didn't start")
  if Exec.stream(server, :output)?.next() is none { panic("the server didn't start") }
  server
}

fn repeat_in_parallel<E: Copy + Owned>(times: Int, step: concurrent fn(Int) fails E) {
  _ = tasks.map_index(clerks_at_once, first => for i in first..times by clerks_at_once { step(i) })
}

fn new_address(api: web.Client, line: Str) -> Text {
  body = json.object().put("municipality", "Northby").put("line", line).finish()
  api.post_json<Registered>("/addresses", body).id
}

data Recorded is Json { revision: Int }

fn send_move(api: web.Client, path: Url, on: Date, to: Str, read_revision: Int) {
  body = json.object().put("on", on).put("to", to).put("read_revision", read_revision).finish()
  _ = api.post_json<Recorded>(path, body)
}

fn occupants(api: web.Client, address: Str) -> Occupants {
  api.get_json<Occupants>("/addresses/{address}/residents?on=2020-01-01")
}

// Returns the address that it moved to.
fn move_large_household(api: web.Client) -> Text {
  (old_hall, new_hall) = (new_address(api, "Old Hall"), new_address(api, "New Hall"))
  repeat_in_parallel(household_size, _ => {
    id = api.post_json<Registered>(
      "/residents",
      json.object().put("name", "a".repeat(500)).finish(),
    ).id
    send_move(api, "/residents/{id}/moves", Date.from_day_number(0), old_hall, 0)
  })

  revision = occupants(api, old_hall).revision
  send_move(
    api,
    "/addresses/{old_hall}/household-moves",
    Date.from_day_number(9),
    new_hall,
    revision,
  )
  new_hall
}

// Returns the resident. Each move is earlier than the ones before it, which is the slowest order.
fn record_long_history(api: web.Client) -> Text {
  homes = [new_address(api, "Elm"), new_address(api, "Oak")]
  id = api.post_json<Registered>("/residents", `{"name":"Mia"}`).id
  for day in reverse 0..history_size {
    send_move(api, "/residents/{id}/moves", Date.from_day_number(day), homes[day % 2], 0)
  }

  id
}

fn main() {
  io.save("staff.txt", "ann@northby 1 {token}\n")
  url = settings.url("URL") else panic("URL isn't set")
  api = web.Client { site: web.site(url), auth: web.bearer_from_secret(token, url) }
  var server = start()
  hall = move_large_household(api)
  mia = record_long_history(api)

  // It's all really on the disk.
  _ = exec.stop(server, :kill, 0s)
  server = start()
  if occupants(api, hall).residents.size != household_size { panic("someone was left behind") }
  history = api.get_json<History>("/residents/{mia}/history")
  if history.periods.size != history_size { panic("a move is lost") }
  if exec.stop(server, :term, 10s) is not :exited(0) { panic("the server didn't stop cleanly") }
}
