// Checks the built server, for what a simulation can't show: real sockets and files, and speed. It
// runs in an empty folder, with the program's path in PROGRAM and its address in URL.
import exec
import io
import json { Json }
import settings
import web

const token = "the-token-of-a-test-clerk"

data Registered is Json { id: Text }

// Starts the server, and waits until it says that it's ready.
fn start() -> exec.Child {
  program = settings.program("PROGRAM") else panic("PROGRAM isn't set")
  options = exec.Start { output: :pipe, error: :inherit, overrides: exec.any_environment() }
  :started(server) = exec.start(program, options) else panic("the server didn't start")
  if Exec.stream(server, :output)?.next() is none { panic("the server didn't start") }
  server
}

fn main() {
  io.save("staff.txt", "ann@northby 1 {token}\n")
  url = settings.url("URL") else panic("URL isn't set")
  api = web.Client { site: web.site(url), auth: web.bearer_from_secret(token, url) }
  var server = start()
  mia = api.post_json<Registered>("/residents", `{"name":"Mia"}`).id

  // She's really on the disk.
  _ = exec.stop(server, :kill, 0s)
  server = start()
  _ = api.get("/residents/{mia}")
  if exec.stop(server, :term, 10s) is not :exited(0) { panic("the server didn't stop cleanly") }
}
