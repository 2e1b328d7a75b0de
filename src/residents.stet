// Registering residents, correcting their names and finding them.
import error
import json { Json }
import server/http { Created, Reply, Request, Response, SignedIn }
import server/verbs { Verbs }
import ./access { Clerk }
import ./clock
import ./name_corrections
import ./names { Name }
import ./pages { Page, PageSize }
import ./queries { check_fields, fields }
import ./state { database, Resident }
import ./views { ResidentView }

pub fn add_routes(edit router: http.Router<Text>) {
  router.write("POST /residents", register)
  router.write("POST /residents/:id/name", correct_name)
  router.read("GET /residents", list)
  router.read("GET /residents/:id", show)
}

data NewResident is Json { name: Name }

fn register(clerk: Clerk, request: Request, new: NewResident) -> Response {
  database.write(request, clerk.caller, (state, tx) => {
    id = tx.new_id()
    state.residents.insert(id, Resident { name: new.name })
    Created(ResidentView { id, name: new.name }).respond()
  })
}

data NewName is Json { name: Name, was: Text }

fn correct_name(clerk: Clerk, request: Request, id: Str, new: NewName) -> Response {
  database.write(request, clerk.caller, (state, tx) => {
    access.check_clerk(tx.role)  // The proof of `State.rules` sees only this change.
    name_corrections.correct(edit state, tx, id, new.was, new.name)
    if new.name != new.was { clock.check_not_ahead(state, tx.now) }  // Otherwise nothing is saved.
    http.json_of(200, ResidentView { id, name: new.name })
  })
}

data Search is http.Query { name: Name?, cursor: Text = "", limit: PageSize = pages.usual_size }

fn list(_: SignedIn<Text>, request: Request, search: Search) -> Page<ResidentView> {
  check_fields(request, fields<Search>)
  database.read(request, state => {
    var rows = state.residents.all_by(it => it.name)
    if search.name is some(name) { rows = rows.from(names.key(name)).through(names.key(name)) }

    pages.of(rows.page(search.cursor, search.limit, (id, row) => ResidentView {
      id,
      name: row.name,
    }))
  })
}

fn show(_: SignedIn<Text>, request: Request, id: Str) -> ResidentView {
  check_fields(request, [])
  ResidentView { id, name: error.found(database.state().residents.get(id)).name }
}
