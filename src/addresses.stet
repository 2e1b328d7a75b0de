// Registering addresses and finding them. An edit names an address by its id, so that two spellings
// of one home can't split a household.
import error
import json { Json }
import server/http { Created, Reply, Request, Response, SignedIn }
import server/verbs { Verbs }
import ./access { Clerk }
import ./names { Name }
import ./pages { Page, PageSize }
import ./queries { check_fields, fields }
import ./state { Address, database }
import ./timeline { AddressId }

pub fn add_routes(edit router: http.Router<Text>) {
  router.write("POST /addresses", register)
  router.read("GET /addresses", list)
  router.read("GET /addresses/:id", show)
}

data NewAddress is Json { municipality: Name, line: Name }
data AddressView is Json { id: AddressId, municipality: Text, line: Text }

fn view(id: Str, address: Address) -> AddressView {
  AddressView { id, municipality: address.municipality, line: address.line }
}

fn register(clerk: Clerk, request: Request, new: NewAddress) -> Response {
  database.write(request, clerk.caller, (state, tx) => {
    id = tx.new_id()
    address = Address { municipality: new.municipality, line: new.line }
    if state.addresses.count_by(it => it.place, address.place()) > 0 {
      fail error.conflict("That address is already registered.", code: "address_exists")
    }

    state.addresses.insert(id, address)
    Created(view(id, address)).respond()
  })
}

data Search is http.Query {
  municipality: Name?,
  line: Name?,
  cursor: Text = "",
  limit: PageSize = pages.usual_size,
}

fn list(_: SignedIn<Text>, request: Request, search: Search) -> Page<AddressView> {
  check_fields(request, fields<Search>)
  database.read(request, state => {
    all = state.addresses.all_by(it => it.place)
    rows = match (
      search.municipality.map(name => names.key(name)),
      search.line.map(name => names.key(name)),
    ) {
      (none, none) => all
      (some(municipality), none) => all.under(municipality)
      (some(municipality), some(line)) =>
        all.from((municipality, line)).through((municipality, line))
      (none, some(_)) => fail error.bad_request("To search by line, give a municipality too.")
    }

    pages.of(rows.page(search.cursor, search.limit, (id, address) => view(id, address)))
  })
}

fn show(_: SignedIn<Text>, request: Request, id: Str) -> AddressView {
  check_fields(request, [])
  view(id, error.found(database.state().addresses.get(id)))
}
