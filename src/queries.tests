import server/scenarios { anonymous }
import ./family { Family, send_move }
import ./office { auditor, clerk, with_server }

with scenarios

test "a misspelled or misplaced field doesn't get today's belief" {
  with_server(() => {
    family = Family()
    at_elm = "/addresses/{family.elm}/residents?on=2015-01-01"
    for (path, field) in [
      ("{at_elm}&knownon=2020-01-01", "knownon"),
      ("/residents/{family.mia}/history?revison=1", "revison"),
      ("/residents/{family.mia}/edits?known_on=2020-01-01", "known_on"),
      ("/residents/{family.mia}?revision=1", "revision"),
      ("/household-moves?revision=1", "revision"),
    ] {
      reply = auditor().get(path)
      expect reply.status() == 400 and reply.text_at("field") == field
    }

    expect anonymous().get("{at_elm}&knownon=2020-01-01").status() == 401
    expect auditor().get("{at_elm}&known_on=2020-01-01").status() == 200
    expect anonymous().get("/healthz?x=1").status() == 200
  })
}

test "a field counts by its decoded name, with or without a value" {
  with_server(() => {
    history = "/residents/{Family().mia}/history"
    for query in ["revison", "revison=", "=1", "Revision=1", "revision+=1", "%FF=1", "&&x&"] {
      expect auditor().get("{history}?{query}").status() == 400
    }

    for query in ["%72evision=1", "&revision=1&"] {
      expect auditor().get("{history}?{query}").int_at("revision") == 1
    }
  })
}

test "an unknown field is refused before an unknown id, but a POST's query is ignored" {
  with_server(() => {
    for path in ["/residents/nobody?x=1", "/cases/nothing?x=", "/household-moves/99?x=1"] {
      reply = auditor().get(path)
      expect reply.status() == 400 and reply.text_at("field") == "x"
    }

    expect clerk().post("/residents?x=1", `{"name":"Mia"}`).status() == 201
  })
}

// The fields that README.md gives for each route, with a value for each.
table fields_of(route: Str) -> Str {
  "/residents"               => "name=Mia cursor= limit=5"
  "/residents/:id/history"   => "known_on=2027-03-01 revision=3"
  "/residents/:id/edits"     => "cursor= limit=5"
  "/addresses"               => "municipality=Northby line= cursor= limit=5"
  "/addresses/:id/residents" => "on=2015-01-01 known_on=2027-03-01 revision=3"
  "/household-moves"         => "status= leaving= cursor= limit=5"
  "/household-moves/:id"     => "known_on=2027-03-01 revision=3"
  "/cases"                   => "status=open cursor= limit=5"
  else                       => ""
}

fn name_in(field: Str) -> Str { field.cut('=').0 }

// This asks the server for its routes, so it covers any that are added.
test "every GET takes its own fields, and no others" {
  with_server(() => {
    family = Family()
    case = send_move(family.mia, "2020-01-01", none, 2).text_at("case")
    routes = scenarios.served_routes().filter(it => it.0 == "GET" and it.1 != "/healthz")
    expect routes.size >= 11
    all_fields = Set.of(routes.flat_map(it => fields_of(it.1).words().map(word => "{word}")))
    for (_, route) in routes {
      needed = if route == "/addresses/:id/residents" { "on=2015-01-01" } else { "" }
      path = scenarios.fill_in_path(route, [family.mia, family.elm, case, "3"])
          .first_where(it => auditor().get("{it}?{needed}").status() == 200)
        else panic("nothing answers at {route}")

      own = fields_of(route).words().list()
      for field in own.filter(it => it != needed) {
        expect auditor().get("{path}?{needed}&{field}").status() == 200
      }

      for field in all_fields.keys() + ["id=3", "x=1"] {
        if own.any(it => name_in(it) == name_in(field)) { continue }
        refused = auditor().get("{path}?{needed}&{field}")
        expect refused.status() == 400 and refused.text_at("field") == name_in(field)
        expect anonymous().get("{path}?{needed}&{field}").status() == 401
      }
    }
  })
}
