import server/scenarios { anonymous }
import ./family { Family }
import ./office { auditor, with_server }

with scenarios

test "a misspelled or misplaced field doesn't get today's belief" {
  with_server(() => {
    family = Family()
    at_elm = "/addresses/{family.elm}/residents?on=2015-01-01"
    for (path, field) in [
      ("{at_elm}&knownon=2020-01-01", "knownon"),
      ("/residents/{family.mia}/history?revison=1", "revison"),
      ("/residents/{family.mia}/edits?known_on=2020-01-01", "known_on"),
      ("/residents/{family.mia}?revision=1", "revision"),
      ("/household-moves?revision=1", "revision"),
    ] {
      reply = auditor().get(path)
      expect reply.status() == 400 and reply.text_at("field") == field
    }

    expect anonymous().get("{at_elm}&knownon=2020-01-01").status() == 401
    expect auditor().get("{at_elm}&known_on=2020-01-01").status() == 200
    expect anonymous().get("/healthz?x=1").status() == 200
  })
}

test "a field counts by its decoded name, with or without a value" {
  with_server(() => {
    history = "/residents/{Family().mia}/history"
    for query in ["revison", "revison=", "=1", "Revision=1", "revision+=1", "%FF=1", "&&x&"] {
      expect auditor().get("{history}?{query}").status() == 400
    }

    for query in ["%72evision=1", "&revision=1&"] {
      expect auditor().get("{history}?{query}").int_at("revision") == 1
    }
  })
}
