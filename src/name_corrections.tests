import server/saved_state
import ./state { Resident }

// One id begins with the other, so that a walk can't take one resident's names for the other's.
const ids = ["mia", "mia2"]

type Who = Int where 0 <= it < ids.size
type Spelling = Int where 0 <= it < spellings.size
const spellings: List<Name> = ["Mia Holm", "mia holm", "Mia Holm "]

data Attempt { who: Who, was: Spelling, name: Spelling }

test "each revision keeps the names that it had" (attempts: List<Attempt>) {
  tx = saved_state.fake_tx("ann", Moment.from_seconds(1_800_000_000))
  var state = State {}, latest = ids.map(_ => spellings[0])
  for id in ids { state.residents.insert(id, Resident { name: spellings[0] }) }

  var by_revision: List<List<Name>> = [latest]
  for attempt in attempts {
    (id, was, name) = (ids[attempt.who], spellings[attempt.was], spellings[attempt.name])
    if was != latest[attempt.who] {
      expect correct(edit state, tx, id, was, name) fails error.Error { status: 409, .. }
      continue
    }

    correct(edit state, tx, id, was, name)
    latest[attempt.who] = name
    if name != was { by_revision.push(latest) }
  }

  expect state.revision == by_revision.size - 1
  for revision, expected in by_revision {
    for who, id in ids { expect name_at(state, id, revision) == expected[who] }
    expect name_at(state, "nobody", revision) is none
  }
}
