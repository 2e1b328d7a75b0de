// The routes that show recorded household moves. Those that change one are in edits.stet.
part proofs/household_moves

import error
import json { Json }
import time { Date }
import server/http { Request, SignedIn }
import server/verbs { Verbs }
import ./history { AsOf, Viewpoint }
import ./move_versions
import ./pages { Page, PageSize }
import ./queries { check_fields, fields }
import ./roll_call { RollCall, Status }
import ./state { database, ResidentId, State }
import ./survey { Survey }
import ./terms/meaning
import ./timeline { AddressId }

pub fn add_routes(edit router: http.Router<Text>) {
  router.read("GET /household-moves", list)
  router.read("GET /household-moves/:id", show)
}

data VersionView { revision: Int, recorded_by: Text }

data MoveView {
  revision: Int,
  is_final: Bool,
  id: Int,
  leaving: AddressId,
  on: Date,
  to: AddressId?,
  members: List<ResidentId>,
  staying: List<ResidentId>,
  left_behind: List<ResidentId>,
  taken_wrongly: List<ResidentId>,
  status: Status,
  versions: List<VersionView>,
}

MoveView is Json { writes_null = true }

fn show(_: SignedIn<Text>, request: Request, id: Int, as_of: AsOf) -> MoveView {
  check_fields(request, fields<AsOf>)
  database.read(request, state => move_as_of(state, id, as_of))
}

fn move_as_of(state: State, id: Int, as_of: AsOf) -> MoveView {
  claim if succeeds {
    as_of.viewpoint(state) == Viewpoint { revision: result.revision, is_final: result.is_final }
      and meaning.version_at(state, id, result.revision) is some(version)
      and (result.id, result.leaving, result.on, result.to)
        == (id, version.move.leaving, version.move.on, version.move.to)
      and roll_call.at(state, version, result.revision) == RollCall {
        members: result.members,
        staying: result.staying,
        left_behind: result.left_behind,
        taken_wrongly: result.taken_wrongly,
        status: result.status,
      }
      and result.versions
        == with_authors(state, move_versions.versions_through(state, id, result.revision))
  }

  claim if as_of.viewpoint(state) returns seen {
    succeeds == (meaning.version_at(state, id, seen.revision) is not none)
  }

  Viewpoint { revision, is_final } = as_of.viewpoint(state)
  version = error.found(move_versions.version_at(state, id, revision))
  people = roll_call.at(state, version, revision)
  MoveView {
    revision,
    is_final,
    id,
    leaving: version.move.leaving,
    on: version.move.on,
    to: version.move.to,
    members: people.members,
    staying: people.staying,
    left_behind: people.left_behind,
    taken_wrongly: people.taken_wrongly,
    status: people.status,
    versions: with_authors(state, move_versions.versions_through(state, id, revision)),
  }
}

fn with_authors(state: State, revisions: [Int]) -> List<VersionView> {
  claim result.size == revisions.size
  claim every i, view in result {
    revisions.get(i) == view.revision and state.revisions.row(view.revision)?.by == view.recorded_by
  }

  revisions.map(revision => {
    row = state.revisions.get(revision) else panic("every version is part of a revision")
    VersionView { revision, recorded_by: row.by }
  })
}

data Wanted is http.Query {
  status: Status?,
  leaving: AddressId?,
  cursor: Text = "",
  limit: PageSize = pages.usual_size,
}

data Summary { id: Int, leaving: AddressId, on: Date, to: AddressId?, status: Status }
Summary is Json { writes_null = true }

// A status isn't saved, since any edit may change it. So a filter on it looks at every move.
fn list(_: SignedIn<Text>, request: Request, wanted: Wanted) -> Page<Summary> {
  check_fields(request, fields<Wanted>)
  database.read(request, state => {
    var survey = Survey()
    pages.of(match wanted.leaving {
      none => state.versions.all().page(wanted.cursor, wanted.limit, (id, _) => {
        summary(state, id, wanted.status, edit survey)
      })
      some(address) => state.versions
        .all_with_key(it => it.leaving, address)
        .page(
          wanted.cursor,
          wanted.limit,
          (id, _) => summary(state, id, wanted.status, edit survey),
        )
    })
  })
}

// Returns none if the move has another status, or if this revision only recorded a later version.
fn summary(state: State, id: Int, wanted: Status?, edit survey: Survey) -> Summary? {
  version = try move_versions.version_at(state, id, state.revision)
  status = survey.status(state, version)
  if wanted is not none and wanted != status { return none }
  Summary { id, leaving: version.move.leaving, on: version.move.on, to: version.move.to, status }
}
