// The routes that say who lived where, as the register believes now or as it once did.
part proofs/history

import error
import json { Json }
import time { Date }
import server/http { Request, SignedIn }
import server/verbs { Verbs }
import ./name_corrections
import ./pages { Page, PageSize }
import ./queries { check_fields, fields }
import ./register
import ./state { database, ResidentId, State }
import ./timeline { AddressId, Kind, Stay }
import ./views { ResidentView }

pub fn add_routes(edit router: http.Router<Text>) {
  router.read("GET /residents/:id/history", show_history)
  router.read("GET /residents/:id/edits", list_edits)
  router.read("GET /addresses/:id/residents", show_occupants)
}

// Which of the register's beliefs a question is about. With neither field, it's the latest. An
// empty one is refused, so that a date that was left blank doesn't get today's answer.
pub data AsOf { known_on: Date?, revision: Int? }
pub AsOf is http.Query { null_is_none = false }

// `is_final` says that the same question will always get the same answer.
pub data Viewpoint { revision: Int, is_final: Bool }

pub fn AsOf.viewpoint(self, state: State) -> Viewpoint {
  claim match (@known_on, @revision) {
    (none, none) => succeeds and result.revision == state.revision
    (some(day), none) => succeeds
      and result.revision == register.revision_on(state, day)
      and result.is_final == (day < state.today)
    (none, some(revision)) => if 0 <= revision <= state.revision {
      succeeds and result.revision == revision and result.is_final
    } else {
      fails
    }
    (some(_), some(_)) => fails
  }

  match (@known_on, @revision) {
    (none, none) => Viewpoint { revision: state.revision, is_final: false }
    (some(day), none) => Viewpoint {
      revision: register.revision_on(state, day),
      is_final: day < state.today,
    }
    (none, some(revision)) => {
      register.check_revision(state, "revision", revision)
      Viewpoint { revision, is_final: true }
    }
    (some(_), some(_)) => fail error.bad_request("Give known_on or revision, and not both.")
  }
}

data StayView { from: Date, until: Date?, address: AddressId }
StayView is Json { writes_null = true }

data History is Json { revision: Int, is_final: Bool, periods: List<StayView>, moves: List<Date> }

fn show_history(_: SignedIn<Text>, request: Request, id: Str, as_of: AsOf) -> History {
  check_fields(request, fields<AsOf>)
  database.read(request, state => history_as_of(state, id, as_of))
}

spec fn shows(views: [StayView], stays: [Stay]) -> Bool {
  views.size == stays.size and every i, stay in stays {
    views[i].from == stay.period.from
      and views[i].until == stay.period.until
      and views[i].address == stay.address
  }
}

fn history_as_of(state: State, id: Str, as_of: AsOf) -> History {
  claim if state.residents.has(id) and as_of.viewpoint(state) succeeds { succeeds }
  claim if succeeds {
    as_of.viewpoint(state) == Viewpoint { revision: result.revision, is_final: result.is_final }
      and shows(result.periods, register.timeline_at(state, id, result.revision).stays())
  }

  if not state.residents.has(id) { fail error.not_found() }
  Viewpoint { revision, is_final } = as_of.viewpoint(state)
  believed = register.timeline_at(state, id, revision)
  periods = believed.stays().map(stay => {
    StayView { from: stay.period.from, until: stay.period.until, address: stay.address }
  })

  History { revision, is_final, periods, moves: believed.moves.map(move => move.on) }
}

data OnDay is http.Query { on: Date }
data Occupants is Json { revision: Int, is_final: Bool, residents: List<ResidentView> }

fn show_occupants(
  _: SignedIn<Text>,
  request: Request,
  id: Str,
  day: OnDay,
  as_of: AsOf,
) -> Occupants {
  check_fields(request, fields<OnDay> + fields<AsOf>)
  database.read(request, state => occupants_as_of(state, id, day.on, as_of))
}

fn occupants_as_of(state: State, address: Str, day: Date, as_of: AsOf) -> Occupants {
  claim if state.addresses.has(address) and as_of.viewpoint(state) succeeds { succeeds }
  claim if succeeds {
    as_of.viewpoint(state) == Viewpoint { revision: result.revision, is_final: result.is_final }
      and result.residents.map(resident => resident.id)
        == register.occupants(state, address, day, result.revision)
      and every view in result.residents { state.was_called(view.id, view.name, result.revision) }
  }

  if not state.addresses.has(address) { fail error.not_found() }
  Viewpoint { revision, is_final } = as_of.viewpoint(state)
  residents = with_names(state, register.occupants(state, address, day, revision), revision)
  Occupants { revision, is_final, residents }
}

fn with_names(state: State, ids: [ResidentId], revision: Int) -> List<ResidentView> {
  claim result.size == ids.size
  claim every i, view in result {
    ids.get(i) == view.id and state.was_called(view.id, view.name, revision)
  }

  ids.map(id => {
    name = name_corrections.name_at(state, id, revision)
      else panic("only a registered resident has statements")
    ResidentView { id, name }
  })
}

data Wanted is http.Query { cursor: Text = "", limit: PageSize = pages.usual_size }

data EditView {
  revision: Int,
  known_on: Date,
  recorded_at: Moment,
  recorded_by: Text,
  case: Text?,
  household_move: Int?,
  kind: Kind,
  from: Date,
  until: Date?,
  address: AddressId?,
}

EditView is Json { writes_null = true }

fn list_edits(_: SignedIn<Text>, request: Request, id: Str, wanted: Wanted) -> Page<EditView> {
  check_fields(request, fields<Wanted>)
  database.read(request, state => {
    if not state.residents.has(id) { fail error.not_found() }
    rows = state.statements.all().under(id)
    pages.of(rows.page(wanted.cursor, wanted.limit, ((_, number, _), statement) => {
      revision = state.revisions.get(number) else panic("every statement is part of a revision")
      EditView {
        revision: number,
        known_on: revision.day,
        recorded_at: revision.at,
        recorded_by: revision.by,
        case: revision.case,
        household_move: state.versions.read(number, version => version.id),
        kind: statement.kind,
        from: statement.period.from,
        until: statement.period.until,
        address: statement.home,
      }
    }))
  })
}
