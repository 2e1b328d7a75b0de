// The routes that say who lived where.
import error
import json { Json }
import time { Date }
import server/http { Request, SignedIn }
import server/verbs { Verbs }
import ./register
import ./state { database }
import ./timeline { AddressId }

pub fn add_routes(edit router: http.Router<Text>) {
  router.read("GET /residents/:id/history", show_history)
}

data StayView { from: Date, until: Date?, address: AddressId }
StayView is Json { writes_null = true }

data History is Json { revision: Int, periods: List<StayView> }

fn show_history(_: SignedIn<Text>, request: Request, id: Str) -> History {
  database.read(request, state => {
    if not state.residents.has(id) { fail error.not_found() }
    believed = register.timeline_at(state, id, state.revision)
    periods = believed.stays().map(stay => {
      StayView { from: stay.period.from, until: stay.period.until, address: stay.address }
    })

    History { revision: state.revision, periods }
  })
}
