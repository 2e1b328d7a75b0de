// Edits that contradict others, and so wait for a registrar.
import error
import json { Json }
import time { Date }
import server/http { Request, SignedIn }
import server/verbs { Verbs }
import ./proposal { Proposal }
import ./state { Case, database, ResidentId }

pub fn add_routes(edit router: http.Router<Text>) { router.read("GET /cases/:id", show) }

data DisputeView { resident: ResidentId, revision: Int, from: Date, until: Date? }
DisputeView is Json { writes_null = true }

data CaseView is Json {
  id: Text,
  opened_at: Moment,
  clerk: Text,
  read_revision: Int,
  proposal: Proposal,
  disputes: List<DisputeView>,
}

fn view(id: Str, case: Case) -> CaseView {
  disputes = case.disputes.map(dispute => DisputeView {
    resident: dispute.resident,
    revision: dispute.revision,
    from: dispute.period.from,
    until: dispute.period.until,
  })

  CaseView {
    id,
    opened_at: case.opened_at,
    clerk: case.clerk,
    read_revision: case.read_revision,
    proposal: case.proposal,
    disputes,
  }
}

fn show(_: SignedIn<Text>, request: Request, id: Str) -> CaseView {
  database.read(request, state => view(id, error.found(state.cases.get(id))))
}
