// Curators decide requests.
import error
import server/db { Tx }
import server/http
import server/row
import server/verbs { Verbs }
import ./access { Curator }
import ./requests { Request, Status }

pub fn add_routes(edit router: http.Router<Text>) {
  router.change("POST /requests/:id/decline", decline)
}

fn decline(curator: Curator, edit tx: Tx, id: Int) -> Request {
  decide(curator, edit tx, find_pending(curator, edit tx, id), :declined)
}

fn find_pending(curator: Curator, edit tx: Tx, id: Int) -> Request {
  claim if succeeds { result.status == :pending }

  request = error.found(tx.find<Request>(access.requests_to_decide(curator), id))
  if request.status != :pending {
    fail error.conflict("the request was already {request.status}", code: "already_decided")
  }

  request
}

fn decide(curator: Curator, edit tx: Tx, request: Request, status: Status) -> Request {
  row.required(tx.execute_one<Request>("""
    update {access.requests_to_decide(curator)}
    set status = {status}, decided_by = {access.account_id(curator)}, decided_at = now()
    where id = {request.id} returning *
    """))
}
