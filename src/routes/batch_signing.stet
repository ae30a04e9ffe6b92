// Signing for a batch.
import error
import time
import server/http { Request, Response, SignedIn }
import server/saved_state { Tx }
import ../access
import ../batch { BatchDossier, FirstWitness }
import ../labels { Code }
import ../state { database, State }
import ./batches
import ./refusals
import ./signing { Reviewed, Signed }
import ./slow_writes { time_for_many_boxes }

pub fn add_routes(edit router: http.Router<Text>) {
  slow_writes.add(edit router, "POST /batches/:code/approve", approve, time_for_many_boxes)
  slow_writes.add(edit router, "POST /batches/:code/witness", witness, time_for_many_boxes)

  // This only removes signatures, but it may have to save each of the batch's boxes again.
  slow_writes.add_retryable(edit router, "DELETE /batches/:code/signature", withdraw)
}

fn approve(caller: SignedIn<Text>, request: Request, code: Code, reviewed: Reviewed) -> Response {
  database.write(request, caller, (state, tx) => {
    access.permit(state, tx.user_id, :approve)
    batches.check_open(state, code)
    dossier = dossier_to_sign(state, tx, code, reviewed)
    signature = access.signature(state, tx)
    state.approve_batch(dossier, signature)
    http.json_of(200, Signed { status: dossier.status_once_approved_as(signature.role) })
  })
}

// The second witness's signature and all of the certificates are one change.
fn witness(caller: SignedIn<Text>, request: Request, code: Code, reviewed: Reviewed) -> Response {
  database.write(request, caller, (state, tx) => {
    access.permit(state, tx.user_id, :witness)
    batches.check_open(state, code)
    var dossier = dossier_to_sign(state, tx, code, reviewed)
    signature = access.signature(state, tx)
    dossier.witnesses.push(signature)

    status = dossier.status()
    if status is :destroyed {
      state.destroy_batch(code, dossier, tx.now)
    } else {
      state.witnessed.put(code, FirstWitness { signature, seals: dossier.seals() })
    }

    http.json_of(200, Signed { status })
  })
}

fn withdraw(caller: SignedIn<Text>, request: Request, code: Code) -> Response {
  database.write(request, caller, (state, tx) => {
    access.permit(state, tx.user_id, :see_records)
    batches.check_open(state, code)
    if not state.withdraw_from_batch(code, tx.user_id) { fail error.not_found() }
    http.empty(204)
  })
}

// Fails unless the batch is as the caller saw it, and would take their signature.
fn dossier_to_sign(state: State, tx: Tx, code: Str, reviewed: Reviewed) -> BatchDossier {
  dossier = state.batch_dossier(code, time.date(tx.now))
  if dossier.fingerprint() != reviewed.fingerprint { fail refusals.changed(:batch) }

  role = access.person(state, tx.user_id).role
  if dossier.refusal(tx.user_id, role) is some(refusal) {
    fail refusals.cannot_sign(:batch, refusal)
  }

  dossier
}
