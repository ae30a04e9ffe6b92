// Signing for a batch.
import error { Error }
import time
import server/http { Request, Response, SignedIn }
import server/saved_state { Tx }
import server/verbs { Verbs }
import ../access
import ../batch { BatchDossier, FirstWitness, Refusal, time_to_match_batch }
import ../labels { Code }
import ../state { database, State }
import ./batches
import ./refusals
import ./signing { Reviewed, Signed }

pub fn add_routes(edit router: http.Router<Text>) {
  router.with(http.Options { cpu: time_to_match_batch }, group => {
    group.write("POST /batches/:code/approve", approve)
    group.write("POST /batches/:code/witness", witness)
    group.write("DELETE /batches/:code/signature", withdraw)
  })
}

fn approve(caller: SignedIn<Text>, request: Request, code: Code, reviewed: Reviewed) -> Response {
  database.write(request, caller, (state, tx) => {
    access.permit(state, tx.user_id, :approve)
    batches.check_open(state, code)
    dossier = dossier_to_sign(state, tx, code, reviewed)
    state.approve_batch(dossier, access.signature(state, tx))

    was_last = dossier.missing_approvals().size == 1
    http.json_of(200, Signed { status: if was_last { :cleared } else { :awaiting_approval } })
  }) catch failure {
    fail refusals.if_too_slow(failure)
  }
}

// The second witness's signature and all of the certificates are one change.
fn witness(caller: SignedIn<Text>, request: Request, code: Code, reviewed: Reviewed) -> Response {
  database.write(request, caller, (state, tx) => {
    access.permit(state, tx.user_id, :witness)
    batches.check_open(state, code)
    var dossier = dossier_to_sign(state, tx, code, reviewed)
    signature = access.signature(state, tx)
    dossier.witnesses.push(signature)

    status = dossier.status()
    if status is :destroyed {
      state.destroy_batch(code, dossier, tx.now)
    } else {
      state.witnessed.put(code, FirstWitness { signature, seals: dossier.seals() })
    }

    http.json_of(200, Signed { status })
  }) catch failure {
    fail refusals.if_too_slow(failure)
  }
}

fn withdraw(caller: SignedIn<Text>, request: Request, code: Code) -> Response {
  database.write(request, caller, (state, tx) => {
    access.permit(state, tx.user_id, :see_records)
    batches.check_open(state, code)
    if not state.withdraw_from_batch(code, tx.user_id) { fail error.not_found() }
    http.empty(204)
  })
}

// Fails unless the batch is as the caller saw it, and would take their signature.
fn dossier_to_sign(state: State, tx: Tx, code: Str, reviewed: Reviewed) -> BatchDossier {
  dossier = state.batch_dossier(code, time.date(tx.now))
  if dossier.fingerprint() != reviewed.fingerprint {
    fail error.conflict("the batch has changed since you looked at it", code: "changed")
  }

  role = access.person(state, tx.user_id).role
  if dossier.refusal(tx.user_id, role) is some(refusal) { fail explain(refusal) }
  dossier
}

fn explain(refusal: Refusal) -> Error {
  match refusal {
    :blocked => error.conflict("a box in the batch is blocked or empty", code: "blocked")
    :not_owner => error.forbidden("your department owns nothing in the batch", code: "not_owner")
    :not_cleared => error.conflict("a box in the batch lacks an approval", code: "not_cleared")
    :already_signed =>
      error.conflict("that signature has already been given", code: "already_signed")
  }
}
