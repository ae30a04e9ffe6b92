// Signing for a box.
import error { Error }
import json { Json }
import time
import server/http { Request, Response, SignedIn }
import server/verbs { Verbs }
import ../access
import ../dossier { Dossier, Refusal, Status }
import ../hold { time_to_match }
import ../labels { Code }
import ../state { database, State }
import ./boxes
import ./refusals

pub fn add_routes(edit router: http.Router<Text>) {
  router.with(http.Options { cpu: time_to_match }, group => {
    group.write("POST /boxes/:code/approve", approve)
    group.write("POST /boxes/:code/witness", witness)
  })

  router.write("DELETE /boxes/:code/signature", withdraw)
}

pub data Reviewed { fingerprint: Text }
pub Reviewed is Json

pub data Signed { status: Status }
pub Signed is Json

fn approve(caller: SignedIn<Text>, request: Request, code: Code, reviewed: Reviewed) -> Response {
  database.write(request, caller, (state, tx) => {
    access.permit(state, tx.user_id, :approve)
    _ = error.found(boxes.find(state, code))
    today = time.date(tx.now)
    var dossier = dossier_to_sign(state, code, reviewed)
    signature = access.signature(state, tx)
    dossier.approve(signature, today) catch Refusal(refusal) { fail explain(refusal) }

    status = dossier.status(today)
    state.save_approval(code, dossier)
    http.json_of(200, Signed { status })
  }) catch failure {
    fail refusals.if_too_slow(failure)
  }
}

// The second witness's signature and the certificate are one change, so nothing can come between
// the last look at the box and its destruction.
fn witness(caller: SignedIn<Text>, request: Request, code: Code, reviewed: Reviewed) -> Response {
  database.write(request, caller, (state, tx) => {
    access.permit(state, tx.user_id, :witness)
    _ = error.found(boxes.find_unbatched(state, code))
    today = time.date(tx.now)
    var dossier = dossier_to_sign(state, code, reviewed)
    signature = access.signature(state, tx)
    dossier.witness(signature, today) catch Refusal(refusal) { fail explain(refusal) }

    status = dossier.status(today)
    if status is :destroyed {
      state.destroy(code, dossier, tx.now)
    } else {
      state.signed.put(code, dossier)
    }

    http.json_of(200, Signed { status })
  }) catch failure {
    fail refusals.if_too_slow(failure)
  }
}

fn withdraw(caller: SignedIn<Text>, request: Request, code: Code) -> Response {
  database.write(request, caller, (state, tx) => {
    access.permit(state, tx.user_id, :see_records)
    _ = error.found(boxes.find(state, code))
    if not state.withdraw(code, tx.user_id) { fail error.not_found() }
    http.empty(204)
  })
}

fn dossier_to_sign(state: State, code: Str, reviewed: Reviewed) -> Dossier {
  dossier = state.dossier(code)
  if dossier.fingerprint() != reviewed.fingerprint {
    fail error.conflict("the box has changed since you looked at it", code: "changed")
  }

  dossier
}

fn explain(refusal: Refusal) -> Error {
  match refusal {
    :empty => error.conflict("the box is empty", code: "empty")
    :blocked => error.conflict("a file in the box has to be kept", code: "blocked")
    :not_owner => error.forbidden("your department owns nothing in the box", code: "not_owner")
    :not_cleared => error.conflict("the box lacks an approval", code: "not_cleared")
    :already_signed =>
      error.conflict("that signature has already been given", code: "already_signed")
  }
}
