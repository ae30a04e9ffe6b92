// Signing for a box.
import error
import json { Json }
import time
import server/http { Request, Response, SignedIn }
import server/saved_state { Tx }
import server/verbs { Verbs }
import ../access
import ../dossier { Dossier, Status }
import ../labels { Code }
import ../state { database, State }
import ./boxes
import ./refusals
import ./slow_writes { time_for_one_box }

pub fn add_routes(edit router: http.Router<Text>) {
  slow_writes.add(edit router, "POST /boxes/:code/approve", approve, time_for_one_box)
  slow_writes.add(edit router, "POST /boxes/:code/witness", witness, time_for_one_box)
  router.write("DELETE /boxes/:code/signature", withdraw)
}

pub data Reviewed { fingerprint: Text }
pub Reviewed is Json

pub data Signed { status: Status }
pub Signed is Json

fn approve(caller: SignedIn<Text>, request: Request, code: Code, reviewed: Reviewed) -> Response {
  database.write(request, caller, (state, tx) => {
    access.permit(state, tx.user_id, :approve)
    _ = error.found(boxes.find(state, code))
    var dossier = dossier_to_sign(state, tx, code, reviewed)
    dossier.add_approval(access.signature(state, tx))

    status = dossier.status(time.date(tx.now))
    state.save_approval(code, dossier)
    http.json_of(200, Signed { status })
  })
}

// The second witness's signature and the certificate are one change, so nothing can come between
// the last look at the box and its destruction.
fn witness(caller: SignedIn<Text>, request: Request, code: Code, reviewed: Reviewed) -> Response {
  database.write(request, caller, (state, tx) => {
    access.permit(state, tx.user_id, :witness)
    _ = error.found(boxes.find_unbatched(state, code))
    var dossier = dossier_to_sign(state, tx, code, reviewed)
    dossier.add_witness(access.signature(state, tx))

    status = dossier.status(time.date(tx.now))
    if status is :destroyed {
      state.destroy(code, dossier, tx.now)
    } else {
      state.signed.put(code, dossier)
    }

    http.json_of(200, Signed { status })
  })
}

fn withdraw(caller: SignedIn<Text>, request: Request, code: Code) -> Response {
  database.write(request, caller, (state, tx) => {
    access.permit(state, tx.user_id, :see_records)
    _ = error.found(boxes.find(state, code))
    if not state.withdraw(code, tx.user_id) { fail error.not_found() }
    http.empty(204)
  })
}

// Fails unless the box is as the caller saw it, and would take their signature.
fn dossier_to_sign(state: State, tx: Tx, code: Str, reviewed: Reviewed) -> Dossier {
  dossier = state.dossier(code)
  if dossier.fingerprint() != reviewed.fingerprint { fail refusals.changed(:box) }

  role = access.person(state, tx.user_id).role
  if dossier.refusal(tx.user_id, role, time.date(tx.now)) is some(refusal) {
    fail refusals.cannot_sign(:box, refusal)
  }

  dossier
}
