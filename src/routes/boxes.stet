// The boxes, and where they stand.
import error
import json { Json }
import time { Date }
import server/http { Request, Response, SignedIn }
import server/verbs { Verbs }
import ../access
import ../contents { Item, Obstacle }
import ../dossier { Signature, Status }
import ../file { Description, RecordsBox }
import ../labels { Code }
import ../person { Role }
import ../retention { Retention }
import ../state { database, State }
import ./refusals

pub fn add_routes(edit router: http.Router<Text>) {
  router.write("POST /boxes", register)
  router.read("GET /boxes/:code", show)
  router.write("PATCH /boxes/:code", relocate)
  router.write("DELETE /boxes/:code", discard)
}

data Placement is Json { code: Code, storeroom: Code }
data Relocation is Json { storeroom: Code }

pub data ItemView {
  code: Text,
  description: Description,
  retention: Retention,
  released_from: List<Text>,
  obstacles: List<Obstacle>,
}

pub ItemView is Json

pub fn ItemView.new(item: Item, today: Date) -> ItemView {
  ItemView {
    code: item.code,
    description: item.description,
    retention: item.retention(),
    released_from: item.released_from,
    obstacles: item.obstacles(today),
  }
}

pub data SignatureView { name: Text, role: Role, at: Moment }

pub fn SignatureView.new(signature: Signature) -> SignatureView {
  SignatureView { name: signature.stamp.name, role: signature.role, at: signature.stamp.at }
}

data BoxView is Json {
  code: Text,
  storeroom: Text,
  batch: Code?,
  status: Status,
  fingerprint: Text,
  missing_approvals: List<Role>,
  signatures: List<SignatureView>,
  files: List<ItemView>,
}

// Returns none for a box that was never registered, and fails for one that has been destroyed.
pub fn find(state: State, code: Str) -> RecordsBox? {
  check_not_destroyed(state, code)
  state.boxes.get(code)
}

// The same, but it also fails for a box that's in an open batch.
pub fn find_unbatched(state: State, code: Str) -> RecordsBox? {
  box = find(state, code)
  if box?.batch is not none {
    fail error.conflict("the box is in a batch", code: "in_batch")
  }

  box
}

pub fn check_not_destroyed(state: State, code: Str) {
  if state.is_destroyed(code) {
    fail error.new(410, "the box has been destroyed, and has a certificate", code: "destroyed")
  }
}

fn view_of(state: State, code: Str, today: Date) -> BoxView {
  box = error.found(find(state, code))
  dossier = state.dossier(code)
  BoxView {
    code,
    storeroom: box.storeroom,
    batch: box.batch,
    status: dossier.status(today),
    fingerprint: dossier.fingerprint(),
    missing_approvals: dossier.missing_approvals(),
    signatures: dossier.signatures.map(SignatureView.new),
    files: dossier.contents.map(item => ItemView(item, today)),
  }
}

fn show(caller: SignedIn<Text>, request: Request, code: Code) -> BoxView {
  today = time.date(Clock.now())
  database.read(request, state => {
    access.permit(state, caller.id, :see_records)
    view_of(state, code, today)
  })
}

fn register(caller: SignedIn<Text>, request: Request, new: Placement) -> Response {
  database.write(request, caller, (state, tx) => {
    access.permit(state, tx.user_id, :keep_records)
    if find(state, new.code) is not none { fail refusals.code_taken() }
    state.boxes.insert(new.code, RecordsBox { storeroom: new.storeroom })
    http.json_of(201, new)
  })
}

fn relocate(caller: SignedIn<Text>, request: Request, code: Code, to: Relocation) -> Response {
  database.write(request, caller, (state, tx) => {
    access.permit(state, tx.user_id, :keep_records)
    _ = error.found(find_unbatched(state, code))
    state.boxes.put(code, RecordsBox { storeroom: to.storeroom })
    http.json_of(200, Placement { code, storeroom: to.storeroom })
  })
}

// An empty box holds no records, so it needs no approval and gets no certificate.
fn discard(caller: SignedIn<Text>, request: Request, code: Code) -> Response {
  database.write(request, caller, (state, tx) => {
    access.permit(state, tx.user_id, :keep_records)
    _ = error.found(find_unbatched(state, code))
    if state.file_count(code) > 0 {
      fail error.conflict("the box has files in it", code: "not_empty")
    }

    state.boxes.remove(code)
    state.signed.remove(code)
    http.empty(204)
  })
}
