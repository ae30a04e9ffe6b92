// Making a batch of a storeroom's boxes, reading it and changing it.
import error
import format
import json { Json }
import time
import server/http { Request, Response, SignedIn }
import server/verbs { Verbs }
import ../access
import ../batch { Batch, BatchDossier }
import ../dossier { Status }
import ../labels { Code }
import ../person { Role }
import ../state { database, State }
import ./boxes { ItemView, SignatureView }
import ./paging { Page, PageSize, Wanted }
import ./refusals
import ./slow_writes { time_for_many_boxes }
import ./storerooms { BoxSummary }

pub fn add_routes(edit router: http.Router<Text>) {
  slow_writes.add(edit router, "POST /batches", make, time_for_many_boxes)
  router.read("GET /batches", list)
  router.read("GET /batches/:code", show)
  router.read("GET /batches/:code/files", list_files)
  router.write("DELETE /batches/:code", cancel)
  router.write("DELETE /batches/:code/boxes/:box", take_out)
}

data NewBatch is Json { code: Code, storeroom: Code }
data Summary is Json { code: Text, storeroom: Text, status: Status }
data BatchedFile is Json { box: Text, file: format.Flat<ItemView> }

data BatchView is Json {
  code: Text,
  storeroom: Text,
  status: Status,
  fingerprint: Text,
  missing_approvals: List<Role>,
  witnesses: List<SignatureView>,
  boxes: List<BoxSummary>,
}

pub fn check_open(state: State, code: Str) {
  if not state.batches.has(code) { fail error.not_found() }
  if state.batch_certificates.has(code) {
    fail error.new(410, "the batch has been destroyed, and has a certificate", code: "destroyed")
  }
}

fn view_of(code: Str, batch: Batch, dossier: BatchDossier) -> BatchView {
  BatchView {
    code,
    storeroom: batch.storeroom,
    status: dossier.status(),
    fingerprint: dossier.fingerprint(),
    missing_approvals: dossier.missing_approvals(),
    witnesses: dossier.witnesses.map(SignatureView.new),
    boxes: dossier.boxes.map(box => BoxSummary(box.code, box.dossier, dossier.today)),
  }
}

fn make(caller: SignedIn<Text>, request: Request, new: NewBatch) -> Response {
  database.write(request, caller, (state, tx) => {
    access.permit(state, tx.user_id, :keep_records)
    if state.batches.has(new.code) { fail refusals.code_taken() }
    today = time.date(tx.now)
    boxes = state.gather(new.storeroom, today)
    if boxes.is_empty() {
      fail error.conflict("the storeroom has no box that a batch could take", code: "empty")
    }

    batch = Batch { storeroom: new.storeroom }
    state.batches.insert(new.code, batch)
    state.fill_batch(new.code, boxes)
    http.json_of(201, view_of(new.code, batch, BatchDossier { today, boxes }))
  })
}

type Awaited = me
data Filter is http.Query { awaiting: Awaited?, from: Text = "", limit: PageSize = 50 }

fn list(caller: SignedIn<Text>, request: Request, filter: Filter) -> Page<Summary> {
  today = time.date(Clock.now())
  database.read(request, state => {
    access.permit(state, caller.id, :see_records)
    role = access.person(state, caller.id).role
    page = state.batches.all().page<Summary>(filter.from, filter.limit, (code, batch) => {
      if state.batch_certificates.has(code) {
        if filter.awaiting is not none { return none }
        return Summary { code, storeroom: batch.storeroom, status: :destroyed }
      }

      dossier = state.batch_dossier(code, today)
      if filter.awaiting is not none and dossier.refusal(caller.id, role) is not none {
        return none
      }

      Summary { code, storeroom: batch.storeroom, status: dossier.status() }
    })

    paging.reply(page)
  })
}

fn show(caller: SignedIn<Text>, request: Request, code: Code) -> BatchView {
  today = time.date(Clock.now())
  database.read(request, state => {
    access.permit(state, caller.id, :see_records)
    batch = error.found(state.batches.get(code))
    view_of(code, batch, match state.batch_certificates.get(code) {
      some(certificate) => state.final_dossier(certificate)
      none => state.batch_dossier(code, today)
    })
  })
}

// The files come box by box. A cursor such as "b2.f3" names the first file of its page, so that
// only that page's boxes have to be matched against the holds.
fn list_files(
  caller: SignedIn<Text>,
  request: Request,
  code: Code,
  wanted: Wanted,
) -> Page<BatchedFile> {
  now = Clock.now()
  (from_box, from_file) = if wanted.from.cut('.') is (box, some(file)) {
    (box, file)
  } else {
    ("", "")
  }

  database.read(request, state => {
    access.permit(state, caller.id, :see_records)
    _ = error.found(state.batches.get(code))
    certificate = state.batch_certificates.get(code)
    day = time.date(certificate?.destroyed_at else now)
    var items = List<BatchedFile>()
    for box in certificate?.boxes else state.boxes_in(code) {
      if box < from_box { continue }
      contents = if certificate is none {
        state.contents(box)
      } else {
        state.certified(box).contents
      }

      for item in contents {
        if box == from_box and item.code < from_file { continue }
        if items.size == wanted.limit { return Page { items, next: "{box}.{item.code}" } }
        items.push(BatchedFile { box, file: format.Flat(ItemView(item, day)) })
      }
    }

    Page { items, next: none }
  })
}

fn cancel(caller: SignedIn<Text>, request: Request, code: Code) -> Response {
  database.write(request, caller, (state, tx) => {
    access.permit(state, tx.user_id, :keep_records)
    check_open(state, code)
    state.cancel_batch(code)
    http.empty(204)
  })
}

fn take_out(caller: SignedIn<Text>, request: Request, code: Code, box: Code) -> Response {
  database.write(request, caller, (state, tx) => {
    access.permit(state, tx.user_id, :keep_records)
    check_open(state, code)
    if state.boxes.get(box)?.batch != code { fail error.not_found() }

    state.leave_batch(box)
    if state.boxes_in(code).is_empty() { state.cancel_batch(code) }
    http.empty(204)
  })
}
