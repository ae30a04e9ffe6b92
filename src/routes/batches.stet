// Making a batch of a storeroom's boxes, reading it and changing it.
import error
import format
import json { Json }
import time
import server/http { Request, Response, SignedIn }
import server/verbs { Verbs }
import ../access
import ../batch { Batch, BatchDossier }
import ../dossier { Status }
import ../hold { time_to_match }
import ../labels { Code }
import ../person { Role }
import ../state { database, State }
import ./boxes { ItemView }
import ./paging { Page, Wanted }
import ./refusals
import ./storerooms { BoxSummary }

pub fn add_routes(edit router: http.Router<Text>) {
  router.with(http.Options { cpu: time_to_match }, group => group.write("POST /batches", make))
  router.read("GET /batches", list)
  router.read("GET /batches/:code", show)
  router.read("GET /batches/:code/files", list_files)
  router.write("DELETE /batches/:code", cancel)
  router.write("DELETE /batches/:code/boxes/:box", take_out)
}

data NewBatch is Json { code: Code, storeroom: Code }
data Summary is Json { code: Text, storeroom: Text, status: Status }
data BatchedFile is Json { box: Text, file: format.Flat<ItemView> }

data BatchView is Json {
  code: Text,
  storeroom: Text,
  status: Status,
  fingerprint: Text,
  missing_approvals: List<Role>,
  boxes: List<BoxSummary>,
}

pub fn find_open(state: State, code: Str) -> Batch { error.found(state.batches.get(code)) }

fn view_of(code: Str, batch: Batch, dossier: BatchDossier) -> BatchView {
  BatchView {
    code,
    storeroom: batch.storeroom,
    status: dossier.status(),
    fingerprint: dossier.fingerprint(),
    missing_approvals: dossier.missing_approvals(),
    boxes: dossier.boxes.map(box => BoxSummary(box.code, box.dossier, dossier.today)),
  }
}

fn make(caller: SignedIn<Text>, request: Request, new: NewBatch) -> Response {
  database.write(request, caller, (state, tx) => {
    access.permit(state, tx.user_id, :keep_records)
    if state.batches.has(new.code) { fail refusals.code_taken() }
    today = time.date(tx.now)
    boxes = state.gather(new.storeroom, today)
    if boxes.is_empty() {
      fail error.conflict("the storeroom has no box that a batch could take", code: "empty")
    }

    batch = Batch { storeroom: new.storeroom }
    state.batches.insert(new.code, batch)
    for box in boxes { state.join_batch(box.code, new.code) }

    http.json_of(201, view_of(new.code, batch, BatchDossier { today, boxes }))
  })
}

fn list(caller: SignedIn<Text>, request: Request, wanted: Wanted) -> Page<Summary> {
  today = time.date(Clock.now())
  database.read(request, state => {
    access.permit(state, caller.id, :see_records)
    page = state.batches.all().page(wanted.from, wanted.limit, (code, batch) => {
      Summary {
        code,
        storeroom: batch.storeroom,
        status: state.batch_dossier(code, today).status(),
      }
    })

    paging.reply(page)
  })
}

fn show(caller: SignedIn<Text>, request: Request, code: Code) -> BatchView {
  today = time.date(Clock.now())
  database.read(request, state => {
    access.permit(state, caller.id, :see_records)
    batch = error.found(state.batches.get(code))
    view_of(code, batch, state.batch_dossier(code, today))
  })
}

// The files come box by box. A cursor such as "b2.f3" names the first file of its page, so that
// only that page's boxes have to be matched against the holds.
fn list_files(
  caller: SignedIn<Text>,
  request: Request,
  code: Code,
  wanted: Wanted,
) -> Page<BatchedFile> {
  today = time.date(Clock.now())
  (from_box, from_file) = if wanted.from.cut('.') is (box, some(file)) {
    (box, file)
  } else {
    ("", "")
  }

  database.read(request, state => {
    access.permit(state, caller.id, :see_records)
    _ = error.found(state.batches.get(code))
    var items = List<BatchedFile>()
    for box in state.boxes_in(code) {
      if box < from_box { continue }
      for item in state.contents(box) {
        if box == from_box and item.code < from_file { continue }
        if items.size == wanted.limit { return Page { items, next: "{box}.{item.code}" } }
        items.push(BatchedFile { box, file: format.Flat(ItemView(item, today)) })
      }
    }

    Page { items, next: none }
  })
}

fn cancel(caller: SignedIn<Text>, request: Request, code: Code) -> Response {
  database.write(request, caller, (state, tx) => {
    access.permit(state, tx.user_id, :keep_records)
    _ = find_open(state, code)
    state.cancel_batch(code)
    http.empty(204)
  })
}

fn take_out(caller: SignedIn<Text>, request: Request, code: Code, box: Code) -> Response {
  database.write(request, caller, (state, tx) => {
    access.permit(state, tx.user_id, :keep_records)
    _ = find_open(state, code)
    if state.boxes.get(box)?.batch != code { fail error.not_found() }

    state.leave_batch(box)
    if state.boxes_in(code).is_empty() { state.cancel_batch(code) }
    http.empty(204)
  })
}
