// The contracts and cases whose endings start retention periods.
import error
import json { Json }
import time { Date }
import server/http { Request, Response, SignedIn }
import server/verbs { Verbs }
import ../access
import ../labels { Code, Title }
import ../matter { Matter }
import ../retention { MatterKind }
import ../retitling { Retitling }
import ../state { database }
import ./paging { Page, Wanted }
import ./refusals
import ./slow_writes { time_for_many_boxes }

pub fn add_routes(edit router: http.Router<Text>) {
  router.read("GET /matters", list)
  router.write("POST /matters", register)
  router.write("PUT /matters/:code/end", record_end)
  router.write("DELETE /matters/:code/end", reopen)

  // A matter can have as many files as a batch, or more.
  slow_writes.add(edit router, "PATCH /matters/:code", correct, time_for_many_boxes)
}

data NewMatter is Json { code: Code, title: Title, kind: MatterKind }
data Correction is Json { title: Title }
data Ending is Json { ended_on: Date }
data MatterView is Json { code: Text, title: Text, kind: MatterKind, ended_on: Date? }

fn view_of(code: Str, matter: Matter) -> MatterView {
  MatterView { code, title: matter.title, kind: matter.kind, ended_on: matter.ended_on }
}

fn list(caller: SignedIn<Text>, request: Request, wanted: Wanted) -> Page<MatterView> {
  database.read(request, state => {
    access.permit(state, caller.id, :see_records)
    paging.reply(
      state.matters.all().page(wanted.from, wanted.limit, (code, row) => view_of(code, row))
    )
  })
}

fn register(caller: SignedIn<Text>, request: Request, new: NewMatter) -> Response {
  database.write(request, caller, (state, tx) => {
    access.permit(state, tx.user_id, :keep_records)
    if state.matters.has(new.code) { fail refusals.code_taken() }
    matter = Matter(new.title, new.kind)
    state.matters.insert(new.code, matter)
    http.json_of(201, view_of(new.code, matter))
  })
}

fn correct(caller: SignedIn<Text>, request: Request, code: Code, wanted: Correction) -> Response {
  database.write(request, caller, (state, tx) => {
    access.permit(state, tx.user_id, :keep_records)
    was = error.found(state.matters.get(code))
    if wanted.title == was.title { return http.json_of(200, view_of(code, was)) }

    retitling = Retitling { was, now: Matter(wanted.title, was.kind, was.ended_on) }
    if access.title_would_free_file(state, tx.user_id, code, retitling) {
      fail error.conflict("that would take a file out of a legal hold", code: "held")
    }

    state.matters.put(code, retitling.now)
    http.json_of(200, view_of(code, retitling.now))
  })
}

// An expected end isn't taken, since a contract may yet be extended.
fn record_end(caller: SignedIn<Text>, request: Request, code: Code, ending: Ending) -> Response {
  database.write(request, caller, (state, tx) => {
    access.permit(state, tx.user_id, :keep_records)
    var matter = error.found(state.matters.get(code))
    if ending.ended_on > time.date(tx.now) {
      fail refusals.bad_field("ended_on", "that day hasn't come yet", code: "in_future")
    }

    matter.ended_on = ending.ended_on
    state.matters.put(code, matter)
    http.json_of(200, view_of(code, matter))
  })
}

fn reopen(caller: SignedIn<Text>, request: Request, code: Code) -> Response {
  database.write(request, caller, (state, tx) => {
    access.permit(state, tx.user_id, :keep_records)
    var matter = error.found(state.matters.get(code))
    matter.ended_on = none
    state.matters.put(code, matter)
    http.json_of(200, view_of(code, matter))
  })
}
