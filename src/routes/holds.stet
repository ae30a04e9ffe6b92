// Placing and releasing legal holds. Nothing marks a file as held: it's matched against the holds
// whenever that matters, so a hold also covers files that are registered after it.
import error
import json { Json }
import server/http { Request, Response, SignedIn }
import server/verbs { Verbs }
import ../access
import ../hold { Hold, Scope }
import ../keywords { Keywords }
import ../labels { Title }
import ../person { Stamp }
import ../state { database }
import ../vocabulary { Vocabulary }
import ./paging { Page, Wanted }
import ./refusals
import ./slow_writes { time_for_many_boxes }

pub fn add_routes(edit router: http.Router<Text>) {
  router.read("GET /holds", list)
  router.write("POST /holds", place)
  router.read("GET /holds/:id", show)
  router.read("GET /holds/:id/files", list_files)

  // It matches the hold against every file that's been signed for, which may fill several batches.
  slow_writes.add(edit router, "POST /holds/:id/release", release, time_for_many_boxes)
}

data NewHold is Json { title: Title, scope: Scope }
data HoldView is Json { id: Text, title: Text, scope: Scope, placed: Stamp, released: Stamp? }
data CoveredFile is Json { code: Text, title: Text, box: Text, is_destroyed: Bool }

fn view_of(id: Str, hold: Hold) -> HoldView {
  HoldView {
    id,
    title: hold.title,
    scope: hold.scope,
    placed: hold.placed,
    released: hold.released,
  }
}

fn list(caller: SignedIn<Text>, request: Request, wanted: Wanted) -> Page<HoldView> {
  database.read(request, state => {
    holds = access.holds(state, caller.id)
    paging.reply(holds.all().page(wanted.from, wanted.limit, (id, hold) => view_of(id, hold)))
  })
}

fn show(caller: SignedIn<Text>, request: Request, id: Str) -> HoldView {
  database.read(request, state => {
    view_of(id, error.found(access.holds(state, caller.id).get(id)))
  })
}

fn list_files(
  caller: SignedIn<Text>,
  request: Request,
  id: Str,
  wanted: Wanted,
) -> Page<CoveredFile> {
  database.read(request, state => {
    hold = error.found(access.holds(state, caller.id).get(id))
    page = state.files.all().page<CoveredFile>(wanted.from, wanted.limit, (code, file) => {
      keywords = state.keywords_of(file)
      if not hold.covers(file.description, Vocabulary(keywords)) { return none }
      CoveredFile {
        code,
        title: file.description.title,
        box: file.box,
        is_destroyed: state.is_destroyed(file.box),
      }
    })

    paging.reply(page)
  })
}

fn place(caller: SignedIn<Text>, request: Request, new: NewHold) -> Response {
  database.write(request, caller, (state, tx) => {
    access.permit(state, tx.user_id, :manage_holds)
    for index, subject in new.scope.subjects {
      if Keywords(subject).runs.is_empty() {
        fail refusals.bad_field(
          "scope.subjects[{index}]",
          "has no letter or digit",
          code: "no_words",
        )
      }
    }

    for index, department in new.scope.departments {
      if not state.departments.has(department) {
        fail refusals.unknown("scope.departments[{index}]")
      }
    }

    tx.allow_when_full()
    (id, hold) = (tx.new_id(), Hold(new.title, new.scope, access.stamp(state, tx)))
    state.add_hold(id, hold)
    http.json_of(201, view_of(id, hold))
  })
}

fn release(caller: SignedIn<Text>, request: Request, id: Str) -> Response {
  database.write(request, caller, (state, tx) => {
    access.permit(state, tx.user_id, :manage_holds)
    hold = error.found(access.holds(state, tx.user_id).get(id))
    if not hold.is_active() {
      fail error.conflict("the hold is already released", code: "released")
    }

    released = hold.release(access.stamp(state, tx))
    state.end_hold(id, released)
    http.json_of(200, view_of(id, released))
  })
}
