// The departments that own files. They're registered, so that a misspelled one is refused and
// can't slip past a hold.
import json { Json }
import server/http { Request, Response, SignedIn }
import server/verbs { Verbs }
import ../access
import ../labels { Code, Title }
import ../state { database, State }
import ./paging { Page, Wanted }
import ./refusals

pub fn add_routes(edit router: http.Router<Text>) {
  router.read("GET /departments", list)
  router.write("POST /departments", register)
}

data Department is Json { code: Code, title: Title }

fn list(caller: SignedIn<Text>, request: Request, wanted: Wanted) -> Page<Department> {
  database.read(request, state => {
    access.permit(state, caller.id, :see_records)
    paging.reply(
      state.departments.all()
        .page(wanted.from, wanted.limit, (code, title) => Department { code, title })
    )
  })
}

fn register(caller: SignedIn<Text>, request: Request, new: Department) -> Response {
  database.write(request, caller, (state, tx) => {
    access.permit(state, tx.user_id, :keep_records)
    if state.departments.has(new.code) { fail refusals.code_taken() }
    state.departments.insert(new.code, new.title)
    http.json_of(201, new)
  })
}
