// The register of files.
import error
import json { Json }
import server/http { Request, Response, SignedIn }
import server/verbs { Verbs }
import ../access
import ../file { Description, File }
import ../hold
import ../labels { Code }
import ../state { database, State }
import ./boxes
import ./refusals

pub fn add_routes(edit router: http.Router<Text>) {
  router.write("POST /files", register)
  router.read("GET /files/:code", show)
  router.write("PUT /files/:code/description", correct)
  router.write("POST /moves", move)
}

data NewFile is Json { code: Code, box: Code, description: Description }
data FileView is Json { code: Text, box: Text, is_destroyed: Bool, description: Description }
data Move is Json { files: List<Code>, to: Code }

fn view_of(state: State, code: Str, file: File) -> FileView {
  FileView {
    code,
    box: file.box,
    is_destroyed: state.is_destroyed(file.box),
    description: file.description,
  }
}

fn register(caller: SignedIn<Text>, request: Request, new: NewFile) -> Response {
  database.write(request, caller, (state, tx) => {
    access.permit(state, tx.user_id, :keep_records)
    if state.files.has(new.code) { fail refusals.code_taken() }
    if boxes.find(state, new.box) is none { fail refusals.unknown("box") }
    check_references(state, new.description, field_prefix: "description.")
    file = File(new.box, new.description)
    state.files.insert(new.code, file)
    http.json_of(201, view_of(state, new.code, file))
  })
}

fn show(caller: SignedIn<Text>, request: Request, code: Code) -> FileView {
  database.read(request, state => {
    access.permit(state, caller.id, :see_records)
    view_of(state, code, error.found(state.files.get(code)))
  })
}

fn correct(
  caller: SignedIn<Text>,
  request: Request,
  code: Code,
  description: Description,
) -> Response {
  database.write(request, caller, (state, tx) => {
    access.permit(state, tx.user_id, :keep_records)
    file = error.found(state.files.get(code))
    boxes.check_not_destroyed(state, file.box)
    check_references(state, description, field_prefix: "")
    corrected = File(file.box, description)
    if hold.escapes(state.holds.all().values(), file, corrected) {
      fail error.conflict("that would take the file out of a legal hold", code: "held")
    }

    state.files.put(code, corrected)
    http.json_of(200, view_of(state, code, corrected))
  })
}

// Moves all of the files, or none.
fn move(caller: SignedIn<Text>, request: Request, wanted: Move) -> Response {
  database.write(request, caller, (state, tx) => {
    access.permit(state, tx.user_id, :keep_records)
    if boxes.find(state, wanted.to) is none { fail refusals.unknown("to") }
    for index, code in wanted.files {
      var file = state.files.get(code) else fail refusals.unknown("files[{index}]")
      boxes.check_not_destroyed(state, file.box)
      file.box = wanted.to
      state.files.put(code, file)
    }

    http.empty(204)
  })
}

fn check_references(state: State, description: Description, field_prefix: Str) {
  if not state.departments.has(description.department) {
    fail refusals.unknown("{field_prefix}department")
  }

  schedule =
    state.schedules.get(description.schedule) else fail refusals.unknown("{field_prefix}schedule")

  matter_field = "{field_prefix}matter"
  if description.matter is some(code) {
    matter = state.matters.get(code) else fail refusals.unknown(matter_field)
    if schedule.start.awaits() is some(kind) and kind != matter.kind {
      fail refusals.bad_field(
        matter_field,
        "the schedule waits for the other kind of matter",
        code: "wrong_matter",
      )
    }
  } else if schedule.start.awaits() is not none {
    fail refusals.bad_field(
      matter_field,
      "name the contract or case that the schedule waits for",
      code: "needs_matter",
    )
  }
}
