// The register of files.
import error
import json { Json }
import server/http { Request, Response, SignedIn }
import server/verbs { Verbs }
import ../access
import ../file { Description, File }
import ../labels { Code }
import ../state { database, State }
import ./boxes
import ./refusals
import ./slow_writes { time_for_one_box }

pub fn add_routes(edit router: http.Router<Text>) {
  router.write("POST /files", register)
  router.read("GET /files/:code", show)
  slow_writes.add(edit router, "PUT /files/:code/description", correct, time_for_one_box)
  router.write("POST /moves", move)
}

data NewFile is Json { code: Code, box: Code, description: Description }
data FileView is Json { code: Text, box: Text, is_destroyed: Bool, description: Description }
data Move is Json { files: List<Code>, to: Code }

fn view_of(state: State, code: Str, file: File) -> FileView {
  FileView {
    code,
    box: file.box,
    is_destroyed: state.is_destroyed(file.box),
    description: file.description,
  }
}

fn register(caller: SignedIn<Text>, request: Request, new: NewFile) -> Response {
  database.write(request, caller, (state, tx) => {
    access.permit(state, tx.user_id, :keep_records)
    if state.files.has(new.code) { fail refusals.code_taken() }
    if boxes.find_unbatched(state, new.box) is none { fail refusals.unknown("box") }
    file = checked_file(state, new.box, new.description, field_prefix: "description.")
    state.files.insert(new.code, file)
    http.json_of(201, view_of(state, new.code, file))
  })
}

fn show(caller: SignedIn<Text>, request: Request, code: Code) -> FileView {
  database.read(request, state => {
    access.permit(state, caller.id, :see_records)
    view_of(state, code, error.found(state.files.get(code)))
  })
}

fn correct(
  caller: SignedIn<Text>,
  request: Request,
  code: Code,
  description: Description,
) -> Response {
  database.write(request, caller, (state, tx) => {
    access.permit(state, tx.user_id, :keep_records)
    file = error.found(state.files.get(code))
    boxes.check_not_destroyed(state, file.box)
    corrected = checked_file(state, file.box, description, field_prefix: "")
    if access.description_would_free_file(state, tx.user_id, file, corrected) {
      fail error.conflict("that would take the file out of a legal hold", code: "held")
    }

    state.files.put(code, corrected)
    http.json_of(200, view_of(state, code, corrected))
  })
}

// Moves all of the files, or none.
fn move(caller: SignedIn<Text>, request: Request, wanted: Move) -> Response {
  database.write(request, caller, (state, tx) => {
    access.permit(state, tx.user_id, :keep_records)
    if boxes.find_unbatched(state, wanted.to) is none { fail refusals.unknown("to") }
    for index, code in wanted.files {
      var file = state.files.get(code) else fail refusals.unknown("files[{index}]")
      boxes.check_not_destroyed(state, file.box)
      file.box = wanted.to
      state.files.put(code, file)
    }

    http.empty(204)
  })
}

// Fails unless all that the description names is registered, and its matter suits its schedule.
fn checked_file(state: State, box: Code, description: Description, field_prefix: Str) -> File {
  if not state.departments.has(description.department) {
    fail refusals.unknown("{field_prefix}department")
  }

  schedule =
    state.schedules.get(description.schedule) else fail refusals.unknown("{field_prefix}schedule")

  matter_field = "{field_prefix}matter"
  matter_code = description.matter else {
    if schedule.start.awaits() is none { return File(box, description) }
    fail refusals.bad_field(
      matter_field,
      "name the contract or case that the schedule waits for",
      code: "needs_matter",
    )
  }

  matter = state.matters.get(matter_code) else fail refusals.unknown(matter_field)
  if schedule.start.awaits() is some(kind) and kind != matter.kind {
    fail refusals.bad_field(
      matter_field,
      "the schedule waits for the other kind of matter",
      code: "wrong_matter",
    )
  }

  File(box, description)
}
