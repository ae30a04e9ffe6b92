// Takes the largest box that the limits allow through the built server, among many of the largest
// holds, and checks that its certificate outlasts a kill.
import exec
import json { Json }
import tasks
import unix
import web
import ./built { Review, appointed, send, sign, signed_in, start }

const files_in_box = 1_000
const hold_count = 100

data Placed is Json { id: Text }
data Listed { code: Text }
data Certificate is Json { files: List<Listed> }

// `size` bytes of different three-digit words.
fn words(first: Int, size: Int) -> Text {
  List.filled_by(size / 4, index => "{((first + index) % 1_000).zero_pad(3)} ").join("")
}

fn file_code(number: Int) -> Text { number.zero_pad(64) }

fn fill_box(officer: web.Client) {
  send(
    officer,
    "POST",
    "/schedules",
    `{"code":"bills","title":"Bills","period":{"years":7},"start":"last_date"}`,
  )
  send(officer, "POST", "/boxes", `{"code":"torn","storeroom":"cellar"}`)
  for number in 0..files_in_box {
    description = json.object()
      .put("title", words(number, 400))
      .put("department", "finance")
      .put("subjects", List.filled_by(20, index => words(number + 100 + 30 * index, 120)))
      .put("first_date", "2001-01-01")
      .put("last_date", "2001-12-31")
      .put("schedule", "bills")
    file = json.object()
      .put("code", file_code(number))
      .put("box", "torn")
      .object("description", description)
    send(officer, "POST", "/files", file.finish())
  }
}

// Each subject misses the files only by its last word, which is the slowest way to miss.
fn place_near_misses(counsel: web.Client) {
  for number in 0..hold_count {
    subjects = List.filled_by(100, index => words(number + 10 * index, 116) + "miss")
    hold =
      json.object().put("title", "Lawsuit").object("scope", json.object().put("subjects", subjects))
    send(counsel, "POST", "/holds", hold.finish())
  }
}

fn main() {
  var server = start()
  admin = signed_in("/login", "root")
  (officer, counsel) =
    (appointed(admin, "olga", `"officer"`), appointed(admin, "cora", `"counsel"`))
  send(officer, "POST", "/departments", `{"code":"finance","title":"Finance"}`)
  fill_box(officer)
  place_near_misses(counsel)

  codes = List.filled_by(files_in_box, file_code)
  send(officer, "POST", "/boxes", `{"code":"b1","storeroom":"cellar"}`)
  send(officer, "POST", "/moves", json.object().put("files", codes).put("to", "b1").finish())

  freeze = counsel.post_json<Placed>("/holds", `{"title":"Keep everything","scope":{}}`)
  if officer.get_json<Review>("/boxes/b1").status != "blocked" { panic("the hold missed the box") }
  send(counsel, "POST", "/holds/{freeze.id}/release", "")

  sign(appointed(admin, "fay", `{"approver":"finance"}`), "approve")
  sign(counsel, "approve")
  for name in ["walt", "wanda"] { sign(appointed(admin, name, `"witness"`), "witness") }

  _ = exec.stop(server, :kill, 0s)
  server = start()
  listed = officer.get_json<Certificate>("/certificates/b1").files.map(file => file.code)
  if listed != codes { panic("the certificate is wrong") }

  // On Windows, :term is a kill.
  stopped = exec.stop(server, :term, 10s)
  if stopped is not :exited(0) and Process.system() is not :windows {
    panic("the server didn't stop cleanly")
  }
}
