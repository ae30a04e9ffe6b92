// Takes the largest box that the limits allow through the built server, among many of the largest
// holds, and checks that its certificate outlasts a kill.
import exec
import json
import web
import ./built { send, start, stop_cleanly }
import ./records { Description, add_box, add_file, open_register, place, release, review, sign }
import ./replies { ShownBox }

const files_in_box = 1_000
const hold_count = 100

// `size` bytes of different three-digit words.
fn words(first: Int, size: Int) -> Text {
  List.filled_by(size / 4, index => "{((first + index) % 1_000).zero_pad(3)} ").join("")
}

fn file_code(number: Int) -> Text { number.zero_pad(64) }

fn fill_box(officer: web.Client) {
  add_box(officer, "torn")
  for number in 0..files_in_box {
    add_file(officer, file_code(number), "torn", Description {
      title: words(number, 400),
      subjects: List.filled_by(20, index => words(number + 100 + 30 * index, 120)),
    })
  }
}

// Each subject misses the files only by its last word, which is the slowest way to miss.
fn place_near_misses(counsel: web.Client) {
  for number in 0..hold_count {
    _ = place(counsel, List.filled_by(100, index => words(number + 10 * index, 116) + "miss"))
  }
}

fn main() {
  var server = start()
  office = open_register()
  (officer, counsel) = (office.officer, office.counsel)
  fill_box(officer)
  place_near_misses(counsel)

  codes = List.filled_by(files_in_box, file_code)
  add_box(officer, "b1")
  send(officer, "POST", "/moves", json.object().put("files", codes).put("to", "b1").finish())

  // A hold with no subjects covers everything.
  freeze = place(counsel, [])
  if review(officer, "/boxes/b1").status != "blocked" { panic("the hold missed the box") }
  release(counsel, freeze)
  for (client, action) in office.signers() { sign(client, action, "/boxes/b1") }

  _ = exec.stop(server, :kill, 0s)
  server = start()
  listed = officer.get_json<ShownBox>("/certificates/b1").files.map(file => file.code)
  if listed != codes { panic("the certificate is wrong") }

  stop_cleanly(server)
}
