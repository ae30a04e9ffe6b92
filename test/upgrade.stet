// Starts the built server on data that the first release saved.
//
// That has holds on "Walmart", "Sun-Trust" and "OBrien". Box "walmart" has a file about "Wal-Mart",
// "suntrust" one about "SunTrust", "obrien" one on the contract "O’Brien's lease", and "globex" one
// about "Globex". All four were `cleared`, and each has a twin, such as "walmart-gone", that was
// destroyed. certificates.txt is what that release replied for the twins.
import exec
import io
import json { Json }
import ./built { Review, signed_in, start }

const saved = embed "saved_by_version_1/data/"
const certificates: Str = embed "saved_by_version_1/certificates.txt"
const held_boxes: List<Text> = ["walmart", "suntrust", "obrien"]

data Listed { id: Text = "", code: Text = "" }
data Matter { ended_on: Text }
data Matters is Json { items: List<Matter> }
data Page is Json { items: List<Listed> }

fn check_records() {
  officer = signed_in("/login", "olga")
  holds = officer.get_json<Page>("/holds").items
  for index, box in held_boxes {
    if officer.get_json<Review>("/boxes/{box}").status != "blocked" { panic("a hold missed a box") }
    covered = officer.get_json<Page>("/holds/{holds[index].id}/files").items.map(file => file.code)
    if covered != [box, "{box}-gone"] { panic("a hold lists the wrong files") }
  }

  if officer.get_json<Review>("/boxes/globex").status != "cleared" { panic("approvals were lost") }
  if officer.get_json<Matters>("/matters").items[0].ended_on != "2012-01-01" {
    panic("a contract's end was lost")
  }

  for index, box in held_boxes + ["globex"] {
    if officer.get("/certificates/{box}-gone").body != certificates.lines()[index].bytes {
      panic("a certificate has changed")
    }
  }
}

fn main() {
  io.make_folders("data")
  for (name, bytes) in saved { io.save("data/{name}", bytes) }

  // The second start reads whatever the first one wrote.
  for _ in 0..2 {
    server = start()
    check_records()
    _ = exec.stop(server, :kill, 0s)
  }
}
