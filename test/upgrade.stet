// Starts the built server on data that each earlier release saved.
//
// Each has three holds that it wrongly let a box past, and a box "globex" that no hold is about.
// All four were `cleared`, and each has a twin, such as "globex-gone", that was destroyed.
// certificates.txt is what that release replied for the twins.
import exec
import ./built { restore, signed_in, start }
import ./records { covered_files, first_matter, hold_ids, review }

// The holds are on "Walmart", "Sun-Trust" and "OBrien". The files are about "Wal-Mart" and
// "SunTrust", and on the contract "O’Brien's lease".
const saved_1 = embed "saved_by_version_1/data/"
const certificates_1: Str = embed "saved_by_version_1/certificates.txt"

// The holds are on "Acme", "Initech™" and "Umbrella". The files are about "Acme™" and "Initech",
// and on the contract "Umbrella℠ lease".
const saved_2 = embed "saved_by_version_2/data/"
const certificates_2: Str = embed "saved_by_version_2/certificates.txt"

// The holds are on "Acme", "Ƙarfi" and "Rocky IV". The files are about "Acme Corp", with a
// zero-width space, and "Karfi", and on the contract "Rocky Ⅳ™ lease".
const saved_3 = embed "saved_by_version_3/data/"
const certificates_3: Str = embed "saved_by_version_3/certificates.txt"

fn check_records(held_boxes: List<Text>, certificates: Str) {
  officer = signed_in("/login", "olga")
  holds = hold_ids(officer)
  for index, box in held_boxes {
    if review(officer, "/boxes/{box}").status != "blocked" { panic("a hold missed a box") }
    if covered_files(officer, holds[index]) != [box, "{box}-gone"] {
      panic("a hold lists the wrong files")
    }
  }

  if review(officer, "/boxes/globex").status != "cleared" { panic("approvals were lost") }
  if first_matter(officer).ended_on != "2012-01-01" { panic("a contract's end was lost") }
  for index, box in held_boxes + ["globex"] {
    if officer.get("/certificates/{box}-gone").body != certificates.lines()[index].bytes {
      panic("a certificate has changed")
    }
  }
}

fn check_upgrade(saved: [(Str, [u8])], held_boxes: List<Text>, certificates: Str) {
  restore(saved)

  // The second start reads whatever the first one wrote.
  for _ in 0..2 {
    server = start()
    check_records(held_boxes, certificates)
    _ = exec.stop(server, :kill, 0s)
  }
}

fn main() {
  check_upgrade(saved_1, ["walmart", "suntrust", "obrien"], certificates_1)
  check_upgrade(saved_2, ["acme", "initech", "umbrella"], certificates_2)
  check_upgrade(saved_3, ["acme", "karfi", "rocky"], certificates_3)
}
