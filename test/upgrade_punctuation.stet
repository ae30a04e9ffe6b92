// Starts the built server on data from three earlier versions, which each missed some punctuation.
//
// Each has three holds that it wrongly let a box past, and a box "globex" that no hold is about.
// All four were `cleared`, and each has a twin, such as "globex-gone", that was destroyed.
// certificates.txt is what that version replied for the twins.
import exec
import ./built { restore, signed_in, start }
import ./records { covered_files, first_matter, hold_ids, review }

// The holds are on "Walmart", "Sun-Trust" and "OBrien". The files are about "Wal-Mart" and
// "SunTrust", and on the contract "O’Brien's lease".
const before_punctuation = embed "old_data/before_punctuation/data/"
const punctuation_certificates: Str = embed "old_data/before_punctuation/certificates.txt"

// The holds are on "Acme", "Initech™" and "Umbrella". The files are about "Acme™" and "Initech",
// and on the contract "Umbrella℠ lease".
const before_symbols = embed "old_data/before_symbols/data/"
const symbols_certificates: Str = embed "old_data/before_symbols/certificates.txt"

// The holds are on "Acme", "Ƙarfi" and "Rocky IV". The files are about "Acme Corp", with a
// zero-width space, and "Karfi", and on the contract "Rocky Ⅳ™ lease".
const before_invisible_marks = embed "old_data/before_invisible_marks/data/"
const invisible_marks_certificates: Str = embed "old_data/before_invisible_marks/certificates.txt"

fn check_records(held_boxes: List<Text>, certificates: Str) {
  officer = signed_in("/login", "olga")
  holds = hold_ids(officer)
  for index, box in held_boxes {
    if review(officer, "/boxes/{box}").status != "blocked" { panic("a hold missed a box") }
    if covered_files(officer, holds[index]) != [box, "{box}-gone"] {
      panic("a hold lists the wrong files")
    }
  }

  if review(officer, "/boxes/globex").status != "cleared" { panic("approvals were lost") }
  if first_matter(officer).ended_on != "2012-01-01" { panic("a contract's end was lost") }
  for index, box in held_boxes + ["globex"] {
    if officer.get("/certificates/{box}-gone").body != certificates.lines()[index].bytes {
      panic("a certificate has changed")
    }
  }
}

fn check_upgrade(saved: [(Str, [u8])], held_boxes: List<Text>, certificates: Str) {
  restore(saved)

  // The second start reads whatever the first one wrote.
  for _ in 0..2 {
    server = start()
    check_records(held_boxes, certificates)
    _ = exec.stop(server, :kill, 0s)
  }
}

fn main() {
  check_upgrade(before_punctuation, ["walmart", "suntrust", "obrien"], punctuation_certificates)
  check_upgrade(before_symbols, ["acme", "initech", "umbrella"], symbols_certificates)
  check_upgrade(before_invisible_marks, ["acme", "karfi", "rocky"], invisible_marks_certificates)
}
