// Starts the built server on data from the last version that missed some digits and letters.
import exec
import ./built { restore, signed_in, start }
import ./records { covered_files, hold_ids, review, try_signing }

// The holds begin with those on "Site 12", "Gbara" and "Plot ૧૩". The files are titled "Site ૧૨",
// on the contract "Gbaɽa lease", and titled "Plot 13". Each is alone in a box of the same code,
// which was `cleared` and has Walt's signature. "gone" was like "site", and was destroyed.
// certificate.txt is what that version replied for it.
const saved = embed "old_data/before_mending/data/"
const old_certificate: Str = embed "old_data/before_mending/certificate.txt"

fn check_holds() {
  (officer, wanda) = (signed_in("/login", "olga"), signed_in("/login", "wanda"))
  holds = hold_ids(officer)
  held: List<(Text, List<Text>)> = [
    ("site", ["gone", "site"]),
    ("gbara", ["gbara"]),
    ("plot", ["plot"]),
  ]
  for index, (box, files) in held {
    if covered_files(officer, holds[index]) != files { panic("a hold lists the wrong files") }
    if review(officer, "/boxes/{box}").status != "blocked"
        or try_signing(wanda, "witness", "/boxes/{box}") != "409 blocked" {
      panic("a hold missed a box")
    }
  }

  if officer.get("/certificates/gone").body != old_certificate.trim().bytes {
    panic("a certificate has changed")
  }
}

fn main() {
  restore(saved)

  // The second start reads whatever the first one wrote.
  for _ in 0..2 {
    server = start()
    check_holds()
    _ = exec.stop(server, :kill, 0s)
  }
}
