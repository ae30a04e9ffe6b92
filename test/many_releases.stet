// Corrects the title of a contract that 10,000 signed boxes name, after many holds have come and
// gone without matching any of them.
import exec
import ./built { patient, send, start }
import ./records {
  Office, make_batch, open_register, pack_one, place, release, review, seen, try_retitling,
}
import ./replies { Review }

fn main() {
  server = start()
  Office { officer, counsel, finance, .. } = open_register("Globex lease")
  for number in 0..10_000 { pack_one(officer, "b{number}", "cellar", "Letters") }

  var fingerprints = List<Text>()
  for batch in 0..20 {
    made = make_batch<Review>(officer, "j{batch}", "cellar")
    send(finance, "POST", "/batches/j{batch}/approve", seen(made))
    send(counsel, "POST", "/batches/j{batch}/approve", seen(made))
    fingerprints.push(made.fingerprint)
  }

  for hold in 0..500 {
    release(counsel, place(counsel, List.filled_by(100, at => "Initech{hold} Umbrella{at}")))
  }

  // A client gives up after 10 s, unless it's patient.
  if try_retitling(officer, "c1", "Globex office lease") != "200" {
    panic("the correction was refused")
  }

  for batch, fingerprint in fingerprints {
    if review(patient(officer), "/batches/j{batch}") != Review { status: "cleared", fingerprint } {
      panic("a batch has changed")
    }
  }

  _ = exec.stop(server, :kill, 0s)
}
