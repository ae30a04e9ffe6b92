// Corrects the title of a contract that 10,000 signed boxes name, after many holds have come and
// gone without matching any of them.
import exec
import json
import ./built {
  Review, appointed, open_register, pack_one, patient, place, send, signed_in, start, try_sending,
}

fn main() {
  server = start()
  admin = signed_in("/login", "root")
  (officer, counsel) =
    (appointed(admin, "olga", `"officer"`), appointed(admin, "cora", `"counsel"`))
  open_register(officer, "Globex lease")
  finance = appointed(admin, "fay", `{"approver":"finance"}`)
  for number in 0..10_000 { pack_one(officer, "b{number}", "cellar", "Letters") }

  var fingerprints = List<Text>()
  for batch in 0..20 {
    new = json.object().put("code", "j{batch}").put("storeroom", "cellar")
    fingerprint = officer.post_json<Review>("/batches", new.finish()).fingerprint
    seen = json.object().put("fingerprint", fingerprint).finish()
    send(finance, "POST", "/batches/j{batch}/approve", seen)
    send(counsel, "POST", "/batches/j{batch}/approve", seen)
    fingerprints.push(fingerprint)
  }

  for hold in 0..500 {
    id = place(counsel, List.filled_by(100, at => "Initech{hold} Umbrella{at}"))
    send(counsel, "POST", "/holds/{id}/release", "")
  }

  // A client gives up after 10 s, unless it's patient.
  if try_sending(officer, "PATCH", "/matters/c1", `{"title":"Globex office lease"}`) != "200" {
    panic("the correction was refused")
  }

  for batch, fingerprint in fingerprints {
    if patient(officer).get_json<Review>("/batches/j{batch}")
        != Review { status: "cleared", fingerprint } {
      panic("a batch has changed")
    }
  }

  _ = exec.stop(server, :kill, 0s)
}
