// Gives the built server a signature and a title that would each take minutes to match against the
// holds. Neither reply may invite a retry, and a new hold has to get past them.
import exec
import json { Json }
import tasks
import ./built {
  Review, appointed, open_register, pack_one, patient, place, signed_in, start, try_sending,
}

data ShownBox is Json { signatures: List<json.RawJson> }
data Matter { title: Text }
data Matters is Json { items: List<Matter> }

fn main() {
  server = start()
  admin = signed_in("/login", "root")
  (officer, counsel) =
    (appointed(admin, "olga", `"officer"`), appointed(admin, "cora", `"counsel"`))
  open_register(officer, "Lease")

  // The holds cover the first file, and miss each of the others only at the very end.
  subject = "a.".repeat(54) + "y".repeat(12)
  pack_one(officer, "a", "vault", subject)
  for number in 0..500 {
    pack_one(officer, "b{number}", "cellar", "a.".repeat(199) + " y")
  }

  made = officer.post_json<Review>("/batches", `{"code":"jan","storeroom":"cellar"}`)
  for _ in 0..500 { _ = place(counsel, List.filled(100, subject)) }

  seen = json.object().put("fingerprint", made.fingerprint).finish()
  outcomes = tasks.map_index(3, caller => match caller {
    0 => try_sending(patient(counsel), "POST", "/batches/jan/approve", seen)
    1 => try_sending(patient(officer), "PATCH", "/matters/c1", `{"title":"Rental"}`)
    else => {
      _ = tasks.sleep(2s)
      hold = `{"title":"Audit","scope":{"subjects":["Globex"]}}`
      try_sending(patient(counsel), "POST", "/holds", hold)
    }
  })

  Console.print("{outcomes}")
  if outcomes != ["422 over_cpu", "422 over_cpu", "201"] {
    panic("a slow write got the wrong reply")
  }

  if not patient(officer).get_json<ShownBox>("/boxes/b0").signatures.is_empty()
      or officer.get_json<Matters>("/matters").items[0].title != "Lease" {
    panic("a write that was refused was saved")
  }

  _ = exec.stop(server, :kill, 0s)
}
