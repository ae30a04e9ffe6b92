// Gives the built server a signature and a title that would each take minutes to match against the
// holds. Neither reply may invite a retry, and a new hold has to get past them.
import exec
import tasks
import ./built { patient, start, try_sending }
import ./records {
  Office, first_matter, make_batch, open_register, pack_one, place, seen, try_retitling,
}
import ./replies { Review, ShownBox }

fn main() {
  server = start()
  Office { officer, counsel, .. } = open_register("Lease")

  // The holds cover the first file, and miss each of the others only at the very end.
  subject = "a.".repeat(54) + "y".repeat(12)
  pack_one(officer, "a", "vault", subject)
  for number in 0..500 {
    pack_one(officer, "b{number}", "cellar", "a.".repeat(199) + " y")
  }

  made = make_batch<Review>(officer, "jan", "cellar")
  for _ in 0..500 { _ = place(counsel, List.filled(100, subject)) }

  outcomes = tasks.map_index(3, caller => match caller {
    0 => try_sending(patient(counsel), "POST", "/batches/jan/approve", seen(made))
    1 => try_retitling(patient(officer), "c1", "Rental")
    else => {
      _ = tasks.sleep(2s)
      hold = `{"title":"Audit","scope":{"subjects":["Globex"]}}`
      try_sending(patient(counsel), "POST", "/holds", hold)
    }
  })

  Console.print("{outcomes}")
  if outcomes != ["422 over_cpu", "422 over_cpu", "201"] {
    panic("a slow write got the wrong reply")
  }

  if not patient(officer).get_json<ShownBox>("/boxes/b0").signatures.is_empty()
      or first_matter(officer).title != "Lease" {
    panic("a write that was refused was saved")
  }

  _ = exec.stop(server, :kill, 0s)
}
