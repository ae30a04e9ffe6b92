// Starts the built server on data from the last version that had no batches.
import exec
import web
import ./built { restore, send, signed_in, start }
import ./records { make_batch, seen, sign, signer_names }
import ./replies { Review, ShownBox }

// Boxes "b1" and "b2" have their approvals and Walt's signature. Box "gone" was destroyed, and
// certificate.txt is what that version replied for it.
const saved = embed "old_data/before_batches/data/"
const old_certificate: Str = embed "old_data/before_batches/certificate.txt"

fn check_certificate(client: web.Client, box: Str, batch: Text?, names: List<Text>) {
  certificate = client.get_json<ShownBox>("/certificates/{box}")
  if certificate.batch != batch or signer_names(certificate) != names {
    panic("a new certificate is wrong")
  }
}

fn main() {
  restore(saved)
  server = start()
  wanda = signed_in("/login", "wanda")
  if wanda.get("/certificates/gone").body != old_certificate.trim().bytes {
    panic("a certificate has changed")
  }

  sign(wanda, "witness", "/boxes/b1")
  check_certificate(wanda, "b1", none, ["fay", "cora", "walt", "wanda"])

  // A batch keeps the old approvals, and ends the old witness signature.
  made = make_batch<Review>(signed_in("/login", "olga"), "jan", "cellar")
  for name in ["wanda", "walt"] {
    send(signed_in("/login", name), "POST", "/batches/jan/witness", seen(made))
  }

  check_certificate(wanda, "b2", "jan", ["fay", "cora", "wanda", "walt"])
  _ = exec.stop(server, :kill, 0s)
}
