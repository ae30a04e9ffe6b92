// Starts the built server on data from the last release that had no batches.
import exec
import json { Json }
import web
import ./built { Review, restore, send, sign, signed_in, start }

// Boxes "b1" and "b2" have their approvals and Walt's signature. Box "gone" was destroyed, and
// certificate.txt is what that release replied for it.
const saved = embed "saved_by_version_5/data/"
const old_certificate: Str = embed "saved_by_version_5/certificate.txt"

data Signer { name: Text }
data Certificate is Json { batch: Text?, signatures: List<Signer> }

fn check_certificate(client: web.Client, box: Str, batch: Text?, names: List<Text>) {
  certificate = client.get_json<Certificate>("/certificates/{box}")
  if certificate.batch != batch or certificate.signatures.map(signer => signer.name) != names {
    panic("a new certificate is wrong")
  }
}

fn main() {
  restore(saved)
  server = start()
  wanda = signed_in("/login", "wanda")
  if wanda.get("/certificates/gone").body != old_certificate.trim().bytes {
    panic("a certificate has changed")
  }

  sign(wanda, "witness", "b1")
  check_certificate(wanda, "b1", none, ["fay", "cora", "walt", "wanda"])

  // A batch keeps the old approvals, and ends the old witness signature.
  made =
    signed_in("/login", "olga").post_json<Review>("/batches", `{"code":"jan","storeroom":"cellar"}`)
  seen = json.object().put("fingerprint", made.fingerprint).finish()
  for name in ["wanda", "walt"] {
    send(signed_in("/login", name), "POST", "/batches/jan/witness", seen)
  }

  check_certificate(wanda, "b2", "jan", ["fay", "cora", "wanda", "walt"])
  _ = exec.stop(server, :kill, 0s)
}
