// Takes the slowest batch that we know of through the built server: ten full boxes of the largest
// files, among many of the largest holds, with a punctuation mark after every letter. All of
// the files name one contract, whose title is corrected first.
//
// It takes a minute or so, so the gate leaves it out. After `stet build`, run it in an empty
// folder, with PROGRAM set to tmp/main's full path, PORT to a free port and URL to that port's
// address.
import exec
import json { Json }
import random
import web
import /test/built { Review, alphabets, appointed, dotted, send, signed_in, start }

data Listed { file_count: Int }
data Certificate is Json { boxes: List<Listed> }

// It waits as long as the server may take over a batch.
fn patient(client: web.Client) -> web.Client { web.Client { ..client, timeout: 30s } }

fn main() {
  var rng = random.new(1)
  server = start()
  admin = signed_in("/login", "root")
  (officer, counsel) =
    (appointed(admin, "olga", `"officer"`), appointed(admin, "cora", `"counsel"`))
  send(officer, "POST", "/departments", `{"code":"finance","title":"Finance"}`)
  send(
    officer,
    "POST",
    "/schedules",
    `{"code":"bills","title":"Bills","period":{"years":7},"start":"last_date"}`,
  )
  contract = json.object().put("code", "c1").put("title", "Lease").put("kind", "contract")
  send(officer, "POST", "/matters", contract.finish())
  for number in 0..10_000 {
    (box, letters) = ("b{number / 1_000}", alphabets[number % 3])
    if number % 1_000 == 0 {
      send(
        officer,
        "POST",
        "/boxes",
        json.object().put("code", box).put("storeroom", "cellar").finish(),
      )
    }

    description = json.object()
      .put("title", dotted(edit rng, letters, 400))
      .put("department", "finance")
      .put("subjects", List.filled_by(20, _ => dotted(edit rng, letters, 120)))
      .put("first_date", "2001-01-01")
      .put("last_date", "2001-12-31")
      .put("schedule", "bills")
      .put("matter", "c1")
    file = json.object().put("code", number.zero_pad(64)).put("box", box)
    send(officer, "POST", "/files", file.object("description", description).finish())
  }

  for _ in 0..100 {
    subjects = List.filled_by(100, at => dotted(edit rng, alphabets[at % 3], 108) + "yyyyyyyyyyyy")
    scope = json.object().put("subjects", subjects)
    send(
      counsel,
      "POST",
      "/holds",
      json.object().put("title", "Lawsuit").object("scope", scope).finish(),
    )
  }

  correction = json.object().put("title", dotted(edit rng, alphabets[2], 400))
  send(patient(officer), "PATCH", "/matters/c1", correction.finish())

  made = patient(officer).post_json<Review>("/batches", `{"code":"jan","storeroom":"cellar"}`)
  seen = json.object().put("fingerprint", made.fingerprint).finish()
  for client in [appointed(admin, "fay", `{"approver":"finance"}`), counsel] {
    send(patient(client), "POST", "/batches/jan/approve", seen)
  }

  for name in ["walt", "wanda"] {
    send(patient(appointed(admin, name, `"witness"`)), "POST", "/batches/jan/witness", seen)
  }

  boxes = officer.get_json<Certificate>("/batches/jan/certificate").boxes
  if boxes.map(box => box.file_count) != List.filled(10, 1_000) {
    panic("the certificate is wrong")
  }

  _ = exec.stop(server, :kill, 0s)
}
