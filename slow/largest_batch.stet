// Takes the slowest batch that we know of through the built server: ten full boxes of the largest
// files, among many of the largest holds, with a punctuation mark after every letter. All of
// the files name one contract, whose title is corrected first.
//
// Whether a write on all of that fits in 30 s depends on the machine, so this checks what NOTES.md
// promises of any: it's done, or else it's refused with 422 after 10 s or more and saves nothing,
// and a smaller batch then goes through. It prints how long each one took.
//
// It takes several minutes, so the gate leaves it out. After `stet build`, run it in an empty
// folder, with PROGRAM set to tmp/main's full path, PORT to a free port and URL to that port's
// address.
import exec
import json
import random { Rng }
import web
import /test/built { outcome, patient, send, start }
import /test/dotted { alphabets, near_misses }
import /test/records {
  Description, Office, add_box, add_file, first_matter, open_register, place, seen,
}
import /test/replies { Review, ShownBatch }

fn stock(edit rng: Rng, officer: web.Client) {
  for number in 0..10_000 {
    box = "b{number / 1_000}"
    if number % 1_000 == 0 { add_box(officer, box) }
    largest = dotted.description(edit rng, alphabets[number % 3])
    add_file(officer, number.zero_pad(64), box, Description { ..largest, matter: "c1" })
  }
}

// Returns the reply, or none if the write ran out of time. It panics on any other refusal.
fn attempt(client: web.Client, method: Str, path: Url, body: Str) -> web.Response? {
  began = Clock.monotonic()
  sent = patient(client).send(path, web.Request { method, body: :bytes("application/json", body) })
  (result, took) = (outcome(sent), Clock.monotonic() - began)
  Console.print("{method} {Str(path)} got {result} in {took}")
  if sent is :response(response) and response.ok() { return response }
  if result != "422 over_cpu" or took < 10s { panic("a write was refused for the wrong reason") }
  none
}

fn status_of(client: web.Client, method: Str, path: Url) -> Text {
  outcome(patient(client).send(path, web.Request { method }))
}

fn correct_title(edit rng: Rng, officer: web.Client) {
  title = dotted.text(edit rng, alphabets[2], 400)
  reply = attempt(officer, "PATCH", "/matters/c1", json.object().put("title", title).finish())
  if first_matter(officer).title != if reply is none { "Lease" } else { title } {
    panic("the title isn't what the reply said")
  }
}

// Returns false if a write ran out of time. The batch is then cancelled, and nothing is signed.
fn destroy_cellar(edit rng: Rng, officer: web.Client, signers: [(web.Client, Text)]) -> Bool {
  made = attempt(officer, "POST", "/batches", `{"code":"jan","storeroom":"cellar"}`) else {
    if status_of(officer, "GET", "/batches/jan") != "404 not_found" { panic("a batch was saved") }
    return false
  }

  body = seen(made.parse_json<Review>())
  for done, (client, action) in signers {
    if attempt(client, "POST", "/batches/jan/{action}", body) is none {
      for index, (signer, _) in signers {
        expected = if index < done { "204" } else { "404 not_found" }
        if status_of(signer, "DELETE", "/batches/jan/signature") != expected {
          panic("the wrong signatures were saved")
        }
      }

      if status_of(officer, "DELETE", "/batches/jan") != "204" { panic("a batch wasn't cancelled") }
      return false
    }

    // A release has to be matched against every file that's now signed for.
    if done == 0
        and attempt(client, "POST", "/holds/{place(client, near_misses(edit rng))}/release", "")
          is none {
      panic("a hold couldn't be released")
    }
  }

  true
}

fn main() {
  var rng = random.new(1)
  server = start()
  Office { officer, counsel, finance, witnesses } = open_register("Lease")
  stock(edit rng, officer)
  for _ in 0..100 { _ = place(counsel, near_misses(edit rng)) }
  correct_title(edit rng, officer)

  signers: List<(web.Client, Text)> = [
    (counsel, "approve"),
    (finance, "approve"),
    (witnesses[0], "witness"),
    (witnesses[1], "witness"),
  ]

  var box_count = 10
  while not destroy_cellar(edit rng, officer, signers) {
    if box_count == 1 { panic("even one box took too long") }
    for number in box_count / 2..box_count {
      send(officer, "PATCH", "/boxes/b{number}", `{"storeroom":"attic"}`)
    }

    box_count /= 2
  }

  boxes = officer.get_json<ShownBatch>("/batches/jan/certificate").boxes
  if boxes.map(box => box.file_count) != List.filled(box_count, 1_000) {
    panic("the certificate is wrong")
  }

  _ = exec.stop(server, :kill, 0s)
}
