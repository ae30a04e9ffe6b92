// Takes full batches through the built server, and checks where each one stops. The same with the
// largest files is in slow/largest_batch.stet.
import exec
import json { Json }
import web
import ./built { Review, appointed, send, signed_in, start }

data Listed { code: Text }
data WithBoxes is Json { boxes: List<Listed> }
data Page is Json { items: List<Listed>, next: Text? }

fn box_code(storeroom: Str, number: Int) -> Text { "{storeroom}-{number.zero_pad(3)}" }

fn stock(officer: web.Client, storeroom: Str, file_counts: List<Int>) {
  for number, file_count in file_counts {
    box = box_code(storeroom, number)
    placement = json.object().put("code", box).put("storeroom", storeroom)
    send(officer, "POST", "/boxes", placement.finish())
    for index in 0..file_count {
      description = json.object()
        .put("title", "Paid invoices, part {index}")
        .put("department", "finance")
        .put("subjects", List.filled_by(3, at => "Supplier {index + at}"))
        .put("first_date", "2010-01-01")
        .put("last_date", "2010-12-31")
        .put("schedule", "bills")
      file = json.object().put("code", "{box}-{index}").put("box", box)
      send(officer, "POST", "/files", file.object("description", description).finish())
    }
  }
}

fn make(officer: web.Client, batch: Str, storeroom: Str) -> List<Text> {
  body = json.object().put("code", batch).put("storeroom", storeroom)
  officer.post_json<WithBoxes>("/batches", body.finish()).boxes.map(box => box.code)
}

fn count_files(client: web.Client, batch: Str) -> Int {
  var count = 0, from = ""
  loop {
    page = client.get_json<Page>("/batches/{batch}/files?limit=200&from={from}")
    count += page.items.size
    from = page.next else return count
  }
}

// The first batch should take `taken` boxes and 10,000 files, and a second the rest.
fn clear(
  officer: web.Client,
  signers: [(web.Client, Text)],
  storeroom: Str,
  taken: Int,
  total: Int,
) {
  codes = List.filled_by(total, number => box_code(storeroom, number))
  if make(officer, storeroom, storeroom) != codes[..taken]
      or make(officer, "{storeroom}-rest", storeroom) != codes[taken..] {
    panic("a batch took the wrong boxes")
  }

  if count_files(officer, storeroom) != 10_000 { panic("a batch lists the wrong files") }
  for (client, action) in signers {
    awaiting = client.get_json<Page>("/batches?awaiting=me").items
    if not awaiting.any(batch => batch.code == storeroom) {
      panic("a batch doesn't await a signer")
    }

    fingerprint = client.get_json<Review>("/batches/{storeroom}").fingerprint
    body = json.object().put("fingerprint", fingerprint).finish()
    send(client, "POST", "/batches/{storeroom}/{action}", body)
  }

  certificate = officer.get_json<WithBoxes>("/batches/{storeroom}/certificate")
  if certificate.boxes.map(box => box.code) != codes[..taken]
      or officer.get_json<Review>("/batches/{storeroom}").status != "destroyed" {
    panic("a batch wasn't destroyed whole")
  }
}

// Any call that takes over 10 s fails the script.
fn hurried(client: web.Client) -> web.Client { web.Client { ..client, timeout: 10s } }

fn main() {
  server = start()
  admin = signed_in("/login", "root")
  officer = hurried(appointed(admin, "olga", `"officer"`))
  send(officer, "POST", "/departments", `{"code":"finance","title":"Finance"}`)
  send(
    officer,
    "POST",
    "/schedules",
    `{"code":"bills","title":"Bills","period":{"years":7},"start":"last_date"}`,
  )

  counsel = hurried(appointed(admin, "cora", `"counsel"`))
  for number in 0..10 {
    scope =
      json.object().put("subjects", List.filled_by(100, at => "Supplier {number + at} Holdings"))
    send(
      counsel,
      "POST",
      "/holds",
      json.object().put("title", "Lawsuit").object("scope", scope).finish(),
    )
  }

  signers: List<(web.Client, Text)> = [
    (hurried(appointed(admin, "fay", `{"approver":"finance"}`)), "approve"),
    (counsel, "approve"),
    (hurried(appointed(admin, "walt", `"witness"`)), "witness"),
    (hurried(appointed(admin, "wanda", `"witness"`)), "witness"),
  ]

  stock(officer, "cellar", List.filled(501, 20))
  clear(officer, signers, "cellar", taken: 500, total: 501)
  stock(officer, "attic", List.filled(11, 1_000))
  clear(officer, signers, "attic", taken: 10, total: 11)

  // Here only the number of boxes stops the batch.
  stock(officer, "shed", List.filled(501, 1))
  if make(officer, "shed", "shed").size != 500 { panic("a batch took the wrong boxes") }

  // The last box would fit, but the batch has stopped at the one before.
  stock(officer, "loft", List.filled(9, 1_000) + [999, 2, 1])
  if make(officer, "loft", "loft").size != 10 { panic("a batch took the wrong boxes") }
  _ = exec.stop(server, :kill, 0s)
}
