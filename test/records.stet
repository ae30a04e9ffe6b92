// What the scripts share for registering, holding and signing for records.
import json { Json }
import web
import ./built { appointed, send, signed_in, try_sending }
import ./replies { Hold, Listed, Matter, Page, Review, ShownBatch, ShownBox }

// Olga, Cora, Fay, and the witnesses Walt and Wanda.
pub data Office {
  officer: web.Client,
  counsel: web.Client,
  finance: web.Client,
  witnesses: List<web.Client>,
}

// Appoints those people, and registers the department "finance", the schedule "bills" and the
// contract "c1".
pub fn open_register(contract_title: Str = "Lease") -> Office {
  admin = signed_in("/login", "root")
  officer = appointed(admin, "olga", `"officer"`)
  send(officer, "POST", "/departments", `{"code":"finance","title":"Finance"}`)
  bills = `{"code":"bills","title":"Bills","period":{"years":7},"start":"last_date"}`
  send(officer, "POST", "/schedules", bills)
  contract = json.object().put("code", "c1").put("title", contract_title).put("kind", "contract")
  send(officer, "POST", "/matters", contract.finish())
  Office {
    officer,
    counsel: appointed(admin, "cora", `"counsel"`),
    finance: appointed(admin, "fay", `{"approver":"finance"}`),
    witnesses: ["walt", "wanda"].map(name => appointed(admin, name, `"witness"`)),
  }
}

// Everyone who has to sign for Finance's files, in turn, and how they sign.
pub fn Office.signers(self) -> List<(web.Client, Text)> {
  [
    (@finance, "approve"),
    (@counsel, "approve"),
    (@witnesses[0], "witness"),
    (@witnesses[1], "witness"),
  ]
}

// The defaults describe a file that's old enough to go.
pub data Description is Json {
  title: Text = "Letters",
  department: Text = "finance",
  subjects: List<Text> = ["Rent"],
  first_date: Text = "2010-01-01",
  last_date: Text = "2010-12-31",
  schedule: Text = "bills",
  matter: Text? = none,
}

pub fn add_box(officer: web.Client, box: Str, storeroom: Str = "cellar") {
  placement = json.object().put("code", box).put("storeroom", storeroom)
  send(officer, "POST", "/boxes", placement.finish())
}

pub fn add_file(officer: web.Client, code: Str, box: Str, description: Description) {
  file = json.object().put("code", code).put("box", box).put("description", description)
  send(officer, "POST", "/files", file.finish())
}

// Registers a box with one file of the same code, which names "c1".
pub fn pack_one(officer: web.Client, box: Str, storeroom: Str, title: Str) {
  add_box(officer, box, storeroom)
  add_file(officer, box, box, Description { title, matter: "c1" })
}

pub fn correct(officer: web.Client, file: Str, description: Description) {
  send(officer, "PUT", "/files/{file}/description", json.encode(description))
}

// Returns the outcome.
pub fn try_retitling(officer: web.Client, matter: Str, title: Str) -> Text {
  try_sending(officer, "PATCH", "/matters/{matter}", json.object().put("title", title).finish())
}

pub fn first_matter(client: web.Client) -> Matter {
  client.get_json<Page<Matter>>("/matters").items[0]
}

// Returns the hold's id.
pub fn place(counsel: web.Client, subjects: List<Text>) -> Text {
  scope = json.object().put("subjects", subjects)
  hold = json.object().put("title", "Lawsuit").object("scope", scope)
  counsel.post_json<Hold>("/holds", hold.finish()).id
}

pub fn release(counsel: web.Client, hold_id: Str) {
  send(counsel, "POST", "/holds/{hold_id}/release", "")
}

// They're in the order that they were placed.
pub fn hold_ids(client: web.Client) -> List<Text> {
  client.get_json<Page<Hold>>("/holds").items.map(hold => hold.id)
}

pub fn covered_files(client: web.Client, hold_id: Str) -> List<Text> {
  client.get_json<Page<Listed>>("/holds/{hold_id}/files").items.map(file => file.code)
}

// `T` is as much of the new batch as the caller reads.
pub fn make_batch<T: Json + Owned>(officer: web.Client, batch: Str, storeroom: Str) -> T {
  new = json.object().put("code", batch).put("storeroom", storeroom)
  officer.post_json<T>("/batches", new.finish())
}

// Here and below, `path` is that of a box or a batch, such as /boxes/b1.
pub fn review(client: web.Client, path: Url) -> Review { client.get_json<Review>(path) }

// The body that says what a signer has seen.
pub fn seen(review: Review) -> Text {
  json.object().put("fingerprint", review.fingerprint).finish()
}

// Looks at it, tries to sign for it, and returns the outcome.
pub fn try_signing(client: web.Client, action: Str, path: Url) -> Text {
  try_sending(client, "POST", "{path}/{action}", seen(review(client, path)))
}

pub fn sign(client: web.Client, action: Str, path: Url) {
  send(client, "POST", "{path}/{action}", seen(review(client, path)))
}

pub fn signer_names(box: ShownBox) -> List<Text> { box.signatures.map(signer => signer.name) }

pub fn box_codes(batch: ShownBatch) -> List<Text> { batch.boxes.map(box => box.code) }
