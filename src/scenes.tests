// Helpers for the tests that run the real server on a simulated network, disk and clock. Each of
// those begins on 2027-03-01.
import json
import server/scenarios { Reply, TestClient, anonymous, as_user }
import ./file { Description }
import ./hold { Scope }
import ./main as service
import ./samples { letters }

pub fn with_server(scene: fn()) {
  scenarios.run(
    service.main,
    settings: ["ADMIN_NAME=root", "ADMIN_PASSWORD=root passphrase"],
    scene,
  )
}

pub fn sign_up(name: Str) -> TestClient {
  as_user(name)
    .with_login(anonymous().post("/join", "name={name}&password={name}+passphrase", :form))
}

pub fn log_in(name: Str) -> TestClient {
  as_user(name)
    .with_login(anonymous().post("/login", "name={name}&password={name}+passphrase", :form))
}

// `role` is JSON.
pub fn appointed(admin: TestClient, name: Str, role: Str) -> TestClient {
  client = sign_up(name)
  expect admin.put("/people/{name}", `{"role":` + role + "}").status() == 200
  client
}

// Someone in each role. `finance` and `hr` approve for those departments.
pub data Office {
  admin: TestClient,
  officer: TestClient,
  finance: TestClient,
  hr: TestClient,
  counsel: TestClient,
  witnesses: List<TestClient>,
}

const schedules: List<Text> = [
  `{"code":"invoices","title":"Invoices","period":{"years":7},"start":"last_date"}`,
  `{"code":"contracts","title":"Contracts","period":{"years":6},"start":"contract_end"}`,
  `{"code":"cases","title":"Case files","period":{"years":3},"start":"case_close"}`,
]

// Runs a scene on a server that has those people, their departments and three schedules.
pub fn with_office(scene: fn(Office)) {
  with_server(() => {
    admin = log_in("root")
    officer = appointed(admin, "olga", `"officer"`)
    expect officer.post("/departments", `{"code":"finance","title":"Finance"}`).status() == 201
    expect officer.post("/departments", `{"code":"hr","title":"Personnel"}`).status() == 201
    for schedule in schedules { expect officer.post("/schedules", schedule).status() == 201 }

    scene(Office {
      admin,
      officer,
      finance: appointed(admin, "fay", `{"approver":"finance"}`),
      hr: appointed(admin, "hal", `{"approver":"hr"}`),
      counsel: appointed(admin, "cora", `"counsel"`),
      witnesses: ["walt", "wanda", "will"].map(name => appointed(admin, name, `"witness"`)),
    })
  })
}

// There's a contract for each title. Box b1 has the file f1, on the contract c1, and so on. All of
// them may go.
pub fn with_contracts(titles: [Str], scene: fn(Office)) {
  with_office(office => {
    for index, title in titles {
      (contract, box) = ("c{index + 1}", "b{index + 1}")
      office.add_contract(contract, title)
      office.end_contract(contract, "2012-06-30")
      office.pack(box, [])
      expect office.add_file("f{index + 1}", box, letters(contract)).status() == 201
    }

    scene(office)
  })
}

// For the library's tests, which log in by `log_in_office`.
pub fn with_staffed_server(scene: fn()) { with_office(_ => scene()) }

// Logs in again as the people whom `with_office` appointed.
pub fn log_in_office() -> Office {
  Office {
    admin: log_in("root"),
    officer: log_in("olga"),
    finance: log_in("fay"),
    hr: log_in("hal"),
    counsel: log_in("cora"),
    witnesses: ["walt", "wanda", "will"].map(name => log_in(name)),
  }
}

pub fn Office.add_contract(self, code: Str, title: Str = "A contract") {
  body = json.object().put("code", code).put("title", title).put("kind", "contract")
  expect @officer.post("/matters", body.finish()).status() == 201
}

pub fn Office.end_contract(self, code: Str, day: Str) {
  body = json.object().put("ended_on", day)
  expect @officer.put("/matters/{code}/end", body.finish()).status() == 200
}

pub fn Office.retitle(self, matter: Str, title: Str) -> Reply {
  @officer.patch("/matters/{matter}", json.object().put("title", title).finish())
}

// Puts a new box in a storeroom. The files of box "b1" get the codes "b1-0", "b1-1" and so on.
pub fn Office.pack(self, box: Str, files: [Description], storeroom: Str = "cellar") {
  body = json.object().put("code", box).put("storeroom", storeroom)
  expect @officer.post("/boxes", body.finish()).status() == 201
  for index, file in files { expect @add_file("{box}-{index}", box, file).status() == 201 }
}

pub fn Office.add_file(self, code: Str, box: Str, description: Description) -> Reply {
  body = json.object().put("code", code).put("box", box).put("description", description)
  @officer.post("/files", body.finish())
}

pub fn Office.correct(self, file: Str, description: Description) -> Reply {
  @officer.put("/files/{file}/description", json.encode(description))
}

pub fn Office.move(self, files: List<Text>, to: Str) -> Reply {
  @officer.post("/moves", json.object().put("files", files).put("to", to).finish())
}

// Returns the hold's id.
pub fn Office.place_hold(self, scope: Scope) -> Text {
  @counsel.post("/holds", json.object().put("title", "Lawsuit").put("scope", scope).finish())
    .text_at("id")
}

pub fn Office.release(self, hold_id: Str) -> Reply { @counsel.post("/holds/{hold_id}/release", "") }

// One field of each item of a list in the reply.
pub fn column(reply: Reply, list: Str, field: Str) -> List<Text> {
  List.filled_by(reply.int_at("{list}.size"), index => reply.text_at("{list}.{index}.{field}"))
}

// Such as "409 taken".
pub fn refusal(reply: Reply) -> Text { "{reply.status()} {reply.text_at("error")}" }

// The body that says that this client has looked at a box or a batch as it is now. Here and below,
// `path` is such as "/boxes/b1" or "/batches/jan".
pub fn reviewed_at(client: TestClient, path: Str) -> Text {
  json.object().put("fingerprint", client.get(path).text_at("fingerprint")).finish()
}

// Looks at it and signs for it. Returns its new status, or else such as "409 blocked".
pub fn sign_at(client: TestClient, action: Str, path: Str) -> Text {
  reply = client.post("{path}/{action}", reviewed_at(client, path))
  if reply.status() != 200 { return refusal(reply) }

  // These two are statuses as well, but a signer should only ever get them as refusals.
  expect reply.text_at("status") is not "blocked" | "empty"
  reply.text_at("status")
}

pub fn reviewed(client: TestClient, box: Str) -> Text { reviewed_at(client, "/boxes/{box}") }

pub fn sign(client: TestClient, action: Str, box: Str) -> Text {
  sign_at(client, action, "/boxes/{box}")
}

pub fn Office.status(self, box: Str) -> Text { @officer.get("/boxes/{box}").text_at("status") }

pub fn Office.batch(self, code: Str) -> Reply { @officer.get("/batches/{code}") }

// Gets the approvals of Finance, of Personnel if it has files there too, and of counsel.
pub fn Office.clear_at(self, path: Str, has_hr_files: Bool = false) {
  expect sign_at(@finance, "approve", path) == "awaiting_approval"
  if has_hr_files { expect sign_at(@hr, "approve", path) == "awaiting_approval" }
  expect sign_at(@counsel, "approve", path) == "cleared"
}

pub fn Office.clear(self, box: Str) { @clear_at("/boxes/{box}") }

// Clears it and has Walt witness it. Returns the body that the last witness would send.
pub fn Office.bring_to_shredder(self, path: Str, has_hr_files: Bool = false) -> Text {
  @clear_at(path, has_hr_files)
  expect sign_at(@witnesses[0], "witness", path) == "cleared"
  reviewed_at(@officer, path)
}

pub fn Office.destroy(self, box: Str) {
  @clear(box)
  expect sign(@witnesses[0], "witness", box) == "cleared"
  expect sign(@witnesses[1], "witness", box) == "destroyed"
}
