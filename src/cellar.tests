// The cellar that the tests of batches start from, and helpers for those tests.
import json
import server/scenarios { Reply, TestClient }
import ./file { Description }
import ./samples { about }
import ./scenes { Office, appointed, column, refusal, with_office }

const deeds_schedule = `{"code":"deeds","title":"Deeds","period":"permanent","start":"last_date"}`

// Boxes b1 to b3 may go, b4 has a permanent file, and b5 is empty, as is "keep" in the vault. The
// scene is also given Opal, who approves for ops.
pub fn with_cellar(scene: fn(Office, TestClient)) {
  with_office(office => {
    expect office.officer.post("/departments", `{"code":"ops","title":"Ops"}`).status() == 201
    expect office.officer.post("/schedules", deeds_schedule).status() == 201
    expect office.officer.post("/boxes", `{"code":"keep","storeroom":"vault"}`).status() == 201
    for number in 1..=5 { office.pack("b{number}", []) }

    files: List<(Text, Description)> = [
      ("b1", about("Acme")),
      ("b2", about("Globex")),
      ("b2", Description { ..about("Initech"), department: "hr" }),
      ("b3", Description { ..about("Hooli"), department: "hr" }),
      ("b4", Description { ..about("Deeds"), department: "ops", schedule: "deeds" }),
    ]

    for index, (box, file) in files {
      expect office.add_file("f{index + 1}", box, file).status() == 201
    }

    scene(office, appointed(office.admin, "opal", `{"approver":"ops"}`))
  })
}

pub fn make_batch(client: TestClient, code: Str, storeroom: Str = "cellar") -> Reply {
  client.post("/batches", json.object().put("code", code).put("storeroom", storeroom).finish())
}

// The body that says that this client has looked at the batch as it is now.
pub fn reviewed_batch(client: TestClient, batch: Str) -> Text {
  json.object().put("fingerprint", client.get("/batches/{batch}").text_at("fingerprint")).finish()
}

// Looks at the batch and signs for it. Returns its new status, or else such as "409 blocked".
pub fn sign_batch(client: TestClient, action: Str, batch: Str) -> Text {
  reply = client.post("/batches/{batch}/{action}", reviewed_batch(client, batch))
  if reply.status() == 200 { reply.text_at("status") } else { refusal(reply) }
}

// Whose signatures count for the box.
pub fn signers(office: Office, box: Str) -> List<Text> {
  column(office.officer.get("/boxes/{box}"), "signatures", "name")
}

// Makes the batch "jan" of b1 to b3, and gets its approvals.
pub fn clear_jan(office: Office) {
  expect make_batch(office.officer, "jan").status() == 201
  for client in [office.finance, office.hr] {
    expect sign_batch(client, "approve", "jan") == "awaiting_approval"
  }

  expect sign_batch(office.counsel, "approve", "jan") == "cleared"
}

pub fn witnesses(office: Office, batch: Str) -> List<Text> {
  column(office.batch(batch), "witnesses", "name")
}
