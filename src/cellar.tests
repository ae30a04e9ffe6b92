// The cellar that the tests of batches start from, and helpers for those tests.
import json
import server/scenarios { Reply, TestClient }
import ./file { Description }
import ./samples { about }
import ./scenes { Office, appointed, column, reviewed_at, sign_at, with_office }

pub const deeds_schedule =
  `{"code":"deeds","title":"Deeds","period":"permanent","start":"last_date"}`

// Boxes b1 to b3 may go, b4 has a permanent file, and b5 is empty, as is "keep" in the vault. The
// scene is also given Opal, who approves for ops.
pub fn with_cellar(scene: fn(Office, TestClient)) {
  with_office(office => {
    expect office.officer.post("/departments", `{"code":"ops","title":"Ops"}`).status() == 201
    expect office.officer.post("/schedules", deeds_schedule).status() == 201
    expect office.officer.post("/boxes", `{"code":"keep","storeroom":"vault"}`).status() == 201
    for number in 1..=5 { office.pack("b{number}", []) }

    files: List<(Text, Description)> = [
      ("b1", about("Acme")),
      ("b2", about("Globex")),
      ("b2", Description { ..about("Initech"), department: "hr" }),
      ("b3", Description { ..about("Hooli"), department: "hr" }),
      ("b4", Description { ..about("Deeds"), department: "ops", schedule: "deeds" }),
    ]

    for index, (box, file) in files {
      expect office.add_file("f{index + 1}", box, file).status() == 201
    }

    scene(office, appointed(office.admin, "opal", `{"approver":"ops"}`))
  })
}

pub fn make_batch(client: TestClient, code: Str, storeroom: Str = "cellar") -> Reply {
  client.post("/batches", json.object().put("code", code).put("storeroom", storeroom).finish())
}

pub fn reviewed_batch(client: TestClient, batch: Str) -> Text {
  reviewed_at(client, "/batches/{batch}")
}

pub fn sign_batch(client: TestClient, action: Str, batch: Str) -> Text {
  sign_at(client, action, "/batches/{batch}")
}

// Whose signatures count for the box.
pub fn signers(office: Office, box: Str) -> List<Text> {
  column(office.officer.get("/boxes/{box}"), "signatures", "name")
}

// Makes the batch "jan" of b1 to b3, and gets its approvals.
pub fn clear_jan(office: Office) {
  expect make_batch(office.officer, "jan").status() == 201
  office.clear_at("/batches/jan", has_hr_files: true)
}

pub fn witnesses(office: Office, batch: Str) -> List<Text> {
  column(office.batch(batch), "witnesses", "name")
}
