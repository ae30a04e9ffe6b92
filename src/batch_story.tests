// One cellar, from its first batch to its last. Each function goes on from the one before.
import server/scenarios { TestClient, kill, start }
import ./cellar { make_batch, reviewed_batch, sign_batch, signers, with_cellar, witnesses }
import ./hold { Scope }
import ./samples { expired }
import ./scenes { Office, column, refusal, sign }

fn awaiting(client: TestClient) -> List<Text> {
  column(client.get("/batches?awaiting=me"), "items", "code")
}

fn olga_makes_jan(office: Office, opal: TestClient) {
  expect sign(office.finance, "approve", "b1") == "awaiting_approval"
  expect make_batch(office.counsel, "jan").status() == 403
  expect make_batch(office.officer, "jan").status() == 201
  jan = office.batch("jan")
  expect column(jan, "boxes", "code") == ["b1", "b2", "b3"]
  expect column(opal.get("/batches/jan/files"), "items", "code") == ["f1", "f2", "f3", "f4"]
  expect jan.text_at("status") == "awaiting_approval"
  expect jan.json_at("missing_approvals") == `["counsel",{"approver":"finance"},{"approver":"hr"}]`
  expect refusal(make_batch(office.officer, "feb")) == "409 empty"
  for client in [office.counsel, office.finance, office.hr] { expect awaiting(client) == ["jan"] }
  for client in [opal, office.witnesses[0], office.officer] { expect awaiting(client).is_empty() }
}

fn jan_is_approved(office: Office, opal: TestClient) {
  expect refusal(office.move(["f5"], "b1")) == "409 in_batch"
  expect refusal(office.add_file("f6", "b1", expired())) == "409 in_batch"
  expect refusal(office.officer.patch("/boxes/b1", `{"storeroom":"vault"}`)) == "409 in_batch"
  expect sign_batch(opal, "approve", "jan") == "403 not_owner"
  expect sign_batch(office.witnesses[0], "witness", "jan") == "409 not_cleared"
  expect sign_batch(office.finance, "approve", "jan") == "awaiting_approval"
  expect sign_batch(office.hr, "approve", "jan") == "awaiting_approval"
  expect sign_batch(office.counsel, "approve", "jan") == "cleared"
  expect sign_batch(office.finance, "approve", "jan") == "409 already_signed"
  expect signers(office, "b1") == ["fay", "cora"]
  expect signers(office, "b2") == ["fay", "hal", "cora"]
  expect signers(office, "b3") == ["hal", "cora"]
  for client in office.witnesses { expect awaiting(client) == ["jan"] }
  for client in [office.counsel, office.finance, office.hr, opal, office.officer] {
    expect awaiting(client).is_empty()
  }
}

fn a_hold_stops_jan(office: Office, walt: TestClient, wanda: TestClient) {
  expect sign_batch(walt, "witness", "jan") == "cleared"
  expect awaiting(walt).is_empty() and awaiting(wanda) == ["jan"]
  expect sign(wanda, "witness", "b1") == "409 in_batch"
  seen = reviewed_batch(wanda, "jan")
  _ = office.place_hold(Scope { subjects: ["Globex"] })
  expect refusal(wanda.post("/batches/jan/witness", seen)) == "409 changed"
  expect sign_batch(wanda, "witness", "jan") == "409 blocked"
  expect awaiting(wanda).is_empty()
  jan = office.batch("jan")
  expect column(jan, "boxes", "status") == ["cleared", "blocked", "cleared"]
  expect jan.int_at("boxes.1.files_to_keep") == 1
  expect wanda.get("/certificates").int_at("items.size") == 0
  expect wanda.get("/batches/jan/certificate").status() == 404
}

fn jan_goes_without_b2(office: Office, walt: TestClient, wanda: TestClient) {
  expect office.officer.delete("/batches/jan/boxes/b2").status() == 204
  expect office.batch("jan").text_at("status") == "cleared" and witnesses(office, "jan").is_empty()
  expect sign_batch(wanda, "witness", "jan") == "cleared"
  kill()
  start([])
  expect sign_batch(walt, "witness", "jan") == "destroyed"
  expect awaiting(office.witnesses[2]).is_empty()

  (jan, b1) = (office.hr.get("/batches/jan/certificate"), office.hr.get("/certificates/b1"))
  expect jan.text_at("batch") == "jan" and jan.text_at("storeroom") == "cellar"
  expect column(jan, "witnesses", "name") == ["wanda", "walt"]
  expect jan.json_at("boxes") == `[{"code":"b1","file_count":1},{"code":"b3","file_count":1}]`
  expect b1.text_at("destroyed_at") == jan.text_at("destroyed_at") and b1.text_at("batch") == "jan"
  expect column(b1, "files", "code") == ["f1"]
  expect column(b1, "signatures", "name") == ["fay", "cora", "wanda", "walt"]
  expect office.officer.delete("/batches/jan").status() == 410
  expect column(walt.get("/storerooms/cellar/boxes"), "items", "code") == ["b2", "b4", "b5"]
}

fn feb_is_cancelled(office: Office, walt: TestClient, wanda: TestClient) {
  expect office.move(["f2"], "keep").status() == 204
  expect sign(office.hr, "approve", "b2") == "awaiting_approval"
  expect sign(office.counsel, "approve", "b2") == "cleared"
  expect sign(walt, "witness", "b2") == "cleared"
  expect column(make_batch(office.officer, "feb"), "boxes", "code") == ["b2"]
  expect office.batch("feb").text_at("status") == "cleared" and witnesses(office, "feb").is_empty()
  expect sign_batch(wanda, "witness", "feb") == "cleared"
  expect office.officer.delete("/batches/feb").status() == 204
  expect office.status("b2") == "cleared" and signers(office, "b2") == ["hal", "cora"]
  expect not walt.get("/boxes/b2").body.contains("batch")
}

fn feb_goes(office: Office, walt: TestClient, wanda: TestClient) {
  expect make_batch(office.officer, "feb").status() == 201 and witnesses(office, "feb").is_empty()
  expect sign_batch(walt, "witness", "feb") == "cleared"
  expect office.hr.delete("/batches/feb/signature").status() == 204
  expect office.batch("feb").json_at("missing_approvals") == `[{"approver":"hr"}]`
  expect sign_batch(office.hr, "approve", "feb") == "cleared"
  expect sign_batch(wanda, "witness", "feb") == "cleared"
  expect sign_batch(walt, "witness", "feb") == "destroyed"
  expect column(walt.get("/certificates/b2"), "files", "code") == ["f3"]
}

test "a cellar is cleared in two batches, around a hold and a kill" with scenarios {
  with_cellar((office, opal) => {
    (walt, wanda) = (office.witnesses[0], office.witnesses[1])
    olga_makes_jan(office, opal)
    jan_is_approved(office, opal)
    a_hold_stops_jan(office, walt, wanda)
    jan_goes_without_b2(office, walt, wanda)
    feb_is_cancelled(office, walt, wanda)
    feb_goes(office, walt, wanda)
  })
}
