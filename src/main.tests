// Tests of the whole server: races, failures, and who may use which route.
import json
import tasks
import server/access_test { Customer }
import server/request_search
import server/scenarios { as_user }
import ./cellar { make_batch, sign_batch }
import ./hold { Scope }
import ./samples { about, expired, on_contract, young }
import ./scenes {
  Office, appointed, log_in, reviewed, sign, sign_up, with_office, with_staffed_server,
}

with scenarios

test "once counsel has seen a hold catch a file, the last witness can't destroy it" {
  with_office(office => {
    office.pack("b1", [expired()])
    seen = office.bring_to_shredder("/boxes/b1")
    outcomes = simulate(only: [], () => tasks.map_index(2, racer => if racer == 0 {
      office.witnesses[1].post("/boxes/b1/witness", seen).status() == 200
    } else {
      hold_id = office.place_hold(Scope { subjects: ["Acme"] })
      office.counsel.get("/holds/{hold_id}/files").json_at("items.0.is_destroyed") == "true"
    }))

    is_destroyed = office.officer.get("/certificates/b1").status() == 200
    expect outcomes == [is_destroyed, is_destroyed]
  })
}

test "a file that's moved in or out at the last moment either stops the box or is refused" {
  with_office(office => {
    office.pack("b1", [expired()])
    seen = office.bring_to_shredder("/boxes/b1")
    office.pack("b2", [young()])
    (file, to) = each(("b2-0", "b1"), ("b1-0", "b2"))
    statuses = simulate(only: [], () => tasks.map_index(2, racer => if racer == 0 {
      office.witnesses[1].post("/boxes/b1/witness", seen).status()
    } else {
      office.move([file], to).status()
    }))

    expect statuses == [200, 410] or statuses == [409, 204]
  })
}

test "when two witnesses sign last at once, one of them is on the certificate" {
  with_office(office => {
    office.pack("b1", [expired()])
    seen = office.bring_to_shredder("/boxes/b1")
    statuses = simulate(only: [], () => tasks.map_index(2, racer => {
      office.witnesses[1 + racer].post("/boxes/b1/witness", seen).status()
    }))

    expect statuses.sorted() == [200, 410]
    expect office.officer.get("/certificates/b1").int_at("signatures.size") == 4
  })
}

test "whatever fails, an acknowledged destruction has its certificate, and a retry is safe" {
  set_time_limit(2m)
  with_office(office => {
    office.pack("b1", [expired()])
    seen = office.bring_to_shredder("/boxes/b1")
    wanda = office.witnesses[1].with_header("idempotency-key", "once")
    reply = simulate(() => wanda.post("/boxes/b1/witness", seen))
    if reply.end is :status(200) {
      expect office.officer.get("/certificates/b1").status() == 200
    }

    expect wanda.post("/boxes/b1/witness", seen).text_at("status") == "destroyed"
    expect office.officer.get("/certificates/b1").int_at("signatures.size") == 4
  })
}

test "whatever fails, an acknowledged hold stops the box" {
  set_time_limit(2m)
  with_office(office => {
    office.pack("b1", [expired()])
    _ = office.bring_to_shredder("/boxes/b1")
    reply = simulate(() => office.counsel.post("/holds", `{"title":"Lawsuit","scope":{}}`))
    if reply.end is :status(201) {
      expect sign(office.witnesses[1], "witness", "b1") == "409 blocked"
    }
  })
}

// Sends each kind of write, and leaves a box at each stage.
fn stock_cellar(office: Office, name: Str) {
  for start in ["contract_end", "case_close"] {
    schedule = json.object()
      .put("code", "{name}-{start}")
      .put("title", "Archive")
      .put("period", "permanent")
      .put("start", start)
    expect office.officer.post("/schedules", schedule.finish()).status() == 201
  }

  office.add_contract("{name}-lease")
  office.end_contract("{name}-lease", "2012-01-01")
  office.pack("{name}-mixed", [expired(), young(), about("Globex")])
  office.pack("{name}-cleared", [on_contract("{name}-lease")])
  office.pack("{name}-gone", [expired()])
  office.pack("{name}-empty", [])
  office.pack("{name}-spare", [])
  expect office.officer.delete("/boxes/{name}-spare").status() == 204
  expect office.correct("{name}-mixed-0", about(name)).status() == 200
  expect office.move(["{name}-mixed-0"], "{name}-mixed").status() == 204
  _ = office.place_hold(Scope { subjects: ["Globex"] })
  office.clear("{name}-cleared")
  expect office.counsel.delete("/boxes/{name}-cleared/signature").status() == 204
  expect sign(office.counsel, "approve", "{name}-cleared") == "cleared"
  expect sign(office.witnesses[2], "witness", "{name}-cleared") == "cleared"
  office.destroy("{name}-gone")
}

// The same for batches. One is left a witness short of destruction.
fn stock_annex(office: Office, name: Str) {
  (annex, open, shredded) = ("{name}-annex", "{name}-open", "{name}-shredded")
  for box in ["first", "second"] { office.pack("{name}-{box}", [expired()], annex) }
  expect make_batch(office.officer, open, annex).status() == 201
  expect office.officer.delete("/batches/{open}").status() == 204
  expect make_batch(office.officer, open, annex).status() == 201
  expect sign_batch(office.counsel, "approve", open) == "awaiting_approval"
  expect office.counsel.delete("/batches/{open}/signature").status() == 204
  expect sign_batch(office.finance, "approve", open) == "awaiting_approval"
  expect sign_batch(office.counsel, "approve", open) == "cleared"
  expect office.officer.delete("/batches/{open}/boxes/{name}-second").status() == 204
  expect sign_batch(office.witnesses[2], "witness", open) == "cleared"

  expect make_batch(office.officer, shredded, annex).status() == 201
  expect sign_batch(office.witnesses[0], "witness", shredded) == "cleared"
  expect sign_batch(office.witnesses[1], "witness", shredded) == "destroyed"
}

// Leaves a file that's held only by its contract's title, which was corrected into the hold.
fn stock_attic(office: Office, name: Str) {
  contract = "{name}-rent"
  office.add_contract(contract, "Glboex rent")
  office.pack("{name}-rented", [on_contract(contract)], "attic")
  for title in ["Office rent", "Globex rent"] {
    expect office.retitle(contract, title).status() == 200
  }

  expect office.retitle(contract, "Glboex rent").status() == 409
}

// One organization uses the server, so a "customer" is the same office with more boxes. The next
// two tests find each route by themselves.
fn set_up_boxes(name: Str) -> Customer {
  office = scenes.log_in_office()
  stock_cellar(office, name)
  stock_annex(office, name)
  stock_attic(office, name)

  Office { admin, officer, finance, counsel, witnesses, .. } = office
  change = json.object()
    .put("password", "{name}-newcomer passphrase")
    .put("new_password", "quite another one")
  newcomer = as_user("{name}-newcomer")
    .with_login(sign_up("{name}-newcomer").post("/password", change.finish()))
  dismissed = appointed(admin, "{name}-dismissed", `"counsel"`)
  expect admin.delete("/people/{name}-dismissed").status() == 204

  writes_except = "POST PUT PATCH DELETE /* except /join /login /logout /password"
  approving = "/boxes/:code/approve /batches/:code/approve"
  witnessing = "/boxes/:code/witness /batches/:code/witness"
  withdrawing = "/boxes/:code/signature /batches/:code/signature"
  everything = "/* except /join /login /logout /password /healthz"
  Customer {
    people: [admin, officer, counsel, finance, witnesses[0], newcomer, dismissed],
    refused: [
      (newcomer, everything),
      (dismissed, everything),
      (admin, "{everything} /people/*"),
      (officer, "/people/*"),
      (officer, "POST /holds/*"),
      (officer, "/boxes/:code/approve"),
      (officer, "/batches/:code/approve"),
      (officer, "/boxes/:code/witness"),
      (officer, "/batches/:code/witness"),
      (counsel, "{writes_except} /holds/* {approving} {withdrawing}"),
      (finance, "{writes_except} {approving} {withdrawing}"),
      (finance, "/holds/*"),
      (witnesses[0], "{writes_except} {witnessing} {withdrawing}"),
      (witnesses[0], "/holds/*"),
    ],
  }
}

test "each role is kept to its own routes" {
  set_time_limit(5m)
  access_test.run(with_staffed_server, set_up_boxes, [:shared("/*")])
}

// Each seed takes one to three minutes, so all 128 would hold up the gate. slow/other_seeds.sh runs
// the other 96.
type Seed = u8 where it < 32

test "no sequence of requests breaks a rule" (seed: Seed) {
  set_time_limit(30m)
  request_search.run(with_staffed_server, seed, set_up_boxes)
}
