// Correcting a matter's title, through the server.
import json
import tasks
import server/scenarios { kill, start, wait }
import ./cellar { make_batch, sign_batch, witnesses }
import ./hold { Scope }
import ./scenes { Office, column, refusal, reviewed, sign, with_contracts }

with scenarios

// Box b1 has file f1, on the contract c1, and b2 has f2, on c2. Both may go. The case k1 is open.
fn with_typos(scene: fn(Office)) {
  with_contracts(["Glboex lease", "Clening"], office => {
    lawsuit = `{"code":"k1","title":"Tribunl","kind":"case"}`
    expect office.officer.post("/matters", lawsuit).status() == 201
    scene(office)
  })
}

fn Office.titles(self) -> List<Text> { column(@officer.get("/matters"), "items", "title") }

fn Office.covered(self, hold_id: Str) -> List<Text> {
  column(@counsel.get("/holds/{hold_id}/files"), "items", "code")
}

fn correct_the_case(office: Office) {
  corrected = `{"code":"k1","title":"Tribunal","kind":"case"}`
  for _ in 0..2 {
    reply = office.retitle("k1", "Tribunal")
    expect reply.status() == 200 and reply.body == corrected
  }

  kill()
  start([])
  expect office.officer.get("/matters").json_at("items.2") == corrected
}

fn try_bad_corrections(office: Office) {
  for client in [office.counsel, office.finance, office.witnesses[0], office.admin] {
    for title in ["Inquest", "Tribunal"] {
      expect client.patch("/matters/k1", json.object().put("title", title).finish()).status() == 403
    }
  }

  expect office.retitle("k9", "Inquest").status() == 404
  for title in ["", " ", "x".repeat(401)] { expect office.retitle("k1", title).status() == 400 }
  for body in [
    "\{}",
    `{"title":null}`,
    `{"title":"Inquest","kind":"case"}`,
    `{"title":"Inquest","code":"k2"}`,
    `{"title":"Inquest","ended_on":"2012-06-30"}`,
  ] {
    expect office.officer.patch("/matters/k1", body).status() == 400
  }

  expect office.titles() == ["Glboex lease", "Clening", "Tribunal"]
}

// Returns the hold's id.
fn bring_the_lease_under_a_hold(office: Office) -> Text {
  for box in ["b1", "b2"] { office.clear(box) }
  id = office.place_hold(Scope { subjects: ["Globex"] })
  expect office.covered(id).is_empty()
  expect office.status("b1") == "cleared" and office.status("b2") == "cleared"

  seen = reviewed(office.officer, "b1")
  expect office.retitle("c1", "Globex lease").status() == 200
  expect office.covered(id) == ["f1"] and office.status("b1") == "blocked"
  walt = office.witnesses[0]
  expect refusal(walt.post("/boxes/b1/witness", seen)) == "409 changed"
  expect refusal(walt.post("/boxes/b1/witness", reviewed(walt, "b1"))) == "409 blocked"
  expect office.officer.get("/matters").json_at("items.0")
    == `{"code":"c1","title":"Globex lease","kind":"contract","ended_on":"2012-06-30"}`
  expect office.officer.get("/boxes/b1").text_at("files.0.retention.through") == "2018-06-30"
  id
}

fn correct_between_a_batchs_witnesses(office: Office) {
  expect column(make_batch(office.officer, "jan"), "boxes", "code") == ["b2"]
  expect sign_batch(office.witnesses[0], "witness", "jan") == "cleared"
  shown = office.batch("jan").body
  expect office.retitle("c2", "Cleaning").status() == 200
  expect office.batch("jan").body == shown
  expect office.batch("jan").text_at("status") == "cleared" and witnesses(office, "jan") == ["walt"]
  expect sign_batch(office.witnesses[1], "witness", "jan") == "destroyed"
}

fn Office.certificates(self) -> List<Text> {
  [@officer.get("/certificates/b2").body, @officer.get("/batches/jan/certificate").body]
}

test "titles are corrected, and only a box that a hold then finds loses its signatures" {
  with_typos(office => {
    correct_the_case(office)
    try_bad_corrections(office)
    id = bring_the_lease_under_a_hold(office)
    correct_between_a_batchs_witnesses(office)

    certificates = office.certificates()
    expect office.retitle("c2", "Office cleaning").status() == 200
    expect office.certificates() == certificates

    expect office.release(id).status() == 200
    box = office.officer.get("/boxes/b1")
    expect box.text_at("status") == "awaiting_approval"
    expect box.json_at("missing_approvals") == `["counsel",{"approver":"finance"}]`
    expect box.json_at("files.0.released_from") == json.encode([id])
  })
}

test "a title may have 400 bytes" {
  with_typos(office => {
    expect office.retitle("k1", "é".repeat(200)).text_at("title") == "é".repeat(200)
  })
}

test "only counsel frees a file that's held by its matter's title" {
  // The second subject needs a word of the title and one of the file's own.
  subject = each("Glboex", "Glboex rent")
  is_destroyed = each(false, true)
  with_typos(office => {
    if is_destroyed { office.destroy("b1") }
    id = office.place_hold(Scope { subjects: [subject] })

    // That another hold would find the file doesn't excuse it from this one.
    _ = office.place_hold(Scope { subjects: ["Globex"] })
    expect refusal(office.retitle("c1", "Globex lease")) == "409 held"
    expect office.titles()[0] == "Glboex lease" and office.covered(id) == ["f1"]

    expect office.release(id).status() == 200
    expect office.retitle("c1", "Globex lease").status() == 200
    expect office.covered(id).is_empty()
  })
}

test "a held file's matter may be corrected, if the same hold still finds the file" {
  scope = each(
    Scope { subjects: ["lease"] },
    Scope { subjects: ["Glboex", "Globex"] },
    Scope { subjects: ["Glboex", "Rent"], departments: ["finance"] },
    Scope {},
  )
  with_typos(office => {
    id = office.place_hold(scope)
    shown = office.officer.get("/boxes/b1").body
    expect office.retitle("c1", "Globex lease").status() == 200
    expect office.covered(id).has("f1") and office.officer.get("/boxes/b1").body == shown
  })
}

test "a hold on the old title stops no correction unless it covers a file" {
  with_typos(office => {
    _ = office.place_hold(Scope { subjects: ["Glboex"], departments: ["hr"] })
    _ = office.place_hold(Scope { subjects: ["Tribunl"] })
    expect office.retitle("c1", "Globex lease").status() == 200
    expect office.retitle("k1", "Tribunal").status() == 200
  })
}

test "signatures from after a release count again if a correction is undone" {
  subject = each("Glboex", "Globex")
  with_typos(office => {
    expect office.release(office.place_hold(Scope { subjects: [subject] })).status() == 200
    wait(1s)
    office.clear("b1")
    expect office.retitle("c1", "Globex lease").status() == 200
    expect office.status("b1") == "awaiting_approval"
    expect office.retitle("c1", "Glboex lease").status() == 200
    expect office.status("b1") == "cleared"
  })
}

test "a correction that races a hold on the old title never takes a file out of it" {
  with_typos(office => {
    outcomes = simulate(only: [], () => tasks.map_index(2, racer => if racer == 0 {
      office.retitle("c1", "Globex lease").status() == 409
    } else {
      office.covered(office.place_hold(Scope { subjects: ["Glboex"] })) == ["f1"]
    }))

    is_held = office.status("b1") == "blocked"
    expect outcomes == [is_held, is_held]
  })
}

test "once the officer has seen a correction block a box, the last witness can't destroy it" {
  with_typos(office => {
    _ = office.bring_to_shredder("/boxes/b1")
    id = office.place_hold(Scope { subjects: ["Globex"] })
    seen = reviewed(office.officer, "b1")
    outcomes = simulate(only: [], () => tasks.map_index(2, racer => if racer == 0 {
      office.witnesses[1].post("/boxes/b1/witness", seen).status() == 200
    } else {
      expect office.retitle("c1", "Globex lease").status() == 200
      office.officer.get("/holds/{id}/files").json_at("items.0.is_destroyed") == "true"
    }))

    is_destroyed = office.officer.get("/certificates/b1").status() == 200
    expect outcomes == [is_destroyed, is_destroyed]
  })
}

test "whatever fails, a title and the holds on its files change together" {
  set_time_limit(2m)
  with_typos(office => {
    _ = office.place_hold(Scope { subjects: ["Globex"] })
    reply = simulate(() => office.retitle("c1", "Globex lease"))
    is_corrected = office.titles()[0] == "Globex lease"
    if reply.end is :status(200) { expect is_corrected }
    expect (office.status("b1") == "blocked") == is_corrected
  })
}
