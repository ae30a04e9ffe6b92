import server/scenarios
import ../cellar { make_batch, with_cellar }
import ../file { Description }
import ../hold { Scope }
import ../samples { about, expired }
import ../scenes { column, refusal, reviewed, sign }

with scenarios

test "a batch takes the storeroom's boxes that may go, and that no other batch has" {
  with_cellar((office, _) => {
    expect sign(office.finance, "approve", "b1") == "awaiting_approval"
    expect refusal(make_batch(office.counsel, "jan")) == "403 wrong_role"
    made = make_batch(office.officer, "jan")
    expect made.status() == 201 and made.body == office.batch("jan").body
    expect made.text_at("status") == "awaiting_approval"
    expect made.json_at("missing_approvals")
      == `["counsel",{"approver":"finance"},{"approver":"hr"}]`
    expect made.json_at("boxes")
      == office.hr.get("/storerooms/cellar/boxes?limit=3").json_at("items")
    expect office.hr.get("/boxes/b1").text_at("batch") == "jan"
    expect not office.hr.get("/boxes/b4").body.contains("batch")

    expect refusal(make_batch(office.officer, "feb")) == "409 empty"
    expect refusal(make_batch(office.officer, "feb", "attic")) == "409 empty"
    expect office.batch("feb").status() == 404
    office.pack("b0", [expired()])
    expect refusal(make_batch(office.officer, "jan")) == "409 taken"
    expect column(make_batch(office.officer, "feb"), "boxes", "code") == ["b0"]

    first = office.hr.get("/batches?limit=1")
    expect first.json_at("items")
      == `[{"code":"feb","storeroom":"cellar","status":"awaiting_approval"}]`
    expect column(office.hr.get("/batches?from={first.text_at("next")}"), "items", "code")
      == ["jan"]
  })
}

test "a batch is cleared when all of its boxes are, and blocked when any is blocked or empty" {
  with_cellar((office, _) => {
    expect make_batch(office.officer, "jan").status() == 201
    office.clear("b1")
    for box in ["b2", "b3"] {
      expect sign(office.hr, "approve", box) == "awaiting_approval"
    }

    expect sign(office.counsel, "approve", "b2") == "awaiting_approval"
    expect office.batch("jan").json_at("missing_approvals") == `["counsel",{"approver":"finance"}]`
    expect sign(office.finance, "approve", "b2") == "cleared"
    expect office.batch("jan").text_at("status") == "awaiting_approval"
    expect sign(office.counsel, "approve", "b3") == "cleared"
    expect office.batch("jan").text_at("status") == "cleared"

    if each(false, true) {
      _ = office.place_hold(Scope { subjects: ["Globex"] })
    } else {
      expect office.move(["f4"], "keep").status() == 204
    }

    expect office.batch("jan").text_at("status") == "blocked"
  })
}

test "a batch's fingerprint follows its boxes' fingerprints, and not their signatures" {
  with_cellar((office, _) => {
    seen = make_batch(office.officer, "jan").text_at("fingerprint")
    office.clear("b1")
    expect office.batch("jan").text_at("fingerprint") == seen
    expect office.correct("f2", about("Umbrella")).status() == 200
    expect office.batch("jan").text_at("fingerprint") != seen
    expect office.correct("f2", about("Globex")).status() == 200
    expect office.batch("jan").text_at("fingerprint") == seen
  })
}

test "a box in a batch takes no more files, and can't be relocated, discarded or witnessed alone" {
  with_cellar((office, _) => {
    office.clear("b1")
    expect make_batch(office.officer, "jan").status() == 201
    expect office.move(["f4"], "keep").status() == 204
    for reply in [
      office.move(["f5"], "b1"),
      office.move(["f2"], "b1"),
      office.add_file("late", "b1", expired()),
      office.officer.patch("/boxes/b1", `{"storeroom":"attic"}`),
      office.officer.delete("/boxes/b1"),
      office.officer.delete("/boxes/b3"),
      office.witnesses[0].post("/boxes/b1/witness", reviewed(office.officer, "b1")),
    ] {
      expect refusal(reply) == "409 in_batch"
    }
  })
}

test "the officer takes boxes out of a batch, and taking out the last one cancels it" {
  with_cellar((office, _) => {
    seen = make_batch(office.officer, "jan").text_at("fingerprint")
    office.pack("b6", [expired()])
    expect make_batch(office.officer, "feb").status() == 201
    for box in ["b4", "b6", "b7"] {
      expect office.officer.delete("/batches/jan/boxes/{box}").status() == 404
    }

    expect office.counsel.delete("/batches/jan/boxes/b2").status() == 403
    expect office.officer.delete("/batches/jan/boxes/b2").status() == 204
    expect column(office.batch("jan"), "boxes", "code") == ["b1", "b3"]
    expect office.batch("jan").text_at("fingerprint") != seen
    expect office.move(["f5"], "b2").status() == 204

    for box in ["b1", "b3"] {
      expect office.officer.delete("/batches/jan/boxes/{box}").status() == 204
    }

    expect office.batch("jan").status() == 404
    expect column(make_batch(office.officer, "jan"), "boxes", "code") == ["b1", "b3"]
  })
}

test "cancelling a batch frees its code and its boxes, which keep their approvals but no witness" {
  with_cellar((office, _) => {
    _ = office.bring_to_shredder("/boxes/b1")

    // Walt's signature doesn't count as the box joins, and mustn't come back with his role.
    expect office.admin.delete("/people/walt").status() == 204
    expect make_batch(office.officer, "jan").status() == 201
    expect office.admin.put("/people/walt", `{"role":"witness"}`).status() == 200

    expect office.counsel.delete("/batches/jan").status() == 403
    expect office.officer.delete("/batches/jan").status() == 204
    expect office.officer.delete("/batches/jan").status() == 404
    expect column(office.officer.get("/boxes/b1"), "signatures", "name") == ["fay", "cora"]
    expect column(make_batch(office.officer, "jan"), "boxes", "code") == ["b1", "b2", "b3"]
  })
}

test "a batch lists each file as its box shows it, with that box" {
  with_cellar((office, _) => {
    expect make_batch(office.officer, "jan").status() == 201
    _ = office.place_hold(Scope { subjects: ["Initech"] })
    files = office.hr.get("/batches/jan/files")
    expect column(files, "items", "code") == ["f1", "f2", "f3", "f4"]
    expect column(files, "items", "box") == ["b1", "b2", "b2", "b3"]
    expect files.json_at("items.2")
      == `{"box":"b2",` + office.hr.get("/boxes/b2").json_at("files.1")[1..]
    expect office.hr.get("/batches/jan/files?from=nonsense").body == files.body
    expect office.hr.get("/batches/feb/files").status() == 404
  })
}

test "its pages miss no file and repeat none, even if a box is taken out between them" {
  with_cellar((office, _) => {
    expect office.add_file("a", "b3", expired()).status() == 201
    expect make_batch(office.officer, "jan").status() == 201
    path = "/batches/jan/files?limit={each(1..=6)}"
    var page = office.hr.get(path), listed = column(page, "items", "code")
    expect office.officer.delete("/batches/jan/boxes/b1").status() == 204
    while page.json_at("next") != "null" {
      page = office.hr.get("{path}&from={page.text_at("next")}")
      expect page.int_at("items.size") > 0
      listed += column(page, "items", "code")
    }

    expect listed == ["f1", "f2", "f3", "a", "f4"]
  })
}

test "the batches that await the caller come in pages, and nobody can ask for another's" {
  with_cellar((office, _) => {
    for_hr = Description { ..expired(), department: "hr" }
    for number, file in [for_hr, expired(), for_hr] {
      office.pack("a{number}", [file], "attic")
      expect make_batch(office.officer, "n{number}", "attic").status() == 201
    }

    first = office.hr.get("/batches?awaiting=me&limit=1")
    second = office.hr.get("/batches?awaiting=me&limit=1&from={first.text_at("next")}")
    expect column(first, "items", "code") == ["n0"] and column(second, "items", "code") == ["n2"]
    expect second.json_at("next") == "null"
    expect office.hr.get("/batches?awaiting=fay").status() == 400
  })
}
