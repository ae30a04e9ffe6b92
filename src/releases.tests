// What a hold does to the signatures from before it, through the server.
import tasks
import server/scenarios { kill, start, wait }
import ./cellar { make_batch, sign_batch, signers, witnesses }
import ./hold { Scope }
import ./labels { Subject }
import ./samples { letters }
import ./scenes { Office, column, sign, sign_at, with_contracts }

with scenarios

// Returns the path to sign at: b1's own, or else that of a new batch "jan" that has it.
fn Office.alone_or_batched(self, is_batched: Bool) -> Text {
  if not is_batched { return "/boxes/b1" }
  expect make_batch(@officer, "jan").status() == 201
  "/batches/jan"
}

fn Office.set_subjects(self, subjects: List<Subject>) {
  expect @correct("f1", letters("c1", subjects)).status() == 200
}

fn Office.expect_unsigned(self, path: Str) {
  box = @officer.get("/boxes/b1")
  expect box.text_at("status") == "awaiting_approval" and signers(self, "b1").is_empty()
  expect box.json_at("missing_approvals") == `["counsel",{"approver":"finance"}]`
  if path == "/batches/jan" { expect witnesses(self, "jan").is_empty() }
  expect sign_at(@witnesses[1], "witness", path) == "409 not_cleared"
}

test "a title and a file that are corrected during a hold bring back no signature after it" {
  is_batched = each(false, true)
  with_contracts(["Globex lease"], office => {
    path = office.alone_or_batched(is_batched)
    _ = office.bring_to_shredder(path)
    id = office.place_hold(Scope { subjects: ["Globex"] })
    office.set_subjects(["Rent", "Globex"])
    expect office.retitle("c1", "Acme lease").status() == 200
    wait(1s)
    released_at = office.release(id).text_at("released.at")
    office.set_subjects(["Rent"])
    office.expect_unsigned(path)

    wait(1s)
    _ = office.bring_to_shredder(path)
    expect sign_at(office.witnesses[1], "witness", path) == "destroyed"
    times = column(office.officer.get("/certificates/b1"), "signatures", "at")
    expect times.size == 4 and times.all(at => at > released_at)
  })
}

test "nor does undoing the correction that brought a file under a hold" {
  is_batched = each(false, true)
  with_contracts(["Lease"], office => {
    path = office.alone_or_batched(is_batched)
    _ = office.bring_to_shredder(path)
    office.set_subjects(["Umbrella"])
    expect office.release(office.place_hold(Scope { subjects: ["Umbrella"] })).status() == 200
    office.set_subjects(["Rent"])
    office.expect_unsigned(path)

    kill()
    start([])
    office.expect_unsigned(path)
  })
}

test "an undone change counts again if the hold only covered a file that passed through" {
  with_contracts(["Lease"], office => {
    office.pack("b2", [letters(subjects: ["Initech"])])
    _ = office.bring_to_shredder("/boxes/b1")
    office.set_subjects(["Umbrella"])
    id = office.place_hold(Scope { subjects: ["Initech"] })
    for box in ["b1", "b2"] { expect office.move(["b2-0"], box).status() == 204 }
    expect office.release(id).status() == 200
    office.set_subjects(["Rent"])

    expect office.status("b1") == "cleared" and signers(office, "b1") == ["fay", "cora", "walt"]
    expect sign(office.witnesses[1], "witness", "b1") == "destroyed"
  })
}

test "a release ends the earlier signatures, so a title that later hides the hold brings none back" {
  meanwhile = each("nothing", "moved", "corrected")
  with_contracts(["Glboex lease", "Clening"], office => {
    for box in ["b1", "b2"] { office.clear(box) }
    expect sign(office.witnesses[0], "witness", "b1") == "cleared"
    expect office.release(office.place_hold(Scope { subjects: ["Glboex"] })).status() == 200

    office.pack("keep", [], "vault")
    if meanwhile == "moved" { expect office.move(["f1"], "keep").status() == 204 }
    if meanwhile == "corrected" { expect office.correct("f1", letters("c2")).status() == 200 }
    expect office.retitle("c1", "Globex lease").status() == 200
    expect office.move(["f1"], "b1").status() == 204
    expect office.correct("f1", letters("c1")).status() == 200

    expect signers(office, "b1").is_empty() and signers(office, "b2") == ["fay", "cora"]
    expect sign(office.witnesses[1], "witness", "b1") == "409 not_cleared"
    office.destroy("b1")
  })
}

test "it ends a batch's witness too, and leaves the approvals of the batch's other boxes" {
  with_contracts(["Glboex lease", "Clening"], office => {
    for box in ["b1", "b2"] { office.clear(box) }
    expect make_batch(office.officer, "jan").status() == 201
    expect sign_batch(office.witnesses[0], "witness", "jan") == "cleared"
    expect office.release(office.place_hold(Scope { subjects: ["Glboex"] })).status() == 200

    expect office.retitle("c1", "Globex lease").status() == 200
    expect witnesses(office, "jan").is_empty() and signers(office, "b2") == ["fay", "cora"]
    expect sign_batch(office.witnesses[1], "witness", "jan") == "409 not_cleared"
  })
}

test "a batch doesn't show its witness from before a release, even if its approvers withdrew" {
  with_contracts(["Wonka lease"], office => {
    expect make_batch(office.officer, "jan").status() == 201
    _ = office.bring_to_shredder("/batches/jan")
    id = office.place_hold(Scope { subjects: ["Wonka"] })
    for client in [office.finance, office.counsel] {
      expect client.delete("/batches/jan/signature").status() == 204
    }

    expect office.release(id).status() == 200
    expect office.retitle("c1", "Acme").status() == 200
    expect office.batch("jan").text_at("status") == "awaiting_approval"
    expect witnesses(office, "jan").is_empty()
  })
}

test "however a release, an undoing and the last witness race, the box isn't destroyed" {
  with_contracts(["Lease"], office => {
    seen = office.bring_to_shredder("/boxes/b1")
    office.set_subjects(["Umbrella"])
    id = office.place_hold(Scope { subjects: ["Umbrella"] })
    statuses = simulate(only: [], () => tasks.map_index(3, racer => match racer {
      0 => office.release(id).status()
      1 => office.correct("f1", letters("c1")).status()
      else => office.witnesses[1].post("/boxes/b1/witness", seen).status()
    }))

    expect statuses[0] == 200 and statuses[2] == 409
    office.set_subjects(["Rent"])
    office.expect_unsigned("/boxes/b1")
  })
}
