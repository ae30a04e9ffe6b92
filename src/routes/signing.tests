import server/scenarios
import ../cellar { signers }
import ../file { Description }
import ../hold { Scope }
import ../samples { about, expired, letters, on_contract, young }
import ../scenes { reviewed, sign, with_office }

with scenarios

test "a box is cleared once counsel and each owning department approve" {
  with_office(office => {
    office.pack("b1", [expired(), Description { ..expired(), department: "hr" }, expired()])
    expect office.officer.get("/boxes/b1").json_at("missing_approvals")
      == `["counsel",{"approver":"finance"},{"approver":"hr"}]`
    expect sign(office.finance, "approve", "b1") == "awaiting_approval"
    expect sign(office.finance, "approve", "b1") == "409 already_signed"
    expect sign(office.counsel, "approve", "b1") == "awaiting_approval"
    expect sign(office.hr, "approve", "b1") == "cleared"
  })
}

test "nobody else can approve" {
  with_office(office => {
    office.pack("b1", [expired()])
    expect sign(office.hr, "approve", "b1") == "403 not_owner"
    expect sign(office.officer, "approve", "b1") == "403 wrong_role"
    expect sign(office.witnesses[0], "approve", "b1") == "403 wrong_role"
  })
}

test "a box can't be approved while it's empty, or one file is held, too young or waiting" {
  with_office(office => {
    office.add_contract("lease")
    _ = office.place_hold(Scope { subjects: ["Globex"] })
    for number, file in [about("Globex"), young(), on_contract("lease")] {
      office.pack("b{number}", [expired(), file])
      expect sign(office.counsel, "approve", "b{number}") == "409 blocked"
    }

    office.pack("bare", [])
    expect sign(office.counsel, "approve", "bare") == "409 empty"
  })
}

test "nobody approves a file that was added after they looked" {
  with_office(office => {
    office.pack("b1", [expired()])
    seen = reviewed(office.counsel, "b1")
    expect office.add_file("late", "b1", expired()).status() == 201
    expect office.counsel.post("/boxes/b1/approve", seen).text_at("error") == "changed"
  })
}

test "approvals lapse when anything that was approved changes" {
  with_office(office => {
    office.add_contract("lease")
    office.end_contract("lease", "2012-01-01")
    office.pack("b1", [expired(), on_contract("lease")])
    office.pack("b2", [expired()])
    office.clear("b1")
    reply = match each(0..6) {
      0 => office.add_file("late", "b1", expired())
      1 => office.move(["b2-0"], "b1")
      2 => office.move(["b1-0"], "b2")
      3 => office.correct("b1-0", about("Globex"))
      4 => office.officer.patch("/schedules/invoices", `{"period":{"years":8}}`)
      else => office.officer.put("/matters/lease/end", `{"ended_on":"2013-01-01"}`)
    }

    expect reply.status() < 300
    expect office.status("b1") == "awaiting_approval"
    expect office.officer.get("/boxes/b1").int_at("signatures.size") == 0
  })
}

test "a new hold stops a cleared box, which has to be approved again after the release" {
  with_office(office => {
    office.pack("b1", [expired()])
    office.clear("b1")
    _ = office.place_hold(Scope { subjects: ["Globex"] })
    expect office.status("b1") == "cleared"

    hold_id = office.place_hold(Scope { subjects: ["Acme"] })
    expect office.status("b1") == "blocked"
    expect office.release(hold_id).status() == 200
    expect office.status("b1") == "awaiting_approval"
    office.clear("b1")
  })
}

test "an approval ends when it's withdrawn, or its signer loses their role" {
  with_office(office => {
    office.pack("b1", [expired()])
    office.clear("b1")
    expect office.hr.delete("/boxes/b1/signature").status() == 404
    expect office.counsel.delete("/boxes/b1/signature").status() == 204
    expect office.officer.get("/boxes/b1").json_at("missing_approvals") == `["counsel"]`

    // Nor can one person give both approvals by changing roles in between.
    expect office.admin.put("/people/fay", `{"role":"counsel"}`).status() == 200
    expect sign(office.finance, "approve", "b1") == "awaiting_approval"
    expect office.officer.get("/boxes/b1").json_at("missing_approvals")
      == `[{"approver":"finance"}]`
  })
}

test "a box's signatures come back with its file, unless the box was discarded meanwhile" {
  is_discarded = each(false, true)
  with_office(office => {
    office.pack("b1", [letters()])
    office.pack("keep", [])
    _ = office.bring_to_shredder("/boxes/b1")
    expect office.move(["b1-0"], "keep").status() == 204
    if is_discarded {
      expect office.officer.delete("/boxes/b1").status() == 204
      office.pack("b1", [])
    }

    expect office.move(["b1-0"], "b1").status() == 204
    if is_discarded {
      expect office.status("b1") == "awaiting_approval" and signers(office, "b1").is_empty()
      expect sign(office.witnesses[1], "witness", "b1") == "409 not_cleared"
    } else {
      expect office.status("b1") == "cleared" and signers(office, "b1") == ["fay", "cora", "walt"]
    }
  })
}
